#!/bin/sh
# Runs the built program, $PROGRAM, with the real Python, on the samples.
set -eu
samples=$(dirname "$0")/../samples

"$PROGRAM" "$samples/gearbox.json" > out
grep -q 'proved to be the cheapest' out
grep -q '^Total cost  *45\.90$' out

code=0
"$PROGRAM" - < "$samples/valve.json" > out || code=$?
test "$code" = 1
grep -q 'Most responsible for the spread: rubber seal' out
