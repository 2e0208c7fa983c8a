# Reviews

## 2027-01-06, at c861252
One small bug, in the wording of a refusal. No wrong plan, cost, yield or verdict was found, and no panic.

### Bug: with `gaps`, a field that's given twice is refused without naming its gap or dimension
- **Input:** samples/gearbox_gaps.json, with the wall rib's costs as `{"mill": 3, "mill": 4, "jig bore": 9.8}`.
- **Right answer:** a refusal that names `"wall rib"`, as it does for `"mill": 3.001`. NOTES.md says "A refusal
  names the gap or dimension at fault in double quotes, even for a field that can't be read", and the
  ticket on gaps asked for that.
- **What it did:** exited with 2, and said `tolplan: "dimensions[7].costs.*, line 21": appears twice`.
- A gap is no different. A second `"closes"` in "gear to wall" gets `tolplan: "gaps[1].closes": appears twice`,
  with no name and no line. That gap is "Gap 2" in a report, so the number points a reader to the wrong one.

### For the owner to decide
Each of these is deliberate or documented, but could hurt a user.
1. **With a step, parts can be to the drawing and still miss the yield, with no warning.** The yields come from
   the sigmas, as the ticket asks. With `"drawing_step": 0.1`, samples/gearbox.json shows ±0.1 on every
   machined row, and still 99.87496%. A shop that takes ±0.1 as its three sigmas would get about 92.5%. The
   yield holds only if the named process is used. Should the report say so?
2. **A step rounds up, and leaves purchased parts alone,** where the ticket says "nearest". A sigma of 0.0204
   in steps of 0.005 gives ±0.065, not ±0.06. That's what SPEC.md requires, and NOTES.md asks you to confirm it.
3. **The "floor for any distribution" can be too high for a purchased part with no `sigma`.** One part at ±0.12,
   in a clearance of -0.1 to 0.1, gets a floor of 84%. Parts spread evenly over that band fit 83.3% of the time,
   and parts near its ends never do. A footnote does say that the sigma is assumed.
4. **A mistyped nominal puts the blame on a good part.** With the spacer of samples/gearbox.json at 79.3 for
   7.93, the report says that the average gap is outside the clearance, but then names the front bearing: "only a
   different part can improve it". You've accepted naming the largest spread, but that advice could sell a bearing.
5. **With hundreds of gaps, the search can take minutes and gain nothing.** 2,000 dimensions of five processes, in
   667 gaps of up to five that overlap their neighbors, took 123 seconds for an unproved plan. `--proof-limit 0`
   gave the same cost in 6. README.md does say that the time grows with the number of gaps.

### What was tried
- About 5,000 random files of both kinds, with and without a step, against a separate program that tries every
  combination. They had tied prices and sigmas, sigmas from 0.000001 to 10,000, targets from 50.00001 to 99.99999,
  and gaps that average on or beyond a limit. Verdicts, exit codes, tolerances, costs, yields, the dimension
  blamed, the advice on centering and each gap's name and effects all agreed.
- Some 140 odd inputs: each edge of `drawing_step`, misspelled and repeated fields, nulls, a byte-order mark, UTF-16,
  a file cut short or given twice, names in other scripts or with invisible marks, and odd `--proof-limit`s.
- The program and its file through links, its report piped back in, a full or closed output, no `.foreign`
  folder, an empty environment, and a false `statistics.py` on PYTHONPATH.
- About 50 larger files, with up to 2,000 dimensions, 60 processes or 667 gaps, in chains, hubs and nests.
