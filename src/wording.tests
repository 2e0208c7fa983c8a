// A float has too few digits for this.
test "the average gap is printed exactly, however large it is" {
  expect exact_length(4_000_000_000_000_003) == "2000000000.0000015"
  expect exact_length(-4_000_000_000_000_003) == "-2000000000.0000015"
  expect exact_length(-1) == "-0.0000005"
    and exact_length(0) == "0"
    and exact_length(20_000_000) == "10"
}
