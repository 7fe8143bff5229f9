test "small numbers fool a plain read far more often, and a recovering one only from out of line" {
  tally = tally_pairs(20_000, bits: 8, start: 0)
  expect tally.wrong > 20 and tally.wrong_recovering == 0
  expect tally_pairs(20_000, bits: 64, start: 0).wrong < 5
  expect tally_pairs(20_000, bits: 8, start: 1).wrong_recovering > 0
}
