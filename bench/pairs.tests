test "small numbers fool a plain read far more often, and a recovering one only from out of line" {
  tally = tally_pairs(20_000, bits: 8, start: 0)
  expect tally.wrong > 20 and tally.wrong_recovering == 0
  expect tally_pairs(20_000, bits: 64, start: 0).wrong < 5
  expect tally_pairs(20_000, bits: 8, start: 1).wrong_recovering > 0
}

test "with the last of three heads off, more pairs of slips leave the track out of line" {
  all_on = tally_pairs(20_000, bits: 64, start: 0, heads: 3)
  last_off = tally_pairs(20_000, bits: 64, start: 0, heads: 3, off_head: 2)
  expect last_off.out_of_line > 5 * all_on.out_of_line
}
