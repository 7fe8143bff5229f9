test "with 1 slip in 1,000 shifts, at most 5 of 100,000 recovering reads fail or are wrong" {
  tally = tally_reads(100_000, 1000, bits: each(64, 8), seed: u64(each(1, 2, 3)))
  expect tally.failed + tally.wrong <= 5

  // Some 250 reads slip twice, and have to home.
  expect tally.passes > 100_500
}
