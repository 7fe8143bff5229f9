// Setting up a layout, and the words that it encodes.

import ./model

// Setting up.

fn refusal(max_run: Int, heads: Int, spacing: Int) -> SetupError? {
  _ = Layout.new(64, max_run, heads, spacing) catch e { return e }
  none
}

test "heads that are too close are refused, with the least spacing that would do" {
  max_run = each(2..=12)
  heads = each(2..=6)
  var least = 1
  while (heads - 1) * least < max_run { least += 1 }

  expect Layout.new(64, max_run, heads, least) succeeds
  for spacing in [least - 1, 0, -1, Int.min_value()] {
    expect refusal(max_run, heads, spacing) == :spacing_too_small(least)
  }
}

test "a layout that makes no sense is refused" {
  expect Layout.new(each(-1, 0, 65), 6, 2, 6) fails :data_bits_out_of_range
  expect Layout.new(64, each(-1, 0, 1), 2, 6) fails :run_limit_too_small
  expect Layout.new(64, 6, each(Int.min_value(), 0, 1), 6) fails :too_few_heads
  expect Layout.new(64, 6, each(2, Int.max_value()), Int.max_value()) fails :span_too_large
}

test "heads may span 2^56 cells and no more, however many there are" {
  most = 1 << 56
  expect Layout.new(64, 6, 2, most).spacing == most
  expect Layout.new(64, 6, most + 1, 1).heads == most + 1
  expect Layout.new(64, 6, 2, most + 1) fails :span_too_large
  expect Layout.new(64, 6, most + 2, 1) fails :span_too_large
}

test "no spacing is suggested if even the least would make the span too large" {
  most = 1 << 56
  (max_run, heads) = each((Int.max_value(), 2), (most + 1, 2), (most, 4), (6, most + 2))
  expect refusal(max_run, heads, each(-1, 0, 6)) == :span_too_large

  expect refusal(most, 2, 6) == :spacing_too_small(most)
  expect refusal(most - 1, 4, 6) == :spacing_too_small(most / 3)
  expect refusal(6, most + 1, 0) == :spacing_too_small(1)
}

test "the advice on spacing counts one cell or several" {
  expect "{SetupError.spacing_too_small(1)}" == "the heads have to be at least 1 cell apart"
  expect "{SetupError.spacing_too_small(6)}" == "the heads have to be at least 6 cells apart"
}

// Encoding.

test "a word for 64 bits has the size that README.md gives for its run limit" {
  for (max_run, size) in [(2, 95), (3, 76), (4, 70), (5, 68), (6, 67), (64, 67), (66, 67)] {
    expect Layout.new(64, max_run, 2, max_run).word_size() == size
  }
}

test "a word and its blanks take at most three cells more than an end mark and two blanks need" {
  max_run = each(2..=70)
  for data_bits in 1..=64 {
    size = Layout.new(data_bits, max_run, 2, max_run).reading_size()

    // No word that saves a fourth cell could hold the data.
    expect model.count_end_marked(size - 2 - 4, max_run) < i128(1) << data_bits
  }
}

test "data that's too wide is refused, and isn't cut short" {
  byte = Layout.new(8, 3, 2, 3)
  expect byte.decode(byte.encode(255)) == 255
  expect byte.encode(256) fails TooWide { max_data: 255 }
}

test "the error for data that's too wide gives the greatest number" {
  expect Layout.new(8, 6, 2, 6).encode(256) fails error
    and "{error}" == "a word of this layout can't hold a number above 255"
}

test "a word of zeros is stored with no runs at all" {
  expect Layout.new(4, 3, 2, 3).encode(0) == model.row("1010101")
}
