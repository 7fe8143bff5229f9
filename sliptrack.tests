import ./model

fn refusal(max_run: Int, heads: Int, spacing: Int) -> SetupError? {
  _ = Layout.new(64, max_run, heads, spacing) catch e { return e }
  none
}

test "heads that are too close are refused, with the least spacing that would do" {
  max_run = each(2..=12)
  heads = each(2..=6)
  var least = 1
  while (heads - 1) * least < max_run { least += 1 }

  expect Layout.new(64, max_run, heads, least) succeeds
  for spacing in [least - 1, 0, -1, Int.min_value()] {
    expect refusal(max_run, heads, spacing) == :spacing_too_small(least)
  }
}

test "a layout that makes no sense is refused" {
  expect Layout.new(each(-1, 0, 65), 6, 2, 6) fails :data_bits_out_of_range
  expect Layout.new(64, each(-1, 0, 1), 2, 6) fails :run_limit_too_small
  expect Layout.new(64, 6, each(Int.min_value(), 0, 1), 6) fails :too_few_heads
  expect Layout.new(64, 6, each(2, Int.max_value()), Int.max_value()) fails :span_too_large
}

test "the sizes of words for 64 bits" {
  for (max_run, size) in [(2, 93), (3, 74), (4, 69), (5, 67), (6, 66), (63, 66), (65, 65)] {
    expect Layout.new(64, max_run, 2, max_run).word_size() == size
  }
}

test "data that's too wide is refused, and isn't cut short" {
  byte = Layout.new(8, 3, 2, 3)
  expect byte.decode(byte.encode(255)) == 255
  expect byte.encode(256) fails TooWide { max_data: 255 }
}

test "a word of zeros is stored with no runs at all" {
  expect Layout.new(4, 3, 2, 3).encode(0) == model.row("010101")
}
