import random
import ./model

type TestedLimit = Int where 2 <= it <= 70

fn expect_round_trip(code: RunCode, data: u64) {
  word = code.encode(data)
  expect word.trailing_zeros() == 0 and word.bit_width() == code.word_size
  expect model.longest_run(model.unpack(word, code.word_size)) <= code.max_run
  expect model.pack(model.unpack(word, code.word_size).last_items(4)) != model.row("0001")
  expect code.decode(word) == data

  // The start mark counts as part of the next cell's run.
  after_mark = model.unpack(word.shr(1), code.word_size - 1)
  expect model.longest_run([after_mark[0]] + after_mark) <= code.max_run
}

test "three bits are encoded as they were when worked by hand" {
  // The ties weigh 1, 1, 2, 3 and 5.
  code = RunCode.new(3, 2)
  words = ["1010101", "1100101", "1101101", "1101001", "1011001", "1101011", "1011011", "1010011"]
  for data, word in words { expect code.encode(u64(data)) == model.row(word) }
}

test "any data comes back from a word with no long run" (
  data_bits: DataBits,
  max_run: TestedLimit,
  seed: u64,
) {
  code = RunCode.new(data_bits, max_run)
  var rng = random.new(seed)
  for data in [0, code.max_data, model.fit(seed, data_bits)] { expect_round_trip(code, data) }
  for _ in 0..20 { expect_round_trip(code, model.fit(rng.next(), data_bits)) }
}

test "a run limit beyond the size of a word gives words of the usual size" {
  code = RunCode.new(64, Int.max_value())
  expect code.word_size == 67
  for data in [0, 1, u64.max_value()] { expect_round_trip(code, data) }
}

test "of all short rows, only the encoded words are decoded" {
  code = RunCode.new(each(1..=7), each(2..=8))
  var decoded = 0
  for low in 0..2 << code.word_size {
    row = Cells { low: u64(low) }
    data = code.decode(row) else continue
    expect code.encode(data) == row
    expect_round_trip(code, data)
    decoded += 1
  }

  expect decoded == Int(code.max_data) + 1
}

test "a long word with a flipped cell is decoded only if it's another encoded word" (
  max_run: TestedLimit,
  data: u64,
) {
  code = RunCode.new(64, max_run)
  word = code.encode(data)
  for place in 0..128 {
    damaged = word.bit_xor(Cells { low: 1 }.shl(place))
    if code.decode(damaged) is some(other) { expect code.encode(other) == damaged }
  }
}

test "no shorter word could hold the data" {
  max_run = each(2..=70)
  for data_bits in 1..=64 {
    size = RunCode.new(data_bits, max_run).word_size
    needed = i128(1) << data_bits
    expect model.count_words(size - 1, max_run) < needed <= model.count_words(size, max_run)
  }
}

test "the word for one more than the greatest number isn't decoded, though its runs are short" {
  max_run = each(2, 3, 6, 32)
  for data_bits in 1..=63 {
    narrow = RunCode.new(data_bits, max_run)
    beyond = ties_for(narrow.max_data + 1, tie_weights(narrow.max_data, max_run))
    if model.count_words(narrow.word_size, max_run) > i128(narrow.max_data) + 1 {
      expect narrow.decode(word_with(beyond, narrow.all_cells)) is none
    }
  }
}

// A slip in the tables would show where a byte of the ties changes, which random data seldom hits.
test "the tables give the ties that taking one at a time does, wherever a byte changes" {
  code = RunCode.new(each(8, 9, 16, 33, 63, 64), each(2, 3, 4, 5, 6, 7, 8, 9, 17, 64, 65))
  weights = tie_weights(code.max_data, code.max_run)
  for own_weights in weights.chunks(8) {
    for byte in 0..1 << own_weights.size {
      var edge = i128(0)
      for tie, weight in own_weights {
        if (byte >> tie) & 1 == 1 { edge += weight }
      }

      for number in [edge - 1, edge] {
        if not 0 <= number <= code.max_data { continue }
        data = u64(number)
        expect ties_of(code.encode(data), code.all_cells) == ties_for(data, weights)
        expect_round_trip(code, data)
      }
    }
  }
}

test "every layout can be built, and holds its least and greatest numbers" {
  max_run = each(2..=65)
  for data_bits in 1..=64 {
    code = RunCode.new(data_bits, max_run)
    for data in [0, 1, code.max_data - 1, code.max_data] { expect_round_trip(code, data) }
  }
}
