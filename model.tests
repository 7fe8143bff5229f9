// A slow and obvious version of the package, which works on one cell at a time. It calls none of
// the package's code.

import u128 { U128 }

pub fn unpack(row: U128, size: Int) -> List<Bool> {
  List.filled_by(size, i => row.shr(i).low & 1 == 1)
}

pub fn pack(bits: [Bool]) -> U128 {
  var row = u128.zero
  for bit in reverse bits { row = row.shl(1).bit_or(U128 { low: u64(Int(bit)) }) }
  row
}

// Reads cells such as "0110", first cell first.
pub fn row(text: Str) -> U128 { pack(text.bytes.map(digit => digit == '1')) }

pub fn longest_run(bits: [Bool]) -> Int {
  var longest = 0, run = 0
  for i, bit in bits {
    run = if i > 0 and bit == bits[i - 1] { run + 1 } else { 1 }
    longest = max(longest, run)
  }

  longest
}

// Counts the words of this size that have both marks, don't end in 0001, and whose runs are short
// enough even if the start mark is counted in the next cell's. It builds them from the end, and
// counts them by the length of the run that each begins with.
pub fn count_words(size: Int, max_run: Int) -> i128 {
  var by_run: List<i128> = [1]
  for built in 2..size {
    by_run.insert(0, by_run.sum())

    // Of four cells that end in 1, only 0001 begins with a run of 3.
    if built == 4 { by_run[2] = 0 }
    by_run.truncate(max_run)
  }

  by_run.first_items(max_run - 1).sum()
}

// Counts the words of this size that end in 1 and have no longer run, whatever else they hold.
pub fn count_end_marked(size: Int, max_run: Int) -> i128 {
  var by_run: List<i128> = [1]
  for _ in 1..size {
    by_run.insert(0, by_run.sum())
    by_run.truncate(max_run)
  }

  by_run.sum()
}

// Keeps the low bits of a generated number.
pub fn fit(number: u64, data_bits: Int) -> u64 { number & (u64.max_value() >> (64 - data_bits)) }

// A shift that moves the track `extra` cells too far.
pub data Fault { shift: Int, extra: Int }

// Moves the tape one shift at a time, and returns the `size` samples that each head takes, starting
// when cell `start` should reach it.
pub fn sweep(
  tape: [Bool],
  start: Int,
  size: Int,
  heads: Int,
  spacing: Int,
  faults: [Fault],
) -> List<U128> {
  var samples = List.filled(heads, List<Bool>()), position = start - 1
  for shift in 0..size + (heads - 1) * spacing {
    position += 1
    for fault in faults {
      if fault.shift == shift { position += fault.extra }
    }

    for head in 0..heads {
      if shift >= head * spacing and samples[head].size < size {
        samples[head].push(tape.get(position - head * spacing) else false)
      }
    }
  }

  samples.map(pack)
}

// Lays words along a tape, with a blank before each and two after it.
pub fn tape(words: [U128], word_size: Int) -> List<Bool> {
  var cells = List<Bool>()
  for word in words {
    cells.push(false)
    cells.append(unpack(word, word_size))
    cells.extend([false, false])
  }

  cells
}
