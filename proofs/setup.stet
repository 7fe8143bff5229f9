// Why every code can be built: its weights grow fast enough, and not too fast.

part of run_code

proof fn counts_grow(count: Int, max_run: Int) {
  spec patterns = pattern_count(count, max_run, max_run)

  require count >= 0, max_run >= 2
  decreases count

  claim 1 <= patterns <= pattern_count(count + 1, max_run, max_run) <= 2 * patterns

  more_allowed(count, max_run - 1, max_run, max_run)
  if count > 0 { counts_grow(count - 1, max_run) }
}

proof fn counts_at_most_double(from: Int, steps: Int, max_run: Int) {
  require from >= 0, 0 <= steps <= 8, max_run >= 2
  decreases steps
  claim pattern_count(from + steps, max_run, max_run)
    <= pattern_count(from, max_run, max_run) << steps

  if steps > 0 {
    counts_at_most_double(from, steps - 1, max_run)
    counts_grow(from + steps - 1, max_run)
  }
}

// The number that comes this many places after `a`, in Fibonacci's series from `a` and `b`.
spec fn fibonacci(a: Int, b: Int, steps: Int) -> Int {
  decreases max(steps, 0)

  if steps <= 0 { a } else { fibonacci(b, a + b, steps - 1) }
}

proof fn counts_outgrow_fibonacci(from: Int, a: Int, b: Int, steps: Int, max_run: Int) {
  require from >= 0, steps >= 0, max_run >= 2
  require a <= pattern_count(from, max_run, max_run), b <= pattern_count(from + 1, max_run, max_run)
  decreases steps
  claim fibonacci(a, b, steps) <= pattern_count(from + steps, max_run, max_run)

  if steps > 0 {
    counts_outgrow_fibonacci(from + 1, b, a + b, steps - 1, max_run)
  }
}

// What a tie weighs if it's the last.
spec fn last_weight(tie: Int, max_run: Int) -> Int {
  pattern_count(tie, allowed_below_zero(tie, tie + 1, max_run), max_run)
}

proof fn tie_93_is_too_heavy(max_run: Int) {
  require max_run >= 2
  claim last_weight(93, max_run) > u64.max_value()

  counts_grow(0, max_run)

  // It weighs as much as ties 91 and 92 together, which is nearly 2 * 10^19.
  counts_outgrow_fibonacci(0, 1, 1, 91, max_run)
  counts_outgrow_fibonacci(0, 1, 1, 92, max_run)
}

// A tie is only added if the data needs it, and then it weighs no more than the data.
proof fn next_tie_is_light(count: Int, max_run: Int) {
  require count >= 1, max_run >= 2
  claim pattern_count(count - 1, max_run, max_run) <= last_weight(count, max_run)
  claim last_weight(count, max_run)
    <= last_weight(count - 1, max_run) + pattern_count(count - 1, max_run - 1, max_run)

  if count >= 3 { more_allowed(count - 3, max_run - 2, max_run, max_run) }
}

// What's left for a byte is less than 512 times what the tie below it weighs.
proof fn buckets_are_enough(weights: [u64], byte: Int, max_run: Int) {
  spec end = byte_end(byte, weights)

  require are_weights(weights, max_run), 0 <= 8 * byte < weights.size

  claim capacity(weights, end, max_run) <= 512 * if byte == 0 { 1 } else { weights[8 * byte - 1] }
  claim every weight in weights { weight >= 1 } by {
    prove every tie in 0..weights.size { weights[tie] >= 1 } by {
      counts_grow(max(tie - 1, 0), max_run)
    }
  }

  spec from = max(8 * byte - 1, 0)
  counts_at_most_double(from, end - 1 - from, max_run)
  more_allowed(end - 1, max_run - 1, max_run, max_run)
}
