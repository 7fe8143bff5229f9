// Where the read heads stand, and which of them is off.

import ./run_code { RunLimit }

// The heads are evenly spaced, and head 0 meets a word first.
pub type Heads {
  pub readonly count: Int where it >= 2,
  // The distance in cells from each head to the next.
  pub readonly spacing: Size,
  // The heads that are on have to span this many cells, which is the words' run limit.
  pub readonly least_span: RunLimit,
  // The head that's off. An optional here would make a Homing too large to stay in registers, and
  // `Homing.see` about a quarter slower.
  off: Int = no_head,
}
  claim (@count - 1) * @spacing <= max_span
  claim @off == no_head or 0 <= @off < @count

  // The heads that are on always span the run limit.
  claim @least_span
    <= @spacing * if @off == 0 or @off == @count - 1 { @count - 2 } else { @count - 1 }

// The distance from the first head to the last is a Size, like the length of anything in memory.
pub const max_span = 1 << 56

const no_head = -1

pub type SwitchError =
  | no_such_head
  | only_two_heads
  | one_already_off
  | others_too_close  // The heads that would be left don't span the run limit.

SwitchError is Shown {
  fn text(self) -> Text {
    match self {
      :no_such_head => "there's no head with that number"
      :only_two_heads => "there are only 2 heads, and it takes both to repair a slip"
      :one_already_off => "a head is off already, and only one can be"
      :others_too_close => "the other heads are too close together to repair a slip"
    }
  }
}

// Every head begins on.
pub fn Heads.new(count: Int, spacing: Size, least_span: RunLimit) -> Heads {
  proved require count >= 2 and least_span <= (count - 1) * spacing <= max_span

  Heads { count, spacing, least_span }
}

// Switches a head off for good. It fails, and changes nothing, unless the others can still repair
// every slip.
pub fn Heads.switch_off(edit self, head: Int) fails SwitchError {
  if not 0 <= head < @count { fail :no_such_head }
  if @count == 2 { fail :only_two_heads }
  if @off != no_head { fail :one_already_off }
  gaps = if head == 0 or head == @count - 1 { @count - 2 } else { @count - 1 }
  if i128(gaps) * @spacing < @least_span { fail :others_too_close }
  @off = head
}

pub fn Heads.off_head(self) -> Int? {
  if @off == no_head { none } else { @off }
}

// The first and last heads that are on.
pub fn Heads.outer(self) -> (Size, Size) {
  claim result.0 < result.1 < @count and @off != result.0 and @off != result.1
  claim every head in 0..@count { @off == head or result.0 <= head <= result.1 }

  // So those two never slip inside the same run.
  claim @least_span <= (result.1 - result.0) * @spacing

  last = @count - 1
  (if @off == 0 { 1 } else { 0 }, if @off == last { last - 1 } else { last })
}

// They're the same, but for which one is off.
pub spec fn Heads.stands_like(self, other: Heads) -> Bool {
  @count == other.count and @spacing == other.spacing and @least_span == other.least_span
}
