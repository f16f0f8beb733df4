// What a task keeps for finding its slice's deadline. A task has room for only one number for that.

import ./units { fraction_bits, weight_bits }

// How much earlier than usual a slice's deadline is, in units of 2^head_start_bits of virtual time.
// The heaviest task earns a nanosecond in one of those.
pub type HeadStart = Int where it >= 0
pub const head_start_bits = fraction_bits - weight_bits

type PositiveHeadStart = HeadStart where it > 0

// The virtual time that it takes to earn the rest of a slice.
type Window = Int where it >= 0

pub type Timing =
  // This is the usual case, in which the deadline is the task's start plus its window.
  | window(Window)
  // The slice has a head start. That takes the window's place, so the window is worked out again.
  | head_start(PositiveHeadStart)
  // The slice has no head start, but its window doesn't fit in an Int, so it's worked out too.
  | too_long

// A Timing in eight bytes. Only the two functions below know how.
pub type PackedTiming { number: Int }

pub inline fn Timing.pack(self) -> PackedTiming {
  claim result.unpack() == self

  match self {
    :window(window) => PackedTiming { number: window }
    :head_start(head_start) => PackedTiming { number: -1 - head_start }
    :too_long => PackedTiming { number: -1 }
  }
}

pub inline fn PackedTiming.unpack(self) -> Timing {
  if @number >= 0 { return :window(@number) }
  if @number == -1 { :too_long } else { :head_start(-1 - @number) }
}
