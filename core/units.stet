// The scheduler's numbers, and the fixed-point format that it keeps shares in.

pub type Nanos = Int where it >= 0

// The length of the turns that a task asks for, in nanoseconds.
pub type Slice = Int where it >= 1

// The limit comes from the fixed-point format: 63 bits of nanoseconds, 40 of fraction and 20 of
// weight have to fit in an i128, with room to add.
pub const weight_bits = 20
pub const max_weight = 1 << weight_bits

pub type Weight = Int where 1 <= it <= max_weight

// Nanoseconds with a 40-bit fraction.
pub type FineTime = i128

// FineTime for each unit of weight.
pub type VirtualTime = i128

// The virtual clock's reading. It moves by at most one for each unit of FineTime that passes.
pub type Reading = VirtualTime where 0 <= it < 1 << 103

// A virtual time that the clock never reaches.
pub const far_future: VirtualTime = i128.max_value()

pub const fraction_bits = 40
const one_nanosecond: FineTime = 1 << fraction_bits

pub fn to_fine(nanos: Int) -> FineTime { nanos * one_nanosecond }

// That a lag fits in an Int of nanoseconds, and the total of the lags in a FineTime, is only
// tested.
pub fn lag_overflow() -> never { panic("lags come to little more than the elapsed time") }

// Rounds down, so that the result is negative exactly when `time` is.
pub fn floor_nanos(time: FineTime) -> Int { Int.of(time >> fraction_bits) else lag_overflow() }

pub fn ceil_nanos(time: FineTime) -> Nanos {
  require 0 <= time <= to_fine(Int.max_value())

  Int((time + (one_nanosecond - 1)) >> fraction_bits)
}

// The longest time whose FineTime fits in a u64, with room to add the weights of 2^32 tasks.
pub const max_short = (1 << 24) - (1 << 12) - 1

pub inline fn to_short_fine(nanos: Nanos) -> u64 {
  require nanos <= max_short

  u64(nanos) << fraction_bits
}

// Returns the quotient, rounded down, and the remainder.
pub inline fn divide(amount: i128, divisor: Int) -> (i128, Int) {
  require divisor > 0
  proved require amount < 1 << 120
  claim result.0 * divisor + result.1 == amount and 0 <= result.1 < divisor

  // If the quotient fits in an Int, adding 2^63 to it makes this one unsigned division, with no
  // branch on the sign.
  raised = amount + (i128(divisor) << 63)
  high = Int(raised >> 64)
  if high < 0 or high >= divisor { return long_division(amount, divisor) }

  (quotient, remainder) = u64(high).div_wide(u64.wrap(raised), u64(divisor))
  (Int(i128(quotient) - (1 << 63)), Int(remainder))
}

// The same, for numbers of any size.
pub fn long_division(amount: i128, divisor: Int) -> (i128, Int) {
  require divisor > 0
  claim result.0 * divisor + result.1 == amount and 0 <= result.1 < divisor

  high = Int(amount >> 64)
  (upper, carried) = (high.floor_div(divisor), high.floor_mod(divisor))
  (lower, remainder) = u64(carried).div_wide(u64.wrap(amount), u64(divisor))
  ((i128(upper) << 64) + lower, Int(remainder))
}
