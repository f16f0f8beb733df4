// The virtual clock, which says how much time each runnable task is owed.
//
// Whenever the clock moves on by one, each runnable task earns FineTime equal to its weight. A
// task's lag is what it has earned, less what it has run for. Unlike a weighted average of the
// tasks' own times, this clock doesn't jump when a task joins or leaves, so only the passing of
// time can change a lag.
//
// Most turns are short enough for their FineTime to fit in 64 bits. The functions that run at every
// turn have a quicker way for those, which gives the same answer.

import ./units {
  FineTime, Nanos, Reading, VirtualTime, Weight, ceil_nanos, lag_overflow, max_weight, to_fine,
}

// A runnable task's account with the clock.
pub data Share {
  weight: Weight,
  // The virtual time at which the task's lag is zero, rounded up. It's eligible from then on.
  start: VirtualTime,
  // What's left over from the division that gave `start`. Keeping it means that a charge is exact.
  remainder: Int where 0 <= it < max_weight,
}

// The share after a turn of this length.
pub inline fn Share.after(self, length: Nanos) -> Share {
  proved require @start < 1 << 110
  claim result.weight == @weight
  claim result.start * @weight + result.remainder == @start * @weight + @remainder + to_fine(length)

  (window, remainder) = @divide(length)
  Share { weight: @weight, start: @start + window, remainder }
}

// The virtual time that it takes to earn a turn of this length, from the start.
pub inline fn Share.window(self, length: Nanos) -> VirtualTime { @divide(length).0 }

inline fn Share.divide(self, length: Nanos) -> (VirtualTime, Int) {
  claim result.0 * @weight + result.1 == to_fine(length) + @remainder and 0 <= result.1 < @weight

  if length > units.max_short {
    return units.long_division(to_fine(length) + @remainder, @weight)
  }

  amount = units.to_short_fine(length) + u64(@remainder)
  quotient = amount / u64(@weight)
  (quotient, Int(amount % u64(@weight)))
}

// Describes a stretch in which every runnable task is in debt. It ends when the clock reaches
// `until`, where a waiting task becomes eligible.
pub data CatchUp { until: VirtualTime, heaviest: Weight }

// The totals are over the runnable tasks, of which there are at most 2^32.
pub type VirtualClock {
  pub readonly reading: Reading,
  pub readonly total_weight: Int where 0 <= it <= max_weight << 32,
  pub readonly total_lag: FineTime,
}

pub fn VirtualClock.new() -> VirtualClock {
  VirtualClock { reading: 0, total_weight: 0, total_lag: 0 }
}

pub inline fn VirtualClock.lag(self, share: Share) -> FineTime {
  proved require -(1 << 106) < share.start < 1 << 106

  (@reading - share.start) * share.weight + (share.weight - 1 - share.remainder)
}

pub inline fn VirtualClock.join(edit self, weight: Weight, lag: FineTime) -> Share {
  proved require -(1 << 104) <= lag <= 1 << 104 and @total_weight + weight <= max_weight << 32
  claim @lag(result) == lag and @reading == old @reading

  @total_weight += weight
  @add_lag(lag)
  (wait, remainder) = units.divide(weight - 1 - lag, weight)
  Share { weight, start: @reading + wait, remainder }
}

// Returns the lag that the task leaves with.
pub inline fn VirtualClock.leave(edit self, share: Share) -> FineTime {
  proved require -(1 << 106) < share.start < 1 << 106 and share.weight <= @total_weight
  claim result == @lag(share) and @reading == old @reading

  lag = @lag(share)
  @total_weight -= share.weight
  @add_lag(-lag)
  lag
}

// Whether the lags add up to more than the clock's rounding leaves over.
pub inline fn VirtualClock.has_surplus(self) -> Bool { 0 < @total_weight <= @total_lag }

// What the clock would read if the surplus were shared out now. A deadline that's no later is *at
// risk*, since the time that's owed could run past it.
pub inline fn VirtualClock.risk_horizon(self) -> VirtualTime {
  claim result >= @reading, every deadline: Int { (deadline <= result) == @is_at_risk(deadline) }

  if not @has_surplus() { return @reading }

  (per_weight, _) = units.long_division(@total_lag, @total_weight)
  per_weight.checked_add(@reading) else lag_overflow()
}

pub spec fn VirtualClock.is_at_risk(self, deadline: Int) -> Bool {
  deadline <= @reading or (@total_weight > 0 and deadline <= @reading + @total_lag / @total_weight)
}

// In a step of the clock, this weight earns no more than the time that passed, except that the step
// is rounded up.
pub spec fn is_paced(step: Int, weight: Int, time: Int) -> Bool {
  step == 0 or (step - 1) * weight < time
}

// It also earns at least half of that time.
pub spec fn is_shared(step: Int, weight: Int, time: Int) -> Bool {
  is_paced(step, weight, time) and 2 * step * weight >= time
}

pub spec fn VirtualClock.can_share(self, time: Int) -> Bool {
  @total_weight > 0 and @reading + time < 1 << 103
}

// Shares the time that a task has run for among the runnable tasks.
pub inline fn VirtualClock.pass(edit self, length: Nanos) {
  proved require @can_share(to_fine(length))
  claim @reading >= old @reading, @total_weight == old @total_weight
  claim is_shared(@reading - old @reading, @total_weight, to_fine(length))

  if length > units.max_short { return @share_out(to_fine(length)) }

  time = units.to_short_fine(length)
  total_weight = u64(@total_weight)
  withheld = min(@surplus(), time / 2)
  raised = time - withheld + (total_weight - 1)
  step = raised / total_weight
  @reading += step
  @add_lag(Int(total_weight - 1 - raised % total_weight) - Int(withheld))
}

// The same, for a turn that began with everyone in debt. The clock then hurries, but only so much
// that the heaviest task earns all of the time that passes. Any faster, and a creditor's brief
// sleep could erase a debt.
pub fn VirtualClock.catch_up(edit self, length: Nanos, stretch: CatchUp) {
  proved require @can_share(to_fine(length))
  claim @reading >= old @reading, @total_weight == old @total_weight
  claim is_paced(@reading - old @reading, min(@total_weight, stretch.heaviest), to_fine(length))

  var unshared = to_fine(length)
  if @reading < stretch.until {
    step = min(unshared / stretch.heaviest, stretch.until - @reading)
    used = if @reading + step < stretch.until { unshared } else { step * stretch.heaviest }
    @step(step, used)
    unshared -= used
  }

  @share_out(unshared)
}

// How long a task can be charged for before the clock reaches a later reading, at the usual pace.
// Returns `limit` if it takes longer than that.
pub fn VirtualClock.time_until(self, target: VirtualTime, limit: Nanos) -> Nanos {
  require target > @reading

  // A step is rounded up, so the last one takes only a single unit of time.
  earned = (target - @reading - 1).checked_mul(@total_weight) else return limit
  if earned >= to_fine(limit) { return limit }

  needed = earned + 1
  ceil_nanos(min(needed + @total_lag.clamp(0, needed), to_fine(limit)))
}

// The same, for a reading that's this far ahead.
pub inline fn VirtualClock.time_to_move(self, distance: Int, limit: Nanos) -> Nanos {
  require distance > 0
  claim result == @time_until(@reading + distance, limit)

  if limit > units.max_short { return @time_until(@reading + distance, limit) }

  // This counts all but the last unit of time, and rounds down in place of up. A number that
  // saturates is longer than the limit.
  earned = u64(distance - 1).saturating_mul(u64(@total_weight))
  at_half_pace = earned >> (units.fraction_bits - 1)
  after_surplus = @surplus().saturating_add(earned) >> units.fraction_bits
  min(Int(min(at_half_pace, after_surplus)) + 1, limit)
}

// The same, for the end of a stretch of catching up.
pub fn VirtualClock.time_to_catch_up(self, stretch: CatchUp, limit: Nanos) -> Nanos {
  require stretch.until > @reading

  needed = (stretch.until - @reading).checked_mul(stretch.heaviest) else return limit
  ceil_nanos(min(needed, to_fine(limit)))
}

fn VirtualClock.share_out(edit self, time: FineTime) {
  require time >= 0
  proved require @can_share(time)
  claim @reading >= old @reading, @total_weight == old @total_weight
  claim is_shared(@reading - old @reading, @total_weight, time)

  // Lags add up to more than zero after a debtor leaves, and that surplus is paid out of the time
  // that passes. It gets half at most: if the clock stopped, a stream of newcomers could keep their
  // deadlines ahead of an older task's forever.
  withheld = @total_lag.clamp(0, time / 2)

  // Rounding up leaves somebody eligible. The excess joins the surplus, so it doesn't build up.
  (step, _) = units.divide(time - withheld + (@total_weight - 1), @total_weight)
  @step(step, time)
}

// The total lag, if it's above zero, and as much of it as 64 bits hold.
inline fn VirtualClock.surplus(self) -> u64 {
  high = Int(@total_lag >> 64)
  if high > 0 { return u64.max_value() }
  u64.wrap(@total_lag) & ~u64.wrap(high >> 63)
}

fn VirtualClock.step(edit self, step: VirtualTime, served: FineTime) {
  proved require step >= 0 and @reading + step < 1 << 103 and served >= 0

  @reading += step
  earned = step.checked_mul(@total_weight) else lag_overflow()
  @add_lag(earned - served)
}

inline fn VirtualClock.add_lag(edit self, lag: FineTime) {
  @total_lag = @total_lag.checked_add(lag) else lag_overflow()
}
