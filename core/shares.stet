// The virtual clock, which says how much time each runnable task is owed.
//
// Whenever the clock moves on by one, each runnable task earns FineTime equal to its weight. A
// task's lag is what it has earned, less what it has run for. Unlike a weighted average of the
// tasks' own times, this clock doesn't jump when a task joins or leaves, so only the passing of
// time can change a lag.

import ./units { FineTime, Nanos, Reading, VirtualTime, Weight, ceil_div, ceil_nanos, to_fine }

// A runnable task's account with the clock. `spent` is the debt that it would have if the clock
// read `origin`. Keeping that undivided means that a charge is exact, and counting from a recent
// reading keeps the numbers small enough for the processor to multiply and divide in one step.
pub data Share { weight: Weight, origin: VirtualTime, spent: FineTime }

// The virtual time at which the task's lag is zero. It's eligible from then on.
pub fn Share.start(self) -> VirtualTime { @start_and_excess().0 }

// Also returns the lag that the task has at its start, since that's rounded up.
pub inline fn Share.start_and_excess(self) -> (VirtualTime, Int) {
  (wait, excess) = units.ceil_div_with_excess(@spent, @weight)
  (@origin + wait, excess)
}

// The virtual time by which the task will have earned a turn of this length.
pub inline fn Share.deadline(self, length: Nanos) -> VirtualTime {
  @origin + ceil_div(@spent + to_fine(length), @weight)
}

// Describes a stretch in which every runnable task is in debt. It ends when the clock reaches
// `until`, where a waiting task becomes eligible.
pub data CatchUp { until: VirtualTime, heaviest: Weight }

// The totals are over the runnable tasks.
pub type VirtualClock {
  pub readonly reading: Reading,
  pub readonly total_weight: Int,
  pub readonly total_lag: FineTime,
}

pub fn VirtualClock.new() -> VirtualClock {
  VirtualClock { reading: 0, total_weight: 0, total_lag: 0 }
}

pub inline fn VirtualClock.lag(self, share: Share) -> FineTime {
  (@reading - share.origin) * share.weight - share.spent
}

pub inline fn VirtualClock.join(edit self, weight: Weight, lag: FineTime) -> Share {
  tested claim @lag(result) == lag and @reading == old @reading

  @total_weight += weight
  @total_lag += lag
  Share { weight, origin: @reading, spent: -lag }
}

// Returns the lag that the task leaves with.
pub inline fn VirtualClock.leave(edit self, share: Share) -> FineTime {
  tested claim result == @lag(share) and @reading == old @reading

  lag = @lag(share)
  @total_weight -= share.weight
  @total_lag -= lag
  lag
}

// Charges a task for the time that it ran, and shares that time among the runnable tasks.
pub inline fn VirtualClock.charge(
  edit self,
  edit runner: Share,
  length: Nanos,
  catch_up: CatchUp?,
) {
  tested claim @reading >= old @reading

  var unshared = to_fine(length)
  runner.spent += unshared

  // While everyone is in debt the clock hurries, but only so much that the heaviest task earns all
  // of the time that passes. Any faster, and a creditor's brief sleep could erase a debt.
  if catch_up is some(stretch) and @reading < stretch.until {
    step = min(unshared / stretch.heaviest, stretch.until - @reading)
    used = if @reading + step < stretch.until { unshared } else { step * stretch.heaviest }
    @step(step, used)
    unshared -= used
  }

  // Lags add up to more than zero after a debtor leaves, and that surplus is paid out of the time
  // that passes. It gets half at most: if the clock stopped, a stream of newcomers could keep their
  // deadlines ahead of an older task's forever.
  withheld = @total_lag.clamp(0, unshared / 2)

  // Rounding up leaves somebody eligible. The excess joins the surplus, so it doesn't build up.
  @step(ceil_div(unshared - withheld, @total_weight), unshared)
}

// How long a task can be charged for before the clock reaches a later reading, at the usual pace.
// Returns `limit` if it takes longer than that.
pub fn VirtualClock.time_until(self, target: VirtualTime, limit: Nanos) -> Nanos {
  require target > @reading

  // A step is rounded up, so the last one takes only a single unit of time.
  earned = (target - @reading - 1).checked_mul(@total_weight) else return limit
  if earned >= to_fine(limit) { limit } else { @time_to_earn(earned + 1, limit) }
}

// The same, for a reading that's this far ahead.
pub inline fn VirtualClock.time_to_move(self, distance: Int, limit: Nanos) -> Nanos {
  require distance > 0

  @time_to_earn(i128(distance - 1) * @total_weight + 1, limit)
}

// The same, for the end of a stretch of catching up.
pub fn VirtualClock.time_to_catch_up(self, stretch: CatchUp, limit: Nanos) -> Nanos {
  require stretch.until > @reading

  needed = (stretch.until - @reading).checked_mul(stretch.heaviest) else return limit
  ceil_nanos(min(needed, to_fine(limit)))
}

inline fn VirtualClock.time_to_earn(self, needed: FineTime, limit: Nanos) -> Nanos {
  ceil_nanos(min(needed + @total_lag.clamp(0, needed), to_fine(limit)))
}

inline fn VirtualClock.step(edit self, step: VirtualTime, served: FineTime) {
  @reading += step
  @total_lag += step * @total_weight - served
}
