// What becomes of a task's lag while it sleeps.
//
// Debt and credit both fade toward zero, by the share that the task goes without, and never by more
// than the time that it has slept. So a brief sleep changes almost nothing, and a long one gives a
// fresh start.

import ./units { FineTime, Nanos, Reading, Weight, to_fine }

// One moment, by each of the scheduler's clocks. `quiet` counts the time with no runnable task.
pub data Instant { elapsed: Nanos, quiet: Nanos, reading: Reading }

pub spec fn Instant.is_no_later_than(self, other: Instant) -> Bool {
  @elapsed <= other.elapsed and @quiet <= other.quiet and @reading <= other.reading
}

// All that a task of this weight could have earned so far. It could have had all of any quiet time.
inline fn Instant.earnings(self, weight: Weight) -> FineTime { @reading * weight + to_fine(@quiet) }

// The lag has faded once the earnings have reached `final_earnings` and the elapsed time has
// reached `final_time`.
pub data Nap { weight: Weight, is_debt: Bool, final_earnings: FineTime, final_time: FineTime }

pub inline fn Nap.new(weight: Weight, lag: FineTime, now: Instant) -> Nap {
  proved require -(1 << 104) <= lag <= 1 << 104
  claim result.owed_at(now) == lag
  claim every later: Instant {
    if now.is_no_later_than(later) {
      spec left = result.owed_at(later)
      spec slept = to_fine(later.elapsed - now.elapsed)

      // A sleep changes a lag by no more than its own length, and never earns credit or runs up
      // debt.
      lag - slept <= left <= lag + slept and min(lag, 0) <= left <= max(lag, 0)
    }
  }

  Nap {
    weight,
    is_debt: lag < 0,
    final_earnings: now.earnings(weight) + lag.abs(),
    final_time: to_fine(now.elapsed) + lag.abs(),
  }
}

pub inline fn Nap.lag_at(self, now: Instant) -> FineTime {
  proved require @final_earnings >= 0 and @final_time >= 0
  claim result == @owed_at(now)

  left = max(max(@final_earnings - now.earnings(@weight), @final_time - to_fine(now.elapsed)), 0)
  if @is_debt { -left } else { left }
}

// The same, for claims. Its arithmetic can't overflow.
pub spec fn Nap.owed_at(self, now: Instant) -> Int {
  unearned: Int = @final_earnings - now.reading * @weight - to_fine(now.quiet)
  left = max(max(unearned, @final_time - to_fine(now.elapsed)), 0)
  if @is_debt { -left } else { left }
}

// The lag is never above this, which rises no faster than time passes. The lag itself can rise
// faster for a while, if it has fallen behind.
pub spec fn Nap.ceiling_at(self, now: Instant) -> Int {
  if @is_debt { min(to_fine(now.elapsed) - @final_time, 0) } else { @owed_at(now) }
}
