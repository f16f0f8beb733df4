// What becomes of a task's lag while it sleeps.
//
// Debt and credit both fade toward zero, by the share that the task goes without, and never by more
// than the time that it has slept. So a brief sleep changes almost nothing, and a long one gives a
// fresh start.

import ./units { FineTime, Nanos, VirtualTime, Weight, to_fine }

// One moment, by each of the scheduler's clocks. `quiet` counts the time with no runnable task.
pub data Instant { elapsed: Nanos, quiet: Nanos, reading: VirtualTime }

// `lag` is what the task had when the nap began.
pub data Nap { weight: Weight, lag: FineTime, began: Instant }

pub fn Nap.lag_at(self, now: Instant) -> FineTime {
  require now.elapsed >= @began.elapsed, now.quiet >= @began.quiet, now.reading >= @began.reading

  // A sleep changes a lag by no more than its own length.
  tested claim @lag - to_fine(now.elapsed - @began.elapsed) <= result
  tested claim result <= @lag + to_fine(now.elapsed - @began.elapsed)

  // Sleeping never earns credit or runs up debt.
  tested claim min(@lag, 0) <= result <= max(@lag, 0)

  // The task could have had all of any quiet time.
  forgone = (now.reading - @began.reading) * @weight + to_fine(now.quiet - @began.quiet)
  faded = min(forgone, to_fine(now.elapsed - @began.elapsed))
  if @lag < 0 { min(@lag + faded, 0) } else { max(@lag - faded, 0) }
}
