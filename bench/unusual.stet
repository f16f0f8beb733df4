// Times loads that are unlike a busy kernel's, so that tuning for that one can't slow them unseen.
//
// It prints a digest of each load's answers, so that two builds can be compared, and logs the
// times. To run only some loads, pass their names as arguments.

import fairqueue { RunQueue, Slice, TaskId, Weight, max_weight }
import random

const turns = 1_000_000

// Weights and slices are spread evenly over their ranges.
table Load     | size: Size | weights: (Weight, Weight) | slices: (Slice, Slice) {
  alone        | 1          | (1024, 1024)              | (3_000_000, 3_000_000)
  few_equal    | 50         | (1024, 1024)              | (3_000_000, 3_000_000)
  some_equal   | 1000       | (1024, 1024)              | (3_000_000, 3_000_000)
  many_equal   | 100_000    | (1024, 1024)              | (3_000_000, 3_000_000)
  few_light    | 50         | (1, 3)                    | (10_000_000, 1_000_000_000)
  some_light   | 1000       | (1, 3)                    | (10_000_000, 1_000_000_000)
  many_light   | 100_000    | (1, 3)                    | (10_000_000, 1_000_000_000)
  some_hurried | 1000       | (1, max_weight)           | (1, 20)
  many_hurried | 100_000    | (1, max_weight)           | (1, 20)
}

fn mix(digest: u64, number: Int) -> u64 { (digest +% u64(number)) *% 0x9e37_79b9_7f4a_7c15 }

// If the tasks nap, one turn in three ends early: its task sleeps, and the last sleeper wakes.
fn run(load: Load, naps: Bool) -> u64 {
  var queue = RunQueue.new(), rng = random.new(1), digest: u64 = 0, sleeper: TaskId? = none
  for _ in 0..load.size {
    weight = rng.between(load.weights.0, load.weights.1)
    _ = queue.add(weight, rng.between(load.slices.0, load.slices.1))
  }

  for _ in 0..turns {
    turn = queue.pick() else {
      queue.wake(sleeper.take() else panic("a task that isn't runnable is asleep"))
      continue
    }

    digest = mix(mix(digest, turn.task.slot), turn.length)
    if naps and rng.below(3) == 0 {
      queue.advance(rng.below(turn.length))
      queue.sleep(turn.task)
      if replace(edit sleeper, turn.task) is some(task) { queue.wake(task) }
    } else {
      queue.advance(turn.length)
    }
  }

  digest
}

// Each queue is made, and runs two tasks for one turn.
fn run_new_queues() -> u64 {
  var digest: u64 = 0
  for number in 1..=turns {
    var queue = RunQueue.new()
    _ = queue.add()
    _ = queue.add(slice: number)
    turn = queue.pick() else panic("both tasks are runnable")
    queue.advance(turn.length)
    digest = mix(digest, turn.length)
  }

  digest
}

fn measure(name: Str, work: fn() -> u64 fails fairqueue.QueueError) {
  wanted = Env.args()
  if not wanted.is_empty() and not wanted.any(arg => name.starts_with(arg)) { return }

  start = Clock.monotonic()
  digest = work()
  took = Clock.monotonic() - start
  Console.print("{name}: {digest.hex(16)}")
  Log.line("{name}: {took.micros() * 1000 / turns} ns a turn")
}

fn main() {
  measure("new_queues", () => run_new_queues())
  for load in Load.all {
    measure(load.name, () => run(load, naps: false))
    measure("{load.name}_napping", () => run(load, naps: true))
  }
}
