// Times the queue's calls at several sizes.

import fairqueue { RunQueue, TaskId }
import random

const rounds = 1_000_000

type Load { queue: RunQueue, tasks: List<TaskId>, rng: random.Rng }

// Weights and slices vary, so that deadlines land all over the tree.
fn Load.add_task(edit self) -> TaskId {
  @queue.add(1 + @rng.below(2000), 100_000 + @rng.below(10_000_000))
}

fn Load.run_turn(edit self) {
  turn = @queue.pick() else panic("the load has runnable tasks")
  @queue.advance(turn.length)
}

fn nanos_per_round(round: fn() fails fairqueue.QueueError) -> Int {
  start = Clock.monotonic()
  for _ in 0..rounds { round() }
  (Clock.monotonic() - start).micros() * 1000 / rounds
}

fn measure(size: Size) -> List<Int> {
  var load = Load { queue: RunQueue.new(), tasks: [], rng: random.new(1) }
  for _ in 0..size {
    task = load.add_task()
    load.tasks.push(task)
  }

  for _ in 0..2 * size { load.run_turn() }

  turn = nanos_per_round(() => load.run_turn())
  nap = nanos_per_round(() => {
    task = load.tasks[load.rng.below(size)]
    load.queue.sleep(task)
    load.queue.wake(task)
  })

  reweight = nanos_per_round(() => {
    task = load.tasks[load.rng.below(size)]
    load.queue.set_weight(task, 1 + load.rng.below(2000))
  })

  turnover = nanos_per_round(() => {
    at = load.rng.below(size)
    _ = load.queue.remove(load.tasks[at])
    load.tasks[at] = load.add_task()
  })

  [turn, nap, reweight, turnover]
}

fn print_row(cells: [Text]) {
  Console.print(cells.map(cell => cell.pad_start(14)).join(""))
}

fn main() {
  print_row(["tasks", "pick+advance", "sleep+wake", "set_weight", "remove+add"])
  for size in [10, 1000, 100_000, 1_000_000] {
    print_row([size.with_commas()] + measure(size).map(nanos => "{nanos} ns"))
  }
}
