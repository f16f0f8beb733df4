// Times the queue's calls at several sizes, on lone tasks and then on members of groups.

import fairqueue { GroupId, RunQueue, TaskId }
import random

const rounds = 1_000_000

type Load { queue: RunQueue, tasks: List<TaskId>, rng: random.Rng }

// Weights and slices vary, so that deadlines land all over the tree.
fn Load.add_task(edit self, group: GroupId?) -> TaskId {
  @queue.add(1 + @rng.below(2000), 100_000 + @rng.below(10_000_000), group)
}

fn Load.run_turn(edit self) {
  turn = @queue.pick() else panic("the load has runnable tasks")
  @queue.advance(turn.length)
}

fn nanos_per_round(round: fn() fails fairqueue.QueueError) -> Int {
  start = Clock.monotonic()
  for _ in 0..rounds { round() }
  (Clock.monotonic() - start).micros() * 1000 / rounds
}

fn measure(size: Size, group_count: Size) -> List<Int> {
  var load = Load { queue: RunQueue.new(), tasks: [], rng: random.new(1) }
  groups = List.filled_by(group_count, _ => load.queue.add_group(1 + load.rng.below(2000)))
  for at in 0..size {
    task = load.add_task(groups.get(at * group_count / size))
    load.tasks.push(task)
  }

  for _ in 0..2 * size { load.run_turn() }

  turn = nanos_per_round(() => load.run_turn())
  nap = nanos_per_round(() => {
    task = load.tasks[load.rng.below(size)]
    load.queue.sleep(task)
    load.queue.wake(task)
  })

  reweight = nanos_per_round(() => {
    task = load.tasks[load.rng.below(size)]
    load.queue.set_weight(task, 1 + load.rng.below(2000))
  })

  turnover = nanos_per_round(() => {
    at = load.rng.below(size)
    _ = load.queue.remove(load.tasks[at])
    load.tasks[at] = load.add_task(groups.get(at * group_count / size))
  })

  [turn, nap, reweight, turnover]
}

fn print_row(cells: [Text]) {
  Console.print(cells.map(cell => cell.pad_start(14)).join(""))
}

fn main() {
  print_row(["tasks", "groups", "pick+advance", "sleep+wake", "set_weight", "remove+add"])
  lone = [(10, 0), (1000, 0), (100_000, 0), (1_000_000, 0)]
  for (size, group_count) in lone[..] + [(10, 2), (100_000, 1), (100_000, 10_000)] {
    times = measure(size, group_count).map(nanos => "{nanos} ns")
    print_row([size.with_commas(), group_count.with_commas()] + times)
  }
}
