// Compares every choice and turn length with a simple scheduler's, with a hundred thousand tasks.

import fairqueue { Nanos, RunQueue, Slice, TaskId, Weight, max_weight }
import random
import ./mixes { Mix }
import ./sorted_queue { SortedQueue }

const crowd_size = 100_000

type Pair {
  mix: Mix,
  has_handoffs: Bool,
  queue: RunQueue = RunQueue.new(),
  simple: SortedQueue = SortedQueue.new(),
  tasks: List<TaskId> = [],
  rng: random.Rng = random.new(1),
  spare_turns: Int = 0,
  head_starts: Int = 0,
}

fn Pair.check(self, holds: Bool, problem: Str) {
  if holds { return }

  Log.line("{problem}, with {@mix} tasks after {@queue.elapsed} ns")
  if @has_handoffs { Log.line("half of the choices were handoffs") }
  panic("the comparison failed")
}

fn Pair.add(edit self) -> TaskId {
  weight = @mix.any_weight(edit @rng)
  slice = @mix.any_slice(edit @rng)
  task = @queue.add(weight, slice)
  @simple.add(task.slot, weight, slice)
  task
}

fn Pair.sleep(edit self, task: TaskId) {
  @queue.sleep(task)
  @simple.sleep(task.slot)
}

fn Pair.wake(edit self, task: TaskId) {
  @queue.wake(task)
  @simple.wake(task.slot)
}

fn Pair.advance(edit self, length: Nanos) {
  @queue.advance(length)
  @simple.advance(length)
}

fn Pair.compare(self, task: TaskId) {
  @check(@queue.lag(task) == @simple.lag(task.slot), "a lag differs")
  @check(@queue.charged(task) == @simple.charged(task.slot), "a charge differs")
}

// A turn may be cut short, end in a sleep, or be overrun.
fn Pair.run_turn(edit self) {
  (found, expected) = if @has_handoffs and @rng.below(2) == 0 {
    named = @tasks[@rng.below(crowd_size)]
    (@queue.hand_off(named), @simple.hand_off(named.slot))
  } else {
    (@queue.pick(), @simple.pick())
  }

  @check(found.map(turn => (turn.task.slot, Int(turn.length))) == expected, "a turn differs")

  turn = found else return
  @compare(turn.task)
  @spare_turns += Int(@queue.lag(turn.task) < 0)
  @head_starts += Int(@simple.has_head_start(turn.task.slot))
  ending = @rng.below(30)
  length = match ending {
    0..=7 => @rng.below(turn.length)
    8 => 3 * turn.length
    else => turn.length
  }

  @advance(length)
  if ending < 4 { @sleep(turn.task) }
}

fn Pair.change_a_task(edit self) {
  at = @rng.below(crowd_size)
  task = @tasks[at]
  match @rng.below(20) {
    0 => {
      weight = @mix.any_weight(edit @rng)
      @queue.set_weight(task, weight)
      @simple.set_weight(task.slot, weight)
    }
    1 => {
      slice = @mix.any_slice(edit @rng)
      @queue.set_slice(task, slice)
      @simple.set_slice(task.slot, slice)
    }
    2 => {
      _ = @queue.remove(task)
      @simple.remove(task.slot)
      @tasks[at] = @add()
    }
    3 => @sleep(task)
    else => @wake(task)
  }
}

fn Pair.run_busily(edit self, turns: Int) {
  for _ in 0..turns {
    @run_turn()
    @change_a_task()
  }

  for task in @tasks { @compare(task) }
}

// Each command leaves in debt, which makes a backlog of the other tasks.
fn Pair.run_commands(edit self, turns: Int) {
  for _ in 0..turns {
    slice = @mix.any_slice(edit @rng)
    command = @queue.add(max_weight, slice)
    @simple.add(command.slot, max_weight, slice)
    @run_turn()
    _ = @queue.remove(command)
    @simple.remove(command.slot)
  }
}

fn compare_on(mix: Mix, has_handoffs: Bool) {
  var pair = Pair { mix, has_handoffs }
  for _ in 0..crowd_size {
    task = pair.add()
    pair.tasks.push(task)
  }

  pair.run_busily(3 * crowd_size)
  pair.run_commands(2 * crowd_size)

  // Hurried turns are too short to earn a whole unit of head start.
  pair.check(pair.head_starts > 0 or mix is :hurried, "no turn had a head start")

  // A long overrun makes nearly every task eligible at once.
  while pair.queue.running() is none { pair.run_turn() }
  pair.advance(crowd_size * mix.slices.1 / 2)
  pair.run_busily(2 * crowd_size)

  // The creditors sleep, which leaves spare turns, and then the rest do, which empties the trees.
  for task in copy pair.tasks {
    if pair.queue.lag(task) > -mix.slices.1 / 2 { pair.sleep(task) }
  }

  for _ in 0..8 * crowd_size { pair.run_turn() }
  pair.check(pair.spare_turns > 0, "no turn was spare")
  for task in copy pair.tasks { pair.sleep(task) }
  pair.run_turn()

  pair.advance(mix.slices.0)
  for task in copy pair.tasks { pair.wake(task) }
  pair.run_busily(crowd_size)
}

fn main() {
  for mix in [Mix.varied, :equal, :light, :hurried] {
    for has_handoffs in [false, true] { compare_on(mix, has_handoffs) }
  }
}
