// Compares every choice and turn length with a simple scheduler's, with a hundred thousand tasks in
// one group, in a few hundred and in ten thousand.

import fairqueue { GroupId, RunQueue, Slice, TaskId, Weight, max_weight }
import random
import ./mixes { Mix }
import ./sorted_groups { SortedGroups }

const crowd_size = 100_000

type Pair {
  mix: Mix,
  has_handoffs: Bool,
  queue: RunQueue = RunQueue.new(),
  simple: SortedGroups = SortedGroups.new(),
  tasks: List<TaskId> = [],
  groups: List<GroupId> = [],
  rng: random.Rng = random.new(1),
}

fn Pair.check(self, holds: Bool, problem: Str) {
  if holds { return }

  Log.line("{problem}, with {@mix} tasks in {@groups.size} groups after {@queue.elapsed} ns")
  if @has_handoffs { Log.line("half of the choices were handoffs") }
  panic("the comparison failed")
}

// There are about as many lone tasks as groups, so that both get turns.
fn Pair.any_place(edit self) -> GroupId? {
  if @rng.below(crowd_size) < @groups.size { none } else { @groups[@rng.below(@groups.size)] }
}

fn Pair.add(edit self) -> TaskId {
  weight = @mix.any_weight(edit @rng)
  slice = @mix.any_slice(edit @rng)
  group = @any_place()
  task = @queue.add(weight, slice, group)
  @simple.add(task.slot, weight, slice, group?.slot)
  task
}

fn Pair.sleep(edit self, task: TaskId) {
  @queue.sleep(task)
  @simple.change(task.slot, (edit simple) => simple.sleep(task.slot))
}

fn Pair.compare(edit self, slot: u32, lag: Int, charged: Int) {
  expected = (@simple.queue_of(slot).lag(slot), @simple.queue_of(slot).charged(slot))
  @check((i128(lag), charged) == expected, "a lag or a charge differs")
}

// A turn may be cut short, end in a sleep, or be overrun.
fn Pair.run_turn(edit self) {
  (found, expected) = if @has_handoffs and @rng.below(2) == 0 {
    named = @tasks[@rng.below(crowd_size)]
    (@queue.hand_off(named), @simple.hand_off(named.slot))
  } else {
    (@queue.pick(), @simple.pick())
  }

  @check(found.map(turn => (turn.task.slot, Int(turn.length))) == expected, "a turn differs")

  turn = found else return
  ending = @rng.below(30)
  length = match ending {
    0..=7 => @rng.below(turn.length)
    8 => 3 * turn.length
    else => turn.length
  }

  @queue.advance(length)
  @simple.advance(length)
  if ending < 4 { @sleep(turn.task) }
}

// One change in ten is to the running task.
fn Pair.change_a_task(edit self) {
  at = @rng.below(crowd_size)
  task = if @rng.below(10) == 0 { @queue.running() else @tasks[at] } else { @tasks[at] }
  weight = @mix.any_weight(edit @rng)
  slice = @mix.any_slice(edit @rng)
  group = @any_place()
  match @rng.below(20) {
    0 => {
      @queue.set_weight(task, weight)
      @simple.change(task.slot, (edit simple) => simple.set_weight(task.slot, weight))
    }
    1 => {
      @queue.set_slice(task, slice)
      @simple.change(task.slot, (edit simple) => simple.set_slice(task.slot, slice))
    }
    2 => {
      leaver = @tasks[at]
      _ = @queue.remove(leaver)
      @simple.change(leaver.slot, (edit simple) => simple.remove(leaver.slot))
      @tasks[at] = @add()
    }
    3 => if group is some(id) {
      @queue.set_group_weight(id, weight)
      @simple.change(id.slot, (edit simple) => simple.set_weight(id.slot, weight))
    }
    4 | 5 => {
      @queue.move(task, group)
      @simple.move(task.slot, group?.slot)
    }
    6 => @sleep(task)
    else => {
      @queue.wake(task)
      @simple.change(task.slot, (edit simple) => simple.wake(task.slot))
    }
  }
}

fn Pair.run_busily(edit self, turns: Int) {
  for _ in 0..turns {
    @run_turn()
    @change_a_task()
  }

  var total = @queue.charged_to_removed + @queue.idle
  for task in copy @tasks {
    @compare(task.slot, @queue.lag(task), @queue.charged(task))
    total += @queue.charged(task)
  }

  for group in copy @groups {
    @compare(group.slot, @queue.group_lag(group), @queue.group_charged(group))
  }

  @check(total == @queue.elapsed, "the accounts don't add up")
}

fn compare_on(mix: Mix, group_count: Size, has_handoffs: Bool) {
  var pair = Pair { mix, has_handoffs }
  for _ in 0..group_count {
    weight = mix.any_weight(edit pair.rng)
    group = pair.queue.add_group(weight)
    pair.simple.add_group(group.slot, weight)
    pair.groups.push(group)
  }

  for _ in 0..crowd_size {
    task = pair.add()
    pair.tasks.push(task)
  }

  pair.run_busily(3 * crowd_size / 2)

  // The creditors sleep, which leaves spare turns, and then the rest do, and so do their groups.
  for task in copy pair.tasks {
    if pair.queue.lag(task) >= 0 { pair.sleep(task) }
  }

  for _ in 0..crowd_size / 4 { pair.run_turn() }
  for task in copy pair.tasks { pair.sleep(task) }
  pair.run_busily(crowd_size / 2)
}

fn main() {
  for group_count in [1, 300, 10_000] {
    for mix in [Mix.varied, :equal, :light, :hurried] {
      compare_on(mix, group_count, has_handoffs: false)
    }

    compare_on(:varied, group_count, has_handoffs: true)
  }
}
