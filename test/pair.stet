// Makes the same calls on a queue of a hundred thousand tasks and on the sorted scheduler, and
// compares their answers. A new call belongs here, where both agreement.stet and
// group_agreement.stet will make it.

import fairqueue { GroupId, Nanos, RunQueue, Slice, TaskId, Weight, max_weight }
import random
import ./mixes { Mix }
import ./sorted_groups { SortedGroups }

pub const crowd_size = 100_000

pub type Pair {
  mix: Mix,
  has_handoffs: Bool,
  pub readonly queue: RunQueue = RunQueue.new(),
  simple: SortedGroups = SortedGroups.new(),
  tasks: List<TaskId> = [],
  pub readonly groups: List<GroupId> = [],
  rng: random.Rng = random.new(1),
  spare_turns: Int = 0,
  head_starts: Int = 0,
}

pub fn Pair.new(mix: Mix, group_count: Size, has_handoffs: Bool) -> Pair {
  var pair = Pair { mix, has_handoffs }
  for _ in 0..group_count {
    weight = mix.any_weight(edit pair.rng)
    group = pair.queue.add_group(weight)
    pair.simple.add_group(group.slot, weight)
    pair.groups.push(group)
  }

  for _ in 0..crowd_size {
    task = pair.add_any()
    pair.tasks.push(task)
  }

  pair
}

fn Pair.check(self, holds: Bool, problem: Str) {
  if holds { return }

  Log.line("{problem}, with {@mix} tasks in {@groups.size} groups after {@queue.elapsed} ns")
  if @has_handoffs { Log.line("half of the choices were handoffs") }
  panic("the comparison failed")
}

// There are about as many lone tasks as groups, so that both get turns.
fn Pair.any_place(edit self) -> GroupId? {
  if @groups.is_empty() or @rng.below(crowd_size) < @groups.size { return none }
  @groups[@rng.below(@groups.size)]
}

fn Pair.add_any(edit self) -> TaskId {
  weight = @mix.any_weight(edit @rng)
  slice = @mix.any_slice(edit @rng)
  group = @any_place()
  @add(weight, slice, group)
}

fn Pair.add(edit self, weight: Weight, slice: Slice, group: GroupId?) -> TaskId {
  task = @queue.add(weight, slice, group)
  @simple.add(task.slot, weight, slice, group?.slot)
  task
}

fn Pair.remove(edit self, task: TaskId) {
  _ = @queue.remove(task)
  @simple.change(task.slot, (edit simple) => simple.remove(task.slot))
}

fn Pair.sleep(edit self, task: TaskId) {
  @queue.sleep(task)
  @simple.change(task.slot, (edit simple) => simple.sleep(task.slot))
}

fn Pair.wake(edit self, task: TaskId) {
  @queue.wake(task)
  @simple.change(task.slot, (edit simple) => simple.wake(task.slot))
}

pub fn Pair.advance(edit self, length: Nanos) {
  @queue.advance(length)
  @simple.advance(length)
}

// Puts to sleep each task that `should_sleep` chooses by its lag.
pub fn Pair.sleep_where(edit self, should_sleep: fn(Int) -> Bool) {
  for task in copy @tasks {
    if should_sleep(@queue.lag(task)) { @sleep(task) }
  }
}

pub fn Pair.wake_all(edit self) {
  for task in copy @tasks { @wake(task) }
}

fn Pair.compare(edit self, slot: u32, lag: Int, charged: Int) {
  expected = (@simple.queue_of(slot).lag(slot), @simple.queue_of(slot).charged(slot))
  @check((i128(lag), charged) == expected, "a lag or a charge differs")
}

// A turn may be cut short, end in a sleep, or be overrun.
pub fn Pair.run_turn(edit self) {
  (found, expected) = if @has_handoffs and @rng.below(2) == 0 {
    named = @tasks[@rng.below(crowd_size)]
    (@queue.hand_off(named), @simple.hand_off(named.slot))
  } else {
    (@queue.pick(), @simple.pick())
  }

  @check(found.map(turn => (turn.task.slot, Int(turn.length))) == expected, "a turn differs")

  turn = found else return
  @compare(turn.task.slot, @queue.lag(turn.task), @queue.charged(turn.task))
  @spare_turns += Int(@queue.lag(turn.task) < 0)
  @head_starts += Int(@simple.queue_of(turn.task.slot).has_head_start(turn.task.slot))
  ending = @rng.below(30)
  length = match ending {
    0..=7 => @rng.below(turn.length)
    8 => 3 * turn.length
    else => turn.length
  }

  @advance(length)
  if ending < 4 { @sleep(turn.task) }
}

// One change in ten is to the running task.
fn Pair.change_a_task(edit self) {
  at = @rng.below(crowd_size)
  task = if @rng.below(10) == 0 { @queue.running() else @tasks[at] } else { @tasks[at] }
  weight = @mix.any_weight(edit @rng)
  slice = @mix.any_slice(edit @rng)
  group = @any_place()
  match @rng.below(20) {
    0 => {
      @queue.set_weight(task, weight)
      @simple.change(task.slot, (edit simple) => simple.set_weight(task.slot, weight))
    }
    1 => {
      @queue.set_slice(task, slice)
      @simple.change(task.slot, (edit simple) => simple.set_slice(task.slot, slice))
    }
    2 => {
      @remove(@tasks[at])
      @tasks[at] = @add_any()
    }
    3 if group is some(id) => {
      @queue.set_group_weight(id, weight)
      @simple.change(id.slot, (edit simple) => simple.set_weight(id.slot, weight))
    }
    4 | 5 if not @groups.is_empty() => {
      @queue.move(task, group)
      @simple.move(task.slot, group?.slot)
    }
    6 => @sleep(task)
    else => @wake(task)
  }
}

pub fn Pair.run_busily(edit self, turns: Int) {
  for _ in 0..turns {
    @run_turn()
    @change_a_task()
  }

  var total = @queue.charged_to_removed + @queue.idle
  for task in copy @tasks {
    @compare(task.slot, @queue.lag(task), @queue.charged(task))
    total += @queue.charged(task)
  }

  for group in copy @groups {
    @compare(group.slot, @queue.group_lag(group), @queue.group_charged(group))
  }

  @check(total == @queue.elapsed, "the accounts don't add up")
}

// Each command leaves in debt, which makes a backlog of its rivals.
pub fn Pair.run_commands(edit self, turns: Int, group: GroupId?) {
  for _ in 0..turns {
    slice = @mix.any_slice(edit @rng)
    command = @add(max_weight, slice, group)
    @run_turn()
    @remove(command)
  }
}

// Hurried turns are too short to earn a whole unit of head start.
pub fn Pair.check_for_head_starts(self) {
  @check(@head_starts > 0 or @mix is :hurried, "no turn had a head start")
}

pub fn Pair.check_for_spare_turns(self) { @check(@spare_turns > 0, "no turn was spare") }
