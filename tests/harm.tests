// Tests of what must never happen to a task, whatever is called. They use only what a caller can
// see, and know nothing of how the queue decides. A new call belongs in `Step`, `Watched.apply` and
// the long runs.

import fairqueue { GroupId, Nanos, QueueError, RunQueue, Slice, TaskId, Turn, Weight }
import random
import ./helpers { spread }

type Place = lone | first_group | second_group
type Change = sleep | wake | remove | set_weight(Weight) | set_slice(Slice) | move(Place)

// A change's number chooses one of the tasks, and so does a handoff's.
type Step =
  | add(Weight, Slice, Place)
  | change(u8, Change)
  | pick
  | hand_off(u8)
  | advance(Nanos)
  | run_turn
  | run_handoff(u8)

// The steps of a kernel that uses neither groups nor handoffs.
type LoneStep = Step where it is :add(_, _, _) | :change(_, _) | :pick | :advance(_) | :run_turn

// A queue whose every call is checked against the rules.
type Watched {
  queue: RunQueue = RunQueue.new(),
  groups: List<GroupId> = [],
  tasks: List<TaskId> = [],
  sleepers: Set<u32> = Set(),
  time_reported: Int = 0,
  time_returned: Int = 0,
}

fn Watched.with_groups(first: Weight, second: Weight) -> Watched {
  var queue = RunQueue.new()
  groups: List<GroupId> = [queue.add_group(first), queue.add_group(second)]
  Watched { queue, groups }
}

// In a queue with no groups, every place is lone.
fn Watched.group(self, place: Place) -> GroupId? { @groups.get(Int(place) - 1) }

// The tasks' lags, and then the groups'.
fn Watched.lags(self) -> List<Int> {
  @tasks.map(task => @queue.lag(task)) + @groups.map(group => @queue.group_lag(group))
}

fn Watched.apply(edit self, step: Step) {
  match step {
    :add(weight, slice, place) => {
      var lags = @lags()
      lags.insert(@tasks.size, 0)
      @tasks.push(@queue.add(weight, slice, @group(place)))
      expect @lags() == lags
    }
    :change(number, change) => if not @tasks.is_empty() {
      @change(Int(number) % @tasks.size, change)
    }
    :pick => _ = @pick()
    :hand_off(number) => _ = @hand_off(number)
    :advance(length) => @advance(length)
    :run_turn => if @pick() is some(length) { @advance(length) }
    :run_handoff(number) => if @hand_off(number) is some(length) { @advance(length) }
  }

  charged = @tasks.map(task => @queue.charged(task)).sum()
  expect charged + @time_returned + @queue.idle == @time_reported
  expect @queue.elapsed == @time_reported and @queue.charged_to_removed == @time_returned
  expect @tasks.all(task => @queue.is_asleep(task) == @sleepers.has(task.slot))
}

fn Watched.change(edit self, at: Int, change: Change) {
  task = @tasks[at]
  var lags = @lags()
  match change {
    :sleep => {
      @sleepers.add(task.slot)
      @queue.sleep(task)
    }
    :wake => {
      _ = @sleepers.swap_remove(task.slot)
      @queue.wake(task)
    }
    :remove => {
      _ = @sleepers.swap_remove(task.slot)
      _ = @tasks.remove(at)
      _ = lags.remove(at)
      @time_returned += @queue.remove(task)
    }
    :set_weight(weight) => @queue.set_weight(task, weight)
    :set_slice(slice) => @queue.set_slice(task, slice)
    :move(place) => @queue.move(task, @group(place))
  }

  expect @lags() == lags
}

// The lag that a task competes with among the groups and lone tasks.
fn Watched.outer_lag(self, task: TaskId) -> Int {
  if @queue.group_of(task) is some(group) { @queue.group_lag(group) } else { @queue.lag(task) }
}

fn Watched.pick(edit self) -> Nanos? { @choose((edit queue) => queue.pick()) }

fn Watched.hand_off(edit self, number: u8) -> Nanos? {
  if @tasks.is_empty() { return none }

  task = @tasks[Int(number) % @tasks.size]
  @choose((edit queue) => queue.hand_off(task))
}

fn Watched.choose(edit self, choose: fn(edit RunQueue) -> Turn? fails QueueError) -> Nanos? {
  before = @lags()
  awake = @tasks.filter(task => not @sleepers.has(task.slot))
  chosen = choose(edit @queue)
  expect @lags() == before and (chosen is none) == awake.is_empty()

  turn = try chosen
  expect awake.has(turn.task) and turn.length > 0
  if @outer_lag(turn.task) < 0 { expect awake.all(task => @outer_lag(task) < 0) }
  if @queue.group_of(turn.task) is some(group) and @queue.lag(turn.task) < 0 {
    expect awake.all(task => @queue.group_of(task) != group or @queue.lag(task) < 0)
  }

  turn.length
}

fn Watched.advance(edit self, length: Nanos) {
  before = @lags()
  if length > Int.max_value() - @time_reported {
    expect @queue.advance(length) fails :time_overflow
    expect @lags() == before
    return
  }

  @queue.advance(length)
  @time_reported += length

  // Awake or asleep, no task or group gains or loses more than the time that has passed.
  for at, lag in @lags() { expect (i128(lag) - before[at]).abs() <= length }
}

test "the rules hold for any calls, with numbers of any size" (steps: List<LoneStep>) {
  var watched = Watched {}
  for step in steps { watched.apply(step) }
}

// None of these steps overruns a turn.
fn random_lone_step(edit rng: random.Rng, slice_bits: Int) -> Step {
  number = u8(rng.below(256))
  match rng.below(20) {
    0 => :add(spread(edit rng, 20), spread(edit rng, slice_bits), :lone)
    1 => :change(number, :remove)
    2 => :change(number, :set_weight(spread(edit rng, 20)))
    3 => :change(number, :set_slice(spread(edit rng, slice_bits)))
    4..=6 => :change(number, :sleep)
    7..=10 => :change(number, :wake)
    else => :run_turn
  }
}

test "the rules hold over long runs, and no debt outgrows the longest slice" (seed: u64) {
  var rng = random.new(seed), watched = Watched {}
  slice_bits = each(3, 22, 54)
  for _ in 0..10 {
    watched.apply(:add(spread(edit rng, 20), spread(edit rng, slice_bits), :lone))
  }

  for _ in 0..500 {
    watched.apply(random_lone_step(edit rng, slice_bits))
    expect watched.lags().all(lag => lag >= -(1 << slice_bits))
  }
}

test "the rules hold for any calls on members, with numbers of any size" (
  first: Weight,
  second: Weight,
  steps: List<Step>,
) {
  var watched = Watched.with_groups(first, second)
  for step in steps { watched.apply(step) }
}

test "the rules hold over long runs in which tasks keep moving" (seed: u64) {
  var rng = random.new(seed)
  slice_bits = each(3, 22, 54)
  has_handoffs = each(false, true)
  var watched = Watched.with_groups(spread(edit rng, 20), spread(edit rng, 20))
  for _ in 0..300 {
    (number, place) = (u8(rng.below(256)), Place.all[rng.below(3)])
    (weight, slice) = (spread(edit rng, 20), spread(edit rng, slice_bits))
    watched.apply(match rng.below(20) {
      0 | 1 => :add(weight, slice, place)
      2 => :change(number, :remove)
      3 => :change(number, :set_weight(weight))
      4 => :change(number, :set_slice(slice))
      5 | 6 => :change(number, :sleep)
      7..=9 => :change(number, :wake)
      10..=12 => :change(number, :move(place))
      13..=17 if has_handoffs => :run_handoff(number)
      else => :run_turn
    })
  }
}
