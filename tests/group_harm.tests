// Tests of what a job must never be able to do with its group. They use only what a caller can see,
// and know nothing of how the queue decides.

import fairqueue { GroupId, Nanos, QueueError, RunQueue, Slice, TaskId, Turn, Weight, max_weight }
import random
import sim
import ./helpers { spread }

type Place = lone | first_group | second_group
type Change = sleep | wake | remove | set_weight(Weight) | set_slice(Slice) | move(Place)

// A change's number chooses one of the tasks, and so does a handoff's.
type Step =
  | add(Weight, Slice, Place)
  | change(u8, Change)
  | pick
  | hand_off(u8)
  | advance(Nanos)
  | run_turn
  | run_handoff(u8)

// A queue with two groups, whose every call is checked against the rules.
type Watched { queue: RunQueue, groups: [GroupId; 2], tasks: List<TaskId> = [] }

fn Watched.new(first: Weight, second: Weight) -> Watched {
  var queue = RunQueue.new()
  groups = [queue.add_group(first), queue.add_group(second)]
  Watched { queue, groups }
}

fn Watched.group(self, place: Place) -> GroupId? { @groups.get(Int(place) - 1) }

// The tasks' lags, and then the groups'.
fn Watched.lags(self) -> List<Int> {
  @tasks.map(task => @queue.lag(task)) + @groups.map(group => @queue.group_lag(group))
}

fn Watched.apply(edit self, step: Step) {
  var lags = @lags()
  before = @queue.elapsed
  match step {
    :add(weight, slice, place) => {
      lags.insert(@tasks.size, 0)
      @tasks.push(@queue.add(weight, slice, @group(place)))
    }
    :change(number, change) => if not @tasks.is_empty() {
      at = Int(number) % @tasks.size
      if change is :remove { _ = lags.remove(at) }
      @change(at, change)
    }
    :pick => _ = @pick()
    :hand_off(number) => _ = @hand_off(number)
    :advance(length) => @advance(length)
    :run_turn => if @pick() is some(length) { @advance(length) }
    :run_handoff(number) => if @hand_off(number) is some(length) { @advance(length) }
  }

  // No lag moves faster than time passes, so only `advance` moves one at all.
  for at, lag in @lags() {
    expect (i128(lag) - lags[at]).abs() <= @queue.elapsed - before
  }

  charged = @tasks.map(task => @queue.charged(task)).sum()
  expect charged + @queue.charged_to_removed + @queue.idle == @queue.elapsed
}

fn Watched.change(edit self, at: Int, change: Change) {
  task = @tasks[at]
  match change {
    :sleep => @queue.sleep(task)
    :wake => @queue.wake(task)
    :remove => _ = @queue.remove(@tasks.remove(at))
    :set_weight(weight) => @queue.set_weight(task, weight)
    :set_slice(slice) => @queue.set_slice(task, slice)
    :move(place) => @queue.move(task, @group(place))
  }
}

// The lag that a task competes with among the groups and lone tasks.
fn Watched.outer_lag(self, task: TaskId) -> Int {
  if @queue.group_of(task) is some(group) { @queue.group_lag(group) } else { @queue.lag(task) }
}

fn Watched.pick(edit self) -> Nanos? { @choose((edit queue) => queue.pick()) }

fn Watched.hand_off(edit self, number: u8) -> Nanos? {
  if @tasks.is_empty() { return none }

  task = @tasks[Int(number) % @tasks.size]
  @choose((edit queue) => queue.hand_off(task))
}

fn Watched.choose(edit self, choose: fn(edit RunQueue) -> Turn? fails QueueError) -> Nanos? {
  awake = @tasks.filter(task => not @queue.is_asleep(task))
  chosen = choose(edit @queue)
  expect (chosen is none) == awake.is_empty()

  turn = try chosen
  expect awake.has(turn.task) and turn.length > 0
  if @outer_lag(turn.task) < 0 { expect awake.all(task => @outer_lag(task) < 0) }
  if @queue.group_of(turn.task) is some(group) and @queue.lag(turn.task) < 0 {
    expect awake.all(task => @queue.group_of(task) != group or @queue.lag(task) < 0)
  }

  turn.length
}

fn Watched.advance(edit self, length: Nanos) {
  if length > Int.max_value() - @queue.elapsed {
    expect @queue.advance(length) fails :time_overflow
  } else {
    @queue.advance(length)
  }
}

test "the rules hold for any calls on members, with numbers of any size" (
  first: Weight,
  second: Weight,
  steps: List<Step>,
) {
  var watched = Watched.new(first, second)
  for step in steps { watched.apply(step) }
}

test "the rules hold over long runs in which tasks keep moving" (seed: u64) {
  var rng = random.new(seed)
  slice_bits = each(3, 22, 54)
  has_handoffs = each(false, true)
  var watched = Watched.new(spread(edit rng, 20), spread(edit rng, 20))
  for _ in 0..300 {
    (number, place) = (u8(rng.below(256)), Place.all[rng.below(3)])
    (weight, slice) = (spread(edit rng, 20), spread(edit rng, slice_bits))
    watched.apply(match rng.below(20) {
      0 | 1 => :add(weight, slice, place)
      2 => :change(number, :remove)
      3 => :change(number, :set_weight(weight))
      4 => :change(number, :set_slice(slice))
      5 | 6 => :change(number, :sleep)
      7..=9 => :change(number, :wake)
      10..=12 => :change(number, :move(place))
      13..=17 if has_handoffs => :run_handoff(number)
      else => :run_turn
    })
  }
}

test "whatever a job does with its members, a busy rival gets its share" (seed: u64) {
  var rng = random.new(seed), queue = RunQueue.new(), members = List<TaskId>()
  (job_weight, rival_weight) = each((1, 1), (15, 1024), (1024, 15), (max_weight, max_weight / 8))
  job = queue.add_group(job_weight)
  rival = queue.add(rival_weight, 1024, each(none, queue.add_group(rival_weight)))
  has_handoffs = each(false, true)
  for _ in 0..500 {
    (weight, slice) = (spread(edit rng, 20), spread(edit rng, 10))
    if rng.below(3) == 0 { members.push(queue.add(weight, slice, job)) }
    if rng.choice(members) is some(member) {
      match rng.below(4) {
        0 => queue.set_weight(member, weight)
        1 => queue.set_slice(member, slice)
        else => queue.wake(member)
      }
    }

    // A member leaves or sleeps just when it's deepest in debt.
    named = if has_handoffs { members.last() } else { none }
    chosen = if named is some(member) { queue.hand_off(member) } else { queue.pick() }
    turn = chosen else panic("the rival is runnable")
    queue.advance(turn.length)
    if members.find(turn.task) is some(at) {
      if rng.below(2) == 0 { _ = queue.remove(members.remove(at)) } else { queue.sleep(turn.task) }
    }

    fair_share = queue.elapsed * rival_weight / (rival_weight + job_weight)
    expect queue.charged(rival) >= fair_share - 2 * 1024
  }
}

data Hog { id: TaskId, weight: Weight, slice: Slice }

test "members that stay runnable are never more than two of their slices from their ideal shares" (
  seed: u64,
) {
  var rng = random.new(seed), queue = RunQueue.new(), hogs = List<Hog>()
  group = queue.add_group(spread(edit rng, 3))
  for _ in 0..2 { _ = queue.add(spread(edit rng, 3), spread(edit rng, 20)) }
  weight_bits = each(2, 20)
  for _ in 0..each(2, 10) {
    (weight, slice) = (spread(edit rng, weight_bits), spread(edit rng, 20))
    hogs.push(Hog { id: queue.add(weight, slice, group), weight, slice })
  }

  total_weight = hogs.sum(hog => hog.weight)
  for _ in 0..500 {
    queue.advance(queue.pick()?.length else panic("a hog is runnable"))
    for hog in hogs {
      owed = queue.group_charged(group) * hog.weight / total_weight - queue.charged(hog.id)
      expect -hog.slice <= owed <= 2 * hog.slice
    }
  }
}

test "a steady turnover of groups needs no more memory for each than the one before" {
  var queue = RunQueue.new()
  sizes = List.filled_by(50, _ => sim.bytes_allocated(() => {
    group = queue.add_group()
    _ = queue.remove(queue.add(group: group))
    _ = queue.remove_group(group)
  }))

  expect sizes[1..].all(size => size == sizes[1] and size < 4000)
}

test "a group keeps its room for past members, so it needs no more when they come back" {
  var queue = RunQueue.new()
  tasks = List.filled_by(1000, _ => queue.add())
  group = queue.add_group()
  sizes = List.filled_by(2, _ => sim.bytes_allocated(() => {
    for task in tasks { queue.move(task, group) }
    for task in tasks { queue.move(task, none) }
  }))

  expect sizes[0] > 30 * tasks.size and sizes[1] == 0
}
