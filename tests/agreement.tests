// Makes the same calls on a queue and on the plain scheduler, and compares all of their answers. A
// new call belongs in `Step`, `Pair.apply` and `random_step`.

import fairqueue { GroupId, RunQueue, Slice, TaskId, Weight, max_weight }
import random
import ./helpers { spread }
import ./plain { nanosecond }
import ./plain_groups { PlainGroups }

// Short, so that the plain scheduler can try every length of turn.
type Length = Int where 1 <= it <= 24

// Each u8 chooses one of the tasks, or one of the groups or none.
type Change = sleep | wake | remove | set_weight(Weight) | set_slice(Length) | move(u8)

type Step =
  | add(Weight, Length, u8)
  | change(u8, Change)
  | change_runner(Change)
  | add_group(Weight)
  | set_group_weight(u8, Weight)
  | remove_group(u8)
  | pick
  | advance(u8)
  | run_turn
  | hand_off(u8)
  | run_handoff(u8)

// The steps of a kernel that uses neither groups nor handoffs.
type LoneStep = Step where it is :add(_, _, _) | :change(_, _) | :pick | :advance(_) | :run_turn

type Pair {
  queue: RunQueue = RunQueue.new(),
  plain: PlainGroups = PlainGroups {},
  tasks: List<TaskId> = [],
  groups: List<GroupId> = [],
}

fn Pair.group(self, number: u8) -> GroupId? { @groups.get(Int(number) % (@groups.size + 1)) }

fn Pair.is_free(self, slot: u32) -> Bool {
  @tasks.all(task => task.slot != slot) and @groups.all(group => group.slot != slot)
}

fn Pair.apply(edit self, step: Step) {
  match step {
    :add(weight, slice, number) => @add(weight, slice, @group(number))
    :change(number, change) => if not @tasks.is_empty() {
      @change(@tasks[Int(number) % @tasks.size], change)
    }
    :change_runner(change) => if @queue.running() is some(task) { @change(task, change) }
    :add_group(weight) => {
      group = @queue.add_group(weight)
      expect @is_free(group.slot)
      @plain.add_group(group.slot, weight)
      @groups.push(group)
    }
    :set_group_weight(number, weight) => if @group(number) is some(group) {
      @queue.set_group_weight(group, weight)
      @plain.top.set_weight(group.slot, weight)
    }
    :remove_group(number) => if @group(number) is some(group) { @remove_group(group) }
    :pick => _ = @pick()
    :advance(length) => @advance(length)
    :run_turn => if @pick() is some(length) { @advance(length) }
    :hand_off(number) => _ = @hand_off(number)
    :run_handoff(number) => if @hand_off(number) is some(length) { @advance(length) }
  }

  @compare()
}

fn Pair.add(edit self, weight: Weight, slice: Slice, group: GroupId? = none) {
  task = @queue.add(weight, slice, group)
  expect @is_free(task.slot)
  @plain.change(group?.slot, (edit plain) => plain.add(task.slot, weight, slice))
  @tasks.push(task)
}

fn Pair.change(edit self, task: TaskId, change: Change) {
  home = @plain.group_of(task.slot)
  match change {
    :sleep => {
      @queue.sleep(task)
      @plain.change(home, (edit plain) => plain.sleep(task.slot))
    }
    :wake => {
      @queue.wake(task)
      @plain.change(home, (edit plain) => plain.wake(task.slot))
    }
    :remove => {
      expect @queue.remove(task) == @plain.queue(home).tasks[task.slot].charged
      @plain.change(home, (edit plain) => plain.remove(task.slot))
      @tasks.retain(other => other != task)
    }
    :set_weight(weight) => {
      @queue.set_weight(task, weight)
      @plain.change(home, (edit plain) => plain.set_weight(task.slot, weight))
    }
    :set_slice(slice) => @set_slice(task, slice)
    :move(number) => {
      group = @group(number)
      @queue.move(task, group)
      @plain.move(task.slot, group?.slot)
    }
  }
}

fn Pair.set_slice(edit self, task: TaskId, slice: Slice) {
  @queue.set_slice(task, slice)
  @plain.change(@plain.group_of(task.slot), (edit plain) => plain.set_slice(task.slot, slice))
}

fn Pair.remove_group(edit self, group: GroupId) {
  if not @plain.groups[group.slot].tasks.is_empty() {
    expect @queue.remove_group(group) fails :group_not_empty
    return
  }

  expect @queue.remove_group(group) == @plain.top.tasks[group.slot].charged
  @plain.remove_group(group.slot)
  @groups.retain(other => other != group)
}

fn Pair.pick(edit self) -> Int? {
  turn = @queue.pick()
  expect turn.map(found => (found.task.slot, Int(found.length))) == @plain.pick()
  turn?.length
}

fn Pair.hand_off(edit self, number: u8) -> Int? {
  if @tasks.is_empty() { return none }

  task = @tasks[Int(number) % @tasks.size]
  turn = @queue.hand_off(task)
  expect turn.map(found => (found.task.slot, Int(found.length))) == @plain.hand_off(task.slot)
  turn?.length
}

fn Pair.advance(edit self, length: Int) {
  @queue.advance(length)
  @plain.advance(length)
}

fn Pair.compare(self) {
  expect @queue.running()?.slot == @plain.running() and @queue.idle == @plain.top.idle
  for task in @tasks {
    home = @plain.group_of(task.slot)
    plain = @plain.queue(home).tasks[task.slot]
    expect @queue.group_of(task)?.slot == home
    expect @queue.lag(task) == plain.current_lag().floor_div(nanosecond)
    expect @queue.charged(task) == plain.charged and @queue.is_asleep(task) == plain.is_asleep
  }

  for group in @groups {
    plain = @plain.top.tasks[group.slot]
    expect @queue.group_lag(group) == plain.current_lag().floor_div(nanosecond)
    expect @queue.group_charged(group) == plain.charged
    expect @queue.group_weight(group) == plain.weight
  }
}

test "the queue agrees with a plain scheduler" (steps: List<LoneStep>) {
  var pair = Pair {}
  for step in steps { pair.apply(step) }
}

test "a queue with groups agrees with a plain scheduler" (steps: List<Step>) {
  var pair = Pair {}
  for step in steps { pair.apply(step) }
}

fn random_lone_step(edit rng: random.Rng, heaviest: Weight) -> Step {
  weight = 1 + rng.below(heaviest)
  length = 1 + rng.below(24)
  number = u8(rng.below(256))
  match rng.below(20) {
    0 => :add(weight, length, 0)
    1 => :change(number, :remove)
    2 => :change(number, :set_weight(weight))
    3 => :change(number, :set_slice(length))
    4..=6 => :change(number, :sleep)
    7..=10 => :change(number, :wake)
    11 | 12 => :pick
    13 | 14 => :advance(u8(length))
    else => :run_turn
  }
}

// Generated lists of steps are short, and seldom keep many tasks busy.
test "the queue agrees with a plain scheduler over long runs" (seed: u64) {
  var rng = random.new(seed), pair = Pair {}
  heaviest = each(1, 5, max_weight)
  for _ in 0..each(3, 12, 40) {
    pair.apply(:add(1 + rng.below(heaviest), 1 + rng.below(24), 0))
  }

  for _ in 0..400 { pair.apply(random_lone_step(edit rng, heaviest)) }
}

fn random_step(edit rng: random.Rng, heaviest: Weight) -> Step {
  (weight, length) = (1 + rng.below(heaviest), 1 + rng.below(24))
  (number, place) = (u8(rng.below(256)), u8(rng.below(256)))
  change: Change = match rng.below(12) {
    0 => :remove
    1 => :set_weight(weight)
    2 => :set_slice(length)
    3 | 4 => :move(place)
    5..=7 => :sleep
    else => :wake
  }

  match rng.below(50) {
    0 | 1 => :add(weight, length, place)
    2 => :add_group(weight)
    3 => :set_group_weight(place, weight)
    4..=6 => :remove_group(place)
    7..=24 => :change(number, change)
    25..=29 => :change_runner(change)
    30..=33 => :pick
    34..=38 => :advance(u8(length))
    else => :run_turn
  }
}

test "a queue with groups agrees with a plain scheduler over long runs" (seed: u64) {
  var rng = random.new(seed), pair = Pair {}
  heaviest = each(1, 5, max_weight)
  (group_count, task_count) = each((1, 4), (4, 8), (3, 24))
  for _ in 0..group_count { pair.apply(:add_group(1 + rng.below(heaviest))) }
  for _ in 0..task_count {
    pair.apply(:add(1 + rng.below(heaviest), 1 + rng.below(24), u8(rng.below(256))))
  }

  for _ in 0..300 { pair.apply(random_step(edit rng, heaviest)) }
}

test "a queue agrees with a plain scheduler over long runs with handoffs" (seed: u64) {
  var rng = random.new(seed), pair = Pair {}
  heaviest = each(1, max_weight)
  (group_count, task_count) = each((0, 3), (1, 4), (4, 8), (3, 24))
  for _ in 0..group_count { pair.apply(:add_group(1 + rng.below(heaviest))) }
  for _ in 0..task_count {
    pair.apply(:add(1 + rng.below(heaviest), 1 + rng.below(24), u8(rng.below(256))))
  }

  for _ in 0..300 {
    number = u8(rng.below(256))
    pair.apply(match rng.below(8) {
      0 => :hand_off(number)
      1 | 2 => :run_handoff(number)
      else => random_step(edit rng, heaviest)
    })
  }
}

// Runs a turn of any length, which may be cut short or end in a sleep, and may change a task. The
// tasks have to be lone.
fn Pair.run_busy_turn(edit self, edit rng: random.Rng, weight: Weight, slice: Slice) {
  turn = @queue.pick() else panic("most of the tasks are runnable")
  @plain.top.pick()
  expect @plain.running() == turn.task.slot
    and @plain.top.is_turn_length(turn.task.slot, turn.length)

  ending = rng.below(30)
  @advance(if ending < 13 { rng.below(turn.length) } else { turn.length })
  if ending < 10 { @change(turn.task, :sleep) }

  task = @tasks[rng.below(@tasks.size)]
  match rng.below(20) {
    0 => @change(task, :set_weight(weight))
    1 => @set_slice(task, slice)
    2 => {
      @change(task, :remove)
      @add(weight, slice)
    }
    else => @change(task, :wake)
  }

  @compare()
}

test "the queue agrees with a plain scheduler on long slices, with more tasks than its front holds" {
  var rng = random.new(1), pair = Pair {}

  // The tasks are like a kernel's, or all equal, or so light that their times need 128 bits.
  (weights, slices) = each(
    ((15, 88_761), (100_000, 10_000_000)),
    ((1024, 1024), (3_000_000, 3_000_000)),
    ((1, 3), (10_000_000, 1_000_000_000)),
  )

  for _ in 0..each(50, 200) {
    pair.add(rng.between(weights.0, weights.1), rng.between(slices.0, slices.1))
  }

  for _ in 0..1500 {
    weight = rng.between(weights.0, weights.1)
    slice = rng.between(slices.0, slices.1)
    pair.run_busy_turn(edit rng, weight, slice)
  }
}

test "the queue agrees with a plain scheduler when weights and slices of every size are mixed" (
  seed: u64,
) {
  var rng = random.new(seed), pair = Pair {}
  (weight_bits, slice_bits) = (rng.below(21), rng.below(56))
  for _ in 0..80 {
    pair.add(spread(edit rng, weight_bits), spread(edit rng, slice_bits))
  }

  for _ in 0..75 {
    weight = spread(edit rng, weight_bits)
    slice = spread(edit rng, slice_bits)
    pair.run_busy_turn(edit rng, weight, slice)
  }
}
