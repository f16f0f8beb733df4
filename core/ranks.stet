// How waiting tasks are compared, and what a tree knows of the tasks in a subtree.

import ./tasks { Task }
import ./units { Slice, VirtualTime, far_future, max_weight }

// A task's place in the order of starts, or of deadlines. The lower slot wins a tie.
pub data Rank { time: VirtualTime, slot: u32 }

// No task ranks before this.
pub const first_rank = Rank { time: i128.min_value(), slot: 0 }

// Ranks after every task.
pub const last_rank = Rank { time: far_future, slot: 0 }

// The first rank that's later than this time. Those before it are the ones at the time or earlier.
pub inline fn Rank.first_after(time: VirtualTime) -> Rank {
  proved require time < far_future

  Rank { time: time + 1, slot: 0 }
}

// A rank as one number, so that claims can compare ranks with `<`.
pub spec fn ordinal_of(time: Int, slot: u32) -> Int { time * (1 << 32) + slot }
pub spec fn Rank.ordinal(self) -> Int { ordinal_of(@time, @slot) }

pub inline fn Rank.is_before(self, other: Rank) -> Bool {
  claim result == (@ordinal() < other.ordinal())

  @time < other.time + Int(@slot < other.slot)
}

pub inline fn Rank.earlier(self, other: Rank) -> Rank {
  if other.is_before(self) { other } else { self }
}

pub inline fn deadline_rank(tasks: [Task], slot: u32) -> Rank {
  proved require can_wait(tasks, slot)
  claim slot < tasks.size and result.slot == slot and result.time == tasks[slot].due()

  Rank { time: tasks[slot].deadline(), slot }
}

// The same as `deadline_rank(tasks, slot).ordinal()`, but it has a value for every slot.
pub spec fn deadline_ordinal(tasks: [Task], slot: u32) -> Int {
  ordinal_of(task_in(tasks, slot).due(), slot)
}

pub spec fn task_in(tasks: [Task], slot: u32) -> Task { tasks.get(slot) else Task.new() }

// The task exists, and its times are far from the limits of an i128.
pub spec fn can_wait(tasks: [Task], slot: u32) -> Bool {
  slot < tasks.size
    and -(1 << 110) < tasks[slot].start()
    and tasks[slot].due() < 1 << 110
    and tasks[slot].is_runnable()
}

// The rank is the deadline of a task that starts by `clock`.
pub spec fn Rank.is_eligible_deadline(self, tasks: [Task], clock: Int) -> Bool {
  task_in(tasks, @slot).start() <= clock and @time == task_in(tasks, @slot).due()
}

// The task's deadline ranks before this. If this is the runner's deadline, the task *overtakes* the
// runner once it's eligible.
pub spec fn Rank.is_after_deadline(self, tasks: [Task], slot: u32) -> Bool {
  deadline_ordinal(tasks, slot) < @ordinal()
}

// A virtual time without its lowest bits, which fits in a lane of a vector. Keys that differ are in
// the same order as their times. Equal ones say nothing, so then the times have to be compared.
pub type Key = Int

// Comes after the key of every time.
pub const no_key: Key = Int.max_value()

const dropped_bits = 24

// Times beyond this many words of 64 bits share the first key or the last.
const max_high = 1 << (dropped_bits - 2)

pub spec fn rounded_time(time: Int) -> Int {
  if time >= 1 << 86 { return no_key - 1 }
  if time < -(1 << 86) { Int.min_value() } else { time >> dropped_bits }
}

pub inline fn key_of(time: VirtualTime) -> Key {
  claim result == rounded_time(time)

  high = Int(time >> 64)
  if -max_high <= high < max_high {
    return (high << (64 - dropped_bits)) + Int(u64.wrap(time) >> dropped_bits)
  }

  if high < 0 { Int.min_value() } else { no_key - 1 }
}

// The first deadline's rank is stored as two fields, since a Rank would be padded.
pub data Summary {
  deadline: VirtualTime,
  shortest_slice: Slice,
  slot: u32,
  heaviest: u32 where it <= max_weight,
}

pub const empty_summary = Summary {
  deadline: last_rank.time,
  shortest_slice: Int.max_value(),
  slot: last_rank.slot,
  heaviest: 1,
}

pub inline fn Summary.of(tasks: [Task], slot: u32) -> Summary {
  proved require can_wait(tasks, slot)

  task = tasks[slot]
  Summary { deadline: task.deadline(), shortest_slice: task.slice, slot, heaviest: task.weight }
}

pub inline fn Summary.first_deadline(self) -> Rank { Rank { time: @deadline, slot: @slot } }

// The summary takes account of this task.
pub spec fn Summary.covers(self, task: Task, slot: u32) -> Bool {
  @first_deadline().ordinal() <= ordinal_of(task.due(), slot)
    and @shortest_slice <= task.slice
    and @heaviest >= task.weight
}

pub inline fn Summary.include(edit self, other: Summary) {
  first = @first_deadline().earlier(other.first_deadline())
  @deadline = first.time
  @slot = first.slot
  @shortest_slice = min(@shortest_slice, other.shortest_slice)
  @heaviest = max(@heaviest, other.heaviest)
}

// Whether including another summary would change this one.
pub inline fn Summary.changes_with(self, other: Summary) -> Bool {
  other.first_deadline().is_before(@first_deadline())
    or other.shortest_slice < @shortest_slice
    or other.heaviest > @heaviest
}

// Whether this summary could change if some of its subtree's tasks were taken out.
pub fn Summary.depends_on(self, part: Summary) -> Bool {
  @slot == part.slot or @shortest_slice == part.shortest_slice or @heaviest == part.heaviest
}
