// How waiting tasks are compared, and what a tree knows of a group of them.

import hint
import ./tasks { Task }
import ./units { Slice, VirtualTime, far_future }

// A task's place in the order of starts, or of deadlines. The lower slot wins a tie.
pub data Rank { time: VirtualTime, slot: u32 }

// Ranks after every task.
pub const last_rank = Rank { time: far_future, slot: 0 }

pub inline fn Rank.is_before(self, other: Rank) -> Bool {
  @time < other.time or (@time == other.time and @slot < other.slot)
}

pub inline fn Rank.earlier(self, other: Rank) -> Rank {
  if other.is_before(self) { other } else { self }
}

pub inline fn deadline_rank(tasks: [Task], slot: u32) -> Rank {
  Rank { time: tasks[slot].deadline(), slot }
}

// A virtual time without its lowest bits, which fits in a lane of a vector. Keys that differ are in
// the same order as their times. Equal ones say nothing, so then the times have to be compared.
pub type Key = Int

// Comes after the key of every time.
pub const no_key: Key = Int.max_value()

const dropped_bits = 24

// Times beyond this many words of 64 bits share the first key or the last.
const max_high = 1 << (dropped_bits - 2)

pub inline fn key_of(time: VirtualTime) -> Key {
  high = Int(time >> 64)
  if -max_high <= high < max_high {
    return (high << (64 - dropped_bits)) + Int(u64.wrap(time) >> dropped_bits)
  }

  hint.cold_path()
  if high < 0 { Int.min_value() } else { no_key - 1 }
}

// The most urgent task is the one whose deadline ranks first.
pub data Summary { urgent_key: Key, shortest_slice: Slice, urgent_slot: u32, heaviest: u32 }

pub const empty_summary = Summary {
  urgent_key: no_key,
  shortest_slice: Int.max_value(),
  urgent_slot: 0,
  heaviest: 1,
}

pub inline fn Summary.of(tasks: [Task], slot: u32) -> Summary {
  task = tasks[slot]
  Summary {
    urgent_key: key_of(task.deadline()),
    shortest_slice: task.slice,
    urgent_slot: slot,
    heaviest: task.weight,
  }
}

pub fn Summary.urgent_rank(self, tasks: [Task]) -> Rank {
  if @urgent_key == no_key { last_rank } else { deadline_rank(tasks, @urgent_slot) }
}

pub inline fn Summary.include(edit self, other: Summary, tasks: [Task]) {
  if other.urgent_key == @urgent_key {
    hint.cold_path()
    @urgent_slot = @urgent_rank(tasks).earlier(other.urgent_rank(tasks)).slot
  } else {
    @urgent_slot = if other.urgent_key < @urgent_key { other.urgent_slot } else { @urgent_slot }
  }

  @urgent_key = min(@urgent_key, other.urgent_key)
  @shortest_slice = min(@shortest_slice, other.shortest_slice)
  @heaviest = max(@heaviest, other.heaviest)
}

// Whether including another summary could change this one.
pub inline fn Summary.may_change_with(self, other: Summary) -> Bool {
  other.urgent_key <= @urgent_key
    or other.shortest_slice < @shortest_slice
    or other.heaviest > @heaviest
}

// Whether this summary could change if a part of its group were taken out.
pub fn Summary.depends_on(self, part: Summary) -> Bool {
  @urgent_slot == part.urgent_slot
    or @shortest_slice == part.shortest_slice
    or @heaviest == part.heaviest
}
