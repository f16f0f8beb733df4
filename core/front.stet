// The few waiting tasks that may be chosen soon. They're kept in no order, one to a lane, since
// vector instructions can scan them all in less time than it takes to sort them.

import hint
import masks
import ./ranks { Rank, deadline_rank, last_rank }
import ./tasks { Task }
import ./units { Slice, VirtualTime, Weight, far_future }

pub const lanes = 64
const row_size = 8

pub type Lane = Int where 0 <= it < lanes

// A set of lanes, with a bit for each.
pub type Lanes = u64

// A virtual time, counted from the front's base. It's exact unless it's at a limit of an Int.
pub type Offset = Int

// A deadline's offset, with a lane in place of its low bits. So the least of them also says where
// it is. If two differ only in their lanes, either may be earlier.
pub type Urgency = Int

// The offset and the urgency of an empty lane.
pub const beyond = Int.max_value()

const lane_mask = lanes - 1

// The base is moved up before the clock's offset passes this.
const max_now = 1 << 62

pub type Front {
  starts: [Offset; lanes] = [beyond; lanes],
  urgencies: [Urgency; lanes] = [beyond; lanes],
  slots: [u32; lanes] = [0; lanes],
  pub readonly taken: Lanes = 0,
  base: VirtualTime = 0,
}

// What a scan finds. `urgency` is the least among the eligible tasks, or `beyond` if there's none.
pub data Scan {
  urgency: Urgency,
  // The earliest start among the tasks that are more urgent.
  overtaken_at: Offset,
  // Whether another deadline is too close to that one for the scan to be trusted.
  is_close: Bool,
}

pub inline fn Scan.lane(self) -> Lane { @urgency & lane_mask }

pub fn Front.new() -> Front { Front {} }

pub inline fn Front.room(self) -> Int { lanes - @taken.count_ones() }

pub inline fn Front.is_full(self) -> Bool { @taken == u64.max_value() }

pub inline fn Front.offset(self, time: VirtualTime) -> Offset { nearest_int(time - @base) }

// This has the lowest lane, so a task that's more urgent has an earlier deadline for certain.
pub inline fn Front.urgency(self, deadline: VirtualTime) -> Urgency {
  @offset(deadline) & ~lane_mask
}

pub inline fn Front.needs_new_base(self, clock: VirtualTime) -> Bool { clock - @base > max_now }

pub fn Front.move_base(edit self, tasks: [Task], base: VirtualTime) {
  @base = base
  for_each_lane(@taken, lane => @fill(lane, tasks, @slots[lane]))
}

// The front mustn't be full.
pub inline fn Front.add(edit self, tasks: [Task], slot: u32) {
  lane = Lane((~@taken).trailing_zeros())
  @taken |= u64(1) << lane
  @fill(lane, tasks, slot)
}

// Returns the slot that was in the lane.
pub inline fn Front.remove(edit self, lane: Lane) -> u32 {
  @taken &= ~(u64(1) << lane)
  @starts[lane] = beyond
  @urgencies[lane] = beyond
  @slots[lane]
}

pub inline fn Front.lane_of(self, slot: u32) -> Lane? {
  Lane.of((masks.bitmask_x64(k => @slots[k] == slot) & @taken).trailing_zeros())
}

pub inline fn Front.eligible(self, now: Offset) -> Lanes {
  masks.bitmask_x64(k => @starts[k] <= now) & @taken
}

pub inline fn Front.no_more_urgent_than(self, urgency: Urgency) -> Lanes {
  masks.bitmask_x64(k => @urgencies[k] >= urgency) & @taken
}

pub inline fn Front.scan(self, now: Offset) -> Scan {
  var least = [beyond; row_size]
  for row in 0..lanes / row_size {
    for k in 0..row_size {
      at = row * row_size + k
      least[k] = if @starts[at] <= now { min(least[k], @urgencies[at]) } else { least[k] }
    }
  }

  urgency = least_of(least)
  var earliest = [beyond; row_size]
  for row in 0..lanes / row_size {
    for k in 0..row_size {
      at = row * row_size + k
      earliest[k] = if @urgencies[at] < urgency {
        min(earliest[k], @starts[at])
      } else {
        earliest[k]
      }
    }
  }

  close = masks.bitmask_x64(k => (@urgencies[k] | lane_mask) == (urgency | lane_mask))
  Scan {
    urgency,
    overtaken_at: least_of(earliest),
    is_close: masks.clear_first_set_bit(close) != 0,
  }
}

// Among some lanes, finds the least urgent task and the one that starts last, as near as a lane can
// tell.
pub inline fn Front.least_urgent(self, among: Lanes) -> Lane { lane_of_greatest(@urgencies, among) }
pub inline fn Front.last_to_start(self, among: Lanes) -> Lane { lane_of_greatest(@starts, among) }

// Finds the first deadline among the tasks that start by `clock`, or last_rank if there's none.
pub simd fn Front.first_eligible(self, tasks: [Task], clock: VirtualTime) -> Rank {
  var first = last_rank
  for_each_lane(@eligible(@offset(clock)), lane => {
    slot = @slots[lane]
    if tasks[slot].start() <= clock { first = first.earlier(deadline_rank(tasks, slot)) }
  })

  first
}

// Finds the earliest start among the tasks whose deadlines rank before `rank`, or far_future if
// there's none.
pub fn Front.earliest_start_before(self, tasks: [Task], rank: Rank) -> VirtualTime {
  var earliest = far_future
  for_each_lane(@taken, lane => {
    slot = @slots[lane]
    if deadline_rank(tasks, slot).is_before(rank) { earliest = min(earliest, tasks[slot].start()) }
  })

  earliest
}

// Stops looking when it finds `at_least`.
pub fn Front.shortest_slice(self, tasks: [Task], at_least: Slice) -> Slice {
  var shortest = Int.max_value(), left = @taken
  while left != 0 and shortest > at_least {
    shortest = min(shortest, tasks[@slots[masks.first_set_bit(left)]].slice)
    left = masks.clear_first_set_bit(left)
  }

  shortest
}

pub fn Front.heaviest(self, tasks: [Task]) -> Weight {
  var heaviest: Weight = 1
  for_each_lane(@taken, lane => { heaviest = max(heaviest, tasks[@slots[lane]].weight) })
  heaviest
}

inline fn Front.fill(edit self, lane: Lane, tasks: [Task], slot: u32) {
  task = tasks[slot]
  @starts[lane] = @offset(task.start())
  @urgencies[lane] = @urgency(task.deadline()) | lane
  @slots[lane] = slot
}

pub inline fn for_each_lane(set: Lanes, visit: fn(Lane)) {
  var left = set
  while left != 0 {
    visit(masks.first_set_bit(left))
    left = masks.clear_first_set_bit(left)
  }
}

inline fn lane_of_greatest(values: [Int; lanes], among: Lanes) -> Lane {
  var greatest = Int.min_value()
  for k in 0..lanes {
    tagged = (values[k] & ~lane_mask) | k
    greatest = max(greatest, if (among >> k) & 1 == 1 { tagged } else { Int.min_value() })
  }

  greatest & lane_mask
}

inline fn least_of(row: [Int; row_size]) -> Int {
  var least = beyond
  for k in 0..row_size { least = min(least, row[k]) }
  least
}

inline fn nearest_int(time: i128) -> Int {
  if Int.of(time) is some(fitted) { return fitted }

  hint.cold_path()
  if time < 0 { Int.min_value() } else { Int.max_value() }
}
