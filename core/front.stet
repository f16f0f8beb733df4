// The few waiting tasks that may be chosen soon. They're kept in no order, one to a lane, since
// vector instructions can scan them all in less time than it takes to sort them.

part proofs/lanes

import masks
import ./bits { both, excluding, is_subset, pop_bit, with_bit, without_bit }
import ./ranks { Rank, can_wait, deadline_ordinal, deadline_rank, last_rank, task_in }
import ./tasks { Task }
import ./units { Reading, Slice, VirtualTime, Weight, far_future }

pub const lanes = 64
const row_size = 8
const all_rows = lanes / row_size

pub type Lane = Int where 0 <= it < lanes

// A set of lanes, with a bit for each.
pub type Lanes = u64

// A virtual time, counted from the front's base. It's exact unless it's at a limit of an Int.
pub type Offset = Int

// A deadline's rank, in one Int: its high bits, counted from the front's origin, and then the low
// bits of its slot. If two have the same high bits, they're in the right order only if the bits
// that they leave out are the same too.
pub type Urgency = Int

const dropped_bits = 24
const dropped_mask = (1 << dropped_bits) - 1
pub const slot_bits = 16
const slot_mask = (1 << slot_bits) - 1

// An urgency reaches 2^this times as far as an offset.
const extra_bits = dropped_bits - slot_bits

pub inline fn without_slot(urgency: Urgency) -> Urgency {
  claim result == (urgency >> slot_bits) << slot_bits

  urgency & ~slot_mask
}

// The start of an empty lane.
pub const beyond = Int.max_value()

const lane_mask = lanes - 1

// A vector has to wait for a lane that has only just been written. So the newest task goes in this
// one, which a scan reads by itself.
const newest = lanes - 1

// Usually only this many rows are in use.
const usual_rows = 6

// The base is moved up before the clock's offset passes this.
const max_now = 1 << 61

pub type Now = Offset where 0 <= it <= max_now

pub type Front {
  starts: [Offset; lanes] = [beyond; lanes],
  urgencies: [Urgency; lanes] = [beyond; lanes],
  slots: [u32; lanes] = [0; lanes],
  // The bits of each deadline that its urgency leaves out, and then the whole slot.
  leftovers: [Int; lanes] = [0; lanes],
  // Hashes of the urgencies without their slots, which are quick to search for a tie.
  fingerprints: [u16; lanes] = [0; lanes],
  pub readonly taken: Lanes = 0,
  // The dropped bits of these two are zero. The origin follows the base, but moves less often.
  base: Reading = 0,
  origin: Reading = 0,
  base_urgency: Now = 0,
  pub readonly now: Now = 0,
}

// What a task is compared by.
pub data Keys { start: Offset, urgency: Urgency, leftover: Int }

// What a scan finds. `urgency` is the least among the eligible tasks, or `beyond` if there's none.
pub data Scan {
  urgency: Urgency,
  // The earliest start among the tasks that are more urgent.
  overtaken_at: Offset,
  // The lanes whose deadlines may be as close to that one as to share its high bits, with its own.
  close: Lanes,
}

// The lane of the first eligible deadline, and the earliest start among the tasks that rank before.
pub data Winner { lane: Lane, overtaken_at: Offset }

// Returns none if the scan has to be settled.
pub inline fn Scan.clear_winner(self) -> Winner? {
  claim if result is some(winner) {
    winner.overtaken_at == @overtaken_at
      and every k in 0..64 { has_bit(@close, k) == (k == winner.lane) }
  }

  if masks.clear_first_set_bit(@close) != 0 { return none }
  Winner { lane: try Lane.of(@close.trailing_zeros()), overtaken_at: @overtaken_at }
}

pub fn Front.new() -> Front {
  claim result.is_sound([]), result.reading() == 0, result.taken == 0

  Front {}
}

pub inline fn Front.room(self) -> Int {
  claim result == 0 or not @is_full() by bits

  lanes - @taken.count_ones()
}

pub inline fn Front.is_full(self) -> Bool { @taken == u64.max_value() }

pub inline fn Front.clock(self) -> VirtualTime { @base + @now }

// Returns whether the base has moved, which changes every offset.
pub inline fn Front.set_clock(edit self, tasks: [Task], clock: VirtualTime) -> Bool {
  proved require 0 <= clock < 1 << 103
  proved require @is_sound(tasks)
  claim @is_sound(tasks),
    @reading() == clock,
    every slot: u32 { @holds(slot) == (old self).holds(slot) }
  claim result or @has_same_base(old self)

  if Int.of(clock - @base) is some(offset) and Now.of(offset) is some(now) {
    @now = now
    return false
  }

  @move_base(tasks, clock)
  true
}

fn Front.move_base(edit self, tasks: [Task], clock: VirtualTime) {
  proved require 0 <= clock < 1 << 103
  proved require @is_sound(tasks)
  claim @is_sound(tasks),
    @reading() == clock,
    every slot: u32 { @holds(slot) == (old self).holds(slot) }

  @now = Int(clock & dropped_mask)
  @base = clock - @now
  if Int.of((@base - @origin) >> extra_bits) is some(moved) and Now.of(moved) is some(urgency) {
    @base_urgency = urgency
    var left = @taken
    while left != 0 {
      invariant is_subset(left, @taken)
      invariant every k in 0..lanes {
        @starts[k]
          == if @is_taken(k) and not has_bit(left, k) {
            @offset_of(task_in(tasks, @slots[k]).start())
          } else {
            (old @starts)[k]
          }
      }

      decreases left

      lane = pop_bit(edit left)
      @starts[lane] = nearest_int(tasks[@slots[lane]].start() - @base)
    }

    return
  }

  @origin = @base
  @base_urgency = 0
  for lane in 0..lanes {
    invariant @is_aligned()
      and @reading() == clock
      and @taken == old @taken
      and @slots == old @slots
    invariant every k in 0..lanes {
      if @is_taken(k) { k >= lane or @describes(tasks, k) } else { @starts[k] == beyond }
    }

    if (@taken >> lane) & 1 == 1 { @fill(lane, @slots[lane], @keys(tasks, @slots[lane])) }
  }
}

pub inline fn Front.offset(self, time: VirtualTime) -> Offset {
  claim result == @offset_of(time)

  nearest_int(time_since(@base, time))
}

pub inline fn Front.urgency(self, deadline: Rank) -> Urgency {
  claim result == (@high_bits(deadline.time) << slot_bits) + deadline.slot % (1 << slot_bits)

  with_slot(nearest_int(time_since(@origin, deadline.time) >> extra_bits), deadline.slot)
}

pub inline fn Front.keys(self, tasks: [Task], slot: u32) -> Keys {
  proved require can_wait(tasks, slot) and @is_aligned()
  claim @are_keys(result, tasks[slot], slot)

  task = tasks[slot]
  if Int.of(task.start() - @base) is some(start) and task.deadline_after(start) is some(deadline) {
    urgency = with_slot(@base_urgency + (deadline >> extra_bits), slot)
    return Keys { start, urgency, leftover: leftover_of(deadline, slot) }
  }

  @distant_keys(task, slot)
}

fn Front.distant_keys(self, task: Task, slot: u32) -> Keys {
  proved require task.is_runnable() and -(1 << 110) < task.start() and task.due() < far_future
  claim @are_keys(result, task, slot)

  deadline = task.deadline()
  Keys {
    start: @offset(task.start()),
    urgency: @urgency(Rank { time: deadline, slot }),
    leftover: leftover_of(Int.wrap(deadline), slot),
  }
}

// The front mustn't be full, here or in add_newest.
pub inline fn Front.add(edit self, tasks: [Task], slot: u32, keys: Keys) {
  proved require not @is_full()
  proved require @is_sound(tasks)
    and not @holds(slot)
    and can_wait(tasks, slot)
    and @are_keys(keys, tasks[slot], slot)
  claim @is_sound(tasks), @has_gained(old self, slot), @room() >= (old self).room() - 1

  free = excluding(u64.max_value(), @taken)
  @occupy(Lane(masks.first_set_bit(free)), tasks, slot, keys)
}

// Adds a task that a scan may follow at once.
pub inline fn Front.add_newest(edit self, tasks: [Task], slot: u32, keys: Keys) {
  proved require not @is_full()
  proved require @is_sound(tasks)
    and not @holds(slot)
    and can_wait(tasks, slot)
    and @are_keys(keys, tasks[slot], slot)
  claim @is_sound(tasks), @has_gained(old self, slot)

  if @taken >> newest == 1 { @add(tasks, slot, keys) } else { @occupy(newest, tasks, slot, keys) }
}

inline fn Front.occupy(edit self, lane: Lane, _tasks: [Task], slot: u32, keys: Keys) {
  proved require not @is_taken(lane)
  proved require @is_sound(_tasks)
    and not @holds(slot)
    and can_wait(_tasks, slot)
    and @are_keys(keys, _tasks[slot], slot)
  claim @is_sound(_tasks), @has_gained(old self, slot), @room() >= (old self).room() - 1

  prove every k in 0..lanes { not @is_taken(k) or @slots[k] != slot }
  @taken = with_bit(@taken, lane)
  @fill(lane, slot, keys)
  prove @is_taken(lane) and @describes(_tasks, lane), @holds(slot)
  prove every k in 0..lanes {
    if k != lane and @is_taken(k) { @describes(_tasks, k) }
  }
}

// Returns the slot that was in the lane.
pub inline fn Front.remove(edit self, _tasks: [Task], lane: Lane) -> u32 {
  proved require @is_sound(_tasks) and @is_taken(lane)
  claim @is_sound(_tasks), @has_lost(old self, result), result == (old self).slot_in(lane)
  claim every k in 0..lanes { @is_taken(k) == ((old self).is_taken(k) and k != lane) }
  claim every k in 0..lanes { @slot_in(k) == (old self).slot_in(k) }, @taken < old @taken

  @vacate(lane)
  prove every k in 0..lanes {
    if @is_taken(k) { @describes(_tasks, k) }
  }

  @slots[lane]
}

inline fn Front.vacate(edit self, lane: Lane) {
  @taken = without_bit(@taken, lane)
  @starts[lane] = beyond
}

// The same, but the newest task moves into the lane, to make way for the next.
pub inline fn Front.remove_chosen(edit self, _tasks: [Task], lane: Lane) -> u32 {
  proved require @is_sound(_tasks) and @is_taken(lane)
  claim @is_sound(_tasks), @has_lost(old self, result), result == (old self).slot_in(lane)

  slot = @slots[lane]
  @starts[lane] = @starts[newest]
  @urgencies[lane] = @urgencies[newest]
  @leftovers[lane] = @leftovers[newest]
  @slots[lane] = @slots[newest]
  @fingerprints[lane] = @fingerprints[newest]
  @taken ^= (~@taken >> newest) << lane

  @vacate(newest)
  prove every k in 0..lanes {
    if @is_taken(k) { @describes(_tasks, k) }
  }

  prove every k in 0..lanes {
    if @is_taken(k) { (old self).holds(@slots[k]) and @slots[k] != slot }
  }

  slot
}

pub inline fn Front.lane_of(self, slot: u32) -> Lane? {
  claim if result is some(lane) {
    @is_taken(lane) and @slot_in(lane) == slot
  } else {
    not @holds(slot)
  }

  Lane.of(masks.first_set_bit(both(lanes_where(k => @slots[k] == slot), @taken)))
}

pub inline fn Front.eligible(self, _tasks: [Task], now: Offset) -> Lanes {
  proved require @is_sound(_tasks)
  claim every k in 0..lanes {
    has_bit(result, k) == (@is_taken(k) and @offset_of(task_in(_tasks, @slot_in(k)).start()) <= now)
  }

  excluding(@taken, lanes_where(k => now < @starts[k]))
}

pub inline fn Front.no_more_urgent_than(self, urgency: Urgency) -> Lanes {
  ~lanes_where(k => @urgencies[k] < urgency) & @taken
}

// Looks for no start that's later than `limit`.
pub inline fn Front.scan(self, _tasks: [Task], limit: Offset) -> Scan {
  proved require @is_sound(_tasks)
  proved require limit > @now
  claim @is_scan(result)

  prove every k in 0..lanes { @is_taken(k) or @starts[k] == beyond }

  if (@taken <<% 1) >> (usual_rows * row_size + 1) == 0 {
    @scan_rows<usual_rows>(limit)
  } else {
    @scan_rows<all_rows>(limit)
  }
}

inline fn Front.scan_rows<rows>(self, limit: Offset) -> Scan {
  proved require every k in rows * row_size..newest { @starts[k] == beyond }
  proved require limit > @now
  claim @is_scan(result)

  (last_start, last_urgency) = (@starts[newest], @urgencies[newest])
  urgency = min(
    least_where<rows>(@urgencies, beyond, at => @starts[at] <= @now),
    if last_start <= @now { last_urgency } else { beyond },
  )

  overtaken_at = min(
    least_where<rows>(@starts, limit, at => @urgencies[at] < urgency),
    if last_urgency < urgency { last_start } else { beyond },
  )

  fingerprint = fingerprint_of(urgency)
  Scan {
    urgency,
    overtaken_at,
    close: both(masks.bitmask_x64(k => @fingerprints[k] == fingerprint), @taken),
  }
}

// Corrects a scan that found close deadlines, by the bits that their urgencies leave out. Returns
// none if no task is eligible, or the first deadline is too distant for an urgency.
pub inline fn Front.settle(self, _tasks: [Task], scan: Scan, limit: Offset) -> Winner? {
  proved require @is_sound(_tasks) and @is_scan(scan) and limit > @now
  claim if result is some(winner) {
    @is_winner(_tasks, winner.lane) and winner.overtaken_at > @now
  }

  high = without_slot(scan.urgency)
  if not (Int.min_value() < high < without_slot(beyond)) { return none }

  // Equal tasks have the very same deadline, so the slots in their urgencies are usually enough.
  found = @lane_where(k => @urgencies[k] == scan.urgency)
  left_out = without_slot(@leftovers[found])
  if excluding(scan.close, lanes_where(k => without_slot(@leftovers[k]) == left_out)) == 0 {
    proof @equal_leftovers_settle(_tasks, scan, found)
    return Winner { lane: found, overtaken_at: scan.overtaken_at }
  }

  leftover = least_where<all_rows>(@leftovers, beyond, at => {
    (@starts[at] <= @now) & (without_slot(@urgencies[at]) == high)
  })

  lane = @lane_where(k => @leftovers[k] == leftover)
  proof {
    prove every k in 0..lanes {
      if @starts[k] <= @now and @leftovers[k] == leftover { k == lane }
    }

    @least_keys_win(_tasks, lane)
  }

  Winner {
    lane,
    overtaken_at: least_where<all_rows>(@starts, limit, at => {
      without_slot(@urgencies[at]) < high + Int(@leftovers[at] < leftover)
    }),
  }
}

pub inline fn Front.slot(self, lane: Lane) -> u32 { @slots[lane] }

// Among some lanes, finds the least urgent task and the one that starts last, as near as a lane can
// tell.
pub inline fn Front.least_urgent(self, among: Lanes) -> Lane {
  claim among == 0 or has_bit(among, result)

  lane_of_greatest(@urgencies, among)
}

pub inline fn Front.last_to_start(self, among: Lanes) -> Lane {
  claim among == 0 or has_bit(among, result)

  lane_of_greatest(@starts, among)
}

// Finds the first deadline among the tasks that start by `clock`, or last_rank if there's none.
pub simd fn Front.first_eligible(self, tasks: [Task], clock: VirtualTime) -> Rank {
  proved require @is_sound(tasks)
  claim every slot: u32 {
    if @holds(slot) and task_in(tasks, slot).start() <= clock {
      result.ordinal() <= deadline_ordinal(tasks, slot)
    }
  }

  claim result == last_rank or (@holds(result.slot) and result.is_eligible_deadline(tasks, clock))

  var first = last_rank
  eligible = @eligible(tasks, @offset(clock))
  var left = eligible
  while left != 0 {
    invariant is_subset(left, eligible)
    invariant every k in 0..lanes {
      if @is_taken(k) and not has_bit(left, k) and task_in(tasks, @slots[k]).start() <= clock {
        first.ordinal() <= deadline_ordinal(tasks, @slots[k])
      }
    }

    decreases left

    lane = pop_bit(edit left)
    slot = @slots[lane]
    if tasks[slot].start() <= clock { first = first.earlier(deadline_rank(tasks, slot)) }
  }

  first
}

// Finds the earliest start among the tasks whose deadlines rank before `rank`, or far_future if
// there's none.
pub inline fn Front.earliest_start_before(self, tasks: [Task], rank: Rank) -> VirtualTime {
  proved require @is_sound(tasks)
  claim every slot: u32 {
    if @holds(slot) and rank.is_after_deadline(tasks, slot) {
      result <= task_in(tasks, slot).start()
    }
  }

  claim result == far_future or any slot: u32 {
    @holds(slot) and rank.is_after_deadline(tasks, slot) and result == task_in(tasks, slot).start()
  }

  high = without_slot(@urgency(rank))
  var earliest = far_future
  urgent = both(lanes_where(k => without_slot(@urgencies[k]) <= high), @taken)

  var left = urgent
  while left != 0 {
    invariant is_subset(left, urgent)
    invariant every k in 0..lanes {
      if @is_taken(k) and not has_bit(left, k) and rank.is_after_deadline(tasks, @slots[k]) {
        earliest <= task_in(tasks, @slots[k]).start()
      }
    }

    invariant earliest == far_future or any overtaker: u32 {
      @holds(overtaker)
        and rank.is_after_deadline(tasks, overtaker)
        and earliest == task_in(tasks, overtaker).start()
    }

    decreases left

    lane = pop_bit(edit left)
    proof @lane_is_sound(tasks, lane)
    slot = @slots[lane]
    if @urgencies[lane] < high or deadline_rank(tasks, slot).is_before(rank) {
      earliest = min(earliest, tasks[slot].start())
    }
  }

  earliest
}

// Stops looking when it finds `at_least`.
pub fn Front.shortest_slice(self, tasks: [Task], at_least: Slice) -> Slice {
  proved require @is_sound(tasks)

  var shortest = Int.max_value(), left = @taken
  while left != 0 and shortest > at_least {
    shortest = min(shortest, tasks[@slots[masks.first_set_bit(left)]].slice)
    left = masks.clear_first_set_bit(left)
  }

  shortest
}

pub fn Front.heaviest(self, tasks: [Task]) -> Weight {
  proved require @is_sound(tasks)
  claim every slot: u32 {
    if @holds(slot) { task_in(tasks, slot).weight <= result }
  }

  var heaviest: Weight = 1
  var left = @taken
  while left != 0 {
    invariant every k in 0..lanes {
      if @is_taken(k) and not has_bit(left, k) { task_in(tasks, @slots[k]).weight <= heaviest }
    }

    decreases left

    lane = pop_bit(edit left)
    heaviest = max(heaviest, tasks[@slots[lane]].weight)
  }

  heaviest
}

// Some taken lane has to match.
inline fn Front.lane_where(self, is_wanted: fn(Lane) -> Bool) -> Lane {
  claim @is_taken(result) and is_wanted(result)

  Lane(masks.first_set_bit(both(lanes_where(is_wanted), @taken)))
}

inline fn Front.fill(edit self, lane: Lane, slot: u32, keys: Keys) {
  @starts[lane] = keys.start
  @urgencies[lane] = keys.urgency
  @leftovers[lane] = keys.leftover
  @slots[lane] = slot
  @fingerprints[lane] = fingerprint_of(keys.urgency)
}

inline fn lanes_where(is_wanted: fn(Lane) -> Bool) -> Lanes {
  claim every k in 0..lanes { has_bit(result, k) == is_wanted(k) }

  var set: Lanes = 0
  for quarter in 0..4 {
    invariant every k in 0..lanes { has_bit(set, k) == (k < 16 * quarter and is_wanted(k)) }

    set = with_quarter(set, quarter, masks.bitmask_x16(k => is_wanted(16 * quarter + k)))
  }

  set
}

inline fn with_quarter(set: Lanes, quarter: Int, bits: u16) -> Lanes {
  require 0 <= quarter < 4
  claim every k in 0..64 {
    has_bit(result, k) == (has_bit(set, k) or has_bit(bits, k - 16 * quarter))
  }

  set | (u64(bits) << (16 * quarter))
}

inline fn lane_of_greatest(values: [Int; lanes], among: Lanes) -> Lane {
  claim among == 0 or has_bit(among, result)

  var greatest = Int.min_value()
  for k in 0..lanes {
    invariant has_bit(among, greatest & lane_mask)
      or (greatest == Int.min_value() and every j in 0..k { not has_bit(among, j) })

    tagged = (values[k] & ~lane_mask) | k
    greatest = max(greatest, if (among >> k) & 1 == 1 { tagged } else { Int.min_value() })
  }

  greatest & lane_mask
}

inline fn least_where<rows>(values: [Int; lanes], most: Int, is_wanted: fn(Lane) -> Bool) -> Int {
  claim every at in 0..rows * row_size {
    if is_wanted(at) { result <= values[at] }
  }

  claim result == most or any at in 0..lanes { is_wanted(at) and result == values[at] }

  var even = [most; row_size], odd = [most; row_size]
  for pair in 0..rows / 2 {
    invariant every k in 0..row_size {
      even[k] == most or any at in 0..lanes { is_wanted(at) and even[k] == values[at] }
    }

    invariant every k in 0..row_size {
      odd[k] == most or any at in 0..lanes { is_wanted(at) and odd[k] == values[at] }
    }

    invariant every at in 0..2 * pair * row_size {
      if is_wanted(at) { min(even[at % row_size], odd[at % row_size]) <= values[at] }
    }

    lower_to_row(edit even, values, 2 * pair, is_wanted)
    lower_to_row(edit odd, values, 2 * pair + 1, is_wanted)
  }

  var least = beyond
  for k in 0..row_size {
    invariant if k == 0 {
      least == beyond
    } else {
      least == most or any at in 0..lanes { is_wanted(at) and least == values[at] }
    }

    invariant every j in 0..k { least <= min(even[j], odd[j]) }

    least = min(least, min(even[k], odd[k]))
  }

  least
}

inline fn lower_to_row(
  edit least: [Int; row_size],
  values: [Int; lanes],
  row: Int,
  is_wanted: fn(Lane) -> Bool,
) {
  require 0 <= row < all_rows
  claim every k in 0..row_size {
    at = row * row_size + k
    least[k] == if is_wanted(at) { min((old least)[k], values[at]) } else { (old least)[k] }
  }

  for k in 0..row_size {
    at = row * row_size + k
    least[k] = if is_wanted(at) { min(least[k], values[at]) } else { least[k] }
  }
}

inline fn with_slot(high_bits: Int, slot: u32) -> Urgency {
  claim result == ((high_bits >> slot_bits) << slot_bits) + slot % (1 << slot_bits)

  without_slot(high_bits) | (slot & slot_mask)
}

inline fn leftover_of(deadline: Offset, slot: u32) -> Int {
  claim result == (low_bits(deadline) << 32) + slot

  ((deadline & dropped_mask) << 32) | slot
}

inline fn fingerprint_of(urgency: Urgency) -> u16 {
  u16((u64.wrap(without_slot(urgency)) *% 0x9e37_79b9_7f4a_7c15) >> 48)
}

// A time that's too long ago for an i128 is at the limit of an offset or an urgency anyway.
inline fn time_since(zero: Reading, time: VirtualTime) -> i128 {
  time.checked_sub(zero) else i128.min_value()
}

inline fn nearest_int(time: i128) -> Int {
  if Int.of(time) is some(fitted) { return fitted }

  if time < 0 { Int.min_value() } else { Int.max_value() }
}
