// The tasks that are waiting to run, and the choice among them.
//
// The few that may be chosen soon are in the front, and the rest are in two trees: by deadline if
// they were eligible when they went in, and by start if not. The front is restocked from the low
// end of each tree as the clock moves on, so a choice seldom has to look beyond it.
//
// A choice only restocks a little, so that its time is logarithmic even when a crowd becomes
// eligible at once. The rest of the crowd stays in the tree by start, whose summaries say whether
// it has a better choice than the front.

import cpu/simd512
import ./bits { for_each_bit }
import ./forest { Forest, Order, full_leaf }
import ./front { Front, Offset, Scan, Urgency, Winner, beyond, without_slot }
import ./ranks { Rank, deadline_rank, last_rank }
import ./tasks { Task }
import ./units { Slice, VirtualTime, Weight, far_future }

pub type Waiting {
  front: Front,
  forest: Forest,
  // No task in the tree by start is before the first of these, and none in the tree by deadline is
  // before the second.
  start_limit: Offset = beyond,
  urgency_limit: Urgency = without_slot(beyond),
  // When to take more from the tree by start.
  restock_at: Offset = beyond,
  // This is kept while the tree by start holds tasks that are eligible. No deadline there ranks
  // before it, so they can stay there until the front has nothing earlier.
  crowd_floor: Rank? = none,
}

pub data Choice {
  slot: u32,
  // A turn is spare if every task was in debt when it was chosen.
  is_spare: Bool,
  // No task with an earlier deadline becomes eligible in less virtual time than this.
  unrivaled_for: Int,
  // Whether one does then.
  is_exact: Bool,
}

pub fn Waiting.new() -> Waiting { Waiting { front: Front.new(), forest: Forest.new() } }

// Makes room for this many tasks in all.
pub fn Waiting.reserve(edit self, count: Size) { @forest.reserve(count) }

pub inline fn Waiting.is_empty(self) -> Bool {
  @front.taken == 0 and @forest.is_empty(:by_start) and @forest.is_empty(:by_deadline)
}

// The clock starts at zero, and mustn't go back.
pub inline fn Waiting.set_clock(edit self, tasks: [Task], clock: VirtualTime) {
  if @front.set_clock(tasks, clock) {
    @restock_at = beyond
    @update_limits()
  }
}

// The task mustn't change until it's removed or chosen.
pub inline fn Waiting.insert(edit self, tasks: [Task], slot: u32) {
  keys = @front.keys(tasks, slot)
  is_eligible = keys.start <= @front.now
  if keys.start >= max(@start_limit, @front.now + 1) {
    @store_by_start(tasks, slot)
  } else if keys.urgency > @urgency_limit and is_eligible {
    @forest.insert(:by_deadline, tasks, slot)
  } else if @front.is_full() {
    @store(if is_eligible { :by_deadline } else { :by_start }, tasks, slot)
  } else {
    @front.add_newest(tasks, slot, keys)
  }
}

pub simd fn Waiting.remove(edit self, tasks: [Task], slot: u32) {
  simd512.enable()
  if @front.lane_of(slot) is some(lane) {
    _ = @front.remove(tasks, lane)
    return
  }

  if not @forest.remove(:by_start, tasks, slot) and not @forest.remove(:by_deadline, tasks, slot) {
    panic("the task is waiting")
  }

  @update_limits()
}

// Removes the task whose deadline is first among those that are eligible. If none is, the choice is
// among those that will be first.
pub inline fn Waiting.choose(edit self, tasks: [Task]) -> Choice? {
  if @front.now >= @restock_at { @restock_by_start(tasks) }

  scan = @front.scan(tasks, @horizon())
  if scan.urgency < without_slot(@urgency_limit) and @front.now < @start_limit {
    if scan.clear_winner() is some(winner) { return @take_winner(tasks, winner) }
  }

  @choose_carefully(tasks, scan)
}

// How far ahead the front knows all of a chosen task's rivals. While a crowd is eligible, a scan
// only counts if its choice ranks before the whole tree by start, which then has no rival at all.
inline fn Waiting.horizon(self) -> Offset {
  if @front.now < @start_limit { @start_limit } else { beyond }
}

inline fn Waiting.take_winner(edit self, tasks: [Task], winner: Winner) -> Choice {
  Choice {
    slot: @front.remove_chosen(tasks, winner.lane),
    is_spare: false,
    unrivaled_for: winner.overtaken_at - @front.now,
    is_exact: winner.overtaken_at < @horizon(),
  }
}

// The earliest start among the tasks whose deadlines rank before a chosen task's, or far_future if
// there's none.
pub simd fn Waiting.overtaken_at(self, tasks: [Task], chosen: Rank) -> VirtualTime {
  simd512.enable()
  min(@front.earliest_start_before(tasks, chosen), @forest.earliest_start_before(tasks, chosen))
}

// When a task will next be eligible, or far_future if none is waiting. If one is eligible already,
// this is only some time that has passed.
pub fn Waiting.earliest_start(self, tasks: [Task]) -> VirtualTime {
  if not @forest.is_empty(:by_deadline) { return @front.clock() }
  @overtaken_at(tasks, last_rank)
}

// No slice may be shorter than `at_least`, so finding that one ends the search.
pub fn Waiting.shortest_slice(self, tasks: [Task], at_least: Slice) -> Slice {
  var shortest = @front.shortest_slice(tasks, at_least)
  if shortest == at_least { return shortest }

  for order in Order.all {
    shortest = min(shortest, @forest.summary(order, tasks).shortest_slice)
  }

  shortest
}

pub fn Waiting.heaviest(self, tasks: [Task]) -> Weight {
  var heaviest = @front.heaviest(tasks)
  for order in Order.all {
    heaviest = max(heaviest, @forest.summary(order, tasks).heaviest)
  }

  heaviest
}

simd fn Waiting.choose_carefully(edit self, tasks: [Task], first_scan: Scan) -> Choice? {
  simd512.enable()
  var scan = first_scan
  if scan.urgency > @urgency_limit and not @forest.is_empty(:by_deadline) {
    @restock_by_deadline(tasks)
    scan = @front.scan(tasks, @horizon())
  }

  if @confirmed_winner(tasks, scan) is some(winner) { return @take_winner(tasks, winner) }

  if @crowd_floor is not none {
    @restock_by_start(tasks)
    scan = @front.scan(tasks, @horizon())
    if @confirmed_winner(tasks, scan) is some(winner) { return @take_winner(tasks, winner) }
  }

  @choose_exactly(tasks)
}

// The front's winner, if nothing in the trees can be a better choice.
inline fn Waiting.confirmed_winner(self, tasks: [Task], scan: Scan) -> Winner? {
  winner = try @front.settle(tasks, scan, @horizon())
  rank = deadline_rank(tasks, @front.slot(winner.lane))
  if not rank.is_before(@forest.floor(:by_deadline)) { return none }
  if @front.now < @start_limit or rank.is_before(try @crowd_floor) { winner } else { none }
}

fn Waiting.choose_exactly(edit self, tasks: [Task]) -> Choice? {
  if @is_empty() { return none }

  clock = @front.clock()
  var first = @first_eligible(tasks, clock)
  if @forest.floor(:by_deadline).is_before(first) {
    @restock_by_deadline(tasks)
    first = @first_eligible(tasks, clock)
  }

  is_spare = first == last_rank
  if is_spare { first = @first_eligible(tasks, @earliest_start(tasks)) }

  @remove(tasks, first.slot)
  Choice { slot: first.slot, is_spare, unrivaled_for: 1, is_exact: false }
}

// This leaves out the tree by deadline.
fn Waiting.first_eligible(self, tasks: [Task], clock: VirtualTime) -> Rank {
  @front.first_eligible(tasks, clock).earlier(@forest.first_eligible(tasks, clock))
}

fn Waiting.store(edit self, order: Order, tasks: [Task], slot: u32) {
  if order is :by_start { @store_by_start(tasks, slot) } else { @forest.insert(order, tasks, slot) }
  @update_limits()
}

inline fn Waiting.store_by_start(edit self, tasks: [Task], slot: u32) {
  @forest.insert(:by_start, tasks, slot)
  if @crowd_floor is some(floor) { @crowd_floor = floor.earlier(deadline_rank(tasks, slot)) }
}

simd fn Waiting.restock_by_start(edit self, tasks: [Task]) {
  simd512.enable()
  @make_room(tasks)
  from = max(@start_limit, @front.now)
  @move_to_front(:by_start, tasks)
  @restock_at = beyond
  @crowd_floor = none
  if @forest.floor(:by_start).time <= @front.clock() {
    @crowd_floor = @forest.summary(:by_start, tasks).first_deadline()
  }

  @update_limits()

  // Half of these tasks will still be ahead, so a chosen task's next rival is likely to be here.
  if from < @start_limit < beyond { @restock_at = from + (@start_limit - from) / 2 }
}

simd fn Waiting.restock_by_deadline(edit self, tasks: [Task]) {
  simd512.enable()
  @make_room(tasks)
  @move_to_front(:by_deadline, tasks)
  @update_limits()
}

inline fn Waiting.move_to_front(edit self, order: Order, tasks: [Task]) {
  batch = @forest.take_first(order, tasks)
  for slot in batch.members() { @front.add(tasks, slot, @front.keys(tasks, slot)) }
}

// Makes room in the front for a leaf.
inline fn Waiting.make_room(edit self, tasks: [Task]) {
  if @front.room() >= full_leaf { return }

  // Some tasks have only passed through on their way from one tree to the other.
  eligible = @front.eligible(tasks, @front.now)
  for_each_bit(eligible & @front.no_more_urgent_than(@urgency_limit), lane => {
    slot = @front.remove(tasks, lane)
    @store(:by_deadline, tasks, slot)
  })

  while @front.room() < full_leaf {
    ahead = @front.taken & ~eligible
    if 2 * ahead.count_ones() > @front.taken.count_ones() {
      slot = @front.remove(tasks, @front.last_to_start(ahead))
      @store(:by_start, tasks, slot)
    } else {
      slot = @front.remove(tasks, @front.least_urgent(@front.taken & eligible))
      @store(:by_deadline, tasks, slot)
    }
  }
}

inline fn Waiting.update_limits(edit self) {
  @start_limit = @front.offset(@forest.floor(:by_start).time)
  @urgency_limit = @front.urgency(@forest.floor(:by_deadline))
  if @crowd_floor is none { @restock_at = min(@restock_at, @start_limit) }
}
