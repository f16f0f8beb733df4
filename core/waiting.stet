// The tasks that are waiting to run, and the choice among them.
//
// The few that may be chosen soon are in the front, and the rest are in two trees: by deadline if
// they were eligible when they went in, and by start if not. The front is restocked from the low
// end of each tree as the clock moves on, so a choice seldom has to look beyond it.
//
// A choice only restocks a little, so that its time is logarithmic even when a crowd becomes
// eligible at once. The rest of the crowd stays in the tree by start, whose summaries say whether
// it has a better choice than the front.

part proofs/limits

import cpu/simd512
import ./bits { both, excluding, pop_bit }
import ./forest { Forest, Order, are_current, full_leaf }
import ./front { Front, Lane, Offset, Scan, Urgency, Winner, beyond, slot_bits, without_slot }
import ./ranks { Rank, can_wait, deadline_ordinal, deadline_rank, last_rank, task_in }
import ./tasks { Task }
import ./units { Slice, VirtualTime, Weight, far_future }

pub type Waiting {
  front: Front,
  forest: Forest,
  // No task in the tree by start is before the first of these, and none in the tree by deadline is
  // before the second.
  start_limit: Offset = beyond,
  urgency_limit: Urgency = without_slot(beyond),
  // When to take more from the tree by start.
  restock_at: Offset = beyond,
  // This is kept while the tree by start holds tasks that are eligible. No deadline there ranks
  // before it, so they can stay there until the front has nothing earlier.
  crowd_floor: Rank? = none,
}

pub data Choice {
  slot: u32,
  // A turn is spare if every task was in debt when it was chosen.
  is_spare: Bool,
  // No task with an earlier deadline becomes eligible in less virtual time than this.
  leads_for: Int,
  // Whether one does then.
  is_exact: Bool,
}

pub spec fn Waiting.holds(self, slot: u32) -> Bool {
  @front.holds(slot) or @forest.entries().has(slot)
}

pub spec fn Waiting.reading(self) -> Int { @front.reading() }

// This task's deadline is first among those that start by `clock`.
pub spec fn Waiting.is_first(self, tasks: [Task], first: u32, clock: Int) -> Bool {
  task_in(tasks, first).start() <= clock and every slot: u32 {
    if @holds(slot) and task_in(tasks, slot).start() <= clock {
      deadline_ordinal(tasks, first) <= deadline_ordinal(tasks, slot)
    }
  }
}

pub spec fn Waiting.is_right_choice(self, tasks: [Task], choice: Choice) -> Bool {
  if not choice.is_spare { return @is_first(tasks, choice.slot, @reading()) }

  start = task_in(tasks, choice.slot).start()
  start > @reading() and @is_first(tasks, choice.slot, start) and every slot: u32 {
    if @holds(slot) { start <= task_in(tasks, slot).start() }
  }
}

// There's a choice unless no task was waiting. It's the right one, and only that task has left.
pub spec fn Waiting.has_chosen(self, before: Waiting, tasks: [Task], found: Choice?) -> Bool {
  match found {
    some(choice) => before.is_right_choice(tasks, choice)
      and choice.leads_for > 0
      and (not choice.is_spare or @has_only_debtors(tasks))
      and @has_lost(before, choice.slot)
    none => @has_same_tasks(before) and every slot: u32 { not @holds(slot) }
  }
}

pub spec fn Waiting.has_only_debtors(self, tasks: [Task]) -> Bool {
  @forest.is_empty(:by_deadline) and every slot: u32 {
    if @holds(slot) { task_in(tasks, slot).start() > @reading() }
  }
}

pub spec fn Waiting.has_gained(self, before: Waiting, slot: u32) -> Bool {
  @front.has_same_times(before.front)
    and every other: u32 { @holds(other) == (before.holds(other) or other == slot) }
}

pub spec fn Waiting.has_lost(self, before: Waiting, slot: u32) -> Bool {
  before.holds(slot)
    and @front.has_same_times(before.front)
    and every other: u32 { @holds(other) == (before.holds(other) and other != slot) }
}

pub spec fn Waiting.has_same_tasks(self, before: Waiting) -> Bool {
  @front.has_same_times(before.front) and every slot: u32 { @holds(slot) == before.holds(slot) }
}

pub fn Waiting.new() -> Waiting {
  claim result.is_sound([]), result.reading() == 0, every slot: u32 { not result.holds(slot) }

  Waiting { front: Front.new(), forest: Forest.new() }
}

// Makes room for this many tasks in all.
pub fn Waiting.reserve(edit self, _tasks: [Task], count: Size) {
  proved require @is_sound(_tasks) and count <= 1 << 32
  claim @is_sound(_tasks), @has_same_tasks(old self)

  @forest.reserve(count)
}

pub inline fn Waiting.is_empty(self) -> Bool {
  @front.taken == 0 and @forest.is_empty(:by_start) and @forest.is_empty(:by_deadline)
}

// The clock starts at zero, and mustn't go back.
pub inline fn Waiting.set_clock(edit self, tasks: [Task], clock: VirtualTime) {
  proved require @is_sound(tasks)
  proved require @reading() <= clock < 1 << 103
  claim @is_sound(tasks),
    @reading() == clock,
    every slot: u32 { @holds(slot) == (old self).holds(slot) }

  if @front.set_clock(tasks, clock) {
    @restock_at = beyond
    @update_limits(tasks)
  }
}

// The task mustn't change until it's removed or chosen.
pub inline fn Waiting.insert(edit self, tasks: [Task], slot: u32) {
  proved require @is_sound(tasks) and not @holds(slot) and can_wait(tasks, slot)
  claim @is_sound(tasks), @has_gained(old self, slot)

  keys = @front.keys(tasks, slot)
  is_eligible = keys.start <= @front.now
  if keys.start >= max(@start_limit, @front.now + 1) {
    @store_by_start(tasks, slot)
  } else if keys.urgency > @urgency_limit and is_eligible {
    @forest.insert(:by_deadline, tasks, slot)
  } else if @front.is_full() {
    @store(if is_eligible { :by_deadline } else { :by_start }, tasks, slot)
  } else {
    @front.add_newest(tasks, slot, keys)
  }
}

pub simd fn Waiting.remove(edit self, tasks: [Task], slot: u32) {
  proved require @is_sound(tasks) and @holds(slot)
  claim if (old @forest).is_empty(:by_deadline) { @forest.is_empty(:by_deadline) }
  claim @is_sound(tasks), @has_lost(old self, slot)

  simd512.enable()
  if @front.lane_of(slot) is some(lane) {
    _ = @front.remove(tasks, lane)
    return
  }

  if not @forest.remove(:by_start, tasks, slot) { _ = @forest.remove(:by_deadline, tasks, slot) }

  @update_limits(tasks)
}

// Removes the task whose deadline is first among those that are eligible. If none is, the choice is
// among those that will be first.
pub inline fn Waiting.choose(edit self, tasks: [Task]) -> Choice? {
  proved require @is_sound(tasks)
  claim @is_sound(tasks), @has_chosen(old self, tasks, result)

  if @front.now >= @restock_at { @restock_by_start(tasks) }

  scan = @front.scan(tasks, @scan_limit())
  if scan.urgency < without_slot(@urgency_limit) and @front.now < @start_limit {
    if scan.clear_winner() is some(winner) {
      proof @front.clear_winner_wins(tasks, scan, winner.lane)
      return @take_winner(tasks, winner)
    }
  }

  @choose_carefully(tasks, scan)
}

// How far ahead the front knows every task that could overtake a chosen one. While a crowd is
// eligible, a scan only counts if its choice ranks before the whole tree by start, where nothing
// can then overtake it.
inline fn Waiting.scan_limit(self) -> Offset {
  if @front.now < @start_limit { @start_limit } else { beyond }
}

inline fn Waiting.take_winner(edit self, tasks: [Task], winner: Winner) -> Choice {
  proved require @is_sound(tasks) and @is_winner(tasks, winner)
  claim @is_sound(tasks), @has_chosen(old self, tasks, result)

  Choice {
    slot: @front.remove_chosen(tasks, winner.lane),
    is_spare: false,
    leads_for: winner.overtaken_at - @front.now,
    is_exact: winner.overtaken_at < @scan_limit(),
  }
}

// The earliest start among the tasks whose deadlines rank before a chosen task's, or far_future if
// there's none.
pub simd fn Waiting.overtaken_at(self, tasks: [Task], chosen: Rank) -> VirtualTime {
  proved require @is_sound(tasks)
  claim every slot: u32 {
    if (@front.holds(slot) or @forest.holds(:by_start, slot))
        and chosen.is_after_deadline(tasks, slot) {
      result <= task_in(tasks, slot).start()
    }
  }

  claim result == far_future or any slot: u32 {
    (@front.holds(slot) or @forest.holds(:by_start, slot))
      and chosen.is_after_deadline(tasks, slot)
      and result == task_in(tasks, slot).start()
  }

  simd512.enable()
  min(@front.earliest_start_before(tasks, chosen), @forest.earliest_start_before(tasks, chosen))
}

// Whether an eligible task's deadline ranks before this.
pub fn Waiting.has_eligible_before(self, tasks: [Task], rank: Rank) -> Bool {
  proved require @is_sound(tasks) and rank.time < far_future
  claim result == any slot: u32 {
    @holds(slot)
      and task_in(tasks, slot).start() <= @reading()
      and rank.is_after_deadline(tasks, slot)
  }

  if @overtaken_at(tasks, rank) <= @front.clock() { return true }

  @forest.floor(:by_deadline).is_before(rank)
    and @forest.summary(:by_deadline, tasks).first_deadline().is_before(rank)
}

// When a task will next be eligible, or far_future if none is waiting. If one is eligible already,
// this is only some time that has passed.
pub fn Waiting.earliest_start(self, tasks: [Task]) -> VirtualTime {
  proved require @is_sound(tasks)
  claim if @has_only_debtors(tasks) { result > @reading() }
  claim every slot: u32 {
    if @holds(slot) { result <= max(task_in(tasks, slot).start(), @reading()) }
  }

  proof @forest.floors_are_low()

  if not @forest.is_empty(:by_deadline) { return @front.clock() }
  @overtaken_at(tasks, last_rank)
}

// No slice may be shorter than `at_least`, so finding that one ends the search.
pub fn Waiting.shortest_slice(self, tasks: [Task], at_least: Slice) -> Slice {
  proved require @is_sound(tasks)

  var shortest = @front.shortest_slice(tasks, at_least)
  if shortest == at_least { return shortest }

  for order in Order.all {
    shortest = min(shortest, @forest.summary(order, tasks).shortest_slice)
  }

  shortest
}

pub fn Waiting.heaviest(self, tasks: [Task]) -> Weight {
  proved require @is_sound(tasks)
  claim every slot: u32 {
    if @holds(slot) { task_in(tasks, slot).weight <= result }
  }

  var heaviest: Weight = @front.heaviest(tasks)
  for order in Order.all {
    heaviest = max(heaviest, @forest.summary(order, tasks).heaviest)
  }

  heaviest
}

simd fn Waiting.choose_carefully(edit self, tasks: [Task], first_scan: Scan) -> Choice? {
  proved require @is_sound(tasks) and @front.is_scan(first_scan)
  claim @is_sound(tasks), @has_chosen(old self, tasks, result)

  simd512.enable()
  var scan = first_scan
  if scan.urgency > @urgency_limit and not @forest.is_empty(:by_deadline) {
    @restock_by_deadline(tasks)
    scan = @front.scan(tasks, @scan_limit())
  }

  if @confirmed_winner(tasks, scan) is some(winner) { return @take_winner(tasks, winner) }

  if @crowd_floor is not none {
    @restock_by_start(tasks)
    scan = @front.scan(tasks, @scan_limit())
    if @confirmed_winner(tasks, scan) is some(winner) { return @take_winner(tasks, winner) }
  }

  @choose_exactly(tasks)
}

// The front's winner, if nothing in the trees can be a better choice.
inline fn Waiting.confirmed_winner(self, tasks: [Task], scan: Scan) -> Winner? {
  proved require @is_sound(tasks) and @front.is_scan(scan)
  claim if result is some(found) { @is_winner(tasks, found) }

  proof @forest.floors_are_low()

  winner = try @front.settle(tasks, scan, @scan_limit())
  rank = deadline_rank(tasks, @front.slot(winner.lane))
  if not rank.is_before(@forest.floor(:by_deadline)) { return none }
  if @front.now < @start_limit or rank.is_before(try @crowd_floor) { winner } else { none }
}

fn Waiting.choose_exactly(edit self, tasks: [Task]) -> Choice? {
  proved require @is_sound(tasks)
  claim @is_sound(tasks), @has_chosen(old self, tasks, result)

  if @is_empty() { return none }

  clock = @front.clock()
  var first = @first_eligible(tasks, clock)
  if @forest.floor(:by_deadline).is_before(first) {
    @restock_by_deadline(tasks)
    first = @first_eligible(tasks, clock)
  }

  proof @forest.floors_are_low()
  prove first.ordinal() <= @forest.floor(:by_deadline).ordinal()
  is_spare = first == last_rank
  if is_spare {
    prove every slot: u32 { not @forest.holds(:by_deadline, slot) }
    first = @first_eligible(tasks, @overtaken_at(tasks, last_rank))

    // `is_empty` has ruled this out, but only tests show that it notices every empty tree.
    if first == last_rank { return none }
  }

  choice = Choice { slot: first.slot, is_spare, leads_for: 1, is_exact: false }
  prove @is_right_choice(tasks, choice)
  @remove(tasks, first.slot)
  choice
}

// This leaves out the tree by deadline.
fn Waiting.first_eligible(self, tasks: [Task], clock: VirtualTime) -> Rank {
  proved require @is_sound(tasks)
  claim every slot: u32 {
    if (@front.holds(slot) or @forest.holds(:by_start, slot))
        and task_in(tasks, slot).start() <= clock {
      result.ordinal() <= deadline_ordinal(tasks, slot)
    }
  }

  claim result == last_rank or (@holds(result.slot) and result.is_eligible_deadline(tasks, clock))

  @front.first_eligible(tasks, clock).earlier(@forest.first_eligible(tasks, clock))
}

fn Waiting.store(edit self, order: Order, tasks: [Task], slot: u32) {
  proved require @is_sound(tasks) and not @holds(slot) and can_wait(tasks, slot)
  proved require order is :by_start or task_in(tasks, slot).start() <= @reading()
  claim @is_sound(tasks), @has_gained(old self, slot), identical(@front, old @front)

  if order is :by_start { @store_by_start(tasks, slot) } else { @forest.insert(order, tasks, slot) }
  @update_limits(tasks)
}

inline fn Waiting.store_by_start(edit self, tasks: [Task], slot: u32) {
  @forest.insert(:by_start, tasks, slot)
  if @crowd_floor is some(floor) { @crowd_floor = floor.earlier(deadline_rank(tasks, slot)) }
}

simd fn Waiting.restock_by_start(edit self, tasks: [Task]) {
  proved require @is_sound(tasks)
  claim @is_sound(tasks), @has_same_tasks(old self)

  simd512.enable()
  @make_room(tasks)
  from = max(@start_limit, @front.now)
  @move_to_front(:by_start, tasks)
  @restock_at = beyond
  @crowd_floor = none
  if @forest.floor(:by_start).time <= @front.clock() {
    @crowd_floor = @forest.summary(:by_start, tasks).first_deadline()
  }

  @update_limits(tasks)

  // Half of these tasks will still be ahead, so the next to overtake a runner is likely to be here.
  if from < @start_limit < beyond { @restock_at = from + (@start_limit - from) / 2 }
}

simd fn Waiting.restock_by_deadline(edit self, tasks: [Task]) {
  proved require @is_sound(tasks)
  claim @is_sound(tasks), @has_same_tasks(old self)
  claim @front_leads(tasks)

  simd512.enable()
  @make_room(tasks)
  @move_to_front(:by_deadline, tasks)
  @update_limits(tasks)
}

inline fn Waiting.move_to_front(edit self, order: Order, tasks: [Task]) {
  proved require @is_sound(tasks) and @front.room() >= full_leaf
  claim @is_sound(tasks), @has_same_tasks(old self), order is :by_start or @front_leads(tasks)

  batch = @forest.take_first(order, tasks)
  slots = batch.members()
  prove every slot in slots { (old @forest).holds(order, slot) and not @front.holds(slot) }
  for at, slot in slots {
    invariant @front.room() >= full_leaf - at
    invariant @front.is_sound(tasks) and @front.has_same_times(old @front)
    invariant every other: u32 {
      @front.holds(other) == ((old @front).holds(other) or slots[..at].has(other))
    }

    @front.add(tasks, slot, @front.keys(tasks, slot))
  }

  prove slots.is_empty() or (slots.has(slots[0]) and @front.holds(slots[0]))
}

// Makes room in the front for a leaf.
inline fn Waiting.make_room(edit self, tasks: [Task]) {
  proved require @is_sound(tasks)
  claim @is_sound(tasks), @has_same_tasks(old self), @front.room() >= full_leaf

  if @front.room() >= full_leaf { return }

  // Some tasks have only passed through on their way from one tree to the other.
  proof unfold @is_sound(tasks)
  eligible = @front.eligible(tasks, @front.now)
  var passing = both(eligible, @front.no_more_urgent_than(@urgency_limit))
  while passing != 0 {
    invariant every k in 0..64 {
      if has_bit(passing, k) { @front.is_taken(k) and has_bit(eligible, k) }
    }

    decreases passing

    lane = pop_bit(edit passing)
    @evict(:by_deadline, tasks, lane)
  }

  while @front.room() < full_leaf {
    invariant @is_sound(tasks) and @has_only_evicted(old self)
    decreases @front.taken

    ahead = excluding(@front.taken, eligible)
    if 2 * ahead.count_ones() > @front.taken.count_ones() {
      @evict(:by_start, tasks, @front.last_to_start(ahead))
    } else {
      prove @front.taken & eligible != 0 by bits
      @evict(:by_deadline, tasks, @front.least_urgent(both(@front.taken, eligible)))
    }
  }
}

inline fn Waiting.evict(edit self, order: Order, tasks: [Task], lane: Lane) {
  proved require @is_sound(tasks) and @front.is_taken(lane)
  proved require order is :by_start or task_in(tasks, @front.slot_in(lane)).start() <= @reading()
  claim @is_sound(tasks), @has_only_evicted(old self), @front.taken < old @front.taken
  claim every k in 0..64 { k == lane or @front.is_taken(k) == (old @front).is_taken(k) }

  slot = @front.remove(tasks, lane)
  @store(order, tasks, slot)
}

inline fn Waiting.update_limits(edit self, _tasks: [Task]) {
  proved require @has_sound_parts(_tasks) and @is_above_crowd_floor(_tasks)
  claim @is_sound(_tasks), identical(@front, old @front), identical(@forest, old @forest)

  proof @forest.floors_are_low()

  @start_limit = @front.offset(@forest.floor(:by_start).time)
  @urgency_limit = @front.urgency(@forest.floor(:by_deadline))
  if @crowd_floor is none { @restock_at = min(@restock_at, @start_limit) }
}
