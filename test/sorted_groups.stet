// Adds groups to the scheduler in sorted_queue.stet. It calls nothing of the package's.

import ./sorted_queue { SortedQueue }

// The members' queue has been told of all the time until `updated_at`.
type Group { members: SortedQueue = SortedQueue.new(), updated_at: Int }

pub type SortedGroups {
  // The groups and lone tasks.
  top: SortedQueue = SortedQueue.new(),
  groups: Map<u32, Group> = Map(),
  homes: Map<u32, u32?> = Map(),
  elapsed: Int = 0,
}

pub fn SortedGroups.new() -> SortedGroups { SortedGroups {} }

pub fn SortedGroups.add_group(edit self, slot: u32, weight: Int) {
  @groups[slot] = Group { updated_at: @elapsed }
  @homes[slot] = none
  @top.add(slot, weight, 1)
  @top.sleep(slot)
}

pub fn SortedGroups.add(edit self, slot: u32, weight: Int, slice: Int, home: u32?) {
  @homes[slot] = home
  @change(slot, (edit queue) => queue.add(slot, weight, slice))
}

// The queue that a task or a group competes in, brought up to date.
pub fn SortedGroups.queue_of(edit self, slot: u32) -> edit SortedQueue {
  home = @homes[slot] else return @top
  edit group = @groups[home]
  if group.updated_at < @elapsed { group.members.advance(@elapsed - group.updated_at) }
  group.updated_at = @elapsed
  group.members
}

pub fn SortedGroups.change(edit self, slot: u32, change: fn(edit SortedQueue)) {
  change(edit @queue_of(slot))

  home = @homes[slot] else return
  members = @groups[home].members
  if @top.running == home and members.running is none { @top.stop() }

  shortest = members.shortest_slice() else return @top.sleep(home)
  @top.wake(home)
  if @top.slice(home) != shortest { @top.set_slice(home, shortest) }
}

pub fn SortedGroups.move(edit self, slot: u32, home: u32?) {
  if @homes[slot] == home { return }

  var between = SortedQueue.new()
  @change(slot, (edit queue) => queue.give(edit between, slot))
  @homes[slot] = home
  @change(slot, (edit queue) => between.give(edit queue, slot))
}

fn SortedGroups.stop(edit self) {
  if @top.running is some(slot) and edit @groups.get(slot) is some(group) { group.members.stop() }
  @top.stop()
}

// Returns the slot that runs, and the length of its turn.
pub fn SortedGroups.pick(edit self) -> (u32, Int)? {
  @stop()

  (winner, length) = try @top.pick()
  edit group = @groups.get(winner) else return (winner, length)

  // It has been runnable since it was last updated, so that time changed nothing.
  group.updated_at = @elapsed
  (member, member_length) = group.members.pick() else panic("the group has a runnable member")
  (member, min(length, member_length))
}

pub fn SortedGroups.hand_off(edit self, slot: u32) -> (u32, Int)? {
  @stop()
  outer = @homes[slot] else slot
  if not @queue_of(slot).can_hand_off(slot) or not @top.can_hand_off(outer) { return @pick() }

  (_, length) = try @top.hand_off(outer)
  if outer == slot { return (slot, length) }

  (_, member_length) = try @queue_of(slot).hand_off(slot)
  (slot, min(length, member_length))
}

pub fn SortedGroups.advance(edit self, length: Int) {
  @elapsed += length
  @top.advance(length)
  if @top.running is some(slot) and edit @groups.get(slot) is some(group) {
    group.members.advance(length)
    group.updated_at = @elapsed
  }
}
