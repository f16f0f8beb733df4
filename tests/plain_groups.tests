// Adds groups to the plain scheduler. Each group is a processor of its own, and all of them are
// visited at every step. It calls nothing of the package's.

import ./plain { PlainQueue }

pub data PlainGroups {
  // The groups and lone tasks.
  top: PlainQueue = PlainQueue {},
  groups: Map<u32, PlainQueue> = Map(),
}

pub fn PlainGroups.group_of(self, slot: u32) -> u32? {
  @groups.keys().first_where(group => @groups[group].tasks.has(slot))
}

pub fn PlainGroups.queue(self, group: u32?) -> edit PlainQueue {
  if group is some(slot) { @groups[slot] } else { @top }
}

pub fn PlainGroups.add_group(edit self, slot: u32, weight: Int) {
  @groups[slot] = PlainQueue {}
  @top.add(slot, weight, 1)
  @top.sleep(slot)
}

pub fn PlainGroups.remove_group(edit self, slot: u32) {
  _ = @groups.swap_remove(slot)
  @top.remove(slot)
}

// Makes a call on a group's members, or on the groups and lone tasks.
pub fn PlainGroups.change(edit self, group: u32?, change: fn(edit PlainQueue)) {
  change(edit @queue(group))
  @update_groups()
}

pub fn PlainGroups.move(edit self, slot: u32, to: u32?) {
  from = @group_of(slot)
  if from == to { return }

  var task = copy @queue(from).tasks[slot]
  (task.lag, task.forgone) = (task.current_lag(), 0)
  @queue(from).remove(slot)
  @queue(to).tasks[slot] = task
  @queue(to).start_slice(slot)
  @update_groups()
}

fn PlainGroups.update_groups(edit self) {
  for slot, members in @groups {
    if @top.running == slot and members.running is none { @top.stop() }

    slices = members.tasks.values().filter(task => not task.is_asleep).map(task => task.slice)
    if slices.min() is some(shortest) {
      @top.wake(slot)
      if @top.tasks[slot].slice != shortest { @top.set_slice(slot, shortest) }
    } else {
      @top.sleep(slot)
    }
  }
}

fn PlainGroups.stop(edit self) {
  @top.stop()
  for _, edit members in @groups { members.stop() }
}

// Returns the slot that runs, and the length of its turn.
pub fn PlainGroups.pick(edit self) -> (u32, Int)? {
  @stop()
  @top.pick()
  winner = try @top.running
  length = @top.turn_length(winner)
  edit members = @groups.get(winner) else return (winner, length)
  members.pick()
  member = members.running else panic("a runnable group has a runnable member")
  (member, min(length, members.turn_length(member)))
}

pub fn PlainGroups.hand_off(edit self, slot: u32) -> (u32, Int)? {
  @stop()
  home = @group_of(slot)
  if not @queue(home).can_hand_off(slot) or not @top.can_hand_off(home else slot) { return @pick() }

  var length = @queue(home).hand_off(slot)
  if home is some(group) { length = min(length, @top.hand_off(group)) }
  for queue in [@top][..] + @groups.values() {
    for other, task in queue.tasks {
      if not task.is_asleep and not @groups.has(other) { length = min(length, task.slice) }
    }
  }

  (slot, length)
}

pub fn PlainGroups.running(self) -> u32? {
  winner = try @top.running
  if @groups.get(winner) is some(members) { members.running } else { winner }
}

pub fn PlainGroups.advance(edit self, length: Int) {
  @top.advance(length)
  for _, edit members in @groups { members.advance(length) }
}
