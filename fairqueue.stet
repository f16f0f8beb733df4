// A scheduler core that shares one simulated processor by weight, using eligible virtual deadlines.
//
// The caller reports what happens to its tasks, calls `pick` to learn who runs next and for how
// long, and reports the time that really passed with `advance`. All times are in nanoseconds.

pub module

// This file has the calls and what they promise. Their claims use core/queue/terms.stet.
part core/queue/slots, core/queue/groups, core/queue/terms, core/proofs/queue

// Every index and sum is proved safe, here and in core/.
must only panic explicitly

import ./core/contest { Change, Contest, is_same_table_except, max_slots }
import ./core/forest { has_no_repeats }
import ./core/naps { Instant, Nap }
import ./core/ranks { task_in }
import ./core/shares { is_shared }
import ./core/tasks { Task }
import ./core/units { FineTime, floor_nanos, to_fine }

pub type Nanos = units.Nanos
pub type Slice = units.Slice
pub type Weight = units.Weight

pub const max_weight = units.max_weight
pub const default_weight: Weight = 1024
pub const default_slice: Slice = 3_000_000

// Refers to a task, and only in the queue that returned it. Slots count up from 0 and are reused,
// so a kernel can index its own table of tasks by them. A removed task's id is never valid again.
pub type TaskId { pub readonly slot: u32, generation: Int }

TaskId is Equal

// Refers to a group in the same way. Its slot is one that no task has.
pub type GroupId { pub readonly slot: u32, generation: Int }

GroupId is Equal

// A task should run for `length`, unless something happens first.
pub data Turn { task: TaskId, length: Nanos }

pub type QueueError =
  | unknown_task
  | too_many_tasks
  | time_overflow
  | unknown_group
  | group_not_empty

QueueError is Shown {
  fn text(self) -> Text {
    match self {
      :unknown_task => "the task isn't in this run queue"
      :too_many_tasks => "a run queue holds at most 2^32 tasks and groups"
      :time_overflow => "a run queue counts at most 2^63 - 1 nanoseconds"
      :unknown_group => "the group isn't in this run queue"
      :group_not_empty => "a group can't be removed while it has members"
    }
  }
}

pub type RunQueue {
  // A group has a slot here too, since it competes as one task.
  tasks: List<Task>,
  first_vacant: u32?,
  // The slots that are linked from there, last first.
  vacancies: ProofOnly<List<u32>> = proof_only([]),
  // The contest among the groups and lone tasks.
  top: Contest,
  // By slot, the contest among a group's members, and the group that a member is in. Each list
  // ends at the last slot that has needed it, so they cost nothing until there's a group.
  groups: List<Box<Contest>?>,
  homes: List<u32?>,
  // What each slot adds to the accounts.
  charges: ProofOnly<List<Nanos>> = proof_only(List.filled(max_slots, 0)),
  pub readonly elapsed: Nanos,
  pub readonly charged_to_removed: Nanos,
  pub readonly idle: Nanos,
}
  // Time charged to tasks plus idle time equals elapsed time exactly. Groups aren't counted again.
  claim @charges.size == max_slots, @charges.sum() + @charged_to_removed + @idle == @elapsed
  claim every slot: u32 {
    @charges[slot] == if @is_task(slot) { @tasks[slot].charged } else { 0 }
  }
  claim every task in @tasks { not task.is_vacant() or task.charged == 0 }

  // Each group and task is in the contest that it should be in, and no other. Groups don't nest.
  claim @top.is_current(@tasks), @top.elapsed == @elapsed
  claim every slot: u32 { @top.has(slot) == (@is_taken(slot) and @home(slot) is none) }
  claim every slot: u32 {
    if @home(slot) is some(group) { @is_group(group) and @is_task(slot) }
  }

  claim every group: u32 {
    every slot: u32 {
      if @is_group(group) { @contest(group).has(slot) == (@home(slot) == group) }
    }
  }

  claim every group: u32 {
    members = @contest(group)
    if @is_group(group) {
      @is_taken(group) and members.is_current(@tasks) and members.elapsed <= @elapsed
    }
  }

  // A group is runnable while any member is, and runs while one does.
  claim every group: u32 {
    members = @contest(group)
    if @is_group(group) {
      @is_runnable(group) == not members.is_quiet()
        and (@top.runner?.slot == group) == (members.runner is not none)
        and (members.runner is none or members.elapsed == @elapsed)
    }
  }

  // All vacant slots are linked together, each once, and no others are.
  claim every slot: u32 {
    if slot < @tasks.size and @tasks[slot].is_vacant() { @vacancies.has(slot) }
  }
  claim @first_vacant == @vacancies.last(), has_no_repeats(@vacancies)
  claim every at, slot in @vacancies {
    slot < @tasks.size
      and @tasks[slot].is_vacant()
      and @tasks[slot].next_vacant() == @vacancies.get(at - 1)
  }

  claim @tasks.size <= max_slots

  // A call that's refused changes nothing.
  claim every pub method except [pick] {
    if fails { identical(self, old self) }
  }

  // No clock ever goes back.
  claim every pub method {
    every home: u32? {
      if (old self).has_contest(home) and @has_contest(home) {
        (old self).now_in(home).is_no_later_than(@now_in(home))
      }
    }
  }

  // Time passes only when the caller says so, and nothing else changes the lag of a group or a task
  // that stays.
  claim every pub method except [advance] { @has_same_accounts(old self) }

  // No task appears unless it's added.
  claim every pub method except [add] {
    every id: TaskId {
      if @has(id) { (old self).has(id) }
    }
  }

  // An id is valid until its task or group is removed.
  claim every pub method except [remove] {
    every id: TaskId {
      if (old self).has(id) { @has(id) }
    }
  }

  claim every pub method except [remove_group] {
    every id: GroupId {
      if (old self).has_group(id) { @has_group(id) }
    }
  }

  // After that, it's never valid again.
  claim every pub method {
    every id: TaskId {
      if (old self).has_removed(id) { @has_removed(id) and not @has(id) }
    }
  }

  claim every pub method {
    every id: GroupId {
      if (old self).has_removed_group(id) { @has_removed_group(id) and not @has_group(id) }
    }
  }

  // A task keeps the weight and the slice that it was last given.
  claim every pub method except [set_weight, set_group_weight] {
    every slot: u32 {
      if (old self).is_taken(slot) { @tasks[slot].weight == (old @tasks)[slot].weight }
    }
  }

  claim every pub method except [set_slice] {
    every slot: u32 {
      if (old self).is_task(slot) { @tasks[slot].slice == (old @tasks)[slot].slice }
    }
  }

  // It stays in its group, or lone, until it's moved.
  claim every pub method except [move] {
    every slot: u32 {
      if (old self).is_taken(slot) and @is_taken(slot) { @home(slot) == (old self).home(slot) }
    }
  }

  // The task that was chosen runs until the next choice, or until it's moved or stops being
  // runnable.
  claim every pub method except [pick, hand_off, move] { @runs_on(old self) }

pub fn RunQueue.new() -> RunQueue {
  RunQueue {
    tasks: [],
    first_vacant: none,
    top: Contest.new(),
    groups: [],
    homes: [],
    elapsed: 0,
    charged_to_removed: 0,
    idle: 0,
  }
}

// Adds a runnable task that neither owes time nor is owed any. Its weight sets its share of the
// processor, and a shorter slice gets it shorter, prompter turns. If it's given a group, its weight
// sets its part of that group's share.
pub fn RunQueue.add(
  edit self,
  weight: Weight = default_weight,
  slice: Slice = default_slice,
  group: GroupId? = none,
) -> TaskId fails QueueError {
  claim terminates
  claim fails
    == (not (old self).can_join(group) or (old @tasks.size >= 1 << 32 and (old self).is_full()))
  claim if succeeds { @home(result.slot) == group?.slot }
  claim if succeeds {
    not (old self).is_taken(result.slot)
      and every id: TaskId { id == result or @has(id) == (old self).has(id) }
  }

  claim @tasks.size == old @tasks.size or (old self).is_full()
  claim if succeeds {
    @has(result) and not (old self).has(result) and @owed(result.slot) == 0
  }

  claim if succeeds {
    task = @tasks[result.slot]
    task.is_runnable() and task.weight == weight and task.slice == slice and task.charged == 0
  }

  claim every id: TaskId { @nap(id) == (old self).nap(id) }

  home = @home_for(group)
  slot = @add_sleeper(weight, slice)
  if home is none {
    @top.wake_with(edit @tasks, slot, 0)
  } else {
    @move_sleeper(slot, home)
    @apply(slot, :wake)
  }

  @id_of(slot)
}

// Removes a task, awake or asleep, and returns all the time that it ran for.
pub fn RunQueue.remove(edit self, id: TaskId) -> Nanos fails QueueError {
  claim terminates
  claim never allocates
  claim fails == not (old self).has(id)
  claim every other: TaskId { other == id or @nap(other) == (old self).nap(other) }
  claim every other: TaskId { other == id or @has(other) == (old self).has(other) }
  claim if succeeds {
    result == (old self).charged(id) and not @has(id) and @has_removed(id)
  }

  @sleep(id)
  @vacate(id.slot)
}

// Reports that a task has stopped wanting the processor. Does nothing if it's asleep already.
pub fn RunQueue.sleep(edit self, id: TaskId) fails QueueError {
  claim terminates
  claim never allocates
  claim fails == not (old self).has(id)
  claim every other: TaskId { other == id or @nap(other) == (old self).nap(other) }
  claim (old self).nap(id) is none or @nap(id) == (old self).nap(id)
  claim if succeeds and (old self).nap(id) is none {
    lag = (old self).owed(id.slot)
    @nap(id) is some(nap)
      and lag.abs() <= 1 << 104
      and nap == Nap.new(nap.weight, lag, @now_for(id.slot).naps)
  }

  @apply(@slot_of(id), :sleep)
}

// Makes a task runnable, with a new slice and the lag that it has left. Does nothing if it's awake.
pub simd fn RunQueue.wake(edit self, id: TaskId) fails QueueError {
  claim terminates
  claim never allocates
  claim fails == not (old self).has(id)
  claim if succeeds { @is_runnable(id.slot) }
  claim every other: TaskId { other == id or @nap(other) == (old self).nap(other) }
  claim if (old self).nap(id) is some(nap) {
    @has(id) and @owed(id.slot) == nap.owed_at(@now_for(id.slot).naps)
  }

  @apply(@slot_of(id), :wake)
}

// Changes a task's share from now on. It keeps its lag, and what's left of its slice.
pub fn RunQueue.set_weight(edit self, id: TaskId, weight: Weight) fails QueueError {
  claim terminates
  claim never allocates
  claim fails == not (old self).has(id)
  claim if succeeds {
    @tasks[id.slot].weight == weight and @is_runnable(id.slot) == (old self).is_runnable(id.slot)
  }

  claim every slot: u32 {
    slot == id.slot or task_in(@tasks, slot).weight == task_in(old @tasks, slot).weight
  }

  claim every other: TaskId { other == id or @nap(other) == (old self).nap(other) }
  claim if (old self).nap(id) is some(nap) {
    lag = nap.owed_at(@now_for(id.slot).naps)
    lag.abs() <= 1 << 104 and @nap(id) == Nap.new(weight, lag, @now_for(id.slot).naps)
  }

  @apply(@slot_of(id), :set_weight(weight))
}

// Changes the length of a task's turns, starting with a new slice now. It keeps its lag.
pub fn RunQueue.set_slice(edit self, id: TaskId, slice: Slice) fails QueueError {
  claim terminates
  claim never allocates
  claim fails == not (old self).has(id)
  claim if succeeds { @tasks[id.slot].slice == slice }
  claim every slot: u32 {
    slot == id.slot
      or @is_group(slot)
      or task_in(@tasks, slot).slice == task_in(old @tasks, slot).slice
  }

  claim every other: TaskId { @nap(other) == (old self).nap(other) }

  @apply(@slot_of(id), :set_slice(slice))
}

// Moves a task into a group, or out to be lone if it's given none. It keeps its lag and starts a
// new slice, and if it was running, nothing is now. Does nothing if the task is there already.
pub fn RunQueue.move(edit self, id: TaskId, group: GroupId?) fails QueueError {
  claim terminates
  claim fails == not ((old self).has(id) and (old self).can_join(group))
  claim if (old self).home(id.slot) == group?.slot { identical(self, old self) }
  claim if succeeds { @home(id.slot) == group?.slot }
  claim @is_runnable(id.slot) == (old self).is_runnable(id.slot)
  claim (@nap(id) is none) == ((old self).nap(id) is none)
  claim every slot: u32 { slot == id.slot or @home(slot) == (old self).home(slot) }
  claim every other: TaskId { other == id or @nap(other) == (old self).nap(other) }
  claim if (old self).running() == id and @home(id.slot) != (old self).home(id.slot) {
    @top.runner is none
  } else {
    @runs_on(old self)
  }

  slot = @slot_of(id)
  home = @home_for(group)
  if home == @home(slot) { return }

  was_awake = @tasks[slot].is_runnable()
  @apply(slot, :sleep)
  @move_sleeper(slot, home)
  if was_awake { @apply(slot, :wake) }
}

// Chooses who runs from now on, or returns none if no task is runnable. Call it when a turn is
// over, and after reporting any change to the tasks. It may choose the same task again.
pub simd fn RunQueue.pick(edit self) -> Turn? {
  claim terminates
  claim never allocates

  // Somebody runs if anybody can, and it's never a sleeper. A turn isn't empty, or longer than a
  // slice.
  claim @has_same_sleepers(old self), @has_started(result)

  // The earliest deadline wins among those that aren't in debt, in each contest.
  claim if result is some(turn) { @has_chosen(turn.task.slot) }

  // So it passes over no deadline that's at risk, and choosing puts none at risk.
  claim if result is some(turn) { not @is_held_by_risk(turn.task.slot) }
  claim if old @top.runner is none {
    every slot: u32 { @is_held_by_risk(slot) == (old self).is_held_by_risk(slot) }
  }

  @stop_running()
  (slot, length) = try @top.pick(@tasks)
  edit members = members_of(edit @groups, slot) else return Turn { task: @id_of(slot), length }
  members.idle_until(@elapsed)
  (member, member_length) = try members.pick(@tasks)
  Turn { task: @id_of(member), length: min(length, member_length) }
}

// Call this in place of `pick` to run a named task now, ahead of earlier deadlines. Its turn is the
// rest of its slice and of its group's, cut to the shortest slice among the runnable tasks.
//
// The answer is `pick`'s if the task is asleep, or if it or its group is in debt while a runnable
// rival isn't, or would go ahead of a rival whose deadline is at risk. So switch to the task that
// comes back, which may not be the one that was named. core/handoffs.stet has that rule.
pub fn RunQueue.hand_off(edit self, id: TaskId) -> Turn? fails QueueError {
  claim terminates
  claim never allocates
  claim fails == not (old self).has(id)

  // It promises the same of its turn as `pick` does.
  claim @has_same_sleepers(old self), if succeeds { @has_started(result) }

  // The named task runs if it's awake, unless it or its group is in debt or is held back by risk.
  claim if succeeds and @is_runnable(id.slot) {
    result?.task == id or @has_debt(id.slot) or @is_held_by_risk(id.slot)
  }

  // In either contest, no debtor goes first and no deadline that's at risk is passed over. Any
  // other task that runs is the ordinary choice.
  claim if succeeds and result is some(turn) {
    slot = turn.task.slot
    @has_turn(slot)
      and not @is_held_by_debt(slot)
      and not @is_held_by_risk(slot)
      and (turn.task == id or @has_chosen(slot))
  }

  slot = @slot_of(id)
  @stop_running()
  if not @can_hand_off(slot) { return @pick() }

  group = @home(slot) else return Turn { task: id, length: @top.hand_off(@tasks, slot) }

  // A group's slice is its members' shortest, so this is cut to the shortest in the whole queue.
  length = @top.hand_off(@tasks, group)
  edit members = members_at(edit @groups, group)
  members.idle_until(@elapsed)
  Turn { task: id, length: min(length, members.hand_off(@tasks, slot)) }
}

// Reports that time has passed. All of it is charged to the running task, and to its group if it
// has one, even past the end of its turn. If no task is running, it's idle time. So to report a
// pause that's no task's doing, put the running task to sleep for it.
pub fn RunQueue.advance(edit self, length: Nanos) fails QueueError {
  claim terminates
  claim never allocates
  claim every id: TaskId { @nap(id) == (old self).nap(id) }
  claim fails == (old @elapsed + length > Int.max_value())
  claim if succeeds { @elapsed == old @elapsed + length } else { identical(self, old self) }
  claim if succeeds {
    @idle == old @idle + (if @top.runner is none { length } else { 0 }) and every slot: u32 {
      task_in(@tasks, slot).charged == task_in(old @tasks, slot).charged + @time_run(slot, length)
    }
  }

  // Runnable tasks earn in proportion to their weights, and the runner pays for all of its time.
  claim if succeeds {
    every slot: u32 {
      step = @now_for(slot).reading - (old self).now_for(slot).reading
      earned = step * task_in(@tasks, slot).weight
      if @is_runnable(slot) {
        @owed(slot) == (old self).owed(slot) + earned - to_fine(@time_run(slot, length))
      }
    }
  }

  // In each contest, they earn from half of that time to all of it, rounded up, unless the turn is
  // spare. The members of a group that isn't running earn nothing.
  claim if succeeds {
    every home: u32? {
      contest = @contest(home)
      step = contest.clock.reading - (old self).contest(home).clock.reading
      match contest.runner {
        some(runner) =>
          runner.is_spare or is_shared(step, contest.clock.total_weight, to_fine(length))
        none => step == 0
      }
    }
  }

  // While a group waits for its turn, no member's lag moves, even a sleeper's.
  claim every slot: u32 {
    if @home(slot) is some(group) and @is_runnable(group) and not @is_running(group) {
      @owed(slot) == (old self).owed(slot)
    }
  }

  // A sleeper's debt or credit fades by no more than the time that passes.
  claim every slot: u32 {
    @is_runnable(slot)
      or (@owed(slot) - (old self).owed(slot)).abs() <= to_fine(@elapsed - old @elapsed)
  }

  // No runnable task earns more than the time that passes, apart from the clock's rounding, which
  // is less than a millionth of a nanosecond.
  claim every slot: u32 {
    @is_runnable(slot) == (old self).is_runnable(slot)
      and if @is_runnable(slot) {
        @owed(slot)
          <= (old self).owed(slot) + to_fine(@elapsed - old @elapsed) + min(length, 1) * max_weight
      } else {
        true
      }
  }

  elapsed = @elapsed.checked_add(length) else fail QueueError.time_overflow
  @pass_until(elapsed)
  proof @lags_have_advanced(old self)
}

// The task that was last chosen, unless it has gone to sleep, or been moved or removed, since.
pub fn RunQueue.running(self) -> TaskId? {
  claim (result is none) == (@top.runner is none)
  claim if result is some(id) {
    @has(id) and @is_running(id.slot) and @is_running(@outer(id.slot))
  }

  slot = try @top.runner?.slot
  members = members_of(@groups, slot) else return @id_of(slot)
  members.runner.map(member => @id_of(member.slot))
}

// The time that a task is owed, rounded down. It's negative for a task that's ahead of its share.
// A member's is measured against its fellow members alone.
pub fn RunQueue.lag(self, id: TaskId) -> Int fails QueueError {
  claim fails == not @has(id)
  claim if succeeds { result == @rounded_lag(id) }

  floor_nanos(@exact_lag(@slot_of(id)))
}

// All the time that a task has run for.
pub fn RunQueue.charged(self, id: TaskId) -> Nanos fails QueueError { @tasks[@slot_of(id)].charged }

// Whether a task has been added and not removed.
pub fn RunQueue.has(self, id: TaskId) -> Bool { @is_task(id.slot) and @id_of(id.slot) == id }

pub fn RunQueue.is_asleep(self, id: TaskId) -> Bool fails QueueError {
  @tasks[@slot_of(id)].is_asleep()
}

// The group that a task is in, or none if it's lone.
pub fn RunQueue.group_of(self, id: TaskId) -> GroupId? fails QueueError {
  claim fails == not @has(id)
  claim if succeeds { result?.slot == @home(id.slot) and @can_join(result) }

  @home(@slot_of(id)).map(group => @group_id_of(group))
}

// Creates an empty group, which neither owes time nor is owed any. Its members will have one share
// of the processor between them, which its weight sets.
pub fn RunQueue.add_group(edit self, weight: Weight = default_weight) -> GroupId fails QueueError {
  claim terminates
  claim fails == (old @tasks.size >= 1 << 32 and (old self).is_full())
  claim @tasks.size == old @tasks.size or (old self).is_full()
  claim if succeeds {
    @has_group(result) and not (old self).is_taken(result.slot) and @owed(result.slot) == 0
  }

  claim if succeeds {
    @tasks[result.slot].weight == weight and @tasks[result.slot].charged == 0
  }

  claim every task: TaskId { @nap(task) == (old self).nap(task) }

  slot = @add_sleeper(weight, default_slice)
  @groups.grow_to(Int(slot) + 1, none)
  @groups[slot] = Box.of(Contest.new())
  @group_id_of(slot)
}

// Removes a group that has no members, and returns all the time that it was charged. Only this
// frees the room that it has kept for its past members.
pub fn RunQueue.remove_group(edit self, id: GroupId) -> Nanos fails QueueError {
  claim terminates
  claim never allocates
  claim fails
    == not ((old self).has_group(id) and every slot: u32 { (old self).home(slot) != id.slot })
  claim every other: GroupId {
    other == id or @has_group(other) == (old self).has_group(other)
  }

  claim if succeeds {
    result == (old self).group_charged(id) and @has_removed_group(id)
  }

  claim every task: TaskId { @nap(task) == (old self).nap(task) }

  slot = @slot_of_group(id)
  if members_at(@groups, slot).size > 0 { fail QueueError.group_not_empty }
  @vacate(slot)
}

// Changes a group's share from now on. It keeps its lag, and what's left of its slice.
pub fn RunQueue.set_group_weight(edit self, id: GroupId, weight: Weight) fails QueueError {
  claim terminates
  claim never allocates
  claim fails == not (old self).has_group(id)
  claim if succeeds { @tasks[id.slot].weight == weight }
  claim every slot: u32 {
    slot == id.slot or task_in(@tasks, slot).weight == task_in(old @tasks, slot).weight
  }

  claim every task: TaskId { @nap(task) == (old self).nap(task) }

  @apply(@slot_of_group(id), :set_weight(weight))
}

pub fn RunQueue.group_weight(self, id: GroupId) -> Weight fails QueueError {
  @tasks[@slot_of_group(id)].weight
}

// The time that a group is owed, rounded down. It's negative for one that's ahead of its share.
pub fn RunQueue.group_lag(self, id: GroupId) -> Int fails QueueError {
  claim fails == not @has_group(id)
  claim if succeeds { result == @rounded_group_lag(id) }

  floor_nanos(@exact_lag(@slot_of_group(id)))
}

// All the time that tasks have run for while they were in a group.
pub fn RunQueue.group_charged(self, id: GroupId) -> Nanos fails QueueError {
  @tasks[@slot_of_group(id)].charged
}

// Whether a group has been created and not removed.
pub fn RunQueue.has_group(self, id: GroupId) -> Bool {
  @is_group(id.slot) and @group_id_of(id.slot) == id
}
