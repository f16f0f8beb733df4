// The terms that the claims in fairqueue.stet and proved.stet are stated in. None of this runs.

part of fairqueue

internal spec fn RunQueue.is_runnable(self, slot: u32) -> Bool {
  task_in(@tasks, slot).is_runnable()
}

internal spec fn RunQueue.owed(self, slot: u32) -> Int {
  task_in(@tasks, slot).owed_at(@now_for(slot))
}

// What `lag` and `group_lag` return.
internal spec fn RunQueue.rounded_lag(self, id: TaskId) -> Int {
  @owed(id.slot) >> units.fraction_bits
}

internal spec fn RunQueue.rounded_group_lag(self, id: GroupId) -> Int {
  @owed(id.slot) >> units.fraction_bits
}

// The nap that a task is in.
internal spec fn RunQueue.nap(self, id: TaskId) -> Nap? {
  task = try @tasks.get(id.slot)
  if task.is_asleep() and @has(id) { task.nap() } else { none }
}

// No slot is vacant.
spec fn RunQueue.is_full(self) -> Bool {
  every slot: u32 { slot >= @tasks.size or @is_taken(slot) }
}

// The id's slot has moved on to a later generation.
spec fn RunQueue.has_removed(self, id: TaskId) -> Bool {
  id.slot < @tasks.size and id.generation < @tasks[id.slot].generation
}

spec fn RunQueue.has_removed_group(self, id: GroupId) -> Bool {
  id.slot < @tasks.size and id.generation < @tasks[id.slot].generation
}

spec fn RunQueue.has_contest(self, home: u32?) -> Bool {
  if home is some(group) { @is_group(group) } else { true }
}

// The contest among a group's members, or else the one among the groups and lone tasks.
spec fn RunQueue.contest(self, home: u32?) -> Contest {
  if home is some(group) and @is_group(group) and @groups[group] is some(members) {
    members.value
  } else {
    @top
  }
}

spec fn RunQueue.now_in(self, home: u32?) -> Instant { @contest(home).at(@elapsed) }

spec fn RunQueue.now_for(self, slot: u32) -> Instant { @now_in(@home(slot)) }

// The slot that a task competes by among the groups and lone tasks.
internal spec fn RunQueue.outer(self, slot: u32) -> u32 { @home(slot) else slot }

spec fn RunQueue.can_join(self, group: GroupId?) -> Bool {
  if group is some(id) { @has_group(id) } else { true }
}

// Nobody has woken or gone to sleep, and every sleeper is in the same nap.
spec fn RunQueue.has_same_sleepers(self, before: RunQueue) -> Bool {
  (every id: TaskId { @nap(id) == before.nap(id) })
    and every slot: u32 { @is_runnable(slot) == before.is_runnable(slot) }
}

// A choice has started this turn, of a runnable task, or none since no task is runnable.
spec fn RunQueue.has_started(self, answer: Turn?) -> Bool {
  answer?.task == @running() and match answer {
    some(turn) => @has(turn.task)
      and @is_runnable(turn.task.slot)
      and 0 < turn.length <= @tasks[turn.task.slot].slice
    none => every slot: u32 { not @is_runnable(slot) }
  }
}

// The task has won its own contest, and its group has won among the groups and lone tasks.
spec fn RunQueue.has_chosen(self, slot: u32) -> Bool {
  @contest(@home(slot)).has_chosen(slot) and @top.has_chosen(@outer(slot))
}

// These apply the rule in core/handoffs.stet to a task and to its group.
spec fn RunQueue.is_held_by_debt(self, slot: u32) -> Bool {
  @contest(@home(slot)).is_held_by_debt(slot) or @top.is_held_by_debt(@outer(slot))
}

spec fn RunQueue.is_held_by_risk(self, slot: u32) -> Bool {
  @contest(@home(slot)).is_held_by_risk(slot) or @top.is_held_by_risk(@outer(slot))
}

// The task or its group is in debt, whether or not its rivals are too.
spec fn RunQueue.has_debt(self, slot: u32) -> Bool { @owed(slot) < 0 or @owed(@outer(slot)) < 0 }

// The task has the turn in its own contest, and its group has it among the groups and lone tasks.
spec fn RunQueue.has_turn(self, slot: u32) -> Bool {
  @contest(@home(slot)).has_turn(slot) and @top.has_turn(@outer(slot))
}

// The running task, and its group.
spec fn RunQueue.is_running(self, slot: u32) -> Bool { @contest(@home(slot)).runner?.slot == slot }

// How much of an advance a task or a group runs for.
spec fn RunQueue.time_run(self, slot: u32, length: Int) -> Int {
  if @is_running(slot) { length } else { 0 }
}

spec fn RunQueue.has_same_runners(self, before: RunQueue) -> Bool {
  @top.runner == before.top.runner
    and @contest(@top.runner?.slot).runner == before.contest(@top.runner?.slot).runner
}

// The same task is running, unless it has stopped being runnable, and then none is.
spec fn RunQueue.runs_on(self, before: RunQueue) -> Bool {
  if before.contest(before.top.runner?.slot).runner is some(runner) and @is_runnable(runner.slot) {
    @has_same_runners(before)
  } else {
    @top.runner is none
  }
}

// No time has passed, and each group or task that has stayed has the same lag and charged time.
spec fn RunQueue.has_same_accounts(self, before: RunQueue) -> Bool {
  @elapsed == before.elapsed
    and @idle == before.idle
    and (every home: u32? {
      if before.has_contest(home) and @has_contest(home) { @now_in(home) == before.now_in(home) }
    })
    and every slot: u32 {
      if before.is_taken(slot) and @is_taken(slot) {
        @owed(slot) == before.owed(slot) and @tasks[slot].charged == before.tasks[slot].charged
      }
    }
}
