// What the queue's helpers claim, and the lemmas for its proofs.

part of fairqueue

// Every other slot holds what it did, though a group may have followed its members.
spec fn RunQueue.differs_at(self, before: RunQueue, slot: u32) -> Bool {
  every other: u32 {
    (task, was) = (task_in(@tasks, other), task_in(before.tasks, other))
    other == slot
      or (@home(other) == before.home(other)
        and @is_group(other) == before.is_group(other)
        and task.generation == was.generation
        and task.weight == was.weight
        and (@is_group(other) or task == was))
  }
}

spec fn RunQueue.has_applied(self, before: RunQueue, slot: u32, change: Change) -> Bool {
  @differs_at(before, slot)
    and @has_same_accounts(before)
    and @runs_on(before)
    and @tasks.size == before.tasks.size
    and @is_taken(slot)
    and @is_group(slot) == before.is_group(slot)
    and @home(slot) == before.home(slot)
    and @tasks[slot].generation == before.tasks[slot].generation
    and change.leads_to(before.tasks[slot], @tasks[slot], @now_for(slot))
}

// Time has passed in each contest, and only those that ran have changed.
spec fn RunQueue.has_advanced(self, before: RunQueue) -> Bool {
  length = @elapsed - before.elapsed
  @tasks.size == before.tasks.size
    and @idle == before.idle + (if @top.runner is none { length } else { 0 })
    and (every slot: u32 {
      (task, was) = (task_in(@tasks, slot), task_in(before.tasks, slot))
      @home(slot) == before.home(slot)
        and @is_group(slot) == before.is_group(slot)
        and if before.is_running(slot) { task.has_run(was, length) } else { task == was }
    })
    and every home: u32? {
      (contest, was) = (@contest(home), before.contest(home))
      step = contest.clock.reading - was.clock.reading
      contest.has_advanced(was, before.elapsed, @elapsed)
        and before.now_in(home).is_no_later_than(@now_in(home))
        and contest.runner == was.runner
        and match contest.runner {
          some(runner) =>
            runner.is_spare or is_shared(step, contest.clock.total_weight, to_fine(length))
          none => step == 0 and (was.is_quiet() or @now_in(home).naps == before.now_in(home).naps)
        }
    }
}

// A debtor doesn't rightly win while a runnable task, or the group that it's in, isn't in debt.
internal proof fn RunQueue.debtors_wait(self, chosen: u32, other: u32) {
  claim if not @top.is_held_by_debt(@outer(chosen))
      and @is_runnable(other)
      and @owed(@outer(other)) >= 0 {
    @owed(@outer(chosen)) >= 0
  }

  @contest(@home(other)).task_is_in_range(other)
  prove if @is_runnable(other) { @top.is_runnable(@outer(other)) }
}

// Nor does it while a runnable task in its own contest isn't in debt.
internal proof fn RunQueue.debtors_wait_for_fellows(self, chosen: u32, other: u32) {
  claim if @home(chosen) == @home(other) and @is_task(chosen) and @is_runnable(other) {
    @contest(@home(chosen)).is_held_by_debt(chosen) or @owed(other) < 0 or @owed(chosen) >= 0
  }

  prove if @is_taken(other) { @contest(@home(other)).entrant(other) == @tasks[other] }
  prove if @is_taken(chosen) { @contest(@home(chosen)).entrant(chosen) == @tasks[chosen] }
}

proof fn RunQueue.lags_have_advanced(self, before: RunQueue) {
  spec length = @elapsed - before.elapsed

  require @has_advanced(before), length >= 0

  claim every slot: u32 {
    change = @owed(slot) - before.owed(slot)
    earned = (@now_for(slot).reading - before.now_for(slot).reading) * task_in(@tasks, slot).weight
    if @is_runnable(slot) {
      change == earned - to_fine(@time_run(slot, length))
        and earned <= to_fine(length) + min(length, 1) * max_weight
    } else {
      change.abs() <= to_fine(length)
    }
  } by {
    spec home = @home(slot)
    prove @contest(home).has_advanced(before.contest(home), before.elapsed, @elapsed)
    prove not @is_taken(slot) or @contest(home).entrant(slot) == @tasks[slot]
    prove not @is_taken(slot) or before.contest(home).entrant(slot) == before.tasks[slot]
  }
}
