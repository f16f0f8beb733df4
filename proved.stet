// Laws about several calls. This file is only here for its proofs, and users can't import it.

import ./fairqueue { GroupId, Nanos, QueueError, RunQueue, Slice, TaskId, Weight }
import ./core/units { to_fine }

pub type Change = sleep | wake | remove | set_weight(Weight) | set_slice(Slice) | move(GroupId?)

pub type Event =
  | add(Weight, Slice, GroupId?)
  | change(TaskId, Change)
  | add_group(Weight)
  | set_group_weight(GroupId, Weight)
  | remove_group(GroupId)
  | pick
  | hand_off(TaskId)
  | advance(Nanos)

// A task that's awake and not in debt never waits for a debtor, a sleeper or an idle processor. A
// member's group stands for it here. This uses only what a caller can see.
pub fn is_treated_fairly(edit queue: RunQueue, task: TaskId) -> Bool fails QueueError {
  claim if (old queue).has(task) { succeeds and result }

  if queue.is_asleep(task) or outer_lag(queue, task) < 0 { return true }

  turn = queue.pick() else return false
  proof queue.debtors_wait(turn.task.slot, task.slot)
  not queue.is_asleep(turn.task) and outer_lag(queue, turn.task) >= 0
}

// The lag that a task competes with among the groups and lone tasks.
fn outer_lag(queue: RunQueue, task: TaskId) -> Int {
  claim fails == not queue.has(task)
  claim if succeeds { (result < 0) == (queue.owed(queue.outer(task.slot)) < 0) }

  if queue.group_of(task) is some(group) { queue.group_lag(group) } else { queue.lag(task) }
}

// Nor does a member that's awake and not in debt wait for a fellow member that is.
pub fn is_treated_fairly_by_fellows(edit queue: RunQueue, task: TaskId) -> Bool fails QueueError {
  claim if (old queue).has(task) { succeeds and result }

  if queue.is_asleep(task) or queue.lag(task) < 0 { return true }

  turn = queue.pick() else return false

  // This step keeps the proof quick.
  proof queue.debtors_wait_for_fellows(turn.task.slot, task.slot)
  queue.group_of(turn.task) != queue.group_of(task) or queue.lag(turn.task) >= 0
}

// These two say the same of a handoff, whoever is named.
pub fn is_treated_fairly_at_handoff(edit queue: RunQueue, task: TaskId, named: TaskId) -> Bool
    fails QueueError {
  claim if (old queue).has(task) and (old queue).has(named) { succeeds and result }

  if queue.is_asleep(task) or outer_lag(queue, task) < 0 { return true }

  turn = queue.hand_off(named) else return false
  proof queue.debtors_wait(turn.task.slot, task.slot)
  not queue.is_asleep(turn.task) and outer_lag(queue, turn.task) >= 0
}

pub fn is_treated_fairly_by_fellows_at_handoff(
  edit queue: RunQueue,
  task: TaskId,
  named: TaskId,
) -> Bool fails QueueError {
  claim if (old queue).has(task) and (old queue).has(named) { succeeds and result }

  if queue.is_asleep(task) or queue.lag(task) < 0 { return true }

  turn = queue.hand_off(named) else return false
  proof queue.debtors_wait_for_fellows(turn.task.slot, task.slot)
  queue.group_of(turn.task) != queue.group_of(task) or queue.lag(turn.task) >= 0
}

// A sleep pays off no more debt than its own length, whatever the other tasks do meanwhile, and
// however the sleeper's own weight, slice and group change.
pub fn sleep_through(edit queue: RunQueue, sleeper: TaskId, events: [Event]) fails QueueError {
  claim fails == not (old queue).has(sleeper)
  claim if succeeds {
    queue.rounded_lag(sleeper)
      <= (old queue).rounded_lag(sleeper) + (queue.elapsed - old queue.elapsed)
  }

  if queue.is_asleep(sleeper) { return }

  queue.sleep(sleeper)
  for event in events {
    invariant queue.nap(sleeper) is not none and old queue.elapsed <= queue.elapsed
    invariant queue.owed(sleeper.slot)
      <= (old queue).owed(sleeper.slot) + to_fine(queue.elapsed - old queue.elapsed)

    if event is :change(task, :wake | :remove) and task == sleeper { continue }

    // A call that's refused doesn't end the sleep.
    report(edit queue, event) catch _ {}
  }

  queue.wake(sleeper)
}

// Whoever sleeps and wakes, and however often, a task's debt is paid off no faster than time
// passes, even if it's asleep already. The clock's rounding may add a millionth to that time.
pub fn live_through(edit queue: RunQueue, debtor: TaskId, events: [Event]) fails QueueError {
  claim fails == not (old queue).has(debtor)
  claim if succeeds {
    passed = queue.elapsed - old queue.elapsed
    queue.rounded_lag(debtor)
      <= (old queue).rounded_lag(debtor) + passed + (passed + 999_999) / 1_000_000
  }

  if not queue.has(debtor) { fail QueueError.unknown_task }

  for event in events {
    invariant queue.has(debtor) and old queue.elapsed <= queue.elapsed
    invariant queue.owed(debtor.slot)
      <= (old queue).owed(debtor.slot) + with_rounding(queue.elapsed - old queue.elapsed)

    if event is :change(task, :remove) and task == debtor { continue }

    report(edit queue, event) catch _ {}
  }
}

// Nor can a job pay off its group's debt any faster, whatever it does with the members.
pub fn group_lives_through(edit queue: RunQueue, debtor: GroupId, events: [Event])
    fails QueueError {
  claim fails == not (old queue).has_group(debtor)
  claim if succeeds {
    passed = queue.elapsed - old queue.elapsed
    queue.rounded_group_lag(debtor)
      <= (old queue).rounded_group_lag(debtor) + passed + (passed + 999_999) / 1_000_000
  }

  if not queue.has_group(debtor) { fail QueueError.unknown_group }

  for event in events {
    invariant queue.has_group(debtor) and old queue.elapsed <= queue.elapsed
    invariant queue.owed(debtor.slot)
      <= (old queue).owed(debtor.slot) + with_rounding(queue.elapsed - old queue.elapsed)

    if event == :remove_group(debtor) { continue }

    report(edit queue, event) catch _ {}
  }
}

spec fn with_rounding(nanos: Int) -> Int { nanos * ((1 << 40) + (1 << 20)) }

fn report(edit queue: RunQueue, event: Event) {
  claim queue.elapsed >= old queue.elapsed
  claim every id: TaskId {
    if (old queue).has(id) and event != :change(id, :remove) { queue.has(id) }
  }

  claim every id: TaskId {
    if queue.has(id) {
      queue.owed(id.slot)
        <= (old queue).owed(id.slot) + with_rounding(queue.elapsed - old queue.elapsed)
    }
  }

  claim every id: GroupId {
    if (old queue).has_group(id) and event != :remove_group(id) {
      queue.has_group(id)
        and queue.owed(id.slot)
          <= (old queue).owed(id.slot) + with_rounding(queue.elapsed - old queue.elapsed)
    }
  }

  claim every id: TaskId {
    if (old queue).nap(id) is not none
        and event != :change(id, :remove)
        and event != :change(id, :wake) {
      queue.nap(id) is not none
        and queue.owed(id.slot)
          <= (old queue).owed(id.slot) + to_fine(queue.elapsed - old queue.elapsed)
    }
  }

  match event {
    :add(weight, slice, group) => _ = queue.add(weight, slice, group)
    :change(task, change) => apply(edit queue, task, change)
    :add_group(weight) => _ = queue.add_group(weight)
    :set_group_weight(group, weight) => queue.set_group_weight(group, weight)
    :remove_group(group) => _ = queue.remove_group(group)
    :pick => _ = queue.pick()
    :hand_off(task) => _ = queue.hand_off(task)
    :advance(length) => queue.advance(length)
  }
}

fn apply(edit queue: RunQueue, task: TaskId, change: Change) {
  match change {
    :sleep => queue.sleep(task)
    :wake => queue.wake(task)
    :remove => _ = queue.remove(task)
    :set_weight(weight) => queue.set_weight(task, weight)
    :set_slice(slice) => queue.set_slice(task, slice)
    :move(group) => queue.move(task, group)
  }
}
