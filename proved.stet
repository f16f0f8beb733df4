// Laws about several calls. This file is only here for its proofs, and users can't import it.

import ./fairqueue { Nanos, QueueError, RunQueue, Slice, TaskId, Weight }

pub type Change = sleep | wake | remove | set_weight(Weight) | set_slice(Slice)
pub type Event = add(Weight, Slice) | change(TaskId, Change) | pick | advance(Nanos)

// Whatever the other tasks do meanwhile, a sleep pays off no more debt than its own length.
pub fn sleep_through(edit queue: RunQueue, sleeper: TaskId, events: [Event]) fails QueueError {
  claim fails == not (old queue).has(sleeper)
  claim if succeeds {
    queue.lag(sleeper) <= (old queue).lag(sleeper) + (queue.elapsed - old queue.elapsed)
  }

  if queue.is_asleep(sleeper) { return }

  queue.sleep(sleeper)
  spec nap = queue.nap(sleeper)
  spec began = queue.now()
  for event in events {
    invariant queue.nap(sleeper) == nap and began.is_no_later_than(queue.now())

    if event is :change(task, _) and task == sleeper { continue }

    // A call that's refused doesn't end the sleep.
    report(edit queue, event) catch _ {}
  }

  queue.wake(sleeper)
}

fn report(edit queue: RunQueue, event: Event) {
  match event {
    :add(weight, slice) => _ = queue.add(weight, slice)
    :change(task, change) => apply(edit queue, task, change)
    :pick => _ = queue.pick()
    :advance(length) => queue.advance(length)
  }
}

fn apply(edit queue: RunQueue, task: TaskId, change: Change) {
  match change {
    :sleep => queue.sleep(task)
    :wake => queue.wake(task)
    :remove => _ = queue.remove(task)
    :set_weight(weight) => queue.set_weight(task, weight)
    :set_slice(slice) => queue.set_slice(task, slice)
  }
}
