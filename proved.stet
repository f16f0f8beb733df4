// Laws about several calls. This file is only here for its proofs, and users can't import it.

import ./fairqueue { Nanos, QueueError, RunQueue, Slice, TaskId, Weight }
import ./core/naps { ceiling_rises_slowly }
import ./core/units { to_fine }

pub type Change = sleep | wake | remove | set_weight(Weight) | set_slice(Slice)
pub type Event = add(Weight, Slice) | change(TaskId, Change) | pick | advance(Nanos)

// A sleep pays off no more debt than its own length, whatever the other tasks do meanwhile, and
// however the sleeper's own weight and slice change.
pub fn sleep_through(edit queue: RunQueue, sleeper: TaskId, events: [Event]) fails QueueError {
  claim fails == not (old queue).has(sleeper)
  claim if succeeds {
    queue.lag(sleeper) <= (old queue).lag(sleeper) + (queue.elapsed - old queue.elapsed)
  }

  if queue.is_asleep(sleeper) { return }

  queue.sleep(sleeper)
  spec lag = queue.exact_lag(sleeper.slot)
  spec began = queue.elapsed
  for event in events {
    invariant began <= queue.elapsed
    invariant queue.nap(sleeper) is some(nap)
      and nap.ceiling_at(queue.now()) <= lag + to_fine(queue.elapsed - began)

    if event is :change(task, :wake | :remove) and task == sleeper { continue }

    spec before = queue

    // A call that's refused doesn't end the sleep.
    report(edit queue, event) catch _ {}
    proof if before.nap(sleeper) is some(nap) {
      ceiling_rises_slowly(nap, before.now(), queue.now())
    }
  }

  queue.wake(sleeper)
}

fn report(edit queue: RunQueue, event: Event) {
  match event {
    :add(weight, slice) => _ = queue.add(weight, slice)
    :change(task, change) => apply(edit queue, task, change)
    :pick => _ = queue.pick()
    :advance(length) => queue.advance(length)
  }
}

fn apply(edit queue: RunQueue, task: TaskId, change: Change) {
  claim queue.now() == (old queue).now()
  claim every other: TaskId { other == task or queue.nap(other) == (old queue).nap(other) }
  claim if (old queue).nap(task) is some(before) and change is not :wake | :remove {
    queue.nap(task) is some(nap) and nap.ceiling_at(queue.now()) <= before.ceiling_at(queue.now())
  }

  match change {
    :sleep => queue.sleep(task)
    :wake => queue.wake(task)
    :remove => _ = queue.remove(task)
    :set_weight(weight) => queue.set_weight(task, weight)
    :set_slice(slice) => queue.set_slice(task, slice)
  }
}
