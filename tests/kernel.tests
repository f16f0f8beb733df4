// A toy kernel, which runs tasks that come and go and records how long each has to wait. It makes a
// choice after each event and each turn, switches to whoever comes back, and overruns no turn.

import fairqueue { GroupId, Nanos, RunQueue, Slice, TaskId, Weight, default_slice, default_weight }
import random

pub data Terms {
  weight: Weight = default_weight,
  slice: Slice = default_slice,
  group: GroupId? = none,
  // Whether the task is named in a handoff as it wakes or is added.
  is_named: Bool = false,
}

// What a task does once it has run for its work's length.
type Role =
  | busy
  // It sleeps for this long.
  | napper(Nanos)
  // It sleeps, and this task wakes.
  | relay(TaskId)
  // It's replaced by a command whose work is from the first of these lengths to the second.
  | command(Nanos, Nanos)
  // It sleeps, and adds a child with this much work.
  | shell(Nanos)
  // It's removed, and this task wakes.
  | child(TaskId)

data Job {
  id: TaskId,
  terms: Terms,
  role: Role,
  work: Nanos,
  done: Nanos = 0,
  waiting_since: Nanos?,
  longest_wait: Int = 0,
}

pub type Kernel {
  pub queue: RunQueue = RunQueue.new(),
  jobs: Map<u32, Job> = Map(),
  alarms: List<(Nanos, TaskId)> = [],
  named: TaskId? = none,
  rng: random.Rng = random.new(1),
}

pub fn Kernel.new() -> Kernel { Kernel {} }

fn Kernel.add(edit self, terms: Terms, role: Role, work: Nanos) -> TaskId {
  id = @queue.add(terms.weight, terms.slice, terms.group)
  @jobs[id.slot] = Job { id, terms, role, work, waiting_since: none }
  @wake(id)
  id
}

fn Kernel.wake(edit self, id: TaskId) {
  @queue.wake(id)
  @jobs[id.slot].waiting_since = @queue.elapsed
  if @jobs[id.slot].terms.is_named { @named = id }
}

pub fn Kernel.add_busy(edit self, terms: Terms = Terms {}) -> TaskId {
  @add(terms, :busy, Int.max_value())
}

pub fn Kernel.add_napper(edit self, terms: Terms, work: Nanos, nap: Nanos) -> TaskId {
  @add(terms, :napper(nap), work)
}

// One task of a ring is awake at a time, starting with the first.
pub fn Kernel.add_ring(edit self, members: [Terms], work: Nanos) -> List<TaskId> {
  ring = members.map(terms => @add(terms, :busy, work))
  for at, id in ring {
    @jobs[id.slot].role = :relay(ring[(at + 1) % ring.size])
    @queue.sleep(id)
  }

  @wake(ring[0])
  ring
}

// A loop has one command at a time.
pub fn Kernel.add_loop(edit self, terms: Terms, shortest: Nanos, longest: Nanos) {
  work = @rng.between(shortest, longest)
  _ = @add(terms, :command(shortest, longest), work)
}

// A shell and its commands are named whenever they become runnable, except at the start.
pub fn Kernel.add_shell(edit self, work: Nanos, command: Nanos) {
  shell = @add(Terms {}, :shell(command), work)
  @jobs[shell.slot].terms.is_named = true
}

pub fn Kernel.run_until(edit self, end: Nanos) {
  while @queue.elapsed < end {
    for (time, id) in copy @alarms {
      if time == @queue.elapsed { @wake(id) }
    }

    now = @queue.elapsed
    @alarms.retain(((time, _)) => time > now)
    var length = end - now
    for (time, _) in @alarms { length = min(length, time - now) }

    next = if @named.take() is some(id) { @queue.hand_off(id) } else { @queue.pick() }
    turn = next else panic("the test has a task that's always runnable")
    @run(turn.task, min(length, turn.length))
  }
}

fn Kernel.run(edit self, id: TaskId, most: Nanos) {
  wait = @longest_wait(id)
  edit job = @jobs[id.slot]
  length = min(most, job.work - job.done)
  @queue.advance(length)
  job.longest_wait = wait
  job.waiting_since = if job.role is :busy { @queue.elapsed } else { none }
  job.done = (job.done + length) % job.work
  if job.done == 0 { @finish(copy @jobs[id.slot]) }
}

fn Kernel.finish(edit self, job: Job) {
  @queue.sleep(job.id)
  if job.role is :command(_, _) | :child(_) { _ = @queue.remove(job.id) }

  match job.role {
    :busy => panic("a busy task's work is never done")
    :napper(nap) => @alarms.push((@queue.elapsed + nap, job.id))
    :relay(next) | :child(next) => @wake(next)
    :command(shortest, longest) => @add_loop(job.terms, shortest, longest)
    :shell(work) => _ = @add(job.terms, :child(job.id), work)
  }
}

// The longest that a task has gone from waking to being chosen, or that a busy one hasn't run for.
pub fn Kernel.longest_wait(self, id: TaskId) -> Int {
  job = @jobs[id.slot]
  max(job.longest_wait, @queue.elapsed - (job.waiting_since else @queue.elapsed))
}

pub fn Kernel.charged(self, tasks: [TaskId]) -> Int { tasks.map(id => @queue.charged(id)).sum() }
