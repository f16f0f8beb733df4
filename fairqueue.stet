// A scheduler core that shares one simulated processor by weight, using eligible virtual deadlines.
//
// The caller reports what happens to its tasks, calls `pick` to learn who runs next and for how
// long, and reports the time that really passed with `advance`. All times are in nanoseconds.

pub module

import ./core/naps { Instant, Nap }
import ./core/shares { CatchUp, Share, VirtualClock }
import ./core/tree { Rank, Request, Tree }
import ./core/units { FineTime, VirtualTime, floor_nanos }

pub type Nanos = units.Nanos
pub type Slice = units.Slice
pub type Weight = units.Weight

pub const max_weight = units.max_weight
pub const default_weight: Weight = 1024
pub const default_slice: Slice = 3_000_000

const max_slots = 1 << 32

// Refers to a task, and only in the queue that returned it. Slots count up from 0 and are reused,
// so a kernel can index its own table of tasks by them. A removed task's id is never valid again.
pub type TaskId { pub readonly slot: u32, generation: Int }

TaskId is Equal

// A task should run for `length`, unless something happens first.
pub data Turn { task: TaskId, length: Nanos }

pub type QueueError = unknown_task | too_many_tasks | time_overflow

QueueError is Shown {
  fn text(self) -> Text {
    match self {
      :unknown_task => "the task isn't in this run queue"
      :too_many_tasks => "a run queue holds at most 2^32 tasks"
      :time_overflow => "a run queue counts at most 2^63 - 1 nanoseconds"
    }
  }
}

// A vacant slot holds the next vacant one.
type State = runnable(Share) | asleep(Nap) | vacant(u32?)

type Task {
  state: State,
  slice: Slice,
  // The part of the current slice that hasn't been used.
  remaining: Nanos,
  charged: Nanos,
  // Counts the tasks that have been removed from this slot.
  generation: Int,
}

// A turn is spare if every runnable task was in debt when it was chosen.
type Runner { slot: u32, is_spare: Bool }

pub type RunQueue {
  tasks: List<Task>,
  first_vacant: u32?,
  // Holds every runnable task except the runner.
  waiting: Tree,
  runner: Runner?,
  clock: VirtualClock,
  pub readonly elapsed: Nanos,
  pub readonly charged_to_removed: Nanos,
  pub readonly idle: Nanos,
  // The part of the idle time in which no task was runnable.
  quiet: Nanos,
}
  // Time charged to tasks plus idle time equals elapsed time exactly.
  tested claim @tasks.sum(task => task.charged) + @charged_to_removed + @idle == @elapsed
  tested claim every task in @tasks { task.state is not :vacant(_) or task.charged == 0 }

  // No nap begins in the future.
  tested claim every task in @tasks {
    if task.state is :asleep(nap) {
      nap.began.elapsed <= @elapsed
        and nap.began.quiet <= @quiet
        and nap.began.reading <= @clock.reading
    }
  }

  // Time passes only when the caller says so, and nothing else changes the lag of a task that
  // stays.
  claim every pub method except [advance] {
    @elapsed == old @elapsed and @idle == old @idle and every slot: u32 {
      if (old self).is_taken(slot) and @is_taken(slot) {
        @exact_lag(slot) == (old self).exact_lag(slot)
          and @tasks[slot].charged == (old @tasks)[slot].charged
      }
    }
  }

pub fn RunQueue.new() -> RunQueue {
  RunQueue {
    tasks: [],
    first_vacant: none,
    waiting: Tree.new(),
    runner: none,
    clock: VirtualClock.new(),
    elapsed: 0,
    charged_to_removed: 0,
    idle: 0,
    quiet: 0,
  }
}

// Adds a runnable task that neither owes time nor is owed any. Its weight sets its share of the
// processor. A shorter slice gets it the same share in shorter, prompter turns.
pub fn RunQueue.add(
  edit self,
  weight: Weight = default_weight,
  slice: Slice = default_slice,
) -> TaskId fails QueueError {
  tested claim every id: TaskId { @nap(id) == (old self).nap(id) }

  slot = @first_vacant else { @add_slot() }
  edit task = @tasks[slot]
  :vacant(next) = task.state else panic("only vacant slots are linked together")

  @first_vacant = next
  task.state = :runnable(@clock.join(weight, 0))
  task.slice = slice
  task.remaining = slice
  @waiting.insert(task.request(slot))
  @id_of(slot)
}

// Removes a task, awake or asleep, and returns all the time that it ran for.
pub fn RunQueue.remove(edit self, id: TaskId) -> Nanos fails QueueError {
  claim never allocates
  tested claim fails == not (old self).has(id)
  tested claim every other: TaskId { other == id or @nap(other) == (old self).nap(other) }
  tested claim if succeeds { result == (old self).charged(id) and not @has(id) }

  @sleep(id)

  edit task = @tasks[id.slot]
  charged = replace(edit task.charged, 0)
  @charged_to_removed += charged
  task.generation += 1
  task.state = :vacant(@first_vacant)
  @first_vacant = id.slot
  charged
}

// Reports that a task has stopped wanting the processor. Does nothing if it's asleep already.
pub fn RunQueue.sleep(edit self, id: TaskId) fails QueueError {
  claim never allocates
  tested claim fails == not (old self).has(id)
  tested claim every other: TaskId { other == id or @nap(other) == (old self).nap(other) }
  tested claim if succeeds and (old self).nap(id) is none {
    @nap(id) is some(nap)
      and nap.lag == (old self).exact_lag(id.slot)
      and nap.began.elapsed == @elapsed
  }

  slot = @slot_of(id)
  :runnable(share) = @tasks[slot].state else return

  if @runner?.slot == slot { @runner = none } else { @waiting.remove(@tasks[slot].rank(slot)) }
  lag = @clock.leave(share)
  @tasks[slot].state = :asleep(Nap { weight: share.weight, lag, began: @now() })
}

// Makes a task runnable, with a new slice and the lag that it has left. Does nothing if it's awake.
pub fn RunQueue.wake(edit self, id: TaskId) fails QueueError {
  claim never allocates
  tested claim fails == not (old self).has(id)
  tested claim every other: TaskId { other == id or @nap(other) == (old self).nap(other) }
  tested claim if (old self).nap(id) is some(nap) {
    @has(id) and @exact_lag(id.slot) <= nap.lag + units.to_fine(@elapsed - nap.began.elapsed)
  }

  slot = @slot_of(id)
  now = @now()
  edit task = @tasks[slot]
  :asleep(nap) = task.state else return

  task.state = :runnable(@clock.join(nap.weight, nap.lag_at(now)))
  task.remaining = task.slice
  @waiting.insert(task.request(slot))
}

// Changes a task's share from now on. It keeps its lag, and what's left of its slice.
pub fn RunQueue.set_weight(edit self, id: TaskId, weight: Weight) fails QueueError {
  claim never allocates
  tested claim fails == not (old self).has(id)
  tested claim every other: TaskId { other == id or @nap(other) == (old self).nap(other) }

  slot = @slot_of(id)
  now = @now()
  is_waiting = @is_waiting(slot)
  edit task = @tasks[slot]
  if is_waiting { @waiting.remove(task.rank(slot)) }

  task.state = match task.state {
    :runnable(share) => {
      lag = @clock.leave(share)
      :runnable(@clock.join(weight, lag))
    }
    :asleep(nap) => :asleep(Nap { weight, lag: nap.lag_at(now), began: now })
    :vacant(_) => panic("a valid id has a task")
  }

  if is_waiting { @waiting.insert(task.request(slot)) }
}

// Changes the length of a task's turns, starting with a new slice now. It keeps its lag.
pub fn RunQueue.set_slice(edit self, id: TaskId, slice: Slice) fails QueueError {
  claim never allocates
  tested claim fails == not (old self).has(id)
  tested claim every other: TaskId { other == id or @nap(other) == (old self).nap(other) }

  slot = @slot_of(id)
  is_waiting = @is_waiting(slot)
  edit task = @tasks[slot]
  if is_waiting { @waiting.remove(task.rank(slot)) }

  task.slice = slice
  task.remaining = slice
  if is_waiting { @waiting.insert(task.request(slot)) }
}

// Chooses who runs from now on, or returns none if no task is runnable. Call it when a turn is
// over, and after reporting any change to the tasks. It may choose the same task again.
pub fn RunQueue.pick(edit self) -> Turn? {
  claim never allocates
  tested claim every id: TaskId { @nap(id) == (old self).nap(id) }

  if @runner.take() is some(runner) {
    edit task = @tasks[runner.slot]
    if task.remaining == 0 { task.remaining = task.slice }
    @waiting.insert(task.request(runner.slot))
  }

  if @waiting.is_empty() { return none }

  // If nobody is eligible, the choice is among those who will be first.
  runnable = @waiting.summary
  choice = @waiting.first_eligible(max(@clock.reading, runnable.earliest_start))
    else panic("some request has the earliest start")

  @waiting.remove(choice.rank)
  runner = Runner { slot: choice.rank.slot, is_spare: runnable.earliest_start > @clock.reading }
  @runner = runner
  length = @turn_length(runner, choice.overtaken_at, runnable.shortest_slice)
  Turn { task: @id_of(choice.rank.slot), length }
}

// Reports that time has passed. All of it is charged to the running task, even past the end of its
// turn. If no task is running, it's idle time.
pub fn RunQueue.advance(edit self, length: Nanos) fails QueueError {
  claim never allocates
  tested claim every id: TaskId { @nap(id) == (old self).nap(id) }
  tested claim fails == (old @elapsed + length > Int.max_value())
  tested claim if succeeds { @elapsed == old @elapsed + length } else { identical(self, old self) }
  tested claim if succeeds {
    match old @runner {
      some(runner) => @tasks[runner.slot].charged == (old @tasks)[runner.slot].charged + length
      none => @idle == old @idle + length
    }
  }

  @elapsed = @elapsed.checked_add(length) else fail QueueError.time_overflow
  runner = @runner else {
    @idle += length
    if @waiting.is_empty() { @quiet += length }
    return
  }

  edit task = @tasks[runner.slot]
  edit share = task.share()
  @clock.charge(edit share, length, catch_up_for(runner, share, @waiting))
  task.charged += length
  task.remaining = max(task.remaining - length, 0)
}

// The task that was last chosen, unless it has gone to sleep or been removed since.
pub fn RunQueue.running(self) -> TaskId? { @runner.map(runner => @id_of(runner.slot)) }

// The time that a task is owed, rounded down. It's negative for a task that's ahead of its share.
pub fn RunQueue.lag(self, id: TaskId) -> Int fails QueueError {
  floor_nanos(@exact_lag(@slot_of(id)))
}

// All the time that a task has run for.
pub fn RunQueue.charged(self, id: TaskId) -> Nanos fails QueueError { @tasks[@slot_of(id)].charged }

// Whether a task has been added and not removed.
pub fn RunQueue.has(self, id: TaskId) -> Bool { @is_taken(id.slot) and @id_of(id.slot) == id }

pub fn RunQueue.is_asleep(self, id: TaskId) -> Bool fails QueueError {
  @tasks[@slot_of(id)].state is :asleep(_)
}

fn RunQueue.add_slot(edit self) -> u32 {
  if @tasks.size >= max_slots { fail QueueError.too_many_tasks }

  @tasks.push(Task { state: :vacant(none), slice: 1, remaining: 0, charged: 0, generation: 0 })
  @waiting.add_slot()
  u32(@tasks.size - 1)
}

fn RunQueue.is_taken(self, slot: u32) -> Bool {
  slot < @tasks.size and @tasks[slot].state is not :vacant(_)
}

fn RunQueue.is_waiting(self, slot: u32) -> Bool {
  @tasks[slot].state is :runnable(_) and @runner?.slot != slot
}

// A turn ends early when a task with a better claim becomes eligible, or else a long slice would
// hold up the short ones. It isn't cut below the shortest slice that any runnable task asks for,
// since finer turns would cost switches that nobody wants.
fn RunQueue.turn_length(
  self,
  runner: Runner,
  overtaken_at: VirtualTime,
  shortest_slice: Slice,
) -> Nanos {
  task = @tasks[runner.slot]
  if task.remaining <= shortest_slice { return task.remaining }

  uncontested = match catch_up_for(runner, task.share(), @waiting) {
    some(stretch) => @clock.time_to_catch_up(stretch, task.remaining)
    none => @clock.time_until(overtaken_at, task.remaining)
  }

  max(uncontested, shortest_slice)
}

fn RunQueue.exact_lag(self, slot: u32) -> FineTime {
  match @tasks[slot].state {
    :runnable(share) => @clock.lag(share)
    :asleep(nap) => nap.lag_at(@now())
    :vacant(_) => panic("a valid id has a task")
  }
}

fn RunQueue.now(self) -> Instant {
  Instant { elapsed: @elapsed, quiet: @quiet, reading: @clock.reading }
}

fn RunQueue.id_of(self, slot: u32) -> TaskId {
  TaskId { slot, generation: @tasks[slot].generation }
}

fn RunQueue.slot_of(self, id: TaskId) -> u32 {
  if not @has(id) { fail QueueError.unknown_task }
  id.slot
}

fn Task.share(self) -> edit Share {
  :runnable(share) = edit @state else panic("the runner and the waiting tasks are runnable")
  share
}

// The tree finds a waiting task by its rank, so take the task out before changing what this reads.
fn Task.rank(self, slot: u32) -> Rank { Rank { deadline: @share().deadline(@remaining), slot } }

fn Task.request(self, slot: u32) -> Request {
  Request { rank: @rank(slot), start: @share().start(), weight: @share().weight, slice: @slice }
}

fn catch_up_for(runner: Runner, share: Share, waiting: Tree) -> CatchUp? {
  if not runner.is_spare { return none }

  others = waiting.summary
  CatchUp { until: others.earliest_start, heaviest: max(others.heaviest, share.weight) }
}

// The nap that a task is in, for the laws in proved.stet.
internal spec fn RunQueue.nap(self, id: TaskId) -> Nap? {
  task = try @tasks.get(id.slot)
  :asleep(nap) = task.state else return none
  if task.generation == id.generation { nap } else { none }
}
