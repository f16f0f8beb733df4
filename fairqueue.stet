// A scheduler core that shares one simulated processor by weight, using eligible virtual deadlines.
//
// The caller reports what happens to its tasks, calls `pick` to learn who runs next and for how
// long, and reports the time that really passed with `advance`. All times are in nanoseconds.

pub module

import ./core/naps { Instant, Nap }
import ./core/ranks { deadline_rank }
import ./core/shares { CatchUp, Share, VirtualClock }
import ./core/tasks { Task }
import ./core/units { FineTime, floor_nanos }
import ./core/waiting { Choice, Waiting }

pub type Nanos = units.Nanos
pub type Slice = units.Slice
pub type Weight = units.Weight

pub const max_weight = units.max_weight
pub const default_weight: Weight = 1024
pub const default_slice: Slice = 3_000_000

const max_slots = 1 << 32

// Refers to a task, and only in the queue that returned it. Slots count up from 0 and are reused,
// so a kernel can index its own table of tasks by them. A removed task's id is never valid again.
pub type TaskId { pub readonly slot: u32, generation: Int }

TaskId is Equal

// A task should run for `length`, unless something happens first.
pub data Turn { task: TaskId, length: Nanos }

pub type QueueError = unknown_task | too_many_tasks | time_overflow

QueueError is Shown {
  fn text(self) -> Text {
    match self {
      :unknown_task => "the task isn't in this run queue"
      :too_many_tasks => "a run queue holds at most 2^32 tasks"
      :time_overflow => "a run queue counts at most 2^63 - 1 nanoseconds"
    }
  }
}

type Runner {
  slot: u32,
  share: Share,
  // The part of the current slice that hasn't been used.
  remaining: Nanos,
  // A turn is spare if every runnable task was in debt when it was chosen.
  is_spare: Bool,
}

// No runnable task's slice is shorter than `slice`. If a task that had it has gone, there may be
// none that's as short.
type Shortest { slice: Slice = Int.max_value(), is_exact: Bool = true }

inline fn Shortest.add(edit self, slice: Slice) {
  @is_exact |= slice <= @slice
  @slice = min(@slice, slice)
}

inline fn Shortest.remove(edit self, slice: Slice) { @is_exact &= slice != @slice }

pub type RunQueue {
  tasks: List<Task>,
  first_vacant: u32?,
  // Holds every runnable task except the runner.
  waiting: Waiting,
  runner: Runner?,
  shortest: Shortest,
  clock: VirtualClock,
  pub readonly elapsed: Nanos,
  pub readonly charged_to_removed: Nanos,
  pub readonly idle: Nanos,
  // The part of the idle time in which no task was runnable.
  quiet: Nanos,
}
  // Time charged to tasks plus idle time equals elapsed time exactly.
  tested claim @tasks.sum(task => task.charged) + @charged_to_removed + @idle == @elapsed
  tested claim every task in @tasks { task.state is not :vacant or task.charged == 0 }

  tested claim if @runner is some(runner) {
    runner.slot < @tasks.size and @tasks[runner.slot].state is :running
  }

  // Time passes only when the caller says so, and nothing else changes the lag of a task that
  // stays.
  claim every pub method except [advance] {
    @elapsed == old @elapsed and @idle == old @idle and every slot: u32 {
      if (old self).is_taken(slot) and @is_taken(slot) {
        @exact_lag(slot) == (old self).exact_lag(slot)
          and @tasks[slot].charged == (old @tasks)[slot].charged
      }
    }
  }

pub fn RunQueue.new() -> RunQueue {
  RunQueue {
    tasks: [],
    first_vacant: none,
    waiting: Waiting.new(),
    runner: none,
    shortest: Shortest {},
    clock: VirtualClock.new(),
    elapsed: 0,
    charged_to_removed: 0,
    idle: 0,
    quiet: 0,
  }
}

// Adds a runnable task that neither owes time nor is owed any. Its weight sets its share of the
// processor. A shorter slice gets it the same share in shorter, prompter turns.
pub fn RunQueue.add(
  edit self,
  weight: Weight = default_weight,
  slice: Slice = default_slice,
) -> TaskId fails QueueError {
  tested claim every id: TaskId { @nap(id) == (old self).nap(id) }

  slot = @first_vacant else { @add_slot() }
  edit task = @tasks[slot]
  if task.state is not :vacant { panic("only vacant slots are linked together") }

  @first_vacant = task.next_vacant()
  task.slice = slice
  @shortest.add(slice)
  share = @clock.join(weight, 0)
  @enqueue(slot, share, slice)
  @id_of(slot)
}

// Removes a task, awake or asleep, and returns all the time that it ran for.
pub fn RunQueue.remove(edit self, id: TaskId) -> Nanos fails QueueError {
  claim never allocates
  tested claim fails == not (old self).has(id)
  tested claim every other: TaskId { other == id or @nap(other) == (old self).nap(other) }
  tested claim if succeeds { result == (old self).charged(id) and not @has(id) }

  @sleep(id)

  edit task = @tasks[id.slot]
  charged = task.charged
  @charged_to_removed += charged
  task.vacate(@first_vacant)
  @first_vacant = id.slot
  charged
}

// Reports that a task has stopped wanting the processor. Does nothing if it's asleep already.
pub fn RunQueue.sleep(edit self, id: TaskId) fails QueueError {
  claim never allocates
  tested claim fails == not (old self).has(id)
  tested claim every other: TaskId { other == id or @nap(other) == (old self).nap(other) }
  tested claim if succeeds and (old self).nap(id) is none {
    @nap(id) is some(nap) and nap == Nap.new(nap.weight, (old self).exact_lag(id.slot), @now())
  }

  slot = @slot_of(id)
  if @tasks[slot].is_asleep() { return }

  share = if @runner is some(runner) and runner.slot == slot {
    @runner = none
    runner.share
  } else {
    @dequeue(slot)
  }

  @shortest.remove(@tasks[slot].slice)
  lag = @clock.leave(share)
  @tasks[slot].sleep(Nap.new(share.weight, lag, @now()))
}

// Makes a task runnable, with a new slice and the lag that it has left. Does nothing if it's awake.
pub simd fn RunQueue.wake(edit self, id: TaskId) fails QueueError {
  claim never allocates
  tested claim fails == not (old self).has(id)
  tested claim every other: TaskId { other == id or @nap(other) == (old self).nap(other) }

  slot = @slot_of(id)
  task = @tasks[slot]
  if not task.is_asleep() { return }

  slice = task.slice
  @shortest.add(slice)
  share = @clock.join(task.weight, task.nap().lag_at(@now()))
  @enqueue(slot, share, slice)
}

// Changes a task's share from now on. It keeps its lag, and what's left of its slice.
pub fn RunQueue.set_weight(edit self, id: TaskId, weight: Weight) fails QueueError {
  claim never allocates
  tested claim fails == not (old self).has(id)
  tested claim every other: TaskId { other == id or @nap(other) == (old self).nap(other) }

  slot = @slot_of(id)
  if @tasks[slot].is_asleep() {
    now = @now()
    edit task = @tasks[slot]
    task.sleep(Nap.new(weight, task.nap().lag_at(now), now))
  } else if edit @runner is some(runner) and runner.slot == slot {
    lag = @clock.leave(runner.share)
    runner.share = @clock.join(weight, lag)
  } else {
    remaining = @tasks[slot].remaining()
    before = @dequeue(slot)
    lag = @clock.leave(before)
    share = @clock.join(weight, lag)
    @enqueue(slot, share, remaining)
  }
}

// Changes the length of a task's turns, starting with a new slice now. It keeps its lag.
pub fn RunQueue.set_slice(edit self, id: TaskId, slice: Slice) fails QueueError {
  claim never allocates
  tested claim fails == not (old self).has(id)
  tested claim every other: TaskId { other == id or @nap(other) == (old self).nap(other) }

  slot = @slot_of(id)
  if not @tasks[slot].is_asleep() {
    @shortest.remove(@tasks[slot].slice)
    @shortest.add(slice)
  }

  if @tasks[slot].state is :waiting {
    share = @dequeue(slot)
    @tasks[slot].slice = slice
    @enqueue(slot, share, slice)
    return
  }

  @tasks[slot].slice = slice
  if edit @runner is some(runner) and runner.slot == slot { runner.remaining = slice }
}

// Chooses who runs from now on, or returns none if no task is runnable. Call it when a turn is
// over, and after reporting any change to the tasks. It may choose the same task again.
pub simd fn RunQueue.pick(edit self) -> Turn? {
  claim never allocates
  tested claim every id: TaskId { @nap(id) == (old self).nap(id) }

  if @runner.take() is some(runner) {
    length = if runner.remaining == 0 { @tasks[runner.slot].slice } else { runner.remaining }
    @enqueue(runner.slot, runner.share, length)
  }

  if not @shortest.is_exact {
    @shortest = Shortest { slice: @waiting.shortest_slice(@tasks, @shortest.slice) }
  }

  choice = try @waiting.choose(@tasks, @clock.reading)
  task = @tasks[choice.slot]
  if task.state is not :waiting { panic("only a waiting task is chosen") }

  runner = Runner {
    slot: choice.slot,
    share: task.share(),
    remaining: task.remaining(),
    is_spare: choice.is_spare,
  }

  length = @turn_length(runner, choice)
  @tasks[choice.slot].run()
  @runner = runner
  Turn { task: @id_of(choice.slot), length }
}

// Reports that time has passed. All of it is charged to the running task, even past the end of its
// turn. If no task is running, it's idle time.
pub fn RunQueue.advance(edit self, length: Nanos) fails QueueError {
  claim never allocates
  tested claim every id: TaskId { @nap(id) == (old self).nap(id) }
  tested claim fails == (old @elapsed + length > Int.max_value())
  tested claim if succeeds { @elapsed == old @elapsed + length } else { identical(self, old self) }
  tested claim if succeeds {
    match old @runner {
      some(runner) => @tasks[runner.slot].charged == (old @tasks)[runner.slot].charged + length
      none => @idle == old @idle + length
    }
  }

  @elapsed = @elapsed.checked_add(length) else fail QueueError.time_overflow
  edit runner = @runner else {
    @idle += length
    if @waiting.is_empty() { @quiet += length }
    return
  }

  catch_up = if runner.is_spare {
    catch_up_for(runner.share.weight, @waiting, @tasks, @clock)
  } else {
    none
  }

  @clock.charge(edit runner.share, length, catch_up)
  runner.remaining = max(runner.remaining - length, 0)
  @tasks[runner.slot].charged += length
}

// The task that was last chosen, unless it has gone to sleep or been removed since.
pub fn RunQueue.running(self) -> TaskId? { @runner.map(runner => @id_of(runner.slot)) }

// The time that a task is owed, rounded down. It's negative for a task that's ahead of its share.
pub fn RunQueue.lag(self, id: TaskId) -> Int fails QueueError {
  floor_nanos(@exact_lag(@slot_of(id)))
}

// All the time that a task has run for.
pub fn RunQueue.charged(self, id: TaskId) -> Nanos fails QueueError { @tasks[@slot_of(id)].charged }

// Whether a task has been added and not removed.
pub fn RunQueue.has(self, id: TaskId) -> Bool { @is_taken(id.slot) and @id_of(id.slot) == id }

pub fn RunQueue.is_asleep(self, id: TaskId) -> Bool fails QueueError {
  @tasks[@slot_of(id)].is_asleep()
}

fn RunQueue.add_slot(edit self) -> u32 {
  if @tasks.size >= max_slots { fail QueueError.too_many_tasks }

  @tasks.push(Task.new())
  @waiting.reserve(@tasks.size)
  u32(@tasks.size - 1)
}

fn RunQueue.is_taken(self, slot: u32) -> Bool {
  slot < @tasks.size and @tasks[slot].state is not :vacant
}

inline fn RunQueue.enqueue(edit self, slot: u32, share: Share, length: Nanos) {
  @tasks[slot].wait(share, length)
  @waiting.insert(@tasks, slot, @clock.reading)
}

fn RunQueue.dequeue(edit self, slot: u32) -> Share {
  @waiting.remove(@tasks, slot)
  @tasks[slot].share()
}

// A turn ends early when a task with a better claim becomes eligible, or else a long slice would
// hold up the short ones. It isn't cut below the shortest slice that any runnable task asks for,
// since finer turns would cost switches that nobody wants.
inline fn RunQueue.turn_length(self, runner: Runner, choice: Choice) -> Nanos {
  least = min(@shortest.slice, runner.remaining)
  length = max(@clock.time_to_move(choice.unrivaled_for, runner.remaining), least)
  is_settled = (choice.is_exact | (length == runner.remaining)) & (not choice.is_spare)
  if is_settled { length } else { max(@unrivaled_time(runner), least) }
}

fn RunQueue.unrivaled_time(self, runner: Runner) -> Nanos {
  if runner.is_spare {
    stretch = catch_up_for(runner.share.weight, @waiting, @tasks, @clock)
    return @clock.time_to_catch_up(stretch, runner.remaining)
  }

  overtaken_at = @waiting.overtaken_at(@tasks, deadline_rank(@tasks, runner.slot))
  @clock.time_until(overtaken_at, runner.remaining)
}

fn RunQueue.exact_lag(self, slot: u32) -> FineTime {
  task = @tasks[slot]
  match task.state {
    :waiting => @clock.lag(task.share())
    :running => @clock.lag(@runner?.share else panic("a running task is the runner"))
    :asleep_in_debt | :asleep_in_credit => task.nap().lag_at(@now())
    :vacant => panic("a valid id has a task")
  }
}

fn RunQueue.now(self) -> Instant {
  Instant { elapsed: @elapsed, quiet: @quiet, reading: @clock.reading }
}

fn RunQueue.id_of(self, slot: u32) -> TaskId {
  TaskId { slot, generation: @tasks[slot].generation }
}

fn RunQueue.slot_of(self, id: TaskId) -> u32 {
  if not @has(id) { fail QueueError.unknown_task }
  id.slot
}

fn catch_up_for(weight: Weight, waiting: Waiting, tasks: [Task], clock: VirtualClock) -> CatchUp {
  CatchUp {
    until: waiting.earliest_start(tasks, clock.reading),
    heaviest: max(waiting.heaviest(tasks), weight),
  }
}

// The nap that a task is in, for the laws in proved.stet.
internal spec fn RunQueue.nap(self, id: TaskId) -> Nap? {
  task = try @tasks.get(id.slot)
  if task.is_asleep() and task.generation == id.generation { task.nap() } else { none }
}
