// A scheduler core that shares one simulated processor by weight, using eligible virtual deadlines.
//
// The caller reports what happens to its tasks, calls `pick` to learn who runs next and for how
// long, and reports the time that really passed with `advance`. All times are in nanoseconds.

pub module

// Every index and sum is proved safe, here and in core/.
must only panic explicitly

import ./core/forest { has_no_repeats }
import ./core/naps { Instant, Nap, NapClock }
import ./core/ranks { can_wait, deadline_rank, ordinal_of, task_in }
import ./core/shares { CatchUp, VirtualClock, is_paced, is_shared }
import ./core/tasks { Task }
import ./core/units { FineTime, floor_nanos, to_fine }
import ./core/waiting { Choice, Waiting }

pub type Nanos = units.Nanos
pub type Slice = units.Slice
pub type Weight = units.Weight

pub const max_weight = units.max_weight
pub const default_weight: Weight = 1024
pub const default_slice: Slice = 3_000_000

const max_slots = 1 << 32

// Refers to a task, and only in the queue that returned it. Slots count up from 0 and are reused,
// so a kernel can index its own table of tasks by them. A removed task's id is never valid again.
pub type TaskId { pub readonly slot: u32, generation: Int }

TaskId is Equal

// A task should run for `length`, unless something happens first.
pub data Turn { task: TaskId, length: Nanos }

pub type QueueError = unknown_task | too_many_tasks | time_overflow

QueueError is Shown {
  fn text(self) -> Text {
    match self {
      :unknown_task => "the task isn't in this run queue"
      :too_many_tasks => "a run queue holds at most 2^32 tasks"
      :time_overflow => "a run queue counts at most 2^63 - 1 nanoseconds"
    }
  }
}

// A turn is spare if every runnable task was in debt when it was chosen.
type Runner { slot: u32, is_spare: Bool }

// No runnable task's slice is shorter than `slice`. If a task that had it has gone, there may be
// none that's as short.
type Shortest { slice: Slice = Int.max_value(), is_exact: Bool = true }

inline fn Shortest.add(edit self, slice: Slice) {
  @is_exact |= slice <= @slice
  @slice = min(@slice, slice)
}

inline fn Shortest.remove(edit self, slice: Slice) { @is_exact &= slice != @slice }

pub type RunQueue {
  tasks: List<Task>,
  first_vacant: u32?,
  // The slots that are linked from there, last first.
  vacancies: ProofOnly<List<u32>> = proof_only([]),
  // Holds every runnable task except the runner.
  waiting: Waiting,
  runner: Runner?,
  shortest: Shortest,
  clock: VirtualClock,
  nap_clock: NapClock,
  pub readonly elapsed: Nanos,
  pub readonly charged_to_removed: Nanos,
  pub readonly idle: Nanos,
}
  // Time charged to tasks plus idle time equals elapsed time exactly.
  claim @tasks.sum(task => task.charged) + @charged_to_removed + @idle == @elapsed
  claim every task in @tasks { not task.is_vacant() or task.charged == 0 }

  // Every runnable task is running or waiting, and no other task is either.
  claim every slot: u32 {
    @waiting.holds(slot) == (task_in(@tasks, slot).is_runnable() and @runner?.slot != slot)
  }
  claim if @runner is some(runner) { task_in(@tasks, runner.slot).is_runnable() }

  // All that's kept to save time is up to date.
  claim @waiting.is_sound(@tasks), @waiting.reading() == @clock.reading
  claim every slot: u32 {
    task = task_in(@tasks, slot)
    if @waiting.holds(slot) { task.due() == task.virtual_deadline() and task.remaining > 0 }
  }
  claim @clock.total_weight == @tasks.sum(task => runnable_weight(task))
  claim every task in @tasks {
    task.is_sound_at(Instant { elapsed: @elapsed, reading: @clock.reading, naps: @nap_clock })
  }

  // All vacant slots are linked together, each once, and no others are.
  claim every slot: u32 {
    if slot < @tasks.size and @tasks[slot].is_vacant() { @vacancies.has(slot) }
  }
  claim @first_vacant == @vacancies.last(), has_no_repeats(@vacancies)
  claim every at, slot in @vacancies {
    slot < @tasks.size
      and @tasks[slot].is_vacant()
      and @tasks[slot].next_vacant() == @vacancies.get(at - 1)
  }

  claim @tasks.size <= max_slots, @clock.reading <= to_fine(@elapsed)
  claim @nap_clock.reading == @clock.reading, @nap_clock.quiet <= @elapsed

  // A call that's refused changes nothing.
  claim every pub method except [pick] {
    if fails { identical(self, old self) }
  }

  // No clock ever goes back.
  claim every pub method { (old self).now().is_no_later_than(@now()) }

  // Time passes only when the caller says so, and nothing else changes the lag of a task that
  // stays.
  claim every pub method except [advance] {
    @now() == (old self).now() and @idle == old @idle and every slot: u32 {
      if (old self).is_taken(slot) and @is_taken(slot) {
        @owed(slot) == (old self).owed(slot) and @tasks[slot].charged == (old @tasks)[slot].charged
      }
    }
  }

  // An id is valid until its task is removed.
  claim every pub method except [remove] {
    every id: TaskId {
      if (old self).has(id) { @has(id) }
    }
  }

  // After that, it's never valid again.
  claim every pub method {
    every id: TaskId {
      if (old self).has_removed(id) { @has_removed(id) and not @has(id) }
    }
  }

  // A task keeps the weight and the slice that it was last given.
  claim every pub method except [set_weight] {
    every slot: u32 {
      if (old self).is_taken(slot) { @tasks[slot].weight == (old @tasks)[slot].weight }
    }
  }

  claim every pub method except [set_slice] {
    every slot: u32 {
      if (old self).is_taken(slot) { @tasks[slot].slice == (old @tasks)[slot].slice }
    }
  }

  // The task that was chosen runs until the next choice, or until it stops being runnable.
  claim every pub method except [pick] {
    @runner == if old @runner is some(runner) and @is_runnable(runner.slot) { runner } else { none }
  }

pub fn RunQueue.new() -> RunQueue {
  RunQueue {
    tasks: [],
    first_vacant: none,
    waiting: Waiting.new(),
    runner: none,
    shortest: Shortest {},
    clock: VirtualClock.new(),
    nap_clock: NapClock.new(),
    elapsed: 0,
    charged_to_removed: 0,
    idle: 0,
  }
}

// Adds a runnable task that neither owes time nor is owed any. Its weight sets its share of the
// processor. A shorter slice gets it the same share in shorter, prompter turns.
pub fn RunQueue.add(
  edit self,
  weight: Weight = default_weight,
  slice: Slice = default_slice,
) -> TaskId fails QueueError {
  claim terminates
  claim fails == (old @tasks.size >= 1 << 32 and (old self).is_full())
  claim @tasks.size == old @tasks.size or (old self).is_full()
  claim if succeeds {
    @has(result) and not (old self).has(result) and @owed(result.slot) == 0
  }

  claim if succeeds {
    task = @tasks[result.slot]
    task.is_runnable() and task.weight == weight and task.slice == slice and task.charged == 0
  }

  claim every id: TaskId { @nap(id) == (old self).nap(id) }

  slot = @first_vacant else { @add_slot() }
  spec before = @tasks
  edit task = @tasks[slot]
  prove task.is_vacant()
  proof weight_is_within_total(before, slot)
  @first_vacant = task.next_vacant()
  @vacancies = proof_only(@vacancies[..max(@vacancies.size - 1, 0)])
  task.slice = slice
  task.set_share(@clock.join(weight, 0))
  @shortest.add(slice)
  task.request(slice)
  prove task.owed_at((old self).now()) == 0
  proof {
    @waiting.stays_sound(before, @tasks)
    @tasks[slot].start_tells_debt((old self).now())
  }

  @waiting.insert(@tasks, slot)
  @id_of(slot)
}

// Removes a task, awake or asleep, and returns all the time that it ran for.
pub fn RunQueue.remove(edit self, id: TaskId) -> Nanos fails QueueError {
  claim terminates
  claim never allocates
  claim fails == not (old self).has(id)
  claim every other: TaskId { other == id or @nap(other) == (old self).nap(other) }
  claim every other: TaskId { other == id or @has(other) == (old self).has(other) }
  claim if succeeds {
    result == (old self).charged(id) and not @has(id) and @has_removed(id)
  }

  @sleep(id)

  spec before = @tasks
  edit task = @tasks[id.slot]
  charged = task.charged
  @charged_to_removed += charged
  task.vacate(@first_vacant)
  @first_vacant = id.slot
  @vacancies = proof_only(@vacancies + [id.slot])
  proof @waiting.stays_sound(before, @tasks)
  charged
}

// Reports that a task has stopped wanting the processor. Does nothing if it's asleep already.
pub fn RunQueue.sleep(edit self, id: TaskId) fails QueueError {
  claim terminates
  claim never allocates
  claim fails == not (old self).has(id)
  claim every other: TaskId { other == id or @nap(other) == (old self).nap(other) }
  claim if succeeds and (old self).nap(id) is none {
    lag = (old self).owed(id.slot)
    @nap(id) is some(nap) and lag.abs() <= 1 << 104 and nap == Nap.new(nap.weight, lag, @nap_clock)
  }

  slot = @slot_of(id)
  if @tasks[slot].is_asleep() { return }

  spec now = @now()
  proof @task_is_in_range(slot)
  if @runner?.slot == slot { @runner = none } else { @waiting.remove(@tasks, slot) }

  edit task = @tasks[slot]
  @shortest.remove(task.slice)
  task.sleep(Nap.new(task.weight, @clock.leave(task.share()), @nap_clock))
  prove @tasks[slot].owed_at(now) == (old @tasks)[slot].owed_at(now)
  proof @waiting.stays_sound(old @tasks, @tasks)
}

// Makes a task runnable, with a new slice and the lag that it has left. Does nothing if it's awake.
pub simd fn RunQueue.wake(edit self, id: TaskId) fails QueueError {
  claim terminates
  claim never allocates
  claim fails == not (old self).has(id)
  claim if succeeds { @is_runnable(id.slot) }
  claim every other: TaskId { other == id or @nap(other) == (old self).nap(other) }
  claim if (old self).nap(id) is some(nap) {
    @has(id) and @owed(id.slot) == nap.owed_at(@nap_clock)
  }

  slot = @slot_of(id)
  spec now = @now()
  edit task = @tasks[slot]
  if not task.is_asleep() { return }

  slice = task.slice
  task.set_share(@clock.join(task.weight, task.nap().lag_at(@nap_clock)))
  @shortest.add(slice)
  task.request(slice)
  prove @tasks[slot].owed_at(now) == (old @tasks)[slot].owed_at(now)
  proof @waiting.stays_sound(old @tasks, @tasks)

  @waiting.insert(@tasks, slot)
}

// Changes a task's share from now on. It keeps its lag, and what's left of its slice.
pub fn RunQueue.set_weight(edit self, id: TaskId, weight: Weight) fails QueueError {
  claim terminates
  claim never allocates
  claim fails == not (old self).has(id)
  claim if succeeds {
    @tasks[id.slot].weight == weight and @is_runnable(id.slot) == (old self).is_runnable(id.slot)
  }

  claim every slot: u32 {
    slot == id.slot or task_in(@tasks, slot).weight == task_in(old @tasks, slot).weight
  }

  claim every other: TaskId { other == id or @nap(other) == (old self).nap(other) }
  claim if (old self).nap(id) is some(nap) {
    lag = nap.owed_at(@nap_clock)
    lag.abs() <= 1 << 104 and @nap(id) == Nap.new(weight, lag, @nap_clock)
  }

  slot = @slot_of(id)
  spec now = @now()
  proof @task_is_in_range(slot)
  is_waiting = @is_waiting(slot)
  if is_waiting { @waiting.remove(@tasks, slot) }

  edit task = @tasks[slot]
  if task.is_asleep() {
    task.sleep(Nap.new(weight, task.nap().lag_at(@nap_clock), @nap_clock))
  } else {
    lag = @clock.leave(task.share())
    task.set_share(@clock.join(weight, lag))
    if is_waiting { task.request(task.remaining) }
  }

  prove @tasks[slot].owed_at(now) == (old @tasks)[slot].owed_at(now)
  proof @waiting.stays_sound(old @tasks, @tasks)
  if is_waiting {
    proof @tasks[slot].start_tells_debt(now)
    @waiting.insert(@tasks, slot)
  }
}

// Changes the length of a task's turns, starting with a new slice now. It keeps its lag.
pub fn RunQueue.set_slice(edit self, id: TaskId, slice: Slice) fails QueueError {
  claim terminates
  claim never allocates
  claim fails == not (old self).has(id)
  claim if succeeds { @tasks[id.slot].slice == slice }
  claim every slot: u32 {
    slot == id.slot or task_in(@tasks, slot).slice == task_in(old @tasks, slot).slice
  }

  claim every other: TaskId { @nap(other) == (old self).nap(other) }

  slot = @slot_of(id)
  spec now = @now()
  is_waiting = @is_waiting(slot)
  if is_waiting { @waiting.remove(@tasks, slot) }

  edit task = @tasks[slot]
  before = replace(edit task.slice, slice)
  if not task.is_asleep() {
    @shortest.remove(before)
    @shortest.add(slice)
    task.request(slice)
  }

  prove @tasks[slot].owed_at(now) == (old @tasks)[slot].owed_at(now)
  proof @waiting.stays_sound(old @tasks, @tasks)
  if is_waiting {
    proof @tasks[slot].start_tells_debt(now)
    @waiting.insert(@tasks, slot)
  }
}

// Chooses who runs from now on, or returns none if no task is runnable. Call it when a turn is
// over, and after reporting any change to the tasks. It may choose the same task again.
pub simd fn RunQueue.pick(edit self) -> Turn? {
  claim terminates
  claim never allocates
  claim every id: TaskId { @nap(id) == (old self).nap(id) }
  claim every slot: u32 { @is_runnable(slot) == (old self).is_runnable(slot) }

  // Somebody runs if anybody can, and it's never a sleeper. A turn isn't empty, or longer than a
  // slice.
  claim result?.task == @running()
  claim match result {
    some(turn) => @is_runnable(turn.task.slot) and 0 < turn.length <= @tasks[turn.task.slot].slice
    none => every slot: u32 { not @is_runnable(slot) }
  }

  claim if @runner is some(runner) { runner.is_spare == (@owed(runner.slot) < 0) }
  claim if result is some(turn) {
    every other: u32 {
      if @is_runnable(other) { @may_precede(turn.task.slot, other) }
    }
  }

  if @runner is some(runner) { @stop_running(runner.slot) }
  if not @shortest.is_exact {
    @shortest = Shortest { slice: @waiting.shortest_slice(@tasks, @shortest.slice) }
  }

  spec before = self
  choice = try @waiting.choose(@tasks)
  @runner = Runner { slot: choice.slot, is_spare: choice.is_spare }
  prove every other: u32 {
    if @is_runnable(other) { @may_precede(choice.slot, other) }
  } by {
    prove before.waiting.holds(other)
    @tasks[choice.slot].start_tells_debt(@now())
    @tasks[other].start_tells_debt(@now())
  }

  Turn { task: @id_of(choice.slot), length: @turn_length(choice) }
}

// Reports that time has passed. All of it is charged to the running task, even past the end of its
// turn. If no task is running, it's idle time.
pub fn RunQueue.advance(edit self, length: Nanos) fails QueueError {
  claim terminates
  claim never allocates
  claim every id: TaskId { @nap(id) == (old self).nap(id) }
  claim fails == (old @elapsed + length > Int.max_value())
  claim @runner == old @runner
  claim if succeeds { @elapsed == old @elapsed + length } else { identical(self, old self) }
  claim if succeeds {
    @idle == old @idle + (if @runner is none { length } else { 0 }) and every slot: u32 {
      task_in(@tasks, slot).charged == task_in(old @tasks, slot).charged + @time_run(slot, length)
    }
  }

  // Runnable tasks earn in proportion to their weights, and the runner pays for all of its time.
  claim if succeeds {
    every slot: u32 {
      earned = (@clock.reading - old @clock.reading) * task_in(@tasks, slot).weight
      if @is_runnable(slot) {
        @owed(slot) == (old self).owed(slot) + earned - to_fine(@time_run(slot, length))
      }
    }
  }

  // Together they earn from half of that time to all of it, rounded up, unless the turn is spare.
  claim if succeeds {
    step = @clock.reading - old @clock.reading
    match @runner {
      some(runner) => runner.is_spare or is_shared(step, @clock.total_weight, to_fine(length))
      none => step == 0
    }
  }

  // A sleeper's debt or credit fades by no more than the time that passes.
  claim every slot: u32 {
    @is_runnable(slot)
      or (@owed(slot) - (old self).owed(slot)).abs() <= to_fine(@elapsed - old @elapsed)
  } by {
    task_in(@tasks, slot).lag_follows_the_clocks((old self).now(), @now())
  }

  // No runnable task earns more than the time that passes, apart from the clock's rounding, which
  // is less than a millionth of a nanosecond.
  claim every slot: u32 {
    @is_runnable(slot) == (old self).is_runnable(slot)
      and if @is_runnable(slot) {
        @owed(slot)
          <= (old self).owed(slot) + to_fine(@elapsed - old @elapsed) + min(length, 1) * max_weight
      } else {
        true
      }
  }

  elapsed = @elapsed.checked_add(length) else fail QueueError.time_overflow
  spec before = @now()
  if @runner is some(runner) {
    proof @task_is_in_range(runner.slot)
    if runner.is_spare {
      stretch = @stretch_for(runner.slot)
      @clock.catch_up(length, stretch)
    } else {
      @clock.pass(length)
    }

    spec step = @clock.reading - before.reading
    prove every slot: u32 {
      if (old self).is_runnable(slot) {
        step * @tasks[slot].weight <= to_fine(length) + min(length, 1) * max_weight
      }
    } by {
      weight_is_within_total(@tasks, slot)
      prove is_paced(step, @tasks[slot].weight, to_fine(length))
    }

    @tasks[runner.slot].run_for(length)
    proof @waiting.stays_sound(old @tasks, @tasks)
    @waiting.set_clock(@tasks, @clock.reading)
    @nap_clock.follow(@clock.reading, length)
  } else {
    @idle += length
    if @waiting.is_empty() { @nap_clock.pass_quietly(length) }
  }

  @elapsed = elapsed
  spec now = Instant { elapsed, reading: @clock.reading, naps: @nap_clock }
  prove every task in old @tasks {
    task.is_sound_at(now)
      and (not task.is_runnable()
        or task.owed_at(now) == task.owed_at(before) + (now.reading - before.reading) * task.weight)
  } by {
    task.lag_follows_the_clocks(before, now)
  }
}

// The task that was last chosen, unless it has gone to sleep or been removed since.
pub fn RunQueue.running(self) -> TaskId? { @runner.map(runner => @id_of(runner.slot)) }

// The time that a task is owed, rounded down. It's negative for a task that's ahead of its share.
pub fn RunQueue.lag(self, id: TaskId) -> Int fails QueueError {
  claim fails == not @has(id)
  claim if succeeds { result == @rounded_lag(id) }

  floor_nanos(@exact_lag(@slot_of(id)))
}

// All the time that a task has run for.
pub fn RunQueue.charged(self, id: TaskId) -> Nanos fails QueueError { @tasks[@slot_of(id)].charged }

// Whether a task has been added and not removed.
pub fn RunQueue.has(self, id: TaskId) -> Bool { @is_taken(id.slot) and @id_of(id.slot) == id }

pub fn RunQueue.is_asleep(self, id: TaskId) -> Bool fails QueueError {
  @tasks[@slot_of(id)].is_asleep()
}

fn RunQueue.add_slot(edit self) -> u32 {
  proved require @first_vacant is none

  if @tasks.size >= max_slots { fail QueueError.too_many_tasks }

  slot = u32(@tasks.size)
  @tasks.push(Task.new())
  @first_vacant = slot
  @vacancies = proof_only([slot])
  proof @waiting.stays_sound(old @tasks, @tasks)
  @waiting.reserve(@tasks, @tasks.size)
  slot
}

inline fn RunQueue.stop_running(edit self, slot: u32) {
  proved require @runner?.slot == slot
  claim identical(self, RunQueue { ..old self, tasks: @tasks, waiting: @waiting, runner: none })
  claim identical(@tasks, (old @tasks).with_item_at(slot, @tasks[slot]))
  claim @tasks[slot].has_same_account((old @tasks)[slot])

  @runner = none
  @tasks[slot].renew_request()
  prove @tasks[slot].owed_at((old self).now()) == (old self).owed(slot)
  proof @waiting.stays_sound(old @tasks, @tasks)

  @waiting.insert(@tasks, slot)
}

fn RunQueue.is_taken(self, slot: u32) -> Bool {
  slot < @tasks.size and not @tasks[slot].is_vacant()
}

fn RunQueue.is_waiting(self, slot: u32) -> Bool {
  proved require slot < @tasks.size

  @tasks[slot].is_runnable() and @runner?.slot != slot
}

// A turn ends early when a task with a better claim becomes eligible, or else a long slice would
// hold up the short ones. It isn't cut below the shortest slice that any runnable task asks for,
// since finer turns would cost switches that nobody wants.
inline fn RunQueue.turn_length(self, choice: Choice) -> Nanos {
  proved require @has_no_rival_yet(choice.slot, choice.is_spare) and choice.unrivaled_for > 0
  claim min(1, @tasks[choice.slot].remaining) <= result <= @tasks[choice.slot].remaining

  remaining = @tasks[choice.slot].remaining
  least = min(@shortest.slice, remaining)
  length = max(@clock.time_to_move(choice.unrivaled_for, remaining), least)
  if (choice.is_exact | (length == remaining)) and not choice.is_spare { return length }

  max(@unrivaled_time(choice.slot, choice.is_spare), least)
}

fn RunQueue.unrivaled_time(self, slot: u32, is_spare: Bool) -> Nanos {
  proved require @has_no_rival_yet(slot, is_spare)

  remaining = @tasks[slot].remaining
  if is_spare {
    return @clock.time_to_catch_up(@stretch_for(slot), remaining)
  }

  @clock.time_until(@waiting.overtaken_at(@tasks, deadline_rank(@tasks, slot)), remaining)
}

fn RunQueue.stretch_for(self, runner: u32) -> CatchUp {
  proved require runner < @tasks.size
  claim every slot: u32 {
    if @waiting.holds(slot) or slot == runner { task_in(@tasks, slot).weight <= result.heaviest }
  }

  CatchUp {
    until: @waiting.earliest_start(@tasks),
    heaviest: max(@waiting.heaviest(@tasks), @tasks[runner].weight),
  }
}

fn RunQueue.exact_lag(self, slot: u32) -> FineTime {
  proved require @is_taken(slot)
  claim result == @owed(slot)

  task = @tasks[slot]
  if task.is_asleep() { task.nap().lag_at(@nap_clock) } else { @clock.lag(task.share()) }
}

fn RunQueue.id_of(self, slot: u32) -> TaskId {
  require slot < @tasks.size

  TaskId { slot, generation: @tasks[slot].generation }
}

fn RunQueue.slot_of(self, id: TaskId) -> u32 {
  if not @has(id) { fail QueueError.unknown_task }
  id.slot
}

// The rest are for claims, here and in proved.stet.
spec fn RunQueue.now(self) -> Instant {
  Instant { elapsed: @elapsed, reading: @clock.reading, naps: @nap_clock }
}

internal spec fn RunQueue.is_runnable(self, slot: u32) -> Bool {
  task_in(@tasks, slot).is_runnable()
}

internal spec fn RunQueue.owed(self, slot: u32) -> Int { task_in(@tasks, slot).owed_at(@now()) }

// No slot is vacant.
spec fn RunQueue.is_full(self) -> Bool {
  every slot: u32 { slot >= @tasks.size or @is_taken(slot) }
}

// The id's slot has moved on to a later generation.
spec fn RunQueue.has_removed(self, id: TaskId) -> Bool {
  id.slot < @tasks.size and id.generation < @tasks[id.slot].generation
}

// How much of an advance a task runs for.
spec fn RunQueue.time_run(self, slot: u32, length: Int) -> Int {
  if @runner?.slot == slot { length } else { 0 }
}

// What `lag` returns.
internal spec fn RunQueue.rounded_lag(self, id: TaskId) -> Int {
  @owed(id.slot) >> units.fraction_bits
}

// A debtor never goes ahead of a task that isn't in debt, and otherwise the earlier deadline goes
// first. If both are in debt, it's the one that will have paid first.
internal spec fn RunQueue.may_precede(self, first: u32, second: u32) -> Bool {
  (one, other) = (task_in(@tasks, first), task_in(@tasks, second))
  is_more_urgent =
    ordinal_of(one.virtual_deadline(), first) <= ordinal_of(other.virtual_deadline(), second)
  if @owed(second) >= 0 { return @owed(first) >= 0 and is_more_urgent }

  @owed(first) >= 0
    or one.start() < other.start()
    or (one.start() == other.start() and is_more_urgent)
}

// No task that could end this one's turn is eligible.
spec fn RunQueue.has_no_rival_yet(self, chosen: u32, is_spare: Bool) -> Bool {
  can_wait(@tasks, chosen)
    and if is_spare {
      @waiting.has_only_debtors(@tasks)
    } else {
      @waiting.is_first(@tasks, chosen, @clock.reading)
    }
}

spec fn runnable_weight(task: Task) -> Int {
  if task.is_runnable() { task.weight } else { 0 }
}

proof fn weight_is_within_total(tasks: [Task], slot: u32) {
  spec others = tasks.sum(task => runnable_weight(task)) - runnable_weight(tasks[slot])

  require slot < tasks.size

  claim 0 <= others <= max_weight * (tasks.size - 1)
}

proof fn RunQueue.task_is_in_range(self, slot: u32) {
  spec task = @tasks[slot]

  require slot < @tasks.size

  claim task.is_sound_at(@now()), task.charged <= @elapsed, @owed(slot).abs() <= 1 << 104
  claim 0 <= @clock.total_weight - runnable_weight(task) <= max_weight * (max_slots - 1)
  claim if task.is_runnable() { -(1 << 105) < task.start() < 1 << 105 }
}

// The nap that a task is in.
internal spec fn RunQueue.nap(self, id: TaskId) -> Nap? {
  task = try @tasks.get(id.slot)
  if task.is_asleep() and task.generation == id.generation { task.nap() } else { none }
}
