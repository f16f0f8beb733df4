// Tasks that compete for a processor, with the clocks that their lags are measured by.
//
// A queue has one contest among its groups and lone tasks, and one among each group's members.
// The members' processor is idle whenever their group isn't running. Their contest only hears of
// that time when it's next needed, so that `advance` doesn't have to visit every group.
//
// The tasks themselves are in the queue's table, which each call is given.

part handoffs, proofs/contest

import ./backlog { Backlog }
import ./naps { Instant, Nap, NapClock }
import ./ranks { Rank, can_wait, deadline_rank, ordinal_of, task_in }
import ./shares { CatchUp, VirtualClock, is_paced, is_shared }
import ./tasks { Task }
import ./units { FineTime, Nanos, Slice, Weight, max_weight, to_fine }
import ./waiting { Choice, Waiting }

pub const max_slots = 1 << 32

// A turn is spare if every runnable task was in debt when it was chosen.
pub data Runner { slot: u32, is_spare: Bool }

pub type Change = sleep | wake | set_weight(Weight) | set_slice(Slice)

// No runnable task's slice is shorter than `slice`. If a task that had it has gone, there may be
// none that's as short.
type Shortest { slice: Slice = Int.max_value(), is_exact: Bool = true }

inline fn Shortest.add(edit self, slice: Slice) {
  @is_exact |= slice <= @slice
  @slice = min(@slice, slice)
}

inline fn Shortest.remove(edit self, slice: Slice) { @is_exact &= slice != @slice }

pub type Contest {
  // A copy of each task that competes here, by slot. Every other slot is vacant.
  entrants: ProofOnly<List<Task>>,
  pub readonly size: Size,
  // Holds every runnable task except the runner.
  waiting: Waiting,
  pub readonly runner: Runner?,
  shortest: Shortest,
  pub readonly clock: VirtualClock,
  nap_clock: NapClock,
  backlog: Backlog,
  pub readonly elapsed: Nanos,
}
  claim @entrants.size == max_slots, @size == @entrants.count(task => not task.is_vacant())

  // Every runnable task is running or waiting, and no other task is either.
  claim every slot: u32 {
    @waiting.holds(slot) == (@is_runnable(slot) and @runner?.slot != slot)
  }
  claim if @runner is some(runner) { @is_runnable(runner.slot) }

  // All that's kept to save time is up to date.
  claim @waiting.is_sound(@entrants), @waiting.reading() == @clock.reading
  claim every slot: u32 {
    task = task_in(@entrants, slot)
    if @waiting.holds(slot) { task.due() == task.virtual_deadline() and task.remaining > 0 }
  }
  claim @clock.total_weight == @entrants.sum(task => runnable_weight(task))
  claim every task in @entrants {
    task.charged <= @elapsed
      and task.is_sound_at(Instant { elapsed: @elapsed, reading: @clock.reading, naps: @nap_clock })
  }

  claim @clock.reading <= to_fine(@elapsed)
  claim @nap_clock.reading == @clock.reading, @nap_clock.quiet <= @elapsed

pub fn Contest.new() -> Contest {
  claim result.elapsed == 0, result.runner is none, every slot: u32 { not result.has(slot) }

  Contest {
    entrants: proof_only(List.filled(max_slots, Task.new())),
    size: 0,
    waiting: Waiting.new(),
    runner: none,
    shortest: Shortest {},
    clock: VirtualClock.new(),
    nap_clock: NapClock.new(),
    backlog: Backlog.new(),
    elapsed: 0,
  }
}

// Takes in a task as a sleeper, with this weight and lag.
pub inline fn Contest.admit(
  edit self,
  edit tasks: [Task],
  slot: u32,
  weight: Weight,
  lag: FineTime,
) {
  proved require @is_current(tasks) and slot < tasks.size and not @has(slot)
  proved require tasks[slot].charged <= @elapsed
  proved require -to_fine(tasks[slot].charged) <= lag <= 2 * to_fine(@elapsed)
  claim @differs_at(old self, slot, tasks[slot]), is_same_table_except(tasks, old tasks, slot)
  claim @runner == old @runner, @clock == old @clock, @owed(slot) == lag
  claim tasks[slot].is_asleep(), tasks[slot].weight == weight
  claim tasks[slot].slice == (old tasks)[slot].slice

  @size += 1
  proof @waiting.stays_sound(@entrants, tasks)
  @waiting.reserve(tasks, @size)
  tasks[slot].sleep(Nap.new(weight, lag, @nap_clock))
  @entrants = proof_only(@entrants.with_item_at(slot, tasks[slot]))
  proof @waiting.stays_sound(old tasks, @entrants)
}

// Lets a sleeper go.
pub inline fn Contest.release(edit self, _slot: u32) {
  proved require @entrant(_slot).is_asleep()
  claim @differs_at(old self, _slot, Task.new()), @runner == old @runner, @clock == old @clock

  @size -= 1
  @entrants = proof_only(@entrants.with_item_at(_slot, Task.new()))
  proof @waiting.stays_sound(old @entrants, @entrants)
}

pub inline fn Contest.apply(edit self, edit tasks: [Task], slot: u32, change: Change) {
  proved require @is_current(tasks) and @has(slot)
  claim @has_changed(old self, slot, tasks[slot]), is_same_table_except(tasks, old tasks, slot)
  claim change.leads_to((old tasks)[slot], tasks[slot], @now())

  match change {
    :sleep => @sleep(edit tasks, slot)
    :wake => @wake(edit tasks, slot)
    :set_weight(weight) => @set_weight(edit tasks, slot, weight)
    :set_slice(slice) => @set_slice(edit tasks, slot, slice)
  }
}

// Makes the task that stands for a group agree with the group's members, after one has changed.
pub inline fn Contest.represent(edit self, edit tasks: [Task], group: u32, edit members: Contest) {
  proved require @is_current(tasks) and @has(group) and members.is_current(tasks)
  claim @differs_at(old self, group, tasks[group]), is_same_table_except(tasks, old tasks, group)
  claim @has(group), @owed(group) == (old self).owed(group)
  claim tasks[group].weight == (old tasks)[group].weight
  claim tasks[group].is_runnable() == not members.is_quiet()
  claim members.has_same_entrants(old members), members.runner == old members.runner
  claim members.now() == (old members).now(), members.clock == old members.clock
  claim @runner
    == if old @runner?.slot == group and members.runner is none { none } else { old @runner }

  if members.is_quiet() { return @sleep(edit tasks, group) }

  slice = members.shortest_slice(tasks)
  if @runner?.slot == group and members.runner is none { @stop_running(edit tasks, group) }
  if slice != tasks[group].slice { @set_slice(edit tasks, group, slice) }
  @wake(edit tasks, group)
}

// Does nothing if the task is asleep already.
inline fn Contest.sleep(edit self, edit tasks: [Task], slot: u32) {
  proved require @is_current(tasks) and @has(slot)
  claim @has_changed(old self, slot, tasks[slot]), is_same_table_except(tasks, old tasks, slot)
  claim Change.sleep.leads_to((old tasks)[slot], tasks[slot], @now())

  if tasks[slot].is_asleep() { return }

  spec now = @now()
  proof @task_is_in_range(slot)
  proof @waiting.stays_sound(@entrants, tasks)
  if @runner?.slot == slot { @runner = none } else { @waiting.remove(tasks, slot) }

  edit task = tasks[slot]
  @shortest.remove(task.slice)
  task.sleep(Nap.new(task.weight, @clock.leave(task.share()), @nap_clock))
  prove tasks[slot].owed_at(now) == (old tasks)[slot].owed_at(now)
  @entrants = proof_only(@entrants.with_item_at(slot, tasks[slot]))
  proof @waiting.stays_sound(old tasks, @entrants)
}

// Makes a task runnable, with a new slice and the lag that it has left. Does nothing if it's awake.
inline fn Contest.wake(edit self, edit tasks: [Task], slot: u32) {
  proved require @is_current(tasks) and @has(slot)
  claim @has_changed(old self, slot, tasks[slot]), is_same_table_except(tasks, old tasks, slot)
  claim Change.wake.leads_to((old tasks)[slot], tasks[slot], @now())

  if tasks[slot].is_asleep() {
    @wake_with(edit tasks, slot, tasks[slot].nap().lag_at(@nap_clock))
  }
}

// The same, for a sleeper whose lag is known.
pub inline fn Contest.wake_with(edit self, edit tasks: [Task], slot: u32, lag: FineTime) {
  proved require @is_current(tasks) and @entrant(slot).is_asleep() and lag == @owed(slot)
  claim @has_changed(old self, slot, tasks[slot]), is_same_table_except(tasks, old tasks, slot)
  claim Change.wake.leads_to((old tasks)[slot], tasks[slot], @now())

  spec now = @now()
  edit task = tasks[slot]
  task.set_share(@clock.join(task.weight, lag))
  @shortest.add(task.slice)
  @backlog.start_slice(edit task, @clock.reading)
  prove tasks[slot].owed_at(now) == (old tasks)[slot].owed_at(now)
  proof @waiting.stays_sound(@entrants, tasks)

  @waiting.insert(tasks, slot)
  @entrants = proof_only(@entrants.with_item_at(slot, tasks[slot]))
}

// The task keeps its lag, and what's left of its slice.
inline fn Contest.set_weight(edit self, edit tasks: [Task], slot: u32, weight: Weight) {
  proved require @is_current(tasks) and @has(slot)
  claim @has_changed(old self, slot, tasks[slot]), is_same_table_except(tasks, old tasks, slot)
  claim Change.set_weight(weight).leads_to((old tasks)[slot], tasks[slot], @now())

  spec now = @now()
  proof @task_is_in_range(slot)
  proof @waiting.stays_sound(@entrants, tasks)
  is_waiting = @is_waiting(tasks, slot)
  if is_waiting { @waiting.remove(tasks, slot) }

  edit task = tasks[slot]
  if task.is_asleep() {
    task.sleep(Nap.new(weight, task.nap().lag_at(@nap_clock), @nap_clock))
  } else {
    lag = @clock.leave(task.share())
    task.set_share(@clock.join(weight, lag))
    if is_waiting { task.renew_request() }
  }

  prove tasks[slot].owed_at(now) == (old tasks)[slot].owed_at(now)
  proof @waiting.stays_sound(old tasks, tasks)
  if is_waiting {
    proof tasks[slot].start_tells_debt(now)
    @waiting.insert(tasks, slot)
  }

  @entrants = proof_only(@entrants.with_item_at(slot, tasks[slot]))
  proof @waiting.stays_sound(tasks, @entrants)
}

// The task starts a new slice now, and keeps its lag.
inline fn Contest.set_slice(edit self, edit tasks: [Task], slot: u32, slice: Slice) {
  proved require @is_current(tasks) and @has(slot)
  claim @has_changed(old self, slot, tasks[slot]), is_same_table_except(tasks, old tasks, slot)
  claim Change.set_slice(slice).leads_to((old tasks)[slot], tasks[slot], @now())

  spec now = @now()
  proof @waiting.stays_sound(@entrants, tasks)
  is_waiting = @is_waiting(tasks, slot)
  if is_waiting { @waiting.remove(tasks, slot) }

  edit task = tasks[slot]
  before = replace(edit task.slice, slice)
  if not task.is_asleep() {
    @shortest.remove(before)
    @shortest.add(slice)
    @backlog.start_slice(edit task, @clock.reading)
  }

  prove tasks[slot].owed_at(now) == (old tasks)[slot].owed_at(now)
  proof @waiting.stays_sound(old tasks, tasks)
  if is_waiting {
    proof tasks[slot].start_tells_debt(now)
    @waiting.insert(tasks, slot)
  }

  @entrants = proof_only(@entrants.with_item_at(slot, tasks[slot]))
  proof @waiting.stays_sound(tasks, @entrants)
}

// The runner goes back to wait, with the rest of its slice or a new one.
pub inline fn Contest.stop_running(edit self, edit tasks: [Task], slot: u32) {
  proved require @is_current(tasks) and @runner?.slot == slot
  claim @differs_at(old self, slot, tasks[slot]), is_same_table_except(tasks, old tasks, slot)
  claim @runner is none, @clock == old @clock, @owed(slot) == (old self).owed(slot)
  claim tasks[slot].has_same_account((old tasks)[slot])

  spec now = @now()
  @runner = none
  edit task = tasks[slot]
  if task.remaining > 0 {
    task.renew_request()
  } else {
    @backlog.start_slice(edit task, @clock.reading)
  }

  prove tasks[slot].owed_at(now) == (old tasks)[slot].owed_at(now)
  proof @waiting.stays_sound(@entrants, tasks)
  proof tasks[slot].start_tells_debt(now)

  @waiting.insert(tasks, slot)
  @entrants = proof_only(@entrants.with_item_at(slot, tasks[slot]))
}

// Chooses the runner, and returns its slot and the length of its turn.
pub inline fn Contest.pick(edit self, tasks: [Task]) -> (u32, Nanos)? {
  proved require @is_current(tasks) and @runner is none
  claim @has_same_entrants(old self), @now() == (old self).now(), @clock == old @clock
  claim result?.0 == @runner?.slot, @has_same_risks(old self)
  claim if result is some((slot, _)) { not @is_held_by_risk(slot) }
  claim match result {
    some((slot, length)) => 0 < length <= @entrant(slot).slice and @has_chosen(slot)
    none => every slot: u32 { not @is_runnable(slot) }
  }

  shortest = @shortest_slice(tasks)
  proof @waiting.stays_sound(@entrants, tasks)

  found = @waiting.choose(tasks)
  choice = try found
  @runner = Runner { slot: choice.slot, is_spare: choice.is_spare }
  @backlog.note_choice(tasks[choice.slot], @clock)
  prove every other: u32 {
    if @is_runnable(other) { @may_precede(choice.slot, other) }
  } by {
    tasks[choice.slot].start_tells_debt(@now())
    tasks[other].start_tells_debt(@now())
  }

  (choice.slot, @turn_length(tasks, choice, shortest))
}

// This task is the runner, and rightly so.
pub spec fn Contest.has_chosen(self, slot: u32) -> Bool {
  @has_turn(slot) and every other: u32 {
    if @is_runnable(other) { @may_precede(slot, other) }
  }
}

// A debtor never goes ahead of a task that isn't in debt, and otherwise the earlier deadline goes
// first. If both are in debt, it's the one that will have paid first.
pub spec fn Contest.may_precede(self, first: u32, second: u32) -> Bool {
  (one, other) = (@entrant(first), @entrant(second))
  is_more_urgent =
    ordinal_of(one.virtual_deadline(), first) <= ordinal_of(other.virtual_deadline(), second)
  if @owed(second) >= 0 { return @owed(first) >= 0 and is_more_urgent }

  @owed(first) >= 0
    or one.start() < other.start()
    or (one.start() == other.start() and is_more_urgent)
}

// Charges this much time to the runner.
pub inline fn Contest.run(edit self, edit tasks: [Task], runner: Runner, length: Nanos) {
  proved require @is_current(tasks) and @runner == runner and @elapsed + length <= Int.max_value()
  claim @runner == old @runner, @elapsed == old @elapsed + length
  claim @clock.total_weight == old @clock.total_weight, (old self).now().is_no_later_than(@now())
  claim identical(tasks, (old tasks).with_item_at(runner.slot, tasks[runner.slot]))
  claim tasks[runner.slot].has_run((old tasks)[runner.slot], length)
  claim every slot: u32 {
    @entrant(slot) == if slot == runner.slot { tasks[slot] } else { (old self).entrant(slot) }
  }

  claim runner.is_spare
    or is_shared(@clock.reading - old @clock.reading, @clock.total_weight, to_fine(length))
  claim @is_current(tasks), every slot: u32 { @has(slot) == (old self).has(slot) }
  claim @has_advanced(old self, old @elapsed, @elapsed)

  spec before = @now()
  proof @task_is_in_range(runner.slot)
  proof @waiting.stays_sound(@entrants, tasks)
  spec var paced: Int = @clock.total_weight

  (reading, is_serving_backlog) = (@clock.reading, @backlog.is_being_served(@clock))
  if runner.is_spare {
    stretch = @stretch_for(tasks, runner.slot)
    spec paced = min(paced, stretch.heaviest)
    prove every slot: u32 { runnable_weight(@entrants[slot]) <= paced }
    @clock.catch_up(length, stretch)
  } else {
    @clock.pass(length)
  }

  spec step = @clock.reading - before.reading
  proof none_outruns_time(@entrants, step, length, paced)

  if is_serving_backlog { @backlog.serve(@clock.reading - reading) }
  tasks[runner.slot].run_for(length)
  @waiting.set_clock(tasks, @clock.reading)
  @nap_clock.follow(@clock.reading, length)
  @elapsed += length
  @entrants = proof_only(@entrants.with_item_at(runner.slot, tasks[runner.slot]))

  spec now = Instant { elapsed: @elapsed, reading: @clock.reading, naps: @nap_clock }
  prove every task in old @entrants {
    task.is_sound_at(now)
      and (not task.is_runnable()
        or task.owed_at(now) == task.owed_at(before) + (now.reading - before.reading) * task.weight)
  } by {
    task.lag_follows_the_clocks(before, now)
  }
}

// Lets time pass with nobody running.
pub inline fn Contest.idle_until(edit self, elapsed: Nanos) {
  proved require elapsed >= @elapsed and (@runner is none or elapsed == @elapsed)
  claim @has_same_entrants(old self), @runner == old @runner, @elapsed == elapsed
  claim @now() == (old self).at(elapsed), @clock == old @clock, @has_same_risks(old self)
  claim @runner is not none or @has_advanced(old self, old @elapsed, elapsed)

  spec before = @now()
  if @is_quiet() { @nap_clock.pass_quietly(elapsed - @elapsed) }
  @elapsed = elapsed

  spec now = Instant { elapsed, reading: @clock.reading, naps: @nap_clock }
  prove every task in @entrants { task.is_sound_at(now) } by {
    task.lag_follows_the_clocks(before, now)
  }
}

// Whether no task is runnable.
pub inline fn Contest.is_quiet(self) -> Bool { @clock.total_weight == 0 }

// A task's lag once the contest has been idle until `elapsed`.
pub inline fn Contest.lag(self, tasks: [Task], slot: u32, elapsed: Nanos) -> FineTime {
  proved require @is_current(tasks) and @has(slot) and elapsed >= @elapsed
  claim result == @entrant(slot).owed_at(@at(elapsed))

  proof @task_is_in_range(slot)
  task = tasks[slot]
  if not task.is_asleep() { return @clock.lag(task.share()) }
  if not @is_quiet() { return task.nap().lag_at(@nap_clock) }

  var later = @nap_clock
  later.pass_quietly(elapsed - @elapsed)
  task.nap().lag_at(later)
}

// The shortest slice among the runnable tasks. If it has to search, it keeps the answer.
inline fn Contest.shortest_slice(edit self, tasks: [Task]) -> Slice {
  proved require @is_current(tasks)
  claim identical(self, Contest { ..old self, shortest: @shortest })

  if not @shortest.is_exact {
    proof @waiting.stays_sound(@entrants, tasks)
    @shortest = Shortest { slice: @waiting.shortest_slice(tasks, @shortest.slice) }
    if @runner is some(runner) { @shortest.add(tasks[runner.slot].slice) }
  }

  @shortest.slice
}

fn Contest.is_waiting(self, tasks: [Task], slot: u32) -> Bool {
  proved require slot < tasks.size

  tasks[slot].is_runnable() and @runner?.slot != slot
}

// A turn ends early when a task with a better claim becomes eligible, or else a long slice would
// hold up the short ones. It isn't cut below the shortest slice that any runnable task asks for,
// since finer turns would cost switches that nobody wants.
inline fn Contest.turn_length(self, tasks: [Task], choice: Choice, shortest: Slice) -> Nanos {
  proved require @is_not_overtaken(tasks, choice.slot, choice.is_spare) and choice.leads_for > 0
  claim min(1, tasks[choice.slot].remaining) <= result <= tasks[choice.slot].remaining

  remaining = tasks[choice.slot].remaining
  least = min(shortest, remaining)
  length = max(@clock.time_to_move(choice.leads_for, remaining), least)
  if (choice.is_exact | (length == remaining)) and not choice.is_spare { return length }

  max(@time_until_overtaken(tasks, choice.slot, choice.is_spare), least)
}

fn Contest.time_until_overtaken(self, tasks: [Task], slot: u32, is_spare: Bool) -> Nanos {
  proved require @is_not_overtaken(tasks, slot, is_spare)

  remaining = tasks[slot].remaining
  if is_spare {
    return @clock.time_to_catch_up(@stretch_for(tasks, slot), remaining)
  }

  @clock.time_until(@waiting.overtaken_at(tasks, deadline_rank(tasks, slot)), remaining)
}

fn Contest.stretch_for(self, tasks: [Task], runner: u32) -> CatchUp {
  proved require @waiting.is_sound(tasks) and runner < tasks.size
  claim every slot: u32 {
    if @waiting.holds(slot) or slot == runner { task_in(tasks, slot).weight <= result.heaviest }
  }

  CatchUp {
    until: @waiting.earliest_start(tasks),
    heaviest: max(@waiting.heaviest(tasks), tasks[runner].weight),
  }
}
