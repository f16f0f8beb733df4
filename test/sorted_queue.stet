// A scheduler for scripts to compare with, at sizes where tests/plain.tests would take hours. It
// keeps its tasks in std's sorted maps, and calls nothing of the package's.

import sorted { SortedMap }

// Lags are in units of 2^-40 ns.
const nanosecond: i128 = 1 << 40

const head_start_unit: i128 = 1 << 20

// A task's lag when it went to sleep, and what a sleeper of its weight had forgone by then.
data Bedtime { lag: i128, forgone: i128 }

data Entry {
  weight: Int,
  slice: Int,
  remaining: Int = 0,
  head_start: i128 = 0,
  // A runnable task's lag is its weight times the clock, less this.
  spent: i128 = 0,
  charged: Int = 0,
  bedtime: Bedtime? = none,
}

fn divide_up(amount: i128, divisor: i128) -> i128 { -(-amount).floor_div(divisor) }

fn Entry.start(self) -> i128 { divide_up(@spent, @weight) }

fn Entry.deadline(self) -> i128 {
  divide_up(@spent + @remaining * nanosecond, @weight) - @head_start
}

// Slots, in the order of some number.
type Index = SortedMap<(i128, u32), ()>

pub type SortedQueue {
  tasks: Map<u32, Entry> = Map(),
  pub readonly running: u32? = none,
  is_spare: Bool = false,
  clock: i128 = 0,
  // A clock for each power of two, at which no sleeper of that weight earns faster than time
  // passes.
  slow_clocks: List<i128> = List.filled(21, i128(0)),
  quiet: Int = 0,
  // Each waiting task is in one of these two.
  eligible_by_deadline: Index = SortedMap.new(),
  debtors_by_start: Index = SortedMap.new(),
  // These four cover the runner too.
  by_weight: Index = SortedMap.new(),
  by_slice: Index = SortedMap.new(),
  total_weight: Int = 0,
  total_lag: i128 = 0,
  // The deadline of the last task that was chosen in its turn.
  last_deadline: i128 = 0,
  is_in_turn: Bool = false,
  lead: i128 = 0,
}

pub fn SortedQueue.new() -> SortedQueue { SortedQueue {} }

pub fn SortedQueue.lag(self, slot: u32) -> i128 { @exact_lag(slot).floor_div(nanosecond) }
pub fn SortedQueue.charged(self, slot: u32) -> Int { @tasks[slot].charged }
pub fn SortedQueue.has_head_start(self, slot: u32) -> Bool { @tasks[slot].head_start > 0 }
pub fn SortedQueue.slice(self, slot: u32) -> Int { @tasks[slot].slice }
pub fn SortedQueue.shortest_slice(self) -> Int? { @by_slice.first().map(first => Int(first.key.0)) }

fn SortedQueue.exact_lag(self, slot: u32) -> i128 {
  task = @tasks[slot]
  bedtime = task.bedtime else return @clock * task.weight - task.spent
  bedtime.lag.sign() * max(bedtime.lag.abs() - (@forgone(task.weight) - bedtime.forgone), 0)
}

fn SortedQueue.forgone(self, weight: Int) -> i128 {
  var power = 0
  while 1 << power < weight { power += 1 }
  @slow_clocks[power] * weight + @quiet * nanosecond
}

pub fn SortedQueue.add(edit self, slot: u32, weight: Int, slice: Int) {
  @tasks[slot] = Entry { weight, slice }
  @join(slot, 0, is_new_slice: true)
}

pub fn SortedQueue.remove(edit self, slot: u32) {
  @sleep(slot)
  _ = @tasks.swap_remove(slot)
}

// Hands a task to another queue, with its lag and a new slice.
pub fn SortedQueue.give(edit self, edit other: SortedQueue, slot: u32) {
  (task, lag) = (copy @tasks[slot], @exact_lag(slot))
  @remove(slot)
  other.tasks[slot] = task
  if task.bedtime is none {
    other.join(slot, lag, is_new_slice: true)
  } else {
    other.start_nap(slot, lag)
  }
}

pub fn SortedQueue.sleep(edit self, slot: u32) {
  task = copy @tasks[slot]
  if task.bedtime is not none { return }

  if @running == slot { @running = none } else { @dequeue(slot) }
  _ = @by_weight.remove((task.weight, slot))
  _ = @by_slice.remove((task.slice, slot))
  @total_weight -= task.weight
  lag = @exact_lag(slot)
  @total_lag -= lag
  @start_nap(slot, lag)
}

pub fn SortedQueue.wake(edit self, slot: u32) {
  if @tasks[slot].bedtime is none { return }

  @join(slot, @exact_lag(slot), is_new_slice: true)
}

pub fn SortedQueue.set_weight(edit self, slot: u32, weight: Int) {
  @change(slot, is_new_slice: false, (edit task) => task.weight = weight)
}

pub fn SortedQueue.set_slice(edit self, slot: u32, slice: Int) {
  @change(slot, is_new_slice: true, (edit task) => task.slice = slice)
}

// Takes a task out of the indexes while it changes.
fn SortedQueue.change(edit self, slot: u32, is_new_slice: Bool, change: fn(edit Entry)) {
  (was_running, was_awake) = (@running == slot, @tasks[slot].bedtime is none)
  @sleep(slot)
  lag = @exact_lag(slot)
  change(edit @tasks[slot])
  if was_running { @running = slot }
  if was_awake { @join(slot, lag, is_new_slice) } else { @start_nap(slot, lag) }
}

pub fn SortedQueue.stop(edit self) {
  slot = @running.take() else return
  if @tasks[slot].remaining == 0 { @start_slice(slot) }
  @enqueue(slot)
}

// Returns the slot that runs, and the length of its turn.
pub fn SortedQueue.pick(edit self) -> (u32, Int)? {
  @stop()
  @is_spare = @eligible_by_deadline.is_empty()
  slot = try if @is_spare { @first_debtor() } else { @eligible_by_deadline.first()?.key.1 }
  @choose(slot)
  (slot, @turn_length(slot))
}

fn SortedQueue.choose(edit self, slot: u32) {
  @dequeue(slot)
  @running = slot
  @is_in_turn = @tasks[slot].head_start == 0
    and (@lead == 0 or @tasks[slot].deadline() >= @last_deadline or not @is_at_risk(@last_deadline))
  if not @is_in_turn { return }

  last = replace(edit @last_deadline, @tasks[slot].deadline())
  @lead = max(min(@lead, @lead + last - @last_deadline), 0)
}

fn SortedQueue.start_slice(edit self, slot: u32) {
  edit task = @tasks[slot]
  (task.remaining, task.head_start) = (task.slice, 0)
  head_start = (task.start() - (@clock - @lead)).clamp(0, @lead) / head_start_unit * head_start_unit
  if task.deadline() - head_start < @last_deadline { task.head_start = head_start }
}

fn SortedQueue.is_at_risk(self, deadline: i128) -> Bool {
  deadline <= @clock + max(@total_lag, 0) / @total_weight
}

// Whether a task is awake, and can run without a debtor going ahead of a task that isn't one, or
// any task going ahead of a deadline that's at risk. Nothing may be running.
pub fn SortedQueue.can_hand_off(self, slot: u32) -> Bool {
  if @tasks[slot].bedtime is not none { return false }

  (deadline, first) = @eligible_by_deadline.first()?.key else return true
  first == slot or (@exact_lag(slot) >= 0 and not @is_at_risk(deadline))
}

pub fn SortedQueue.hand_off(edit self, slot: u32) -> (u32, Int)? {
  @stop()
  if not @can_hand_off(slot) { return @pick() }

  @is_spare = @eligible_by_deadline.is_empty()
  @choose(slot)
  (slot, min(@tasks[slot].remaining, try @shortest_slice()))
}

fn SortedQueue.first_debtor(self) -> u32? {
  (earliest, slot) = (try @debtors_by_start.first()).key
  var first = slot
  for ((start, other), _) in @debtors_by_start.pairs() {
    if start > earliest { break }
    if @tasks[other].deadline() < @tasks[first].deadline() { first = other }
  }

  first
}

// Finds the shortest turn after which the runner is overtaken, by halving.
fn SortedQueue.turn_length(self, runner: u32) -> Int {
  remaining = @tasks[runner].remaining
  shortest = @by_slice.first()?.key.0 else panic("the runner is runnable")
  if shortest >= remaining { return remaining }

  overtaken_at = @overtaken_at(runner, @clock_after(remaining)) else return remaining
  var low = Int(shortest), high = remaining
  while low < high {
    middle = low + (high - low) / 2
    if @clock_after(middle) >= overtaken_at { high = middle } else { low = middle + 1 }
  }

  low
}

fn SortedQueue.overtaken_at(self, runner: u32, latest: i128) -> i128? {
  rank = (@tasks[runner].deadline(), runner)
  for ((start, slot), _) in @debtors_by_start.pairs() {
    if start > latest { break }
    if @is_spare or (@tasks[slot].deadline(), slot) < rank { return start }
  }

  none
}

pub fn SortedQueue.advance(edit self, length: Int) {
  if @total_weight == 0 { @quiet += length }

  runner = @running else return
  clock = @clock_after(length)
  if @is_in_turn and @total_lag >= @total_weight and @is_at_risk(@last_deadline) {
    @lead = min(@lead + 2 * (clock - @clock), head_start_unit * Int.max_value())
  }

  @total_lag += (clock - @clock) * @total_weight - length * nanosecond
  for power, edit slow in @slow_clocks {
    slow += min(clock - @clock, length * nanosecond / (1 << power))
  }

  @clock = clock

  edit task = @tasks[runner]
  task.spent += length * nanosecond
  task.charged += length
  task.remaining = max(task.remaining - length, 0)
  while @debtors_by_start.first()?.key is some((start, slot)) and start <= clock {
    @dequeue(slot)
    @enqueue(slot)
  }
}

// What the clock would say if the runner ran for this long.
fn SortedQueue.clock_after(self, length: Int) -> i128 {
  var clock = @clock, left = length * nanosecond, surplus = @total_lag
  if @is_spare and @eligible_by_deadline.is_empty() {
    heaviest = @by_weight.last()?.key.0 else panic("the runner is runnable")
    hurried = clock + left / heaviest
    start = @debtors_by_start.first()?.key.0 else return hurried
    if hurried < start { return hurried }

    left -= (start - clock) * heaviest
    surplus += (start - clock) * (@total_weight - heaviest)
    clock = start
  }

  clock + divide_up(left - min(max(surplus, 0), left / 2), @total_weight)
}

fn SortedQueue.start_nap(edit self, slot: u32, lag: i128) {
  forgone = @forgone(@tasks[slot].weight)
  @tasks[slot].bedtime = Bedtime { lag, forgone }
}

fn SortedQueue.join(edit self, slot: u32, lag: i128, is_new_slice: Bool) {
  edit task = @tasks[slot]
  task.bedtime = none
  task.spent = @clock * task.weight - lag
  _ = @by_weight.put((task.weight, slot), ())
  _ = @by_slice.put((task.slice, slot), ())
  @total_weight += task.weight
  @total_lag += lag
  if is_new_slice { @start_slice(slot) }
  if @running != slot { @enqueue(slot) }
}

fn SortedQueue.enqueue(edit self, slot: u32) {
  task = @tasks[slot]
  if task.start() <= @clock {
    _ = @eligible_by_deadline.put((task.deadline(), slot), ())
  } else {
    _ = @debtors_by_start.put((task.start(), slot), ())
  }
}

fn SortedQueue.dequeue(edit self, slot: u32) {
  _ = @eligible_by_deadline.remove((@tasks[slot].deadline(), slot))
  _ = @debtors_by_start.remove((@tasks[slot].start(), slot))
}
