// A plain scheduler for the tests to compare with. It has no tree and no virtual clock: it stores
// each task's lag, and visits every task at every step. It calls nothing of the package's.

// Lags are in units of 2^-40 ns.
pub const nanosecond: i128 = 1 << 40

const head_start_unit: i128 = 1 << 20

pub data PlainTask {
  weight: Int,
  slice: Int,
  remaining: Int = 0,
  // In virtual time.
  head_start: i128 = 0,
  lag: i128 = 0,
  charged: Int = 0,
  is_asleep: Bool = false,
  // While the task sleeps, `lag` stays as it was, and this counts up.
  forgone: i128 = 0,
}

pub data PlainQueue {
  tasks: Map<u32, PlainTask> = Map(),
  running: u32? = none,
  is_spare: Bool = false,
  idle: Int = 0,
  // In virtual time from now, the deadline of the last task that was chosen in its turn.
  last_deadline: i128 = 0,
  is_in_turn: Bool = false,
  lead: i128 = 0,
}

fn divide_up(amount: i128, divisor: i128) -> i128 { -(-amount).floor_div(divisor) }

pub fn PlainTask.current_lag(self) -> i128 { @lag.sign() * max(@lag.abs() - @forgone, 0) }

// These two are in virtual time from now.
fn PlainTask.wait(self) -> i128 { max(divide_up(-@lag, @weight), 0) }

fn PlainTask.deadline(self) -> i128 {
  divide_up(@remaining * nanosecond - @lag, @weight) - @head_start
}

fn PlainTask.settle(edit self) {
  @lag = @current_lag()
  @forgone = 0
}

fn PlainQueue.runnable(self) -> List<u32> {
  @tasks.keys().sorted().filter(slot => not @tasks[slot].is_asleep)
}

pub fn PlainQueue.start_slice(edit self, slot: u32) {
  edit task = @tasks[slot]
  (task.remaining, task.head_start) = (task.slice, 0)
  credit = max(task.lag, 0) / task.weight
  head_start = max(@lead - credit, 0) / head_start_unit * head_start_unit
  if task.deadline() - head_start < @last_deadline { task.head_start = head_start }
}

pub fn PlainQueue.add(edit self, slot: u32, weight: Int, slice: Int) {
  @tasks[slot] = PlainTask { weight, slice }
  @start_slice(slot)
}

pub fn PlainQueue.remove(edit self, slot: u32) {
  if @running == slot { @running = none }
  _ = @tasks.swap_remove(slot)
}

pub fn PlainQueue.sleep(edit self, slot: u32) {
  if @running == slot { @running = none }
  @tasks[slot].is_asleep = true
}

pub fn PlainQueue.wake(edit self, slot: u32) {
  edit task = @tasks[slot]
  if not task.is_asleep { return }

  task.settle()
  task.is_asleep = false
  @start_slice(slot)
}

pub fn PlainQueue.set_weight(edit self, slot: u32, weight: Int) {
  @tasks[slot].settle()
  @tasks[slot].weight = weight
}

pub fn PlainQueue.set_slice(edit self, slot: u32, slice: Int) {
  @tasks[slot].slice = slice
  @start_slice(slot)
}

pub fn PlainQueue.stop(edit self) {
  slot = @running.take() else return
  if @tasks[slot].remaining == 0 { @start_slice(slot) }
}

pub fn PlainQueue.pick(edit self) {
  @stop()
  first = @runnable().min_by(slot => (@tasks[slot].wait(), @tasks[slot].deadline())) else return
  @choose(first)
}

fn PlainQueue.choose(edit self, chosen: u32) {
  @running = chosen
  @is_spare = @runnable().all(slot => @tasks[slot].lag < 0)
  deadline = @tasks[chosen].deadline()
  is_ahead = @lead > 0 and deadline < @last_deadline and @last_deadline <= @risk_horizon()
  @is_in_turn = @tasks[chosen].head_start == 0 and not is_ahead
  if @is_in_turn {
    if deadline > @last_deadline { @lead = max(@lead - (deadline - @last_deadline), 0) }
    @last_deadline = deadline
  }
}

// What the runnable tasks' lags add up to, if that's more than zero.
fn PlainQueue.surplus(self) -> i128 {
  var total: i128 = 0
  for slot in @runnable() { total += @tasks[slot].lag }
  max(total, 0)
}

fn PlainQueue.total_weight(self) -> Int { @runnable().sum(slot => @tasks[slot].weight) }

// The last deadline that's at risk.
fn PlainQueue.risk_horizon(self) -> i128 { @surplus() / @total_weight() }

fn PlainQueue.is_earlier(self, first: u32, second: u32) -> Bool {
  (@tasks[first].deadline(), first) < (@tasks[second].deadline(), second)
}

// Whether a task is awake, and can run without a debtor going ahead of a task that isn't one, or
// any task going ahead of a deadline that's at risk.
pub fn PlainQueue.can_hand_off(self, slot: u32) -> Bool {
  if @tasks[slot].is_asleep { return false }

  eligible = @runnable().filter(other => @tasks[other].lag >= 0)
  horizon = @risk_horizon()
  (eligible.is_empty() or eligible.has(slot))
    and not eligible.any(other => @tasks[other].deadline() <= horizon and @is_earlier(other, slot))
}

// Runs this task in place of the one that would be picked, and returns what's left of its slice.
pub fn PlainQueue.hand_off(edit self, slot: u32) -> Int {
  @choose(slot)
  @tasks[slot].remaining
}

// The tasks that end the runner's turn by becoming eligible.
fn PlainQueue.overtakers(self, runner: u32) -> List<u32> {
  @runnable().filter(slot => slot != runner and (@is_earlier(slot, runner) or @is_spare))
}

fn PlainQueue.is_any_eligible_after(self, slots: [u32], length: Int) -> Bool {
  var later = copy self
  later.advance(length)
  slots.any(slot => later.tasks[slot].lag >= 0)
}

fn PlainQueue.shortest_slice(self) -> Int {
  @runnable().map(slot => @tasks[slot].slice).min() else panic("the runner is runnable")
}

// Finds how long the turn that was just picked lasts, by trying one length after another.
pub fn PlainQueue.turn_length(self, runner: u32) -> Int {
  overtakers = @overtakers(runner)
  remaining = @tasks[runner].remaining
  for length in @shortest_slice()..remaining {
    if @is_any_eligible_after(overtakers, length) { return length }
  }

  remaining
}

// Whether that search would stop at this length. It's for turns that are too long to search, and
// relies on a waiting task's lag never falling.
pub fn PlainQueue.is_turn_length(self, runner: u32, length: Int) -> Bool {
  overtakers = @overtakers(runner)
  remaining = @tasks[runner].remaining
  least = min(@shortest_slice(), remaining)
  least <= length <= remaining
    and (length == remaining or @is_any_eligible_after(overtakers, length))
    and (length == least or not @is_any_eligible_after(overtakers, length - 1))
}

pub fn PlainQueue.advance(edit self, length: Int) {
  time = length * nanosecond
  runnable = @runnable()
  if runnable.is_empty() {
    for _, edit task in @tasks { task.forgone += time }
  }

  runner = @running else {
    @idle += length
    return
  }

  is_backlog = @is_in_turn and @risk_horizon() > 0 and @last_deadline <= @risk_horizon()

  var left = time, earned_per_weight: i128 = 0
  wait = runnable.filter(slot => slot != runner).map(slot => @tasks[slot].wait()).min()
  if @is_spare and wait != 0 {
    heaviest = runnable.map(slot => @tasks[slot].weight).max() else panic("the runner is runnable")
    if wait is some(needed) and needed * heaviest <= time {
      earned_per_weight = needed
      left -= needed * heaviest
    } else {
      earned_per_weight = time / heaviest
      left = 0
    }

    @serve(runner, time - left, earned_per_weight)
  }

  shared_per_weight = divide_up(left - min(@surplus(), left / 2), @total_weight())
  @serve(runner, left, shared_per_weight)
  step = earned_per_weight + shared_per_weight
  @fade(time, step)
  @last_deadline -= step
  if is_backlog {
    @lead = min(@lead + 2 * step, head_start_unit * Int.max_value())
  }

  @tasks[runner].charged += length
  @tasks[runner].remaining = max(@tasks[runner].remaining - length, 0)
}

fn PlainQueue.serve(edit self, runner: u32, time: i128, earned_per_weight: i128) {
  @tasks[runner].lag -= time
  for _, edit task in @tasks {
    if not task.is_asleep { task.lag += earned_per_weight * task.weight }
  }
}

fn PlainQueue.fade(edit self, time: i128, earned_per_weight: i128) {
  for _, edit task in @tasks {
    if not task.is_asleep { continue }

    var rounded_weight = 1
    while rounded_weight < task.weight { rounded_weight *= 2 }
    task.forgone += min(earned_per_weight, time / rounded_weight) * task.weight
  }
}
