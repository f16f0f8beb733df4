// Tests of what must never happen to a task. They use only what a caller can see, and know nothing
// of how the queue decides.

import fairqueue { Nanos, RunQueue, Slice, TaskId, Weight, max_weight }
import random
import ./helpers { spread }

type Change = sleep | wake | remove | set_weight(Weight) | set_slice(Slice)

// A change's number chooses one of the tasks.
type Step = add(Weight, Slice) | change(u8, Change) | pick | advance(Nanos) | run_turn

// A queue whose every call is checked against the rules.
type Watched {
  queue: RunQueue = RunQueue.new(),
  tasks: List<TaskId> = [],
  sleepers: Set<u32> = Set(),
  time_reported: Int = 0,
  time_returned: Int = 0,
}

fn Watched.lags(self) -> List<Int> { @tasks.map(task => @queue.lag(task)) }

fn Watched.apply(edit self, step: Step) {
  match step {
    :add(weight, slice) => {
      before = @lags()
      @tasks.push(@queue.add(weight, slice))
      expect @lags() == before + [0]
    }
    :change(number, change) => if not @tasks.is_empty() {
      @change(Int(number) % @tasks.size, change)
    }
    :pick => _ = @pick()
    :advance(length) => @advance(length)
    :run_turn => if @pick() is some(length) { @advance(length) }
  }

  charged = @tasks.map(task => @queue.charged(task)).sum()
  expect charged + @time_returned + @queue.idle == @time_reported
  expect @queue.elapsed == @time_reported and @queue.charged_to_removed == @time_returned
}

fn Watched.change(edit self, at: Int, change: Change) {
  task = @tasks[at]
  var lags = @lags()
  match change {
    :sleep => {
      @sleepers.add(task.slot)
      @queue.sleep(task)
    }
    :wake => {
      _ = @sleepers.swap_remove(task.slot)
      @queue.wake(task)
    }
    :remove => {
      _ = @sleepers.swap_remove(task.slot)
      _ = @tasks.remove(at)
      _ = lags.remove(at)
      @time_returned += @queue.remove(task)
    }
    :set_weight(weight) => @queue.set_weight(task, weight)
    :set_slice(slice) => @queue.set_slice(task, slice)
  }

  expect @lags() == lags
}

fn Watched.pick(edit self) -> Nanos? {
  before = @lags()
  awake = @tasks.filter(task => not @sleepers.has(task.slot))
  chosen = @queue.pick()
  expect @lags() == before and (chosen is none) == awake.is_empty()

  turn = try chosen
  expect awake.has(turn.task) and turn.length > 0
  if @queue.lag(turn.task) < 0 { expect awake.all(task => @queue.lag(task) < 0) }
  turn.length
}

fn Watched.advance(edit self, length: Nanos) {
  if length > Int.max_value() - @time_reported {
    expect @queue.advance(length) fails :time_overflow
    return
  }

  before = @lags()
  @queue.advance(length)
  @time_reported += length

  // Awake or asleep, no task gains or loses more than the time that has passed.
  for at, task in @tasks { expect (i128(@queue.lag(task)) - before[at]).abs() <= length }
}

test "the rules hold for any calls, with numbers of any size" (steps: List<Step>) {
  var watched = Watched {}
  for step in steps { watched.apply(step) }
}

// None of these steps overruns a turn.
fn random_step(edit rng: random.Rng, slice_bits: Int) -> Step {
  number = u8(rng.below(256))
  match rng.below(20) {
    0 => :add(spread(edit rng, 20), spread(edit rng, slice_bits))
    1 => :change(number, :remove)
    2 => :change(number, :set_weight(spread(edit rng, 20)))
    3 => :change(number, :set_slice(spread(edit rng, slice_bits)))
    4..=6 => :change(number, :sleep)
    7..=10 => :change(number, :wake)
    else => :run_turn
  }
}

test "the rules hold over long runs, and no debt outgrows the longest slice" (seed: u64) {
  var rng = random.new(seed), watched = Watched {}
  slice_bits = each(3, 22, 54)
  for _ in 0..10 {
    watched.apply(:add(spread(edit rng, 20), spread(edit rng, slice_bits)))
  }

  for _ in 0..500 {
    watched.apply(random_step(edit rng, slice_bits))
    expect watched.lags().all(lag => lag >= -(1 << slice_bits))
  }
}

data Hog { id: TaskId, weight: Weight, slice: Slice }

test "tasks that stay runnable are never more than two of their slices from their ideal shares" (
  seed: u64,
) {
  var rng = random.new(seed), queue = RunQueue.new(), hogs = List<Hog>()
  weight_bits = each(2, 20)
  for _ in 0..each(2, 5, 20) {
    weight = spread(edit rng, weight_bits)
    slice = spread(edit rng, 20)
    hogs.push(Hog { id: queue.add(weight, slice), weight, slice })
  }

  total_weight = hogs.sum(hog => hog.weight)
  for _ in 0..500 {
    queue.advance(queue.pick()?.length else panic("a hog is runnable"))
    for hog in hogs {
      owed = queue.elapsed * hog.weight / total_weight - queue.charged(hog.id)
      expect -hog.slice <= owed <= 2 * hog.slice

      // The clock's rounding can carry a lag into the next nanosecond.
      expect 0 <= queue.lag(hog.id) - owed <= 1
    }
  }
}

test "a task can't get more than its share by sleeping after each turn" {
  var queue = RunQueue.new()
  (cheat_weight, honest_weight) = each((1, 1), (1, 20), (20, 1), (max_weight, max_weight / 8))
  nap = each(0, 1, 100, 1000, 5000)
  cheat = queue.add(cheat_weight, each(50, 1000))
  honest = queue.add(honest_weight, 1000)
  var wakes_at = 0
  while queue.elapsed < 300_000 {
    if queue.elapsed >= wakes_at { queue.wake(cheat) }
    turn = queue.pick() else panic("the honest task is runnable")
    is_cut = queue.is_asleep(cheat) and wakes_at < queue.elapsed + turn.length
    queue.advance(if is_cut { wakes_at - queue.elapsed } else { turn.length })
    if turn.task == cheat {
      queue.sleep(cheat)
      wakes_at = queue.elapsed + nap
    }

    fair_share = queue.elapsed * honest_weight / (honest_weight + cheat_weight)
    expect queue.charged(honest) >= fair_share - 2000
  }
}

test "a task that sleeps after each turn gains no more than the time that a heavy task blocks for" {
  var queue = RunQueue.new()
  (server_weight, cheat_weight) = (88_761, each(1024, 1277))
  (burst, block, nap) = (3000, each(10, 100), each(3500, 7000))
  server = queue.add(server_weight, burst)
  cheat = queue.add(cheat_weight, burst)
  _background = queue.add(each(1, 15, 512), burst)
  var wakes_at = Map<u32, Int>(), blocked = 0
  while queue.elapsed < 3_000_000 {
    for task in [server, cheat] {
      if wakes_at.get(task.slot) == queue.elapsed { queue.wake(task) }
    }

    turn = queue.pick() else panic("the background task is runnable")
    var length = turn.length
    for _, time in wakes_at {
      if time > queue.elapsed { length = min(length, time - queue.elapsed) }
    }

    if turn.task == server { length = min(length, burst - queue.charged(server) % burst) }
    if queue.is_asleep(server) { blocked += length }
    queue.advance(length)
    if turn.task == cheat or (turn.task == server and queue.charged(server) % burst == 0) {
      queue.sleep(turn.task)
      wakes_at[turn.task.slot] = queue.elapsed + if turn.task == cheat { nap } else { block }
    }
  }

  share = queue.elapsed * cheat_weight / server_weight
  expect queue.charged(cheat) <= share + blocked + burst
}

test "when a crowd leaves, the heavy tasks that stay neither starve nor shut out a newcomer" {
  var queue = RunQueue.new()
  crowd = List.filled_by(1000, _ => queue.add(1, 1000))
  for _ in 0..500 { queue.advance(queue.pick()?.length else 0) }

  // Either the debtors or the creditors leave, with a great deal of lag between them.
  debtors_leave = each(true, false)
  var heavy = List<TaskId>()
  for _ in 0..2 { heavy.push(queue.add(10_000, 1000)) }
  for task in crowd {
    if (queue.lag(task) < 0) == debtors_leave { _ = queue.remove(task) }
  }

  for _ in 0..100 { queue.advance(queue.pick()?.length else 0) }
  heavy.push(queue.add(10_000, 1000))
  before = heavy.map(task => queue.charged(task))
  for _ in 0..30 { queue.advance(queue.pick()?.length else 0) }
  for at, task in heavy { expect queue.charged(task) - before[at] >= 4000 }
}
