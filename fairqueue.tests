import ./tests/helpers { run_turn }

test "an empty queue picks nobody, and its time is idle" {
  var queue = RunQueue.new()
  expect queue.pick() is none
  queue.advance(70)
  expect queue.idle == 70 and queue.elapsed == 70 and queue.running() is none
}

test "time is idle until a task has been picked" {
  var queue = RunQueue.new()
  task = queue.add()
  queue.advance(5)
  expect queue.pick() == Turn { task, length: default_slice }
  queue.advance(7)
  expect queue.running() == task and queue.charged(task) == 7 and queue.lag(task) == 0
  expect queue.idle == 5 and queue.elapsed == 12
}

test "equal tasks take whole turns in order, and end each round even" {
  var queue = RunQueue.new()
  weight = each(1, 3, 1000, max_weight)
  tasks = [queue.add(weight, 100), queue.add(weight, 100), queue.add(weight, 100)]
  for _ in 0..5 {
    for task in tasks { expect run_turn(edit queue) == Turn { task, length: 100 } }
    expect tasks.all(task => queue.lag(task) == 0)
  }
}

test "tasks share the processor by weight" {
  var queue = RunQueue.new()
  tasks = [queue.add(1, 100), queue.add(2, 100), queue.add(5, 100)]
  for _ in 0..80 { _ = run_turn(edit queue) }
  expect tasks.map(task => queue.charged(task)) == [1000, 2000, 5000]
}

test "a task that's ahead of its share is passed over, though its deadline is the earliest" {
  var queue = RunQueue.new()
  long = queue.add(1, 1000)
  short = queue.add(1, 10)
  expect run_turn(edit queue) == Turn { task: short, length: 10 }
  expect queue.lag(short) == -5 and queue.lag(long) == 5
  expect run_turn(edit queue).task == long
}

test "picking again keeps what's left of the turn" {
  var queue = RunQueue.new()
  first = queue.add(1, 100)
  second = queue.add(1, 100)
  expect queue.pick() == queue.pick()
  queue.advance(30)
  expect run_turn(edit queue) == Turn { task: second, length: 100 }
  expect run_turn(edit queue) == Turn { task: first, length: 70 }
}

test "a task that overruns its turn is charged in full, and waits until it has paid" {
  var queue = RunQueue.new()
  late = queue.add(1, 100)
  other = queue.add(1, 100)
  _ = queue.pick()
  queue.advance(500)
  for _ in 0..5 { expect run_turn(edit queue).task == other }
  expect run_turn(edit queue).task == late
}

test "a newcomer starts even, and changes nobody's lag" {
  var queue = RunQueue.new()
  first = queue.add(1, 100)
  second = queue.add(1, 100)
  _ = run_turn(edit queue)
  newcomer = queue.add(max_weight)
  expect [first, second, newcomer].map(task => queue.lag(task)) == [-50, 50, 0]
}

test "time runs to its limit, and is refused beyond it" {
  var queue = RunQueue.new()
  first = queue.add(each(1, max_weight), Int.max_value())
  _ = queue.add(each(1, max_weight), Int.max_value())
  turn = run_turn(edit queue)
  expect queue.charged(turn.task) == Int.max_value() and queue.lag(turn.task) < 0
  lag = queue.lag(first)
  expect queue.advance(1) fails :time_overflow
  expect queue.elapsed == Int.max_value() and queue.lag(first) == lag
  expect queue.pick()?.task != turn.task
}

// Returns two equal tasks, the first of which owes the second 500 ns and is still the runner.
fn RunQueue.add_debtor_and_creditor(edit self) -> (TaskId, TaskId) {
  tasks = (@add(1, 1000), @add(1, 1000))
  _ = run_turn(edit self)
  tasks
}

test "a sleeper isn't chosen until it wakes" {
  var queue = RunQueue.new()
  task = queue.add(1, 100)
  _ = queue.pick()
  queue.advance(30)
  for _ in 0..2 { queue.sleep(task) }
  expect queue.is_asleep(task) and queue.running() is none and queue.pick() is none
  queue.advance(8)
  for _ in 0..2 { queue.wake(task) }
  expect not queue.is_asleep(task) and queue.pick() == Turn { task, length: 100 }
  expect queue.charged(task) == 30 and queue.idle == 8
}

test "a debtor that sleeps briefly still has to wait" {
  var queue = RunQueue.new()
  (debtor, creditor) = queue.add_debtor_and_creditor()
  queue.sleep(debtor)
  _ = queue.pick()
  queue.advance(10)
  queue.wake(debtor)
  expect queue.lag(debtor) == -495 and queue.lag(creditor) == 495
  expect queue.pick()?.task == creditor
}

test "a debt survives a moment in which everybody sleeps, whoever sleeps and wakes first" {
  var queue = RunQueue.new()
  (debtor, creditor) = queue.add_debtor_and_creditor()
  for task in each([debtor, creditor], [creditor, debtor]) { queue.sleep(task) }
  queue.advance(1)
  for task in each([debtor, creditor], [creditor, debtor]) {
    queue.wake(task)
    _ = queue.pick()
  }

  expect queue.lag(debtor) == -499 and queue.lag(creditor) == 499
  expect queue.running() == creditor
}

test "a debtor runs while its creditor sleeps, and keeps its debt" {
  var queue = RunQueue.new()
  (debtor, creditor) = queue.add_debtor_and_creditor()
  queue.sleep(creditor)
  expect queue.pick()?.task == debtor
  queue.advance(10)
  queue.wake(creditor)
  expect queue.lag(debtor) == -500 and queue.pick()?.task == creditor
}

test "a heavy sleeper's debt fades no faster than time passes" {
  var queue = RunQueue.new()
  heavy = [queue.add(max_weight, 1000), queue.add(max_weight, 1000)]
  _ = run_turn(edit queue)
  _ = queue.add(1)
  for task in heavy { queue.sleep(task) }
  _ = queue.pick()
  queue.advance(10)
  expect queue.lag(heavy[0]) == -490
}

test "a creditor's brief sleep doesn't erase the debt of a task that's asleep" {
  var queue = RunQueue.new()
  debtor = queue.add(1024)
  _ = queue.pick()
  creditor = queue.add(88_761)
  queue.advance(default_slice)
  queue.sleep(debtor)
  _ = queue.add(1)
  expect run_turn(edit queue).task == creditor and queue.lag(debtor) == -2_948_481

  queue.sleep(creditor)
  _ = queue.pick()
  queue.advance(6000)
  expect queue.lag(debtor) == -2_948_481 + 6000
}

test "a sleeper that outweighs the runner earns its weight's part of the next power of two" {
  var queue = RunQueue.new()
  (weight, paid) = each((1024, 2048), (1025, 1025), (1536, 1536), (2048, 2048))
  heavy = [queue.add(weight, 10_000), queue.add(weight, 10_000)]
  _ = run_turn(edit queue)
  _ = queue.add(1)
  for task in heavy { queue.sleep(task) }
  _ = queue.pick()
  queue.advance(2048)
  expect queue.lag(heavy[0]) == -5000 + paid and queue.lag(heavy[1]) == 5000 - paid
}

test "a long sleep leaves neither debt nor credit" {
  var queue = RunQueue.new()
  (debtor, creditor) = queue.add_debtor_and_creditor()
  if each(true, false) { _ = queue.add(1) }
  for task in [debtor, creditor] { queue.sleep(task) }
  _ = queue.pick()
  queue.advance(1_000_000)
  for task in [debtor, creditor] { queue.wake(task) }
  expect queue.lag(debtor) == 0 and queue.lag(creditor) == 0
}

test "idle time between turns doesn't pay a sleeper's debt" {
  var queue = RunQueue.new()
  (debtor, creditor) = queue.add_debtor_and_creditor()
  queue.sleep(debtor)
  queue.advance(1_000_000)
  expect queue.lag(debtor) == -500 and queue.lag(creditor) == 500
}

test "a change of weight keeps every lag, whether the task is running, waiting or asleep" {
  var queue = RunQueue.new()
  (debtor, creditor) = queue.add_debtor_and_creditor()
  task = each(debtor, creditor)
  if each(true, false) { queue.sleep(task) }
  for weight in [max_weight, 1, 3] {
    queue.set_weight(task, weight)
    expect queue.lag(debtor) == -500 and queue.lag(creditor) == 500
  }

  queue.wake(task)
  expect queue.lag(debtor) == -500 and queue.pick()?.task == creditor
}

test "a new weight sets the share from then on" {
  var queue = RunQueue.new()
  tasks = [queue.add(1, 100), queue.add(1, 100)]
  for _ in 0..10 { _ = run_turn(edit queue) }
  queue.set_weight(tasks[0], 4)
  for _ in 0..50 { _ = run_turn(edit queue) }
  expect tasks.map(task => queue.charged(task)) == [500 + 4000, 500 + 1000]
}

test "a shorter slice moves a task ahead" {
  var queue = RunQueue.new()
  _ = queue.add(1, 100)
  task = queue.add(1, 100)
  queue.set_slice(task, 10)
  expect queue.pick() == Turn { task, length: 10 }
}

test "a removed task's time stays in the accounts, and nobody else's lag changes" {
  var queue = RunQueue.new()
  (debtor, creditor) = queue.add_debtor_and_creditor()
  if each(true, false) { queue.sleep(debtor) }
  expect queue.remove(debtor) == 1000
  expect queue.charged_to_removed == 1000 and queue.running() is none
  expect queue.lag(creditor) == 500 and queue.pick()?.task == creditor
}

test "a removed task's id is refused, even after its slot is reused" {
  var queue = RunQueue.new()
  gone = queue.add()
  _ = run_turn(edit queue)
  _ = queue.remove(gone)
  if each(true, false) {
    newcomer = queue.add()
    expect newcomer.slot == gone.slot and newcomer != gone and queue.charged(newcomer) == 0
  }

  expect not queue.has(gone) and not RunQueue.new().has(gone)
  expect queue.sleep(gone) fails :unknown_task
  expect queue.wake(gone) fails :unknown_task
  expect queue.set_weight(gone, 1) fails :unknown_task
  expect queue.set_slice(gone, 1) fails :unknown_task
  expect queue.remove(gone) fails :unknown_task
  expect queue.hand_off(gone) fails :unknown_task
  expect queue.lag(gone) fails :unknown_task
  expect queue.charged(gone) fails :unknown_task
  expect queue.is_asleep(gone) fails :unknown_task
}

// The words that a call is refused with, or none if it isn't.
fn refusal(call: fn() fails QueueError) -> Text? {
  call() catch error { return "{error}" }
  none
}

test "a refusal says what was wrong" {
  var queue = RunQueue.new()
  (gone, gone_group, group) = (queue.add(), queue.add_group(), queue.add_group())
  member = queue.add(group: group)
  _ = queue.remove(gone)
  _ = queue.remove_group(gone_group)
  queue.advance(Int.max_value())
  expect refusal(() => queue.move(gone, gone_group)) == "the task isn't in this run queue"
  expect refusal(() => queue.move(member, gone_group)) == "the group isn't in this run queue"
  expect refusal(() => { _ = queue.remove_group(group) })
    == "a group can't be removed while it has members"
  expect refusal(() => queue.advance(1)) == "a run queue counts at most 2^63 - 1 nanoseconds"
}

test "a steady turnover of tasks needs no more memory" {
  var queue = RunQueue.new()
  for _ in 0..100 {
    for task in [queue.add(), queue.add(), queue.add()] { _ = queue.remove(task) }
  }

  expect queue.tasks.size == 3
}

test "a stream of short-lived newcomers can't starve an older task" {
  var queue = RunQueue.new()
  older = queue.add(1, 1000)
  var newcomer = queue.add(1, 10)
  while queue.elapsed < 100_000 {
    if run_turn(edit queue).task == newcomer {
      _ = queue.remove(newcomer)
      newcomer = queue.add(1, 10)
    }
  }

  // The newcomers leave in debt, so the older task earns half of its usual share.
  expect queue.charged(older) + queue.lag(older) >= queue.elapsed / 4
  expect queue.lag(older) <= 1000
}

test "a task with a short slice doesn't wait out a long one" {
  var queue = RunQueue.new()
  long = queue.add(3, 1_000_000)
  short = queue.add(1, 10)
  for _ in 0..100 {
    expect run_turn(edit queue) == Turn { task: short, length: 10 }
    expect run_turn(edit queue) == Turn { task: long, length: 30 }
  }
}

test "a task with a short slice runs as soon as it wakes" {
  var queue = RunQueue.new()
  for _ in 0..5 { _ = queue.add(1, 1000) }
  short = queue.add(1, 10)
  for _ in 0..20 {
    expect run_turn(edit queue) == Turn { task: short, length: 10 }
    queue.sleep(short)
    _ = queue.pick()
    queue.advance(250)
    queue.wake(short)
  }
}

test "a debtor's spare turn ends when another debtor has paid" {
  var queue = RunQueue.new()
  creditor = queue.add(1, 1_000_000)
  long = queue.add(1, 3000)
  short = queue.add(1, 900)
  expect run_turn(edit queue) == Turn { task: short, length: 900 }
  expect queue.pick()?.task == long
  queue.advance(600)
  queue.set_slice(short, 10)
  queue.sleep(creditor)
  expect queue.lag(long) == -100 and queue.lag(short) == -400
  expect run_turn(edit queue) == Turn { task: long, length: 400 }
  expect run_turn(edit queue) == Turn { task: short, length: 10 }
}

test "tasks that stay runnable never have a head start, however their turns are cut or overrun" (
  terms: List<(Weight, u16, Bool)>,
  lengths: List<u32>,
) {
  var queue = RunQueue.new()
  group = queue.add_group()
  for (weight, slice, is_member) in terms {
    _ = queue.add(weight, Int(slice) + 1, if is_member { group } else { none })
  }

  for length in lengths {
    _ = queue.pick()
    queue.advance(length)
    expect queue.tasks.all(task => task.head_start() == 0)
  }
}
