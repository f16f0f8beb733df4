import fairqueue { RunQueue, TaskId, Turn }
import random
import ./helpers { ms, us }

// Hands off to a task, and runs the turn that comes back in full.
fn run_handoff(edit queue: RunQueue, task: TaskId) -> Turn {
  turn = queue.hand_off(task) else panic("the test has a runnable task")
  queue.advance(turn.length)
  turn
}

test "a handoff runs the named task for one turn, and changes no lag" {
  var queue = RunQueue.new()
  (a, b, c, d) = (queue.add(), queue.add(), queue.add(), queue.add())
  expect queue.pick()?.task == a
  queue.advance(2 * ms)

  lags = [-1500 * us, 500 * us, 500 * us, 500 * us]
  expect [a, b, c, d].map(task => queue.lag(task)) == lags
  expect queue.hand_off(d) == Turn { task: d, length: 3 * ms } and queue.running() == d
  expect [a, b, c, d].map(task => queue.lag(task)) == lags

  queue.advance(3 * ms)
  expect queue.charged(a) == 2 * ms and queue.charged(d) == 3 * ms
  expect queue.pick() == Turn { task: b, length: 3 * ms }
}

test "a handoff's turn is cut to the shortest slice among the runnable tasks" {
  var queue = RunQueue.new()
  (_a, b, mixer) = (queue.add(), queue.add(slice: 10 * ms), queue.add(slice: 500 * us))
  expect run_handoff(edit queue, b) == Turn { task: b, length: 500 * us }
  expect queue.pick() == Turn { task: mixer, length: 500 * us }
}

test "the shortest slice counts in any group, but not while its task is asleep" {
  var queue = RunQueue.new()
  (own, other) = (queue.add_group(), queue.add_group())
  server = queue.add(group: each(none, own))
  mixer = queue.add(slice: 500 * us, group: each(none, own, other))
  _ = queue.add(slice: 2 * ms, group: other)
  expect queue.hand_off(server) == Turn { task: server, length: 500 * us }
  queue.sleep(mixer)
  expect queue.hand_off(server) == Turn { task: server, length: 2 * ms }
}

test "a task that a handoff interrupts keeps the rest of its slice" {
  var queue = RunQueue.new()
  (_a, b, c) = (queue.add(), queue.add(), queue.add())
  expect queue.hand_off(b) == Turn { task: b, length: 3 * ms }
  queue.advance(ms)
  expect run_handoff(edit queue, c) == Turn { task: c, length: 3 * ms }
  expect queue.hand_off(b) == Turn { task: b, length: 2 * ms }
}

test "the running task can be named, and has a new slice once it has used one up" {
  var queue = RunQueue.new()
  task = queue.add(group: each(none, queue.add_group()))
  _ = queue.pick()
  queue.advance(ms)
  expect run_handoff(edit queue, task) == Turn { task, length: 2 * ms }
  expect queue.hand_off(task) == Turn { task, length: 3 * ms }
}

test "a handoff to a member charges its group too" {
  var queue = RunQueue.new()
  lone = queue.add()
  group = queue.add_group()
  (p, q) = (queue.add(group: group), queue.add(group: group))
  expect queue.pick()?.task == lone
  queue.advance(2 * ms)
  expect run_handoff(edit queue, q) == Turn { task: q, length: 3 * ms }
  expect queue.charged(q) == 3 * ms and queue.group_charged(group) == 3 * ms
  expect queue.elapsed == 5 * ms
  expect queue.lag(lone) == 500 * us and queue.group_lag(group) == -500 * us
  expect queue.lag(p) == 1500 * us and queue.lag(q) == -1500 * us
}

test "a member's turn is cut to what's left of its group's slice" {
  var queue = RunQueue.new()
  group = queue.add_group()
  (p, _q, r) = (queue.add(group: group), queue.add(group: group), queue.add(group: group))
  expect queue.pick()?.task == p
  queue.advance(ms)
  expect queue.hand_off(r) == Turn { task: r, length: 2 * ms }
}

test "a handoff to a sleeper is an ordinary choice" {
  var queue = RunQueue.new()
  (a, b, c) = (queue.add(), queue.add(), queue.add())
  queue.sleep(c)
  expect queue.hand_off(c) == Turn { task: a, length: 3 * ms } and queue.is_asleep(c)
  for task in [a, b] { queue.sleep(task) }
  expect queue.hand_off(c) is none and queue.running() is none
}

test "a handoff to a removed task is refused, and whoever was running runs on" {
  var queue = RunQueue.new()
  (a, b) = (queue.add(), queue.add())
  expect queue.pick()?.task == a
  queue.advance(ms)
  _ = queue.remove(b)
  expect queue.hand_off(b) fails :unknown_task
  expect queue.running() == a
  queue.advance(ms)
  expect queue.charged(a) == 2 * ms and queue.idle == 0
}

test "a handoff to a debtor is an ordinary choice while a rival is owed time, running or not" {
  var queue = RunQueue.new()
  group = each(none, queue.add_group())
  (debtor, creditor) = (queue.add(group: group), queue.add(group: group))
  _ = run_handoff(edit queue, debtor)
  if each(true, false) { expect queue.pick()?.task == creditor }
  expect queue.hand_off(debtor) == Turn { task: creditor, length: 3 * ms }
}

test "a member that's owed time can't be handed the processor while its group has to wait" {
  var queue = RunQueue.new()
  lone = queue.add()
  group = queue.add_group()
  (p, q) = (queue.add(group: group), queue.add(group: group))
  _ = run_handoff(edit queue, p)
  expect queue.lag(q) > 0 and queue.group_lag(group) < 0
  expect queue.hand_off(q) == Turn { task: lone, length: 3 * ms }
}

test "a member that has to wait for a fellow doesn't take its group ahead of earlier deadlines" {
  var queue = RunQueue.new()
  lone = queue.add()
  group = queue.add_group()
  (p, _q) = (queue.add(group: group), queue.add(group: group))
  for task in [p, lone] { _ = run_handoff(edit queue, task) }
  expect queue.lag(p) < 0 and queue.group_lag(group) == 0
  expect queue.hand_off(p) == Turn { task: lone, length: 3 * ms }
}

test "a debtor can be handed the processor while its rivals are all in debt, but no longer" {
  var queue = RunQueue.new()
  group = each(none, queue.add_group())
  tasks = List.filled_by(6, _ => queue.add(group: group))
  (deep, shallow) = (tasks[0], tasks[1])
  _ = run_handoff(edit queue, deep)
  _ = queue.hand_off(shallow)
  queue.advance(1200 * us)
  for creditor in tasks[2..] { queue.sleep(creditor) }
  expect queue.lag(deep) == -2300 * us and queue.lag(shallow) == -500 * us
  expect queue.pick()?.task == shallow
  expect queue.hand_off(deep)?.task == deep

  // As in any turn that begins with everyone in debt, they earn as fast as time passes.
  queue.advance(500 * us)
  expect queue.lag(deep) == -2300 * us and queue.lag(shallow) == 0
  expect queue.hand_off(deep)?.task == shallow
}

test "a handoff is an ordinary choice once a rival's deadline is at risk, and until it has run" {
  var queue = RunQueue.new()
  group = each(none, queue.add_group())
  busy = queue.add(group: group)
  for _ in 0..7 {
    command = queue.add(group: group)
    expect queue.hand_off(command)?.task == command
    queue.advance(ms)
    _ = queue.remove(command)
  }

  // The lags add up to 2 ms. With its half of that, the busy task would be owed its whole slice.
  command = queue.add(group: group)
  expect queue.lag(busy) == 2 * ms
  while queue.charged(busy) < 3 * ms { expect run_handoff(edit queue, command).task == busy }
  expect queue.hand_off(command)?.task == command
}

test "after an overrun, a handoff gives the first deadline at risk, whoever is named" {
  var queue = RunQueue.new()
  (a, b, c) = (queue.add(), queue.add(), queue.add())
  expect queue.pick()?.task == a
  queue.advance(30 * ms)
  d = queue.add()
  expect queue.hand_off(each(a, b, c, d)) == Turn { task: b, length: 3 * ms }
}

test "a deadline is at risk from the moment that its task is owed its whole slice" {
  var queue = RunQueue.new()
  (a, b, c) = (queue.add(), queue.add(), queue.add())
  (length, task) = each((8_999_997, c), (9 * ms, b))
  expect queue.pick()?.task == a
  queue.advance(length)
  expect queue.hand_off(c) == Turn { task, length: 3 * ms }
}

test "a group's own deadline doesn't hold back a handoff to its member" {
  var queue = RunQueue.new()
  lone = queue.add()
  group = queue.add_group()
  (_first, server) = (queue.add(group: group), queue.add(group: group))
  expect queue.pick()?.task == lone
  queue.advance(100 * ms)
  expect queue.group_lag(group) == 50 * ms and queue.hand_off(server)?.task == server
}

test "a client and a server that keep handing off to each other can't shut out a third task" {
  var queue = RunQueue.new()
  job = each(none, queue.add_group(2048))
  (client, server) = (queue.add(group: job), queue.add(group: job))
  third = queue.add()
  var named = server
  while queue.elapsed < 300 * ms {
    _ = run_handoff(edit queue, named)
    named = if named == server { client } else { server }
    expect queue.charged(third) >= queue.elapsed / 3 - 6 * ms
  }
}

test "whoever is named, no busy task gets more than one slice beyond its share" (seed: u64) {
  var rng = random.new(seed), queue = RunQueue.new()
  terms = List.filled_by(each(2, 5, 20), _ => (1 + rng.below(100), 1 + rng.below(1000)))
  tasks = terms.map(((weight, slice)) => queue.add(weight, slice))
  total_weight = terms.sum(((weight, _)) => weight)
  favorites = each(1, tasks.size - 1)
  for _ in 0..300 {
    _ = run_handoff(edit queue, tasks[rng.below(favorites)])
    for at, (weight, slice) in terms {
      expect queue.charged(tasks[at]) <= queue.elapsed * weight / total_weight + slice
    }
  }
}
