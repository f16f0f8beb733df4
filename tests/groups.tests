import fairqueue { GroupId, RunQueue, TaskId, Turn, default_weight, max_weight }
import sim
import ./helpers { ms, run_turn, us }
import ./kernel { Kernel, Terms }

fn run_until(edit queue: RunQueue, end: Int) {
  while queue.elapsed < end { _ = run_turn(edit queue) }
  expect queue.elapsed == end
}

test "a group starts empty, with no lag, and keeps the weight that it was last given" {
  var queue = RunQueue.new()
  (usual, heavy) = (queue.add_group(), queue.add_group(max_weight))
  expect queue.group_weight(usual) == default_weight and queue.group_weight(heavy) == max_weight
  expect queue.pick() is none
  queue.advance(70)
  queue.set_group_weight(heavy, 1)
  expect queue.group_weight(heavy) == 1 and queue.idle == 70
  expect queue.group_lag(heavy) == 0 and queue.group_charged(heavy) == 0
}

test "a removed group's id is refused, even after its slot is reused" {
  var queue = RunQueue.new()
  gone = queue.add_group()
  expect queue.remove_group(gone) == 0
  match each(0..3) {
    0 => expect queue.add_group().slot == gone.slot
    1 => expect queue.add().slot == gone.slot
    else => {}
  }

  expect not queue.has_group(gone) and not RunQueue.new().has_group(gone)
  expect queue.set_group_weight(gone, 1) fails :unknown_group
  expect queue.remove_group(gone) fails :unknown_group
  expect queue.group_weight(gone) fails :unknown_group
  expect queue.group_lag(gone) fails :unknown_group
  expect queue.group_charged(gone) fails :unknown_group
  expect queue.add(group: gone) fails :unknown_group
}

test "a removed task's id is refused after a group has taken its slot" {
  var queue = RunQueue.new()
  gone = queue.add()
  _ = queue.remove(gone)
  expect queue.add_group().slot == gone.slot
  expect queue.wake(gone) fails :unknown_task
  expect queue.move(gone, none) fails :unknown_task
  expect queue.group_of(gone) fails :unknown_task
}

test "a group of four gets as much as one lone task" {
  var queue = RunQueue.new()
  lone = queue.add()
  group = queue.add_group()
  members = List.filled_by(4, _ => queue.add(group: group))
  expect queue.group_of(lone) is none and members.all(member => queue.group_of(member) == group)
  run_until(edit queue, 2400 * ms)
  expect queue.charged(lone) == 1200 * ms and queue.group_charged(group) == 1200 * ms
  expect members.all(member => queue.charged(member) == 300 * ms)
}

test "groups share the processor by weight, and so do a group's members" {
  var queue = RunQueue.new()
  (a, b) = (queue.add_group(2048), queue.add_group())
  tasks = [queue.add(3072, group: a), queue.add(1024, group: a), queue.add(1, group: b)]
  run_until(edit queue, 3600 * ms)
  for at, share in [1800, 600, 1200] {
    expect (queue.charged(tasks[at]) - share * ms).abs() <= 6 * ms
  }
}

// A group runs one command after another for 10 s, beside a lone task. Returns its charged time.
fn time_for_commands(weight: Int, slice: Int, command: Int) -> Int {
  var kernel = Kernel.new()
  _ = kernel.add_busy()
  group = kernel.queue.add_group(weight)
  kernel.add_loop(Terms { slice, group }, command, command)
  kernel.run_until(10_000 * ms)
  kernel.queue.group_charged(group)
}

test "a group gains nothing by replacing its members" {
  expect 141 * ms <= time_for_commands(15, 3 * ms, 2 * ms) <= 148 * ms
  expect (time_for_commands(1024, 100 * us, 100 * us) - 5000 * ms).abs() <= 3 * ms
}

test "a group keeps its debt when its only member is replaced" {
  var queue = RunQueue.new()
  lone = queue.add()
  group = queue.add_group()
  member = queue.add(slice: 2 * ms, group: group)
  expect run_turn(edit queue) == Turn { task: member, length: 2 * ms }
  expect queue.group_lag(group) == -ms and queue.lag(member) == 0 and queue.lag(lone) == ms
  expect queue.remove(member) == 2 * ms
  _ = queue.add(slice: 100 * us, group: group)
  expect queue.group_lag(group) == -ms and queue.group_charged(group) == 2 * ms
  expect queue.pick() == Turn { task: lone, length: 2 * ms }
}

test "a member with a short slice gets a prompt turn" {
  var queue = RunQueue.new()
  for _ in 0..8 { _ = queue.add() }
  group = queue.add_group()
  _ = queue.add(group: group)
  second = queue.add(slice: 500 * us, group: group)
  expect queue.pick() == Turn { task: second, length: 500 * us }
}

// Returns a group and its two members, of which the first owes the second 0.5 ms, and is running.
fn add_uneven_group(edit queue: RunQueue) -> (GroupId, TaskId, TaskId) {
  group = queue.add_group()
  (a, b) = (queue.add(slice: ms, group: group), queue.add(group: group))
  expect run_turn(edit queue) == Turn { task: a, length: ms } and queue.running() == a
  expect queue.lag(a) == -500 * us and queue.lag(b) == 500 * us and queue.group_lag(group) == 0
  (group, a, b)
}

test "members' lags stand still while their group waits, and fade while it sleeps" {
  var queue = RunQueue.new()
  (group, a, b) = add_uneven_group(edit queue)
  lone = queue.add(slice: 200 * us)
  expect run_turn(edit queue) == Turn { task: lone, length: 200 * us }
  expect queue.group_lag(group) == 100 * us
  expect queue.lag(a) == -500 * us and queue.lag(b) == 500 * us
  for task in [a, b] { queue.sleep(task) }
  expect run_turn(edit queue) == Turn { task: lone, length: 200 * us }
  if each(false, true) { queue.wake(a) }
  expect queue.lag(a) == -300 * us and queue.lag(b) == 300 * us and queue.group_lag(group) == 0
}

test "nothing runs after the running member sleeps, though its group is still runnable" {
  var queue = RunQueue.new()
  (group, a, b) = add_uneven_group(edit queue)
  queue.sleep(a)
  expect queue.running() is none
  queue.advance(ms)
  expect queue.idle == ms and queue.group_charged(group) == ms and queue.lag(a) == -500 * us
  expect queue.pick()?.task == b
}

test "a group starts a new slice only when its shortest slice changes" {
  var queue = RunQueue.new()
  group = queue.add_group()
  (short, long) = (queue.add(slice: 100, group: group), queue.add(slice: 200, group: group))
  _ = queue.pick()
  queue.advance(30)
  (changed, slices, left) =
    each((long, [300, 200], 70), (short, [100, 100], 70), (long, [99, 200], 100))
  for slice in slices { queue.set_slice(changed, slice) }
  queue.set_weight(short, 1)
  expect queue.pick() == Turn { task: long, length: left }
}

test "a running member that's moved out keeps its lag, and leaves its time with the group" {
  var queue = RunQueue.new()
  (group, a, b) = add_uneven_group(edit queue)
  queue.move(a, none)
  expect queue.running() is none and queue.group_of(a) is none
  expect queue.lag(a) == -500 * us and queue.lag(b) == 500 * us and queue.group_lag(group) == 0
  expect queue.charged(a) == ms and queue.group_charged(group) == ms
  expect queue.pick() == Turn { task: b, length: ms }
}

test "a task that's moved starts a new slice, unless it's there already" {
  var queue = RunQueue.new()
  (first, second) = (queue.add_group(), queue.add_group())
  places: List<GroupId?> = [none, first, second]
  (from, to) = (each(places), each(places))
  task = queue.add(slice: 100, group: from)
  _ = queue.pick()
  queue.advance(30)
  queue.move(task, to)
  expect queue.group_of(task) == to and (queue.running() == task) == (from == to)
  expect queue.pick() == Turn { task, length: if from == to { 70 } else { 100 } }
}

test "a sleeper's debt doesn't fade for the time that its new group had slept before it came" {
  var queue = RunQueue.new()
  empty = queue.add_group()
  queue.advance(1000 * ms)
  (_, a, _) = add_uneven_group(edit queue)
  queue.sleep(a)
  queue.move(a, empty)
  expect queue.is_asleep(a) and queue.lag(a) == -500 * us
  queue.advance(10)
  expect queue.lag(a) == -500 * us + 10
}

test "a group can be removed only once its last sleeper has left" {
  var queue = RunQueue.new()
  group = queue.add_group()
  expect queue.pick() is none
  member = queue.add(group: group)
  expect run_turn(edit queue) == Turn { task: member, length: 3 * ms }
  queue.sleep(member)
  expect queue.remove_group(group) fails :group_not_empty
  queue.move(member, none)
  expect queue.is_asleep(member) and queue.remove_group(group) == 3 * ms

  _ = queue.add_group()
  expect queue.add(group: group) fails :unknown_group
  expect queue.move(member, group) fails :unknown_group
  expect queue.group_lag(group) fails :unknown_group
  expect queue.elapsed == 3 * ms and queue.charged(member) == 3 * ms
  expect queue.idle == 0 and queue.charged_to_removed == 0
}

test "members that are moved to a new group keep their lags, and the group starts afresh" {
  var queue = RunQueue.new()
  first = queue.add_group()
  (p, q) = (queue.add(group: first), queue.add(group: first))
  expect queue.pick()?.task == p
  queue.advance(2 * ms)
  fresh = queue.add_group()
  for member in [p, q] { queue.move(member, fresh) }
  expect queue.remove_group(first) == 2 * ms
  expect queue.lag(p) == -ms and queue.lag(q) == ms and queue.charged(p) == 2 * ms
  expect queue.group_lag(fresh) == 0 and queue.group_charged(fresh) == 0
  expect queue.pick() == Turn { task: q, length: 3 * ms }
}

test "a steady turnover of groups needs no more memory for each than the one before" {
  var queue = RunQueue.new()
  sizes = List.filled_by(50, _ => sim.bytes_allocated(() => {
    group = queue.add_group()
    _ = queue.remove(queue.add(group: group))
    _ = queue.remove_group(group)
  }))

  expect sizes[1..].all(size => size == sizes[1] and size < 4000)
}

test "a group keeps its room for past members, so it needs no more when they come back" {
  var queue = RunQueue.new()
  tasks = List.filled_by(1000, _ => queue.add())
  group = queue.add_group()
  sizes = List.filled_by(2, _ => sim.bytes_allocated(() => {
    for task in tasks { queue.move(task, group) }
    for task in tasks { queue.move(task, none) }
  }))

  expect sizes[0] > 30 * tasks.size and sizes[1] == 0
}
