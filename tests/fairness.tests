// Tests that tasks get their shares, and that no task or job can take more. They use only what a
// caller can see, and know nothing of how the queue decides.

import fairqueue { RunQueue, Slice, TaskId, Weight, max_weight }
import random
import ./helpers { spread }

data Hog { id: TaskId, weight: Weight, slice: Slice }

test "tasks that stay runnable are never more than two of their slices from their ideal shares" (
  seed: u64,
) {
  var rng = random.new(seed), queue = RunQueue.new(), hogs = List<Hog>()
  weight_bits = each(2, 20)
  for _ in 0..each(2, 5, 20) {
    weight = spread(edit rng, weight_bits)
    slice = spread(edit rng, 20)
    hogs.push(Hog { id: queue.add(weight, slice), weight, slice })
  }

  total_weight = hogs.sum(hog => hog.weight)
  for _ in 0..500 {
    queue.advance(queue.pick()?.length else panic("a hog is runnable"))
    for hog in hogs {
      owed = queue.elapsed * hog.weight / total_weight - queue.charged(hog.id)
      expect -hog.slice <= owed <= 2 * hog.slice

      // The clock's rounding can carry a lag into the next nanosecond.
      expect 0 <= queue.lag(hog.id) - owed <= 1
    }
  }
}

test "members that stay runnable are never more than two of their slices from their ideal shares" (
  seed: u64,
) {
  var rng = random.new(seed), queue = RunQueue.new(), hogs = List<Hog>()
  group = queue.add_group(spread(edit rng, 3))
  for _ in 0..2 { _ = queue.add(spread(edit rng, 3), spread(edit rng, 20)) }
  weight_bits = each(2, 20)
  for _ in 0..each(2, 10) {
    (weight, slice) = (spread(edit rng, weight_bits), spread(edit rng, 20))
    hogs.push(Hog { id: queue.add(weight, slice, group), weight, slice })
  }

  total_weight = hogs.sum(hog => hog.weight)
  for _ in 0..500 {
    queue.advance(queue.pick()?.length else panic("a hog is runnable"))
    for hog in hogs {
      owed = queue.group_charged(group) * hog.weight / total_weight - queue.charged(hog.id)
      expect -hog.slice <= owed <= 2 * hog.slice
    }
  }
}

test "a task can't get more than its share by sleeping after each turn" {
  var queue = RunQueue.new()
  (cheat_weight, honest_weight) = each((1, 1), (1, 20), (20, 1), (max_weight, max_weight / 8))
  nap = each(0, 1, 100, 1000, 5000)
  cheat = queue.add(cheat_weight, each(50, 1000))
  honest = queue.add(honest_weight, 1000)
  var wakes_at = 0
  while queue.elapsed < 300_000 {
    if queue.elapsed >= wakes_at { queue.wake(cheat) }
    turn = queue.pick() else panic("the honest task is runnable")
    is_cut = queue.is_asleep(cheat) and wakes_at < queue.elapsed + turn.length
    queue.advance(if is_cut { wakes_at - queue.elapsed } else { turn.length })
    if turn.task == cheat {
      queue.sleep(cheat)
      wakes_at = queue.elapsed + nap
    }

    fair_share = queue.elapsed * honest_weight / (honest_weight + cheat_weight)
    expect queue.charged(honest) >= fair_share - 2000
  }
}

test "a task that sleeps after each turn gains no more than the time that a heavy task blocks for" {
  var queue = RunQueue.new()
  (server_weight, cheat_weight) = (88_761, each(1024, 1277))
  (burst, block, nap) = (3000, each(10, 100), each(3500, 7000))
  server = queue.add(server_weight, burst)
  cheat = queue.add(cheat_weight, burst)
  _background = queue.add(each(1, 15, 512), burst)
  var wakes_at = Map<u32, Int>(), blocked = 0
  while queue.elapsed < 3_000_000 {
    for task in [server, cheat] {
      if wakes_at.get(task.slot) == queue.elapsed { queue.wake(task) }
    }

    turn = queue.pick() else panic("the background task is runnable")
    var length = turn.length
    for _, time in wakes_at {
      if time > queue.elapsed { length = min(length, time - queue.elapsed) }
    }

    if turn.task == server { length = min(length, burst - queue.charged(server) % burst) }
    if queue.is_asleep(server) { blocked += length }
    queue.advance(length)
    if turn.task == cheat or (turn.task == server and queue.charged(server) % burst == 0) {
      queue.sleep(turn.task)
      wakes_at[turn.task.slot] = queue.elapsed + if turn.task == cheat { nap } else { block }
    }
  }

  share = queue.elapsed * cheat_weight / server_weight
  expect queue.charged(cheat) <= share + blocked + burst
}

test "when a crowd leaves, the heavy tasks that stay neither starve nor shut out a newcomer" {
  var queue = RunQueue.new()
  crowd = List.filled_by(1000, _ => queue.add(1, 1000))
  for _ in 0..500 { queue.advance(queue.pick()?.length else 0) }

  // Either the debtors or the creditors leave, with a great deal of lag between them.
  debtors_leave = each(true, false)
  var heavy = List<TaskId>()
  for _ in 0..2 { heavy.push(queue.add(10_000, 1000)) }
  for task in crowd {
    if (queue.lag(task) < 0) == debtors_leave { _ = queue.remove(task) }
  }

  for _ in 0..100 { queue.advance(queue.pick()?.length else 0) }
  heavy.push(queue.add(10_000, 1000))
  before = heavy.map(task => queue.charged(task))
  for _ in 0..30 { queue.advance(queue.pick()?.length else 0) }
  for at, task in heavy { expect queue.charged(task) - before[at] >= 4000 }
}

test "whatever a job does with its members, a busy rival gets its share" (seed: u64) {
  var rng = random.new(seed), queue = RunQueue.new(), members = List<TaskId>()
  (job_weight, rival_weight) = each((1, 1), (15, 1024), (1024, 15), (max_weight, max_weight / 8))
  job = queue.add_group(job_weight)
  rival = queue.add(rival_weight, 1024, each(none, queue.add_group(rival_weight)))
  has_handoffs = each(false, true)
  for _ in 0..500 {
    (weight, slice) = (spread(edit rng, 20), spread(edit rng, 10))
    if rng.below(3) == 0 { members.push(queue.add(weight, slice, job)) }
    if rng.choice(members) is some(member) {
      match rng.below(4) {
        0 => queue.set_weight(member, weight)
        1 => queue.set_slice(member, slice)
        else => queue.wake(member)
      }
    }

    // A member leaves or sleeps just when it's deepest in debt.
    named = if has_handoffs { members.last() } else { none }
    chosen = if named is some(member) { queue.hand_off(member) } else { queue.pick() }
    turn = chosen else panic("the rival is runnable")
    queue.advance(turn.length)
    if members.find(turn.task) is some(at) {
      if rng.below(2) == 0 { _ = queue.remove(members.remove(at)) } else { queue.sleep(turn.task) }
    }

    fair_share = queue.elapsed * rival_weight / (rival_weight + job_weight)
    expect queue.charged(rival) >= fair_share - 2 * 1024
  }
}
