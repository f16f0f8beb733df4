// Checks the rules with a hundred thousand tasks, which is too slow for an unoptimized test.

import fairqueue { Nanos, RunQueue, Slice, TaskId, Turn, Weight, max_weight }
import random

const crowd_size = 100_000

data Member { id: TaskId, weight: Weight, slice: Slice }

type Crowd { queue: RunQueue, members: List<Member>, rng: random.Rng }

fn Crowd.new() -> Crowd {
  var crowd = Crowd { queue: RunQueue.new(), members: [], rng: random.new(1) }
  for _ in 0..crowd_size {
    member = crowd.add_task()
    crowd.members.push(member)
  }

  crowd
}

fn Crowd.add_task(edit self) -> Member {
  weight = 1 + @rng.below(2000)
  slice = 1_000_000 + @rng.below(9_000_000)
  Member { id: @queue.add(weight, slice), weight, slice }
}

fn Crowd.run_turn(edit self) -> TaskId {
  turn = @queue.pick() else panic("nobody was picked")
  if @queue.lag(turn.task) < 0 {
    for member in @members {
      is_owed = not @queue.is_asleep(member.id) and @queue.lag(member.id) >= 0
      check(not is_owed, "a debtor was chosen while another task was eligible")
    }
  }

  @queue.advance(turn.length)
  turn.task
}

fn Crowd.change_a_task(edit self) {
  at = @rng.below(crowd_size)
  id = @members[at].id
  match @rng.below(8) {
    0 | 1 => @queue.sleep(id)
    2 => @queue.set_weight(id, 1 + @rng.below(2000))
    3 => {
      _ = @queue.remove(id)
      @members[at] = @add_task()
    }
    else => @queue.wake(id)
  }
}

fn Crowd.check_accounts(self) {
  var total = @queue.charged_to_removed + @queue.idle
  for member in @members { total += @queue.charged(member.id) }
  check(total == @queue.elapsed, "the accounts don't add up")
}

fn check(holds: Bool, problem: Str) {
  if not holds { panic("{problem}") }
}

fn check_shares() {
  var crowd = Crowd.new()
  for _ in 0..10 * crowd_size { _ = crowd.run_turn() }

  total_weight = crowd.members.sum(member => member.weight)
  for member in crowd.members {
    ideal = i128(crowd.queue.elapsed) * member.weight / total_weight
    owed = ideal - crowd.queue.charged(member.id)
    check(-member.slice <= owed <= 2 * member.slice, "a task is far from its share")
  }

  crowd.check_accounts()
}

// A task with a short slice wakes about once a second, and stays well within its share.
fn longest_wait_amid_changes() -> Nanos {
  var crowd = Crowd.new(), longest_wait = 0
  prompt = crowd.queue.add(max_weight, 100_000)
  for _ in 0..3000 {
    crowd.queue.sleep(prompt)
    for _ in 0..200 {
      crowd.change_a_task()
      _ = crowd.run_turn()
    }

    crowd.queue.wake(prompt)
    woke_at = crowd.queue.elapsed
    while crowd.queue.pick()?.task != prompt { _ = crowd.run_turn() }
    longest_wait = max(longest_wait, crowd.queue.elapsed - woke_at)
    _ = crowd.run_turn()
  }

  _ = crowd.queue.remove(prompt)
  crowd.check_accounts()
  longest_wait
}

fn check_handoffs() {
  var queue = RunQueue.new()
  tasks = List.filled_by(crowd_size, _ => queue.add())
  for task in reverse tasks {
    check(queue.hand_off(task) == Turn { task, length: 3_000_000 }, "a handoff gave another turn")
    queue.advance(3_000_000)
  }

  check(tasks.all(task => queue.charged(task) == 3_000_000), "a task wasn't charged for its turn")
  check(queue.elapsed == 300_000_000_000, "the accounts don't add up")
}

// Beside a loop of 2 ms commands, each light task has two turns, and the mixer wakes every 8 ms.
fn check_backlog() {
  var queue = RunQueue.new()
  tasks = List.filled_by(crowd_size, _ => queue.add(15))
  mixer = queue.add(max_weight, 500_000)
  var command = queue.add(), wakes_at = 0
  while queue.elapsed < 1_800_000_000_000 {
    if queue.elapsed == wakes_at { queue.wake(mixer) }

    turn = queue.pick() else panic("the light tasks are runnable")
    check(turn.task == mixer or queue.is_asleep(mixer), "the mixer had to wait")
    if turn.task == mixer {
      queue.advance(200_000)
      queue.sleep(mixer)
      wakes_at = queue.elapsed + 8_000_000
      continue
    }

    work = if turn.task == command { 2_000_000 - queue.charged(command) } else { turn.length }
    queue.advance(min(min(turn.length, work), wakes_at - queue.elapsed))
    if queue.charged(command) == 2_000_000 {
      _ = queue.remove(command)
      command = queue.add()
    }
  }

  check(tasks.all(task => queue.charged(task) >= 6_000_000), "a light task missed a turn")
}

fn main() {
  check_backlog()
  check_shares()
  check_handoffs()
  check(longest_wait_amid_changes() == 0, "a task had to wait for its short turn")
}
