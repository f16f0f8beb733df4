// Tests that a busy task keeps running beside tasks that come and go.

import fairqueue { RunQueue }
import random
import ./helpers { ms, second, spread, us }
import ./kernel { Kernel, Terms }

const named = Terms { is_named: true }

test "handoffs round a ring don't starve a busy task, or hold up a later mixer" {
  var kernel = Kernel.new()
  busy = kernel.add_busy()
  ring = kernel.add_ring([named; 4], ms)
  kernel.run_until(60 * second)
  expect kernel.charged([busy]) >= 12 * second and kernel.longest_wait(busy) < 50 * ms
  expect kernel.charged(ring) >= 12 * second

  for task in ring { kernel.queue.sleep(task) }
  mixer = kernel.add_napper(Terms { slice: 500 * us }, 200 * us, second)
  kernel.run_until(60 * second + 20 * ms)
  expect kernel.longest_wait(mixer) <= 10 * ms
}

test "handoffs round a ring don't starve a fellow member" {
  var kernel = Kernel.new()
  group = kernel.queue.add_group()
  busy = kernel.add_busy(Terms { group })
  _ = kernel.add_ring([Terms { ..named, group }; 4], ms)
  kernel.run_until(60 * second)
  expect kernel.charged([busy]) >= 12 * second
}

test "handoffs round a ring of groups don't starve a lone task" {
  var kernel = Kernel.new()
  busy = kernel.add_busy()
  members = List.filled_by(4, _ => Terms { ..named, group: kernel.queue.add_group() })
  _ = kernel.add_ring(members, ms)
  kernel.run_until(60 * second)
  expect kernel.charged([busy]) >= 12 * second
}

test "handoffs to commands don't starve a busy task, with a shell or without" {
  var kernel = Kernel.new()
  busy = kernel.add_busy()
  if each(true, false) { kernel.add_shell(50 * us, ms) } else { kernel.add_loop(named, ms, ms) }
  kernel.run_until(60 * second)
  expect kernel.charged([busy]) >= 12 * second and kernel.longest_wait(busy) < 50 * ms
}

// The busy task's share is counted as if five of the heaviest tasks were always runnable beside it,
// at half pace. It may be a few of its own slices short of that, and a few of theirs.
test "a busy task gets its share, however others come and go and whoever is named" (seed: u64) {
  var rng = random.new(seed), queue = RunQueue.new()
  home = each(none, queue.add_group())
  (weight, slice) = (spread(edit rng, 3), spread(edit rng, 8))
  busy = queue.add(weight, slice, home)
  (heaviest, longest) = (spread(edit rng, 3), spread(edit rng, 8))
  has_handoffs = each(false, true)
  (percent_new, percent_grouped) = (50 * rng.below(3), 50 * rng.below(3))

  // Most of the others are asleep. Beside a lone task, some may be in groups of their own.
  places = List.filled_by(20, _ => home else {
    if rng.below(100) < percent_grouped { queue.add_group(heaviest) } else { none }
  })

  var others = places.map(place => queue.add(heaviest, longest, place))
  var awake = List.filled_by(1 + rng.below(5), at => at)
  for task in others[awake.size..] { queue.sleep(task) }

  for _ in 0..1500 {
    favorite = others[awake[rng.below(awake.size)]]
    next = if has_handoffs { queue.hand_off(favorite) } else { queue.pick() }
    turn = next else panic("the busy task is runnable")
    queue.advance(if turn.task == busy { turn.length } else { 1 + rng.below(turn.length) })

    // A task goes just when it's deepest in debt, and another takes its place.
    if awake.find_where(at => others[at] == turn.task) is some(position) {
      queue.sleep(turn.task)
      _ = awake.remove(position)
      var at = rng.below(others.size)
      while awake.has(at) { at = rng.below(others.size) }
      awake.push(at)
      (new_weight, new_slice) = (1 + rng.below(heaviest), 1 + rng.below(longest))
      if rng.below(100) < percent_new {
        _ = queue.remove(others[at])
        others[at] = queue.add(new_weight, new_slice, places[at])
      } else if rng.below(2) == 0 {
        queue.set_weight(others[at], new_weight)
      } else {
        queue.set_slice(others[at], new_slice)
      }

      queue.wake(others[at])
    }

    share = queue.elapsed * weight / (2 * (weight + 5 * heaviest))
    expect queue.charged(busy) >= share - 3 * (slice + longest)
  }
}

test "handoffs to newcomers that stay don't starve a busy task" {
  var queue = RunQueue.new()
  group = each(none, queue.add_group())
  busy = queue.add(group: group)
  for _ in 0..1000 {
    turn = queue.hand_off(queue.add(1, group: group)) else panic("the busy task is runnable")
    queue.advance(turn.length)
    expect queue.charged(busy) >= queue.elapsed / 2 - 6 * ms
  }
}

// Such a task's deadline is long past, so it looks as if it had been kept waiting.
test "a task that earns time while it's heavy and spends it while it's light starves nobody" {
  var queue = RunQueue.new()
  (heavy, short) = (each(1024, 8192), each(100 * us, ms))
  busy = queue.add()
  hoarder = queue.add(heavy, second)
  while queue.elapsed < 2 * second {
    command = queue.add(heavy, short)
    queue.advance(queue.pick()?.length else panic("the busy task is runnable"))
    _ = queue.remove(command)
    if not (2 * short <= queue.lag(hoarder) <= 10 * ms) {
      is_rich = queue.lag(hoarder) > 10 * ms
      queue.set_weight(hoarder, if is_rich { 1 } else { heavy })
      queue.set_slice(hoarder, if is_rich { short } else { second })
    }

    expect queue.charged(busy) >= queue.elapsed * 1024 / (2 * (1024 + 2 * heavy)) - 12 * ms
  }
}
