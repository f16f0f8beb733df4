// Tests that a task with a short slice runs promptly beside tasks that come and go.

import fairqueue { RunQueue, TaskId, Turn, max_weight }
import random
import ./helpers { ms, second, spread, us }
import ./kernel { Kernel, Terms }

const mixer_terms = Terms { slice: 500 * us }
const heaviest_mixer = Terms { ..mixer_terms, weight: max_weight }
const light = Terms { weight: 15 }

test "light tasks don't hold up the heaviest mixer, beside a loop or a ring" {
  var kernel = Kernel.new()
  (crowd_size, is_loop) = each((1000, true), (100, true), (1000, false))
  crowd = List.filled_by(crowd_size, _ => kernel.add_busy(light))
  mixer = kernel.add_napper(heaviest_mixer, 200 * us, 8 * ms)
  if is_loop {
    kernel.add_loop(Terms {}, 2 * ms, 2 * ms)
  } else {
    _ = kernel.add_ring(List.filled(1000, Terms {}), 2 * ms)
  }

  kernel.run_until(60 * second)
  expect kernel.longest_wait(mixer) <= 10 * ms
  expect crowd.all(task => kernel.charged([task]) > 0) and kernel.charged(crowd) >= 12 * second
}

test "light tasks don't hold up a mixer that sleeps for longer, beside commands of any length" {
  var kernel = Kernel.new()
  crowd = List.filled_by(1000, _ => kernel.add_busy(light))
  mixer = kernel.add_napper(heaviest_mixer, 200 * us, 200 * ms)
  kernel.add_loop(Terms {}, ms, 3 * ms)
  kernel.run_until(60 * second)
  expect kernel.longest_wait(mixer) <= 10 * ms
  expect crowd.all(task => kernel.charged([task]) > 0) and kernel.charged(crowd) >= 12 * second
}

test "a long slice doesn't hold up a mixer, beside a loop or a ring" {
  var kernel = Kernel.new()
  batch = kernel.add_busy(Terms { slice: each(100 * ms, second) })
  mixer = kernel.add_napper(mixer_terms, 200 * us, 8 * ms)
  if each(true, false) {
    kernel.add_loop(Terms {}, 2 * ms, 2 * ms)
  } else {
    _ = kernel.add_ring([Terms {}; 4], ms)
  }

  kernel.run_until(60 * second)
  expect kernel.longest_wait(mixer) <= 10 * ms and kernel.charged([batch]) >= 12 * second
}

// The run is long enough for the busy tasks to have two slices each, at half of their share.
test "no crowd of busy tasks holds up the heaviest mixer, however a job comes and goes" (
  seed: u64,
) {
  var rng = random.new(seed), kernel = Kernel.new()
  group = if rng.below(2) == 0 { kernel.queue.add_group() } else { none }
  size = spread(edit rng, 6)
  busy = Terms {
    weight: rng.between(256, 4096) / size,
    slice: rng.between(20, 60) * ms / size,
    group,
  }

  crowd = List.filled_by(size, _ => kernel.add_busy(busy))
  mixer =
    kernel.add_napper(Terms { ..heaviest_mixer, group }, 200 * us, rng.between(3 * ms, 30 * ms))

  job = Terms {
    weight: rng.between(256, 4096),
    slice: rng.between(500 * us, 5 * ms),
    group,
    is_named: rng.below(2) == 0,
  }

  work = rng.between(500 * us, 3 * ms)
  match rng.below(3) {
    0 => kernel.add_loop(job, work, work)
    1 => kernel.add_loop(job, work / 2, 2 * work)
    else => _ = kernel.add_ring(List.filled(rng.between(3, 20), job), work)
  }

  kernel.run_until(5 * busy.slice * (size * busy.weight + job.weight) / busy.weight)
  expect kernel.longest_wait(mixer) <= 10 * ms
  expect crowd.all(task => kernel.charged([task]) >= busy.slice)
}

test "a newcomer goes ahead of a backlog only if its slice fits in the lead" {
  var queue = RunQueue.new()
  batch = queue.add(slice: 100 * ms)
  for _ in 0..193 {
    command = queue.add()
    expect queue.pick()?.task == command
    queue.advance(2 * ms)
    _ = queue.remove(command)
  }

  expect queue.lag(batch) == 97 * ms and queue.pick()?.task == batch
  queue.advance(40 * ms)
  expect queue.lag(batch) == 77 * ms
  if each(true, false) {
    newcomer = queue.add(slice: 20 * ms)
    expect queue.pick() == Turn { task: newcomer, length: 20 * ms }
  } else {
    _ = queue.add(slice: 25 * ms)
    expect queue.pick() == Turn { task: batch, length: 60 * ms }
  }
}

// Returns the first of eight busy tasks, which has run for 1 ms, and a mixer that's asleep.
fn start_beside_sleeper(edit queue: RunQueue) -> (TaskId, TaskId) {
  busy = List.filled_by(8, _ => queue.add())
  mixer = queue.add(max_weight, 500 * us)
  queue.sleep(mixer)
  expect queue.pick()?.task == busy[0]
  queue.advance(ms)
  (busy[0], mixer)
}

test "an overrun stalls a mixer that slept through it for no longer than the overrun" {
  var queue = RunQueue.new()
  (offender, mixer) = start_beside_sleeper(edit queue)
  queue.advance(2 * ms + second)
  if each(false, true) { _ = queue.remove(offender) }

  queue.wake(mixer)
  woke_at = queue.elapsed
  while queue.pick() is some(turn) and turn.task != mixer { queue.advance(turn.length) }
  expect queue.elapsed - woke_at <= second
}

// Reports a pause as README.md shows.
fn pause(edit queue: RunQueue, length: Int) {
  paused = queue.running()
  if paused is some(task) { queue.sleep(task) }
  queue.advance(length)
  if paused is some(task) { queue.wake(task) }
}

test "a pause that's reported as README.md shows is idle time, and stalls nobody" {
  var queue = RunQueue.new()
  (first, mixer) = start_beside_sleeper(edit queue)
  pause(edit queue, 60 * second)
  expect queue.elapsed == 60 * second + ms and queue.idle == 60 * second
  expect queue.charged(first) == ms and queue.lag(first) == -875 * us
  queue.wake(mixer)
  expect queue.pick()?.task == mixer
}

test "a pause while a member runs changes no lag, and isn't charged to its group" {
  var queue = RunQueue.new()
  group = queue.add_group()
  (p, q, lone) = (queue.add(group: group), queue.add(group: group), queue.add())
  expect queue.pick()?.task == p
  queue.advance(ms)
  pause(edit queue, 60 * second)
  expect queue.idle == 60 * second
  expect [p, q, lone].map(task => queue.lag(task)) == [-500 * us, 500 * us, 500 * us]
  expect queue.group_lag(group) == -500 * us and queue.group_charged(group) == ms
  expect queue.pick() == Turn { task: lone, length: 3 * ms }
}

test "a pause in which nothing is runnable fades the lags, as any sleep does" {
  var queue = RunQueue.new()
  (a, b) = (queue.add(), queue.add())
  expect queue.pick()?.task == a
  queue.advance(3 * ms)
  queue.sleep(a)
  expect queue.pick()?.task == b
  queue.advance(ms)
  expect queue.lag(a) == -ms and queue.lag(b) == ms
  pause(edit queue, 400 * us)
  expect queue.lag(a) == -600 * us and queue.lag(b) == 600 * us
  expect queue.pick() == Turn { task: b, length: 3 * ms }
}

test "a long slice keeps its whole share if the tasks that come and go are in a group" {
  var kernel = Kernel.new()
  batch = kernel.add_busy(Terms { slice: second })
  group = kernel.queue.add_group()
  _ = kernel.add_ring([Terms { group }; 4], ms)
  kernel.run_until(60 * second)
  expect kernel.charged([batch]) >= 29_990 * ms
}
