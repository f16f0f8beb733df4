// Tests that a busy task keeps running beside tasks that come and go.

import ./kernel { Kernel, Terms, ms, second, us }

const named = Terms { is_named: true }

test "handoffs round a ring don't starve a busy task, or hold up a later mixer" {
  var kernel = Kernel.new()
  busy = kernel.add_busy()
  ring = kernel.add_ring([named; 4], ms)
  kernel.run_until(60 * second)
  expect kernel.charged([busy]) >= 12 * second and kernel.longest_wait(busy) < 50 * ms
  expect kernel.charged(ring) >= 12 * second

  for task in ring { kernel.queue.sleep(task) }
  mixer = kernel.add_napper(Terms { slice: 500 * us }, 200 * us, second)
  kernel.run_until(60 * second + 20 * ms)
  expect kernel.longest_wait(mixer) <= 10 * ms
}

test "handoffs round a ring don't starve a fellow member" {
  var kernel = Kernel.new()
  group = kernel.queue.add_group()
  busy = kernel.add_busy(Terms { group })
  _ = kernel.add_ring([Terms { ..named, group }; 4], ms)
  kernel.run_until(60 * second)
  expect kernel.charged([busy]) >= 12 * second
}

test "handoffs round a ring of groups don't starve a lone task" {
  var kernel = Kernel.new()
  busy = kernel.add_busy()
  members = List.filled_by(4, _ => Terms { ..named, group: kernel.queue.add_group() })
  _ = kernel.add_ring(members, ms)
  kernel.run_until(60 * second)
  expect kernel.charged([busy]) >= 12 * second
}

test "handoffs to commands don't starve a busy task, with a shell or without" {
  var kernel = Kernel.new()
  busy = kernel.add_busy()
  if each(true, false) { kernel.add_shell(50 * us, ms) } else { kernel.add_loop(named, ms, ms) }
  kernel.run_until(60 * second)
  expect kernel.charged([busy]) >= 12 * second and kernel.longest_wait(busy) < 50 * ms
}
