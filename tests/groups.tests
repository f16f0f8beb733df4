import fairqueue { RunQueue, default_weight, max_weight }

test "a group starts empty, with no lag, and keeps the weight that it was last given" {
  var queue = RunQueue.new()
  (usual, heavy) = (queue.add_group(), queue.add_group(max_weight))
  expect queue.group_weight(usual) == default_weight and queue.group_weight(heavy) == max_weight
  expect queue.pick() is none
  queue.advance(70)
  queue.set_group_weight(heavy, 1)
  expect queue.group_weight(heavy) == 1 and queue.idle == 70
  expect queue.group_lag(heavy) == 0 and queue.group_charged(heavy) == 0
}

test "a removed group's id is refused, even after its slot is reused" {
  var queue = RunQueue.new()
  gone = queue.add_group()
  expect queue.remove_group(gone) == 0
  match each(0..3) {
    0 => expect queue.add_group().slot == gone.slot
    1 => expect queue.add().slot == gone.slot
    else => {}
  }

  expect not queue.has_group(gone) and not RunQueue.new().has_group(gone)
  expect queue.set_group_weight(gone, 1) fails :unknown_group
  expect queue.remove_group(gone) fails :unknown_group
  expect queue.group_weight(gone) fails :unknown_group
  expect queue.group_lag(gone) fails :unknown_group
  expect queue.group_charged(gone) fails :unknown_group
}

test "a removed task's id is refused after a group has taken its slot" {
  var queue = RunQueue.new()
  gone = queue.add()
  _ = queue.remove(gone)
  expect queue.add_group().slot == gone.slot
  expect queue.wake(gone) fails :unknown_task
}
