import sim
import ./units { to_fine }

test "a task takes one line of the cache" {
  expect sim.bytes_allocated(() => { _ = List.filled(1000, Task.new()) }) / 1000 == 64
}

test "a task that has waited has the same account, and wants the same length" (
  weight: Weight,
  debt: Int,
  fraction: u32,
  length: Nanos,
) {
  share = Share { weight, origin: 1 << 40, spent: to_fine(debt) + fraction }
  var task = Task.new()
  task.wait(share, length)

  kept = task.share()
  expect kept.origin * weight + kept.spent == share.origin * weight + share.spent
  expect task.start() == share.start() and task.deadline() == share.deadline(length)
  expect task.remaining() == length
}

test "a vacant slot remembers the next one" (next: u32?) {
  var task = Task.new()
  expect task.next_vacant() is none
  task.vacate(next)
  expect task.next_vacant() == next
}
