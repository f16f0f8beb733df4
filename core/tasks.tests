import sim
import ./naps { NapClock }
import ./units { to_fine }

test "a task takes one line of the cache" {
  expect sim.bytes_allocated(() => { _ = List.filled(1000, Task.new()) }) / 1000 == 64
}

test "a task keeps its share and its deadline, however distant" (
  weight: Weight,
  length: Nanos,
  early: HeadStart,
) {
  share = Share { weight, start: -5, remainder: weight - 1 }
  var task = Task.new()
  task.set_share(share)
  head_start = each(0, early)
  task.request(length, head_start)
  expect task.is_runnable() and task.share() == share and task.remaining == length
  expect task.deadline() == share.after(length).start - i128(head_start) * (1 << 20)
  expect task.head_start() == head_start
}

test "a sleeper keeps its nap" (weight: Weight, lag: Int, elapsed: Nanos) {
  var clock = NapClock.new()
  clock.follow(1 << 100, elapsed)
  nap = Nap.new(weight, to_fine(lag), clock)
  var task = Task.new()
  task.sleep(nap)
  expect task.is_asleep() and task.nap() == nap
}

test "a vacant slot remembers the next one" (next: u32?) {
  var task = Task.new()
  expect task.next_vacant() is none
  task.vacate(next)
  expect task.next_vacant() == next
}
