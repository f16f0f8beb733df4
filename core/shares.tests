import random
import ./units { far_future, floor_nanos }

fn VirtualClock.nanos_owed(self, share: Share) -> Int { floor_nanos(@lag(share)) }

fn VirtualClock.charge(edit self, edit runner: Share, length: Nanos, stretch: CatchUp?) {
  runner = runner.after(length)
  if stretch is some(catch_up) { @catch_up(length, catch_up) } else { @pass(length) }
}

test "time is earned in proportion to weight" {
  var clock = VirtualClock.new()
  var light = clock.join(1, 0)
  heavy = clock.join(3, 0)
  clock.charge(edit light, 400, none)
  expect clock.nanos_owed(light) == -300 and clock.nanos_owed(heavy) == 300
  expect heavy.start <= clock.reading < light.start
}

test "rounding doesn't build up, however the time is split" {
  var whole = VirtualClock.new(), split = VirtualClock.new()
  var once = whole.join(7, 0), often = split.join(7, 0)
  weight = each(2, 1000, max_weight)
  _ = whole.join(weight, 0)
  _ = split.join(weight, 0)
  whole.charge(edit once, 5000, none)
  for _ in 0..5000 { split.charge(edit often, 1, none) }
  expect split == whole and 0 <= split.total_lag < split.total_weight
}

test "the surplus that a debtor leaves takes half of the time until it's paid" {
  var clock = VirtualClock.new()
  var creditor = clock.join(1, to_fine(100))
  clock.charge(edit creditor, 60, none)
  expect clock.nanos_owed(creditor) == 70
  clock.charge(edit creditor, 1000, none)
  expect clock.lag(creditor) == 0 and clock.total_lag == 0
}

test "the clock hurries while everyone is in debt, and then goes back to its usual pace" {
  var clock = VirtualClock.new()
  var runner = clock.join(1, to_fine(-10))
  waiter = clock.join(4, to_fine(-100))
  catch_up = CatchUp { until: waiter.start, heaviest: 4 }
  clock.charge(edit runner, 60, catch_up)
  expect clock.nanos_owed(waiter) == -40
  clock.charge(edit runner, 40 + 50, catch_up)
  expect clock.nanos_owed(waiter) == 40
  expect clock.total_lag == clock.lag(runner) + clock.lag(waiter)
}

test "a debtor that runs alone gets just its share, so its debt stays" {
  var clock = VirtualClock.new()
  var runner = clock.join(2, to_fine(-10))
  clock.charge(edit runner, 1000, CatchUp { until: far_future, heaviest: 2 })
  expect clock.nanos_owed(runner) == -10
}

test "time_until is the least time that brings the clock to its target" {
  var clock = VirtualClock.new()
  var runner = clock.join(each(1, 7, max_weight), to_fine(each(-50, 0, 9, 5000)))
  waiter = clock.join(each(1, 3), to_fine(-40))
  length = clock.time_until(waiter.start, Int.max_value())
  expect clock.time_until(waiter.start, 3) == 3
  clock.charge(edit runner, length - 1, none)
  expect clock.reading < waiter.start
  clock.charge(edit runner, 1, none)
  expect clock.reading >= waiter.start
}

test "time_to_catch_up is the least time that ends the stretch" {
  var clock = VirtualClock.new()
  var runner = clock.join(7, to_fine(-1))
  waiter = clock.join(3, to_fine(-40))
  stretch = CatchUp { until: waiter.start, heaviest: 7 }
  expect clock.time_to_catch_up(stretch, 1000) == 94 and clock.time_to_catch_up(stretch, 3) == 3
  clock.charge(edit runner, 93, stretch)
  expect clock.lag(waiter) < 0
  clock.charge(edit runner, 1, stretch)
  expect clock.lag(waiter) >= 0
}

test "the quick ways agree with the general ones, up to the longest short turn" (seed: u64) {
  var rng = random.new(seed), clock = VirtualClock.new()
  lag = ((i128(rng.next()) * 4) >> rng.below(66)) * each(-1, 1)
  share = clock.join(1 + rng.below(1 << rng.below(21)), lag)
  clock.total_weight = each(clock.total_weight, max_weight << 32)
  length = each(0, 1 + rng.below(units.max_short), units.max_short, units.max_short + 1)

  distance = 1 + rng.below(1 << rng.below(63))
  expect clock.time_to_move(distance, length) == clock.time_until(distance, length)
  expect clock.lag(share.after(length)) == lag - to_fine(length)

  var general = copy clock
  clock.pass(length)
  general.share_out(to_fine(length))
  expect clock == general
}
