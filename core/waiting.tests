import random
import ./front { lanes }
import ./ranks { deadline_rank }
import ./shares { Share }

// The plain version is a list that's searched in full. Each task starts within `reach` of the
// clock.
type Pair {
  waiting: Waiting = Waiting.new(),
  tasks: List<Task> = [],
  plain: List<u32> = [],
  free: List<u32> = [],
  clock: VirtualTime = 0,
  rng: random.Rng,
  reach: VirtualTime,
}

fn Pair.rank(self, slot: u32) -> (VirtualTime, u32) { (@tasks[slot].deadline(), slot) }

fn Pair.earliest_start(self, slots: [u32]) -> VirtualTime {
  slots.map(slot => @tasks[slot].start()).min() else far_future
}

fn Pair.insert(edit self, start: VirtualTime, length: Int, weight: Weight) {
  if @free.is_empty() {
    @free.push(u32(@tasks.size))
    @tasks.push(Task.new())
    @waiting.reserve(@tasks, @tasks.size)
  }

  slot = @free.swap_remove(@rng.below(@free.size))
  @tasks[slot].slice = 1 + @rng.below(1000)
  @tasks[slot].set_share(Share { weight, start, remainder: weight - 1 })
  @tasks[slot].request(length, 0)
  @waiting.insert(@tasks, slot)
  @plain.push(slot)
}

fn Pair.move_clock(edit self, step: VirtualTime) {
  @clock += step
  @waiting.set_clock(@tasks, @clock)
}

fn Pair.insert_any(edit self) {
  start = @clock + @reach * @rng.between(-20, 100) / 100
  length = Int((@reach >> 40) * @rng.below(100) / 100)
  weight = 1 + @rng.below(3)
  @insert(start, length, weight)
}

fn Pair.remove_any(edit self) {
  if @plain.is_empty() { return }

  slot = @plain.swap_remove(@rng.below(@plain.size))
  @waiting.remove(@tasks, slot)
  @free.push(slot)
}

fn Pair.choose(edit self) {
  earliest = @earliest_start(@plain)
  expect @waiting.is_empty() == @plain.is_empty()
  expect max(@waiting.earliest_start(@tasks), @clock) == max(earliest, @clock)
  expect @waiting.heaviest(@tasks) == (@plain.map(slot => @tasks[slot].weight).max() else 1)
  expect @waiting.shortest_slice(@tasks, 1)
    == (@plain.map(slot => @tasks[slot].slice).min() else Int.max_value())

  eligible = @plain.filter(slot => @tasks[slot].start() <= max(@clock, earliest))
  found = @waiting.choose(@tasks)
  expect found?.slot == eligible.min_by(slot => @rank(slot))

  choice = found else return
  @plain.retain(slot => slot != choice.slot)
  @free.push(choice.slot)
  expect choice.is_spare == (earliest > @clock)
  if choice.is_spare { return }

  overtaken_at = @earliest_start(@plain.filter(slot => @rank(slot) < @rank(choice.slot)))
  expect @waiting.overtaken_at(@tasks, deadline_rank(@tasks, choice.slot)) == overtaken_at
  expect 0 < choice.leads_for <= overtaken_at - @clock
  if choice.is_exact { expect @clock + choice.leads_for == overtaken_at }
}

test "every choice agrees with a search of all the tasks" {
  size = each(3, lanes - 4, lanes + 10, 200)

  // Times are too close for a lane or a key to tell apart, or far apart, or too far for one to
  // hold.
  reach = i128(1) << each(4, 30, 50, 66, 95)
  slowness = each(1, 50)
  var pair = Pair { rng: random.new(size), reach }
  for _ in 0..size { pair.insert_any() }

  for _ in 0..600 {
    pair.choose()
    if pair.rng.below(5) == 0 { pair.remove_any() }
    while pair.plain.size < size { pair.insert_any() }

    // Now and then a crowd becomes eligible at once, or the clock stops until nobody is.
    if pair.rng.below(200) == 0 { pair.move_clock(reach) }
    if pair.rng.below(slowness) == 0 { pair.move_clock(reach / size + 1) }
  }

  while not pair.plain.is_empty() { pair.choose() }
  pair.choose()
}

test "a tree that has been emptied by removals takes tasks again" {
  var pair = Pair { rng: random.new(1), reach: 0 }
  is_eligible = each(true, false)
  for at in 0..2 * lanes {
    pair.insert(if is_eligible { 0 } else { at + 1 }, at, 1)
  }

  while not pair.plain.is_empty() { pair.remove_any() }

  pair.insert(if is_eligible { 0 } else { 1000 }, 1000, 1)
  pair.choose()
}

test "a choice moves only a few tasks when a crowd becomes eligible at once" {
  var pair = Pair { rng: random.new(1), reach: 0 }
  for at in 0..1000 { pair.insert(1000, 1000 - at, 1) }
  pair.move_clock(1000)
  pair.choose()

  var left = 0
  while not pair.waiting.forest.is_empty(:by_start) {
    left += pair.waiting.forest.take_first(:by_start, pair.tasks).members().size
  }

  expect left >= 1000 - 2 * lanes
}

test "a task that joins the tree behind a crowd is chosen as soon as it's eligible" {
  var pair = Pair { rng: random.new(1), reach: 0 }
  for _ in 0..300 { pair.insert(1000, 50, 1) }
  pair.move_clock(1000)
  pair.choose()
  expect pair.waiting.crowd_floor is not none

  pair.insert(1001, 1, 1)
  pair.choose()
  pair.move_clock(1)
  while not pair.plain.is_empty() { pair.choose() }
}

test "a tie goes to the lower slot, though a lane's urgency holds only part of it" {
  var pair = Pair { rng: random.new(1), reach: 0, tasks: List.filled(4 << 16, Task.new()) }
  size = each(12, 200)
  pair.waiting.reserve(pair.tasks, size)
  pair.free = List.filled_by(size, at => u32((at % 4) * (1 << 16) + at / 4))
  for _ in 0..size {
    start = pair.rng.below(3)
    pair.insert(start, 1, 1)
  }

  pair.move_clock(each(0, 2))
  while not pair.plain.is_empty() { pair.choose() }
}
