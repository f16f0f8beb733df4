import random
import ./shares { Share }

// At a weight of 1, each nanosecond puts the deadline 2^40 after the start.
fn waiting_task(start: VirtualTime, length: Int, weight: Int = 1, slice: Int = 1) -> Task {
  var task = Task.new()
  task.slice = slice
  task.set_share(Share { weight, start, remainder: weight - 1 })
  task.request(length, 0)
  task
}

fn Rank.pair(self) -> (VirtualTime, u32) { (@time, @slot) }

fn plain_first(ranks: [Rank]) -> Rank { ranks.min_by(rank => rank.pair()) else last_rank }

fn expect_summary(summary: Summary, tasks: [Task], slots: [u32]) {
  expect summary.first_deadline() == plain_first(slots.map(slot => deadline_rank(tasks, slot)))
  expect summary.shortest_slice == (slots.map(slot => tasks[slot].slice).min() else Int.max_value())
  expect summary.heaviest == (slots.map(slot => tasks[slot].weight).max() else 1)
}

// Returns a subtree's slots in order, and checks its sizes, floors and summaries on the way.
fn Forest.checked_slots(
  self,
  node: Node,
  order: Order,
  tasks: [Task],
  is_first: Bool,
) -> List<u32> {
  head = @head(node)
  expect node == @trees[Int(order)].root
    or head.size >= if node.height == 0 { min_leaf } else { min_branch }
  expect not @is_full(node) and (is_first or not head.is_stale)

  var slots = List<u32>()
  if node.height == 0 {
    slots = @slots(node).sorted_by(slot => order.rank(tasks, slot).pair())
  } else {
    for at in 0..Int(head.size) {
      child = @child(node, at)
      below = @checked_slots(child, order, tasks, is_first and at == 0)
      if slots.last() is some(last) {
        floor = @head(child).floor
        expect order.rank(tasks, last).pair() < floor.pair() <= order.rank(tasks, below[0]).pair()
        expect @branches[node.link].keys[at] == key_of(floor.time)
      }

      slots.extend(below)
    }
  }

  expect_summary(@summary_of(node), tasks, slots)
  slots
}

// The plain version of a tree is a sorted list.
type Pair { forest: Forest, order: Order, tasks: List<Task>, sorted: List<u32> = [] }

fn Pair.new(order: Order, take tasks: List<Task>) -> Pair {
  var forest = Forest.new()
  forest.reserve(tasks.size)
  Pair { forest, order, tasks }
}

fn Pair.insert(edit self, slot: u32) {
  @forest.insert(@order, @tasks, slot)
  rank = @order.rank(@tasks, slot).pair()
  at = @sorted.partition_point(other => @order.rank(@tasks, other).pair() < rank)
  @sorted.insert(at, slot)
}

fn Pair.remove(edit self, at: Size) -> u32 {
  slot = @sorted.remove(at)
  expect @forest.remove(@order, @tasks, slot)
  expect not @forest.remove(@order, @tasks, slot)
  slot
}

fn Pair.take_first(edit self) -> List<u32> {
  batch = @forest.take_first(@order, @tasks)
  taken = copy batch.members()
  expect taken.size < full_leaf and taken.is_empty() == @sorted.is_empty()
  expect taken.sorted() == @sorted[..taken.size].sorted()
  expect taken.all(slot => @order.rank(@tasks, slot).is_before(@forest.floor(@order)))
  @sorted.remove_range(0, taken.size)
  taken
}

fn Pair.root(self) -> Node { @forest.trees[Int(@order)].root }

fn Pair.check(self) {
  inbox = @forest.inbox(@order)
  expect inbox.all(slot => @sorted.has(slot))
  expect @forest.checked_slots(@root(), @order, @tasks, true)
    == @sorted.filter(slot => not inbox.has(slot))
  expect_summary(@forest.summary(@order, @tasks), @tasks, @sorted)
  expect @forest.is_empty(@order) == @sorted.is_empty()
  expect @sorted.all(slot => not @order.rank(@tasks, slot).is_before(@forest.floor(@order)))
}

// Searches with this task's start and deadline.
fn Pair.check_searches(self, probe: u32) {
  clock = @tasks[probe].start()
  eligible = @sorted.filter(slot => @tasks[slot].start() <= clock)
  expect @forest.first_eligible(@tasks, clock)
    == plain_first(eligible.map(slot => deadline_rank(@tasks, slot)))

  rank = deadline_rank(@tasks, probe)
  overtakers = @sorted.filter(slot => deadline_rank(@tasks, slot).pair() < rank.pair())
  expect @forest.earliest_start_before(@tasks, rank)
    == (overtakers.map(slot => @tasks[slot].start()).min() else far_future)
}

test "an empty tree has nothing eligible" {
  var pair = Pair.new(:by_start, [waiting_task(0, 1)])
  expect pair.forest.first_eligible(pair.tasks, 100) == last_rank
  expect pair.forest.earliest_start_before(pair.tasks, last_rank) == far_future
  expect pair.take_first().is_empty()
  pair.check()
}

test "a search skips an earlier deadline that hasn't started, and says when it will" {
  var pair = Pair.new(:by_start, [waiting_task(5, 1), waiting_task(0, 2)])
  for slot in [u32(0), 1] { pair.insert(slot) }
  (urgent, patient) = (deadline_rank(pair.tasks, 0), deadline_rank(pair.tasks, 1))
  expect pair.forest.first_eligible(pair.tasks, -1) == last_rank
  expect pair.forest.first_eligible(pair.tasks, 4) == patient
  expect pair.forest.first_eligible(pair.tasks, 5) == urgent
  expect pair.forest.earliest_start_before(pair.tasks, patient) == 5
  expect pair.forest.earliest_start_before(pair.tasks, urgent) == far_future
}

test "a tree stays sound, and agrees with a sorted list, as it fills and empties" {
  var rng = random.new(1)
  size = each(3, 40, 100, 900)

  // The keys are all equal, often equal, mostly different, and mostly out of range.
  spacing = i128(1) << each(0, 21, 40, 90)
  tasks = List.filled_by(size, _ => {
    start = (rng.below(size) - size / 2) * spacing
    waiting_task(start, rng.below(size / 2), 1 + rng.below(50), 1 + rng.below(500))
  })

  var pair = Pair.new(each(Order.all), tasks), free = List.filled_by(size, slot => u32(slot))

  // Each phase ends when the tree has this many tasks.
  for goal in [size, size / 4, size, 0] {
    while pair.sorted.size != goal {
      is_insert = (pair.sorted.size < goal) == (rng.below(5) > 0)
      if rng.below(60) == 0 {
        free.extend(pair.take_first())
      } else if is_insert and not free.is_empty() {
        pair.insert(free.swap_remove(rng.below(free.size)))
      } else if not pair.sorted.is_empty() {
        free.push(pair.remove(rng.below(pair.sorted.size)))
      }

      if rng.below(size) >= 30 { continue }
      pair.check()
      if pair.order is :by_start { pair.check_searches(u32(rng.below(size))) }
    }
  }

  pair.check()
  expect pair.root().height == 0
}

test "a hundred thousand equal deadlines make a tree of logarithmic height" {
  tasks = List.filled(100_000, waiting_task(0, 1))
  var forest = Forest.new()
  forest.reserve(tasks.size)
  for slot in 0..tasks.size { forest.insert(:by_deadline, tasks, u32(slot)) }
  expect forest.trees[Int(Order.by_deadline)].root.height == 4
}

test "there are enough nodes when each leaf is as empty as it can be" {
  size = 3000
  tasks = List.filled_by(2 * size, slot => waiting_task(slot, 1))
  var pair = Pair { ..Pair.new(:by_start, copy tasks[..size]), tasks }, next = 0

  // Ascending starts leave each leaf half full, and it's then emptied to the limit.
  behind = 5 * full_leaf
  while pair.sorted.size < size {
    pair.insert(u32(next))
    if next >= behind and next % (full_leaf / 2) >= min_leaf {
      _ = pair.remove(pair.sorted.size - 1 - behind)
    }

    next += 1
  }

  pair.check()
  expect pair.forest.count_leaves(pair.root()) > size / min_leaf - 10
}

fn Forest.count_leaves(self, node: Node) -> Int {
  if node.height == 0 { return 1 }

  var count = 0
  for at in 0..Int(@head(node).size) { count += @count_leaves(@child(node, at)) }
  count
}
