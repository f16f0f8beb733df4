import random

fn tree_with_slots(count: Size) -> Tree {
  var tree = Tree.new()
  for _ in 0..count { tree.add_slot() }
  tree
}

fn request_for(slot: Int, start: VirtualTime, deadline: VirtualTime) -> Request {
  Request { rank: Rank { deadline, slot: u32(slot) }, start, weight: 1, slice: 1 }
}

fn Rank.pair(self) -> (VirtualTime, u32) { (@deadline, @slot) }

// The plain version of a tree is a sorted list.
fn plain_first_eligible(sorted: [Request], clock: VirtualTime) -> Choice? {
  at = try sorted.find_where(request => request.start <= clock)
  overtaken_at = sorted[..at].map(request => request.start).min() else far_future
  Choice { rank: sorted[at].rank, overtaken_at }
}

fn expect_summary(summary: Summary, requests: [Request]) {
  expect summary.earliest_start == (requests.map(request => request.start).min() else far_future)
  expect summary.shortest_slice
    == (requests.map(request => request.slice).min() else Int.max_value())
  expect summary.heaviest == (requests.map(request => request.weight).max() else 1)
}

// Returns a subtree's requests in order, and checks its sizes, ranks and summaries on the way.
fn Tree.checked_requests(self, link: Link, height: Size) -> List<Request> {
  node = @nodes[link]
  expect link == @root or node.size >= min_entries

  var requests = List<Request>()
  for entry in node.entries[..node.size] {
    if height == 0 {
      Summary { earliest_start, shortest_slice, heaviest } = entry.summary
      requests.push(Request {
        rank: entry.rank,
        start: earliest_start,
        weight: heaviest,
        slice: shortest_slice,
      })

      continue
    }

    below = @checked_requests(entry.child, height - 1)
    expect_summary(entry.summary, below)
    if requests.last() is some(last) {
      expect last.rank.pair() < entry.rank.pair() <= below[0].rank.pair()
    }

    requests.extend(below)
  }

  requests
}

test "an empty tree has nothing eligible" {
  tree = tree_with_slots(3)
  expect tree.is_empty() and tree.first_eligible(100) is none
  expect tree.summary.earliest_start == far_future
}

test "a search skips an earlier deadline that hasn't started, and says when it will" {
  var tree = tree_with_slots(2)
  urgent = request_for(0, 5, 6)
  patient = request_for(1, 0, 9)
  tree.insert(urgent)
  tree.insert(patient)
  expect tree.first_eligible(-1) is none
  expect tree.first_eligible(4) == Choice { rank: patient.rank, overtaken_at: 5 }
  expect tree.first_eligible(5) == Choice { rank: urgent.rank, overtaken_at: far_future }
}

test "the tree stays sound, and agrees with a sorted list, as it fills and empties" {
  var rng = random.new(each(0..3))
  size = each(3, 20, 70, 400)
  var tree = tree_with_slots(size), sorted = List<Request>(), free = List.filled_by(size, i => i)

  // Each phase ends when the tree has this many requests.
  for goal in [size, size / 4, size, 0] {
    while sorted.size != goal {
      is_insert = (sorted.size < goal) == (rng.below(5) > 0)
      if is_insert and not free.is_empty() {
        slot = free.swap_remove(rng.below(free.size))
        request = Request {
          ..request_for(slot, rng.below(size), rng.below(size / 2)),
          weight: 1 + rng.below(500),
          slice: 1 + rng.below(500),
        }

        tree.insert(request)
        sorted.insert(sorted.count(other => other.rank.pair() < request.rank.pair()), request)
      } else if not sorted.is_empty() {
        request = sorted.remove(rng.below(sorted.size))
        tree.remove(request.rank)
        free.push(request.rank.slot)
      }

      clock = rng.below(1 + rng.below(size))
      expect tree.checked_requests(tree.root, tree.height) == sorted
      expect tree.first_eligible(clock) == plain_first_eligible(sorted, clock)
      expect tree.is_empty() == sorted.is_empty()
      expect_summary(tree.summary, sorted)
    }
  }

  expect tree.height == 0 and tree.unused_count == tree.nodes.size - 1
}

test "a hundred thousand equal deadlines make a tree of logarithmic height" {
  var tree = tree_with_slots(100_000)
  for slot in 0..100_000 { tree.insert(request_for(slot, 0, 1)) }
  expect tree.height == 5
}

test "there are enough nodes when each leaf is as empty as it can be" {
  size = 3000
  var tree = tree_with_slots(size), count = 0, deadline = 0

  // Ascending deadlines leave eight requests in each leaf, and two of those are then removed.
  while count < size {
    tree.insert(request_for(0, 0, deadline))
    count += 1
    if deadline >= 32 and deadline % 8 < 2 {
      tree.remove(Rank { deadline: deadline - 32, slot: 0 })
      count -= 1
    }

    deadline += 1
  }

  expect tree.checked_requests(tree.root, tree.height).size == size
  expect tree.nodes.size - tree.unused_count > size / min_entries
}
