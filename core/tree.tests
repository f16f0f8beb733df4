import random

// The plain version of a tree has an optional request for each slot.
type Slots = List<Request?>

fn tree_with_slots(count: Size) -> Tree {
  var tree = Tree.new()
  for _ in 0..count { tree.add_slot() }
  tree
}

// Returns the slots and requests in order of deadline, and then of slot.
fn in_order(slots: Slots) -> List<(u32, Request)> {
  var entries = List<(u32, Request)>()
  for slot, entry in slots {
    if entry is some(request) { entries.push((u32(slot), request)) }
  }

  entries.sort_with((a, b) => a.1.deadline < b.1.deadline)
  entries
}

fn plain_first_eligible(entries: [(u32, Request)], clock: VirtualTime) -> Choice? {
  at = try entries.find_where(entry => entry.1.start <= clock)
  overtaken_at = entries[..at].map(entry => entry.1.start).min() else far_future
  Choice { slot: entries[at].0, overtaken_at }
}

// Returns a subtree's entries in order, and checks its links, balance and summaries on the way.
fn Tree.checked_entries(self, link: Link, parent: Link) -> List<(u32, Request)> {
  if link == nil { return [] }

  node = @nodes[link]
  [first, second] = node.children
  expect node.parent == parent
  expect node.height == max(@nodes[first].height, @nodes[second].height) + 1
  expect (Int(@nodes[first].height) - Int(@nodes[second].height)).abs() <= 1

  var entries = @checked_entries(first, link)
  entries.push((link - 1, node.request))
  entries.append(@checked_entries(second, link))
  expect entries.map(entry => entry.1.start).min() == node.summary.earliest_start
  expect entries.map(entry => entry.1.slice).min() == node.summary.shortest_slice
  expect entries.map(entry => entry.1.weight).max() == node.summary.heaviest
  entries
}

test "an empty tree has nothing eligible" {
  tree = tree_with_slots(3)
  expect tree.is_empty() and tree.first_eligible(100) is none
  expect tree.summary().earliest_start == far_future
}

test "a search skips an earlier deadline that hasn't started, and says when it will" {
  var tree = tree_with_slots(2)
  tree.insert(0, Request { start: 5, deadline: 6, weight: 1, slice: 1 })
  tree.insert(1, Request { start: 0, deadline: 9, weight: 1, slice: 9 })
  expect tree.first_eligible(-1) is none
  expect tree.first_eligible(4) == Choice { slot: 1, overtaken_at: 5 }
  expect tree.first_eligible(5) == Choice { slot: 0, overtaken_at: far_future }
}

test "the tree stays sound, and agrees with a sorted list" {
  var rng = random.new(each(0..12))
  size = each(3, 12, 70)
  var tree = tree_with_slots(size), slots: Slots = List.filled(size, none)
  for _ in 0..300 {
    slot = rng.below(size)
    if slots[slot] is none {
      request = Request {
        start: rng.below(40),
        deadline: rng.below(20),
        weight: 1 + rng.below(50),
        slice: 1 + rng.below(50),
      }

      tree.insert(u32(slot), request)
      slots[slot] = request
    } else {
      tree.remove(u32(slot))
      slots[slot] = none
    }

    entries = in_order(slots)
    clock = rng.below(40)
    expect tree.checked_entries(tree.root, nil) == entries
    expect tree.first_eligible(clock) == plain_first_eligible(entries, clock)
    expect tree.is_empty() == entries.is_empty()
  }
}

test "a hundred thousand equal deadlines make a tree of logarithmic height" {
  var tree = tree_with_slots(100_000)
  for slot in 0..100_000 {
    tree.insert(u32(slot), Request { start: 0, deadline: 1, weight: 1, slice: 1 })
  }

  expect tree.nodes[tree.root].height == 17
}
