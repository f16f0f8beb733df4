// A B+ tree of the tasks that are waiting to run, in order of virtual deadline. Each entry of a
// branch summarizes its subtree, which lets a search skip the tasks that aren't eligible.
//
// With many tasks the time goes on cache misses, and wide nodes take far fewer than a binary
// tree's. Nodes are set aside as slots are added, so inserting and removing never allocate.

import ./units { Slice, VirtualTime, Weight, far_future }

// The tree's order. The lower slot wins a tie.
pub data Rank { deadline: VirtualTime, slot: u32 }

// A waiting task's request for a turn. It's eligible once the virtual clock has reached `start`.
pub data Request { rank: Rank, start: VirtualTime, weight: Weight, slice: Slice }

pub data Summary { earliest_start: VirtualTime, shortest_slice: Slice, heaviest: Weight }

const empty_summary = Summary {
  earliest_start: far_future,
  shortest_slice: Int.max_value(),
  heaviest: 1,
}

pub data Choice {
  rank: Rank,
  // When the first of the requests that rank before it starts, or far_future if there's none.
  overtaken_at: VirtualTime,
}

const max_entries = 16

// Every node but the root has at least this many. It's under half, so that a node which has just
// been split isn't merged again at once.
const min_entries = 6

// A position in Tree.nodes.
type Link = u32

// In a leaf, an entry is a request, and has no child. In a branch, its rank divides its child's
// requests from those of the entry before.
type Entry { rank: Rank, summary: Summary, child: Link }

const unused_entry = Entry { rank: Rank { deadline: 0, slot: 0 }, summary: empty_summary, child: 0 }

type Node { size: Size = 0, entries: [Entry; max_entries] = [unused_entry; max_entries] }

pub type Tree {
  nodes: List<Node>,
  // The unused nodes are the first `unused_count` of these.
  unused: List<Link>,
  unused_count: Size,
  slot_count: Size,
  root: Link,
  // The number of levels above the leaves.
  height: Size,
  pub readonly summary: Summary,
}

pub fn Tree.new() -> Tree {
  Tree {
    nodes: [Node {}],
    unused: [0],
    unused_count: 0,
    slot_count: 0,
    root: 0,
    height: 0,
    summary: empty_summary,
  }
}

// Makes room for one more request.
pub fn Tree.add_slot(edit self) {
  @slot_count += 1

  // Apart from the root, each level has at most 1 / min_entries as many nodes as the one below.
  if @nodes.size <= @slot_count / (min_entries - 1) {
    @nodes.push(Node {})
    @unused.push(0)
    @release(Link(@nodes.size - 1))
  }
}

pub fn Tree.is_empty(self) -> Bool { @nodes[@root].size == 0 }

// Finds the first in rank of the requests that start by `clock`.
pub fn Tree.first_eligible(self, clock: VirtualTime) -> Choice? {
  if @summary.earliest_start > clock { return none }

  var link = @root, levels_left = @height, overtaken_at = far_future
  loop {
    node = @nodes[link]
    var at = 0
    while node.entries[at].summary.earliest_start > clock {
      overtaken_at = min(overtaken_at, node.entries[at].summary.earliest_start)
      at += 1
    }

    if levels_left == 0 { return Choice { rank: node.entries[at].rank, overtaken_at } }
    link = node.entries[at].child
    levels_left -= 1
  }
}

// The request's slot mustn't be in the tree already.
pub fn Tree.insert(edit self, request: Request) {
  summary = Summary {
    earliest_start: request.start,
    shortest_slice: request.slice,
    heaviest: request.weight,
  }

  // Full nodes are split on the way down, so each one's parent has room for the new half.
  if @nodes[@root].size == max_entries { @add_level() }
  @summary.include(summary)

  var link = @root
  for _ in 0..@height {
    var at = @nodes[link].child_for(request.rank)
    if @nodes[@nodes[link].entries[at].child].size == max_entries {
      @split_child(link, at)
      at = @nodes[link].child_for(request.rank)
    }

    edit entry = @nodes[link].entries[at]
    entry.summary.include(summary)
    link = entry.child
  }

  edit leaf = @nodes[link]
  leaf.insert(leaf.count_up_to(request.rank, 0), Entry { rank: request.rank, summary, child: 0 })
}

// A request with this rank has to be in the tree.
pub fn Tree.remove(edit self, rank: Rank) {
  if @remove_below(@root, @height, rank) { @summary = @nodes[@root].summary() }

  if @height > 0 and @nodes[@root].size == 1 {
    @release(@root)
    @root = @nodes[@root].entries[0].child
    @height -= 1
  }
}

// Returns whether the node's summary may have changed.
fn Tree.remove_below(edit self, link: Link, height: Size, rank: Rank) -> Bool {
  claim terminates

  if height == 0 {
    edit leaf = @nodes[link]
    at = leaf.count_up_to(rank, 0) - 1
    if leaf.entries[at].rank != rank { panic("the request is in the tree") }
    leaf.remove(at)
    return true
  }

  at = @nodes[link].child_for(rank)
  child = @nodes[link].entries[at].child

  // allow(deep-input): There's one call for each level, and 2^32 requests make at most 13.
  var has_changed = @remove_below(child, height - 1, rank)
  if has_changed {
    summary = @nodes[child].summary()
    has_changed = summary != replace(edit @nodes[link].entries[at].summary, summary)
  }

  if @nodes[child].size < min_entries { @even_out_children(link, max(at - 1, 0)) }
  has_changed
}

fn Tree.add_level(edit self) {
  root = @claim_node()
  @nodes[root].insert(0, @entry_for(@root))
  @root = root
  @height += 1
  @split_child(root, 0)
}

fn Tree.split_child(edit self, parent: Link, at: Size) {
  first = @nodes[parent].entries[at].child
  second = @claim_node()
  @redistribute(first, second, max_entries / 2)
  @nodes[parent].entries[at].summary = @nodes[first].summary()
  @nodes[parent].insert(at + 1, @entry_for(second))
}

// Merges the children at `at` and `at + 1` if they fit in one node, or else gives each of them
// half.
fn Tree.even_out_children(edit self, parent: Link, at: Size) {
  first = @nodes[parent].entries[at].child
  second = @nodes[parent].entries[at + 1].child
  total = @nodes[first].size + @nodes[second].size
  if total < max_entries {
    @redistribute(first, second, total)
    @nodes[parent].remove(at + 1)
    @release(second)
  } else {
    @redistribute(first, second, total / 2)
    @nodes[parent].entries[at + 1] = @entry_for(second)
  }

  @nodes[parent].entries[at].summary = @nodes[first].summary()
}

// Moves entries between two neighbors, in order, until the first has `first_size` of them.
fn Tree.redistribute(edit self, first: Link, second: Link, first_size: Size) {
  @nodes.edit_two(first, second, (left, right) => {
    moved = (left.size - first_size).abs()
    if left.size > first_size {
      right.entries.copy_items(0, moved, right.size)
      right.entries[..moved].copy_from(left.entries[first_size..left.size])
      right.size += moved
    } else {
      left.entries[left.size..first_size].copy_from(right.entries[..moved])
      right.size -= moved
      right.entries.copy_items(moved, 0, right.size)
    }

    left.size = first_size
  })
}

fn Tree.entry_for(self, child: Link) -> Entry {
  Entry { rank: @nodes[child].entries[0].rank, summary: @nodes[child].summary(), child }
}

fn Tree.claim_node(edit self) -> Link {
  @unused_count -= 1
  link = @unused[@unused_count]
  @nodes[link].size = 0
  link
}

fn Tree.release(edit self, link: Link) {
  @unused[@unused_count] = link
  @unused_count += 1
}

// The first entry's rank is ignored, since it takes whatever ranks before the second.
fn Node.child_for(self, rank: Rank) -> Size { @count_up_to(rank, 1) }

// Counts the entries, from position `from` on, that don't rank after `rank`.
fn Node.count_up_to(self, rank: Rank, from: Size) -> Size {
  var at = from
  while at < @size and not rank.is_before(@entries[at].rank) { at += 1 }
  at - from
}

fn Node.insert(edit self, at: Size, entry: Entry) {
  @entries.copy_items(at, at + 1, @size - at)
  @entries[at] = entry
  @size += 1
}

fn Node.remove(edit self, at: Size) {
  @size -= 1
  @entries.copy_items(at + 1, at, @size - at)
}

fn Node.summary(self) -> Summary {
  var summary = empty_summary
  for entry in @entries[..@size] { summary.include(entry.summary) }
  summary
}

fn Rank.is_before(self, other: Rank) -> Bool {
  (@deadline < other.deadline) | ((@deadline == other.deadline) & (@slot < other.slot))
}

fn Summary.include(edit self, other: Summary) {
  @earliest_start = min(@earliest_start, other.earliest_start)
  @shortest_slice = min(@shortest_slice, other.shortest_slice)
  @heaviest = max(@heaviest, other.heaviest)
}
