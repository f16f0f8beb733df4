// An AVL tree of the tasks that are waiting to run, in order of virtual deadline. Each node also
// summarizes its subtree, which lets a search skip the tasks that aren't eligible.
//
// Every task owns one node for as long as it exists, so inserting and removing never allocate.

import ./units { Slice, VirtualTime, Weight, far_future }

// A waiting task's request for a turn. It's eligible once the virtual clock has reached `start`.
pub data Request { start: VirtualTime, deadline: VirtualTime, weight: Weight, slice: Slice }

pub data Summary { earliest_start: VirtualTime, shortest_slice: Slice, heaviest: Weight }

const empty_summary = Summary {
  earliest_start: far_future,
  shortest_slice: Int.max_value(),
  heaviest: 1,
}

pub data Choice {
  slot: u32,
  // When the first of the requests with an earlier deadline starts, or far_future if there's none.
  overtaken_at: VirtualTime,
}

// A task's slot plus one. Node 0 stands for an empty subtree, which saves a test at each child.
type Link = u32

const nil: Link = 0

// The number of slots that a Link can refer to.
pub const max_slots = 0xffff_ffff

type Side = Int where 0 <= it <= 1

const left: Side = 0
const right: Side = 1

type Node {
  request: Request = Request { start: 0, deadline: 0, weight: 1, slice: 1 },
  summary: Summary = empty_summary,
  children: [Link; 2] = [nil, nil],
  parent: Link = nil,
  height: u8 = 0,
}

pub type Tree { nodes: List<Node>, root: Link }

pub fn Tree.new() -> Tree { Tree { nodes: [Node {}], root: nil } }

// Makes room for one more slot. Slots are numbered from 0.
pub fn Tree.add_slot(edit self) { @nodes.push(Node {}) }

pub fn Tree.is_empty(self) -> Bool { @root == nil }

pub fn Tree.summary(self) -> Summary { @nodes[@root].summary }

// Finds the earliest deadline among the requests that start by `clock`. The lower slot wins a tie.
pub fn Tree.first_eligible(self, clock: VirtualTime) -> Choice? {
  var at = @root, overtaken_at = far_future
  while at != nil {
    node = @nodes[at]
    earliest_on_left = @nodes[node.children[left]].summary.earliest_start
    if earliest_on_left <= clock {
      at = node.children[left]
      continue
    }

    overtaken_at = min(overtaken_at, earliest_on_left)
    if node.request.start <= clock { return Choice { slot: at - 1, overtaken_at } }

    overtaken_at = min(overtaken_at, node.request.start)
    at = node.children[right]
  }

  none
}

// The slot mustn't be in the tree already.
pub fn Tree.insert(edit self, slot: u32, request: Request) {
  link = slot + 1
  var parent = nil, side = left, at = @root
  while at != nil {
    deadline = @nodes[at].request.deadline
    parent = at
    side = Int((request.deadline > deadline) | ((request.deadline == deadline) & (link > at)))
    at = @nodes[at].children[side]
  }

  @nodes[link] = Node { request, parent }
  if parent == nil { @root = link } else { @nodes[parent].children[side] = link }
  @repair_upward(link)
}

// The slot has to be in the tree.
pub fn Tree.remove(edit self, slot: u32) {
  link = slot + 1
  if @nodes[link].children[left] == nil or @nodes[link].children[right] == nil {
    return @splice_out(link)
  }

  var successor = @nodes[link].children[right]
  while @nodes[successor].children[left] != nil { successor = @nodes[successor].children[left] }
  @splice_out(successor)

  // The successor inherits the old height and summary, since those are what its ancestors have
  // counted, and the repair stops where it sees no change.
  node = @nodes[link]
  @nodes[successor] = Node { ..node, request: @nodes[successor].request }
  @replace_child(node.parent, link, successor)
  @attach(successor, left, node.children[left])
  @attach(successor, right, node.children[right])
  @repair_upward(successor)
}

// Removes a node that has at most one child.
fn Tree.splice_out(edit self, link: Link) {
  parent = @nodes[link].parent
  [first, second] = @nodes[link].children
  @replace_child(parent, link, if first == nil { second } else { first })
  @repair_upward(parent)
}

// Restores balance, heights and summaries, from a node up to the first one that doesn't change.
fn Tree.repair_upward(edit self, from: Link) {
  var at = from
  while at != nil {
    parent = @nodes[at].parent
    [first, second] = @nodes[at].children
    tilt = Int(@nodes[second].height) - Int(@nodes[first].height)
    if tilt.abs() > 1 {
      @rebalance(at, if tilt > 0 { right } else { left })
    } else if not @refresh(at) {
      return
    }

    at = parent
  }
}

fn Tree.rebalance(edit self, link: Link, tall: Side) {
  child = @nodes[link].children[tall]
  inner = @nodes[child].children[1 - tall]
  outer = @nodes[child].children[tall]
  if @nodes[inner].height > @nodes[outer].height { @rotate(child, 1 - tall) }
  @rotate(link, tall)
}

// Lifts the child on one side into its parent's place.
fn Tree.rotate(edit self, link: Link, side: Side) {
  child = @nodes[link].children[side]
  @replace_child(@nodes[link].parent, link, child)
  @attach(link, side, @nodes[child].children[1 - side])
  @attach(child, 1 - side, link)
  _ = @refresh(link)
  _ = @refresh(child)
}

// Works out a node's height and summary from its children's, and returns whether either changed.
fn Tree.refresh(edit self, link: Link) -> Bool {
  node = @nodes[link]
  first = @nodes[node.children[left]]
  second = @nodes[node.children[right]]
  height = max(first.height, second.height) + 1
  summary = first.summary.merged(second.summary).merged(node.request.summary())
  if height == node.height and summary == node.summary { return false }

  @nodes[link].height = height
  @nodes[link].summary = summary
  true
}

// This and replace_child may set the parent of node 0, which nothing reads.
fn Tree.attach(edit self, parent: Link, side: Side, child: Link) {
  @nodes[parent].children[side] = child
  @nodes[child].parent = parent
}

fn Tree.replace_child(edit self, parent: Link, child: Link, replacement: Link) {
  if parent == nil {
    @root = replacement
    @nodes[replacement].parent = nil
  } else {
    @attach(parent, Int(@nodes[parent].children[right] == child), replacement)
  }
}

fn Request.summary(self) -> Summary {
  Summary { earliest_start: @start, shortest_slice: @slice, heaviest: @weight }
}

fn Summary.merged(self, other: Summary) -> Summary {
  Summary {
    earliest_start: min(@earliest_start, other.earliest_start),
    shortest_slice: min(@shortest_slice, other.shortest_slice),
    heaviest: max(@heaviest, other.heaviest),
  }
}
