// What it means for the trees to be sound.
//
// A ledger says which tasks they hold, and each node that's in use has a span of ranks. Every rule
// is about one node and its span, so no proof has to follow a path from the root.

part of forest

// A task, as it was when it went into a tree.
pub data Entry { order: Order, task: Task }

pub type Entries = SpecMap<u32, Entry>

// A task that isn't filed in a leaf is in an inbox, unless its tree is the one that's `filing`.
spec data Ledger { entries: Entries, filed: SpecSet<u32>, filing: Order? = none }

// The ranks from `low` up to, but not including, `high`.
data Span { order: Order, low: Rank, high: Rank }

type Spans = SpecMap<Node, Span>

spec fn Order.whole_span(self) -> Span { Span { order: self, low: first_rank, high: last_rank } }

spec fn Span.has(self, ordinal: Int) -> Bool { @low.ordinal() <= ordinal < @high.ordinal() }

spec fn span_of(spans: Spans, node: Node) -> Span {
  spans.get(node) else Order.by_start.whole_span()
}

pub spec fn Entry.time(self) -> Int {
  if @order is :by_start { @task.start() } else { @task.due() }
}

spec fn Ledger.is_in(self, span: Span, slot: u32) -> Bool {
  @entries.get(slot) is some(entry)
    and entry.order == span.order
    and span.has(ordinal_of(entry.time(), slot))
}

spec fn Ledger.is_filed_in(self, span: Span, slot: u32) -> Bool {
  @is_in(span, slot) and @filed.has(slot)
}

// The summary takes account of this task.
spec fn Ledger.is_counted(self, summary: Summary, slot: u32) -> Bool {
  @entries.get(slot) is some(entry) and summary.covers(entry.task, slot)
}

// A task's deadline gets into the summaries just before the task gets into its leaf.
spec fn Ledger.can_be_first(self, slot: u32) -> Bool {
  @entries.get(slot) is some(entry) and (@filed.has(slot) or @filing == entry.order)
}

// The rank is last_rank, or the deadline of a task in the span.
spec fn Ledger.is_deadline_in(self, span: Span, rank: Rank) -> Bool {
  rank == last_rank
    or (@is_in(span, rank.slot)
      and @can_be_first(rank.slot)
      and @entries[rank.slot].task.due() == rank.time)
}

spec fn Ledger.is_summary(self, summary: Summary, span: Span) -> Bool {
  @is_deadline_in(span, summary.first_deadline()) and every slot: u32 {
    if @is_filed_in(span, slot) { @is_counted(summary, slot) }
  }
}

// The slots are just those that are filed in the span, once each.
spec fn Ledger.is_listed(self, slots: [u32], span: Span) -> Bool {
  opaque

  every slot: u32 { slots.count_of(slot) == Int(@is_filed_in(span, slot)) }
}

spec fn Branch.child(self, height: u32, at: Int) -> Node {
  Node { link: @children.get(at) else no_link, height: if height == 0 { 0 } else { height - 1 } }
}

// The children's spans divide up the branch's, in order, and the keys say where.
spec fn Branch.divides(self, span: Span, height: u32, spans: Spans) -> Bool {
  opaque

  size = Int(@head.size)
  1 <= size <= full_branch
    and span_of(spans, @child(height, 0)).low == span.low
    and span_of(spans, @child(height, size - 1)).high == span.high
    and (every at in size..full_branch { @keys[at] == no_key })
    and (every at in 0..size {
      part = span_of(spans, @child(height, at))
      spans.has(@child(height, at))
        and part.order == span.order
        and span.low.ordinal() <= part.low.ordinal() < part.high.ordinal() <= span.high.ordinal()
        and (part.low == first_rank or @keys[at] == rounded_time(part.low.time))
    })
    and every j in 0..size {
      every i in 0..j {
        high = span_of(spans, @child(height, i)).high
        low = span_of(spans, @child(height, j)).low
        if j == i + 1 { high == low } else { high.ordinal() <= low.ordinal() }
      }
    }
}

// No span is empty, and no two on one level of a tree overlap.
spec fn are_apart(spans: Spans) -> Bool {
  opaque

  every a: Node {
    every b: Node {
      if spans.get(a) is some(one)
          and spans.get(b) is some(other)
          and a.height == b.height
          and one.order == other.order {
        (a == b)
          == (one.low.ordinal() < other.high.ordinal() and other.low.ordinal() < one.high.ordinal())
      }
    }
  }
}

spec fn Forest.leaf(self, node: Node) -> Leaf { @leaves.get(node.link) else Leaf {} }
spec fn Forest.branch(self, node: Node) -> Branch { @branches.get(node.link) else Branch {} }
spec fn Forest.span(self, node: Node) -> Span { span_of(@spans, node) }
spec fn Forest.tree(self, order: Order) -> Tree { @trees[Int(order)] }
spec fn Forest.root(self, order: Order) -> Node { @trees[Int(order)].root }

spec fn Forest.head_of(self, node: Node) -> Head {
  if node.height == 0 { @leaf(node).head } else { @branch(node).head }
}

spec fn Forest.size(self, node: Node) -> Int { @head_of(node).size }

spec fn Forest.child_at(self, parent: Node, at: Int) -> Node {
  @branch(parent).child(parent.height, at)
}

spec fn Forest.is_in_tree(self, node: Node, order: Order) -> Bool {
  @spans.has(node) and @span(node).order == order
}

// These three rules hold of any node that's unused.
spec fn Forest.is_ordered(self, node: Node) -> Bool {
  span = @span(node)
  if @spans.has(node) {
    (span.low == first_rank or @head_of(node).floor == span.low)
      and span.high.ordinal() <= last_rank.ordinal()
      and if node.height == 0 {
        @size(node) <= full_leaf and @ledger.is_listed(@leaf(node).members(), span)
      } else {
        @branch(node).divides(span, node.height, @spans)
      }
  } else {
    true
  }
}

spec fn Forest.is_summarized(self, node: Node) -> Bool {
  head = @head_of(node)
  not @spans.has(node)
    or if head.is_stale { node.height > 0 } else { @ledger.is_summary(head.summary, @span(node)) }
}

spec fn Forest.is_filled(self, node: Node) -> Bool {
  not @spans.has(node)
    or @size(node) >= node.least_size()
    or (node == @root(@span(node).order) and (node.height == 0 or @size(node) >= 2))
}

spec fn Node.least_size(self) -> Int {
  if @height == 0 { min_leaf } else { min_branch }
}

spec fn Node.full_size(self) -> Int {
  if @height == 0 { full_leaf } else { full_branch }
}

spec fn Forest.is_roomy(self, node: Node) -> Bool {
  not @spans.has(node) or @size(node) < node.full_size()
}

spec fn Forest.is_half_empty(self, node: Node) -> Bool { 2 * @size(node) <= node.full_size() }

spec fn Forest.has_room(self) -> Bool {
  every node: Node { @is_roomy(node) }
}

spec fn Forest.is_stored(self, node: Node) -> Bool {
  node.link < if node.height == 0 { @leaves.size } else { @branches.size }
}

// The lists of unused nodes are linked as they should be, and no node has two uses.
spec fn Forest.is_pooled(self) -> Bool {
  are_leaves_pooled(@leaves, @unused_leaf, @unused_leaves, @spans)
    and are_branches_pooled(@branches, @unused_branch, @unused_branches, @spans)
    and every node: Node {
      if @spans.has(node) { @is_stored(node) }
    }
}

spec fn are_leaves_pooled(leaves: [Leaf], first: Link, unused: [Link], spans: Spans) -> Bool {
  opaque

  leaves.size <= no_link
    and first == (unused.last() else no_link)
    and has_no_repeats(unused)
    and (every at, link in unused {
      link < leaves.size and leaves[link].slots[0] == (unused.get(at - 1) else no_link)
    })
    and every node: Node {
      if spans.has(node) and node.height == 0 {
        node.link < leaves.size and every link in unused { link != node.link }
      }
    }
}

spec fn are_branches_pooled(branches: [Branch], first: Link, unused: [Link], spans: Spans) -> Bool {
  opaque

  branches.size <= no_link
    and first == (unused.last() else no_link)
    and has_no_repeats(unused)
    and (every at, link in unused {
      link < branches.size and branches[link].children[0] == (unused.get(at - 1) else no_link)
    })
    and every node: Node {
      if spans.has(node) and node.height > 0 {
        node.link < branches.size
          and (every link in unused { link != node.link })
          and every other: Node {
            if spans.has(other) and other.height > 0 and other.link == node.link { other == node }
          }
      }
    }
}

// A root spans every rank, and nothing in its tree is higher.
spec fn Forest.is_rooted(self) -> Bool {
  @spans.get(@root(:by_start)) == Order.by_start.whole_span()
    and @spans.get(@root(:by_deadline)) == Order.by_deadline.whole_span()
    and every node: Node {
      if @spans.has(node) { node.height <= @root(@span(node).order).height }
    }
}

spec fn Forest.is_in_order(self) -> Bool {
  opaque

  are_apart(@spans) and every node: Node { @is_ordered(node) }
}

spec fn Forest.is_summarized_below(self, height: Int) -> Bool {
  opaque

  every node: Node {
    if node.height < height { @is_summarized(node) }
  }
}

spec fn Forest.is_filled_except(self, short: Node?) -> Bool {
  opaque

  every node: Node { short == node or @is_filled(node) }
}

// What holds partway through a change, which may have left the higher summaries out of date.
spec fn Forest.is_sound_below(self, height: Int) -> Bool {
  @is_pooled() and @is_rooted() and @is_in_order() and @is_summarized_below(height)
}

// Higher than any node.
const any_height = 1 << 32

spec fn Forest.has_sound_nodes(self) -> Bool {
  @is_sound_below(any_height) and @is_filled_except(none)
}

spec fn Inbox.members(self) -> [u32] { @slots[..min(@size, full_inbox)] }

spec fn Ledger.is_unfiled(self, order: Order, slot: u32) -> Bool {
  @entries.get(slot)?.order == order and not @filed.has(slot)
}

// The inbox has each of the tree's tasks that isn't filed, and no task is below the floor.
spec fn Ledger.fits(self, tree: Tree, order: Order) -> Bool {
  opaque

  tree.inbox.size <= full_inbox
    and (every slot: u32 {
      tree.inbox.members().count_of(slot) == Int(@is_unfiled(order, slot))
    })
    and every slot: u32 {
      if @entries.get(slot) is some(entry) and entry.order == order {
        tree.floor.ordinal() <= ordinal_of(entry.time(), slot)
          and (@filed.has(slot) or tree.inbox.first_key <= rounded_time(entry.time()))
      }
    }
}

spec fn Forest.has_sound_inboxes(self) -> Bool {
  @ledger.filing is none
    and @ledger.fits(@trees[0], :by_start)
    and @ledger.fits(@trees[1], :by_deadline)
}

// The rest describe what a change leaves alone.
spec fn Forest.is_same(self, before: Forest, node: Node) -> Bool {
  if node.height == 0 {
    identical(@leaf(node), before.leaf(node))
  } else {
    identical(@branch(node), before.branch(node))
  }
}

// Only this node and lower ones have changed, and this one has the same span.
spec fn Forest.differs_within(self, before: Forest, top: Node) -> Bool {
  identical(@trees, before.trees) and every node: Node {
    if node.height >= top.height {
      @spans.get(node) == before.spans.get(node)
        and (node == top or not @spans.has(node) or @is_same(before, node))
    }
  }
}

// Only this node's summary has changed, or whether it's stale.
spec fn Forest.differs_in_summary(self, before: Forest, node: Node) -> Bool {
  head = Head {
    ..before.head_of(node),
    summary: @head_of(node).summary,
    is_stale: @head_of(node).is_stale,
  }

  if node.height == 0 {
    node.link < before.leaves.size
      and identical(@leaves, before.leaves.with_item_at(node.link, Leaf {
        ..before.leaf(node),
        head,
      }))
      and identical(self, Forest { ..before, leaves: @leaves })
  } else {
    node.link < before.branches.size
      and identical(@branches, before.branches.with_item_at(node.link, Branch {
        ..before.branch(node),
        head,
      }))
      and identical(self, Forest { ..before, branches: @branches })
  }
}

spec fn Forest.has_same_sizes(self, before: Forest) -> Bool {
  identical(@spans, before.spans) and every node: Node {
    if @spans.has(node) { @size(node) == before.size(node) }
  }
}

// If this node is full, it's a leaf that was full before, and doesn't have this rank.
spec fn Forest.was_split_for(self, before: Forest, node: Node, order: Order, rank: Rank) -> Bool {
  @is_roomy(node)
    or (node.height == 0
      and not before.is_roomy(node)
      and @span(node) == before.span(node)
      and not (@span(node).order == order and @span(node).has(rank.ordinal())))
}
