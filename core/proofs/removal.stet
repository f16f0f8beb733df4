// Why removing tasks keeps the trees sound. In each lemma, `self` is the forest after the change.

part of forest

spec fn Ledger.without(self, slot: u32) -> Ledger {
  Ledger { ..self, entries: @entries.without(slot) }
}

spec fn Ledger.without_all(self, slots: [u32]) -> Ledger {
  opaque

  claim result.filing == @filing, identical(result.filed, @filed)
  claim every slot: u32 {
    if slots.has(slot) {
      not result.entries.has(slot)
    } else {
      identical(result.entries.get(slot), @entries.get(slot))
    }
  }

  Ledger { ..self, entries: @entries.filter((slot, _) => not slots.has(slot)) }
}

spec fn Forest.is_first_leaf(self, node: Node, order: Order) -> Bool {
  @is_in_tree(node, order) and node.height == 0 and @span(node).low == first_rank
}

spec fn Batch.span(self, order: Order) -> Span { Span { order, low: first_rank, high: @limit } }

// The batch has the tasks that were filed below its limit, and they've left the ledger.
spec fn Ledger.has_given(self, before: Ledger, batch: Batch, order: Order) -> Bool {
  before.is_listed(batch.members(), batch.span(order))
    and identical(self, before.without_all(batch.members()))
}

spec fn Forest.has_removed(self, before: Forest, top: Node, slot: u32) -> Bool {
  @is_sound_below(top.height + 1)
    and @is_filled_except(top)
    and @differs_within(before, top)
    and identical(@ledger, before.ledger.without(slot))
}

spec fn Forest.has_detached(self, before: Forest, top: Node, batch: Batch, order: Order) -> Bool {
  @is_sound_below(any_height)
    and @is_filled_except(top)
    and @differs_within(before, top)
    and @ledger.has_given(before.ledger, batch, order)
    and batch.size > 0
    and batch.limit.ordinal() <= last_rank.ordinal()
    and any leaf: Node {
      before.is_first_leaf(leaf, order) and before.span(leaf).high == batch.limit
    }
}

// No summary above this node would miss its tasks.
spec fn Forest.is_stale_above(self, top: Node) -> Bool {
  every node: Node {
    if @is_in_tree(node, @span(top).order) and node.height > top.height {
      @branch(node).head.is_stale or @span(top).high.ordinal() <= @span(node).low.ordinal()
    }
  }
}

proof fn Ledger.listed_once_each(self, slots: [u32], span: Span) {
  require @is_listed(slots, span)
  claim has_no_repeats(slots), every slot: u32 { slots.has(slot) == @is_filed_in(span, slot) }

  counts_without_repeats(slots)
}

// A branch's summary is still right, unless it named the task, and then so did its child's.
proof fn Forest.removal_reaches(self, before: Forest, parent: Node, at: Int, slot: u32) {
  spec child = before.child_at(parent, at)

  require before.has_sound_nodes(),
    before.spans.has(parent),
    parent.height > 0,
    0 <= at < before.size(parent)
  require before.ledger.filing is none, before.ledger.is_filed_in(before.span(child), slot)
  require before.entries()[slot].task.due() < far_future,
    identical(@ledger, before.ledger.without(slot))
  require @is_summarized_below(parent.height), @differs_within(before, child)

  claim @differs_within(before, parent), identical(@branch(parent), before.branch(parent))
  claim every node: Node {
    if node.height <= parent.height and node != parent { @is_summarized(node) }
  }

  claim if @head_of(parent).summary.slot != slot { @is_summarized(parent) }
  claim if not before.head_of(child).is_stale
      and not @head_of(child).is_stale
      and @head_of(child).summary == before.head_of(child).summary {
    @is_summarized(parent)
  }

  before.child_has_its_part(parent, at)
  before.node_is_summarized(parent, any_height)
  before.node_is_summarized(child, any_height)
  @node_is_summarized(child, parent.height)
  prove every node: Node {
    if node.height == parent.height and node != parent { @is_summarized(node) }
  } by {
    before.overlap_is_one_node(node, parent)
  }
}

proof fn Branch.rest_divides(
  self,
  before: Branch,
  span: Span,
  height: u32,
  spans: Spans,
  after: Spans,
) {
  spec (first, second) = (before.child(height, 0), before.child(height, 1))

  require before.divides(span, height, spans),
    span.low == first_rank,
    before.head.size >= 2,
    @has_lost(before, 0)
  require every node: Node {
    after.get(node) == after_detach(spans, first, second).get(node)
  }

  claim @divides(span, height, after)

  prove after.get(@child(height, 0)) == Span { ..span_of(spans, second), low: first_rank }
  prove every k in 1..Int(@head.size) {
    after.get(@child(height, k)) == spans.get(before.child(height, k + 1))
  }
}

spec fn after_detach(spans: Spans, first: Node, second: Node) -> Spans {
  spans.without(first).with_entry(second, Span { ..span_of(spans, second), low: first_rank })
}

proof fn detaching_keeps_apart(spans: Spans, after: Spans, first: Node, second: Node) {
  spec (low, high) = (span_of(spans, first), span_of(spans, second))

  require are_apart(spans), spans.has(first), spans.has(second), first.height == second.height
  require low.order == high.order, low.high == high.low, low.low == first_rank
  require every node: Node {
    after.get(node) == after_detach(spans, first, second).get(node)
  }

  claim are_apart(after)
}

proof fn Forest.detaching_is_sound(self, before: Forest, parent: Node) {
  spec (first, second) = (before.child_at(parent, 0), before.child_at(parent, 1))

  require before.has_sound_nodes(),
    before.spans.has(parent),
    parent.height == 1,
    before.size(parent) >= 2
  require before.span(parent).low == first_rank, before.is_stale_above(first)
  require @has_spans(after_detach(before.spans, first, second)), @differs_at(before, parent)
  require @branch(parent).has_lost(before.branch(parent), 0),
    @ledger.differs_in(before.ledger, before.span(first))
  require every slot: u32 { not @ledger.is_filed_in(before.span(first), slot) }

  claim @is_in_order(), @is_rooted(), @differs_within(before, parent)
  claim @is_summarized_below(any_height), @is_filled_except(parent)

  before.child_has_its_part(parent, 0)
  before.child_has_its_part(parent, 1)
  detaching_keeps_apart(before.spans, @spans, first, second)
  prove @is_ordered(parent) by {
    before.node_is_ordered(parent)
    @branch(parent)
      .rest_divides(before.branch(parent), before.span(parent), 1, before.spans, @spans)
  }

  prove every node: Node { @is_ordered(node) } by {
    before.node_is_ordered(node)
    if node == second {
      @ledger.stays_listed(before.ledger, @leaf(second).members(), before.span(second))
      prove every slot: u32 {
        @ledger.is_filed_in(@span(second), slot) == @ledger.is_filed_in(before.span(second), slot)
      }
    } else {
      before.overlap_is_one_node(node, first)
      if node.height > 0 {
        before.child_has_one_parent(parent, 0, node)
        before.child_has_one_parent(parent, 1, node)
      }

      @stays_ordered(before, node)
    }
  }

  prove every node: Node { @is_summarized(node) } by {
    before.node_is_summarized(node, any_height)
    before.overlap_is_one_node(node, first)
    @ledger.stays_summary(
      before.ledger,
      before.head_of(node).summary,
      before.span(node),
      before.span(first),
    )
  }

  prove every node: Node { node == parent or @is_filled(node) } by { prove before.is_filled(node) }
}

proof fn Forest.dropping_the_root_is_sound(self, before: Forest, order: Order) {
  spec root = before.root(order)

  require before.is_sound_below(any_height),
    before.is_filled_except(root),
    root.height > 0,
    before.size(root) == 1
  require @has_spans(before.spans.without(root)), identical(@ledger, before.ledger)
  require @root(order) == before.child_at(root, 0),
    @root(order.other()) == before.root(order.other())
  require every node: Node {
    if @spans.has(node) { @is_same(before, node) }
  }

  claim @is_in_order(), @is_rooted(), @is_summarized_below(any_height), @is_filled_except(none)

  prove before.spans.get(root) == order.whole_span()
  before.child_has_its_part(root, 0)
  prove every node: Node {
    if @is_in_tree(node, order) { node.height < root.height }
  } by {
    before.overlap_is_one_node(node, root)
    before.node_is_ordered(node)
  }

  prove are_apart(before.spans)
  prove are_apart(@spans)
  prove every node: Node { @is_ordered(node) } by {
    before.children_are_in_use(node)
    @stays_ordered(before, node)
  }

  prove every node: Node { @is_summarized(node) }
  prove every node: Node { @is_filled(node) } by { prove before.is_filled(node) }
}

proof fn Forest.inboxes_still_fit(self, before: Forest, order: Order) {
  require before.has_sound_inboxes(),
    @ledger.filing is none,
    identical(@ledger.filed, before.ledger.filed)
  require identical(@tree(order).inbox, before.tree(order).inbox),
    identical(@tree(order.other()), before.tree(order.other()))
  require every slot: u32 {
    identical(@entries().get(slot), before.entries().get(slot))
      or (not @entries().has(slot) and @ledger.filed.has(slot))
  }

  require @floor(order) == before.floor(order) or @ledger.is_above(@floor(order), order)
  claim @has_sound_inboxes()
}

spec fn Ledger.is_above(self, floor: Rank, order: Order) -> Bool {
  every slot: u32 {
    if @entries.get(slot) is some(entry) and entry.order == order {
      floor.ordinal() <= ordinal_of(entry.time(), slot)
    }
  }
}

proof fn Ledger.rest_is_above(self, before: Ledger, tree: Tree, batch: Batch, order: Order) {
  require before.fits(tree, order), @has_given(before, batch, order)
  require tree.inbox.size == 0 or tree.inbox.first_key > rounded_time(batch.limit.time)
  claim @is_above(batch.limit, order)
}
