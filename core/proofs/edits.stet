// Why splitting, merging and summarizing nodes keeps the trees sound. In each lemma, `self` is the
// forest after the change.

part of forest

// Of the nodes that stay in use, only this one has changed.
spec fn Forest.differs_at(self, before: Forest, changed: Node) -> Bool {
  identical(@trees, before.trees) and every node: Node {
    if before.spans.has(node) and @spans.has(node) and node != changed { @is_same(before, node) }
  }
}

// The same tasks are below this branch, but may be in other nodes.
spec fn Forest.is_rearranged(self, before: Forest, parent: Node) -> Bool {
  @is_sound_below(parent.height)
    and @differs_within(before, parent)
    and identical(@ledger, before.ledger)
    and @head_of(parent).summary == before.head_of(parent).summary
    and @head_of(parent).is_stale == before.head_of(parent).is_stale
}

// The children from `start` up to `end` are another branch's, moved along by `shift`.
spec fn Branch.has_run(self, start: Int, end: Int, source: Branch, shift: Int) -> Bool {
  every at in start..end {
    0 <= at < full_branch
      and 0 <= at - shift < full_branch
      and @children[at] == source.children[at - shift]
      and @keys[at] == source.keys[at - shift]
  }
}

spec fn Branch.has_size(self, size: Int) -> Bool {
  0 <= size <= full_branch
    and @head.size == size
    and every at in size..full_branch { @keys[at] == no_key }
}

spec fn Branch.has_gained(self, before: Branch, at: Int, child: Node, floor: Rank) -> Bool {
  0 <= at <= before.head.size
    and @has_size(before.head.size + 1)
    and @head == Head { ..before.head, size: @head.size }
    and @has_run(0, at, before, 0)
    and @children[at] == child.link
    and @keys[at] == rounded_time(floor.time)
    and @has_run(at + 1, @head.size, before, 1)
}

spec fn Branch.has_lost(self, before: Branch, at: Int) -> Bool {
  @has_size(before.head.size - 1)
    and @head == Head { ..before.head, size: @head.size }
    and @has_run(0, at, before, 0)
    and @has_run(at, @head.size, before, -1)
}

spec fn after_split(spans: Spans, first: Node, second: Node, middle: Rank) -> Spans {
  span = span_of(spans, first)
  spans
    .with_entry(first, Span { ..span, high: middle })
    .with_entry(second, Span { ..span, low: middle })
}

spec fn after_merge(spans: Spans, first: Node, second: Node) -> Spans {
  spans.with_entry(first, Span { ..span_of(spans, first), high: span_of(spans, second).high })
    .without(second)
}

spec fn Forest.has_spans(self, spans: Spans) -> Bool {
  every node: Node { @spans.get(node) == spans.get(node) }
}

// One node has become two, which their parent doesn't know yet.
spec fn Forest.has_split(self, before: Forest, first: Node, second: Node) -> Bool {
  middle = @span(second).low
  not before.spans.has(second)
    and second.height == first.height
    and before.span(first).low.ordinal() < middle.ordinal() < before.span(first).high.ordinal()
    and @has_spans(after_split(before.spans, first, second, middle))
    and @is_ordered(first)
    and @is_ordered(second)
    and @differs_at(before, first)
    and identical(@ledger, before.ledger)
}

// Two nodes have become one, which their parent doesn't know yet.
spec fn Forest.has_merged(self, before: Forest, first: Node, second: Node) -> Bool {
  @has_spans(after_merge(before.spans, first, second))
    and @is_ordered(first)
    and @differs_at(before, first)
    and identical(@ledger, before.ledger)
}

spec fn Forest.has_same_books(self, before: Forest) -> Bool {
  identical(@spans, before.spans) and identical(@ledger, before.ledger)
}

spec fn Forest.has_same_inboxes(self, before: Forest) -> Bool {
  identical(@trees[0], Tree { ..before.trees[0], root: @trees[0].root })
    and identical(@trees[1], Tree { ..before.trees[1], root: @trees[1].root })
}

proof fn Forest.node_is_stored(self, node: Node) {
  require @is_pooled(), @spans.has(node)
  claim if node.height == 0 {
    node.link < @leaves.size and every link in @unused_leaves { link != node.link }
  } else {
    node.link < @branches.size and every link in @unused_branches { link != node.link }
  }

  claim every other: Node {
    if @spans.has(other) and other.height > 0 and node.height > 0 and other.link == node.link {
      other == node
    }
  }
}

proof fn Forest.stays_pooled(self, before: Forest) {
  require before.is_pooled(),
    every node: Node {
      if @spans.has(node) { before.spans.has(node) }
    }

  require @leaves.size == before.leaves.size, @branches.size == before.branches.size
  require @unused_leaf == before.unused_leaf, identical(@unused_leaves, before.unused_leaves)
  require @unused_branch == before.unused_branch,
    identical(@unused_branches, before.unused_branches)
  require every link in @unused_leaves { identical(@leaves.get(link), before.leaves.get(link)) }
  require every link in @unused_branches {
    identical(@branches.get(link), before.branches.get(link))
  }

  claim @is_pooled()
}

proof fn Ledger.stays_listed(self, before: Ledger, slots: [u32], span: Span) {
  require before.is_listed(slots, span)
  require every slot: u32 { @is_filed_in(span, slot) == before.is_filed_in(span, slot) }
  claim @is_listed(slots, span)
}

proof fn Branch.still_divides(self, span: Span, height: u32, before: Spans, after: Spans) {
  require @divides(span, height, before)
  require every at in 0..Int(@head.size) {
    after.get(@child(height, at)) == before.get(@child(height, at))
  }

  claim @divides(span, height, after)
}

proof fn Forest.stays_ordered(self, before: Forest, node: Node) {
  spec span = before.span(node)

  require before.is_ordered(node), before.spans.has(node), @spans.get(node) == span
  require @is_same(before, node)
  require if node.height == 0 {
    every slot: u32 {
      @ledger.is_filed_in(span, slot) == before.ledger.is_filed_in(span, slot)
    }
  } else {
    every at in 0..before.size(node) {
      @spans.get(before.child_at(node, at)) == before.spans.get(before.child_at(node, at))
    }
  }

  claim @is_ordered(node)

  if node.height > 0 {
    before.branch(node).still_divides(span, node.height, before.spans, @spans)
  }
}

proof fn Forest.child_has_one_parent(self, parent: Node, at: Int, other: Node) {
  require @is_in_order(), @spans.has(parent), parent.height > 0, 0 <= at < @size(parent)
  require @spans.has(other), other.height > 0
  claim every k in 0..@size(other) {
    @spans.has(@child_at(other, k))
      and (other == parent or @child_at(other, k) != @child_at(parent, at))
  }
}

proof fn Forest.summarizing_is_sound(self, before: Forest, changed: Node) {
  require before.is_pooled(), before.is_rooted(), before.is_in_order(), before.spans.has(changed)
  require @differs_in_summary(before, changed)
  claim @is_pooled(),
    @is_rooted(),
    @is_in_order(),
    @differs_at(before, changed),
    @has_same_books(before)
  claim every node: Node {
    node == changed or @is_summarized(node) == before.is_summarized(node)
  }

  claim every node: Node { @is_filled(node) == before.is_filled(node) }
  claim @has_same_sizes(before)

  before.node_is_stored(changed)
  @stays_pooled(before)
  prove @is_ordered(changed) by {
    if changed.height > 0 {
      before.branch(changed)
        .ignores_summary(@branch(changed), @span(changed), changed.height, @spans)
    }
  }

  prove every node: Node { @is_ordered(node) }
}

proof fn Branch.ignores_summary(self, other: Branch, span: Span, height: u32, spans: Spans) {
  require identical(@keys, other.keys),
    identical(@children, other.children),
    @head.size == other.head.size
  require @divides(span, height, spans)
  claim other.divides(span, height, spans)
}

proof fn Ledger.halves_are_listed(
  self,
  whole: [u32],
  left: [u32],
  right: [u32],
  span: Span,
  middle: Rank,
  tasks: [Task],
) {
  require @is_listed(whole, span), is_permutation(left + right, whole), are_current(@entries, tasks)
  require left.size > 0, every slot in left { span.order.ordinal(tasks, slot) < middle.ordinal() }
  require right.size > 0,
    every slot in right { span.order.ordinal(tasks, slot) >= middle.ordinal() }
  claim span.low.ordinal() < middle.ordinal() < span.high.ordinal()
  claim @is_listed(left, Span { ..span, high: middle }),
    @is_listed(right, Span { ..span, low: middle })

  prove every slot: u32 {
    is_low = span.order.ordinal(tasks, slot) < middle.ordinal()
    left.count_of(slot) == Int(@is_filed_in(span, slot) and is_low)
      and right.count_of(slot) == Int(@is_filed_in(span, slot) and not is_low)
  }

  count_of_positive(left, left[0])
  count_of_positive(right, right[0])
}

proof fn Ledger.join_is_listed(
  self,
  whole: [u32],
  left: [u32],
  right: [u32],
  low: Span,
  high: Span,
) {
  require @is_listed(left, low), @is_listed(right, high), whole == left + right
  require low.order == high.order, low.high == high.low
  require low.low.ordinal() <= low.high.ordinal() <= high.high.ordinal()
  claim @is_listed(whole, Span { ..low, high: high.high })
}

// Any run of a branch's children divides up a part of its span.
proof fn Branch.run_divides(self, whole: Branch, from: Int, span: Span, height: u32, spans: Spans) {
  spec part = Span {
    order: span.order,
    low: span_of(spans, whole.child(height, from)).low,
    high: span_of(spans, whole.child(height, from + @head.size - 1)).high,
  }

  require whole.divides(span, height, spans), 0 <= from < from + @head.size <= whole.head.size
  require @has_size(@head.size), @has_run(0, @head.size, whole, -from)

  claim @divides(part, height, spans)

  prove every at in 0..Int(@head.size) { @child(height, at) == whole.child(height, at + from) }
}

proof fn Branch.join_divides(
  self,
  left: Branch,
  right: Branch,
  low: Span,
  high: Span,
  height: u32,
  spans: Spans,
) {
  spec middle = Int(left.head.size)

  require left.divides(low, height, spans), right.divides(high, height, spans)
  require low.order == high.order, low.high == high.low, @has_size(middle + right.head.size)
  require @has_run(0, middle, left, 0), @has_run(middle, @head.size, right, middle)

  claim @divides(Span { ..low, high: high.high }, height, spans)

  prove every at in 0..Int(@head.size) {
    @child(height, at)
      == if at < middle { left.child(height, at) } else { right.child(height, at - middle) }
  }
}

proof fn Branch.gain_divides(
  self,
  before: Branch,
  at: Int,
  second: Node,
  middle: Rank,
  span: Span,
  height: u32,
  spans: Spans,
  after: Spans,
) {
  spec first = before.child(height, at)

  require before.divides(span, height, spans), 0 <= at, @has_gained(before, at + 1, second, middle)
  require not spans.has(second), second.height == first.height
  require span_of(spans, first).low.ordinal()
    < middle.ordinal()
    < span_of(spans, first).high.ordinal()
  require every node: Node {
    after.get(node) == after_split(spans, first, second, middle).get(node)
  }

  claim @divides(span, height, after)

  prove every k in 0..at {
    after.get(@child(height, k)) == spans.get(before.child(height, k))
  }

  prove after.get(@child(height, at)) == Span { ..span_of(spans, first), high: middle }
  prove after.get(@child(height, at + 1)) == Span { ..span_of(spans, first), low: middle }
  prove every k in at + 2..Int(@head.size) {
    after.get(@child(height, k)) == spans.get(before.child(height, k - 1))
  }
}

proof fn Branch.loss_divides(
  self,
  before: Branch,
  at: Int,
  span: Span,
  height: u32,
  spans: Spans,
  after: Spans,
) {
  spec first = before.child(height, at)
  spec second = before.child(height, at + 1)

  require before.divides(span, height, spans),
    0 <= at < before.head.size - 1,
    @has_lost(before, at + 1)
  require every node: Node {
    after.get(node) == after_merge(spans, first, second).get(node)
  }

  claim @divides(span, height, after)

  prove every k in 0..at {
    after.get(@child(height, k)) == spans.get(before.child(height, k))
  }

  prove after.get(@child(height, at))
    == Span { ..span_of(spans, first), high: span_of(spans, second).high }
  prove every k in at + 1..Int(@head.size) {
    after.get(@child(height, k)) == spans.get(before.child(height, k + 1))
  }
}

proof fn Forest.splitting_is_sound(
  self,
  before: Forest,
  midway: Forest,
  parent: Node,
  at: Int,
  second: Node,
) {
  spec first = before.child_at(parent, at)
  spec middle = midway.span(second).low

  require before.is_in_order(),
    before.is_rooted(),
    before.spans.has(parent),
    parent.height > 0,
    0 <= at < before.size(parent)
  require midway.has_split(before, first, second),
    @differs_at(midway, parent),
    @has_same_books(midway)
  require @branch(parent).has_gained(before.branch(parent), at + 1, second, middle)

  claim @is_in_order(), @is_rooted(), @differs_within(before, parent)
  claim every node: Node {
    if @spans.has(node) and node != first and node != second and node != parent {
      @spans.get(node) == before.spans.get(node) and @size(node) == before.size(node)
    }
  }

  claim every node: Node {
    if node != first and node != second and before.is_summarized(node) { @is_summarized(node) }
  }

  claim every node: Node {
    if node != first and node != second and before.is_filled(node) { @is_filled(node) }
  }

  before.child_has_its_part(parent, at)
  splitting_keeps_apart(before.spans, @spans, first, second, middle)
  prove @is_ordered(parent) by {
    before.node_is_ordered(parent)
    @branch(parent).gain_divides(
      before.branch(parent),
      at,
      second,
      middle,
      before.span(parent),
      parent.height,
      before.spans,
      @spans,
    )
  }

  @stays_ordered(midway, first)
  @stays_ordered(midway, second)
  prove every node: Node { @is_ordered(node) } by {
    before.node_is_ordered(node)
    if node.height > 0 { before.child_has_one_parent(parent, at, node) }
    @stays_ordered(before, node)
  }
}

proof fn splitting_keeps_apart(
  spans: Spans,
  after: Spans,
  first: Node,
  second: Node,
  middle: Rank,
) {
  require are_apart(spans), spans.has(first), not spans.has(second), first.height == second.height
  require span_of(spans, first).low.ordinal()
    < middle.ordinal()
    < span_of(spans, first).high.ordinal()
  require every node: Node {
    after.get(node) == after_split(spans, first, second, middle).get(node)
  }

  claim are_apart(after)
}

proof fn Forest.merging_is_sound(self, before: Forest, midway: Forest, parent: Node, at: Int) {
  spec first = before.child_at(parent, at)
  spec second = before.child_at(parent, at + 1)

  require before.is_in_order(),
    before.is_rooted(),
    before.spans.has(parent),
    parent.height > 0,
    0 <= at < before.size(parent) - 1
  require midway.has_merged(before, first, second),
    @differs_at(midway, parent),
    @has_same_books(midway)
  require @branch(parent).has_lost(before.branch(parent), at + 1)

  claim @is_in_order(), @is_rooted(), @differs_within(before, parent)
  claim every node: Node {
    if node != first and before.is_roomy(node) { @is_roomy(node) }
  }

  claim every node: Node {
    if node != first and before.is_summarized(node) { @is_summarized(node) }
  }

  claim every node: Node {
    if node != first and node != parent and before.is_filled(node) { @is_filled(node) }
  }

  before.child_has_its_part(parent, at)
  before.child_has_its_part(parent, at + 1)
  merging_keeps_apart(before.spans, @spans, first, second)
  prove @is_ordered(parent) by {
    before.node_is_ordered(parent)
    @branch(parent).loss_divides(
      before.branch(parent),
      at,
      before.span(parent),
      parent.height,
      before.spans,
      @spans,
    )
  }

  @stays_ordered(midway, first)
  prove every node: Node { @is_ordered(node) } by {
    before.node_is_ordered(node)
    if node.height > 0 {
      before.child_has_one_parent(parent, at, node)
      before.child_has_one_parent(parent, at + 1, node)
    }

    @stays_ordered(before, node)
  }
}

proof fn merging_keeps_apart(spans: Spans, after: Spans, first: Node, second: Node) {
  spec (low, high) = (span_of(spans, first), span_of(spans, second))

  require are_apart(spans), spans.has(first), spans.has(second), first.height == second.height
  require low.order == high.order, low.high == high.low
  require every node: Node {
    after.get(node) == after_merge(spans, first, second).get(node)
  }

  claim are_apart(after)
}

proof fn Forest.rearranging_is_sound(self, before: Forest, parent: Node) {
  require @is_rearranged(before, parent)
  claim if before.is_summarized_below(any_height) { @is_summarized_below(any_height) }
  claim if before.is_summarized_below(parent.height + 1) { @is_summarized_below(parent.height + 1) }
}

spec fn Order.other(self) -> Order {
  if self is :by_start { :by_deadline } else { :by_start }
}

proof fn Forest.new_root_is_sound(self, before: Forest, order: Order) {
  spec (above, root) = (@root(order), before.root(order))

  require before.has_sound_nodes(), not before.spans.has(above), above.height == root.height + 1
  require @has_spans(before.spans.with_entry(above, order.whole_span())),
    identical(@ledger, before.ledger)
  require @root(order.other()) == before.root(order.other())
  require every node: Node {
    if before.spans.has(node) { @is_same(before, node) }
  }

  require @branch(above).has_size(1),
    @child_at(above, 0) == root,
    before.size(root) >= root.least_size()

  claim @is_in_order(), @is_rooted(), @is_summarized_below(above.height)
  claim every node: Node { node == above or (@is_summarized(node) and @is_filled(node)) }

  prove before.spans.get(root) == order.whole_span()
  prove are_apart(before.spans)
  prove are_apart(@spans)
  prove every node: Node { @is_ordered(node) } by {
    before.node_is_ordered(node)
    @stays_ordered(before, node)
  }

  prove every node: Node { node == above or @is_summarized(node) }

  prove every node: Node { node == above or @is_filled(node) } by { prove before.is_filled(node) }
}

proof fn Forest.children_are_in_use(self, node: Node) {
  require @is_in_order(), @spans.has(node)
  claim if node.height > 0 {
    every at in 0..@size(node) { @is_in_tree(@child_at(node, at), @span(node).order) }
  }
}
