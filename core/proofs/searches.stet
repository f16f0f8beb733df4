// What a search can conclude from sound trees.

part of forest

proof fn Forest.node_is_ordered(self, node: Node) {
  require @is_in_order(), @spans.has(node)
  claim @is_ordered(node), @span(node).low.ordinal() < @span(node).high.ordinal()
  claim node.height == 0 or 1 <= @size(node) <= full_branch
}

proof fn Forest.node_is_summarized(self, node: Node, height: Int) {
  require @is_summarized_below(height), node.height < height
  claim @is_summarized(node),
    @is_summarized_below(node.height),
    @is_summarized_below(node.height + 1)
}

proof fn Forest.overlap_is_one_node(self, a: Node, b: Node) {
  require @is_in_order()
  claim if @spans.has(a) and @is_in_tree(b, @span(a).order) and a.height == b.height {
    a == b
      or @span(a).high.ordinal() <= @span(b).low.ordinal()
      or @span(b).high.ordinal() <= @span(a).low.ordinal()
  }
}

proof fn Forest.child_has_its_part(self, parent: Node, at: Int) {
  spec child = @child_at(parent, at)
  spec part = @span(child)
  spec span = @span(parent)

  require @is_in_order(), @spans.has(parent), parent.height > 0, 0 <= at < @size(parent)

  claim @is_in_tree(child, span.order), @size(parent) <= full_branch
  claim span.low.ordinal() <= part.low.ordinal() < part.high.ordinal() <= span.high.ordinal()
  claim if at == 0 {
    part.low == span.low
  } else {
    span.low.ordinal() < part.low.ordinal()
      and @head_of(child).floor == part.low
      and @branch(parent).keys.get(at) == rounded_time(part.low.time)
  }

  claim part.high
    == if at + 1 == @size(parent) { span.high } else { @span(@child_at(parent, at + 1)).low }

  @node_is_ordered(parent)
}

proof fn Forest.leaf_has_its_tasks(self, node: Node) {
  spec slots = @leaf(node).members()

  require @is_in_order(), @spans.has(node), node.height == 0

  claim @size(node) <= full_leaf, has_no_repeats(slots)
  claim every slot: u32 { slots.has(slot) == @ledger.is_filed_in(@span(node), slot) }
  claim every slot in slots { @ledger.is_filed_in(@span(node), slot) }

  counts_without_repeats(slots)
}

proof fn Forest.inbox_has_its_tasks(self, order: Order) {
  spec slots = @trees[Int(order)].inbox.members()

  require @has_sound_inboxes()

  claim has_no_repeats(slots), @trees[Int(order)].inbox.size <= full_inbox
  claim every slot: u32 { slots.has(slot) == @ledger.is_unfiled(order, slot) }
  claim every slot in slots { @ledger.is_unfiled(order, slot) }

  prove @ledger.fits(@trees[Int(order)], order) by { cases order }
  counts_without_repeats(slots)
}

proof fn Forest.keys_are_sorted(self, parent: Node) {
  spec keys = @branch(parent).keys

  require @is_in_order(), @spans.has(parent), parent.height > 0

  claim every j in 1..full_branch {
    every i in 1..j { keys[i] <= keys[j] }
  }

  claim 1 <= @size(parent) <= full_branch,
    every at in @size(parent)..full_branch { keys[at] == no_key }
}

// The part of a branch's span that's before this child.
spec fn Forest.span_before(self, parent: Node, at: Int) -> Span {
  span = @span(parent)
  if at >= @size(parent) { span } else { Span { ..span, high: @span(@child_at(parent, at)).low } }
}

proof fn Forest.key_finds_its_child(self, parent: Node, rank: Rank, at: Int) {
  spec key = rounded_time(rank.time)
  spec keys = @branch(parent).keys
  spec part = @span(@child_at(parent, at))

  require @is_in_order(), @spans.has(parent), parent.height > 0, @span(parent).has(rank.ordinal())
  require 0 <= at < full_branch, every k in 1..full_branch { (key < keys[k]) == (k > at) }

  claim at < @size(parent), rank.ordinal() < part.high.ordinal()
  claim keys[at] == key or part.has(rank.ordinal())

  @child_has_its_part(parent, at)
  if at + 1 < @size(parent) { @child_has_its_part(parent, at + 1) }
}
