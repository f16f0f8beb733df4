// Keeping the trees balanced, by splitting and merging nodes.

part of forest

// Splits the full leaf that has this rank, and each node above it that fills up.
simd fn Forest.split_path(edit self, order: Order, tasks: [Task], rank: Rank) {
  proved require every node: Node { node.height == 0 or @is_roomy(node) }
  proved require @has_sound_nodes() and are_current(@entries(), tasks) and rank.time < far_future
  claim every node: Node { @was_split_for(old self, node, order, rank) }
  claim @has_sound_nodes(), identical(@ledger, old @ledger), @has_same_inboxes(old self)

  root = @trees[Int(order)].root
  prove @spans.get(root) == order.whole_span()
  prove every node: Node {
    if @is_in_tree(node, order) and node.height == root.height and @span(node).has(rank.ordinal()) {
      node == root
    }
  } by {
    @overlap_is_one_node(node, root)
  }

  if root.height > 0 { @split_below(root, order, tasks, rank) }
  proof @node_is_ordered(root)
  if not @is_full(root) { return }

  above = @add_root(order, tasks)
  spec before = self
  proof @node_is_summarized(above, any_height)
  @split_child(above, 0, order, tasks)
  proof @rearranging_is_sound(before, above)
}

// Puts a new root above the old one, which is its only child.
inline fn Forest.add_root(edit self, order: Order, tasks: [Task]) -> Node {
  proved require @has_sound_nodes() and are_current(@entries(), tasks)
  proved require @size(@root(order)) >= @root(order).least_size()
  claim every node: Node {
    @is_roomy(node) or (not (old self).is_roomy(node) and @span(node) == (old self).span(node))
  }

  claim @is_sound_below(any_height), @is_filled_except(result)
  claim identical(@ledger, old @ledger), @has_same_inboxes(old self)
  claim result == @root(order), result.height > 0, @size(result) == 1
  claim @child_at(result, 0) == (old self).root(order)
  claim @size(@child_at(result, 0)) == (old self).size((old self).root(order))

  root = @trees[Int(order)].root
  height = root.height.checked_add(1) else out_of_nodes()
  above = @claim_node(height, proof_only(order.whole_span()))
  @add_child(above, 0, root)
  @trees[Int(order)].root = above
  proof @new_root_is_sound(old self, order)
  @update_summary(above, tasks)
  above
}

simd fn Forest.split_below(edit self, parent: Node, order: Order, tasks: [Task], rank: Rank) {
  decreases parent.height
  proved require every node: Node { node.height == 0 or @is_roomy(node) }
  proved require @has_sound_nodes() and are_current(@entries(), tasks)
  proved require @is_in_tree(parent, order)
    and parent.height > 0
    and @span(parent).has(rank.ordinal())
  claim every node: Node {
    node == parent or @was_split_for(old self, node, order, rank)
  }

  claim @has_sound_nodes(), identical(@ledger, old @ledger), @differs_within(old self, parent)
  claim terminates

  simd512.enable()
  at = @position_for(parent, rank)
  child = @child(parent, at)
  proof @child_has_its_part(parent, at)
  prove every node: Node {
    if @is_in_tree(node, order)
        and node.height == child.height
        and @span(node).has(rank.ordinal()) {
      node == child
    }
  } by {
    @overlap_is_one_node(node, child)
  }

  // allow(deep-input): There's one call for each level.
  if child.height > 0 { @split_below(child, order, tasks, rank) }
  prove @differs_within(old self, parent), @child_at(parent, at) == child
  prove every node: Node { node == child or @was_split_for(old self, node, order, rank) }
  proof @node_is_ordered(child)
  if not @is_full(child) { return }

  spec before = self
  proof @node_is_summarized(parent, any_height)
  @split_child(parent, at, order, tasks)
  proof @rearranging_is_sound(before, parent)
}

simd fn Forest.split_child(edit self, parent: Node, at: Size, order: Order, tasks: [Task]) {
  proved require @is_roomy(parent)
  proved require @is_sound_below(parent.height) and are_current(@entries(), tasks)
  proved require @is_in_tree(parent, order) and parent.height > 0 and at < @size(parent)
  proved require @size(@child_at(parent, at)) >= 2 * @child_at(parent, at).least_size()
  claim every node: Node {
    node == parent
      or @is_roomy(node)
      or (node != (old self).child_at(parent, at)
        and not (old self).is_roomy(node)
        and @span(node) == (old self).span(node))
  }

  claim @is_half_empty(@child_at(parent, at)), @is_half_empty(@child_at(parent, at + 1))
  claim every node: Node {
    if (old @spans).has(node) and node != parent and node != (old self).child_at(parent, at) {
      @size(node) == (old self).size(node)
    }
  }

  claim @is_rearranged(old self, parent), @size(parent) == (old self).size(parent) + 1
  claim every node: Node {
    if (old self).is_filled(node) { @is_filled(node) }
  }

  claim @child_at(parent, 0) == (old self).child_at(parent, 0)
  claim at + 2 == @size(parent) or @child_at(parent, at + 2) == (old self).child_at(parent, at + 1)

  simd512.enable()
  proof @child_has_its_part(parent, at)
  proof @keys_are_sorted(parent)
  first = @child(parent, at)
  second = if first.height == 0 { @split_leaf(first, order, tasks) } else { @split_branch(first) }
  spec midway = self
  prove @has_split(old self, first, second), @is_pooled(), @is_filled(first), @is_filled(second)
  prove identical(@branch(parent), (old self).branch(parent))
  @add_child(parent, at + 1, second)
  proof @splitting_is_sound(old self, midway, parent, at, second)
  prove @is_filled(first), @is_filled(second), @is_half_empty(first), @is_half_empty(second)
  @update_summary(first, tasks)
  @update_summary(second, tasks)
}

// These two move the later half of a node to a new one, and return that.
inline fn Forest.split_leaf(edit self, first: Node, order: Order, tasks: [Task]) -> Node {
  proved require @is_pooled() and @is_in_order() and are_current(@entries(), tasks)
  proved require @is_in_tree(first, order) and first.height == 0 and @size(first) >= 2 * min_leaf
  claim @is_half_empty(first), @is_half_empty(result)
  claim @has_split(old self, first, result), @is_pooled(), @is_filled(first), @is_filled(result)

  spec span = @span(first)
  proof @node_is_ordered(first)
  proof @leaf_has_its_tasks(first)
  second = @claim_node(0, proof_only(span))
  spec claimed = self
  prove identical(@leaves[first.link], (old self).leaf(first))
  @leaves.edit_two(first.link, second.link, (left, right) => left.split(edit right, order, tasks))
  @spans = proof_only(after_split(old @spans, first, second, @head_of(second).floor))
  proof @stays_pooled(claimed)
  proof @ledger.halves_are_listed(
    (old self).leaf(first).members(),
    @leaf(first).members(),
    @leaf(second).members(),
    span,
    @head_of(second).floor,
    tasks,
  )
  second
}

inline fn Forest.split_branch(edit self, first: Node) -> Node {
  proved require @is_pooled() and @is_in_order()
  proved require @spans.has(first) and first.height > 0 and @size(first) >= 2 * min_branch
  claim @is_half_empty(first), @is_half_empty(result)
  claim @has_split(old self, first, result), @is_pooled(), @is_filled(first), @is_filled(result)

  spec (span, whole) = (@span(first), @branch(first))
  proof @node_is_ordered(first)
  kept = @head(first).size / 2
  proof @child_has_its_part(first, kept - 1)
  proof @child_has_its_part(first, kept)
  proof @child_has_its_part(first, @size(first) - 1)
  floor = @head(@child(first, kept)).floor
  second = @claim_node(first.height, proof_only(span))
  spec claimed = self
  proof @node_is_stored(first)
  proof @node_is_stored(second)
  prove identical(@branches[first.link], whole)
  @branches.edit_two(first.link, second.link, (left, right) => {
    left.move_to(edit right, kept)
    right.head.floor = floor
  })

  @spans = proof_only(after_split(old @spans, first, second, floor))
  proof {
    @stays_pooled(claimed)
    @branch(first).run_divides(whole, 0, span, first.height, old @spans)
    @branch(first).still_divides(@span(first), first.height, old @spans, @spans)
    @branch(second).run_divides(whole, kept, span, first.height, old @spans)
    @branch(second).still_divides(@span(second), first.height, old @spans, @spans)
  }

  second
}

// Merges a child that's too small with a neighbor, or with half of one if they wouldn't fit.
fn Forest.refill_child(edit self, parent: Node, at: Size, order: Order, tasks: [Task]) {
  proved require @has_room()
  proved require @is_sound_below(parent.height) and are_current(@entries(), tasks)
  proved require @is_in_tree(parent, order) and parent.height > 0 and at < @size(parent)
  proved require @is_filled_except(@child_at(parent, at))
  claim @has_room()
  claim @is_rearranged(old self, parent), @is_filled_except(parent)

  child = @child(parent, at)
  (least, full) = if child.height == 0 { (min_leaf, full_leaf) } else { (min_branch, full_branch) }
  if @head(child).size >= least { return }

  neighbor = if at == 0 { 1 } else { at - 1 }
  proof @child_has_its_part(parent, at)
  proof @child_has_its_part(parent, neighbor)
  is_crowded = @head(child).size + @head(@child(parent, neighbor)).size >= full
  if is_crowded { @split_child(parent, neighbor, order, tasks) }
  prove @is_filled_except(child)
  @merge_children(parent, if at == 0 or is_crowded { at } else { neighbor }, tasks)
}

// Merges the children at `at` and `at + 1`.
fn Forest.merge_children(edit self, parent: Node, at: Size, tasks: [Task]) {
  proved require @size(@child_at(parent, at)) + @size(@child_at(parent, at + 1))
    < @child_at(parent, at).full_size()
  proved require @is_sound_below(parent.height) and are_current(@entries(), tasks)
  proved require @spans.has(parent) and parent.height > 0 and at + 1 < @size(parent)
  proved require @is_filled_except(@child_at(parent, at))
    or @is_filled_except(@child_at(parent, at + 1))
  claim @is_roomy(parent),
    every node: Node {
      if (old self).is_roomy(node) { @is_roomy(node) }
    }

  claim @is_rearranged(old self, parent), @is_filled_except(parent)

  proof @child_has_its_part(parent, at)
  proof @child_has_its_part(parent, at + 1)
  proof @keys_are_sorted(parent)
  first = @child(parent, at)
  second = @child(parent, at + 1)
  prove @size(first) + @size(second) >= first.least_size()
  @merge_nodes(first, second)
  spec midway = self
  prove identical(@branch(parent), (old self).branch(parent))
  @remove_child(parent, at + 1)
  proof @merging_is_sound(old self, midway, parent, at)
  prove every node: Node { node == parent or @is_filled(node) }
  @update_summary(first, tasks)
}

inline fn Forest.merge_nodes(edit self, first: Node, second: Node) {
  proved require @size(first) + @size(second) < first.full_size()
  proved require @is_pooled()
    and @is_in_order()
    and @spans.has(first)
    and first.height == second.height
  proved require @is_in_tree(second, @span(first).order) and @span(first).high == @span(second).low
  claim @has_merged(old self, first, second), @is_pooled()
  claim @size(first) == (old self).size(first) + (old self).size(second)

  spec (low, high) = (@span(first), @span(second))
  proof {
    @node_is_ordered(first)
    @node_is_ordered(second)
    @node_is_stored(first)
    @node_is_stored(second)
  }

  if first.height == 0 {
    @leaves.edit_two(first.link, second.link, (left, right) => left.append(right))
    proof @ledger.join_is_listed(
      @leaf(first).members(),
      (old self).leaf(first).members(),
      (old self).leaf(second).members(),
      low,
      high,
    )
  } else {
    @branches.edit_two(first.link, second.link, (left, right) => right.move_to(edit left, 0))
    proof @branch(first).join_divides(
      (old self).branch(first),
      (old self).branch(second),
      low,
      high,
      first.height,
      @spans,
    )
    proof @branch(first)
      .still_divides(
        Span { ..low, high: high.high },
        first.height,
        @spans,
        @spans.with_entry(first, Span { ..low, high: high.high }),
      )
  }

  @spans = proof_only(@spans.with_entry(first, Span { ..low, high: high.high }))
  proof @stays_pooled(old self)
  spec joined = self
  prove @is_ordered(first), @size(first) == (old self).size(first) + (old self).size(second)

  @release(second)
  proof @stays_ordered(joined, first)
}

fn Forest.update_summary(edit self, node: Node, tasks: [Task]) {
  proved require @is_sound_below(node.height)
    and @spans.has(node)
    and are_current(@entries(), tasks)
  claim @has_same_sizes(old self)
  claim @is_pooled(),
    @is_rooted(),
    @is_in_order(),
    @differs_at(old self, node),
    @has_same_books(old self)
  claim @size(node) == (old self).size(node),
    node.height == 0 or identical(@branch(node).children, (old self).branch(node).children)
  claim every other: Node {
    if other == node or (old self).is_summarized(other) { @is_summarized(other) }
  }

  claim every other: Node { @is_filled(other) == (old self).is_filled(other) }

  proof if node.height == 0 { @leaf_has_its_tasks(node) }

  summary = if node.height == 0 {
    summarize_slots(@slots(node), tasks)
  } else {
    @summarize_children(node)
  }

  prove @ledger.is_summary(summary, @span(node))
  edit head = if node.height == 0 { @leaves[node.link].head } else { @branches[node.link].head }
  head.summary = summary
  head.is_stale = false
  proof @summarizing_is_sound(old self, node)
}

fn Forest.add_child(edit self, parent: Node, at: Size, child: Node) {
  proved require at <= @size(parent) < full_branch and @spans.has(child)
  proved require @is_pooled() and @spans.has(parent) and parent.height > 0
  proved require @branch(parent).has_size(@size(parent))
  claim @is_pooled(), @differs_at(old self, parent), @has_same_books(old self)
  claim @branch(parent)
    .has_gained((old self).branch(parent), at, child, (old self).head_of(child).floor)

  key = key_of(@head(child).floor.time)
  edit branch = @branches[parent.link]
  branch.keys.copy_items(at, at + 1, branch.head.size - at)
  branch.children.copy_items(at, at + 1, branch.head.size - at)
  branch.keys[at] = key
  branch.children[at] = child.link
  branch.head.size += 1
  proof @stays_pooled(old self)
}

fn Forest.remove_child(edit self, parent: Node, at: Size) {
  proved require at < @size(parent)
  proved require @is_pooled() and @spans.has(parent) and parent.height > 0
  proved require @branch(parent).has_size(@size(parent))
  claim @is_pooled(), @differs_at(old self, parent), @has_same_books(old self)
  claim @branch(parent).has_lost((old self).branch(parent), at)

  edit branch = @branches[parent.link]
  branch.head.size -= 1
  branch.keys.copy_items(at + 1, at, branch.head.size - at)
  branch.children.copy_items(at + 1, at, branch.head.size - at)
  branch.keys[branch.head.size] = no_key
}
