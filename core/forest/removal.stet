// Removing one task, or a tree's first leaf.

part of forest

// Returns whether the task was in this tree.
pub simd fn Forest.remove(edit self, order: Order, tasks: [Task], slot: u32) -> Bool {
  proved require can_wait(tasks, slot)
  proved require @is_sound() and are_current(@entries(), tasks)

  claim if (old self).is_empty(:by_deadline) { @is_empty(:by_deadline) }
  claim @is_sound(), result == (old self).holds(order, slot)
  claim identical(
    @entries(),
    if result { (old self).entries().without(slot) } else { (old self).entries() },
  )

  proof {
    @inbox_has_its_tasks(order)
    @inbox_fits(order)
  }

  rank = order.rank(tasks, slot)
  if rank.is_before(@floor(order)) { return false }

  prove @spans.get(@root(order)) == order.whole_span()
  if @inbox(order).find(slot) is some(at) {
    @remove_from_inbox(order, at)
  } else if @remove_below(@trees[Int(order)].root, order, tasks, rank) {
    proof @inboxes_still_fit(old self, order)
  } else {
    return false
  }

  @trim(order)
  true
}

inline fn Forest.remove_from_inbox(edit self, order: Order, at: Size) {
  spec members = (old self).tree(order).inbox.members()

  proved require @has_sound_nodes() and @has_sound_inboxes() and at < members.size
  claim every i in 0..2 {
    @trees[i].inbox.size <= (old @trees)[i].inbox.size and @trees[i].floor == (old @trees)[i].floor
  }

  claim every other: Node {
    if (old self).is_roomy(other) { @is_roomy(other) }
  }

  claim @is_sound_below(any_height), @is_filled_except(@root(order)), @has_sound_inboxes()
  claim identical(@ledger, (old @ledger).without(members[at]))

  proof { @inbox_has_its_tasks(order) }

  edit inbox = @trees[Int(order)].inbox
  fill_gap(edit inbox.slots[..inbox.size], at)
  inbox.size -= 1
  @ledger = proof_only(@ledger.without(members[at]))
  proof {
    @bookkeeping_is_sound(old self)
    prove every slot: u32 {
      @tree(order).inbox.members().count_of(slot)
        == members.count_of(slot) - Int(slot == members[at])
    }

    prove @ledger.fits(@tree(order), order)

    @ledger.still_fits(
      old @ledger,
      @tree(order.other()),
      (old self).tree(order.other()),
      order.other(),
    )
  }
}

simd fn Forest.remove_below(
  edit self,
  node: Node,
  order: Order,
  tasks: [Task],
  rank: Rank,
) -> Bool {
  decreases node.height
  proved require @has_room()
  proved require @has_sound_nodes() and @ledger.filing is none and are_current(@entries(), tasks)
  proved require @is_in_tree(node, order) and @span(node).has(rank.ordinal())
  proved require rank.time == order.time(tasks, rank.slot)
  claim @has_room()
  claim result == ((old self).holds(order, rank.slot) and (old @ledger).filed.has(rank.slot))
  claim if result { @has_removed(old self, node, rank.slot) } else { identical(self, old self) }
  claim if (old self).head_of(node).is_stale { @head_of(node).is_stale }
  claim terminates

  simd512.enable()
  if node.height == 0 { return @remove_from_leaf(node, tasks, rank.slot) }

  at = @position_for(node, rank)
  child = @child(node, at)
  proof @child_has_its_part(node, at)
  before = @head(child).summary

  // allow(deep-input): There's one call for each level.
  if not @remove_below(child, order, tasks, rank) { return false }

  proof @removal_reaches(old self, node, at, rank.slot)
  has_changed = @head(child).is_stale or @head(child).summary != before
  if has_changed and not @head(node).is_stale {
    if @head(node).summary.depends_on(Summary.of(tasks, rank.slot)) { @update_summary(node, tasks) }
  }

  spec summarized = self
  proof @node_is_summarized(node, node.height + 1)
  @refill_child(node, at, order, tasks)
  proof @rearranging_is_sound(summarized, node)
  true
}

inline fn Forest.remove_from_leaf(edit self, node: Node, tasks: [Task], slot: u32) -> Bool {
  proved require @has_sound_nodes()
    and are_current(@entries(), tasks)
    and @spans.has(node)
    and node.height == 0
  claim every other: Node {
    if (old self).is_roomy(other) { @is_roomy(other) }
  }

  claim result == (old @ledger).is_filed_in((old self).span(node), slot)
  claim if result { @has_removed(old self, node, slot) } else { identical(self, old self) }

  spec members = @leaf(node).members()
  proof {
    @node_is_ordered(node)
    @node_is_summarized(node, any_height)
    @leaf_has_its_tasks(node)
    prove members.has(slot) == @ledger.is_filed_in(@span(node), slot)
  }

  at = @slots(node).find(slot) else return false
  edit leaf = @leaves[node.link]
  fill_gap(edit leaf.slots[..leaf.head.size], at)
  leaf.head.size -= 1
  prove every other: u32 {
    leaf.members().count_of(other) == members.count_of(other) - Int(other == slot)
  }

  @ledger = proof_only(@ledger.without(slot))
  spec rest = leaf.members()
  proof @ledger.listed_once_each(rest, span_of(@spans, node))
  if leaf.head.summary.depends_on(Summary.of(tasks, slot)) {
    leaf.head.summary = summarize_slots(leaf.slots[..leaf.head.size], tasks)
    prove every other: u32 {
      if @ledger.is_filed_in(span_of(@spans, node), other) {
        @ledger.is_counted(leaf.head.summary, other)
      }
    } by {
      prove rest.has(other)
    }
  }

  proof @leaf_edit_is_sound(old self, node)
  true
}

// Overwrites a slot with the last one, which the caller then drops.
inline fn fill_gap(edit slots: [u32], at: Size) {
  require at < slots.size
  claim every slot: u32 {
    slots[..slots.size - 1].count_of(slot)
      == (old slots).count_of(slot) - Int(slot == (old slots)[at])
  }

  slots[at] = slots[slots.size - 1]
}

// Removes the tasks that rank first. There's at least one, unless the tree is empty, and fewer than
// `full_leaf`. They all rank before the new floor.
pub inline fn Forest.take_first(edit self, order: Order, tasks: [Task]) -> Batch {
  spec before = (old self).entries()

  proved require @is_sound() and are_current(@entries(), tasks)
  claim @is_sound(),
    has_no_repeats(result.members()),
    result.members().size > 0 or @floor(order) == last_rank
  claim every slot: u32 {
    if result.members().has(slot) {
      (old self).holds(order, slot)
        and not @entries().has(slot)
        and ordinal_of(before[slot].time(), slot) < @floor(order).ordinal()
    } else {
      identical(@entries().get(slot), before.get(slot))
    }
  }

  if @trees[Int(order)].inbox.first_key <= @second_key(order) { @file_inbox(order, tasks) }

  spec filed = self
  prove @spans.get(@root(order)) == order.whole_span()
  root = @trees[Int(order)].root
  batch = if root.height == 0 { @empty_root(order) } else { @detach_first_leaf(root, order, tasks) }

  // Nothing that's left in the inbox ranks among the tasks that were taken.
  prove filed.tree(order).inbox.size == 0
    or filed.tree(order).inbox.first_key > rounded_time(batch.limit.time)
  spec detached = self
  @trees[Int(order)].floor = batch.limit
  proof {
    @bookkeeping_is_sound(detached)
    filed.ledger.listed_once_each(batch.members(), batch.span(order))
    @ledger.rest_is_above(filed.ledger, filed.tree(order), batch, order)
    @inboxes_still_fit(filed, order)
  }

  @trim(order)
  batch
}

// The key of the second leaf's floor, or no_key if there's only one leaf.
fn Forest.second_key(self, order: Order) -> Key {
  proved require @has_sound_nodes()
  claim if @root(order).height == 0 {
    result == no_key
  } else {
    every leaf: Node {
      if @is_first_leaf(leaf, order) { result == rounded_time(@span(leaf).high.time) }
    }
  }

  var node = @trees[Int(order)].root
  if node.height == 0 { return no_key }

  while node.height > 1 {
    invariant node.height >= 1 and @is_in_tree(node, order) and @span(node).low == first_rank
    decreases node.height

    proof @child_has_its_part(node, 0)
    node = @child(node, 0)
  }

  proof {
    @child_has_its_part(node, 0)
    @child_has_its_part(node, 1)
    prove every leaf: Node {
      if @is_first_leaf(leaf, order) { leaf == @child_at(node, 0) }
    } by {
      @overlap_is_one_node(leaf, @child_at(node, 0))
      @node_is_ordered(leaf)
    }
  }

  @branches[node.link].keys[1]
}

// The root has to be a leaf.
inline fn Forest.empty_root(edit self, order: Order) -> Batch {
  proved require @has_sound_nodes() and @root(order).height == 0
  claim every other: Node {
    if (old self).is_roomy(other) { @is_roomy(other) }
  }

  claim @is_sound_below(any_height), @is_filled_except(@root(order)), identical(@trees, old @trees)
  claim @ledger.has_given(old @ledger, result, order), result.limit == last_rank

  root = @trees[Int(order)].root
  prove @spans.get(root) == order.whole_span()
  proof @leaf_has_its_tasks(root)
  edit leaf = @leaves[root.link]
  batch = Batch { slots: leaf.slots, size: leaf.head.size, limit: last_rank }
  leaf.head = Head {}
  @ledger = proof_only(@ledger.without_all(batch.members()))
  proof {
    prove batch.members() == (old self).leaf(root).members()
    @leaf_edit_is_sound(old self, root)
    prove every node: Node { node.height == 0 or @is_summarized(node) } by {
      (old self).node_is_summarized(node, any_height)
    }
  }

  batch
}

fn Forest.detach_first_leaf(edit self, parent: Node, order: Order, tasks: [Task]) -> Batch {
  decreases parent.height
  proved require @has_room()
  proved require @has_sound_nodes() and are_current(@entries(), tasks) and @is_stale_above(parent)
  proved require @is_in_tree(parent, order)
    and parent.height > 0
    and @span(parent).low == first_rank
  claim @has_room()
  claim @has_detached(old self, parent, result, order)
  claim terminates

  @branches[parent.link].head.is_stale = true
  child = @child(parent, 0)
  proof {
    @summarizing_is_sound(old self, parent)
    @child_has_its_part(parent, 0)
    prove every node: Node {
      if @is_in_tree(node, order) and node.height == parent.height and node != parent {
        @span(parent).high.ordinal() <= @span(node).low.ordinal()
      }
    } by {
      @overlap_is_one_node(node, parent)
      @node_is_ordered(node)
    }

    prove @is_stale_above(child), @has_sound_nodes()
  }

  if child.height == 0 {
    for slot in @slots(@child(parent, 1)) { tasks.prefetch(slot) }
    return @detach_first_child(parent)
  }

  // allow(deep-input): There's one call for each level.
  batch = @detach_first_leaf(child, order, tasks)
  spec detached = self
  prove @differs_within(old self, parent), @child_at(parent, 0) == child
  proof @node_is_summarized(parent, any_height)
  @refill_child(parent, 0, order, tasks)
  proof @rearranging_is_sound(detached, parent)
  batch
}

inline fn Forest.detach_first_child(edit self, parent: Node) -> Batch {
  proved require @has_sound_nodes() and @spans.has(parent) and parent.height == 1
  proved require @span(parent).low == first_rank and @is_stale_above(@child_at(parent, 0))
  claim every other: Node {
    if (old self).is_roomy(other) { @is_roomy(other) }
  }

  claim @has_detached(old self, parent, result, (old self).span(parent).order)

  (first, second) = (@child(parent, 0), @child(parent, 1))
  proof {
    @child_has_its_part(parent, 0)
    @child_has_its_part(parent, 1)
    @keys_are_sorted(parent)
    @node_is_ordered(first)
    @leaf_has_its_tasks(first)
    prove @is_filled(first), @is_first_leaf(first, @span(parent).order)
  }

  leaf = @leaves[first.link]
  batch = Batch { slots: leaf.slots, size: leaf.head.size, limit: @leaves[second.link].head.floor }
  prove batch.members() == @leaf(first).members(), batch.span(@span(parent).order) == @span(first)
  @remove_child(parent, 0)
  @release(first)
  spec released = self
  @spans = proof_only(after_detach(old @spans, first, second))
  @ledger = proof_only(@ledger.without_all(batch.members()))
  proof @stays_pooled(released)
  proof @detaching_is_sound(old self, parent)
  batch
}

// Drops a root that has only one child, and notices when a tree has become empty.
fn Forest.trim(edit self, order: Order) {
  proved require @has_room()
    and @trees[0].inbox.size < full_inbox
    and @trees[1].inbox.size < full_inbox
  proved require @is_sound_below(any_height)
    and @is_filled_except(@root(order))
    and @has_sound_inboxes()
  claim if (old self).is_empty(:by_deadline) { @is_empty(:by_deadline) }
  claim @is_sound(), identical(@ledger, old @ledger)
  claim @floor(order) == (old self).floor(order) or @floor(order) == last_rank

  root = @trees[Int(order)].root
  prove @spans.get(root) == order.whole_span()
  proof @node_is_ordered(root)
  size = @head(root).size
  if size == 1 and root.height > 0 {
    child = @child(root, 0)
    @release(root)
    @trees[Int(order)].root = child
    proof @dropping_the_root_is_sound(old self, order)
  } else {
    prove @is_filled_except(none) by { prove @is_filled(root) }
    if size == 0 and @inbox(order).is_empty() {
      proof @leaf_has_its_tasks(root)
      proof @inbox_has_its_tasks(order)

      @trees[Int(order)].floor = last_rank
      proof @bookkeeping_is_sound(old self)
    }
  }

  proof @inboxes_still_fit(old self, order)
}
