// Why adding tasks keeps the trees sound. In each lemma, `self` is the forest after the change.

part of forest

// The task belongs in this node, and the summaries above it take account of the task already.
spec fn Forest.has_reached(self, slot: u32, node: Node) -> Bool {
  opaque

  @spans.has(node) and @ledger.is_in(@span(node), slot) and every above: Node {
    if above.height > node.height and @spans.has(above) and @ledger.is_in(@span(above), slot) {
      @ledger.is_counted(@branch(above).head.summary, slot)
    }
  }
}

// This is the summary of one of the tree's tasks alone.
spec fn describes(summary: Summary, entries: Entries) -> Bool {
  entries.get(summary.slot) is some(entry)
    and summary.deadline == entry.task.due()
    and summary.covers(entry.task, summary.slot)
}

spec fn is_arrival(key: Key, task: Summary, order: Order, entries: Entries) -> Bool {
  describes(task, entries)
    and entries[task.slot].order == order
    and key == rounded_time(entries[task.slot].time())
}

spec fn are_arrivals(keys: [Key], summaries: [Summary], order: Order, entries: Entries) -> Bool {
  keys.size == summaries.size
    and summaries.size <= full_inbox
    and (every k in 0..summaries.size { is_arrival(keys[k], summaries[k], order, entries) })
    and every j in 0..summaries.size {
      every i in 0..j { summaries[i].slot != summaries[j].slot }
    }
}

spec fn Forest.can_file(self, order: Order, tasks: [Task]) -> Bool {
  @has_sound_nodes() and @ledger.filing == order and are_current(@entries(), tasks)
}

// Each full node is a leaf, which one of these tasks filled.
spec fn Forest.are_fillers(self, fillers: u64, summaries: [Summary]) -> Bool {
  every node: Node {
    @is_roomy(node)
      or (node.height == 0 and any k in 0..summaries.size {
        has_bit(fillers, k) and @ledger.is_in(@span(node), summaries[k].slot)
      })
  }
}

spec fn Forest.keeps_paths(self, before: Forest) -> Bool {
  every slot: u32 {
    every node: Node {
      if before.has_reached(slot, node) { @has_reached(slot, node) }
    }
  }
}

spec fn Ledger.with_filed(self, slot: u32) -> Ledger {
  Ledger { ..self, filed: @filed.with_key(slot) }
}

// An inbox has been emptied, and its tasks are on their way to their leaves.
spec fn Forest.is_filing(self, start: Forest, order: Order) -> Bool {
  @has_sound_nodes()
    and @has_same_inboxes(start)
    and @ledger.filing == order
    and identical(@ledger.entries, start.ledger.entries)
    and every slot: u32 {
      start.ledger.is_unfiled(order, slot)
        or @ledger.filed.has(slot) == start.ledger.filed.has(slot)
    }
}

// Only tasks in this span have been filed or dropped.
spec fn Ledger.differs_in(self, before: Ledger, span: Span) -> Bool {
  @filing == before.filing and every slot: u32 {
    is_kept = identical(@entries.get(slot), before.entries.get(slot))
    if before.is_in(span, slot) {
      is_kept or not @entries.has(slot)
    } else {
      is_kept and @filed.has(slot) == before.filed.has(slot)
    }
  }
}

proof fn Forest.bookkeeping_is_sound(self, before: Forest) {
  require identical(self, Forest { ..before, trees: @trees, ledger: @ledger })
  require @root(:by_start) == before.root(:by_start),
    @root(:by_deadline) == before.root(:by_deadline)
  require before.is_sound_below(any_height)
  require every slot: u32 {
    (@entries().has(slot) and @ledger.filed.has(slot))
      == (before.entries().has(slot) and before.ledger.filed.has(slot))
  }

  require every slot: u32 {
    if before.ledger.can_be_first(slot) {
      @ledger.can_be_first(slot) and identical(@entries().get(slot), before.entries().get(slot))
    }
  }

  claim @is_sound_below(any_height), every node: Node { @is_filled(node) == before.is_filled(node) }
  claim every node: Node { @is_roomy(node) == before.is_roomy(node) }
  claim if before.is_filled_except(none) { @is_filled_except(none) }

  prove every node: Node { @is_ordered(node) } by {
    before.node_is_ordered(node)
    @stays_ordered(before, node)
  }

  prove every node: Node { @is_summarized(node) } by { before.node_is_summarized(node, any_height) }
}

proof fn Forest.leaf_edit_is_sound(self, before: Forest, leaf: Node) {
  require before.has_sound_nodes(),
    before.spans.has(leaf),
    leaf.height == 0,
    leaf.link < before.leaves.size
  require identical(self, Forest { ..before, leaves: @leaves, ledger: @ledger })
  require identical(@leaves, before.leaves.with_item_at(leaf.link, @leaf(leaf)))
  require @ledger.differs_in(before.ledger, @span(leaf)), @is_ordered(leaf), @is_summarized(leaf)
  claim @is_sound_below(1), @is_filled_except(leaf), @differs_within(before, leaf)
  claim every node: Node { node == leaf or @is_roomy(node) == before.is_roomy(node) }

  @stays_pooled(before)
  prove are_apart(before.spans)
  prove every node: Node { @is_ordered(node) } by {
    before.node_is_ordered(node)
    before.overlap_is_one_node(node, leaf)
    @stays_ordered(before, node)
  }

  prove every node: Node { node.height > 0 or @is_summarized(node) } by {
    @ledger.stays_summary(before.ledger, @head_of(node).summary, @span(node), @span(leaf))
  }

  prove every node: Node { node == leaf or @is_filled(node) } by { prove before.is_filled(node) }
}

proof fn Ledger.stays_summary(self, before: Ledger, summary: Summary, span: Span, changed: Span) {
  require @differs_in(before, changed)
  claim if before.is_summary(summary, span)
      and (span.order != changed.order
        or span.high.ordinal() <= changed.low.ordinal()
        or changed.high.ordinal() <= span.low.ordinal()) {
    @is_summary(summary, span)
  }
}

proof fn Ledger.push_is_listed(self, before: Ledger, slots: [u32], span: Span, added: u32) {
  require before.is_listed(slots, span), before.is_in(span, added), not before.filed.has(added)
  require identical(self, before.with_filed(added))
  claim @is_listed(slots + [added], span)
}

proof fn Ledger.push_fits(
  self,
  before: Ledger,
  tree: Tree,
  old_tree: Tree,
  added: u32,
  entry: Entry,
) {
  require before.fits(old_tree, entry.order),
    not before.entries.has(added),
    identical(self, before.with_task(added, entry))
  require tree.inbox.size <= full_inbox, tree.inbox.members() == old_tree.inbox.members() + [added]
  require tree.floor.ordinal() <= min(old_tree.floor.ordinal(), ordinal_of(entry.time(), added))
  require tree.inbox.first_key <= min(old_tree.inbox.first_key, rounded_time(entry.time()))
  claim @fits(tree, entry.order)
}

spec fn Ledger.with_task(self, slot: u32, entry: Entry) -> Ledger {
  Ledger { ..self, entries: @entries.with_entry(slot, entry), filed: @filed.without(slot) }
}

// One tree's inbox doesn't depend on the other's tasks, or on any that leave its leaves.
proof fn Ledger.still_fits(self, before: Ledger, tree: Tree, old_tree: Tree, order: Order) {
  require before.fits(old_tree, order), identical(tree.inbox, old_tree.inbox)
  require every slot: u32 { @is_unfiled(order, slot) == before.is_unfiled(order, slot) }
  require every slot: u32 {
    if @entries.get(slot) is some(entry) and entry.order == order {
      identical(before.entries.get(slot), @entries.get(slot))
        and (tree.floor == old_tree.floor or tree.floor.ordinal() <= ordinal_of(entry.time(), slot))
    }
  }

  claim @fits(tree, order)
}

proof fn Forest.root_is_reached(self, order: Order, slot: u32, tasks: [Task]) {
  require @is_rooted(), @holds(order, slot), are_current(@entries(), tasks)
  claim @has_reached(slot, @root(order))
}

proof fn Forest.child_is_reached(self, parent: Node, at: Int, slot: u32) {
  require @is_in_order(), @has_reached(slot, parent), parent.height > 0, 0 <= at < @size(parent)
  require @ledger.is_counted(@branch(parent).head.summary, slot),
    @ledger.is_in(Span { ..@span(@child_at(parent, at)), order: @span(parent).order }, slot)
  claim @has_reached(slot, @child_at(parent, at))
}

proof fn Forest.inbox_fits(self, order: Order) {
  claim @has_sound_inboxes()
    == (@ledger.filing is none
      and @ledger.fits(@tree(order), order)
      and @ledger.fits(@tree(order.other()), order.other()))
}
