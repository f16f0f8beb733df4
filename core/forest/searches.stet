// Searching the trees, and summarizing their nodes.

part of forest

pub fn Forest.summary(self, order: Order, tasks: [Task]) -> Summary {
  proved require @is_sound() and are_current(@entries(), tasks)
  claim every slot: u32 {
    if @holds(order, slot) { result.covers(task_in(tasks, slot), slot) }
  }

  claim result.first_deadline() == last_rank
    or (@holds(order, result.slot) and result.deadline == task_in(tasks, result.slot).due())

  proof @inbox_has_its_tasks(order)

  var summary = @summary_of(@trees[Int(order)].root)
  summary.include(summarize_slots(@inbox(order), tasks))
  summary
}

// In the tree by start, finds the first deadline among the tasks that start by `clock`. Returns
// last_rank if there's none.
pub fn Forest.first_eligible(self, tasks: [Task], clock: VirtualTime) -> Rank {
  proved require @is_sound() and are_current(@entries(), tasks)
  claim every slot: u32 {
    if @holds(:by_start, slot) and task_in(tasks, slot).start() <= clock {
      result.ordinal() <= deadline_ordinal(tasks, slot)
    }
  }

  claim result == last_rank
    or (@holds(:by_start, result.slot) and result.is_eligible_deadline(tasks, clock))

  proof @inbox_has_its_tasks(:by_start)

  if @floor(:by_start).time > clock { return last_rank }

  first = @first_eligible_below(@trees[Int(Order.by_start)].root, tasks, clock)
  first.earlier(first_eligible_of(@inbox(:by_start), tasks, clock))
}

// In the tree by start, finds the earliest start among the tasks whose deadlines rank before
// `rank`. Returns far_future if there's none.
pub fn Forest.earliest_start_before(self, tasks: [Task], rank: Rank) -> VirtualTime {
  proved require @is_sound() and are_current(@entries(), tasks)
  claim every slot: u32 {
    if @holds(:by_start, slot) and rank.is_after_deadline(tasks, slot) {
      result <= task_in(tasks, slot).start()
    }
  }

  claim result == far_future or any slot: u32 {
    @holds(:by_start, slot)
      and rank.is_after_deadline(tasks, slot)
      and result == task_in(tasks, slot).start()
  }

  proof @inbox_has_its_tasks(:by_start)

  earliest = @earliest_start_below(@trees[Int(Order.by_start)].root, tasks, rank)
  min(earliest, earliest_start_of(@inbox(:by_start), tasks, rank))
}

fn Forest.first_eligible_below(self, node: Node, tasks: [Task], clock: VirtualTime) -> Rank {
  decreases node.height
  proved require @is_sound_below(any_height) and @is_in_tree(node, :by_start)
  proved require are_current(@entries(), tasks)
  claim every slot: u32 {
    if @ledger.is_filed_in(@span(node), slot) and task_in(tasks, slot).start() <= clock {
      result.ordinal() <= deadline_ordinal(tasks, slot)
    }
  }

  claim result == last_rank
    or (@holds(:by_start, result.slot) and result.is_eligible_deadline(tasks, clock))
  claim terminates

  proof if node.height == 0 { @leaf_has_its_tasks(node) } else { @node_is_ordered(node) }

  if node.height == 0 { return first_eligible_of(@slots(node), tasks, clock) }

  // A child is all eligible if the next one's floor is.
  var first = last_rank, at = 0
  while at + 1 < @head(node).size and @head(@child(node, at + 1)).floor.time <= clock {
    invariant first == last_rank
      or (@holds(:by_start, first.slot) and first.is_eligible_deadline(tasks, clock))
    invariant every slot: u32 {
      if @ledger.is_filed_in(@span_before(node, at), slot) {
        first.ordinal() <= deadline_ordinal(tasks, slot)
      }
    }

    proof @child_has_its_part(node, at)
    proof @child_has_its_part(node, at + 1)
    first = first.earlier(@summary_of(@child(node, at)).first_deadline())
    at += 1
  }

  proof @child_has_its_part(node, at)
  proof if at + 1 < @size(node) { @child_has_its_part(node, at + 1) }

  // allow(deep-input): There's one call for each level, and 2^32 tasks make at most ten.
  first.earlier(@first_eligible_below(@child(node, at), tasks, clock))
}

fn Forest.earliest_start_below(self, node: Node, tasks: [Task], rank: Rank) -> VirtualTime {
  decreases node.height
  proved require @is_sound_below(any_height) and @is_in_tree(node, :by_start)
  proved require are_current(@entries(), tasks)
  claim every slot: u32 {
    if @ledger.is_filed_in(@span(node), slot) and rank.is_after_deadline(tasks, slot) {
      result <= task_in(tasks, slot).start()
    }
  }

  claim result == far_future or any slot: u32 {
    @ledger.is_filed_in(@span(node), slot)
      and rank.is_after_deadline(tasks, slot)
      and result == task_in(tasks, slot).start()
  }

  claim terminates

  proof @node_is_ordered(node)
  proof if node.height == 0 { @leaf_has_its_tasks(node) } else { @child_has_its_part(node, 0) }
  head = @head(node)
  if not head.is_stale and not head.summary.first_deadline().is_before(rank) { return far_future }
  if node.height == 0 { return earliest_start_of(@slots(node), tasks, rank) }

  for at in 0..Int(head.size) {
    invariant every slot: u32 {
      if @ledger.is_filed_in(@span_before(node, at), slot) {
        not rank.is_after_deadline(tasks, slot)
      }
    }

    proof @child_has_its_part(node, at)

    // allow(deep-input): There's one call for each level.
    earliest = @earliest_start_below(@child(node, at), tasks, rank)
    if earliest != far_future { return earliest }
  }

  far_future
}

inline fn Forest.summary_of(self, node: Node) -> Summary {
  decreases (node.height, 1)
  proved require @is_pooled()
    and @is_in_order()
    and @is_summarized_below(node.height + 1)
    and @spans.has(node)

  claim @ledger.is_summary(result, @span(node))
  claim terminates

  head = @head(node)

  // allow(deep-input): There's one call for each level.
  if head.is_stale { @summarize_children(node) } else { head.summary }
}

fn Forest.summarize_children(self, parent: Node) -> Summary {
  decreases (parent.height, 0)
  proved require @is_pooled() and @is_in_order() and @is_summarized_below(parent.height)
  proved require @spans.has(parent) and parent.height > 0
  claim @ledger.is_summary(result, @span(parent))
  claim terminates

  var summary = empty_summary
  proof @node_is_ordered(parent)
  for at in 0..Int(@head(parent).size) {
    invariant @ledger.is_summary(summary, @span_before(parent, at))

    // allow(deep-input): There's one call for each level.
    summary.include(@summary_of(@child(parent, at)))
  }

  summary
}

fn summarize_slots(slots: [u32], tasks: [Task]) -> Summary {
  proved require every slot in slots { can_wait(tasks, slot) }
  claim every slot in slots { result.covers(task_in(tasks, slot), slot) }
  claim result.first_deadline() == last_rank
    or (slots.has(result.slot) and result.deadline == task_in(tasks, result.slot).due())

  var summary = empty_summary
  for slot in slots { summary.include(Summary.of(tasks, slot)) }

  summary
}

fn first_eligible_of(slots: [u32], tasks: [Task], clock: VirtualTime) -> Rank {
  proved require every slot in slots { can_wait(tasks, slot) }
  claim every slot in slots {
    if task_in(tasks, slot).start() <= clock { result.ordinal() <= deadline_ordinal(tasks, slot) }
  }

  claim result == last_rank
    or (slots.has(result.slot) and result.is_eligible_deadline(tasks, clock))

  var first = last_rank
  for slot in slots {
    if tasks[slot].start() <= clock { first = first.earlier(deadline_rank(tasks, slot)) }
  }

  first
}

fn earliest_start_of(slots: [u32], tasks: [Task], rank: Rank) -> VirtualTime {
  proved require every slot in slots { can_wait(tasks, slot) }
  claim every slot in slots {
    if rank.is_after_deadline(tasks, slot) { result <= task_in(tasks, slot).start() }
  }

  claim result == far_future or any slot in slots {
    rank.is_after_deadline(tasks, slot) and result == task_in(tasks, slot).start()
  }

  var earliest = far_future
  for slot in slots {
    if deadline_rank(tasks, slot).is_before(rank) { earliest = min(earliest, tasks[slot].start()) }
  }

  earliest
}

// Finds the child whose range has this rank.
inline fn Forest.position_for(self, parent: Node, rank: Rank) -> Size {
  proved require @is_pooled() and @is_in_order() and @spans.has(parent) and parent.height > 0
  proved require @span(parent).has(rank.ordinal())
  claim result < @size(parent) and @span(@child_at(parent, result)).has(rank.ordinal())

  proof @keys_are_sorted(parent)

  key = key_of(rank.time)
  branch = @branches[parent.link]
  at = branch.position_for(key)
  proof @key_finds_its_child(parent, rank, at)
  if branch.keys[at] == key { @position_among_ties(parent, rank, at) } else { at }
}

fn Forest.position_among_ties(self, parent: Node, rank: Rank, last: Size) -> Size {
  proved require @is_pooled() and @is_in_order() and @spans.has(parent) and parent.height > 0
  proved require @span(parent).has(rank.ordinal())
  proved require last < @size(parent)
    and rank.ordinal() < @span(@child_at(parent, last)).high.ordinal()
  claim result < @size(parent) and @span(@child_at(parent, result)).has(rank.ordinal())

  // Equal tasks take turns in order of slot, so the last child is the likeliest.
  var low: Size = 0, high = last, middle = last
  while low < high {
    invariant low <= high <= last and (low == high or low < middle <= high)
    invariant @span(@child_at(parent, low)).low.ordinal() <= rank.ordinal()
    invariant rank.ordinal() < @span(@child_at(parent, high)).high.ordinal()
    decreases high - low

    proof @child_has_its_part(parent, middle - 1)
    proof @child_has_its_part(parent, middle)
    if rank.is_before(@head(@child(parent, middle)).floor) {
      high = middle - 1
    } else {
      low = middle
    }

    middle = (low + high + 1) / 2
  }

  low
}
