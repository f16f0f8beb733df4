// Adding tasks, which go to an inbox and from there to their leaves.

part of forest

pub inline fn Forest.insert(edit self, order: Order, tasks: [Task], slot: u32) {
  proved require can_wait(tasks, slot)
  proved require @is_sound() and are_current(@entries(), tasks)
  proved require not @entries().has(slot)
  claim @is_sound(), are_current(@entries(), tasks)
  claim identical(
    @entries(),
    (old self).entries().with_entry(slot, Entry { order, task: task_in(tasks, slot) }),
  )

  rank = order.rank(tasks, slot)
  edit tree = @trees[Int(order)]
  if rank.time <= tree.floor.time { tree.floor = tree.floor.earlier(rank) }

  edit inbox = tree.inbox
  inbox.slots[inbox.size] = slot
  inbox.size += 1
  inbox.first_key = min(inbox.first_key, key_of(rank.time))
  is_full = inbox.size == full_inbox
  spec entry = Entry { order, task: task_in(tasks, slot) }
  @ledger = proof_only(@ledger.with_task(slot, entry))
  proof {
    @bookkeeping_is_sound(old self)
    (old self).inbox_fits(order)
    @ledger.push_fits(old @ledger, @tree(order), (old self).tree(order), slot, entry)
    @ledger.still_fits(
      old @ledger,
      @tree(order.other()),
      (old self).tree(order.other()),
      order.other(),
    )
  }

  if is_full { @file_inbox(order, tasks) }
}

simd fn Forest.file_inbox(edit self, order: Order, tasks: [Task]) {
  proved require @has_sound_nodes() and @has_sound_inboxes() and @has_room()
  proved require @tree(order.other()).inbox.size < full_inbox and are_current(@entries(), tasks)
  claim @is_sound(), identical(@entries(), (old self).entries()), @tree(order).inbox.size == 0

  simd512.enable()
  proof @inbox_has_its_tasks(order)
  inbox = replace(edit @trees[Int(order)].inbox, Inbox {})
  @ledger = proof_only(Ledger { ..@ledger, filing: order })
  proof @bookkeeping_is_sound(old self)

  slots = inbox.slots[..inbox.size]
  var keys = [0; full_inbox], summaries = [empty_summary; full_inbox]
  for i, slot in slots {
    invariant every k in 0..i {
      summaries[k].slot == slots[k] and is_arrival(keys[k], summaries[k], order, @entries())
    }

    keys[i] = key_of(order.rank(tasks, slot).time)
    summaries[i] = Summary.of(tasks, slot)
  }

  @file_all(order, tasks, keys[..slots.size], summaries[..slots.size])
  spec filed = self
  prove every slot in slots { @ledger.filed.has(slot) }
  @ledger = proof_only(Ledger { ..@ledger, filing: none })
  proof {
    @bookkeeping_is_sound(filed)
    prove @ledger.fits(@tree(order), order)

    @ledger.still_fits(
      old @ledger,
      @tree(order.other()),
      (old self).tree(order.other()),
      order.other(),
    )
  }
}

inline fn Forest.file_all(
  edit self,
  order: Order,
  tasks: [Task],
  keys: [Key],
  summaries: [Summary],
) {
  proved require @has_room()
  proved require @can_file(order, tasks) and are_arrivals(keys, summaries, order, @entries())
  proved require every task in summaries { not @ledger.filed.has(task.slot) }
  claim @has_room()
  claim @is_filing(old self, order), every task in summaries { @ledger.filed.has(task.slot) }

  links = @find_leaves(order, tasks, keys, summaries)

  // Splitting a leaf would change the paths, so that's left until the end.
  var fillers: u64 = 0, left_out: u64 = 0
  for i, task in summaries {
    invariant @is_filing(old self, order)
    invariant every k in i..summaries.size { @has_reached(summaries[k].slot, leaf_at(links[k])) }
    invariant every k in i..64 { not has_bit(left_out, k) and not has_bit(fillers, k) }
    invariant @are_fillers(fillers, summaries)
    invariant every k in 0..summaries.size {
      @ledger.filed.has(summaries[k].slot) == (k < i and not has_bit(left_out, k))
    }

    leaf = leaf_at(links[i])
    prove @spans.has(leaf) and @ledger.is_in(@span(leaf), task.slot)

    proof @node_is_ordered(leaf)
    if @is_full(leaf) {
      left_out = with_bit(left_out, i)
    } else {
      @file_in(leaf, task)
      proof @node_is_ordered(leaf)
      if @is_full(leaf) { fillers = with_bit(fillers, i) }
    }
  }

  var left = fillers
  while left != 0 {
    decreases left

    i = pop_bit(edit left)
    for slot in @leaves[links[i]].slots { tasks.prefetch(slot) }
  }

  while fillers != 0 {
    invariant @are_fillers(fillers, summaries),
      every k in summaries.size..64 { not has_bit(fillers, k) }
    decreases fillers

    i = pop_bit(edit fillers)
    @split_path(order, tasks, order.rank(tasks, summaries[i].slot))
  }

  while left_out != 0 {
    invariant @is_filing(old self, order)
    invariant every k in 0..summaries.size {
      @ledger.filed.has(summaries[k].slot) != has_bit(left_out, k)
    }

    decreases left_out

    i = pop_bit(edit left_out)
    @file_alone(order, tasks, keys[i], summaries[i])
  }
}

// All of the tasks go down one level before any goes down the next.
inline fn Forest.find_leaves(
  edit self,
  order: Order,
  tasks: [Task],
  keys: [Key],
  summaries: [Summary],
) -> [Link; full_inbox] {
  proved require @can_file(order, tasks) and are_arrivals(keys, summaries, order, @entries())
  claim @has_same_sizes(old self)
  claim @has_sound_nodes(), identical(@ledger, old @ledger), identical(@trees, old @trees)
  claim every k in 0..summaries.size { @has_reached(summaries[k].slot, leaf_at(result[k])) }

  root = @trees[Int(order)].root
  prove every task in summaries { @has_reached(task.slot, root) }

  var links = [root.link; full_inbox], height = root.height
  while height > 0 {
    invariant every k in 0..summaries.size {
      @has_reached(summaries[k].slot, Node { link: links[k], height })
    }

    for i, task in summaries {
      invariant every k in 0..i {
        @has_reached(summaries[k].slot, Node { link: links[k], height: height - 1 })
      }

      invariant every k in i..summaries.size {
        @has_reached(summaries[k].slot, Node { link: links[k], height })
      }

      links[i] = @pass_through(Node { link: links[i], height }, order, tasks, keys[i], task)
      if height == 1 { @leaves.prefetch(links[i]) }
    }

    height -= 1
  }

  links
}

inline fn Forest.file_alone(edit self, order: Order, tasks: [Task], key: Key, task: Summary) {
  proved require @has_room()
  proved require @can_file(order, tasks) and is_arrival(key, task, order, @entries())
  proved require not @ledger.filed.has(task.slot)
  claim @has_room()
  claim @has_sound_nodes(),
    @has_same_inboxes(old self),
    identical(@ledger, (old @ledger).with_filed(task.slot))

  var node = @trees[Int(order)].root
  proof @root_is_reached(order, task.slot, tasks)
  while node.height > 0 {
    invariant @has_reached(task.slot, node), @has_room()

    node = Node { link: @pass_through(node, order, tasks, key, task), height: node.height - 1 }
  }

  @file_in(node, task)
  if @is_full(node) { @split_path(order, tasks, order.rank(tasks, task.slot)) }
}

inline fn Forest.file_in(edit self, leaf: Node, task: Summary) {
  proved require @is_roomy(leaf)
  proved require @has_sound_nodes() and @has_reached(task.slot, leaf) and leaf.height == 0
  proved require describes(task, @entries()) and not @ledger.filed.has(task.slot)
  claim identical(@spans, old @spans),
    every node: Node { node == leaf or @is_roomy(node) == (old self).is_roomy(node) }
  claim @has_sound_nodes(),
    identical(@trees, old @trees),
    identical(@ledger, (old @ledger).with_filed(task.slot))
  claim @keeps_paths(old self)

  proof @node_is_summarized(leaf, any_height)

  @leaves[leaf.link].add(task)
  @ledger = proof_only(@ledger.with_filed(task.slot))
  proof {
    @ledger.push_is_listed(old @ledger, (old self).leaf(leaf).members(), @span(leaf), task.slot)
    @leaf_edit_is_sound(old self, leaf)
    prove every node: Node { @is_summarized(node) } by {
      (old self).node_is_summarized(node, any_height)
    }
  }
}

// Adds one task's summary to a branch's, and returns the child that the task belongs in.
inline fn Forest.pass_through(
  edit self,
  parent: Node,
  order: Order,
  tasks: [Task],
  key: Key,
  task: Summary,
) -> Link {
  proved require @can_file(order, tasks) and is_arrival(key, task, order, @entries())
  proved require @has_reached(task.slot, parent) and parent.height > 0
  claim @has_same_sizes(old self)
  claim @has_sound_nodes(), identical(@ledger, old @ledger), identical(@trees, old @trees)
  claim @has_reached(task.slot, Node { link: result, height: parent.height - 1 }),
    @keeps_paths(old self)

  @count_in(parent, task)
  spec rank = Rank { time: @entries()[task.slot].time(), slot: task.slot }
  proof @keys_are_sorted(parent)
  branch = @branches[parent.link]
  var at = branch.position_for(key)
  proof @key_finds_its_child(parent, rank, at)
  if branch.keys[at] == key {
    at = @position_among_ties(parent, order.rank(tasks, task.slot), at)
  }

  proof @child_is_reached(parent, at, task.slot)
  branch.children[at]
}

inline fn Forest.count_in(edit self, parent: Node, task: Summary) {
  proved require @has_sound_nodes() and @spans.has(parent) and parent.height > 0
  proved require describes(task, @entries()) and @ledger.can_be_first(task.slot)
  proved require @ledger.is_in(@span(parent), task.slot)
  claim @has_same_sizes(old self)
  claim @has_sound_nodes(), @has_same_books(old self), identical(@trees, old @trees)
  claim @ledger.is_counted(@branch(parent).head.summary, task.slot), @keeps_paths(old self)

  proof @node_is_summarized(parent, any_height)
  edit summary = @branches[parent.link].head.summary
  if summary.changes_with(task) { summary.include(task) }

  proof @summarizing_is_sound(old self, parent)
  prove @is_summarized(parent)
}
