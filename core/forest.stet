// Two B+ trees of waiting tasks, one in order of start and one in order of deadline. Each node
// summarizes its subtree, which lets a search skip it.
//
// Tasks mostly leave a leaf at a time, from the low end. So a leaf is just an unsorted set of
// slots, and their times are read from the table of tasks. A task mustn't change while it's in a
// tree.
//
// The trees share their nodes, which are set aside as slots are added, so nothing else allocates.

part proofs/nodes, proofs/shape, proofs/searches, proofs/edits, proofs/filing, proofs/removal

import masks
import cpu/simd512
import ./bits { is_subset, pop_bit, with_bit }
import ./ranks {
  Key, Rank, Summary, deadline_rank, empty_summary, key_of, last_rank, no_key, first_rank,
  ordinal_of, can_wait, deadline_ordinal, task_in, rounded_time,
}
import ./tasks { Task }
import ./units { VirtualTime, far_future }

pub type Order = by_start | by_deadline

inline fn Order.rank(self, tasks: [Task], slot: u32) -> Rank {
  proved require can_wait(tasks, slot)
  claim slot < tasks.size and result.slot == slot and result.time == @time(tasks, slot)

  task = tasks[slot]
  Rank { time: if self is :by_start { task.start() } else { task.deadline() }, slot }
}

// A node is split as soon as it's full. Every node but a root is about a third full at least.
pub const full_leaf = 24
const full_branch = 32
const min_leaf = full_leaf / 3
const min_branch = full_branch / 3

// A position in Forest.leaves or Forest.branches.
type Link = u32

// `height` counts the levels above the leaves, so it says which list the link is for.
type Node { link: Link, height: u32 }

type Head {
  // Divides the node's tasks from those of the node before. A level's first node doesn't use it.
  floor: Rank = last_rank,
  summary: Summary = empty_summary,
  size: u32 = 0,
  // Taking the first leaf doesn't update the summaries above it, which are seldom read.
  is_stale: Bool = false,
}

// An unused node has the next unused one as its first slot or child.
type Leaf { head: Head = Head {}, slots: [u32; full_leaf] = [0; full_leaf] }

type Branch {
  // The keys of the children's floors.
  keys: [Key; full_branch] = [no_key; full_branch],
  children: [Link; full_branch] = [0; full_branch],
  head: Head = Head {},
}

// New tasks wait in an inbox, and go into the tree together, so that their cache misses overlap.
const full_inbox = 32

type Inbox {
  slots: [u32; full_inbox] = [0; full_inbox],
  size: Size = 0,
  // No task here has an earlier key.
  first_key: Key = no_key,
}

// No task ranks before `floor`, which is last_rank exactly when the tree and its inbox are empty.
type Tree { root: Node, floor: Rank = last_rank, inbox: Inbox = Inbox {} }

pub type Forest {
  trees: [Tree; 2],
  leaves: List<Leaf>,
  branches: List<Branch>,
  unused_leaf: Link,
  unused_branch: Link,
  // proofs/shape.stet ties these to the fields above.
  ledger: ProofOnly<Ledger>,
  spans: ProofOnly<Spans>,
  unused_leaves: ProofOnly<List<Link>> = proof_only([]),
  unused_branches: ProofOnly<List<Link>> = proof_only([]),
}

// The tasks that the trees hold, by slot.
pub spec fn Forest.entries(self) -> Entries { @ledger.entries }

pub spec fn Forest.holds(self, order: Order, slot: u32) -> Bool {
  @entries().get(slot)?.order == order
}

// Each of those tasks is where a search would look for it, and nothing else is in a tree.
pub spec fn Forest.is_sound(self) -> Bool {
  opaque

  @has_sound_nodes()
    and @has_sound_inboxes()
    and @has_room()
    and @trees[0].inbox.size < full_inbox
    and @trees[1].inbox.size < full_inbox
}

// None of these tasks has changed since it went in.
pub spec fn are_current(entries: Entries, tasks: [Task]) -> Bool {
  every slot: u32 {
    if entries.get(slot) is some(entry) {
      can_wait(tasks, slot) and identical(entry.task, tasks[slot])
    }
  }
}

// A leaf's tasks, which all rank before `limit`.
pub type Batch { slots: [u32; full_leaf], size: u32 where it <= full_leaf, limit: Rank }

pub inline fn Batch.members(self) -> [u32] {
  claim result.size <= full_leaf

  @slots[..@size]
}

// Ends a list of unused nodes.
const no_link: Link = u32.max_value()

pub fn Forest.new() -> Forest {
  claim result.is_sound(), every slot: u32 { not result.entries().has(slot) }

  Forest {
    trees: [Tree { root: leaf_at(0) }, Tree { root: leaf_at(1) }],
    leaves: [Leaf {}, Leaf {}],
    branches: [],
    unused_leaf: no_link,
    unused_branch: no_link,
    ledger: proof_only(Ledger { entries: SpecMap(), filed: SpecSet() }),
    spans: proof_only(
      SpecMap<Node,
      Span>()
        .with_entry(leaf_at(0), Order.by_start.whole_span())
        .with_entry(leaf_at(1), Order.by_deadline.whole_span()),
    ),
  }
}

// Makes room for this many tasks in all.
pub fn Forest.reserve(edit self, count: Size) {
  proved require @is_sound() and count <= 1 << 32
  claim @is_sound(), identical(@entries(), (old self).entries())

  // So few tasks fit in the roots.
  if count < full_leaf { return }

  // There's one more node for each root, and one that's borrowed to even out two others.
  while @leaves.size < count / min_leaf + 3 {
    decreases count / min_leaf + 3 - @leaves.size
    invariant @is_sound() and identical(@ledger, old @ledger)

    @add_unused_leaf()
  }

  branch_count = @leaves.size / (min_branch - 1) + 3
  prove @leaves.size <= no_link
  while @branches.size < branch_count {
    decreases branch_count - @branches.size
    invariant @is_sound() and identical(@ledger, old @ledger)

    @add_unused_branch()
  }
}

fn Forest.add_unused_leaf(edit self) {
  require @leaves.size < no_link
  proved require @is_sound()
  claim @is_sound(), identical(@ledger, old @ledger), @leaves.size == old @leaves.size + 1

  proof unfold @is_sound()
  proof unfold are_leaves_pooled(@leaves, @unused_leaf, @unused_leaves, @spans)
  var leaf = Leaf {}
  leaf.slots[0] = replace(edit @unused_leaf, Link(@leaves.size))
  @leaves.push(leaf)
  @unused_leaves = proof_only(@unused_leaves + [@unused_leaf])
  proof @reserving_is_sound(old self)
}

fn Forest.add_unused_branch(edit self) {
  require @branches.size < no_link
  proved require @is_sound()
  claim @is_sound(), identical(@ledger, old @ledger), @branches.size == old @branches.size + 1

  proof unfold @is_sound()
  proof unfold are_branches_pooled(@branches, @unused_branch, @unused_branches, @spans)
  var branch = Branch {}
  branch.children[0] = replace(edit @unused_branch, Link(@branches.size))
  @branches.push(branch)
  @unused_branches = proof_only(@unused_branches + [@unused_branch])
  proof @reserving_is_sound(old self)
}

pub inline fn Forest.floor(self, order: Order) -> Rank { @trees[Int(order)].floor }

pub inline fn Forest.is_empty(self, order: Order) -> Bool { @floor(order).time == far_future }

pub proof fn Forest.floors_are_low(self) {
  require @is_sound()
  claim every slot: u32 {
    if @entries().get(slot) is some(entry) {
      @floor(entry.order).ordinal() <= ordinal_of(entry.time(), slot)
    }
  }

  unfold @is_sound()
  unfold @ledger.fits(@trees[0], :by_start)
  unfold @ledger.fits(@trees[1], :by_deadline)
}

pub fn Forest.summary(self, order: Order, tasks: [Task]) -> Summary {
  proved require @is_sound() and are_current(@entries(), tasks)
  claim every slot: u32 {
    if @holds(order, slot) { result.covers(task_in(tasks, slot), slot) }
  }

  proof unfold @is_sound()
  proof @inbox_has_its_tasks(order)
  proof @node_is_summarized(@root(order), any_height)

  var summary = @summary_of(@trees[Int(order)].root)
  summary.include(summarize_slots(@inbox(order), tasks))
  summary
}

pub inline fn Forest.insert(edit self, order: Order, tasks: [Task], slot: u32) {
  proved require can_wait(tasks, slot)
  proved require @is_sound() and are_current(@entries(), tasks)
  proved require not @entries().has(slot)
  claim @is_sound(), are_current(@entries(), tasks)
  claim identical(
    @entries(),
    (old self).entries().with_entry(slot, Entry { order, task: task_in(tasks, slot) }),
  )

  proof unfold @is_sound()

  rank = order.rank(tasks, slot)
  edit tree = @trees[Int(order)]
  if rank.time <= tree.floor.time { tree.floor = tree.floor.earlier(rank) }

  edit inbox = tree.inbox
  inbox.slots[inbox.size] = slot
  inbox.size += 1
  inbox.first_key = min(inbox.first_key, key_of(rank.time))
  is_full = inbox.size == full_inbox
  spec entry = Entry { order, task: task_in(tasks, slot) }
  @ledger = proof_only(@ledger.with_task(slot, entry))
  proof {
    @bookkeeping_is_sound(old self)
    (old self).inbox_fits(order)
    @ledger.push_fits(old @ledger, @tree(order), (old self).tree(order), slot, entry)
    @ledger.still_fits(
      old @ledger,
      @tree(order.other()),
      (old self).tree(order.other()),
      order.other(),
    )
    @inbox_fits(order)
  }

  if is_full { @file_inbox(order, tasks) }
}

simd fn Forest.file_inbox(edit self, order: Order, tasks: [Task]) {
  proved require @has_sound_nodes() and @has_sound_inboxes() and @has_room()
  proved require @tree(order.other()).inbox.size < full_inbox and are_current(@entries(), tasks)
  claim @is_sound(), identical(@entries(), (old self).entries()), @tree(order).inbox.size == 0

  simd512.enable()
  proof @inbox_has_its_tasks(order)
  inbox = replace(edit @trees[Int(order)].inbox, Inbox {})
  @ledger = proof_only(Ledger { ..@ledger, filing: order })
  proof @bookkeeping_is_sound(old self)

  slots = inbox.slots[..inbox.size]
  var keys = [0; full_inbox], summaries = [empty_summary; full_inbox]
  for i, slot in slots {
    invariant every k in 0..i {
      summaries[k].slot == slots[k] and is_arrival(keys[k], summaries[k], order, @entries())
    }

    keys[i] = key_of(order.rank(tasks, slot).time)
    summaries[i] = Summary.of(tasks, slot)
  }

  @file_all(order, tasks, keys[..slots.size], summaries[..slots.size])
  spec filed = self
  prove every slot in slots { @ledger.filed.has(slot) }
  prove every slot: u32 { not @ledger.is_unfiled(order, slot) }
  @ledger = proof_only(Ledger { ..@ledger, filing: none })
  proof {
    @bookkeeping_is_sound(filed)
    (old self).inbox_fits(order)
    prove @ledger.fits(@tree(order), order) by {
      unfold (old @ledger).fits((old self).tree(order), order)
    }

    @ledger.still_fits(
      old @ledger,
      @tree(order.other()),
      (old self).tree(order.other()),
      order.other(),
    )
    @inbox_fits(order)
  }
}

inline fn Forest.file_all(
  edit self,
  order: Order,
  tasks: [Task],
  keys: [Key],
  summaries: [Summary],
) {
  proved require @has_room()
  proved require @can_file(order, tasks) and are_arrivals(keys, summaries, order, @entries())
  proved require every task in summaries { not @ledger.filed.has(task.slot) }
  claim @has_room()
  claim @is_filing(old self, order), every task in summaries { @ledger.filed.has(task.slot) }

  links = @find_leaves(order, tasks, keys, summaries)

  // Splitting a leaf would change the paths, so that's left until the end.
  var fillers: u64 = 0, left_out: u64 = 0
  for i, task in summaries {
    invariant @is_filing(old self, order)
    invariant every k in i..summaries.size { @has_reached(summaries[k].slot, leaf_at(links[k])) }
    invariant every k in i..64 { not has_bit(left_out, k) and not has_bit(fillers, k) }
    invariant @are_fillers(fillers, summaries)
    invariant every k in 0..i { @spans.has(leaf_at(links[k])) }
    invariant every k in 0..summaries.size {
      @ledger.filed.has(summaries[k].slot) == (k < i and not has_bit(left_out, k))
    }

    leaf = leaf_at(links[i])
    prove @spans.has(leaf) and @ledger.is_in(@span(leaf), task.slot) by {
      unfold @has_reached(task.slot, leaf)
    }

    proof @node_is_ordered(leaf)
    if @is_full(leaf) {
      left_out = with_bit(left_out, i)
    } else {
      @file_in(leaf, task)
      proof @node_is_ordered(leaf)
      if @is_full(leaf) { fillers = with_bit(fillers, i) }
    }
  }

  var left = fillers
  while left != 0 {
    invariant is_subset(left, fillers)
    decreases left

    i = pop_bit(edit left)
    for slot in @leaves[links[i]].slots { tasks.prefetch(slot) }
  }

  spec ledger = @ledger
  while fillers != 0 {
    invariant @has_sound_nodes() and @has_same_inboxes(old self) and identical(@ledger, ledger)
    invariant @are_fillers(fillers, summaries),
      every k in summaries.size..64 { not has_bit(fillers, k) }
    decreases fillers

    i = pop_bit(edit fillers)
    @split_path(order, tasks, order.rank(tasks, summaries[i].slot))
  }

  while left_out != 0 {
    invariant @is_filing(old self, order)
    invariant every k in 0..summaries.size {
      @ledger.filed.has(summaries[k].slot) != has_bit(left_out, k)
    }

    invariant @has_room(), every k in summaries.size..64 { not has_bit(left_out, k) }
    decreases left_out

    i = pop_bit(edit left_out)
    @file_alone(order, tasks, keys[i], summaries[i])
  }
}

// All of the tasks go down one level before any goes down the next.
inline fn Forest.find_leaves(
  edit self,
  order: Order,
  tasks: [Task],
  keys: [Key],
  summaries: [Summary],
) -> [Link; full_inbox] {
  proved require @can_file(order, tasks) and are_arrivals(keys, summaries, order, @entries())
  claim @has_same_sizes(old self)
  claim @has_sound_nodes(), identical(@ledger, old @ledger), identical(@trees, old @trees)
  claim every k in 0..summaries.size { @has_reached(summaries[k].slot, leaf_at(result[k])) }

  root = @trees[Int(order)].root
  prove every task in summaries { @has_reached(task.slot, root) } by {
    @root_is_reached(order, task.slot, tasks)
  }

  var links = [root.link; full_inbox], height = root.height
  while height > 0 {
    invariant @has_same_sizes(old self)
    invariant @has_sound_nodes()
      and identical(@ledger, old @ledger)
      and identical(@trees, old @trees)
    invariant every k in 0..summaries.size {
      @has_reached(summaries[k].slot, Node { link: links[k], height })
    }

    for i, task in summaries {
      invariant @has_same_sizes(old self)
      invariant @has_sound_nodes()
        and identical(@ledger, old @ledger)
        and identical(@trees, old @trees)
      invariant every k in 0..i {
        @has_reached(summaries[k].slot, Node { link: links[k], height: height - 1 })
      }

      invariant every k in i..summaries.size {
        @has_reached(summaries[k].slot, Node { link: links[k], height })
      }

      links[i] = @pass_through(Node { link: links[i], height }, order, tasks, keys[i], task)
      if height == 1 { @leaves.prefetch(links[i]) }
    }

    height -= 1
  }

  links
}

inline fn Forest.file_alone(edit self, order: Order, tasks: [Task], key: Key, task: Summary) {
  proved require @has_room()
  proved require @can_file(order, tasks) and is_arrival(key, task, order, @entries())
  proved require not @ledger.filed.has(task.slot)
  claim @has_room()
  claim @has_sound_nodes(),
    @has_same_inboxes(old self),
    identical(@ledger, (old @ledger).with_filed(task.slot))

  var node = @trees[Int(order)].root
  proof @root_is_reached(order, task.slot, tasks)
  while node.height > 0 {
    invariant @has_sound_nodes()
      and identical(@ledger, old @ledger)
      and identical(@trees, old @trees)
    invariant @has_reached(task.slot, node), @has_room()

    node = Node { link: @pass_through(node, order, tasks, key, task), height: node.height - 1 }
  }

  @file_in(node, task)
  if @is_full(node) { @split_path(order, tasks, order.rank(tasks, task.slot)) }
}

inline fn Forest.file_in(edit self, leaf: Node, task: Summary) {
  proved require @is_roomy(leaf)
  proved require @has_sound_nodes() and @has_reached(task.slot, leaf) and leaf.height == 0
  proved require describes(task, @entries()) and not @ledger.filed.has(task.slot)
  claim identical(@spans, old @spans),
    every node: Node { node == leaf or @is_roomy(node) == (old self).is_roomy(node) }
  claim @has_sound_nodes(),
    identical(@trees, old @trees),
    identical(@ledger, (old @ledger).with_filed(task.slot))
  claim @keeps_paths(old self)

  proof {
    unfold @has_reached(task.slot, leaf)
    @node_is_ordered(leaf)
    @node_is_summarized(leaf, any_height)
  }

  @leaves[leaf.link].add(task)
  @ledger = proof_only(@ledger.with_filed(task.slot))
  proof {
    @ledger.push_is_listed(old @ledger, (old self).leaf(leaf).members(), @span(leaf), task.slot)
    @leaf_edit_is_sound(old self, leaf)
    prove every node: Node { @is_summarized(node) } by {
      (old self).node_is_summarized(node, any_height)
      cases node.height == 0
    }

    prove every node: Node { @is_filled(node) } by { prove (old self).is_filled(node) }
  }
}

// Adds one task's summary to a branch's, and returns the child that the task belongs in.
inline fn Forest.pass_through(
  edit self,
  parent: Node,
  order: Order,
  tasks: [Task],
  key: Key,
  task: Summary,
) -> Link {
  proved require @can_file(order, tasks) and is_arrival(key, task, order, @entries())
  proved require @has_reached(task.slot, parent) and parent.height > 0
  claim @has_same_sizes(old self)
  claim @has_sound_nodes(), identical(@ledger, old @ledger), identical(@trees, old @trees)
  claim @has_reached(task.slot, Node { link: result, height: parent.height - 1 }),
    @keeps_paths(old self)

  prove @is_in_tree(parent, order) and @ledger.is_in(@span(parent), task.slot)
  @count_in(parent, task)
  spec rank = Rank { time: @entries()[task.slot].time(), slot: task.slot }
  prove @span(parent).has(rank.ordinal()), key == rounded_time(rank.time)
  proof @keys_are_sorted(parent)
  branch = @branches[parent.link]
  var at = branch.position_for(key)
  proof @key_finds_its_child(parent, rank, at)
  if branch.keys[at] == key {
    at = @position_among_ties(parent, order.rank(tasks, task.slot), at)
  }

  proof @child_is_reached(parent, at, task.slot)
  branch.children[at]
}

inline fn Forest.count_in(edit self, parent: Node, task: Summary) {
  proved require @has_sound_nodes() and @spans.has(parent) and parent.height > 0
  proved require describes(task, @entries()) and @ledger.can_be_first(task.slot)
  proved require @ledger.is_in(@span(parent), task.slot)
  claim @has_same_sizes(old self)
  claim @has_sound_nodes(), @has_same_books(old self), identical(@trees, old @trees)
  claim @ledger.is_counted(@branch(parent).head.summary, task.slot), @keeps_paths(old self)

  proof @node_is_summarized(parent, any_height)
  edit summary = @branches[parent.link].head.summary
  if summary.changes_with(task) { summary.include(task) }

  proof @summarizing_is_sound(old self, parent)
  prove @is_summarized(parent)
}

inline fn Leaf.add(edit self, task: Summary) {
  proved require @head.size < full_leaf
  claim @members() == (old self).members() + [task.slot], @head.size <= full_leaf
  claim @head == Head { ..old @head, size: old @head.size + 1, summary: @head.summary }

  @head.summary.include(task)
  @slots[@head.size] = task.slot
  @head.size += 1
}

// Returns whether the task was in this tree.
pub simd fn Forest.remove(edit self, order: Order, tasks: [Task], slot: u32) -> Bool {
  proved require can_wait(tasks, slot)
  proved require @is_sound() and are_current(@entries(), tasks)

  claim if (old self).is_empty(:by_deadline) { @is_empty(:by_deadline) }
  claim @is_sound(), result == (old self).holds(order, slot)
  claim identical(
    @entries(),
    if result { (old self).entries().without(slot) } else { (old self).entries() },
  )

  proof {
    unfold @is_sound()
    @floors_are_low()
    @inbox_has_its_tasks(order)
    @inbox_fits(order)
  }

  rank = order.rank(tasks, slot)
  if rank.is_before(@floor(order)) { return false }

  prove @spans.get(@root(order)) == order.whole_span()
  if @inbox(order).find(slot) is some(at) {
    @remove_from_inbox(order, at)
  } else if @remove_below(@trees[Int(order)].root, order, tasks, rank) {
    proof @inboxes_still_fit(old self, order)
  } else {
    prove not @tree(order).inbox.members().has(slot)
    return false
  }

  @trim(order)
  true
}

inline fn Forest.remove_from_inbox(edit self, order: Order, at: Size) {
  spec members = (old self).tree(order).inbox.members()

  proved require @has_sound_nodes() and @has_sound_inboxes() and at < members.size
  claim every i in 0..2 {
    @trees[i].inbox.size <= (old @trees)[i].inbox.size and @trees[i].floor == (old @trees)[i].floor
  }

  claim every other: Node {
    if (old self).is_roomy(other) { @is_roomy(other) }
  }

  claim @is_sound_below(any_height), @is_filled_except(@root(order)), @has_sound_inboxes()
  claim identical(@ledger, (old @ledger).without(members[at]))

  proof {
    @inbox_has_its_tasks(order)
    @inbox_fits(order)
    prove @ledger.is_unfiled(order, members[at])
  }

  edit inbox = @trees[Int(order)].inbox
  fill_gap(edit inbox.slots[..inbox.size], at)
  inbox.size -= 1
  @ledger = proof_only(@ledger.without(members[at]))
  proof {
    @bookkeeping_is_sound(old self)
    prove every slot: u32 {
      @tree(order).inbox.members().count_of(slot)
        == members.count_of(slot) - Int(slot == members[at])
    }

    prove @ledger.fits(@tree(order), order) by {
      unfold (old @ledger).fits((old self).tree(order), order)
    }

    @ledger.still_fits(
      old @ledger,
      @tree(order.other()),
      (old self).tree(order.other()),
      order.other(),
    )
    @inbox_fits(order)
  }
}

// Overwrites a slot with the last one, which the caller then drops.
inline fn fill_gap(edit slots: [u32], at: Size) {
  require at < slots.size
  claim every slot: u32 {
    slots[..slots.size - 1].count_of(slot)
      == (old slots).count_of(slot) - Int(slot == (old slots)[at])
  }

  slots[at] = slots[slots.size - 1]
}

// Removes the tasks that rank first. There's at least one, unless the tree is empty, and fewer than
// `full_leaf`. They all rank before the new floor.
pub inline fn Forest.take_first(edit self, order: Order, tasks: [Task]) -> Batch {
  spec before = (old self).entries()

  proved require @is_sound() and are_current(@entries(), tasks)
  claim @is_sound(),
    has_no_repeats(result.members()),
    result.members().size > 0 or @floor(order) == last_rank
  claim every slot: u32 {
    if result.members().has(slot) {
      (old self).holds(order, slot)
        and not @entries().has(slot)
        and ordinal_of(before[slot].time(), slot) < @floor(order).ordinal()
    } else {
      identical(@entries().get(slot), before.get(slot))
    }
  }

  proof unfold @is_sound()
  if @trees[Int(order)].inbox.first_key <= @second_key(order) { @file_inbox(order, tasks) }

  spec filed = self
  proof unfold @is_sound()
  prove @spans.get(@root(order)) == order.whole_span()
  root = @trees[Int(order)].root
  batch = if root.height == 0 { @empty_root(order) } else { @detach_first_leaf(root, order, tasks) }
  prove filed.tree(order).inbox.size == 0
    or filed.tree(order).inbox.first_key > rounded_time(batch.limit.time)
  spec detached = self
  @trees[Int(order)].floor = batch.limit
  proof {
    @bookkeeping_is_sound(detached)
    filed.ledger.listed_once_each(batch.members(), batch.span(order))
    filed.inbox_fits(order)
    @ledger.rest_is_above(filed.ledger, filed.tree(order), batch, order)
    @inboxes_still_fit(filed, order)
  }

  @trim(order)
  batch
}

// The root has to be a leaf.
inline fn Forest.empty_root(edit self, order: Order) -> Batch {
  proved require @has_sound_nodes() and @root(order).height == 0
  claim every other: Node {
    if (old self).is_roomy(other) { @is_roomy(other) }
  }

  claim @is_sound_below(any_height), @is_filled_except(@root(order)), identical(@trees, old @trees)
  claim @ledger.has_given(old @ledger, result, order), result.limit == last_rank

  root = @trees[Int(order)].root
  prove @spans.get(root) == order.whole_span()
  proof @node_is_ordered(root)
  proof @leaf_has_its_tasks(root)
  edit leaf = @leaves[root.link]
  batch = Batch { slots: leaf.slots, size: leaf.head.size, limit: last_rank }
  leaf.head = Head {}
  @ledger = proof_only(@ledger.without_all(batch.members()))
  proof {
    prove batch.members() == (old self).leaf(root).members()
    prove every slot: u32 { not @ledger.is_filed_in(@span(root), slot) }
    @leaf_edit_is_sound(old self, root)
    prove every node: Node { node.height == 0 or @is_summarized(node) } by {
      (old self).node_is_summarized(node, any_height)
      @ledger.stays_summary(old @ledger, @head_of(node).summary, @span(node), @span(root))
    }
  }

  batch
}

// In the tree by start, finds the first deadline among the tasks that start by `clock`. Returns
// last_rank if there's none.
pub fn Forest.first_eligible(self, tasks: [Task], clock: VirtualTime) -> Rank {
  proved require @is_sound() and are_current(@entries(), tasks)
  claim every slot: u32 {
    if @holds(:by_start, slot) and task_in(tasks, slot).start() <= clock {
      result.ordinal() <= deadline_ordinal(tasks, slot)
    }
  }

  claim result == last_rank
    or (@holds(:by_start, result.slot) and result.is_eligible_deadline(tasks, clock))

  proof unfold @is_sound()
  proof unfold @ledger.fits(@trees[0], :by_start)
  proof @inbox_has_its_tasks(:by_start)

  if @floor(:by_start).time > clock { return last_rank }

  first = @first_eligible_below(@trees[Int(Order.by_start)].root, tasks, clock)
  first.earlier(first_eligible_of(@inbox(:by_start), tasks, clock))
}

// In the tree by start, finds the earliest start among the tasks whose deadlines rank before
// `rank`. Returns far_future if there's none.
pub fn Forest.earliest_start_before(self, tasks: [Task], rank: Rank) -> VirtualTime {
  proved require @is_sound() and are_current(@entries(), tasks)
  claim every slot: u32 {
    if @holds(:by_start, slot) and rank.has_rival(tasks, slot) {
      result <= task_in(tasks, slot).start()
    }
  }

  claim result == far_future or any slot: u32 {
    @holds(:by_start, slot)
      and rank.has_rival(tasks, slot)
      and result == task_in(tasks, slot).start()
  }

  proof unfold @is_sound()
  proof @inbox_has_its_tasks(:by_start)

  earliest = @earliest_start_below(@trees[Int(Order.by_start)].root, tasks, rank)
  min(earliest, earliest_start_of(@inbox(:by_start), tasks, rank))
}

fn Forest.first_eligible_below(self, node: Node, tasks: [Task], clock: VirtualTime) -> Rank {
  decreases node.height
  proved require @is_sound_below(any_height) and @is_in_tree(node, :by_start)
  proved require are_current(@entries(), tasks)
  claim every slot: u32 {
    if @ledger.is_filed_in(@span(node), slot) and task_in(tasks, slot).start() <= clock {
      result.ordinal() <= deadline_ordinal(tasks, slot)
    }
  }

  claim result == last_rank
    or (@holds(:by_start, result.slot) and result.is_eligible_deadline(tasks, clock))
  claim terminates

  proof if node.height == 0 {
    @leaf_has_its_tasks(node)
  } else {
    @node_is_ordered(node)
    @child_has_its_part(node, 0)
  }

  if node.height == 0 { return first_eligible_of(@slots(node), tasks, clock) }

  // A child is all eligible if the next one's floor is.
  var first = last_rank, at = 0
  while at + 1 < @head(node).size and @head(@child(node, at + 1)).floor.time <= clock {
    invariant 0 <= at < @size(node)
    invariant first == last_rank
      or (@holds(:by_start, first.slot) and first.is_eligible_deadline(tasks, clock))
    invariant every slot: u32 {
      if @ledger.is_filed_in(@span_before(node, at), slot) {
        first.ordinal() <= deadline_ordinal(tasks, slot)
      }
    }

    proof @child_has_its_part(node, at)
    proof @child_has_its_part(node, at + 1)
    proof @node_is_summarized(@child_at(node, at), any_height)
    first = first.earlier(@summary_of(@child(node, at)).first_deadline())
    at += 1
  }

  proof @child_has_its_part(node, at)
  proof if at + 1 < @size(node) { @child_has_its_part(node, at + 1) }

  // allow(deep-input): There's one call for each level, and 2^32 tasks make at most ten.
  first.earlier(@first_eligible_below(@child(node, at), tasks, clock))
}

fn Forest.earliest_start_below(self, node: Node, tasks: [Task], rank: Rank) -> VirtualTime {
  decreases node.height
  proved require @is_sound_below(any_height) and @is_in_tree(node, :by_start)
  proved require are_current(@entries(), tasks)
  claim every slot: u32 {
    if @ledger.is_filed_in(@span(node), slot) and rank.has_rival(tasks, slot) {
      result <= task_in(tasks, slot).start()
    }
  }

  claim result == far_future or any slot: u32 {
    @ledger.is_filed_in(@span(node), slot)
      and rank.has_rival(tasks, slot)
      and result == task_in(tasks, slot).start()
  }

  claim terminates

  proof @node_is_summarized(node, any_height)
  proof @node_is_ordered(node)
  proof if node.height == 0 { @leaf_has_its_tasks(node) } else { @child_has_its_part(node, 0) }
  head = @head(node)
  if not head.is_stale and not head.summary.first_deadline().is_before(rank) { return far_future }
  if node.height == 0 { return earliest_start_of(@slots(node), tasks, rank) }

  for at in 0..Int(head.size) {
    invariant every slot: u32 {
      if @ledger.is_filed_in(@span_before(node, at), slot) { not rank.has_rival(tasks, slot) }
    }

    proof @child_has_its_part(node, at)

    // allow(deep-input): There's one call for each level.
    earliest = @earliest_start_below(@child(node, at), tasks, rank)
    if earliest != far_future { return earliest }
  }

  far_future
}

inline fn Forest.summary_of(self, node: Node) -> Summary {
  decreases (node.height, 1)
  proved require @is_pooled()
    and @is_in_order()
    and @is_summarized_below(node.height + 1)
    and @spans.has(node)

  claim @ledger.is_summary(result, @span(node))
  claim terminates

  proof @node_is_summarized(node, node.height + 1)

  head = @head(node)

  // allow(deep-input): There's one call for each level.
  if head.is_stale { @summarize_children(node) } else { head.summary }
}

fn Forest.summarize_children(self, parent: Node) -> Summary {
  decreases (parent.height, 0)
  proved require @is_pooled() and @is_in_order() and @is_summarized_below(parent.height)
  proved require @spans.has(parent) and parent.height > 0
  claim @ledger.is_summary(result, @span(parent))
  claim terminates

  var summary = empty_summary
  proof @node_is_ordered(parent)
  proof @child_has_its_part(parent, 0)
  for at in 0..Int(@head(parent).size) {
    invariant @ledger.is_summary(summary, @span_before(parent, at))

    proof @child_has_its_part(parent, at)

    // allow(deep-input): There's one call for each level.
    summary.include(@summary_of(@child(parent, at)))
  }

  summary
}

fn summarize_slots(slots: [u32], tasks: [Task]) -> Summary {
  proved require every slot in slots { can_wait(tasks, slot) }
  claim every slot in slots { result.covers(task_in(tasks, slot), slot) }
  claim result.first_deadline() == last_rank
    or (slots.has(result.slot) and result.deadline == task_in(tasks, result.slot).due())

  var summary = empty_summary
  for at, slot in slots {
    invariant every done in slots[..at] { summary.covers(task_in(tasks, done), done) }
    invariant summary.first_deadline() == last_rank
      or (slots.has(summary.slot) and summary.deadline == task_in(tasks, summary.slot).due())

    summary.include(Summary.of(tasks, slot))
  }

  summary
}

fn first_eligible_of(slots: [u32], tasks: [Task], clock: VirtualTime) -> Rank {
  proved require every slot in slots { can_wait(tasks, slot) }
  claim every slot in slots {
    if task_in(tasks, slot).start() <= clock { result.ordinal() <= deadline_ordinal(tasks, slot) }
  }

  claim result == last_rank
    or (slots.has(result.slot) and result.is_eligible_deadline(tasks, clock))

  var first = last_rank
  for slot in slots {
    if tasks[slot].start() <= clock { first = first.earlier(deadline_rank(tasks, slot)) }
  }

  first
}

fn earliest_start_of(slots: [u32], tasks: [Task], rank: Rank) -> VirtualTime {
  proved require every slot in slots { can_wait(tasks, slot) }
  claim every slot in slots {
    if rank.has_rival(tasks, slot) { result <= task_in(tasks, slot).start() }
  }

  claim result == far_future or any slot in slots {
    rank.has_rival(tasks, slot) and result == task_in(tasks, slot).start()
  }

  var earliest = far_future
  for slot in slots {
    if deadline_rank(tasks, slot).is_before(rank) { earliest = min(earliest, tasks[slot].start()) }
  }

  earliest
}

fn Forest.update_summary(edit self, node: Node, tasks: [Task]) {
  proved require @is_sound_below(node.height)
    and @spans.has(node)
    and are_current(@entries(), tasks)
  claim @has_same_sizes(old self)
  claim @is_pooled(),
    @is_rooted(),
    @is_in_order(),
    @differs_at(old self, node),
    @has_same_books(old self)
  claim @size(node) == (old self).size(node),
    node.height == 0 or identical(@branch(node).children, (old self).branch(node).children)
  claim every other: Node {
    if other == node or (old self).is_summarized(other) { @is_summarized(other) }
  }

  claim every other: Node { @is_filled(other) == (old self).is_filled(other) }

  proof if node.height == 0 { @leaf_has_its_tasks(node) }

  summary = if node.height == 0 {
    summarize_slots(@slots(node), tasks)
  } else {
    @summarize_children(node)
  }

  prove @ledger.is_summary(summary, @span(node))
  edit head = if node.height == 0 { @leaves[node.link].head } else { @branches[node.link].head }
  head.summary = summary
  head.is_stale = false
  proof @summarizing_is_sound(old self, node)
}

// Finds the child whose range has this rank.
inline fn Forest.position_for(self, parent: Node, rank: Rank) -> Size {
  proved require @is_pooled() and @is_in_order() and @spans.has(parent) and parent.height > 0
  proved require @span(parent).has(rank.ordinal())
  claim result < @size(parent) and @span(@child_at(parent, result)).has(rank.ordinal())

  proof @keys_are_sorted(parent)

  key = key_of(rank.time)
  branch = @branches[parent.link]
  at = branch.position_for(key)
  proof @key_finds_its_child(parent, rank, at)
  if branch.keys[at] == key { @position_among_ties(parent, rank, at) } else { at }
}

// Finds the last child whose key is no later than this one, or else the first.
inline fn Branch.position_for(self, key: Key) -> Size {
  proved require every j in 1..full_branch {
    every i in 1..j { @keys[i] <= @keys[j] }
  }

  claim result < full_branch
  claim every at in 1..full_branch { (key < @keys[at]) == (at > result) }

  low = masks.bitmask_x16(k => key < @keys[k]) >> 1
  high = masks.bitmask_x16(k => key < @keys[16 + k])
  prove every k in 0..16 { has_bit(low, k) == (k < 15 and key < @keys[k + 1]) }
  prove every k in 0..16 { has_bit(high, k) == (key < @keys[16 + k]) }
  proof ones_at_the_top(low, 15)
  proof ones_at_the_top(high, 16)
  prove every at in 1..16 { (key < @keys[at]) == has_bit(low, at - 1) }
  prove every at in 16..32 { (key < @keys[at]) == has_bit(high, at - 16) }
  full_branch - 1 - low.count_ones() - high.count_ones()
}

fn Forest.position_among_ties(self, parent: Node, rank: Rank, last: Size) -> Size {
  proved require @is_pooled() and @is_in_order() and @spans.has(parent) and parent.height > 0
  proved require @span(parent).has(rank.ordinal())
  proved require last < @size(parent)
    and rank.ordinal() < @span(@child_at(parent, last)).high.ordinal()
  claim result < @size(parent) and @span(@child_at(parent, result)).has(rank.ordinal())

  // Equal tasks take turns in order of slot, so the last child is the likeliest.
  var low: Size = 0, high = last, middle = last
  proof @child_has_its_part(parent, 0)
  while low < high {
    invariant low <= high <= last and (low == high or low < middle <= high)
    invariant @span(@child_at(parent, low)).low.ordinal() <= rank.ordinal()
    invariant rank.ordinal() < @span(@child_at(parent, high)).high.ordinal()
    decreases high - low

    proof @child_has_its_part(parent, middle - 1)
    proof @child_has_its_part(parent, middle)
    if rank.is_before(@head(@child(parent, middle)).floor) {
      high = middle - 1
    } else {
      low = middle
    }

    middle = (low + high + 1) / 2
  }

  low
}

// Splits the full leaf that has this rank, and each node above it that fills up.
simd fn Forest.split_path(edit self, order: Order, tasks: [Task], rank: Rank) {
  proved require every node: Node { node.height == 0 or @is_roomy(node) }
  proved require @has_sound_nodes() and are_current(@entries(), tasks) and rank.time < far_future
  claim every node: Node { @was_split_for(old self, node, order, rank) }
  claim @has_sound_nodes(), identical(@ledger, old @ledger), @has_same_inboxes(old self)

  root = @trees[Int(order)].root
  prove @spans.get(root) == order.whole_span()
  prove every node: Node {
    if @is_in_tree(node, order) and node.height == root.height and @span(node).has(rank.ordinal()) {
      node == root
    }
  } by {
    @overlap_is_one_node(node, root)
  }

  if root.height > 0 { @split_below(root, order, tasks, rank) }
  prove every node: Node { node == root or @was_split_for(old self, node, order, rank) }
  proof @node_is_ordered(root)
  if not @is_full(root) { return }

  above = @add_root(order, tasks)
  spec before = self
  proof @node_is_summarized(above, any_height)
  @split_child(above, 0, order, tasks)
  proof @rearranging_is_sound(before, above)
}

// Puts a new root above the old one, which is its only child.
inline fn Forest.add_root(edit self, order: Order, tasks: [Task]) -> Node {
  proved require @has_sound_nodes() and are_current(@entries(), tasks)
  proved require @size(@root(order)) >= @root(order).least_size()
  claim every node: Node {
    @is_roomy(node) or (not (old self).is_roomy(node) and @span(node) == (old self).span(node))
  }

  claim @is_sound_below(any_height), @is_filled_except(result)
  claim identical(@ledger, old @ledger), @has_same_inboxes(old self)
  claim result == @root(order), result.height > 0, @size(result) == 1
  claim @child_at(result, 0) == (old self).root(order)
  claim @size(@child_at(result, 0)) == (old self).size((old self).root(order))

  root = @trees[Int(order)].root
  height = root.height.checked_add(1) else out_of_nodes()
  above = @claim_node(height, proof_only(order.whole_span()))
  @add_child(above, 0, root)
  @trees[Int(order)].root = above
  proof @new_root_is_sound(old self, order)
  @update_summary(above, tasks)
  above
}

simd fn Forest.split_below(edit self, parent: Node, order: Order, tasks: [Task], rank: Rank) {
  decreases parent.height
  proved require every node: Node { node.height == 0 or @is_roomy(node) }
  proved require @has_sound_nodes() and are_current(@entries(), tasks)
  proved require @is_in_tree(parent, order)
    and parent.height > 0
    and @span(parent).has(rank.ordinal())
  claim every node: Node {
    node == parent or @was_split_for(old self, node, order, rank)
  }

  claim @has_sound_nodes(), identical(@ledger, old @ledger), @differs_within(old self, parent)
  claim terminates

  simd512.enable()
  at = @position_for(parent, rank)
  child = @child(parent, at)
  proof @child_has_its_part(parent, at)
  prove every node: Node {
    if @is_in_tree(node, order)
        and node.height == child.height
        and @span(node).has(rank.ordinal()) {
      node == child
    }
  } by {
    @overlap_is_one_node(node, child)
  }

  // allow(deep-input): There's one call for each level.
  if child.height > 0 { @split_below(child, order, tasks, rank) }
  prove @differs_within(old self, parent), @child_at(parent, at) == child
  prove every node: Node { node == child or @was_split_for(old self, node, order, rank) }
  proof @node_is_ordered(child)
  if not @is_full(child) { return }

  spec before = self
  proof @node_is_summarized(parent, any_height)
  @split_child(parent, at, order, tasks)
  proof @rearranging_is_sound(before, parent)
}

simd fn Forest.split_child(edit self, parent: Node, at: Size, order: Order, tasks: [Task]) {
  proved require @is_roomy(parent)
  proved require @is_sound_below(parent.height) and are_current(@entries(), tasks)
  proved require @is_in_tree(parent, order) and parent.height > 0 and at < @size(parent)
  proved require @size(@child_at(parent, at)) >= 2 * @child_at(parent, at).least_size()
  claim every node: Node {
    node == parent
      or @is_roomy(node)
      or (node != (old self).child_at(parent, at)
        and not (old self).is_roomy(node)
        and @span(node) == (old self).span(node))
  }

  claim @is_half_empty(@child_at(parent, at)), @is_half_empty(@child_at(parent, at + 1))
  claim every node: Node {
    if (old @spans).has(node) and node != parent and node != (old self).child_at(parent, at) {
      @size(node) == (old self).size(node)
    }
  }

  claim @is_rearranged(old self, parent), @size(parent) == (old self).size(parent) + 1
  claim every node: Node {
    if (old self).is_filled(node) { @is_filled(node) }
  }

  claim @child_at(parent, 0) == (old self).child_at(parent, 0)
  claim at + 2 == @size(parent) or @child_at(parent, at + 2) == (old self).child_at(parent, at + 1)

  simd512.enable()
  proof @child_has_its_part(parent, at)
  proof @keys_are_sorted(parent)
  proof unfold @is_summarized_below(parent.height)
  first = @child(parent, at)
  second = if first.height == 0 { @split_leaf(first, order, tasks) } else { @split_branch(first) }
  spec midway = self
  prove @has_split(old self, first, second), @is_pooled(), @is_filled(first), @is_filled(second)
  prove identical(@branch(parent), (old self).branch(parent))
  @add_child(parent, at + 1, second)
  proof @splitting_is_sound(old self, midway, parent, at, second)
  prove @is_filled(first), @is_filled(second), @is_half_empty(first), @is_half_empty(second)
  prove @child_at(parent, at) == first, @child_at(parent, at + 1) == second
  @update_summary(first, tasks)
  @update_summary(second, tasks)
}

// These two move the later half of a node to a new one, and return that.
inline fn Forest.split_leaf(edit self, first: Node, order: Order, tasks: [Task]) -> Node {
  proved require @is_pooled() and @is_in_order() and are_current(@entries(), tasks)
  proved require @is_in_tree(first, order) and first.height == 0 and @size(first) >= 2 * min_leaf
  claim @is_half_empty(first), @is_half_empty(result)
  claim @has_split(old self, first, result), @is_pooled(), @is_filled(first), @is_filled(result)

  spec span = @span(first)
  proof @node_is_ordered(first)
  proof @leaf_has_its_tasks(first)
  second = @claim_node(0, proof_only(span))
  spec claimed = self
  proof @node_is_stored(first)
  proof @node_is_stored(second)
  prove identical(@leaves[first.link], (old self).leaf(first))
  @leaves.edit_two(first.link, second.link, (left, right) => left.split(edit right, order, tasks))
  @spans = proof_only(after_split(old @spans, first, second, @head_of(second).floor))
  proof @stays_pooled(claimed)
  proof @ledger.halves_are_listed(
    (old self).leaf(first).members(),
    @leaf(first).members(),
    @leaf(second).members(),
    span,
    @head_of(second).floor,
    tasks,
  )
  second
}

inline fn Forest.split_branch(edit self, first: Node) -> Node {
  proved require @is_pooled() and @is_in_order()
  proved require @spans.has(first) and first.height > 0 and @size(first) >= 2 * min_branch
  claim @is_half_empty(first), @is_half_empty(result)
  claim @has_split(old self, first, result), @is_pooled(), @is_filled(first), @is_filled(result)

  spec (span, whole) = (@span(first), @branch(first))
  proof @node_is_ordered(first)
  kept = @head(first).size / 2
  proof @child_has_its_part(first, 0)
  proof @child_has_its_part(first, kept - 1)
  proof @child_has_its_part(first, kept)
  proof @child_has_its_part(first, @size(first) - 1)
  floor = @head(@child(first, kept)).floor
  second = @claim_node(first.height, proof_only(span))
  spec claimed = self
  proof @node_is_stored(first)
  proof @node_is_stored(second)
  prove identical(@branches[first.link], whole)
  @branches.edit_two(first.link, second.link, (left, right) => {
    left.move_to(edit right, kept)
    right.head.floor = floor
  })

  @spans = proof_only(after_split(old @spans, first, second, floor))
  proof {
    @stays_pooled(claimed)
    @branch(first).run_divides(whole, 0, span, first.height, old @spans)
    @branch(first).still_divides(@span(first), first.height, old @spans, @spans)
    @branch(second).run_divides(whole, kept, span, first.height, old @spans)
    @branch(second).still_divides(@span(second), first.height, old @spans, @spans)
  }

  second
}

// Moves the later half of the tasks to an empty leaf.
inline fn Leaf.split(edit self, edit right: Leaf, order: Order, tasks: [Task]) {
  proved require 0 < @head.size <= full_leaf and every slot in @members() { can_wait(tasks, slot) }
  proved require has_no_repeats(@members())
  claim is_permutation(@members() + right.members(), (old self).members())
  claim @head == Head { ..old @head, size: old @head.size / 2 }
  claim right.head.size == old @head.size - @head.size
  claim every slot in @members() { order.ordinal(tasks, slot) < right.head.floor.ordinal() }
  claim every slot in right.members() { order.ordinal(tasks, slot) >= right.head.floor.ordinal() }
  claim right.head.floor.ordinal() == order.ordinal(tasks, right.slots[0])

  size = Int(@head.size)
  half = size / 2
  places = places_of(@slots[..size], order, tasks)
  slots = copy @slots
  for at in 0..size {
    invariant every done in 0..at { @slots[places[done]] == slots[done] }

    @slots[places[at]] = slots[at]
  }

  proof placing_sorts(slots[..size], @slots[..size], places[..size], order, tasks)
  right.slots[..size - half].copy_from(@slots[half..size])
  right.head.size = u32(size - half)
  right.head.floor = order.rank(tasks, right.slots[0])
  @head.size = u32(half)
  prove @members() + right.members() == @slots[..size]
}

// Finds where each task would be if they were sorted.
inline fn places_of(slots: [u32], order: Order, tasks: [Task]) -> [Int; full_leaf] {
  proved require every slot in slots { can_wait(tasks, slot) }
  proved require slots.size <= full_leaf and has_no_repeats(slots)
  claim are_places(result[..slots.size], slots, order, tasks)

  var keys = [no_key; full_leaf]
  for at, slot in slots {
    invariant every k in 0..at { keys[k] == rounded_time(order.time(tasks, slots[k])) }
    invariant every k in at..full_leaf { keys[k] == no_key }

    keys[at] = key_of(order.rank(tasks, slot).time)
  }

  // Counting the keys before each one sorts them with no branches.
  places = count_lower(keys)
  if not has_every_place(places, slots.size) { return exact_places(slots, order, tasks) }

  proof keys_give_places(keys, places, slots, order, tasks)
  places
}

inline fn count_lower(keys: [Key; full_leaf]) -> [Int; full_leaf] {
  claim every k in 0..full_leaf { result[k] == count_below(keys, keys[k], full_leaf) }

  var counts = [0; full_leaf]
  for at, key in keys {
    invariant every k in 0..full_leaf { counts[k] == count_below(keys, keys[k], at) }

    for k in 0..full_leaf {
      invariant every j in 0..k { counts[j] == count_below(keys, keys[j], at + 1) }
      invariant every j in k..full_leaf { counts[j] == count_below(keys, keys[j], at) }

      counts[k] += Int(key < keys[k])
    }
  }

  counts
}

inline fn has_every_place(places: [Int; full_leaf], size: Size) -> Bool {
  proved require every place in places { 0 <= place < 32 }
  claim if result {
    every place in 0..size { places.has(place) }
  }

  var taken: u32 = 0
  for k in 0..full_leaf {
    invariant every place in 0..32 {
      if has_bit32(taken, place) { places.has(place) }
    }

    proof set_bit_if32(taken, places[k], true)
    taken |= u32(1) << (places[k] & 31)
  }

  prove every place in 0..32 {
    place >= (~taken).trailing_zeros() or has_bit32(taken, place)
  } by bits

  (~taken).trailing_zeros() >= size
}

// Counts the tasks that rank before each one, even if their keys are equal.
simd fn exact_places(slots: [u32], order: Order, tasks: [Task]) -> [Int; full_leaf] {
  proved require every slot in slots { can_wait(tasks, slot) }
  proved require slots.size <= full_leaf and has_no_repeats(slots)
  claim are_places(result[..slots.size], slots, order, tasks)

  simd512.enable()

  spec ordinals = slots.map(slot => order.ordinal(tasks, slot))
  var highs = [0; full_leaf], lows = [u64(0); full_leaf], ties = [0; full_leaf]
  for at, slot in slots {
    invariant every k in 0..at {
      ties[k] == slots[k] and ordinals[k] == ordinal_of(highs[k] * (1 << 64) + lows[k], slots[k])
    }

    time = order.rank(tasks, slot).time
    (highs[at], lows[at], ties[at]) = (Int(time >> 64), u64.wrap(time), Int(slot))
  }

  var places = [0; full_leaf]
  for at in 0..slots.size {
    invariant every k in 0..slots.size { places[k] == count_below(ordinals, ordinals[k], at) }

    (high, low, tie) = (highs[at], lows[at], ties[at])
    for k in 0..full_leaf {
      invariant every j in 0..min(k, slots.size) {
        places[j] == count_below(ordinals, ordinals[j], at + 1)
      }

      invariant every j in k..slots.size { places[j] == count_below(ordinals, ordinals[j], at) }

      is_lower = (low < lows[k]) | ((low == lows[k]) & (tie < ties[k]))
      places[k] += Int((high < highs[k]) | ((high == highs[k]) & is_lower))
    }
  }

  proof ordinals_give_places(ordinals, places[..slots.size], slots, order, tasks)
  places
}

// Moves the children from position `from` on to the end of another branch.
fn Branch.move_to(edit self, edit other: Branch, from: Size) {
  proved require from <= @head.size <= full_branch
    and other.head.size + @head.size - from <= full_branch
  proved require other.has_size(other.head.size)
  claim @has_size(from),
    @has_run(0, from, old self, 0),
    @head == Head { ..old @head, size: @head.size }
  claim other.has_size(old other.head.size + old @head.size - from)
  claim other.head == Head { ..old other.head, size: other.head.size }
  claim other.has_run(0, old other.head.size, old other, 0)
  claim other.has_run(old other.head.size, other.head.size, old self, old other.head.size - from)

  (start, end) = (Int(other.head.size), other.head.size + @head.size - from)
  other.keys[start..end].copy_from(@keys[from..@head.size])
  other.children[start..end].copy_from(@children[from..@head.size])
  other.head.size = u32(end)
  @keys[from..].fill(no_key)
  @head.size = u32(from)
}

simd fn Forest.remove_below(
  edit self,
  node: Node,
  order: Order,
  tasks: [Task],
  rank: Rank,
) -> Bool {
  decreases node.height
  proved require @has_room()
  proved require @has_sound_nodes() and @ledger.filing is none and are_current(@entries(), tasks)
  proved require @is_in_tree(node, order) and @span(node).has(rank.ordinal())
  proved require rank.time == order.time(tasks, rank.slot)
  claim @has_room()
  claim result == ((old self).holds(order, rank.slot) and (old @ledger).filed.has(rank.slot))
  claim if result { @has_removed(old self, node, rank.slot) } else { identical(self, old self) }
  claim if (old self).head_of(node).is_stale { @head_of(node).is_stale }
  claim terminates

  simd512.enable()
  proof @node_is_summarized(node, any_height)
  if node.height == 0 { return @remove_from_leaf(node, tasks, rank.slot) }

  at = @position_for(node, rank)
  child = @child(node, at)
  proof @child_has_its_part(node, at)
  before = @head(child).summary

  // allow(deep-input): There's one call for each level.
  if not @remove_below(child, order, tasks, rank) { return false }

  proof @removal_reaches(old self, node, at, rank.slot)
  has_changed = @head(child).is_stale or @head(child).summary != before
  if has_changed and not @head(node).is_stale {
    if @head(node).summary.depends_on(Summary.of(tasks, rank.slot)) { @update_summary(node, tasks) }
  }

  spec summarized = self
  prove @is_summarized(node)
  prove @is_summarized_below(node.height + 1),
    @differs_within(old self, node),
    @child_at(node, at) == child
  proof @node_is_summarized(node, node.height + 1)
  @refill_child(node, at, order, tasks)
  proof @rearranging_is_sound(summarized, node)
  true
}

inline fn Forest.remove_from_leaf(edit self, node: Node, tasks: [Task], slot: u32) -> Bool {
  proved require @has_sound_nodes()
    and are_current(@entries(), tasks)
    and @spans.has(node)
    and node.height == 0
  claim every other: Node {
    if (old self).is_roomy(other) { @is_roomy(other) }
  }

  claim result == (old @ledger).is_filed_in((old self).span(node), slot)
  claim if result { @has_removed(old self, node, slot) } else { identical(self, old self) }

  spec members = @leaf(node).members()
  proof {
    @node_is_ordered(node)
    @node_is_summarized(node, any_height)
    @leaf_has_its_tasks(node)
    prove members.has(slot) == @ledger.is_filed_in(@span(node), slot)
  }

  at = @slots(node).find(slot) else return false
  edit leaf = @leaves[node.link]
  fill_gap(edit leaf.slots[..leaf.head.size], at)
  leaf.head.size -= 1
  prove every other: u32 {
    leaf.members().count_of(other) == members.count_of(other) - Int(other == slot)
  }

  @ledger = proof_only(@ledger.without(slot))
  prove @ledger.is_listed(leaf.members(), span_of(@spans, node))
  spec rest = leaf.members()
  proof @ledger.listed_once_each(rest, span_of(@spans, node))
  if leaf.head.summary.depends_on(Summary.of(tasks, slot)) {
    leaf.head.summary = summarize_slots(leaf.slots[..leaf.head.size], tasks)
    prove every other: u32 {
      if @ledger.is_filed_in(span_of(@spans, node), other) {
        @ledger.is_counted(leaf.head.summary, other)
      }
    } by {
      prove rest.has(other)
    }
  }

  proof @leaf_edit_is_sound(old self, node)
  true
}

fn Forest.detach_first_leaf(edit self, parent: Node, order: Order, tasks: [Task]) -> Batch {
  decreases parent.height
  proved require @has_room()
  proved require @has_sound_nodes() and are_current(@entries(), tasks) and @is_stale_above(parent)
  proved require @is_in_tree(parent, order)
    and parent.height > 0
    and @span(parent).low == first_rank
  claim @has_room()
  claim @has_detached(old self, parent, result, order)
  claim terminates

  @branches[parent.link].head.is_stale = true
  child = @child(parent, 0)
  proof {
    @summarizing_is_sound(old self, parent)
    @child_has_its_part(parent, 0)
    prove every node: Node {
      if @is_in_tree(node, order) and node.height == parent.height and node != parent {
        @span(parent).high.ordinal() <= @span(node).low.ordinal()
      }
    } by {
      @overlap_is_one_node(node, parent)
      @node_is_ordered(node)
    }

    prove @is_stale_above(child), @has_sound_nodes()
  }

  if child.height == 0 {
    prove @is_filled(parent)
    proof @child_has_its_part(parent, 1)
    proof @node_is_ordered(@child_at(parent, 1))
    for slot in @slots(@child(parent, 1)) { tasks.prefetch(slot) }
    return @detach_first_child(parent)
  }

  // allow(deep-input): There's one call for each level.
  batch = @detach_first_leaf(child, order, tasks)
  spec detached = self
  prove @differs_within(old self, parent), @child_at(parent, 0) == child
  proof @node_is_summarized(parent, any_height)
  @refill_child(parent, 0, order, tasks)
  proof @rearranging_is_sound(detached, parent)
  batch
}

inline fn Forest.detach_first_child(edit self, parent: Node) -> Batch {
  proved require @has_sound_nodes() and @spans.has(parent) and parent.height == 1
  proved require @span(parent).low == first_rank and @is_stale_above(@child_at(parent, 0))
  claim every other: Node {
    if (old self).is_roomy(other) { @is_roomy(other) }
  }

  claim @has_detached(old self, parent, result, (old self).span(parent).order)

  (first, second) = (@child(parent, 0), @child(parent, 1))
  proof {
    prove @is_filled(parent)
    @child_has_its_part(parent, 0)
    @child_has_its_part(parent, 1)
    @keys_are_sorted(parent)
    @node_is_ordered(first)
    @leaf_has_its_tasks(first)
    prove @is_filled(first), @is_first_leaf(first, @span(parent).order)
  }

  leaf = @leaves[first.link]
  batch = Batch { slots: leaf.slots, size: leaf.head.size, limit: @leaves[second.link].head.floor }
  prove batch.members() == @leaf(first).members(), batch.span(@span(parent).order) == @span(first)
  @remove_child(parent, 0)
  @release(first)
  spec released = self
  @spans = proof_only(after_detach(old @spans, first, second))
  @ledger = proof_only(@ledger.without_all(batch.members()))
  proof @stays_pooled(released)
  proof @detaching_is_sound(old self, parent)
  batch
}

// Merges a child that's too small with a neighbor, or with half of one if they wouldn't fit.
fn Forest.refill_child(edit self, parent: Node, at: Size, order: Order, tasks: [Task]) {
  proved require @has_room()
  proved require @is_sound_below(parent.height) and are_current(@entries(), tasks)
  proved require @is_in_tree(parent, order) and parent.height > 0 and at < @size(parent)
  proved require @is_filled_except(@child_at(parent, at))
  claim @has_room()
  claim @is_rearranged(old self, parent), @is_filled_except(parent)

  proof unfold @is_filled_except(@child_at(parent, at))
  prove @is_filled(parent)

  child = @child(parent, at)
  (least, full) = if child.height == 0 { (min_leaf, full_leaf) } else { (min_branch, full_branch) }
  if @head(child).size >= least { return }

  neighbor = if at == 0 { 1 } else { at - 1 }
  proof @child_has_its_part(parent, at)
  proof @child_has_its_part(parent, neighbor)
  is_crowded = @head(child).size + @head(@child(parent, neighbor)).size >= full
  if is_crowded { @split_child(parent, neighbor, order, tasks) }
  prove @is_filled_except(child)
  @merge_children(parent, if at == 0 or is_crowded { at } else { neighbor }, tasks)
}

// Merges the children at `at` and `at + 1`.
fn Forest.merge_children(edit self, parent: Node, at: Size, tasks: [Task]) {
  proved require @size(@child_at(parent, at)) + @size(@child_at(parent, at + 1))
    < @child_at(parent, at).full_size()
  proved require @is_sound_below(parent.height) and are_current(@entries(), tasks)
  proved require @spans.has(parent) and parent.height > 0 and at + 1 < @size(parent)
  proved require @is_filled_except(@child_at(parent, at))
    or @is_filled_except(@child_at(parent, at + 1))
  claim @is_roomy(parent),
    every node: Node {
      if (old self).is_roomy(node) { @is_roomy(node) }
    }

  claim @is_rearranged(old self, parent), @is_filled_except(parent)

  proof @child_has_its_part(parent, at)
  proof @child_has_its_part(parent, at + 1)
  proof @keys_are_sorted(parent)
  proof unfold @is_summarized_below(parent.height)
  first = @child(parent, at)
  second = @child(parent, at + 1)
  prove every node: Node { node == first or node == second or @is_filled(node) }
  prove @is_filled(first) or @is_filled(second)
  prove @size(first) + @size(second) >= first.least_size()
  @merge_nodes(first, second)
  spec midway = self
  prove identical(@branch(parent), (old self).branch(parent))
  @remove_child(parent, at + 1)
  proof @merging_is_sound(old self, midway, parent, at)
  prove every node: Node { node == parent or @is_filled(node) }
  @update_summary(first, tasks)
}

inline fn Forest.merge_nodes(edit self, first: Node, second: Node) {
  proved require @size(first) + @size(second) < first.full_size()
  proved require @is_pooled()
    and @is_in_order()
    and @spans.has(first)
    and first.height == second.height
  proved require @is_in_tree(second, @span(first).order) and @span(first).high == @span(second).low
  claim @has_merged(old self, first, second), @is_pooled()
  claim @size(first) == (old self).size(first) + (old self).size(second)

  spec (low, high) = (@span(first), @span(second))
  proof {
    @node_is_ordered(first)
    @node_is_ordered(second)
    @node_is_stored(first)
    @node_is_stored(second)
  }

  if first.height == 0 {
    @leaves.edit_two(first.link, second.link, (left, right) => left.append(right))
    proof @ledger.join_is_listed(
      @leaf(first).members(),
      (old self).leaf(first).members(),
      (old self).leaf(second).members(),
      low,
      high,
    )
  } else {
    proof @keys_are_sorted(first)
    @branches.edit_two(first.link, second.link, (left, right) => right.move_to(edit left, 0))
    proof @branch(first).join_divides(
      (old self).branch(first),
      (old self).branch(second),
      low,
      high,
      first.height,
      @spans,
    )
    proof @branch(first)
      .still_divides(
        Span { ..low, high: high.high },
        first.height,
        @spans,
        @spans.with_entry(first, Span { ..low, high: high.high }),
      )
  }

  @spans = proof_only(@spans.with_entry(first, Span { ..low, high: high.high }))
  proof @stays_pooled(old self)
  spec joined = self
  prove @is_ordered(first), @size(first) == (old self).size(first) + (old self).size(second)
  prove every node: Node {
    if @spans.has(node) and node != first and node != second { @is_same(old self, node) }
  }

  @release(second)
  proof @stays_ordered(joined, first)
}

inline fn Leaf.append(edit self, other: Leaf) {
  proved require @head.size + other.head.size <= full_leaf
  claim @members() == (old self).members() + other.members()
  claim @head.size == old @head.size + other.head.size,
    @head.size <= full_leaf,
    @head.floor == old @head.floor

  size = @head.size + other.head.size
  @slots[@head.size..size].copy_from(other.slots[..other.head.size])
  @head.size = size
}

// Drops a root that has only one child, and notices when a tree has become empty.
fn Forest.trim(edit self, order: Order) {
  proved require @has_room()
    and @trees[0].inbox.size < full_inbox
    and @trees[1].inbox.size < full_inbox
  proved require @is_sound_below(any_height)
    and @is_filled_except(@root(order))
    and @has_sound_inboxes()
  claim if (old self).is_empty(:by_deadline) { @is_empty(:by_deadline) }
  claim @is_sound(), identical(@ledger, old @ledger)
  claim @floor(order) == (old self).floor(order) or @floor(order) == last_rank

  root = @trees[Int(order)].root
  prove @spans.get(root) == order.whole_span()
  proof @node_is_ordered(root)
  size = @head(root).size
  if size == 1 and root.height > 0 {
    child = @child(root, 0)
    @release(root)
    @trees[Int(order)].root = child
    proof @dropping_the_root_is_sound(old self, order)
  } else {
    prove @is_filled_except(none) by { prove @is_filled(root) }
    if size == 0 and @inbox(order).is_empty() {
      proof @leaf_has_its_tasks(root)
      proof @inbox_has_its_tasks(order)
      prove every slot: u32 { not @ledger.is_in(order.whole_span(), slot) } by {
        prove not @leaf(root).members().has(slot), not @tree(order).inbox.members().has(slot)
      }

      @trees[Int(order)].floor = last_rank
      proof @bookkeeping_is_sound(old self)
    }
  }

  proof @inboxes_still_fit(old self, order)
}

fn Forest.add_child(edit self, parent: Node, at: Size, child: Node) {
  proved require at <= @size(parent) < full_branch and @spans.has(child)
  proved require @is_pooled() and @spans.has(parent) and parent.height > 0
  proved require @branch(parent).has_size(@size(parent))
  claim @is_pooled(), @differs_at(old self, parent), @has_same_books(old self)
  claim @branch(parent)
    .has_gained((old self).branch(parent), at, child, (old self).head_of(child).floor)

  proof @node_is_stored(parent)

  key = key_of(@head(child).floor.time)
  edit branch = @branches[parent.link]
  branch.keys.copy_items(at, at + 1, branch.head.size - at)
  branch.children.copy_items(at, at + 1, branch.head.size - at)
  branch.keys[at] = key
  branch.children[at] = child.link
  branch.head.size += 1
  proof @stays_pooled(old self)
}

fn Forest.remove_child(edit self, parent: Node, at: Size) {
  proved require at < @size(parent)
  proved require @is_pooled() and @spans.has(parent) and parent.height > 0
  proved require @branch(parent).has_size(@size(parent))
  claim @is_pooled(), @differs_at(old self, parent), @has_same_books(old self)
  claim @branch(parent).has_lost((old self).branch(parent), at)

  proof @node_is_stored(parent)

  edit branch = @branches[parent.link]
  branch.head.size -= 1
  branch.keys.copy_items(at + 1, at, branch.head.size - at)
  branch.children.copy_items(at + 1, at, branch.head.size - at)
  branch.keys[branch.head.size] = no_key
  proof @stays_pooled(old self)
}

fn Forest.claim_node(edit self, height: u32, _span: ProofOnly<Span>) -> Node {
  proved require @is_pooled()
  claim @is_pooled(), @differs_at(old self, result), identical(@ledger, old @ledger)
  claim not (old @spans).has(result), identical(@spans, (old @spans).with_entry(result, _span))
  claim result.height == height, @head_of(result) == Head {}
  claim height == 0 or @branch(result).has_size(0)

  proof unfold are_leaves_pooled(@leaves, @unused_leaf, @unused_leaves, @spans)
  proof unfold are_branches_pooled(@branches, @unused_branch, @unused_branches, @spans)
  node = Node { link: if height == 0 { @unused_leaf } else { @unused_branch }, height }
  if node.link == no_link { out_of_nodes() }

  if height == 0 {
    @unused_leaf = @leaves[node.link].slots[0]
    @leaves[node.link].head = Head {}
    @unused_leaves = proof_only(@unused_leaves[..@unused_leaves.size - 1])
  } else {
    @unused_branch = @branches[node.link].children[0]
    @branches[node.link] = Branch {}
    @unused_branches = proof_only(@unused_branches[..@unused_branches.size - 1])
  }

  @spans = proof_only(@spans.with_entry(node, _span))
  node
}

// That `reserve` sets aside enough is tested, and not proved.
fn out_of_nodes() -> never { panic("enough nodes were reserved") }

fn Forest.release(edit self, node: Node) {
  proved require @is_pooled() and @spans.has(node)
  claim @is_pooled(), @differs_at(old self, node), identical(@ledger, old @ledger)
  claim identical(@spans, (old @spans).without(node))
  claim @leaves.size == old @leaves.size, @branches.size == old @branches.size

  proof unfold are_leaves_pooled(@leaves, @unused_leaf, @unused_leaves, @spans)
  proof unfold are_branches_pooled(@branches, @unused_branch, @unused_branches, @spans)
  @spans = proof_only(@spans.without(node))

  if node.height == 0 {
    @leaves[node.link].slots[0] = replace(edit @unused_leaf, node.link)
    @unused_leaves = proof_only(@unused_leaves + [node.link])
  } else {
    @branches[node.link].children[0] = replace(edit @unused_branch, node.link)
    @unused_branches = proof_only(@unused_branches + [node.link])
  }
}

// The key of the second leaf's floor, or no_key if there's only one leaf.
fn Forest.second_key(self, order: Order) -> Key {
  proved require @has_sound_nodes()
  claim if @root(order).height == 0 {
    result == no_key
  } else {
    every leaf: Node {
      if @is_first_leaf(leaf, order) { result == rounded_time(@span(leaf).high.time) }
    }
  }

  var node = @trees[Int(order)].root
  if node.height == 0 { return no_key }

  while node.height > 1 {
    invariant node.height >= 1 and @is_in_tree(node, order) and @span(node).low == first_rank
    decreases node.height

    proof @child_has_its_part(node, 0)
    node = @child(node, 0)
  }

  proof {
    prove @is_filled(node)
    @child_has_its_part(node, 0)
    @child_has_its_part(node, 1)
    prove every leaf: Node {
      if @is_first_leaf(leaf, order) { leaf == @child_at(node, 0) }
    } by {
      @overlap_is_one_node(leaf, @child_at(node, 0))
      @node_is_ordered(leaf)
    }
  }

  @branches[node.link].keys[1]
}

inline fn Forest.inbox(self, order: Order) -> [u32] {
  inbox = @trees[Int(order)].inbox
  inbox.slots[..inbox.size]
}

fn Forest.is_full(self, node: Node) -> Bool {
  proved require @is_stored(node)

  @head(node).size == if node.height == 0 { full_leaf } else { full_branch }
}

inline fn Forest.head(self, node: Node) -> read Head {
  if node.height == 0 { @leaves[node.link].head } else { @branches[node.link].head }
}

inline fn Forest.child(self, parent: Node, at: Size) -> Node {
  Node { link: @branches[parent.link].children[at], height: parent.height - 1 }
}

inline fn Forest.slots(self, node: Node) -> [u32] {
  leaf = @leaves[node.link]
  leaf.slots[..leaf.head.size]
}

fn leaf_at(link: Link) -> Node { Node { link, height: 0 } }
