// The work inside a leaf or a branch.

part of forest

inline fn Leaf.add(edit self, task: Summary) {
  proved require @head.size < full_leaf
  claim @members() == (old self).members() + [task.slot], @head.size <= full_leaf
  claim @head == Head { ..old @head, size: old @head.size + 1, summary: @head.summary }

  @head.summary.include(task)
  @slots[@head.size] = task.slot
  @head.size += 1
}

inline fn Leaf.append(edit self, other: Leaf) {
  proved require @head.size + other.head.size <= full_leaf
  claim @members() == (old self).members() + other.members()
  claim @head.size == old @head.size + other.head.size,
    @head.size <= full_leaf,
    @head.floor == old @head.floor

  size = @head.size + other.head.size
  @slots[@head.size..size].copy_from(other.slots[..other.head.size])
  @head.size = size
}

// Moves the later half of the tasks to an empty leaf.
inline fn Leaf.split(edit self, edit right: Leaf, order: Order, tasks: [Task]) {
  proved require 0 < @head.size <= full_leaf and every slot in @members() { can_wait(tasks, slot) }
  proved require has_no_repeats(@members())
  claim is_permutation(@members() + right.members(), (old self).members())
  claim @head == Head { ..old @head, size: old @head.size / 2 }
  claim right.head.size == old @head.size - @head.size
  claim every slot in @members() { order.ordinal(tasks, slot) < right.head.floor.ordinal() }
  claim every slot in right.members() { order.ordinal(tasks, slot) >= right.head.floor.ordinal() }
  claim right.head.floor.ordinal() == order.ordinal(tasks, right.slots[0])

  size = Int(@head.size)
  half = size / 2
  places = places_of(@slots[..size], order, tasks)
  slots = copy @slots
  for at in 0..size { @slots[places[at]] = slots[at] }

  proof placing_sorts(slots[..size], @slots[..size], places[..size], order, tasks)
  right.slots[..size - half].copy_from(@slots[half..size])
  right.head.size = u32(size - half)
  right.head.floor = order.rank(tasks, right.slots[0])
  @head.size = u32(half)
  prove @members() + right.members() == @slots[..size]
}

// Finds where each task would be if they were sorted.
inline fn places_of(slots: [u32], order: Order, tasks: [Task]) -> [Int; full_leaf] {
  proved require every slot in slots { can_wait(tasks, slot) }
  proved require slots.size <= full_leaf and has_no_repeats(slots)
  claim are_places(result[..slots.size], slots, order, tasks)

  var keys = [no_key; full_leaf]
  for at, slot in slots { keys[at] = key_of(order.rank(tasks, slot).time) }

  // Counting the keys before each one sorts them with no branches.
  places = count_lower(keys)
  if not has_every_place(places, slots.size) { return exact_places(slots, order, tasks) }

  proof keys_give_places(keys, places, slots, order, tasks)
  places
}

inline fn count_lower(keys: [Key; full_leaf]) -> [Int; full_leaf] {
  claim every k in 0..full_leaf { result[k] == count_below(keys, keys[k], full_leaf) }

  var counts = [0; full_leaf]
  for at, key in keys {
    invariant every k in 0..full_leaf { counts[k] == count_below(keys, keys[k], at) }

    for k in 0..full_leaf { counts[k] += Int(key < keys[k]) }
  }

  counts
}

inline fn has_every_place(places: [Int; full_leaf], size: Size) -> Bool {
  proved require every place in places { 0 <= place < 32 }
  claim if result {
    every place in 0..size { places.has(place) }
  }

  var taken: u32 = 0
  for k in 0..full_leaf {
    invariant every place in 0..32 {
      if has_bit32(taken, place) { places.has(place) }
    }

    taken |= u32(1) << (places[k] & 31)
  }

  (~taken).trailing_zeros() >= size
}

// Counts the tasks that rank before each one, even if their keys are equal.
simd fn exact_places(slots: [u32], order: Order, tasks: [Task]) -> [Int; full_leaf] {
  proved require every slot in slots { can_wait(tasks, slot) }
  proved require slots.size <= full_leaf and has_no_repeats(slots)
  claim are_places(result[..slots.size], slots, order, tasks)

  simd512.enable()

  spec ordinals = slots.map(slot => order.ordinal(tasks, slot))
  var highs = [0; full_leaf], lows = [u64(0); full_leaf], ties = [0; full_leaf]
  for at, slot in slots {
    invariant every k in 0..at {
      ties[k] == slots[k] and ordinals[k] == ordinal_of(highs[k] * (1 << 64) + lows[k], slots[k])
    }

    time = order.rank(tasks, slot).time
    (highs[at], lows[at], ties[at]) = (Int(time >> 64), u64.wrap(time), Int(slot))
  }

  var places = [0; full_leaf]
  for at in 0..slots.size {
    invariant every k in 0..slots.size { places[k] == count_below(ordinals, ordinals[k], at) }

    (high, low, tie) = (highs[at], lows[at], ties[at])
    for k in 0..full_leaf {
      is_lower = (low < lows[k]) | ((low == lows[k]) & (tie < ties[k]))
      places[k] += Int((high < highs[k]) | ((high == highs[k]) & is_lower))
    }
  }

  proof ordinals_give_places(ordinals, places[..slots.size], slots, order, tasks)
  places
}

// Finds the last child whose key is no later than this one, or else the first.
inline fn Branch.position_for(self, key: Key) -> Size {
  proved require every j in 1..full_branch {
    every i in 1..j { @keys[i] <= @keys[j] }
  }

  claim result < full_branch
  claim every at in 1..full_branch { (key < @keys[at]) == (at > result) }

  low = masks.bitmask_x16(k => key < @keys[k]) >> 1
  high = masks.bitmask_x16(k => key < @keys[16 + k])
  prove every k in 0..16 { has_bit(low, k) == (k < 15 and key < @keys[k + 1]) }
  proof ones_at_the_top(low, 15)
  proof ones_at_the_top(high, 16)
  full_branch - 1 - low.count_ones() - high.count_ones()
}

// Moves the children from position `from` on to the end of another branch.
fn Branch.move_to(edit self, edit other: Branch, from: Size) {
  proved require from <= @head.size <= full_branch
    and other.head.size + @head.size - from <= full_branch
  proved require other.has_size(other.head.size)
  claim @has_size(from),
    @has_run(0, from, old self, 0),
    @head == Head { ..old @head, size: @head.size }
  claim other.has_size(old other.head.size + old @head.size - from)
  claim other.head == Head { ..old other.head, size: other.head.size }
  claim other.has_run(0, old other.head.size, old other, 0)
  claim other.has_run(old other.head.size, other.head.size, old self, old other.head.size - from)

  (start, end) = (Int(other.head.size), other.head.size + @head.size - from)
  other.keys[start..end].copy_from(@keys[from..@head.size])
  other.children[start..end].copy_from(@children[from..@head.size])
  other.head.size = u32(end)
  @keys[from..].fill(no_key)
  @head.size = u32(from)
}
