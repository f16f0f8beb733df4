// Why the vector code sorts a leaf, and finds a key's place in a branch.

part of forest

spec fn Order.time(self, tasks: [Task], slot: u32) -> Int {
  task = tasks.get(slot) else return 0
  if self is :by_start { task.start() } else { task.due() }
}

spec fn Order.ordinal(self, tasks: [Task], slot: u32) -> Int {
  ordinal_of(@time(tasks, slot), slot)
}

spec fn Leaf.members(self) -> [u32] { @slots[..min(@head.size, full_leaf)] }

pub spec fn has_no_repeats(slots: [u32]) -> Bool {
  every j in 0..slots.size {
    every i in 0..j { slots[i] != slots[j] }
  }
}

// Each task has a place of its own, and the places are in the order of the ranks.
spec fn are_places(places: [Int], slots: [u32], order: Order, tasks: [Task]) -> Bool {
  places.size == slots.size
    and (every i in 0..slots.size { 0 <= places[i] < slots.size })
    and (every j in 0..slots.size {
      every i in 0..j { places[i] != places[j] }
    })
    and every j in 0..slots.size {
      every i in 0..slots.size {
        if places[i] < places[j] {
          order.ordinal(tasks, slots[i]) < order.ordinal(tasks, slots[j])
        }
      }
    }
}

// How many of the first `size` values are below a limit.
spec fn count_below(values: [Int], limit: Int, size: Int) -> Int {
  require 0 <= size <= values.size
  claim 0 <= result <= size

  if size == 0 {
    0
  } else {
    count_below(values, limit, size - 1) + Int(values[size - 1] < limit)
  }
}

proof fn count_has_prefix(values: [Int], limit: Int, prefix: Int, size: Int) {
  require 0 <= size <= values.size, 0 <= prefix <= values.size
  require every at in 0..prefix { values[at] < limit }
  claim count_below(values, limit, size) >= min(prefix, size)

  if size > 0 { count_has_prefix(values, limit, prefix, size - 1) }
}

proof fn ordinals_give_places(
  ordinals: [Int],
  places: [Int],
  slots: [u32],
  order: Order,
  tasks: [Task],
) {
  require ordinals.size == slots.size, places.size == slots.size, has_no_repeats(slots)
  require every k in 0..slots.size { ordinals[k] == order.ordinal(tasks, slots[k]) }
  require every k in 0..slots.size { places[k] == count_below(ordinals, ordinals[k], slots.size) }
  claim are_places(places, slots, order, tasks)
}

// If every place is used, no two keys are equal.
proof fn keys_give_places(keys: [Int], places: [Int], slots: [u32], order: Order, tasks: [Task]) {
  require slots.size <= keys.size, places.size == keys.size
  require every k in 0..slots.size { keys[k] == rounded_time(order.time(tasks, slots[k])) }
  require every k in slots.size..keys.size { keys[k] == no_key }
  require every k in 0..keys.size { places[k] == count_below(keys, keys[k], keys.size) }
  require every place in 0..slots.size { places.has(place) }
  claim are_places(places[..slots.size], slots, order, tasks)

  count_has_prefix(keys, no_key, slots.size, keys.size)

  all_places_are_distinct(places[..slots.size])
}

proof fn all_places_are_distinct(places: [Int]) {
  require every place in 0..places.size { places.has(place) }
  claim every i in 0..places.size { 0 <= places[i] < places.size }
  claim every j in 0..places.size {
    every i in 0..j { places[i] != places[j] }
  }

  decreases places.size

  if places.size > 0 {
    if places.find(places.size - 1) is some(last) {
      rest = places.without(last)
      all_places_are_distinct(rest)
    }
  }
}

proof fn distinct_places_are_all(places: [Int], place: Int) {
  require 0 <= place < places.size, every i in 0..places.size { 0 <= places[i] < places.size }
  require every j in 0..places.size {
    every i in 0..j { places[i] != places[j] }
  }

  claim places.has(place)

  if not places.has(place) {
    pigeonhole_in_range(places + [place], each => each, 0, places.size)
  }
}

proof fn counts_without_repeats(slots: [u32]) {
  claim has_no_repeats(slots) == every slot: u32 { slots.count_of(slot) <= 1 }
}

proof fn placing_sorts(slots: [u32], sorted: [u32], places: [Int], order: Order, tasks: [Task]) {
  require sorted.size == slots.size, has_no_repeats(slots), are_places(places, slots, order, tasks)
  require every at in 0..slots.size { sorted[places[at]] == slots[at] }
  claim is_permutation(sorted, slots)
  claim every j in 0..sorted.size {
    every i in 0..j {
      order.ordinal(tasks, sorted[i]) < order.ordinal(tasks, sorted[j])
    }
  }

  prove every j in 0..sorted.size {
    every i in 0..j {
      order.ordinal(tasks, sorted[i]) < order.ordinal(tasks, sorted[j])
    }
  } by {
    distinct_places_are_all(places, i)
    distinct_places_are_all(places, j)
  }

  prove every i in 0..sorted.size { slots.has(sorted[i]) } by { distinct_places_are_all(places, i) }
}

proof fn ones_at_the_top(mask: u16, width: Int) {
  require 15 <= width <= 16, width == 16 or not has_bit(mask, 15)
  require every k in 0..15 {
    if k + 1 < width and has_bit(mask, k) { has_bit(mask, k + 1) }
  }

  claim every k in 0..16 { has_bit(mask, k) == (width - mask.count_ones() <= k < width) } by bits
  claim mask.count_ones() <= width by bits
}
