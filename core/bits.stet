// Sets of up to 64 positions, with a bit for each.

import masks

// Visits the positions from the lowest up.
pub inline fn for_each_bit(set: u64, visit: fn(Int)) {
  var left = set
  while left != 0 {
    invariant every k in 0..64 {
      has_bit(left, k) == (has_bit(set, k) and k >= masks.first_set_bit(left))
    }

    decreases left

    visit(masks.first_set_bit(left))
    left = masks.clear_first_set_bit(left)
  }
}
