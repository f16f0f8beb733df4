// Sets of up to 64 positions, with a bit for each.

import masks

// Visits the positions from the lowest up.
pub inline fn for_each_bit(set: u64, visit: fn(masks.Lane64)) {
  var left = set
  while left != 0 {
    visit(masks.first_set_bit(left))
    left = masks.clear_first_set_bit(left)
  }
}
