// Sets of up to 64 positions, with a bit for each.

import masks

// Visits the positions from the lowest up.
pub inline fn for_each_bit(set: u64, visit: fn(Int)) {
  var left = set
  while left != 0 {
    invariant every k in 0..64 {
      has_bit(left, k) == (has_bit(set, k) and k >= masks.first_set_bit(left))
    }

    decreases left

    visit(masks.first_set_bit(left))
    left = masks.clear_first_set_bit(left)
  }
}

// Removes the lowest position, and returns it. A loop whose body has a `proved require` uses this,
// since `for_each_bit` would have to meet that itself.
pub inline fn pop_bit(edit set: u64) -> masks.Lane64 {
  require set != 0
  claim has_bit(old set, result), set < old set
  claim every k in 0..64 { has_bit(set, k) == (has_bit(old set, k) and k != result) }

  first = masks.first_set_bit(set)
  set = masks.clear_first_set_bit(set)
  first
}

// These say what the usual operations do to each position, for proofs.
pub inline fn both(a: u64, b: u64) -> u64 {
  claim every k in 0..64 { has_bit(result, k) == (has_bit(a, k) and has_bit(b, k)) }
  claim (result == 0) == every k in 0..64 { not (has_bit(a, k) and has_bit(b, k)) }

  a & b
}

pub inline fn excluding(a: u64, b: u64) -> u64 {
  claim every k in 0..64 { has_bit(result, k) == (has_bit(a, k) and not has_bit(b, k)) }
  claim (result == 0) == every k in 0..64 { not has_bit(a, k) or has_bit(b, k) }

  a & ~b
}

pub inline fn with_bit(set: u64, at: masks.Lane64) -> u64 {
  claim every k in 0..64 { has_bit(result, k) == (has_bit(set, k) or k == at) }

  set | (u64(1) << at)
}

pub inline fn without_bit(set: u64, at: masks.Lane64) -> u64 {
  claim every k in 0..64 { has_bit(result, k) == (has_bit(set, k) and k != at) }

  set & ~(u64(1) << at)
}
