// Sets of up to 64 positions, with a bit for each.

import masks

pub spec fn is_subset(part: u64, set: u64) -> Bool {
  every k in 0..64 { not has_bit(part, k) or has_bit(set, k) }
}

// Removes the lowest position, and returns it.
pub inline fn pop_bit(edit set: u64) -> masks.Lane64 {
  require set != 0
  claim has_bit(old set, result), set < old set
  claim every k in 0..64 { has_bit(set, k) == (has_bit(old set, k) and k != result) }

  first = masks.first_set_bit(set)
  set = masks.clear_first_set_bit(set)
  first
}

// These say what the usual operations do to each position, for proofs.
pub inline fn both(a: u64, b: u64) -> u64 {
  claim every k in 0..64 { has_bit(result, k) == (has_bit(a, k) and has_bit(b, k)) }
  claim (result == 0) == every k in 0..64 { not (has_bit(a, k) and has_bit(b, k)) }

  a & b
}

pub inline fn excluding(a: u64, b: u64) -> u64 {
  claim every k in 0..64 { has_bit(result, k) == (has_bit(a, k) and not has_bit(b, k)) }
  claim (result == 0) == every k in 0..64 { not has_bit(a, k) or has_bit(b, k) }

  a & ~b
}

pub inline fn with_bit(set: u64, at: masks.Lane64) -> u64 {
  claim result.count_ones() <= set.count_ones() + 1
  claim every k in 0..64 { has_bit(result, k) == (has_bit(set, k) or k == at) }

  set | (u64(1) << at)
}

pub inline fn without_bit(set: u64, at: masks.Lane64) -> u64 {
  claim every k in 0..64 { has_bit(result, k) == (has_bit(set, k) and k != at) }

  set & ~(u64(1) << at)
}
