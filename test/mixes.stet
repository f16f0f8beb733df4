// The kinds of task that the scripts fill their queues with.

import fairqueue { Slice, Weight, max_weight }
import random

// Weights and slices are spread evenly over their ranges.
pub table Mix | weights: (Weight, Weight) | slices: (Slice, Slice) {
  varied      | (15, 88_761)              | (100_000, 10_000_000)
  modest      | (1, 2000)                 | (100_000, 10_000_000)
  equal       | (1024, 1024)              | (3_000_000, 3_000_000)
  light       | (1, 3)                    | (10_000_000, 1_000_000_000)
  hurried     | (1, max_weight)           | (1, 20)
}

pub fn Mix.any_weight(self, edit rng: random.Rng) -> Weight { rng.between(@weights.0, @weights.1) }
pub fn Mix.any_slice(self, edit rng: random.Rng) -> Slice { rng.between(@slices.0, @slices.1) }
