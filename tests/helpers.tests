// Helpers that several files of tests share.

import fairqueue { RunQueue, Turn }
import random

pub const us = 1000
pub const ms = 1_000_000
pub const second = 1000 * ms

// Returns a number from 1 to 2^bits, of which each size is about as likely.
pub fn spread(edit rng: random.Rng, bits: Int) -> Int { 1 + rng.below(1 << rng.below(bits + 1)) }

// Runs the next turn in full.
pub fn run_turn(edit queue: RunQueue) -> Turn {
  turn = queue.pick() else panic("the test has a runnable task")
  queue.advance(turn.length)
  turn
}
