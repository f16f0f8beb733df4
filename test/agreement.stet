// Compares every choice and turn length with the sorted scheduler's, with a hundred thousand lone
// tasks.

import ./mixes { Mix }
import ./pair { Pair, crowd_size }

fn compare_on(mix: Mix, has_handoffs: Bool) {
  var pair = Pair.new(mix, group_count: 0, has_handoffs)
  pair.run_busily(3 * crowd_size)
  pair.run_commands(2 * crowd_size, group: none)
  pair.check_for_head_starts()

  // A long overrun makes nearly every task eligible at once.
  while pair.queue.running() is none { pair.run_turn() }
  pair.advance(crowd_size * mix.slices.1 / 2)
  pair.run_busily(2 * crowd_size)

  // The creditors sleep, which leaves spare turns, and then the rest do, which empties the trees.
  pair.sleep_where(lag => lag > -mix.slices.1 / 2)
  for _ in 0..8 * crowd_size { pair.run_turn() }
  pair.check_for_spare_turns()
  pair.sleep_where(_ => true)
  pair.run_turn()

  pair.advance(mix.slices.0)
  pair.wake_all()
  pair.run_busily(crowd_size)
}

fn main() {
  for mix in [Mix.varied, :equal, :light, :hurried] {
    for has_handoffs in [false, true] { compare_on(mix, has_handoffs) }
  }
}
