// Compares every choice and turn length with the sorted scheduler's, with a hundred thousand tasks
// in one group, in a few hundred and in ten thousand. It's apart from agreement.stet so that each
// takes under a minute.

import ./mixes { Mix }
import ./pair { Pair, crowd_size }

fn compare_on(mix: Mix, group_count: Size, has_handoffs: Bool) {
  var pair = Pair.new(mix, group_count, has_handoffs)
  pair.run_busily(3 * crowd_size / 2)

  // The creditors sleep, which leaves spare turns, and then the rest do, and so do their groups.
  pair.sleep_where(lag => lag >= 0)
  for _ in 0..crowd_size / 4 { pair.run_turn() }
  pair.sleep_where(_ => true)
  pair.run_busily(crowd_size / 2)

  // Lone commands make a backlog if there are many groups, and members do if there's one.
  for group in [none, pair.groups[0]] { pair.run_commands(crowd_size / 4, group) }
  pair.check_for_head_starts()
}

fn main() {
  for group_count in [1, 300, 10_000] {
    for mix in [Mix.varied, :equal, :light, :hurried] {
      compare_on(mix, group_count, has_handoffs: false)
    }

    compare_on(:varied, group_count, has_handoffs: true)
  }
}
