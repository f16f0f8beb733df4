// Shows how a group confines a job to its share. A script of weight 15 runs one 2 ms command after
// another, beside a busy task of weight 1024, so its share is 1.4%.

import fairqueue { RunQueue }

const millisecond = 1_000_000
const command_length = 2 * millisecond
const script_weight = 15

// Returns the percentage of the processor that the script takes in ten seconds.
fn run_script(is_grouped: Bool) -> F64 {
  var queue = RunQueue.new()
  busy = queue.add()
  group = if is_grouped { queue.add_group(script_weight) } else { none }
  var command = queue.add(script_weight, group: group)

  while queue.elapsed < 10_000 * millisecond {
    turn = queue.pick() else panic("the busy task never sleeps")
    left = command_length - queue.charged(command)
    queue.advance(if turn.task == command { min(turn.length, left) } else { turn.length })

    // A lone command takes its debt with it. A group's debt stays, for the next command to pay.
    if queue.charged(command) == command_length {
      _ = queue.remove(command)
      command = queue.add(script_weight, group: group)
    }
  }

  100.0 * F64(queue.elapsed - queue.charged(busy)) / F64(queue.elapsed)
}

fn main() {
  Console.print("as lone tasks: {run_script(is_grouped: false).to_fixed(1)}%")
  Console.print("in a group:    {run_script(is_grouped: true).to_fixed(1)}%")
}
