// A toy kernel. Two busy jobs share the processor with an audio mixer, which needs one millisecond
// in every eight. It draws who ran in each millisecond.

import fairqueue { Nanos, RunQueue, TaskId }

const millisecond = 1_000_000
const mixer_period = 8 * millisecond

// `timeline` has a character for each millisecond.
type Row { name: Str, task: TaskId, timeline: Text = "" }

fn draw(edit rows: [Row], running: TaskId, length: Nanos) {
  for edit row in rows {
    mark = if row.task == running { "#" } else { "." }
    row.timeline.add(mark.repeat(length / millisecond))
  }
}

fn main() {
  var queue = RunQueue.new()
  compiler = queue.add(weight: 2048, slice: 4 * millisecond)
  backup = queue.add(weight: 1024, slice: 4 * millisecond)
  mixer = queue.add(weight: 2048, slice: millisecond)
  var rows = [
    Row { name: "compiler", task: compiler },
    Row { name: "backup", task: backup },
    Row { name: "mixer", task: mixer },
  ]

  for period in 1..=8 {
    queue.wake(mixer)
    next_interrupt = period * mixer_period
    while queue.elapsed < next_interrupt {
      turn = queue.pick() else panic("the busy jobs never sleep")

      // The task runs until its turn ends or the interrupt comes.
      length = min(turn.length, next_interrupt - queue.elapsed)
      queue.advance(length)
      draw(edit rows, turn.task, length)
      if turn.task == mixer { queue.sleep(mixer) }
    }
  }

  for row in rows {
    Console.print("{row.name.pad_end(9)}{row.timeline} {queue.charged(row.task) / millisecond} ms")
  }
}
