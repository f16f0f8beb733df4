// Shows how a handoff speeds up a request. A client asks a server for 1 ms of work and blocks,
// while eight other tasks are busy.

import fairqueue { Nanos, RunQueue }

const millisecond = 1_000_000
const request_length = millisecond

// Returns how long the client waits for its reply.
fn time_request(has_handoff: Bool) -> Nanos {
  var queue = RunQueue.new()
  client = queue.add()
  for _ in 0..8 { _ = queue.add() }
  server = queue.add()
  queue.sleep(server)

  // The client runs for a while, and then sends its request.
  _ = queue.pick()
  queue.advance(millisecond)
  sent_at = queue.elapsed
  queue.sleep(client)
  queue.wake(server)

  // The kernel switches to whoever comes back, even from a handoff.
  var next = if has_handoff { queue.hand_off(server) } else { queue.pick() }
  while next is some(turn) and queue.charged(server) < request_length {
    left = request_length - queue.charged(server)
    queue.advance(if turn.task == server { min(turn.length, left) } else { turn.length })
    next = queue.pick()
  }

  queue.elapsed - sent_at
}

fn main() {
  Console.print("with pick:     {time_request(has_handoff: false) / millisecond} ms")
  Console.print("with hand_off: {time_request(has_handoff: true) / millisecond} ms")
}
