import ./shares { Share }

// With the greatest weight, a task earns a nanosecond in each unit.
const unit: VirtualTime = 1 << head_start_bits
const now: Reading = 1000 * unit

fn Backlog.task_from(self, start: Int, slice: units.Slice) -> Task {
  var task = Task.new()
  task.slice = slice
  task.set_share(Share { weight: units.max_weight, start: now + start * unit, remainder: 0 })
  @start_slice(edit task, now)
  task
}

test "a new slice has the lead, less its task's credit, if that puts it ahead of the backlog" {
  backlog = Backlog { last_deadline: now - 50 * unit, lead: 100 * unit }
  (start, slice, head_start) =
    each((0, 49, 100), (0, 50, 0), (10, 39, 100), (10, 40, 0), (-30, 49, 70), (-200, 1, 0))
  task = backlog.task_from(start, slice)
  expect task.head_start() == head_start
  expect task.deadline() == now + (start + slice - head_start) * unit
}

test "the lead is used up as later deadlines are chosen" {
  var backlog = Backlog { last_deadline: now + 10 * unit, lead: 100 * unit }
  for (slice, lead) in [(40, 70), (20, 70), (500, 0)] {
    backlog.note_choice(Backlog.new().task_from(0, slice), VirtualClock.new())
    expect backlog
      == Backlog { last_deadline: now + slice * unit, is_in_turn: true, lead: lead * unit }
  }
}

test "a task that goes ahead of the backlog leaves it as it was, with a head start or without" {
  before = Backlog { last_deadline: -10 * unit, is_in_turn: true, lead: 2000 * unit }
  var backlog = copy before
  task = each(before.task_from(0, 1), Backlog.new().task_from(-2000, 1))
  backlog.note_choice(task, VirtualClock.new())
  expect backlog == Backlog { ..before, is_in_turn: false }
}

test "the longest lead fits in a head start" {
  var backlog = Backlog { last_deadline: now }
  backlog.serve(1 << 102)
  expect backlog.task_from(0, 1).head_start() == Int.max_value()
}
