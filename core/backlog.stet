// Keeps short turns prompt while tasks that are owed time catch up.
//
// Tasks that leave in debt take more time than the clock gives out. The others then get to their
// deadlines with whole slices left, and the clock runs on past those deadlines while they're
// served. A new slice that was counted from the clock would wait for all of that backlog, however
// short it was. So it's counted from an earlier point, which is the clock less the *lead*.
//
// That point falls back while the backlog runs, and moves on with the clock while other tasks go
// ahead of it. So those can't starve it, and when they've used up their room, the shortest slices
// are the last to fit.
//
// `serve` adds to the lead, `start_slice` turns it into a head start, and `note_choice` uses it up.
// A task keeps its head start in its Timing, and `Task.deadline` takes it off.

import ./shares { VirtualClock }
import ./tasks { Task }
import ./timings { HeadStart, head_start_bits }
import ./units { Reading, VirtualTime }

// A head start can hold this much, which is over two hours for each unit of weight.
const max_lead: VirtualTime = i128(Int.max_value()) << head_start_bits

pub type Backlog {
  // The deadline of the last task that was chosen in its turn. It's always kept, and there's a
  // backlog only while it's at risk.
  last_deadline: VirtualTime where -(1 << 110) < it < 1 << 110 = 0,
  // Whether the latest choice was of a task in its turn.
  is_in_turn: Bool = false,
  // How far before the clock a new slice may be counted from.
  lead: VirtualTime where 0 <= it <= max_lead = 0,
}

pub fn Backlog.new() -> Backlog { Backlog {} }

inline fn Backlog.exists(self, clock: VirtualClock) -> Bool {
  @last_deadline <= clock.risk_horizon()
}

// Gives a task a new slice. It has a head start only if that puts it ahead of the backlog.
pub inline fn Backlog.start_slice(self, edit task: Task, reading: Reading) {
  proved require task.is_runnable() and task.share().remainder < task.weight
  proved require -(1 << 106) < task.start() < 1 << 106
  claim task.has_same_account(old task), task.remaining == task.slice
  claim task.due() == task.virtual_deadline()

  task.request(task.slice, 0)
  if @lead == 0 { return }

  // A task that's owed time starts before the clock, so it has that much of the lead already.
  credit = (reading - task.start()).clamp(0, @lead)
  head_start = HeadStart((@lead - credit) >> head_start_bits)
  if task.deadline() - (i128(head_start) << head_start_bits) < @last_deadline {
    task.request(task.slice, head_start)
  }
}

// A task that's chosen is out of turn if it has a head start, or goes ahead of a backlog. Otherwise
// the lead is used up by as much as its deadline is later than the last.
pub inline fn Backlog.note_choice(edit self, task: Task, clock: VirtualClock) {
  proved require task.is_runnable() and -(1 << 106) < task.start() and task.due() < 1 << 110

  @is_in_turn = false
  if task.head_start() > 0 { return }

  deadline = task.deadline()
  if @lead > 0 {
    if deadline < @last_deadline and @exists(clock) { return }
    @lead -= (deadline - @last_deadline).clamp(0, @lead)
  }

  @last_deadline = deadline
  @is_in_turn = true
}

// Whether the time that passes now adds to the lead. That takes a surplus, so tasks that always
// stay runnable never make one, even by an overrun.
pub inline fn Backlog.is_being_served(self, clock: VirtualClock) -> Bool {
  clock.has_surplus() and @is_in_turn and @exists(clock)
}

// The backlog has run for this step of the clock. The lead is measured from the clock, so one step
// only keeps the point that slices are counted from where it was. The second moves it back, which
// gives other tasks as much room as the backlog has just had.
pub inline fn Backlog.serve(edit self, step: Reading) { @lead = min(@lead + 2 * step, max_lead) }
