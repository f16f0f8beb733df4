// What the queue stores for each slot. It takes 64 bytes, which is one line of the cache.

import ./naps { Nap }
import ./shares { Share }
import ./units { Nanos, Slice, VirtualTime, Weight, max_weight }

// A variant that held each state's numbers would be too large, so the states share their fields.
pub type Task {
  // A runnable task's start, a sleeper's final earnings, or the next vacant slot.
  time: i128 = -1,
  // The part of the current slice that hasn't been used, and the virtual time that it takes to earn
  // that. A sleeper has the two halves of its final time here.
  pub readonly remaining: Nanos = 0,
  window: u64 = 0,
  pub slice: Slice = 1,
  pub charged: Nanos = 0,
  // Counts the tasks that have been removed from this slot.
  pub readonly generation: Int = 0,
  pub readonly weight: u32 where 1 <= it <= max_weight = 1,
  // The remainder of a runnable task's share, or one of the marks below.
  mark: u32 = vacant,
}

const asleep_in_credit: u32 = max_weight
const asleep_in_debt: u32 = max_weight + 1
const vacant: u32 = max_weight + 2

// Stands for any window that's too long to store.
const long_window = u64.max_value()

pub fn Task.new() -> Task { Task {} }

pub inline fn Task.is_runnable(self) -> Bool { @mark < max_weight }
pub inline fn Task.is_asleep(self) -> Bool { asleep_in_credit <= @mark <= asleep_in_debt }
pub inline fn Task.is_vacant(self) -> Bool { @mark > asleep_in_debt }

pub inline fn Task.share(self) -> Share {
  if not @is_runnable() { panic("the runner and the waiting tasks are runnable") }
  Share { weight: @weight, start: @time, remainder: @mark }
}

// Makes the task runnable. It has no deadline until it has made a request.
pub inline fn Task.set_share(edit self, share: Share) {
  @weight = u32(share.weight)
  @time = share.start
  @mark = u32(share.remainder)
}

// Asks for a turn of this length.
pub inline fn Task.request(edit self, length: Nanos) {
  @remaining = length
  @window = u64.of(@share().window(length)) else long_window
}

// Asks for the rest of the slice, or for a new one if it's used up.
pub inline fn Task.renew_request(edit self) { @request(@remaining + @slice * Int(@remaining == 0)) }

pub inline fn Task.run_for(edit self, length: Nanos) {
  @set_share(@share().after(length))
  @remaining = max(@remaining - length, 0)
  @charged += length
}

// These two describe a task that hasn't run since its last request.
pub inline fn Task.start(self) -> VirtualTime { @time }

pub inline fn Task.deadline(self) -> VirtualTime {
  claim result == @due()

  if @window == long_window { @distant_deadline() } else { @time + @window }
}

// The deadline, for claims. Its arithmetic can't overflow.
pub spec fn Task.due(self) -> Int {
  opaque

  claim result >= @time

  @time + if @window == long_window { ((@remaining << 40) + @mark) / @weight } else { Int(@window) }
}

// The deadline as an Int, given the start as one, if it fits.
pub inline fn Task.deadline_after(self, start: Int) -> Int? {
  claim if result is some(deadline) { deadline - start == @due() - @start() }

  start.checked_add(try Int.of(@window))
}

fn Task.distant_deadline(self) -> VirtualTime { @time + @share().window(@remaining) }

pub inline fn Task.sleep(edit self, nap: Nap) {
  @mark = asleep_in_credit + u32(nap.is_debt)
  @weight = u32(nap.weight)
  @time = nap.final_earnings
  @remaining = Int(nap.final_time >> 64)
  @window = u64.wrap(nap.final_time)
}

// This describes a task that's asleep.
pub inline fn Task.nap(self) -> Nap {
  Nap {
    weight: @weight,
    is_debt: @mark == asleep_in_debt,
    final_earnings: @time,
    final_time: (i128(@remaining) << 64) + @window,
  }
}

pub fn Task.vacate(edit self, next_vacant: u32?) {
  @mark = vacant
  @charged = 0
  @generation += 1
  @time = next_vacant.map(slot => Int(slot)) else -1
}

// This describes a slot that's vacant.
pub fn Task.next_vacant(self) -> u32? { u32.of(@time) }
