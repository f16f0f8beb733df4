// What the queue stores for each slot. It takes 64 bytes, which is one line of the cache.

import ./naps { Nap }
import ./shares { Share }
import ./units { Nanos, Slice, VirtualTime, Weight, floor_nanos, max_weight }

pub type State = waiting | running | asleep_in_debt | asleep_in_credit | vacant

// A variant that held each state's numbers would be too large, so they share `first` and `second`.
// A waiting task has its start and its deadline there, a sleeper has its nap, and a vacant slot has
// the next vacant one. The queue itself holds the running task's numbers.
pub type Task {
  first: i128 = 0,
  second: i128 = 0,
  pub slice: Slice = 1,
  pub charged: Nanos = 0,
  // Counts the tasks that have been removed from this slot.
  pub readonly generation: Int = 0,
  pub readonly weight: u32 where 1 <= it <= max_weight = 1,
  // A waiting task's lag at its start, which was rounded up. It's less than the weight.
  excess_low: u16 = 0,
  excess_high: u8 = 0,
  pub readonly state: State = :vacant,
}

pub fn Task.new() -> Task { Task { first: -1 } }

pub inline fn Task.is_asleep(self) -> Bool { @state is :asleep_in_debt | :asleep_in_credit }

// Makes the task wait for a turn of this length.
pub inline fn Task.wait(edit self, share: Share, length: Nanos) {
  (start, excess) = share.start_and_excess()
  @state = :waiting
  @weight = u32(share.weight)
  @first = start
  @second = share.deadline(length)
  @excess_low = u16.wrap(excess)
  @excess_high = u8(excess >> 16)
}

// These four describe a task that's waiting.
pub inline fn Task.start(self) -> VirtualTime { @first }
pub inline fn Task.deadline(self) -> VirtualTime { @second }

pub inline fn Task.share(self) -> Share {
  Share { weight: @weight, origin: @start(), spent: -@excess() }
}

// The length that it's waiting for. Rounding the deadline up added less than a nanosecond.
pub inline fn Task.remaining(self) -> Nanos {
  floor_nanos((@deadline() - @start()) * @weight + @excess())
}

inline fn Task.excess(self) -> Int { (Int(@excess_high) << 16) + @excess_low }

pub inline fn Task.run(edit self) { @state = :running }

pub inline fn Task.sleep(edit self, nap: Nap) {
  @state = if nap.is_debt { :asleep_in_debt } else { :asleep_in_credit }
  @weight = u32(nap.weight)
  @first = nap.final_earnings
  @second = nap.final_time
}

// This describes a task that's asleep.
pub inline fn Task.nap(self) -> Nap {
  Nap {
    weight: @weight,
    is_debt: @state is :asleep_in_debt,
    final_earnings: @first,
    final_time: @second,
  }
}

pub fn Task.vacate(edit self, next_vacant: u32?) {
  @state = :vacant
  @charged = 0
  @generation += 1
  @first = next_vacant.map(slot => Int(slot)) else -1
}

// This describes a slot that's vacant.
pub fn Task.next_vacant(self) -> u32? { u32.of(@first) }
