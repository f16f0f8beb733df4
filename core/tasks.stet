// What the queue stores for each slot. It takes 64 bytes, which is one line of the cache.

import ./naps { Instant, Nap }
import ./shares { Share }
import ./timings { HeadStart, PackedTiming, Timing, head_start_bits }
import ./units { Nanos, Slice, VirtualTime, Weight, far_future, max_weight, to_fine }

// A variant that held each state's numbers would be too large, so the states share their fields.
pub type Task {
  // A runnable task's start, a sleeper's final earnings, or the next vacant slot.
  time: i128 = -1,
  // The part of the current slice that hasn't been used, and how to find the deadline for that.
  pub readonly remaining: Nanos = 0,
  timing: PackedTiming = Timing.window(0).pack(),
  pub slice: Slice = 1,
  pub charged: Nanos = 0,
  // Counts the tasks that have been removed from this slot.
  pub readonly generation: Int = 0,
  pub readonly weight: u32 where 1 <= it <= max_weight = 1,
  // The remainder of a runnable task's share, or one of the marks below.
  mark: u32 = vacant,
}

const asleep_in_credit: u32 = max_weight
const asleep_in_debt: u32 = max_weight + 1
const vacant: u32 = max_weight + 2

pub fn Task.new() -> Task { Task {} }

pub inline fn Task.is_runnable(self) -> Bool { @mark < max_weight }
pub inline fn Task.is_asleep(self) -> Bool { asleep_in_credit <= @mark <= asleep_in_debt }
pub inline fn Task.is_vacant(self) -> Bool { @mark > asleep_in_debt }

pub inline fn Task.share(self) -> Share {
  require @is_runnable()

  Share { weight: @weight, start: @time, remainder: @mark }
}

// Makes the task runnable. It has no deadline until it has made a request.
pub inline fn Task.set_share(edit self, share: Share) {
  @weight = u32(share.weight)
  @time = share.start
  @mark = u32(share.remainder)
}

pub inline fn Task.head_start(self) -> HeadStart {
  if @timing.unpack() is :head_start(head_start) { head_start } else { 0 }
}

// Asks for a turn of this length.
pub inline fn Task.request(edit self, length: Nanos, head_start: HeadStart) {
  proved require @is_runnable()
  claim @due() == @virtual_deadline(), @is_runnable(), @head_start() == head_start
  claim self == Task { ..old self, remaining: length, timing: @timing }

  @remaining = length
  timing: Timing = if head_start > 0 {
    :head_start(head_start)
  } else if Int.of(@share().window(length)) is some(window) {
    :window(window)
  } else {
    :too_long
  }

  @timing = timing.pack()
}

// Asks for the rest of the slice, which keeps its head start.
pub inline fn Task.renew_request(edit self) {
  proved require @is_runnable()

  @request(@remaining, @head_start())
}

pub inline fn Task.run_for(edit self, length: Nanos) {
  proved require @is_runnable() and @start() < 1 << 110 and @charged + length <= Int.max_value()
  claim every now: Instant { @owed_at(now) == (old self).owed_at(now) - to_fine(length) }
  claim @mark < @weight
  claim self == Task {
    ..old self,
    time: @time,
    mark: @mark,
    remaining: max(old @remaining - length, 0),
    charged: old @charged + length,
  }

  @set_share(@share().after(length))
  @remaining = max(@remaining - length, 0)
  @charged += length
}

// These two describe a task that hasn't run since its last request.
pub inline fn Task.start(self) -> VirtualTime { @time }

pub inline fn Task.deadline(self) -> VirtualTime {
  proved require @is_runnable() and -(1 << 110) < @start() and @due() < far_future
  claim result == @due()

  if @timing.unpack() is :window(window) { @time + window } else { @work_out_deadline() }
}

// The deadline, for claims. Its arithmetic can't overflow.
pub spec fn Task.due(self) -> Int {
  opaque

  claim result >= @time - (@head_start() << head_start_bits)

  if @timing.unpack() is :window(window) { return @time + window }
  @time + (to_fine(@remaining) + @mark) / @weight - (@head_start() << head_start_bits)
}

// What `due` has to be: the virtual time by which the task will have earned the rest of its slice,
// less its head start.
pub spec fn Task.virtual_deadline(self) -> Int {
  opaque

  @time + (to_fine(@remaining) + @mark) / @weight - (@head_start() << head_start_bits)
}

// The deadline as an Int, given the start as one, if it fits and is quick to find.
pub inline fn Task.deadline_after(self, start: Int) -> Int? {
  claim if result is some(deadline) { deadline - start == @due() - @start() }

  if @timing.unpack() is :window(window) { start.checked_add(window) } else { none }
}

fn Task.work_out_deadline(self) -> VirtualTime {
  proved require @is_runnable() and -(1 << 110) < @start() and @due() < far_future
  proved require @timing.unpack() is not :window(_)

  @time + (@share().window(@remaining) - (i128(@head_start()) << head_start_bits))
}

pub inline fn Task.sleep(edit self, nap: Nap) {
  @mark = asleep_in_credit + u32(nap.is_debt)
  @weight = u32(nap.weight)
  @time = nap.final_earnings
}

// This describes a task that's asleep.
pub inline fn Task.nap(self) -> Nap {
  Nap { weight: @weight, is_debt: @mark == asleep_in_debt, final_earnings: @time }
}

pub fn Task.vacate(edit self, next_vacant: u32?) {
  @mark = vacant
  @charged = 0
  @generation += 1
  @time = next_vacant.map(slot => Int(slot)) else -1
}

// This describes a slot that's vacant.
pub fn Task.next_vacant(self) -> u32? { u32.of(@time) }

// The task's lag, for claims. Its arithmetic can't overflow.
pub spec fn Task.owed_at(self, now: Instant) -> Int {
  opaque

  if @is_runnable() {
    return (now.reading - @time) * @weight + (@weight - 1 - Int(@mark))
  }

  if @is_asleep() { @nap().owed_at(now.naps) } else { 0 }
}

// Only the request differs.
pub spec fn Task.has_same_account(self, other: Task) -> Bool {
  self == Task { ..other, remaining: @remaining, timing: @timing }
}

pub spec fn Task.has_same_terms(self, other: Task) -> Bool {
  @weight == other.weight and @slice == other.slice
}

// It's the same task, which is still runnable and has been charged for this much more.
pub spec fn Task.has_run(self, before: Task, length: Int) -> Bool {
  @is_runnable()
    and @has_same_terms(before)
    and @generation == before.generation
    and @charged == before.charged + length
}

// A task can't owe more time than it has run for, be owed twice the time that has passed, or have
// more than a slice left.
pub spec fn Task.is_sound_at(self, now: Instant) -> Bool {
  @owed_at(now) >= -to_fine(@charged)
    and @owed_at(now) <= 2 * to_fine(now.elapsed)
    and (not @is_asleep() or @time >= 0)
    and (not @is_runnable() or (@mark < @weight and @remaining <= @slice))
}

pub proof fn Task.start_tells_debt(self, now: Instant) {
  require @is_sound_at(now), @is_runnable()
  claim (@start() <= now.reading) == (@owed_at(now) >= 0)
  claim -(1 << 105) < @start() < 1 << 105, @virtual_deadline() < 1 << 106
}

pub proof fn Task.lag_follows_the_clocks(self, now: Instant, later: Instant) {
  require now.is_no_later_than(later)
  claim @owed_at(later) >= min(@owed_at(now), 0)
  claim @is_runnable()
    or (@owed_at(later) - @owed_at(now)).abs() <= to_fine(later.elapsed - now.elapsed)
  claim if @is_runnable() {
    @owed_at(later) == @owed_at(now) + (later.reading - now.reading) * @weight
  }
}
