// What the front's lanes mean, and why a scan of them finds the first eligible deadline.

part of front

pub spec fn Front.offset_of(self, time: Int) -> Int {
  max(min(time - @base, beyond), Int.min_value())
}

// The part of an urgency that's above its slot.
pub spec fn Front.high_bits(self, deadline: Int) -> Int {
  max(min((deadline - @origin) >> dropped_bits, (1 << 47) - 1), -(1 << 47))
}

spec fn Front.are_keys(self, keys: Keys, task: Task, slot: u32) -> Bool {
  keys.start == @offset_of(task.start())
    and keys.urgency == (@high_bits(task.due()) << slot_bits) + slot % (1 << slot_bits)
    and keys.leftover == (low_bits(task.due()) << 32) + slot
}

spec fn low_bits(time: Int) -> Int { time - ((time >> dropped_bits) << dropped_bits) }

pub spec fn Front.is_taken(self, lane: Int) -> Bool { has_bit(@taken, lane) }

pub spec fn Front.slot_in(self, lane: Int) -> u32 { @slots.get(lane) else 0 }

pub spec fn Front.holds(self, slot: u32) -> Bool {
  opaque

  any lane in 0..lanes { @is_taken(lane) and @slots[lane] == slot }
}

pub spec fn Front.reading(self) -> Int { @base + @now }

spec fn Front.describes(self, tasks: [Task], lane: Int) -> Bool {
  require 0 <= lane < lanes

  slot = @slots[lane]
  keys = Keys { start: @starts[lane], urgency: @urgencies[lane], leftover: @leftovers[lane] }
  can_wait(tasks, slot)
    and @are_keys(keys, tasks[slot], slot)
    and @fingerprints[lane] == fingerprint_for(keys.urgency)
}

spec fn fingerprint_for(urgency: Int) -> u16 {
  opaque

  fingerprint_of(urgency)
}

spec fn Front.is_aligned(self) -> Bool {
  low_bits(@base) == 0 and low_bits(@origin) == 0 and @base_urgency << extra_bits == @base - @origin
}

// Each taken lane has a task of its own, with that task's keys, and no other lane can be eligible.
pub spec fn Front.is_sound(self, tasks: [Task]) -> Bool {
  opaque

  @is_aligned()
    and (every lane in 0..lanes {
      if @is_taken(lane) { @describes(tasks, lane) } else { @starts[lane] == beyond }
    })
    and every a in 0..lanes {
      every b in 0..lanes {
        if @is_taken(a) and @is_taken(b) and @slots[a] == @slots[b] { a == b }
      }
    }
}

// Times are counted from the same points, and the clock hasn't moved.
pub spec fn Front.has_same_times(self, before: Front) -> Bool {
  @base == before.base and @origin == before.origin and @now == before.now
}

pub spec fn Front.has_same_base(self, before: Front) -> Bool {
  @base == before.base and @origin == before.origin
}

pub spec fn Front.has_gained(self, before: Front, slot: u32) -> Bool {
  @has_same_times(before)
    and every other: u32 { @holds(other) == (before.holds(other) or other == slot) }
}

pub spec fn Front.has_lost(self, before: Front, slot: u32) -> Bool {
  before.holds(slot)
    and @has_same_times(before)
    and every other: u32 { @holds(other) == (before.holds(other) and other != slot) }
}

pub spec fn Front.is_scan(self, scan: Scan) -> Bool {
  opaque

  scan.overtaken_at > @now
    and (every lane in 0..lanes {
      if @starts[lane] <= @now { scan.urgency <= @urgencies[lane] }
    })
    and (scan.urgency == beyond
      or any lane in 0..lanes { @starts[lane] <= @now and scan.urgency == @urgencies[lane] })
    and every lane in 0..lanes {
      has_bit(scan.close, lane)
        == (@is_taken(lane) and @fingerprints[lane] == fingerprint_for(scan.urgency))
    }
}

// The lane has the first deadline among the front's eligible tasks.
pub spec fn Front.is_winner(self, tasks: [Task], lane: Int) -> Bool {
  @is_taken(lane) and task_in(tasks, @slot_in(lane)).start() <= @reading() and every slot: u32 {
    if @holds(slot) and task_in(tasks, slot).start() <= @reading() {
      deadline_ordinal(tasks, @slot_in(lane)) <= deadline_ordinal(tasks, slot)
    }
  }
}

pub proof fn Front.stays_sound(self, tasks: [Task], later: [Task]) {
  require @is_sound(tasks),
    every slot: u32 {
      if @holds(slot) { identical(later.get(slot), tasks.get(slot)) }
    }

  claim @is_sound(later)
}

proof fn Front.lane_is_sound(self, tasks: [Task], lane: Int) {
  require @is_sound(tasks), 0 <= lane < lanes
  claim @is_aligned(), if @is_taken(lane) { @describes(tasks, lane) and @holds(@slots[lane]) }
  claim (@starts[lane] <= @now)
    == (@is_taken(lane) and task_in(tasks, @slots[lane]).start() <= @reading())
}

spec fn Front.level(self, lane: Int) -> Int { (@urgencies.get(lane) else 0) >> slot_bits }

// The prover can do without this, but it says why comparing lanes compares their deadlines.
proof fn Front.keys_give_the_order(self, tasks: [Task], a: Int, b: Int) {
  spec is_before = deadline_ordinal(tasks, @slots[a]) <= deadline_ordinal(tasks, @slots[b])

  require @is_sound(tasks), 0 <= a < lanes, 0 <= b < lanes, @is_taken(a), @is_taken(b)

  claim if @level(a) < @level(b) { is_before }
  claim if @level(a) == @level(b) and -(1 << 47) < @level(a) < (1 << 47) - 1 {
    if @leftovers[a] <= @leftovers[b] { is_before }
  }

  claim if @level(a) == @level(b) and @leftovers[a] >> slot_bits == @leftovers[b] >> slot_bits {
    @urgencies[a] - @urgencies[b] == @leftovers[a] - @leftovers[b]
  }

  claim if @leftovers[a] == @leftovers[b] { a == b }
}

proof fn Front.scan_covers(self, tasks: [Task], scan: Scan, lane: Int) {
  require @is_sound(tasks), @is_scan(scan), 0 <= lane < lanes
  claim if @starts[lane] <= @now { @is_taken(lane) and scan.urgency <= @urgencies[lane] }
  claim if @is_taken(lane) and @level(lane) == scan.urgency >> slot_bits {
    has_bit(scan.close, lane)
  }
}

// The lane that a scan's urgency came from.
spec fn Front.source_of(self, scan: Scan) -> Int {
  opaque

  claim 0 <= result < lanes
  claim if @is_scan(scan) and scan.urgency != beyond {
    @starts[result] <= @now and scan.urgency == @urgencies[result]
  }

  for lane in 0..lanes {
    if @starts[lane] <= @now and scan.urgency == @urgencies[lane] { return lane }
  }

  0
}

proof fn Front.least_keys_win(self, tasks: [Task], winner: Int) {
  require @is_sound(tasks), 0 <= winner < lanes, @starts[winner] <= @now
  require every lane in 0..lanes {
    if @starts[lane] <= @now and lane != winner and @level(lane) <= @level(winner) {
      @level(lane) == @level(winner)
        and -(1 << 47) < @level(lane) < (1 << 47) - 1
        and @leftovers[winner] <= @leftovers[lane]
    }
  }

  claim @is_winner(tasks, winner)

  prove every lane in 0..lanes {
    if @is_taken(lane) and task_in(tasks, @slots[lane]).start() <= @reading() {
      deadline_ordinal(tasks, @slots[winner]) <= deadline_ordinal(tasks, @slots[lane])
    }
  } by {
    @keys_give_the_order(tasks, winner, lane)
  }
}

pub proof fn Front.clear_winner_wins(self, tasks: [Task], scan: Scan, winner: Int) {
  require @is_sound(tasks), @is_scan(scan), scan.urgency != beyond
  require every lane in 0..lanes { has_bit(scan.close, lane) == (lane == winner) }
  claim scan.overtaken_at > @now
  claim @is_winner(tasks, winner),
    scan.urgency >> slot_bits == @high_bits(task_in(tasks, @slot_in(winner)).due())

  // The least urgency is close to itself, and only one lane is close.
  prove winner == @source_of(scan)

  @least_keys_win(tasks, winner)
}

proof fn Front.equal_leftovers_settle(self, tasks: [Task], scan: Scan, found: Int) {
  require @is_sound(tasks), @is_scan(scan), -(1 << 47) < scan.urgency >> slot_bits < (1 << 47) - 1
  require 0 <= found < lanes, @is_taken(found), @urgencies[found] == scan.urgency
  require every lane in 0..lanes {
    if has_bit(scan.close, lane) {
      @leftovers[lane] >> slot_bits == @leftovers[found] >> slot_bits
    }
  }

  claim @is_winner(tasks, found)

  prove every lane in 0..lanes {
    if @starts[lane] <= @now and @level(lane) <= @level(found) {
      @level(lane) == @level(found) and @leftovers[found] <= @leftovers[lane]
    }
  } by {
    @scan_covers(tasks, scan, lane)
  }

  @least_keys_win(tasks, found)
}
