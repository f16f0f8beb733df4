// How the front, the trees and the limits between them have to agree.

part of waiting

pub spec fn Waiting.is_sound(self, tasks: [Task]) -> Bool {
  opaque

  @has_sound_parts(tasks) and @is_above_crowd_floor(tasks) and @is_above_limits(tasks)
}

// No task is in two places, and those in the tree by deadline are eligible.
spec fn Waiting.has_sound_parts(self, tasks: [Task]) -> Bool {
  @front.is_sound(tasks)
    and @forest.is_sound()
    and are_current(@forest.entries(), tasks)
    and (every slot: u32 {
      if @holds(slot) {
        can_wait(tasks, slot) and @front.holds(slot) != @forest.entries().has(slot)
      }
    })
    and every slot: u32 {
      if @forest.holds(:by_deadline, slot) { task_in(tasks, slot).start() <= @reading() }
    }
}

spec fn Waiting.is_above_crowd_floor(self, tasks: [Task]) -> Bool {
  floor = @crowd_floor else return true
  every slot: u32 {
    if @forest.holds(:by_start, slot) { floor.ordinal() <= deadline_ordinal(tasks, slot) }
  }
}

spec fn Waiting.is_above_limits(self, tasks: [Task]) -> Bool {
  (every slot: u32 {
    if @forest.holds(:by_start, slot) {
      @start_limit <= @front.offset_of(task_in(tasks, slot).start())
    }
  })
    and every slot: u32 {
      if @forest.holds(:by_deadline, slot) {
        @urgency_limit >> slot_bits <= @front.high_bits(task_in(tasks, slot).due())
      }
    }
}

spec fn Waiting.is_winner(self, tasks: [Task], winner: Winner) -> Bool {
  @front.is_taken(winner.lane)
    and winner.overtaken_at > @front.now
    and @is_first(tasks, @front.slot_in(winner.lane), @reading())
}

// The front has a better choice than any in the tree by deadline.
spec fn Waiting.front_leads(self, tasks: [Task]) -> Bool {
  floor = @forest.floor(:by_deadline)
  floor == last_rank or any slot: u32 {
    @front.holds(slot)
      and task_in(tasks, slot).start() <= @reading()
      and floor.is_after_deadline(tasks, slot)
  }
}

// Some tasks may have gone from the front to the trees, and the rest are in the same lanes.
spec fn Waiting.has_only_evicted(self, before: Waiting) -> Bool {
  @has_same_tasks(before) and every lane in 0..64 {
    if @front.is_taken(lane) {
      before.front.is_taken(lane) and @front.slot_in(lane) == before.front.slot_in(lane)
    }
  }
}

// Only the tasks that are waiting have to stay as they are.
pub proof fn Waiting.stays_sound(self, tasks: [Task], later: [Task]) {
  require @is_sound(tasks),
    every slot: u32 {
      if @holds(slot) { identical(later.get(slot), tasks.get(slot)) }
    }

  claim @is_sound(later)

  @front.stays_sound(tasks, later)
}
