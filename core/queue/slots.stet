// The queue's table of slots. Each holds a task or a group, or is vacant and waits to be reused.

part of fairqueue

// Fills a slot with a task that's asleep and has no lag.
inline fn RunQueue.add_sleeper(edit self, weight: Weight, slice: Slice) -> u32 {
  claim fails == (old @tasks.size >= max_slots and (old self).is_full())
  claim if fails { identical(self, old self) }
  claim @tasks.size == old @tasks.size or (old self).is_full()
  claim @tasks.size >= old @tasks.size, @has_same_accounts(old self), @has_same_runners(old self)
  claim if succeeds {
    @is_task(result) and not (old self).is_taken(result) and @differs_at(old self, result)
  }

  claim if succeeds {
    task = @tasks[result]
    task.is_asleep()
      and task.weight == weight
      and task.slice == slice
      and task.charged == 0
      and task.generation == task_in(old @tasks, result).generation
      and @home(result) is none
      and @owed(result) == 0
  }

  slot = @first_vacant else { @add_slot() }
  @first_vacant = @tasks[slot].next_vacant()
  @vacancies = proof_only(@vacancies[..max(@vacancies.size - 1, 0)])
  @tasks[slot].slice = slice
  @top.admit(edit @tasks, slot, weight, 0)
  slot
}

fn RunQueue.add_slot(edit self) -> u32 {
  proved require @first_vacant is none

  if @tasks.size >= max_slots { fail QueueError.too_many_tasks }

  slot = u32(@tasks.size)
  @tasks.push(Task.new())
  @first_vacant = slot
  @vacancies = proof_only([slot])
  slot
}

// Removes a sleeper or an empty group, and returns the time that it was charged.
inline fn RunQueue.vacate(edit self, slot: u32) -> Nanos {
  proved require task_in(@tasks, slot).is_asleep() and every other: u32 { @home(other) != slot }
  claim @differs_at(old self, slot), @has_same_accounts(old self), @has_same_runners(old self)
  claim @tasks.size == old @tasks.size, not @is_taken(slot), result == (old @tasks)[slot].charged
  claim @tasks[slot].generation > (old @tasks)[slot].generation
  claim @tasks[slot].has_same_terms((old @tasks)[slot])

  charged = @tasks[slot].charged
  if @is_group(slot) { @groups[slot] = none } else { @charged_to_removed += charged }
  if home_in(@homes, slot) is some(group) {
    members_at(edit @groups, group).release(slot)
    @homes[slot] = none
  } else {
    @top.release(slot)
  }

  @tasks[slot].vacate(@first_vacant)
  @first_vacant = slot
  @vacancies = proof_only(@vacancies + [slot])
  @charges = proof_only(@charges.with_item_at(slot, 0))
  charged
}

fn RunQueue.is_taken(self, slot: u32) -> Bool {
  slot < @tasks.size and not @tasks[slot].is_vacant()
}

fn RunQueue.is_group(self, slot: u32) -> Bool { slot < @groups.size and @groups[slot] is not none }

fn RunQueue.is_task(self, slot: u32) -> Bool { @is_taken(slot) and not @is_group(slot) }

fn RunQueue.id_of(self, slot: u32) -> TaskId {
  require slot < @tasks.size

  TaskId { slot, generation: @tasks[slot].generation }
}

fn RunQueue.slot_of(self, id: TaskId) -> u32 {
  if not @has(id) { fail QueueError.unknown_task }
  id.slot
}

fn RunQueue.group_id_of(self, slot: u32) -> GroupId {
  require slot < @tasks.size

  GroupId { slot, generation: @tasks[slot].generation }
}

fn RunQueue.slot_of_group(self, id: GroupId) -> u32 {
  if not @has_group(id) { fail QueueError.unknown_group }
  id.slot
}
