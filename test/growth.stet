// Checks that no call's time grows with the number of tasks, by timing the same calls on a small
// queue and a large one. A call that visited every task would be hundreds of times slower on the
// large one, where taller trees and cache misses explain about ten times. The tasks are lone, or
// all in one group, or in groups of ten.
//
// Each time is the best of several tries, so a busy machine can only make this take longer.

import fairqueue { GroupId, Nanos, RunQueue, Slice, TaskId, Weight, default_slice, max_weight }
import random
import ./mixes { Mix }

const small_size = 200
const large_size = 100_000
const most_growth = 50

const rounds = 2000
const most_tries = 20

type Layout = lone | one_group | groups_of_ten

type Work =
  | turn
  // Every runnable task is in debt.
  | spare_turn
  // The runner overruns its turn so far that all of the other tasks become eligible at once.
  | overrun
  | idle
  | nap
  | reweigh
  // The shortest slice comes and goes, so `pick` has to find the next shortest.
  | reslice
  | turnover
  // A heavy task comes, runs and leaves in debt, which makes a backlog and head starts.
  | command
  | query
  // A task goes out to be lone, and back.
  | move
  // A group comes and goes, with a member.
  | regroup
  // Any task is named, so some handoffs are to debtors, and give an ordinary choice.
  | handoff
  // Every runnable task is in debt, which the handoff has to find out.
  | spare_handoff

type Load {
  mix: Mix,
  queue: RunQueue = RunQueue.new(),
  tasks: List<TaskId> = [],
  rng: random.Rng = random.new(1),
}

fn Load.new(mix: Mix, layout: Layout, size: Size, is_in_debt: Bool) -> Load {
  var load = Load { mix }, group: GroupId? = none
  for at in 0..size {
    if (layout is :one_group and at == 0) or (layout is :groups_of_ten and at % 10 == 0) {
      weight = mix.any_weight(edit load.rng)
      group = load.queue.add_group(weight)
    }

    task = load.add_task(group)
    load.tasks.push(task)
  }

  if is_in_debt {
    load.run_into_debt()
  } else {
    for _ in 0..size { load.run_turn() }
  }

  load
}

fn Load.add_task(edit self, group: GroupId?) -> TaskId {
  weight = @mix.any_weight(edit @rng)
  slice = @mix.any_slice(edit @rng)
  @queue.add(weight, slice, group)
}

fn Load.run_turn(edit self, overrun: Nanos = 0) {
  turn = @queue.pick() else panic("the load has runnable tasks")
  @queue.advance(turn.length + overrun)
}

// Each task overruns a turn and sleeps. The creditors outweigh them so far that the debts don't
// fade, and then leave. Members do that as lone tasks, and take their debts back to their groups.
fn Load.run_into_debt(edit self) {
  var homes = List<GroupId?>()
  for task in @tasks {
    homes.push(@queue.group_of(task))
    @queue.move(task, none)
  }

  creditors = List.filled_by(4 * @tasks.size, _ => @queue.add(max_weight, Int.max_value()))
  for _ in 0..@tasks.size {
    task = @queue.pick()?.task else panic("the creditors are runnable")
    @queue.advance(1000 * @mix.slices.1)
    @queue.sleep(task)
  }

  for creditor in creditors { _ = @queue.remove(creditor) }
  for at, task in @tasks {
    @queue.move(task, homes[at])
    @queue.wake(task)
  }
}

fn Load.run_round(edit self, work: Work) {
  at = @rng.below(@tasks.size)
  task = @tasks[at]
  match work {
    :turn => @run_turn()
    :spare_turn => {
      turn = @queue.pick() else panic("the debtors are runnable")
      if @queue.lag(turn.task) >= 0 { panic("every task is in debt") }
      @queue.advance(1)
    }
    :overrun => @run_turn(overrun: @tasks.size * @mix.slices.1)
    :idle => {
      if @queue.running() is some(runner) { @queue.sleep(runner) }
      @queue.advance(1)
    }
    :nap => {
      @queue.sleep(task)
      @queue.wake(task)
    }
    :reweigh => {
      weight = @mix.any_weight(edit @rng)
      @queue.set_weight(task, weight)
    }
    :reslice => {
      for slice in [1, @mix.slices.1] { @queue.set_slice(task, slice) }
      _ = @queue.pick()
    }
    :turnover => {
      group = @queue.group_of(task)
      _ = @queue.remove(task)
      @tasks[at] = @add_task(group)
    }
    :command => {
      command = @queue.add(max_weight, @mix.slices.0, @queue.group_of(task))
      @run_turn()
      _ = @queue.remove(command)
    }
    :move => {
      group = @queue.group_of(task)
      for place in [none, group] { @queue.move(task, place) }
    }
    :regroup => {
      group = @queue.add_group()
      member = @add_task(group)
      _ = @queue.remove(member)
      _ = @queue.remove_group(group)
    }
    :handoff => @queue.advance(@queue.hand_off(task)?.length else panic("the task is runnable"))
    :spare_handoff => {
      turn = @queue.hand_off(task) else panic("the debtors are runnable")
      if @queue.lag(turn.task) >= 0 { panic("every task is in debt") }
      @queue.advance(1)
    }
    :query => if @queue.is_asleep(task) or @queue.lag(task) + @queue.charged(task) < 0 {
      panic("each task is awake, and has earned what it ran for or owes it")
    }
  }
}

// This counts a few microseconds at least, since the clock can't tell shorter times apart.
fn Load.time(self, work: Work, count: Int) -> Duration {
  var load = copy self

  // The first round lengthens the queue's tables, which takes logarithmic time only on average.
  if work is :regroup | :command { load.run_round(work) }

  start = Clock.monotonic()
  for _ in 0..count { load.run_round(work) }
  took = Clock.monotonic() - start

  // This later use keeps the time that it takes to free the copy out of the measurement.
  load.run_round(:query)
  max(took, 3us)
}

fn check_growth(small: Load, large: Load, layout: Layout, work: Work) {
  // One round is timed by itself too, since an average would hide a call that pays for later ones.
  for count in [1, rounds] {
    usual = List.filled_by(5, _ => small.time(work, count)).sorted()[0]
    var best = large.time(work, count), tries = 1
    while best > usual * most_growth and tries < most_tries {
      best = min(best, large.time(work, count))
      tries += 1
    }

    Log.line("{count} × {work} on {small.mix} tasks, {layout}: {usual}, and then {best}")
    if best > usual * most_growth { panic("a call's time grows with the number of tasks") }
  }
}

fn main() {
  for mix in [Mix.modest, :equal, :light, :hurried] {
    for layout in Layout.all {
      for is_in_debt in [false, true] {
        small = Load.new(mix, layout, small_size, is_in_debt)
        large = Load.new(mix, layout, large_size, is_in_debt)
        for work in Work.all {
          if (work is :spare_turn | :spare_handoff) == is_in_debt {
            check_growth(small, large, layout, work)
          }
        }
      }
    }
  }
}
