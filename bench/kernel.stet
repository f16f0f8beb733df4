// Times a busy kernel's calls, on a queue of 100,000 tasks and then on one of 50.
//
// It prints a digest of the queue's answers, so that two builds can be compared, and logs the
// times. To try other sizes, pass them as arguments.

import fairqueue { RunQueue, Slice, TaskId, Weight, default_slice, default_weight }
import random

const turns = 5_000_000

type Kernel {
  queue: RunQueue = RunQueue.new(),
  rng: random.Rng = random.new(1),
  tasks: List<TaskId> = [],
  sleepers: List<TaskId> = [],
  // For each slot whose task is asleep, its position in `sleepers`.
  beds: List<u32> = [],
  digest: u64 = 0,
}

fn Kernel.any_weight(edit self) -> Weight {
  if @rng.below(2) == 0 { return default_weight }
  (15.0 * (88_761.0 / 15.0).pow(@rng.float())).to_int_clamped(15, 88_761)
}

fn Kernel.any_slice(edit self) -> Slice {
  if @rng.below(3) < 2 { default_slice } else { @rng.between(100_000, 10_000_000) }
}

fn Kernel.new_task(edit self) -> TaskId {
  weight = @any_weight()
  slice = @any_slice()
  @queue.add(weight, slice)
}

fn Kernel.put_to_sleep(edit self, task: TaskId, bed: Size) {
  @queue.sleep(task)
  @sleepers[bed] = task
  @beds[task.slot] = u32(bed)
}

fn Kernel.new(size: Size) -> Kernel {
  var kernel = Kernel { beds: List.filled(size, u32(0)) }
  for _ in 0..size {
    task = kernel.new_task()
    kernel.tasks.push(task)
  }

  for at in 4..size by 5 {
    task = kernel.tasks[at]
    kernel.sleepers.push(task)
    kernel.put_to_sleep(task, kernel.sleepers.size - 1)
  }

  kernel
}

fn Kernel.run_turn(edit self) {
  turn = @queue.pick() else panic("four tasks in five are runnable")
  @digest = (@digest +% u64(turn.task.slot) +% u64(turn.length)) *% 0x9e37_79b9_7f4a_7c15

  // In thirty turns, ten end in a sleep and three in an interrupt.
  ending = @rng.below(30)
  @queue.advance(if ending < 13 { @rng.below(turn.length) } else { turn.length })
  if ending < 10 and not @sleepers.is_empty() {
    bed = @rng.below(@sleepers.size)
    sleeper = @sleepers[bed]
    @put_to_sleep(turn.task, bed)
    @queue.wake(sleeper)
  }

  match @rng.below(50) {
    0 => @change_a_task()
    1 => @replace_a_task()
    else => {}
  }
}

fn Kernel.change_a_task(edit self) {
  task = @tasks[@rng.below(@tasks.size)]
  if @rng.below(2) == 0 {
    weight = @any_weight()
    @queue.set_weight(task, weight)
  } else {
    slice = @any_slice()
    @queue.set_slice(task, slice)
  }
}

// A sleeper's successor goes to sleep too, so that a fifth of the tasks stay asleep.
fn Kernel.replace_a_task(edit self) {
  at = @rng.below(@tasks.size)
  leaver = @tasks[at]
  was_asleep = @queue.is_asleep(leaver)
  @digest +%= u64(@queue.remove(leaver))
  newcomer = @new_task()
  @tasks[at] = newcomer
  if was_asleep { @put_to_sleep(newcomer, @beds[leaver.slot]) }
}

fn measure(size: Size) {
  start = Clock.monotonic()
  var kernel = Kernel.new(size)
  for _ in 0..turns { kernel.run_turn() }
  took = Clock.monotonic() - start

  for task in kernel.tasks { kernel.digest +%= u64.wrap(kernel.queue.lag(task)) }
  Console.print("{size} tasks: {kernel.digest.hex(16)} after {kernel.queue.elapsed} ns")
  Log.line("{size} tasks: {took.ms()} ms, or {took.micros() * 1000 / turns} ns a turn")
}

fn main() {
  sizes = Env.args().map(arg => arg.to_int() else panic("each argument is a number of tasks"))
  for size in if sizes.is_empty() { [100_000, 50] } else { sizes } { measure(size) }
}
