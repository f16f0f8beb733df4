import fairqueue { RunQueue, Slice, TaskId, Weight, max_weight }
import random
import ./helpers { spread }
import ./plain { PlainQueue, nanosecond }

// Short, so that the plain scheduler can try every length of turn.
type Length = Int where 1 <= it <= 24

type Change = sleep | wake | remove | set_weight(Weight) | set_slice(Length)

// A change's number chooses one of the tasks.
type Step = add(Weight, Length) | change(u8, Change) | pick | advance(u8) | run_turn

type Pair { queue: RunQueue, plain: PlainQueue, tasks: List<TaskId> }

fn Pair.new() -> Pair {
  Pair { queue: RunQueue.new(), plain: PlainQueue {}, tasks: [] }
}

fn Pair.apply(edit self, step: Step) {
  match step {
    :add(weight, slice) => @add(weight, slice)
    :change(number, change) => if not @tasks.is_empty() {
      @change(Int(number) % @tasks.size, change)
    }
    :pick => _ = @pick()
    :advance(length) => @advance(length)
    :run_turn => if @pick() is some(length) { @advance(length) }
  }

  @compare()
}

fn Pair.add(edit self, weight: Weight, slice: Slice) {
  task = @queue.add(weight, slice)
  expect not @plain.tasks.has(task.slot)
  @plain.add(task.slot, weight, slice)
  @tasks.push(task)
}

fn Pair.compare(self) {
  expect @queue.running()?.slot == @plain.running and @queue.idle == @plain.idle
  for task in @tasks {
    plain = @plain.tasks[task.slot]
    expect @queue.lag(task) == plain.current_lag().floor_div(nanosecond)
    expect @queue.charged(task) == plain.charged and @queue.is_asleep(task) == plain.is_asleep
  }
}

fn Pair.change(edit self, at: Int, change: Change) {
  task = @tasks[at]
  match change {
    :sleep => {
      @queue.sleep(task)
      @plain.sleep(task.slot)
    }
    :wake => {
      @queue.wake(task)
      @plain.wake(task.slot)
    }
    :remove => {
      expect @queue.remove(task) == @plain.tasks[task.slot].charged
      @plain.remove(task.slot)
      _ = @tasks.remove(at)
    }
    :set_weight(weight) => {
      @queue.set_weight(task, weight)
      @plain.set_weight(task.slot, weight)
    }
    :set_slice(slice) => @set_slice(task, slice)
  }
}

fn Pair.set_slice(edit self, task: TaskId, slice: Slice) {
  @queue.set_slice(task, slice)
  @plain.set_slice(task.slot, slice)
}

fn Pair.pick(edit self) -> Int? {
  turn = @queue.pick()
  @plain.pick()
  expect turn?.task.slot == @plain.running
  expect turn?.length == @plain.running.map(slot => @plain.turn_length(slot))
  turn?.length
}

fn Pair.advance(edit self, length: Int) {
  @queue.advance(length)
  @plain.advance(length)
}

test "the queue agrees with a plain scheduler" (steps: List<Step>) {
  var pair = Pair.new()
  for step in steps { pair.apply(step) }
}

fn random_step(edit rng: random.Rng, heaviest: Weight) -> Step {
  weight = 1 + rng.below(heaviest)
  length = 1 + rng.below(24)
  number = u8(rng.below(256))
  match rng.below(20) {
    0 => :add(weight, length)
    1 => :change(number, :remove)
    2 => :change(number, :set_weight(weight))
    3 => :change(number, :set_slice(length))
    4..=6 => :change(number, :sleep)
    7..=10 => :change(number, :wake)
    11 | 12 => :pick
    13 | 14 => :advance(u8(length))
    else => :run_turn
  }
}

// Generated lists of steps are short, and seldom keep many tasks busy.
test "the queue agrees with a plain scheduler over long runs" (seed: u64) {
  var rng = random.new(seed), pair = Pair.new()
  heaviest = each(1, 5, max_weight)
  for _ in 0..each(3, 12, 40) { pair.apply(:add(1 + rng.below(heaviest), 1 + rng.below(24))) }
  for _ in 0..400 { pair.apply(random_step(edit rng, heaviest)) }
}

// Runs a turn of any length, which may be cut short or end in a sleep, and may change a task.
fn Pair.run_busy_turn(edit self, edit rng: random.Rng, weight: Weight, slice: Slice) {
  turn = @queue.pick() else panic("most of the tasks are runnable")
  @plain.pick()
  expect @plain.running == turn.task.slot and @plain.is_turn_length(turn.task.slot, turn.length)

  ending = rng.below(30)
  @advance(if ending < 13 { rng.below(turn.length) } else { turn.length })
  if ending < 10 {
    @change(@tasks.find(turn.task) else panic("the runner was added"), :sleep)
  }

  at = rng.below(@tasks.size)
  match rng.below(20) {
    0 => @change(at, :set_weight(weight))
    1 => @set_slice(@tasks[at], slice)
    2 => {
      @change(at, :remove)
      @add(weight, slice)
    }
    else => @change(at, :wake)
  }

  @compare()
}

test "the queue agrees with a plain scheduler on long slices, with more tasks than its front holds" {
  var rng = random.new(1), pair = Pair.new()

  // The tasks are like a kernel's, or all equal, or so light that their times need 128 bits.
  (weights, slices) = each(
    ((15, 88_761), (100_000, 10_000_000)),
    ((1024, 1024), (3_000_000, 3_000_000)),
    ((1, 3), (10_000_000, 1_000_000_000)),
  )

  for _ in 0..each(50, 200) {
    pair.add(rng.between(weights.0, weights.1), rng.between(slices.0, slices.1))
  }

  for _ in 0..1500 {
    weight = rng.between(weights.0, weights.1)
    slice = rng.between(slices.0, slices.1)
    pair.run_busy_turn(edit rng, weight, slice)
  }
}

test "the queue agrees with a plain scheduler when weights and slices of every size are mixed" (
  seed: u64,
) {
  var rng = random.new(seed), pair = Pair.new()
  (weight_bits, slice_bits) = (rng.below(21), rng.below(56))
  for _ in 0..80 {
    pair.add(spread(edit rng, weight_bits), spread(edit rng, slice_bits))
  }

  for _ in 0..75 {
    weight = spread(edit rng, weight_bits)
    slice = spread(edit rng, slice_bits)
    pair.run_busy_turn(edit rng, weight, slice)
  }
}
