import fairqueue { RunQueue, TaskId, Weight, max_weight }
import random
import ./plain { PlainQueue, nanosecond }

// Short, so that the plain scheduler can try every length of turn.
type Length = Int where 1 <= it <= 24

type Change = sleep | wake | remove | set_weight(Weight) | set_slice(Length)

// A change's number chooses one of the tasks.
type Step = add(Weight, Length) | change(u8, Change) | pick | advance(u8) | run_turn

type Pair { queue: RunQueue, plain: PlainQueue, tasks: List<TaskId> }

fn Pair.new() -> Pair {
  Pair { queue: RunQueue.new(), plain: PlainQueue {}, tasks: [] }
}

fn Pair.apply(edit self, step: Step) {
  match step {
    :add(weight, slice) => {
      task = @queue.add(weight, slice)
      expect not @plain.tasks.has(task.slot)
      @plain.add(task.slot, weight, slice)
      @tasks.push(task)
    }
    :change(number, change) => if not @tasks.is_empty() {
      @change(Int(number) % @tasks.size, change)
    }
    :pick => _ = @pick()
    :advance(length) => @advance(length)
    :run_turn => if @pick() is some(length) { @advance(length) }
  }

  expect @queue.running()?.slot == @plain.running and @queue.idle == @plain.idle
  for task in @tasks {
    plain = @plain.tasks[task.slot]
    expect @queue.lag(task) == plain.current_lag().floor_div(nanosecond)
    expect @queue.charged(task) == plain.charged and @queue.is_asleep(task) == plain.is_asleep
  }
}

fn Pair.change(edit self, at: Int, change: Change) {
  task = @tasks[at]
  match change {
    :sleep => {
      @queue.sleep(task)
      @plain.sleep(task.slot)
    }
    :wake => {
      @queue.wake(task)
      @plain.wake(task.slot)
    }
    :remove => {
      expect @queue.remove(task) == @plain.tasks[task.slot].charged
      @plain.remove(task.slot)
      _ = @tasks.remove(at)
    }
    :set_weight(weight) => {
      @queue.set_weight(task, weight)
      @plain.set_weight(task.slot, weight)
    }
    :set_slice(slice) => {
      @queue.set_slice(task, slice)
      @plain.set_slice(task.slot, slice)
    }
  }
}

fn Pair.pick(edit self) -> Int? {
  turn = @queue.pick()
  @plain.pick()
  expect turn?.task.slot == @plain.running
  expect turn?.length == @plain.running.map(slot => @plain.turn_length(slot))
  turn?.length
}

fn Pair.advance(edit self, length: Int) {
  @queue.advance(length)
  @plain.advance(length)
}

test "the queue agrees with a plain scheduler" (steps: List<Step>) {
  var pair = Pair.new()
  for step in steps { pair.apply(step) }
}

fn random_step(edit rng: random.Rng, heaviest: Weight) -> Step {
  weight = 1 + rng.below(heaviest)
  length = 1 + rng.below(24)
  number = u8(rng.below(256))
  match rng.below(20) {
    0 => :add(weight, length)
    1 => :change(number, :remove)
    2 => :change(number, :set_weight(weight))
    3 => :change(number, :set_slice(length))
    4..=6 => :change(number, :sleep)
    7..=10 => :change(number, :wake)
    11 | 12 => :pick
    13 | 14 => :advance(u8(length))
    else => :run_turn
  }
}

// Generated lists of steps are short, and seldom keep many tasks busy.
test "the queue agrees with a plain scheduler over long runs" (seed: u64) {
  var rng = random.new(seed), pair = Pair.new()
  heaviest = each(1, 5, max_weight)
  for _ in 0..each(3, 12, 40) { pair.apply(:add(1 + rng.below(heaviest), 1 + rng.below(24))) }
  for _ in 0..400 { pair.apply(random_step(edit rng, heaviest)) }
}
