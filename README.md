# fairqueue

A scheduler core that shares one simulated processor by weight, using eligible virtual deadlines (EEVDF). You report tasks arriving, sleeping, waking and changing weight, and it answers who runs next and for how long. It reads no clock and does no input or output.

Each task has a *lag*, which is the time that it's owed, and a *slice*, which is the length of turn that it asks for. Of the tasks that aren't ahead of their share, the one with the earliest virtual deadline runs. A shorter slice gives an earlier deadline, so it gets prompter turns but no more time.

## Using it

Add the package with `stet add PATH/TO/THIS/FOLDER local/fairqueue`. All times are in nanoseconds.

```stet
import local/fairqueue { RunQueue }

fn main() {
  var queue = RunQueue.new()
  build = queue.add(weight: 2048)
  editor = queue.add(weight: 1024, slice: 500_000)

  while queue.elapsed < 900_000_000 {
    turn = queue.pick() else break
    queue.advance(turn.length)  // Run turn.task, and then report how long it really ran.
  }

  Console.print("{queue.charged(build)} {queue.charged(editor)}")  // 600000000 300000000
}
```

When something happens, call `advance` with the time that has passed, report the event, and then call `pick`. If a different task comes back, switch to it.

| Call | What it does |
|-|-|
| `add(weight, slice)` | Adds a runnable task and returns its id. A weight is from 1 to 2^20, and is 1024 by default. The default slice is 3 ms. |
| `pick()` | Chooses who runs now, and returns the task and the length of its turn, or none if nothing is runnable. |
| `advance(length)` | Charges time to the running task, even beyond its turn. With no running task, the time is idle. |
| `sleep(id)`, `wake(id)` | Stop a task from being chosen, and let it be again. |
| `set_weight(id, weight)`, `set_slice(id, slice)` | Change a task's share, or the length of its turns. |
| `remove(id)` | Removes a task, and returns the time that it ran for. |
| `lag(id)`, `charged(id)`, `is_asleep(id)`, `has(id)`, `running()` | Describe the tasks. |
| `elapsed`, `idle`, `charged_to_removed` | Fields that hold the totals. |

A call fails with a `QueueError`, and changes nothing, if it's given a removed task, or would go past 2^32 tasks or 2^63 - 1 ns. A number outside its type's range panics, so check one from outside with `Weight.of`, `Slice.of` or `Nanos.of`. NOTES.md has the finer rules.

demo/main.stet is a toy kernel in which an audio mixer wakes every 8 ms. `stet run demo/main.stet` prints:

    compiler .####....####.##.....###.#######.....####.####...####..#.###.... 36 ms
    backup   .....###.....#...####............####.........##.....##.....#### 20 ms
    mixer    #.......#.......#.......#.......#........#......#.......#....... 8 ms

## Speed

Up to 64 tasks that may run soon are kept in a *front*, which vector instructions scan, and the rest wait in two augmented B+ trees. Shares are in 128-bit fixed point. No call takes more than logarithmic time (amortized for `add`). A task takes about 90 bytes, and an empty queue about 3 KB.

These times are from bench/main.stet, on one core of a shared Xeon server with AVX-512:

| Tasks | `pick` and `advance` | `sleep` and `wake` |
|-:|-:|-:|
| 10 | 0.07 µs | 0.06 µs |
| 1,000 | 0.12 µs | 0.23 µs |
| 100,000 | 0.18 µs | 0.74 µs |
| 1,000,000 | 0.20 µs | 1.2 µs |

bench/kernel.stet makes a busy kernel's mix of calls. With the caller's own work, a turn there takes 0.31 µs with 100,000 tasks and 0.09 µs with 50, or 0.39 and 0.14 µs with only AVX2. bench/unusual.stet times other loads, of which the slowest has slices of a few nanoseconds, and takes 0.8 µs a turn.

## What's proved

These hold for every call that returns. That no call panics is only tested.

- Time charged to tasks, including removed ones, plus idle time equals elapsed time exactly. `advance` gives all of its time to the running task, or to idle time if there's none.
- A sleep pays off no more of the sleeper's debt than its own length, whatever the other tasks do meanwhile (proved.stet).
- No call but `advance` changes the lag of a task that's in the queue before and after it.
- Once a queue has been made, only `add` allocates among the calls that change it.

## What's only tested

- **The choice.** A task in debt is never chosen while a runnable one is owed time, and the earliest eligible deadline wins. Choices, turn lengths and lags are compared with a plain scheduler that has no tree, the front with a search of every task, and the trees with a sorted list.
- **Debts.** A runnable task's debt shrinks no faster than time passes, so another task's brief sleep can't erase it either. If no turn is overrun, no debt outgrows the longest slice.
- **Shares.** In a fixed set of runnable tasks, each stays within two of its own slices of its ideal share. Sleeping after each turn gains a task nothing, and a stream of newcomers starves nobody.
- **Scale.** test/scale.stet checks shares, the accounts, that debtors wait and that short turns are prompt, with a hundred thousand tasks. test/answers.sh checks that the kernel's load and the unusual ones get the answers that a simpler version of the queue gave, with and without AVX-512.
