# fairqueue

A scheduler core that shares one simulated processor by weight, using eligible virtual deadlines (EEVDF). You report tasks arriving, sleeping, waking and changing weight, and it answers who runs next and for how long. It reads no clock and does no input or output.

Each task has a *lag*, which is the time that it's owed, and a *slice*, which is the length of turn that it asks for. Of the tasks that aren't ahead of their share, the one with the earliest virtual deadline runs. A shorter slice gives an earlier deadline, so it gets prompter turns but no more time.

## Using it

Add the package with `stet add PATH/TO/THIS/FOLDER local/fairqueue`. All times are in nanoseconds.

```stet
import local/fairqueue { RunQueue }

fn main() {
  var queue = RunQueue.new()
  build = queue.add(weight: 2048)
  editor = queue.add(weight: 1024, slice: 500_000)

  while queue.elapsed < 900_000_000 {
    turn = queue.pick() else break
    queue.advance(turn.length)  // Run turn.task, and then report how long it really ran.
  }

  Console.print("{queue.charged(build)} {queue.charged(editor)}")  // 600000000 300000000
}
```

When something happens, call `advance` with the time that has passed, report the event, and then call `pick`. If a different task comes back, switch to it.

| Call | What it does |
|-|-|
| `add(weight, slice)` | Adds a runnable task and returns its id. A weight is from 1 to 2^20, and is 1024 by default. The default slice is 3 ms. |
| `pick()` | Chooses who runs now, and returns the task and the length of its turn, or none if nothing is runnable. |
| `advance(length)` | Charges time to the running task, even beyond its turn. With no running task, the time is idle. |
| `sleep(id)`, `wake(id)` | Stop a task from being chosen, and let it be again. |
| `set_weight(id, weight)`, `set_slice(id, slice)` | Change a task's share, or the length of its turns. |
| `remove(id)` | Removes a task, and returns the time that it ran for. |
| `lag(id)`, `charged(id)`, `is_asleep(id)`, `has(id)`, `running()` | Describe the tasks. |
| `elapsed`, `idle`, `charged_to_removed` | Fields that hold the totals. |

A call fails with a `QueueError`, and changes nothing, if it's given a removed task, or would go past 2^32 tasks or 2^63 - 1 ns. A number outside its type's range panics, so check one from outside with `Weight.of`, `Slice.of` or `Nanos.of`. NOTES.md has the finer rules.

demo/main.stet is a toy kernel in which an audio mixer wakes every 8 ms. `stet run demo/main.stet` prints:

    compiler .####....####.##.....###.#######.....####.####...####..#.###.... 36 ms
    backup   .....###.....#...####............####.........##.....##.....#### 20 ms
    mixer    #.......#.......#.......#.......#........#......#.......#....... 8 ms

## Speed

Up to 64 tasks that may run soon are kept in a *front*, which vector instructions scan, and the rest wait in two augmented B+ trees. Shares are in 128-bit fixed point. No call takes more than logarithmic time (amortized for `add`). A task takes about 90 bytes, and an empty queue about 3 KB.

These times are from bench/main.stet, on one core of a shared Xeon server with AVX-512:

| Tasks | `pick` and `advance` | `sleep` and `wake` |
|-:|-:|-:|
| 10 | 0.09 µs | 0.06 µs |
| 1,000 | 0.12 µs | 0.23 µs |
| 100,000 | 0.18 µs | 0.74 µs |
| 1,000,000 | 0.20 µs | 1.2 µs |

bench/kernel.stet makes a busy kernel's mix of calls. With the caller's own work, a turn there takes 0.31 µs with 100,000 tasks and 0.10 µs with 50, or 0.39 and 0.14 µs with only AVX2. bench/unusual.stet times other loads, of which the slowest has slices of a few nanoseconds, and takes 0.8 µs a turn.

## What's proved

These hold after any series of calls, with any number of tasks. The proofs cover the code that runs, including the vector scans and the trees. The claims are in fairqueue.stet and proved.stet.

- **The choice.** `pick` chooses a runnable task whenever there's one, and never a sleeper. It chooses a debtor only if every runnable task is in debt, and then the one that will have paid first. Otherwise the earliest virtual deadline wins, among the tasks that aren't in debt, and a tie goes to the lower slot. A turn is never empty, or longer than the task's slice.
- **Lags.** As time passes, the runnable tasks earn in proportion to their weights, and the running task's lag also falls by all that it runs for. Together they earn from half of that time to all of it, apart from rounding, unless the running task was in debt when it was chosen.
- **Debts.** A sleep pays off no more of the sleeper's debt than its own length, whatever the other tasks do, and however its own weight and slice change meanwhile. Whoever sleeps and wakes, and however often, no task's debt is paid off faster than time passes, whether it's awake or asleep. That second limit allows one part in a million, rounded up, for the clock's rounding.
- **The accounts.** Time charged to tasks, including removed ones, plus idle time equals elapsed time exactly. `advance` gives all of its time to the running task, or to idle time if there's none. No other call changes the lag of a task that's in the queue before and after it.
- **Tasks.** A new task is runnable and has no lag. It keeps the weight and the slice that it was last given. Once chosen, it's the running task until the next `pick`, unless it sleeps or is removed. A removed task's id is never valid again.
- **Refusals.** A call that changes the queue is refused only for the reasons above, and then changes nothing.
- **No hangs.** Every call that changes the queue ends, and only `add` allocates.
- **No bad index or overflow, with four exceptions.** These are checked at run time, and would panic: running out of reserved tree nodes, a lag or the total of the lags outgrowing its type, overflow in the four additions that Stet treats as counting (such as of a slot's reuses, which would take 2^63), and running out of stack in a recursion that makes a call or two for each level of a tree. The tests try the first two with the emptiest trees and the largest numbers.

## What's only tested

- **Turn lengths and exact lags.** They're compared, along with the choices, with a plain scheduler that visits every task (tests/plain.tests). That also covers the exact pace at which tasks earn, that a sleeper's lag does fade, and how much of its slice a task has left, which its deadline is counted from.
- **Shares.** If no turn is overrun, each of a fixed set of runnable tasks stays within two of its own slices of its ideal share, and no debt outgrows the longest slice. A stream of newcomers starves nobody. Sleeping after each turn gains a task nothing against a rival that stays runnable. If the rival blocks now and then, the task gets no more than its share plus the time that the rival is blocked.
- **Logarithmic time.** The trees are proved to stay balanced, but the time that a call takes is only measured. test/growth.stet fails if any of nine kinds of work is 50 times slower with 100,000 tasks than with 200. That catches a scan of every task, but may miss milder growth.
- **Scale.** With a hundred thousand tasks, test/agreement.stet compares every choice and turn length with a simple scheduler that's built on sorted maps, with and without AVX-512. test/scale.stet checks shares, the accounts and that short turns are prompt. test/answers.sh checks that the benchmarks still get their recorded answers.

A change to a scheduling rule has to be made in tests/plain.tests and test/sorted_queue.stet too. Record test/answers.txt again only once both agree with the queue.
