# fairqueue

This package is a default scheduler for a small kernel or a simulator. It shares one processor among tasks by weight, and gives prompt turns to those that ask for short ones. You report what happens to your tasks, and it answers who runs next and for how long. It reads no clock and does no input or output.

## Using it

Add the package with `stet add PATH/TO/THIS/FOLDER local/fairqueue`. All times are in nanoseconds. In this kernel, two busy jobs share the processor with an audio mixer that sleeps between its turns:

```stet
import local/fairqueue { RunQueue }

const ms = 1_000_000

fn main() {
  var queue = RunQueue.new()
  build = queue.add(weight: 2048)
  backup = queue.add(weight: 1024)
  mixer = queue.add(slice: ms)

  // A timer wakes the mixer every 10 ms, for one second.
  for tick in 1..=100 {
    queue.wake(mixer)
    while queue.elapsed < tick * 10 * ms {
      until_timer = tick * 10 * ms - queue.elapsed
      if queue.pick() is some(turn) {
        // A real kernel would run turn.task here, and report how long it really ran.
        queue.advance(min(turn.length, until_timer))
        if turn.task == mixer { queue.sleep(mixer) }
      } else {
        queue.advance(until_timer)  // Nothing is runnable, so this time is idle.
      }
    }
  }

  for (name, task) in [("build", build), ("backup", backup), ("mixer", mixer)] {
    Console.print("{name} ran for {queue.charged(task) / ms} ms")
  }
}
```

It prints:

    build ran for 600 ms
    backup ran for 300 ms
    mixer ran for 100 ms

Whenever a turn ends or something happens, call `advance` with the time that has passed, report the event, and then call `pick`. Switch to the task that comes back. `stet run demo/main.stet` draws the turns of a kernel like this one.

| Call | What it does |
|-|-|
| `add(weight, slice, group)` | Adds a runnable task and returns its id. A weight is from 1 to 2^20, and is 1024 by default. The *slice* is the length of turn that the task asks for, and is 3 ms by default. |
| `pick()` | Returns the task that runs now and the length of its turn, or none if nothing is runnable. |
| `hand_off(id)` | Answers as `pick` does, but runs the named task if it may. |
| `advance(length)` | Charges time to the running task, even beyond its turn. With no running task, the time is idle. |
| `sleep(id)`, `wake(id)` | Stop a task from being chosen, and let it be chosen again. |
| `set_weight(id, weight)`, `set_slice(id, slice)` | Change a task's share, or the length of its turns. |
| `remove(id)` | Removes a task, and returns the time that it ran for. |
| `add_group(weight)`, `set_group_weight(group, weight)` | Create an empty group, and change its share. Its weight has a task's range and default. |
| `move(id, group)` | Moves a task into a group, or out of one if `group` is none. |
| `remove_group(group)` | Removes a group that has no members, and returns the time that it was charged. |
| `lag(id)`, `charged(id)`, `is_asleep(id)`, `has(id)`, `group_of(id)`, `running()` | Describe the tasks. |
| `group_weight(group)`, `group_lag(group)`, `group_charged(group)`, `has_group(group)` | Describe the groups. |
| `elapsed`, `idle`, `charged_to_removed` | Hold the totals, as fields. |

A call is *refused*, with a `QueueError`, if it's given a removed task or group, would remove a group that has members, or would go past 2^32 tasks and groups or 2^63 - 1 ns. A number outside its type's range panics, so check one from outside with `Weight.of`, `Slice.of` or `Nanos.of`.

### Reporting a pause

Don't charge a task for a pause that isn't its doing, such as a suspended virtual machine. Put the running task to sleep for it, and the pause is idle time that nobody is owed. The paused task then starts a new slice.

```stet
queue.advance(time_run)  // This is the time up to the pause.
paused = queue.running()
if paused is some(task) { queue.sleep(task) }
queue.advance(pause)
if paused is some(task) { queue.wake(task) }
next = queue.pick()
```

## How it chooses

The method is known as EEVDF, for "earliest eligible virtual deadline first". NOTES.md has its finer rules.

- A task's *rivals* are those that it competes with for the processor.
- Its *lag* is the time that it's owed, which is what it has earned by its weight less what it has run for. It's *in debt*, or a *debtor*, while its lag is below zero.
- Its *deadline* comes when it's owed the rest of its slice. Deadlines are on a *virtual clock*, which counts what each unit of weight has earned. The earliest deadline among the tasks that aren't in debt goes first, so a shorter slice gets prompter turns.
- Its *slot* is a small number in its id, which no other task or group has at the same time.
- The *surplus* is what the runnable rivals' lags add up to, if that's more than zero. A task that leaves or sleeps in debt makes one, and those that stay pay for it by earning at half the usual pace.
- A deadline is *at risk* if it has come, or would have if the surplus were shared out by weight.
- A *backlog* is the tasks that get to their deadlines with whole slices left to run, as busy tasks do beside a loop of short commands. While it's served, a new slice may get a *head start*, which moves its deadline ahead of the backlog. Head starts use up room that only the backlog's own turns give back.

### Groups

A job whose tasks keep leaving in debt gains time at the others' expense. To stop that, give each job or user a *group*, which has one weight for all of its *members*. A task that's in no group is *lone*, and groups don't nest.

```stet
job = queue.add_group(weight: 15)
command = queue.add(group: job)
```

Groups and lone tasks are each other's rivals. There a group counts as one task, whose slice is the shortest among its runnable members. If it wins, its members compete by the same rules, and the turn is the shorter of the two lengths. A member's rivals are only its fellow members, so when it leaves in debt, only they pay. In demo/jobs.stet, a loop of commands whose share is 1.4% takes 25.0% of the processor as lone tasks, and 1.5% in a group.

### Handoffs

When a task sends a request to a server, or blocks on a lock, name the task that it's waiting for in place of calling `pick`:

```stet
queue.sleep(client)
queue.wake(server)
next = queue.hand_off(server)  // Switch to whoever comes back, as after `pick`.
```

The named task runs now, ahead of earlier deadlines. Its turn is what's left of its slice and of its group's, cut to the shortest slice among all the runnable tasks. Time is charged as usual, and the handoff isn't remembered after this choice. In demo/request.stet, it cuts a client's wait from 25 ms to 1 ms.

**The named task doesn't always run.** The answer is that of `pick` if the task is asleep, or if it or its group is held back in one of two ways:

- **Debt** holds it back if it's in debt while a runnable rival isn't. So a server that has to answer at once needs a weight that covers its work.
- **Risk** holds it back if a runnable rival that isn't in debt has an earlier deadline, which is at risk.

## Limits

### Shares and waits

- **A busy task may get as little as half of its share** beside tasks that come and go. The longer its slice, the more they take. Beside a mixer and four equal tasks that take turns to run for 1 ms, it gets 29.3 s of 60 with a 3 ms slice, 14.8 s with a 100 ms slice, and 14.0 s with a 1 s slice, in turns that are up to 4 s apart. If the four are in a group, it gets 29.3 s with the 1 s slice too.
- **A head start isn't a guarantee.** A mixer may wait for the backlog if the tasks that come and go have slices as short for their weights as its own. It can also wait out a long slice that had a head start itself. In 2,000 random minutes that mixed many kinds of task, the heaviest mixer waited over 10 ms in 10, and 90 ms at most.
- **A task that overruns its turn can stall a mixer for about as long,** whatever the mixer's weight, even if it slept through the overrun or the offender is removed. The tasks that were kept waiting are owed that time, and go first. After one of eight busy tasks overruns by 1 s, a mixer waits 861 ms.

### Memory

A task takes about 90 bytes, or up to 16 more once the queue has had a group. A new queue or group takes about 3 KB. A queue keeps room for the most tasks that it has ever had.

**A group also keeps about 35 bytes for each member that it had at its fullest,** and only `remove_group` frees that. So moving 100,000 tasks through 100 groups that are kept takes about 350 MB. To shrink a group, move its members to a new one and remove the old one. The new group starts with no lag and no charged time, so do that while `group_lag` isn't below zero, or the job escapes its debt.

### Speed

No call takes more than logarithmic time. That's an average for `add`, `add_group` and `move`, which may lengthen a table. For example, the first group in a queue of 100,000 tasks takes about 1 ms. These times are the medians of five runs of bench/main.stet, on one core of a shared Xeon server with AVX-512:

| Tasks | Groups | `pick` and `advance` | `sleep` and `wake` |
|-:|-:|-:|-:|
| 10 | 0 | 0.09 µs | 0.05 µs |
| 1,000 | 0 | 0.10 µs | 0.16 µs |
| 100,000 | 0 | 0.13 µs | 0.38 µs |
| 1,000,000 | 0 | 0.15 µs | 0.90 µs |
| 10 | 2 | 0.15 µs | 0.07 µs |
| 100,000 | 1 | 0.33 µs | 0.65 µs |
| 100,000 | 10,000 | 0.77 µs | 0.48 µs |

In bench/kernel.stet, which makes a busy kernel's mix of calls, a turn takes 0.22 µs with 100,000 tasks and 0.09 µs with 50, or 0.27 and 0.13 µs with only AVX2. The slowest load in bench/unusual.stet takes 0.64 µs a turn.

## What's proved

These rules are proved of the code that runs, after any series of calls and with any number of tasks and groups. **It isn't proved that a task gets its share, or how soon it runs.**

- **Turns.** `pick` and `hand_off` run somebody whenever a task is runnable, never run a sleeper, and wake nobody. They run a debtor only if its runnable rivals are all in debt too. A turn is never empty, or longer than the task's slice.
- **The choice.** Among rivals that aren't in debt, `pick` chooses the earliest deadline, and a tie goes to the lower slot. If all are in debt, it chooses the one that will have paid first.
- **Handoffs.** The named task runs if it's awake, and neither it nor its group is in debt or held back by risk. It never runs while debt or risk holds it back, and any other task that runs is the one that the rule above chooses.
- **Lags.** While a task runs, its lag falls by all of that time, and it and its runnable rivals earn in proportion to their weights. If it wasn't in debt when it was chosen, they earn from half of that time to all of it between them, apart from rounding. While a group waits for its turn, none of its members' lags moves.
- **Debts.** A sleep pays off no more of the sleeper's debt than its own length, whatever else changes meanwhile. No task's or group's debt is ever paid off faster than time passes, give or take one part in a million for rounding.
- **The accounts.** Time charged to tasks, including removed ones, plus idle time equals elapsed time exactly. `advance` gives all of its time to the running task and its group, or to idle time if there's none. No other call changes the lag or the charged time of a group or a task that stays in the queue.
- **Tasks and groups.** Each starts with no lag, and keeps the weight that it was last given. Once it's removed, its id is never valid again. A new group is empty, and a group is runnable exactly while a member is. A new task is runnable, and keeps the slice and the group that it was last given. A move neither wakes it nor puts it to sleep. Once chosen, it runs until the next choice, unless it sleeps, or is moved or removed.
- **Refusals.** A call that changes the queue is refused only for the reasons under "Using it", and then changes nothing.
- **No hangs.** Every call that changes the queue ends, and only `add`, `add_group` and `move` allocate.
- **No panics, with four exceptions.** Given numbers within their types' ranges, no index is bad and no sum overflows. These four aren't ruled out, though the tests try the first two:
  - The balanced trees that hold the waiting tasks run out of reserved nodes.
  - A lag, or the total of the lags, outgrows its type, alone or when it's added to the virtual clock.
  - One of five additions that are checked at run time overflows, such as the count of a slot's reuses, which would take 2^63.
  - The stack runs out, in a recursion that makes a call or two for each level of a tree.

## What's only tested

- **Exact turns and lags.** They're compared with two simpler schedulers, at up to 100,000 tasks. That covers the length of each turn, the pace at which tasks and sleepers earn, the surplus that risk is judged by, and what's left of each slice and its head start, which a deadline is counted from. It also covers that a handoff runs a debtor whose rivals are all in debt too.
- **Shares.** With no handoffs or overruns, tasks that stay runnable keep within two of their own slices of their ideal shares, as members do of their group's time, and no debt outgrows the longest slice. With handoffs, none of them gets more than one slice beyond its share. Sleeping after each turn gains a task no more than the time that its rival is blocked. Whatever a job does with its group's members, a busy rival keeps within two of the longest slices of its share.
- **Starvation.** A busy task keeps within a few slices of half its share while others are replaced, changed, woken and named in handoffs at random. **These tests don't cover a kernel that keeps tuning the deadlines of tasks that are owed time, by reweighting or moving them.** Such a kernel might hold a task back.
- **Waits.** The heaviest mixer runs within 10 ms beside a crowd of equal busy tasks and one job whose tasks come and go, with handoffs and without. The limit on overruns and the way to report a pause are tested too.
- **Logarithmic time.** The trees are proved to stay balanced, but a call's time is only measured. A test fails if any of fourteen kinds of work is 50 times slower with 100,000 tasks than with 200. That catches a scan of every task, but may miss milder growth.

## Working on it

- **fairqueue.stet** has the calls and what they promise, and proved.stet has the laws about several calls. `stet prove` proves them.
- **core/** has the workings. Start with core/contest.stet, which makes a choice among rivals. The rule for handoffs is in core/handoffs.stet, and that for head starts is in core/backlog.stet.
- **tests/** has the tests that `stet test` runs through the public calls, and the *plain scheduler* that they compare with, which visits every task. A module's own tests are beside it.
- **test/** has the scripts that `stet test --scripts` adds, which need an optimized build. They run 100,000 tasks, with and without AVX-512, and compare with the *sorted scheduler*, which is built on sorted maps. They also check growth, and the benchmarks' answers.

A new call belongs in three harnesses, which are tests/agreement.tests, tests/harm.tests and test/pair.stet. A change to a scheduling rule has to be made in tests/plain.tests and test/sorted_queue.stet too, or for groups in tests/plain_groups.tests and test/sorted_groups.stet. Record test/answers.txt again only once both schedulers agree with the queue.
