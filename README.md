# fairqueue

A scheduler core that shares one simulated processor by weight, using eligible virtual deadlines (EEVDF). You report tasks arriving, sleeping, waking and changing weight, and it answers who runs next and for how long. It reads no clock and does no input or output.

Each task has a *lag*, which is the time that it's owed, and a *slice*, which is the length of turn that it asks for. Of the tasks that aren't ahead of their share, the one with the earliest virtual deadline runs. A shorter slice gives an earlier deadline, so it gets prompter turns. Among tasks that stay runnable it gets no more time, and Waits and shares, below, gives the limits beside tasks that come and go. A *group* gives one weight to a whole job or user, however many tasks it has, and a *handoff* runs a named task ahead of earlier deadlines.

## Using it

Add the package with `stet add PATH/TO/THIS/FOLDER local/fairqueue`. All times are in nanoseconds.

```stet
import local/fairqueue { RunQueue }

fn main() {
  var queue = RunQueue.new()
  build = queue.add(weight: 2048)
  editor = queue.add(weight: 1024, slice: 500_000)

  while queue.elapsed < 900_000_000 {
    turn = queue.pick() else break
    queue.advance(turn.length)  // Run turn.task, and then report how long it really ran.
  }

  Console.print("{queue.charged(build)} {queue.charged(editor)}")  // 600000000 300000000
}
```

When something happens, call `advance` with the time that has passed, report the event, and then call `pick`. If a different task comes back, switch to it.

| Call | What it does |
|-|-|
| `add(weight, slice, group)` | Adds a runnable task and returns its id. With no group, the task is *lone*. A weight is from 1 to 2^20, and is 1024 by default. The default slice is 3 ms. |
| `pick()` | Chooses who runs now, and returns the task and the length of its turn, or none if nothing is runnable. |
| `hand_off(id)` | Answers as `pick` does, but runs the named task if it may. See Handoffs, below. |
| `advance(length)` | Charges time to the running task, even beyond its turn. With no running task, the time is idle. |
| `sleep(id)`, `wake(id)` | Stop a task from being chosen, and let it be again. |
| `set_weight(id, weight)`, `set_slice(id, slice)` | Change a task's share, or the length of its turns. |
| `remove(id)` | Removes a task, and returns the time that it ran for. |
| `move(id, group)` | Moves a task into a group, or out to be lone if `group` is none. It keeps its lag. |
| `lag(id)`, `charged(id)`, `is_asleep(id)`, `has(id)`, `group_of(id)`, `running()` | Describe the tasks. |
| `add_group(weight)`, `set_group_weight(group, weight)` | Create an empty group, and change its share. Its weight has a task's range and default. |
| `remove_group(group)` | Removes a group that has no members, and returns the time that it was charged. |
| `group_weight(group)`, `group_lag(group)`, `group_charged(group)`, `has_group(group)` | Describe the groups. |
| `elapsed`, `idle`, `charged_to_removed` | Fields that hold the totals. |

A call fails with a `QueueError`, and changes nothing, if it's given a removed task or group, would remove a group that has members, or would go past 2^32 tasks and groups or 2^63 - 1 ns. A number outside its type's range panics, so check one from outside with `Weight.of`, `Slice.of` or `Nanos.of`. NOTES.md has the finer rules.

demo/main.stet is a toy kernel in which an audio mixer wakes every 8 ms. `stet run demo/main.stet` prints:

    compiler .####....####.##.....###.#######.....####.####...####..#.###.... 36 ms
    backup   .....###.....#...####............####.........##.....##.....#### 20 ms
    mixer    #.......#.......#.......#.......#........#......#.......#....... 8 ms

## Groups

A task that leaves in debt takes the debt with it, and the tasks that stay pay for it. So a job of lone tasks gains time by starting more of them. To stop that, give each job or user a group:

```stet
job = queue.add_group(weight: 15)
command = queue.add(group: job)
```

Groups and lone tasks compete as equals. A group is runnable while any member is, and its slice is the shortest among those that are. If it wins, its members compete by the same rules, and the turn is the shorter of the two lengths. In both contests, a tie goes to the lower slot, and a group has a slot that no task shares.

The time is charged to both the member and the group. A member's lag is measured against its fellow members alone, so when it leaves in debt, only they pay, and the group still owes all that it did. demo/jobs.stet runs a loop of 2 ms commands of weight 15 beside a busy task of weight 1024, where the loop's share is 1.4%. `stet run demo/jobs.stet` prints what it takes:

    as lone tasks: 25.0%
    in a group:    1.5%

## Handoffs

When a task sends a request to a server, or blocks on a lock, name the task that it's waiting for, in place of calling `pick`:

```stet
queue.sleep(client)
queue.wake(server)
next = queue.hand_off(server)  // Switch to whoever comes back, as after `pick`.
```

The named task runs now, ahead of earlier deadlines, whether it's lone or a member. Its turn is what's left of its slice and of its group's, cut to the shortest slice among all the runnable tasks. Time is charged as usual, and the next choice is an ordinary one.

**The named task doesn't always run.** The answer is that of `pick` in three cases:

- The task is asleep.
- It or its group is in debt while a runnable rival isn't. So a server that has to answer at once needs a weight that covers its work.
- It or its group would go ahead of a rival that isn't in debt and whose deadline is *at risk*. A task's deadline comes when it's owed the rest of its slice, or sooner if it has a head start (see below). It's at risk if it has come, or would have if the *surplus* were shared out by weight. That's what the runnable tasks' lags add up to, if it's more than zero, as it is after a task leaves or sleeps in debt.

So handoffs can't starve a task, even if each names a newcomer or a task that has slept off its debt.

In demo/request.stet, a client asks a server for 1 ms of work, while eight other tasks are busy. `stet run demo/request.stet` prints how long it waits:

    with pick:     25 ms
    with hand_off: 1 ms

## Waits and shares

A task that leaves or sleeps in debt has had time that the others are still owed. After a stream of those, such as a loop of commands, the busy tasks get to their deadlines with whole slices left to run. While that *backlog* is served, a new slice gets a *head start*: its deadline is counted from an earlier time, if that puts it ahead of the backlog. So a mixer doesn't wait out a long slice or a crowd of light tasks. Going ahead uses up room that only the backlog's own turns give back, so the backlog can't starve. Slices that are the shortest for their weights need the least room.

These limits remain:

- **A busy task may get as little as half of its share.** It earns at half the usual pace while there's a surplus, and tasks that come and go can take the rest. The longer its slice, the more they take. Beside a mixer and four equal tasks that take turns to run for 1 ms, it gets 29.3 s of 60 with a 3 ms slice, 14.8 s with a 100 ms slice, and 14.0 s with a 1 s slice, in turns that are up to 4 s apart. The queue can't know that the four are one job. In a group they're held to one share, and the busy task gets 29.3 s with the 1 s slice too.
- **A head start isn't a guarantee.** A mixer may wait for the backlog if the tasks that come and go have slices as short for their weights as its own. It can also wait out a long slice that had a head start itself. In 2,000 random minutes that mixed many kinds of task, the heaviest mixer waited over 10 ms in 10, and 90 ms at most.
- **An overrun can stall a mixer for about as long as the overrun,** whatever its weight, even if it slept through it or the offender is removed. The tasks that were kept waiting are owed that time, and go first. After one of eight busy tasks overruns by 1 s, a mixer waits 861 ms.

So don't charge a task for a pause that isn't its doing, such as a suspended virtual machine. Put the running task to sleep for it, and the pause is idle time:

```stet
queue.advance(time_run)  // This is the time up to the pause.
paused = queue.running()
if paused is some(task) { queue.sleep(task) }
queue.advance(pause)
if paused is some(task) { queue.wake(task) }
next = queue.pick()
```

The paused task starts a new slice. No other runnable task's lag changes, so nobody is owed the pause.

## Speed

Up to 64 tasks that may run soon are kept in a *front*, which vector instructions scan, and the rest wait in two augmented B+ trees. Shares are in 128-bit fixed point. Each group has a front and trees of its own. No call takes more than logarithmic time. That's amortized for `add`, `add_group` and `move`, which may lengthen a table: the first group in a queue that already has 100,000 tasks takes about 1 ms.

These times are from bench/main.stet, on one core of a shared Xeon server with AVX-512:

| Tasks | Groups | `pick` and `advance` | `sleep` and `wake` |
|-:|-:|-:|-:|
| 10 | 0 | 0.07 µs | 0.05 µs |
| 1,000 | 0 | 0.10 µs | 0.17 µs |
| 100,000 | 0 | 0.14 µs | 0.39 µs |
| 1,000,000 | 0 | 0.15 µs | 0.81 µs |
| 10 | 2 | 0.14 µs | 0.07 µs |
| 100,000 | 1 | 0.32 µs | 0.63 µs |
| 100,000 | 10,000 | 0.48 µs | 0.33 µs |

bench/kernel.stet makes a busy kernel's mix of calls. With the caller's own work, a turn there takes 0.31 µs with 100,000 tasks and 0.10 µs with 50, or 0.39 and 0.14 µs with only AVX2. bench/unusual.stet times other loads, of which the slowest has slices of a few nanoseconds, and takes 0.8 µs a turn.

## Memory

A task takes about 90 bytes, or up to 16 more once the queue has had a group, and a new queue or group about 3 KB. A queue keeps room for the most tasks that it has ever had.

**A group also keeps about 35 bytes for each member that it had at its fullest,** even after they've all left. So moving 20,000 tasks through 20 groups that are kept takes about 13 MB more, and 100,000 through 100 about 350 MB. Only `remove_group` frees that. To shrink a group that's still needed, move its members to a new one and remove the old one. The members keep their lags, but the new group starts with no lag and no charged time, so do that while `group_lag` isn't below zero, or the job escapes its debt.

## What's proved

These hold after any series of calls, with any number of tasks and groups. The proofs cover the code that runs, including the vector scans and the trees. The claims are in fairqueue.stet, core/contest.stet and proved.stet.

A task is *in debt*, or a *debtor*, while its lag is below zero. The rules on choices, handoffs, lags and debts compare a task only with its *rivals*. Groups and lone tasks are each other's rivals, and there a group counts as one task. A member's rivals are its fellow members, who share only the time that their group runs for.

**It isn't proved that a task gets its share, or how soon it runs.** The rules below allow a task that's owed time to be passed over for any length of time. That no task starves, and that short turns are prompt, is only tested.

- **The choice.** `pick` chooses a runnable task whenever there's one, and never a sleeper. Among rivals that aren't in debt, the earliest virtual deadline wins, counting any head start, and a tie goes to the lower slot. It chooses a debtor only if its runnable rivals are all in debt too, and then the one that will have paid first. A turn is never empty, or longer than the task's slice.
- **Handoffs.** `hand_off` runs the named task if it's awake, and neither it nor its group is in debt or would go ahead of a rival whose deadline is at risk. It never passes over such a rival, unless that rival is in debt. If it runs another task, that's the one that the rule above chooses. Risk is judged by a running total of the lags, and that the total is right is only tested. Like `pick`, it runs somebody whenever it can, never a sleeper, and a debtor only if its runnable rivals are all in debt too. It wakes nobody, and its turn is never empty, or longer than the task's slice.
- **Lags.** While a task runs, its lag falls by all of that time, and it and its runnable rivals earn lag in proportion to their weights. If it wasn't in debt when it was chosen, they earn from half of that time to all of it between them, apart from rounding. What sleepers earn comes on top of that.
- **Debts.** A sleep pays off no more of the sleeper's debt than its own length, whatever the other tasks do, and however its own weight, slice and group change meanwhile. More generally, no task's or group's debt is ever paid off faster than time passes, give or take one part in a million for rounding. That a sleeper pays only at the pace of its own share is only tested.
- **The accounts.** Time charged to tasks, including removed ones, plus idle time equals elapsed time exactly. `advance` gives all of its time to the running task and its group, or to idle time if there's none. No other call, even `move` or `hand_off`, changes the lag or the charged time of a group or a task that stays in the queue.
- **Tasks.** A new task is runnable and has no lag. It keeps the weight, the slice and the group that it was last given, and a move neither wakes it nor puts it to sleep. Once chosen, it's the running task until the next `pick` or `hand_off`, unless it sleeps, or is moved or removed. A removed task's id is never valid again.
- **Groups.** A new group is empty and has no lag. It keeps the weight that it was last given, and is runnable exactly while a member is. While it waits for its turn, none of its members' lags moves. A removed group's id is never valid again.
- **Refusals.** A call that changes the queue is refused only for the reasons under "Using it", and then changes nothing.
- **No hangs.** Every call that changes the queue ends, and only `add`, `add_group` and `move` allocate.
- **No panics, with four exceptions.** Given numbers within their types' ranges, no index is bad and no sum overflows. These four aren't ruled out, and would panic. The tests try the first two, with the emptiest trees and the largest numbers.
  - The trees run out of reserved nodes.
  - A lag, or the total of the lags, outgrows its type, alone or when it's added to the virtual clock.
  - One of five additions that are checked at run time overflows, such as the count of a slot's reuses, which would take 2^63.
  - The stack runs out, in a recursion that makes a call or two for each level of a tree.

## What's only tested

- **Turn lengths and exact lags.** They're compared, along with the choices, with a plain scheduler that visits every task (tests/plain.tests). That also covers the exact pace at which tasks earn, that a sleeper's lag does fade, and how much of its slice a task has left and what head start it has, which its deadline is counted from. tests/plain_groups.tests adds groups to it, which covers a group's slice, when a group or a moved task starts a new one, and that a turn is the shorter of the two lengths.
- **A handoff's turn.** The plain scheduler also covers its exact length, and that a named debtor does run when its rivals are all in debt too. However a fixed set of runnable tasks are named, none gets more than one of its slices beyond its ideal share.
- **Shares.** These are with no handoffs, except for the last. If no turn is overrun, each of a fixed set of runnable tasks stays within two of its own slices of its ideal share, and no debt outgrows the longest slice. A stream of newcomers starves nobody. Sleeping after each turn gains a task nothing against a rival that stays runnable. If the rival blocks now and then, the task gets no more than its share plus the time that the rival is blocked. Members that stay runnable keep as close to their shares of their group's time. However a job adds, replaces, changes, wakes and hands off to its members, a busy rival stays within two of the longest slices of its share.
- **Starvation and waits.** In tests/starvation.tests, a busy task, lone or a member, keeps within a few slices of half its share while others are replaced, changed, woken and named in handoffs at random. In tests/promptness.tests, the heaviest mixer runs within 10 ms beside a crowd of equal busy tasks and one loop or ring, of random sizes, weights and slices, with handoffs and without. It also checks the limit on overruns, and the way to report a pause.
- **Logarithmic time.** The trees are proved to stay balanced, but the time that a call takes is only measured. test/growth.stet fails if any of fourteen kinds of work is 50 times slower with 100,000 tasks than with 200, whether they're lone, in one group or in groups of ten. That catches a scan of every task, but may miss milder growth.
- **Scale.** With a hundred thousand tasks, test/agreement.stet compares every choice and turn length with a simple scheduler that's built on sorted maps, with and without AVX-512. test/group_agreement.stet does that with 1, 300 and 10,000 groups. Both have runs with handoffs and without. test/scale.stet checks shares, the accounts, that short turns are prompt, even beside a backlog of all the tasks, and a handoff to each task in turn. test/answers.sh checks that the benchmarks still get their recorded answers.

A change to a scheduling rule has to be made in tests/plain.tests and test/sorted_queue.stet too, or for groups in tests/plain_groups.tests and test/sorted_groups.stet. Record test/answers.txt again only once both agree with the queue.
