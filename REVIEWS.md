# Reviews

## 2027-01-07, after handoffs were added
I found two bugs, and both need tasks that sleep and wake in turn. Weights are 1024 and slices 3 ms unless given, and tasks are lone and added in the order given.

**What I tried,** from callers outside the project: pipelines of 2 to 20 tasks beside busy ones, with `pick` and with `hand_off`, lone and in groups; a mixer beside long slices and short-lived commands; and the gaps that NOTES.md names. These showed nothing wrong: 40 million random steps with up to 100,000 tasks and numbers of every size, checked (by sample at the largest size) for debtors going first, the accounts and a handoff's answer; the time limit with the extreme weights; times for 10,000 to a million equal tasks, lone and in groups; and the three demos.

### Bug 1: Handoffs among four tasks starve a busy task for ever
**Input.** Add a task Busy, which never sleeps, and then A, B, C and D. Put B, C and D to sleep, and hand off to A. Then pass a request round A, B, C, D, A, …, just as README.md's section on handoffs shows, for 60 s:

```stet
queue.advance(1_000_000)
queue.sleep(current)
queue.wake(next)
turn = queue.hand_off(next)  // Switch to whoever comes back, and call `pick` if a turn runs out.
```

**The right answer.** Busy gets at least 12 s, which is its share even if all five tasks were always runnable. With `pick` in place of `hand_off`, it gets 30 s. SPEC.md says that a task that has had more than its share is never chosen while a runnable one is owed time. Rule 5 in NOTES.md says that no task starves, and README.md says that a handoff doesn't enlarge a task's share.

**What it did.** Every handoff ran the named task, and no turn ran out. Busy got **0 ns**, and its lag rose to 15 s, while A got 15 s. After an hour Busy still had 0 ns. No task is added during the run, so this isn't the gap about newcomers that NOTES.md names.

- The harm outlasts the handoffs. After the 60 s, put A to D to sleep, add a mixer with a 0.5 ms slice, and call only `pick`. The mixer waits **15 s** for its first turn.
- Busy also gets nothing if all five are in one group, if A to D each have a group of their own, or if there are three of weight 2048 in place of the four. Twenty tasks that work for 50 µs each, beside eight busy ones, are never refused a handoff either.
- With just A and B, Busy gets 25.7 s, against 30 s with `pick`. With A to D in one group and Busy outside it, it gets its 30 s.

### Bug 2: Beside tasks that take turns to sleep, a long slice holds up a mixer and loses half its time
**Input.** There are no handoffs here, and no turn is overrun. Add Batch, which never sleeps, with a 100 ms slice. Add Mixer, with a 0.5 ms slice, which runs for 0.2 ms and then sleeps for 8 ms. Add A, B, C and D, of which one is awake at a time: when it has run for 1 ms, it sleeps and the next wakes. Call `pick` after each event and each turn, for 60 s.

**The right answer.** Mixer runs within a few milliseconds of waking, since SPEC.md says that tasks asking for short turns get them promptly. Batch gets about the same time whatever its slice, since README.md says that a shorter slice gets "prompter turns but no more time".

**What it did.**

| Batch's slice | Mixer's longest wait | Batch's time |
|-:|-:|-:|
| 3 ms | 0 | 29.3 s |
| 100 ms | **90 ms** | **13.8 s** |
| 1 s | **987 ms** | **13.0 s** |

With one busy task in place of A to D, Mixer never waits and Batch gets 29.3 s at all three slices. A loop of 2 ms commands in their place gives waits of 0, 90 and 992 ms. Each choice does follow the rule on deadlines, so a cure may change answers that earlier tickets asked to keep.

### For the owner to decide
These are documented, but could hurt a user.
- **A handoff doesn't help a lock's holder that has just used up a turn,** since it's then in debt, though the ticket says that the named task runs now. Beside eight busy tasks, with a handoff to it at every choice, a holder waited 24 ms. One of weight 15 waited 1.5 s.
- **Handing every turn to a newcomer starves the older tasks.** With a new 1 ms task each time, a busy task got 0 ns in 60 s, and was left owed 15 s, as in bug 1.
- **A mixer waits for its group's debt.** Beside nine busy tasks, its longest wait was 3 ms. When it shared a group with one of them, that was 14 ms, or 24 ms if that one had a 100 ms slice.

## 2027-01-07, a second look
I found one more bug. The code hasn't changed since the review above, so bugs 1 and 2 stand. The defaults are as above.

**What I tried,** from callers outside the project: a heavy mixer beside crowds of light tasks; overruns; old debts; and the memory that moves use. These showed nothing wrong:
- 28 million choices and handoffs, compared for who runs and for how long with a plain scheduler of my own, along with the lags. The queues had up to 1,200 tasks and 80 groups, with many ties, extreme weights and slices, moves, overruns, and crowds that sleep or leave at once.
- 12,000 mixes of busy tasks and tasks that sleep independently of each other, lone or each in a group. A busy task always got its share, no sleeper got more for its weight, and a heavy mixer waited 6.1 ms at most.
- The slowest single call, leaving out those that allocate, as crowds sleep, wake, change and leave. It took 12 µs with 1,000 tasks, 34 µs with 100,000 and 45 µs with a million.
- README.md's first example, through `stet add`, with and without AVX-512.

### Bug 3: Beside a loop of commands, light tasks hold up the heaviest mixer for seconds
**Input.** There are no handoffs, groups or overruns, and no slice is longer than the default. Add N tasks of weight 15 that never sleep. Add Mixer, with the greatest weight, 2^20, and a 0.5 ms slice. It runs for 0.2 ms and then sleeps for 8 ms. Add a command, and whenever it has run for 2 ms, remove it and add another. Call `pick` after each event and each turn, for 60 s, or for an hour with 100,000 tasks.

**The right answer.** Mixer runs within a few milliseconds of waking, as it does with one busy task in place of the commands. SPEC.md and rule 2 in NOTES.md say that a task that asks for short turns gets them promptly. With N = 1,000, its weight entitles it to 98% of the processor, and it asks for 2.4%. NOTES.md says that the tasks that stay pay for one that leaves in debt, but only by earning at half the rate.

**What it did.** Mixer's longest wait is about 3 ms for each light task, and it's owed time all the while. A weight of 88,761 gives the same waits.

| N | Beside one busy task | Beside the commands |
|-:|-:|-:|
| 8 | 2 ms | 18 ms |
| 100 | 0 | **286 ms** |
| 1,000 | 0 | **2.9 s** |
| 100,000 | 0 | **291 s** |

- It depends on how seldom a command is interrupted, and above, none is. With commands of random lengths from 1 to 3 ms, this mixer hardly waits. But one that sleeps for 200 ms, as an editor does between keys, waits 0.26 s with N = 100, and about 2 s with N = 1,000, on each of five seeds.
- No task has to leave. A pool of 1,000 threads that take turns to run for 2 ms, one awake at a time, gives the same waits for N up to 1,000.
- Putting the commands in a group of their own avoids it. Putting everything in one group doesn't always: with N = 1,000 and commands of 0.1 to 0.5 ms that have 0.5 ms slices, the editor waits 2.8 s.
- It's like bug 2, in that each choice follows the rule on deadlines. But there the wait is one long slice, and here it's many ordinary ones, so try a cure on both.

### For the owner to decide
These follow from documented rules, but could hurt a user.
- **One task's overrun stalls a mixer that slept through it.** One of eight busy tasks overran its turn by 1 s. A mixer of weight 2^20 that woke then waited 861 ms, even if the offender was removed first. After an overrun of 60 s, as when a virtual machine is paused, it waited 52 s.
- **A debt lasts as long as its task runs alone.** A task ran for 1 s in one turn, its only rival left, and it ran alone for a day. It still owed 500 ms, and waited that long behind the next newcomer.
- **One light member with a short slice can multiply the switches.** Two busy tasks have 100 ms slices, and one is in a group. With a busy lone task of weight 1 and a 0.1 ms slice, there were 892 switches in 60 s. With that task in the group, there were 600,000.
- **A group keeps about 35 bytes for each member that it had at its fullest,** until it's removed. Moving 100,000 tasks through 100 groups left about 370 MB allocated, where README.md's figures suggest 11 MB.
