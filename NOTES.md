# Notes

## Open questions about the spec
- **Must a mixer run within 10 ms beside every mix of tasks?** It does in the cases that were asked for, but README.md lists mixes in which it may not. A task's deadline is fixed when its slice begins, so one that just misses a head start waits for the backlog. Closing that would take deadlines that change while their tasks wait.

## Rules that must always hold
Rules 1, 2, 3 and 5 hold among the groups and lone tasks, where a group counts as one task, and among each group's members.

1. A task that has had more than its share is never chosen while a runnable one is owed time, even by a handoff.
2. Of the tasks that aren't ahead of their share, the one with the earliest virtual deadline is chosen, so a task that asks for short turns gets them promptly, even beside tasks that come and go. A handoff is the one exception.
3. A brief sleep can't erase a task's debt, whether the sleep is its own or another task's.
4. Time charged to tasks plus idle time equals elapsed time exactly. A member's time is charged to its group too, and counts once.
5. Tasks that stay runnable share the processor by weight. No runnable task starves, whatever is handed off, and however others come, go, sleep and wake.
6. A call takes logarithmic time, even with a hundred thousand tasks, whether they're lone, in one group or in ten thousand.
7. No job gains time by having more tasks in its group, or by replacing them. Adding, removing, moving, reweighting, waking or putting to sleep a member never changes the lag of a group, or of any task that stays.
8. A refused call changes nothing, and only adding a task, creating a group and moving a task may allocate memory.
9. A queue that never has a group pays next to nothing for them, in time or memory, and they change none of its answers. The same goes for handoffs, in a queue that's never given one.
10. A handoff itself changes no lag and no charged time.
11. Tasks that are all there from the start, and stay runnable and unchanged, never have a head start.

## Other rules
- A new task starts with no lag.
- A tie between deadlines goes to the lower slot. A group has a slot too, from the same series as the tasks.
- There's no threshold for a brief sleep. A sleeper's debt fades as it goes without its share, and never faster than time passes.
- When every runnable task is in debt, `pick` chooses the one that's closest to its share, which stays in debt.
- A sleeping debtor doesn't count toward the total weight. So while a heavy task is blocked, a sleeper can earn a little more than it would awake.
- Those that stay pay for a task that leaves in debt: while their lags add up to more than zero, they earn time at half the usual rate. A group confines that cost to its own members.
- Keeping different queues' ids apart is the caller's job. A queue may take another's id for one of its own.
- Every `pick` is a fresh choice. A task that's interrupted keeps the rest of its slice, and one that wakes or changes its slice starts a new one.
- A turn from `pick` ends early if a task with an earlier deadline will become eligible, but isn't cut below the shortest slice among the runnable tasks. A debtor's turn ends in the same way when any other task will become eligible.
- A sleeper's credit fades just as a debt does, so a long sleep leaves neither.
- However light the runnable tasks are, a sleeper's lag fades no faster than time passes. Its top pace is its weight divided by the power of two that the weight rounds up to, so that's all of the time for a weight of 1024, and half for 1025.
- Idle time fades a sleeper's lag only while no task is runnable. It never changes a runnable task's lag.
- Lags needn't add up to zero, since a task that sleeps or leaves doesn't hand its lag to the others.
- While every runnable task is in debt, they earn time faster, but never faster than it passes. A debtor that runs alone keeps its debt.
- A deadline is at risk if it's no later than the virtual clock plus the surplus for each unit of weight, rounded down. The surplus is what the runnable rivals' lags add up to, if that's more than zero.
- A slice gets its head start when it begins, and keeps it until it ends, even through a change of weight. It's the lead less the task's credit for each unit of weight, if that's above zero, rounded down to a 2^20th of a nanosecond. The slice gets none unless that puts its deadline before the backlog's.
- The backlog's deadline is that of the last task that was chosen in its turn, by `pick` or by a handoff. A task is out of turn if it has a head start, or if there's a lead and its deadline is before the backlog's, which is at risk.
- The lead grows by twice the clock's step while a task runs in its turn, there's a surplus and the backlog's deadline is at risk. It shrinks by as much as that deadline moves on. It stops at what a head start can hold, which is 2^43 ns for each unit of weight.
- Putting a sleeper to sleep, or waking a task that's awake, does nothing.
- Memory is reused, and never given back, except that removing a group frees what the group itself held, including its room for past members.

## Rules for groups
- A group starts empty, with no lag. Groups don't nest, and each counts toward the limit on tasks.
- If a group wins a choice, its members compete by the same rules, and the turn is the shorter of the two lengths.
- A group is runnable while any member is. Otherwise it's asleep, even when it's empty, and its lag fades as a sleeper's does.
- A group's slice is the shortest among its runnable members. It starts a new one when it wakes, or when a call leaves that shortest slice different.
- If the running member sleeps, or is removed or moved, nothing runs until the next choice, even if its group is still runnable.
- A member's lag is measured against its fellow members alone. While the group is runnable, only the time that it runs for moves their lags. While it's asleep, their lags fade as sleepers' do when nothing is runnable.
- A task that's moved keeps its id, weight, slice, charged time and lag, stays awake or asleep, and starts a new slice. Time that was charged to a group stays there. Moving a task to where it already is does nothing.
- A group can't be removed while it has any member, even a sleeper. Its charged time is returned, and isn't added to `charged_to_removed`. Its id is never valid again.
- A move that's given both a removed task and a removed group is refused for the task.

## Rules for handoffs
- A handoff is made in place of a choice, whether or not anything is running. The named task runs now, ahead of earlier deadlines, and a task that it interrupts keeps the rest of its slice.
- The answer is that of an ordinary choice if the named task is asleep, and it stays asleep.
- It's also an ordinary choice if the named task is in debt while a runnable rival isn't, or if its group is. A member's rivals are its fellows, and a group's are the other groups and the lone tasks. A rival with a lag of exactly zero isn't in debt. If the rivals are all in debt too, the named task runs.
- It's an ordinary choice too if the named task, or its group, would go ahead of a rival that isn't in debt and whose deadline is at risk. A newcomer is no exception.
- The turn is what's left of the named task's slice, or a new slice if none is left. It's cut to the shortest slice among all the runnable tasks in the queue, and a member's is also cut to what's left of its group's slice, counted in the same way.
- The running task may be named, and carries on with the rest of its slice by the same rules.
- A handoff is for one turn, and isn't remembered, even if the named task couldn't run. Time is charged as usual.
- A handoff to a removed task is refused, so whoever was running runs on.
