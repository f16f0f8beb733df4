# Notes

README.md explains the terms that are used here.

## Rules that must always hold
Rules 1, 2, 3 and 5 hold among the groups and lone tasks, where a group counts as one task, and among each group's members.

1. A task that has had more than its share is never chosen while a runnable one is owed time, even by a handoff.
2. Of the tasks that aren't ahead of their share, the one with the earliest virtual deadline is chosen, and a handoff is the one exception. So a task that asks for short turns gets them promptly, even beside tasks that come and go, within the limits that README.md gives.
3. A brief sleep can't erase a task's debt, whether the sleep is its own or another task's.
4. Time charged to tasks plus idle time equals elapsed time exactly. A member's time is charged to its group too, and counts once.
5. Tasks that stay runnable share the processor by weight. No runnable task starves, whatever is handed off, and however others come, go, sleep and wake.
6. A call takes logarithmic time, even with a hundred thousand tasks, whether they're lone, in one group or in ten thousand. A queue that never has a group or a handoff pays next to nothing for them, in time or memory.
7. Only the passing of time changes the lag or the charged time of a group or a task that stays in the queue. So no job gains time by having more tasks in its group, or by replacing them.
8. A refused call changes nothing, and only adding a task, creating a group and moving a task may allocate memory.
9. Tasks that are all there from the start, and stay runnable and unchanged, never have a head start.

## Slices and turns
- Every `pick` or handoff is a fresh choice, whether or not anything is running, and a handoff may name the running task.
- A task that's interrupted keeps the rest of its slice, and so does one whose weight changes. A task starts a new slice when it has used one up, wakes, changes its slice or is moved.
- A group starts a new slice when it has used one up, when it wakes, or when a call leaves its runnable members' shortest slice different.
- A turn from `pick` ends early if a task with an earlier deadline will become eligible, but isn't cut below the shortest slice among the runnable tasks. A debtor's turn ends in the same way when any other task will become eligible.

## Lags
- Lags needn't add up to zero, since a task that sleeps or leaves doesn't hand its lag to the others.
- While every runnable task is in debt, they earn time faster, but never faster than it passes. A debtor that runs alone keeps its debt.
- There's no threshold for a brief sleep. A sleeper's debt or credit fades as it goes without its share, so a long sleep leaves neither.
- However light the runnable tasks are, a sleeper's lag fades no faster than time passes. Its top pace is its weight divided by the power of two that the weight rounds up to, so that's all of the time for a weight of 1024, and half for 1025.
- A sleeping debtor doesn't count toward the total weight. So while a heavy task is blocked, a sleeper can earn a little more than it would awake.
- Idle time fades a sleeper's lag only while no task is runnable. It never changes a runnable task's lag.
- A group with no runnable member is asleep, even when it's empty, and its lag fades as a sleeper's does. Meanwhile its members' lags fade as sleepers' do when nothing is runnable. While it's runnable, only the time that it runs for moves their lags.

## Risk and head starts
- A deadline is at risk if it's no later than the virtual clock plus the surplus for each unit of weight, rounded down.
- The *lead* is how far before the virtual clock a new slice may be counted from.
- A task that's chosen, by `pick` or by a handoff, is *in its turn* unless it has a head start, or there's a lead and its deadline is before the backlog's, which is at risk. The backlog's deadline is that of the last task that was chosen in its turn.
- The lead grows by twice the clock's step while a task runs in its turn, there's a surplus and the backlog's deadline is at risk. It shrinks by as much as that deadline moves on. It stops at what a head start can hold, which is 2^43 ns for each unit of weight.
- A slice gets its head start when it begins, and keeps it until it ends, even through a change of weight. It's the lead less the task's credit for each unit of weight, if that's above zero, rounded down to a 2^20th of a nanosecond. The slice gets none unless that puts its deadline before the backlog's.

## Other rules
- Putting a sleeper to sleep, waking a task that's awake, or moving a task to where it already is does nothing.
- If the running member sleeps, or is removed or moved, nothing runs until the next choice, even if its group is still runnable.
- Time that was charged to a group stays there when a member leaves. When the group is removed, that time isn't added to `charged_to_removed`.
- A sleeper counts as a member, so its group can't be removed.
- A move that's given both a removed task and a removed group is refused for the task.
- Keeping different queues' ids apart is the caller's job. A queue may take another's id for one of its own.
