# Notes

## Open questions about the spec
- **How brief is a brief sleep?** The spec sets no threshold, so there is none. A sleeper's debt fades as it goes without its share, and never faster than time passes.
- **Who runs when every runnable task is in debt?** That happens when the tasks that are owed time sleep or leave. Idling would waste the processor, and canceling the debts would let a brief sleep erase them. So the task that's closest to its share runs, and stays in debt.
- **Should a sleeping debtor still count toward the total weight?** It doesn't, so while a heavy task is blocked, a sleeper can earn more than it would awake. With weights of 88,761, 1,024 and 512, where the first blocks for 0.1 ms after each 3 ms, the second gets 4% of the processor by sleeping after each turn, and 3% by staying awake. Counting it until it has paid would close that gap, but `advance` would then have to find each nap that ends, and could no longer promise logarithmic time.
- **Who pays when a task leaves in debt?** The tasks that stay do: while their lags add up to more than zero, they earn time at half the usual rate. So a task that competes with a stream of short-lived ones may get as little as half of its share, as it does when they have short slices and each leaves after one turn. At the full rate, that surplus would never be paid off, and newcomers would wait behind the tasks that hold it.
- **Should a queue refuse another queue's ids?** It doesn't, since the spec has one processor, and may take such an id for one of its own tasks. To tell them apart, `new` would need a number from the caller.

## Rules that must always hold
1. A task that has had more than its share is never chosen while a runnable one is owed time.
2. Of the tasks that aren't ahead of their share, the one with the earliest virtual deadline is chosen, so a task that asks for short turns gets them promptly.
3. A brief sleep can't erase a task's debt, whether the sleep is its own or another task's.
4. Time charged to tasks plus idle time equals elapsed time exactly.
5. Tasks that stay runnable share the processor by weight, and none of them starves.
6. A choice takes logarithmic time, even with a hundred thousand tasks.

## Other rules
- A new task starts with no lag.
- A tie between deadlines goes to the task with the lower slot.
- Every `pick` is a fresh choice. A task that's interrupted keeps the rest of its slice, and one that wakes or changes its slice starts a new one.
- A turn ends early if a task with an earlier deadline will become eligible, but isn't cut below the shortest slice among the runnable tasks. A debtor's turn ends in the same way when any other task will become eligible.
- A sleeper's credit fades just as a debt does, so a long sleep leaves neither.
- However light the runnable tasks are, a sleeper's lag fades no faster than time passes. Its top pace is its weight divided by the power of two that the weight rounds up to, so that's all of the time for a weight of 1024, and half for 1025.
- Idle time fades a sleeper's lag only while no task is runnable. It never changes a runnable task's lag.
- Lags needn't add up to zero, since a task that sleeps or leaves doesn't hand its lag to the others.
- While every runnable task is in debt, they earn time faster, but never faster than it passes. A debtor that runs alone keeps its debt.
- Putting a sleeper to sleep, or waking a task that's awake, does nothing.
- Memory is reused, but never given back.
