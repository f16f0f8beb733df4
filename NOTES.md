# Notes

## Open questions about the spec
- **How brief is a brief sleep?** The spec sets no threshold, so there is none. A sleeper's debt fades as it goes without its share, and never faster than time passes.
- **Who runs when every runnable task is in debt?** That happens when the tasks that are owed time sleep or leave. Idling would waste the processor, and canceling the debts would let a brief sleep erase them. So the task that's closest to its share runs, and stays in debt.

## Rules that must always hold
1. A task that has had more than its share is never chosen while a runnable one is owed time.
2. Of the tasks that aren't ahead of their share, the one with the earliest virtual deadline is chosen, so a task that asks for short turns gets them promptly.
3. A brief sleep can't erase a task's debt, whether the sleep is its own or another task's.
4. Time charged to tasks plus idle time equals elapsed time exactly.
5. Tasks that stay runnable share the processor by weight, and none of them starves.
6. A choice takes logarithmic time, even with a hundred thousand tasks.
