# Notes

## Open questions
SPEC.md is silent on these. Each has the answer that the program gives today.

- **What is a session?** A run of `next` with no command. Other commands don't use up its news.
- **Do weekends count?** Yes. Every calendar day holds 8 hours of work, and all of today's are
  taken to be left, whatever the time.
- **Do tasks compete for the same hours?** No. Only prerequisites delay a task, and they're counted
  along the longest chain. So a task that's called late can't be on time, but a person with too
  many separate tasks for one day isn't warned.
- **May a hidden task be named?** Yes, in a warning that it will be late, and as the reason that
  another task is urgent. Keeping quiet about it would cost the deadline.

## Rules that must always hold
1. I'm never told to do a task that's blocked, hidden or done, and no task that's ready is left out
   of the ranking.
2. A prerequisite is always at least as urgent as anything that waits on it.
3. No task ever waits on itself, however long the circle.
4. A task's number is never given to another task, even after a deletion or an undo.
5. Undo puts my tasks back exactly as they were, and a command that's refused changes nothing.
6. I hear about each task that has become unblocked, woken or doomed since my last session.
7. A change that was confirmed is never lost, whether to a crash or to a second terminal.
