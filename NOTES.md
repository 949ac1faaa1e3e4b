# Notes

## Open questions
SPEC.md is silent on these. Each has the answer that the program gives today.

- **What is a session?** A run of `next` with no command. Other commands don't use up its news.
- **Do weekends count?** Yes. Every calendar day holds 8 hours of work, and all of today's are
  taken to be left, whatever the time.
- **Do tasks compete for the same hours?** No. Only prerequisites delay a task, and they're counted
  along the longest chain. So a task that's called late can't be on time, but a person with too
  much to do isn't warned, even if it's all for one goal. A one-day task with three one-day
  prerequisites is taken to need two days, and not four. The alternative is to add up the hours.
- **May a hidden task be named?** Yes, in a warning that it will be late, and as the reason that
  another task is urgent. Keeping quiet about it would cost the deadline.
- **Is a slip that was undone news?** Yes. A task counts as unblocked or woken if it was blocked or
  hidden at any time since the last session. The alternative is for undo to take that back too.
- **Does a chain outlast its middle task?** No. Once that's deleted or marked as done, what waited
  on it doesn't wait on its prerequisites, and they lose that deadline, with no warning. The
  alternative is to join the two ends, or to refuse.
- **May a title's words follow an option?** Yes, so `add Ship --needs 1 2` adds "Ship 2", which
  needs only #1. The alternative is to refuse that, or to require quotes around a title.
- **May a session hold up other terminals?** Yes. While its output is stalled, as by a pager that's
  full, changes and other sessions wait. The alternative is to print outside the lock, at the risk
  of repeating news.

## Rules that must always hold
1. I'm never told to do a task that's blocked, hidden or done, and no task that's ready is left out
   of the ranking.
2. A prerequisite is always at least as urgent as anything that waits on it.
3. No task ever waits on itself, however long the circle.
4. A task's number is never given to another task, even after a deletion or an undo.
5. Undo puts my tasks back exactly as they were, and a command that's refused changes nothing.
6. I hear about each task that has become unblocked, woken or doomed since my last session.
7. A change that was confirmed is never lost, whether to a crash or to a second terminal.

## Other rules
- A task is on time if it's finished on its due date, and is shown from its `--hide-until` date on.
- Today is the date in the local time zone. A weekday's name means the first such day after today.
- If a command waits past midnight, a date such as `tomorrow` still counts from the day on which it
  was typed. Everything else goes by the new day.
- Latest starts are compared to the minute, so of two tasks that are due on one day, the longer is
  ranked first.
- The news has four kinds: unblocked, woke up, has to start today, and will be late. Each is told
  once, and again only if it stops being true and then comes back.
- A task that's unblocked while hidden isn't news until it wakes. One that wakes while blocked is,
  with what it waits for.
- Only a task's own due date makes it late. Its prerequisites show how many days behind they are.
- A change says at once what follows from it, and the next session says so again if it still holds.
- If a session can't be printed, it exits with 3 and its news is kept. A change is saved before it's
  confirmed, so it stands even if the confirmation can't be printed, which exits with 101 or 141.
- A blocked or hidden task can be marked as done.
- Links to finished tasks are kept, and count toward a circle, since the task could be reopened.
- If an option that takes one value is given twice, the last one counts.
- If one edit both drops a prerequisite and adds it, the prerequisite stays.
- A command that names several tasks changes all or none, and is undone as one.
- Undo skips sessions and commands that changed nothing. It has no limit, and there's no redo. So a
  deleted task stays in the file's history.
- The count at the end of a session calls a task hidden if it's both hidden and blocked.
- A file that's damaged, or has fields from a later version, is reported and never overwritten. It
  counts as damaged if a hand edit has put a task above one of its prerequisites.
- The tasks' folder may be a symbolic link, but tasks.json may not be one that leads out of it.
