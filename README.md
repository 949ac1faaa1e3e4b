# What to Do Next

`next` is a task list that passes deadlines back through prerequisites. It works out the latest day
each task can start, ranks those that are ready, and opens each session with what has become
possible or urgent since the last one.

Build it with `stet build -o out/next`, and put that folder on your PATH. On January 6, 2027:

    $ next add Ship 2.0 --estimate 1d --due 2027-01-12
    $ next add Build sync --estimate 3d --blocks 1
    $ next add Get an API key --estimate 30m --blocks 2
    $ next add Pay rent --estimate 15m --due mon
    $ next add Renew the domain --hide-until +2w
    $ next
    Do next:
    1.  #3  Get an API key  30m  start by Fri 2027-01-08 for #1 Ship 2.0, due Tue 2027-01-12; holds up 2 tasks
    2.  #4  Pay rent        15m  start by Mon 2027-01-11, due Mon 2027-01-11

    2 ready, 2 blocked, 1 hidden.

After `next done 3`, the next session begins:

    Since your last session:
    #2  Build sync  unblocked

## Commands
| Command | What it does |
|-|-|
| `next [--top COUNT]` | Starts a session: the news, and then the top 10 tasks that are ready |
| `next add TITLE...` | Adds a task. It takes `--estimate`, `--due`, `--hide-until`, `--needs` and `--blocks` |
| `next edit NUMBER` | Changes a task. It takes the same options, and `--title` and `--drop-need` |
| `next done NUMBER...`, `reopen`, `delete` | Finishes, reopens or deletes tasks |
| `next undo` | Reverses the last change. Run it again to go further back |
| `next why NUMBER` | Compares a task with its neighbors in the ranking, and traces its deadline |
| `next list [--done]` | Lists all the open tasks, or the finished ones |

An estimate is like `30m`, `2h` or `1d4h`, where a day is 8 hours, and it's 1h if you give none. A
date is `2027-01-15`, `today`, `tomorrow`, `fri`, `+3d` or `+2w`, and `none` clears one.
Repeat `--needs`, `--blocks` or `--drop-need` for each task. Put a title in quotes if one of its
words starts with a dash, or after `--` if the first one does.

The task that has to start soonest is ranked first, and those with no deadline last. Ties go to the
one that holds up more tasks, then to the quicker, and then to the older.

Tasks are kept in tasks.json, in `$NEXT_DIR`, or else `$XDG_DATA_HOME/next`, or else
`~/.local/share/next`. The exit code is 1 for a refusal, 2 for a bad argument or setting, and 3 if
that file can't be read or saved. NOTES.md has the finer rules.

## What's proved
The proofs cover calls that return, so they don't rule out a panic or an endless loop.

**The ranking**
- It holds each ready task once, and none that's blocked, hidden or done. No task is ranked below
  one that can start later, by the deadlines of that same list.
- Ties are broken as above, and the reason found for one task's place over another is true.
  Counting the tasks that each holds up is only tested.
- An open prerequisite is at least as urgent as any open task that waits on it, along any chain of
  open tasks.

**Deadlines,** given that tasks don't compete for hours
- A task's latest start is early enough for its own due date and for all that waits on it, and is
  no earlier than one of those forces. Its soonest finish is the first that today, its hiding and
  its prerequisites allow.
- No schedule finishes a late task on time, and one schedule finishes all the others on time.
- A task is urgent just if it's ready and its latest start is before tomorrow. Putting it off until
  tomorrow misses a due date. If nothing is urgent, doing nothing today makes no more tasks late.

**The news** compares the present with the last session, and with the moment after each change since.
- It calls a task unblocked just if it's ready and was blocked at one of those times, and woken just
  if it's open and shown and was hidden at one. It calls a task urgent or late just if it is now,
  and wasn't at one of them.
- Every run that saves carries the news over, unless it's a session that has already printed the
  page made from that news. Putting the news into words on that page is only tested.

**Changes**
- No list of tasks has a circle, and a circle that's reported is real.
- Adding or replacing a task leaves all the others alone, and removing one takes only the links to
  it. The list refuses those only for a missing task, a circle, or running out of numbers. That each
  command asks it for the right changes is only tested.
- A new task's number is higher than any given out before, and no run lowers that mark. Only an undo
  brings an old number back.
- Every save that changes the tasks adds one step of undo, or else undoes the latest. Undoing a step
  isn't refused, and brings back exactly the tasks from before it.
- A run that exits with 1 or 2 saves nothing. Any other saves at most once, and confirms a change
  only after saving. That the save holds the change that's confirmed is only tested.

**Each run**
- It starts from an empty list only if the file is missing, or holds one.
- It judges the tasks by a date that it read after them, however long it had to wait.

What's said of several runs is proved a run at a time. It supposes that each reads what the last one
saved, with no edit by hand.

## What's checked as it runs
Each time that the file is read, it's checked for a circle, a missing prerequisite, a number above
the mark, and a bad title or estimate. What an undo would bring back is checked too.

## What's only tested
- All that's printed, including "As a result", "Can't be on time", and which due date is named when
  two are equally pressing.
- Reading the command line, with its dates and estimates, and finding today's date.
- That the file reads back as it was saved.
- That a crash, a failing disk or a second terminal loses no confirmed change.

The tests run generated commands, with every option, over many days, and compare all that's printed
but its spacing with a plain model. They also run each command on 10,000 tasks. Timed by hand, none
of those takes over a second. A command takes longer for each task that it names, so finishing all
10,000 at once takes about 12 s.
