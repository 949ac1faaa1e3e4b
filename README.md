# What to Do Next

`next` is a task list that passes deadlines back through prerequisites. It works out the latest day
each task can start, ranks those that are ready, and opens each session with what has become
possible or urgent since the last one.

Build it with `stet build -o out/next`, and put that folder on your PATH. On January 6, 2027:

    $ next add Ship 2.0 --estimate 1d --due 2027-01-12
    $ next add Build sync --estimate 3d --blocks 1
    $ next add Get an API key --estimate 30m --blocks 2
    $ next add Pay rent --estimate 15m --due mon
    $ next add Renew the domain --hide-until +2w
    $ next
    Do next:
    1.  #3  Get an API key  30m  start by Fri 2027-01-08 for #1 Ship 2.0, due Tue 2027-01-12; holds up 2 tasks
    2.  #4  Pay rent        15m  start by Mon 2027-01-11, due Mon 2027-01-11

    2 ready, 2 blocked, 1 hidden.

After `next done 3`, the next session begins:

    Since your last session:
    #2  Build sync  unblocked

## Commands
| Command | What it does |
|-|-|
| `next [--top COUNT]` | Starts a session: the news, and then the top 10 tasks that are ready |
| `next add TITLE...` | Adds a task. It takes `--estimate`, `--due`, `--hide-until`, `--needs` and `--blocks` |
| `next edit NUMBER` | Changes a task. It takes the same options, and `--title` and `--drop-need` |
| `next done NUMBER...`, `reopen`, `delete` | Finishes, reopens or deletes tasks |
| `next undo` | Reverses the last change. Run it again to go further back |
| `next why NUMBER` | Compares a task with its neighbors in the ranking, and traces its deadline |
| `next list [--done]` | Lists all the open tasks, or the finished ones |

An estimate is like `30m`, `2h` or `1d4h`, where a day is 8 hours, and it's 1h if you give none. A
date is `2027-01-15`, `today`, `tomorrow`, `fri`, `+3d` or `+2w`, and `none` clears one.

The task that has to start soonest is ranked first, and those with no deadline last. Ties go to the
one that holds up more tasks, then to the quicker, and then to the older.

Tasks are kept in tasks.json, in `$NEXT_DIR`, or else `$XDG_DATA_HOME/next`, or else
`~/.local/share/next`. The exit code is 1 for a refusal, 2 for a bad argument or setting, and 3 if
that file can't be read or saved. NOTES.md has the finer rules.

## What's proved
- The ranking holds no task that's blocked, hidden or done, and every task that's ready. No task is
  ranked below one that can start later.
- An open prerequisite is at least as urgent as any open task that waits on it, along any chain of
  open tasks.
- A task's latest start is early enough for its own due date and for all that waits on it, and is
  no earlier than one of those forces. Its soonest finish is the first that today, its hiding and
  its prerequisites allow.
- No list of tasks has a circle. A saved file is checked for one each time that it's read.
- A new task's number is higher than any given out before, and no run lowers that mark.
- An undo that succeeds brings back exactly the tasks from before the change.

## What's only tested
- The news, and calling a task urgent or late from the times above.
- The order of ties, and all that's printed.
- Reading dates and estimates, and converting between dates and working time.
- That each command makes the change that it names, that only a real circle is refused as one, that
  undo isn't refused, and that a refused command saves nothing.
- That a crash, a failing disk or a second terminal loses no confirmed change.

The tests compare the whole program with a plain model, on generated commands over several days,
and run each command on 10,000 tasks, where none takes over a second.
