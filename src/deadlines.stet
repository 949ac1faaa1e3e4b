// Passes due dates back through prerequisites, to find the latest time that each task can start.
import ./calendar { WorkTime, end_of }
import ./task_list { Number, TaskList, Tasks }

pub data Deadline {
  start_by: WorkTime,
  goal: Number,  // The task whose due date this serves, which may be the task itself.
  via: Number?,  // The next task on the way to the goal, or none at the goal.
}

// A task has no entry if it's done, or if no due date depends on it.
pub type Deadlines = Map<Number, Deadline>

pub fn work_out(list: TaskList) -> Deadlines {
  claim are_latest(list.tasks, result)

  var deadlines = own_deadlines(list.tasks)

  // Going backward, a task's deadline is settled by the time that it's passed on.
  for at in reverse 0..list.tasks.size {
    invariant meets_due_dates(list.tasks, deadlines)
    invariant every later in at..list.tasks.size {
      is_passed_back(list.tasks, deadlines, list.tasks.key_at(later))
    }

    invariant every number, deadline in deadlines {
      is_forced(list.tasks, deadlines, number, deadline)
    }

    invariant every _, deadline in deadlines { is_settled(list.tasks, deadline, at) }

    waiting = list.tasks.key_at(at)
    deadline = deadlines.get(waiting) else continue
    needs = list.tasks.value_at(at).needs
    for index, needed in needs {
      invariant meets_due_dates(list.tasks, deadlines)
      invariant every later in at + 1..list.tasks.size {
        is_passed_back(list.tasks, deadlines, list.tasks.key_at(later))
      }

      invariant every number, each in deadlines { is_forced(list.tasks, deadlines, number, each) }
      invariant every _, each in deadlines { is_settled(list.tasks, each, at) }
      invariant deadlines.get(waiting) == deadline
      invariant every earlier in needs[..index] {
        ends_by(list.tasks, deadlines, earlier, deadline.start_by)
      }

      prerequisite = list.tasks[needed]
      if prerequisite.is_done { continue }
      inherited = Deadline {
        start_by: deadline.start_by - prerequisite.estimate,
        goal: deadline.goal,
        via: waiting,
      }

      if deadlines.get(needed) is some(known) and not inherited.is_tighter(known) { continue }
      deadlines[needed] = inherited
    }
  }

  deadlines
}

fn own_deadlines(tasks: Tasks) -> Deadlines {
  claim meets_due_dates(tasks, result)
  claim every number, deadline in result {
    deadline.via is none and is_forced(tasks, result, number, deadline)
  }

  var deadlines: Deadlines = Map()
  for number, task in tasks {
    if not task.is_done and task.due is some(due) {
      deadlines[number] = Deadline {
        start_by: end_of(due) - task.estimate,
        goal: number,
        via: none,
      }
    }
  }

  deadlines
}

// In a tie, a task's own due date wins, and then the lowest number, so that the explanation doesn't
// depend on the order in which tasks are stored.
fn Deadline.is_tighter(self, other: Deadline) -> Bool {
  (@start_by, Int(@via else 0)) < (other.start_by, Int(other.via else 0))
}

// Starting by its deadline is soon enough for a task's own due date, and for all that waits on it.
// And no deadline is sooner than it has to be.
pub spec fn are_latest(tasks: Tasks, deadlines: Deadlines) -> Bool {
  meets_due_dates(tasks, deadlines)
    and (every number, _ in tasks { is_passed_back(tasks, deadlines, number) })
    and (every number, deadline in deadlines { is_forced(tasks, deadlines, number, deadline) })
}

// The task is done, or it's finished by this time if it starts at its deadline.
spec fn ends_by(tasks: Tasks, deadlines: Deadlines, number: Number, time: Int) -> Bool {
  tasks.get(number) is some(task)
    and (task.is_done
      or (deadlines.get(number) is some(deadline) and deadline.start_by + task.estimate <= time))
}

spec fn meets_due_dates(tasks: Tasks, deadlines: Deadlines) -> Bool {
  every number, task in tasks {
    if task.due is some(due) { ends_by(tasks, deadlines, number, end_of(due)) }
  }
}

spec fn is_passed_back(tasks: Tasks, deadlines: Deadlines, waiting: Number) -> Bool {
  if tasks.get(waiting) is some(task) and deadlines.get(waiting) is some(deadline) {
    every needed in task.needs { ends_by(tasks, deadlines, needed, deadline.start_by) }
  }
}

// Starting a minute later would miss the task's due date, or the deadline of one that waits on it.
spec fn is_forced(tasks: Tasks, deadlines: Deadlines, number: Number, deadline: Deadline) -> Bool {
  task = tasks.get(number) else return false
  if task.is_done { return false }
  finish = deadline.start_by + task.estimate
  waiting = deadline.via
    else return deadline.goal == number and task.due is some(due) and finish == end_of(due)
  tasks.get(waiting) is some(next)
    and next.needs.has(number)
    and deadlines.get(waiting) is some(onward)
    and finish == onward.start_by
    and deadline.goal == onward.goal
}

// The deadline doesn't come from any of the first `unvisited` tasks, whose own may yet change.
spec fn is_settled(tasks: Tasks, deadline: Deadline, unvisited: Int) -> Bool {
  if deadline.via is some(waiting) {
    tasks.position(waiting) is some(place) and place >= unvisited
  }
}
