// Works forward from today, to find the soonest that each open task can be finished.
import time { Date }
import ./calendar { WorkTime, start_of }
import ./task_list { Number, Task, TaskList, Tasks }

// A task has no entry if it's done.
pub type Finishes = Map<Number, WorkTime>

pub fn soonest_finishes(list: TaskList, today: Date) -> Finishes {
  claim are_soonest(list.tasks, result, today)

  var finishes: Finishes = Map()
  for at in 0..list.tasks.size {
    invariant every number, _ in finishes {
      list.tasks.position(number) is some(place) and place < at
    }

    invariant every earlier in 0..at {
      is_soonest(finishes, list.tasks.key_at(earlier), list.tasks.value_at(earlier), today)
    }

    task = list.tasks.value_at(at)
    if not task.is_done {
      finishes[list.tasks.key_at(at)] = soonest_start(task, finishes, today) + task.estimate
    }
  }

  finishes
}

fn soonest_start(task: Task, finishes: Finishes, today: Date) -> WorkTime {
  claim is_first_chance(result, task, finishes, today)

  var start = start_of(today)
  if task.hidden_until is some(first_day) { start = max(start, start_of(first_day)) }
  for needed in task.needs {
    if finishes.get(needed) is some(finish) { start = max(start, finish) }
  }

  start
}

pub spec fn are_soonest(tasks: Tasks, finishes: Finishes, today: Date) -> Bool {
  (every number, task in tasks { is_soonest(finishes, number, task, today) })
    and (every number, _ in finishes { tasks.has(number) })
}

spec fn is_soonest(finishes: Finishes, number: Number, task: Task, today: Date) -> Bool {
  finish = finishes.get(number) else return task.is_done
  not task.is_done and is_first_chance(finish - task.estimate, task, finishes, today)
}

// Nothing is in the task's way at this time, and something was until just then.
spec fn is_first_chance(start: Int, task: Task, finishes: Finishes, today: Date) -> Bool {
  shown = start_of(task.hidden_until else today)
  start >= start_of(today)
    and start >= shown
    and (every needed in task.needs {
      if finishes.get(needed) is some(finish) { start >= finish }
    })
    and (start == start_of(today)
      or start == shown
      or any needed in task.needs { finishes.get(needed) is some(finish) and start == finish })
}
