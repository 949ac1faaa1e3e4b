// Undo. A step is worked out from the tasks before and after, so a new command needs no code here.
import ./task_list { Number, Task, Tasks }

// What it takes to reverse one command.
pub data Step {
  summary: Text,  // What the command printed.
  added: List<Number>,
  replaced: Tasks,  // The tasks that it changed or deleted, as they were.
}

pub fn step_between(before: Tasks, after: Tasks, summary: Str) -> Step {
  claim every number: Number { result.earlier(after, number) == before.get(number) }

  Step {
    summary,
    added: after.keys().filter(number => not before.has(number)),
    replaced: before.filter((number, task) => after.get(number) != task),
  }
}

pub fn Step.reverse(self, tasks: Tasks) -> Tasks {
  claim every number: Number { result.get(number) == @earlier(tasks, number) }

  var restored = tasks.filter((number, _) => not @added.has(number))
  for number, task in @replaced { restored[number] = task }
  restored
}

// The task that had this number before the step, given the tasks after it.
pub spec fn Step.earlier(self, tasks: Tasks, number: Number) -> Task? {
  if @replaced.get(number) is some(task) { return task }
  if @added.has(number) { none } else { tasks.get(number) }
}

pub proof fn undo_restores_the_tasks(before: Tasks, after: Tasks, summary: Str) {
  claim step_between(before, after, summary).reverse(after) == before
}
