// What the tests of several modules share.
import time { Date }
import ./task_list { Number, Task, TaskList }

// Returns a day in January 2027. The 6th is a Wednesday.
pub fn january(day: Int) -> Date { Date.of(2027, 1, day) else panic("January has no such day") }

// Returns a list in which these tasks are numbered from 1. Each can only need earlier ones.
pub fn list_of(tasks: [Task]) -> TaskList {
  var list = TaskList.new()
  for task in tasks { _ = list.add(task) }
  list
}

// Returns a task that takes an hour.
pub fn needing(needs: List<Number>) -> Task { Task { title: "Task", estimate: 60, needs } }

// Returns a task that takes whole days, and may be due on a day in January.
pub fn taking(days: Int, needs: List<Number> = [], due: Int? = none) -> Task {
  Task { title: "Task", estimate: days * 480, needs, due: due.map(day => january(day)) }
}
