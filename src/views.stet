// The text of the commands that only look at tasks.
import time { Date }
import unicode
import ./calendar { date_text, estimate_text }
import ./task_list { Number, Task, TaskList }

pub fn listing(list: TaskList, lists_done: Bool, today: Date) -> Text {
  numbers = list.numbers().filter(number => list.tasks[number].is_done == lists_done)
  if numbers.is_empty() {
    return "There are no {if lists_done { "finished" } else { "open" }} tasks.\n"
  }

  rows: List<List<Text>> = numbers.map(number => {
    task = list.tasks[number]
    ["#{number}", task.title, estimate_text(task.estimate), status(list, task, today).join("; ")]
  })

  unicode.format_table(rows, [:right])
}

fn status(list: TaskList, task: Task, today: Date) -> List<Text> {
  if task.is_done { return ["done"] }

  var notes = List<Text>()
  blockers = list.blockers(task)
  if not blockers.is_empty() { notes.push("waits for {numbers_text(blockers)}") }
  if task.is_hidden(today) and task.hidden_until is some(first_day) {
    notes.push("hidden until {date_text(first_day, today)}")
  }

  if notes.is_empty() { notes.push("ready") }
  if task.due is some(due) { notes.push("due {date_text(due, today)}") }
  notes
}

fn numbers_text(numbers: [Number]) -> Text { numbers.map(number => "#{number}").join(", ") }
