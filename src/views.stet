// The text of the commands that only look at tasks.
import time { Date }
import unicode
import ./calendar { date_text, estimate_text }
import ./task_list { TaskList }

pub fn listing(list: TaskList, today: Date) -> Text {
  rows: List<List<Text>> = list.numbers().map(number => {
    task = list.tasks[number]
    var notes = List<Text>()
    if task.due is some(due) { notes.push("due {date_text(due, today)}") }
    ["#{number}", task.title, estimate_text(task.estimate), notes.join("; ")]
  })

  if rows.is_empty() { "There are no tasks.\n" } else { unicode.format_table(rows, [:right]) }
}
