// The commands that change tasks. Each returns the line that confirms it.
import cli
import time { Date }
import unicode
import ./calendar { Estimate }
import ./task_list { Number, Task, TaskList, Title }

// Something on the command line can't be understood.
pub data BadValue { message: Text }

pub data AddOptions {
  estimate: Text = "1h",  // how long it takes, such as 30m, 2h or 3d (a day is 8h)
  due: Text?,             // the last day to finish it: 2027-01-15, today, tomorrow, fri, +3d or +2w
  hide_until: Text?,      // the first day to show it
  needs: List<Number>,    // a task that has to be done first
  blocks: List<Number>,   // a task that has to wait for this one
}

pub AddOptions is cli.Cli {
  estimate as "-e --estimate TIME"
  due as "-d --due DATE"
  hide_until as "--hide-until DATE"
  needs as "--needs NUMBER"
  blocks as "--blocks NUMBER"
}

pub fn add(edit list: TaskList, words: [Text], options: AddOptions, today: Date) -> Text {
  var task = Task { title: read_title(words.join(" ")), estimate: read_estimate(options.estimate) }
  if options.due is some(due) { task.due = read_date(due, today) }
  if options.hide_until is some(until) { task.hidden_until = read_date(until, today) }
  for needed in options.needs { task.needs.push_unique(needed) }

  number = list.add(task)
  block(edit list, number, options.blocks)
  "Added #{number} {task.title}"
}

fn block(edit list: TaskList, blocker: Number, waiting: [Number]) {
  for number in waiting {
    var task = list.get(number)
    task.needs.push_unique(blocker)
    list.replace(number, task)
  }
}

fn read_title(text: Str) -> Title {
  Title.of(unicode.trim(text))
    else fail BadValue { message: "a title has to be one line of printable text" }
}

fn read_estimate(text: Str) -> Estimate {
  calendar.parse_estimate(text) else fail BadValue {
    message: "\"{text}\" isn't an estimate. Write one like 30m, 2h, 3d or 1d4h",
  }
}

// The word "none" stands for no date.
fn read_date(text: Str, today: Date) -> Date? {
  if text == "none" { return none }
  date = calendar.parse_date(text, today) else fail BadValue {
    message: "\"{text}\" isn't a date. Write one like 2027-01-15, tomorrow, fri, +3d or none",
  }

  date
}
