// The commands that change tasks. Each returns the text that confirms it.
import cli
import time { Date }
import unicode
import ./calendar { Estimate }
import ./task_list { Number, Task, TaskList, Title }

// Something on the command line can't be understood.
pub data BadValue { message: Text }

pub type Refusal = already_done(Number) | not_done(Number) | not_needed(by: Number, other: Number)

pub fn Refusal.message(self) -> Text {
  match self {
    :already_done(number) => "#{number} is already done"
    :not_done(number) => "#{number} isn't done"
    :not_needed(number, other) => "#{number} doesn't need #{other}"
  }
}

pub data AddOptions {
  estimate: Text = "1h",  // how long it takes, such as 30m, 2h or 3d (a day is 8h)
  due: Text?,             // the last day to finish it: 2027-01-15, today, tomorrow, fri, +3d or +2w
  hide_until: Text?,      // the first day to show it
  needs: List<Number>,    // a task that has to be done first
  blocks: List<Number>,   // a task that has to wait for this one
}

pub AddOptions is cli.Cli {
  estimate as "-e --estimate TIME"
  due as "-d --due DATE"
  hide_until as "--hide-until DATE"
  needs as "--needs NUMBER"
  blocks as "--blocks NUMBER"
}

pub fn add(edit list: TaskList, words: [Text], options: AddOptions, today: Date) -> Text {
  claim list.reuses_no_number_of(old list)

  var task = Task { title: read_title(words.join(" ")), estimate: read_estimate(options.estimate) }
  if options.due is some(due) { task.due = read_date(due, today) }
  if options.hide_until is some(until) { task.hidden_until = read_date(until, today) }
  for needed in options.needs { task.needs.push_unique(needed) }

  // Once the task is added, its own number would pass for that of an existing task.
  for waiting in options.blocks { _ = list.get(waiting) }

  number = list.add(task)
  block(edit list, number, options.blocks)
  "Added #{number} {task.title}"
}

pub data EditOptions {
  title: Text?,             // a new title
  estimate: Text?,          // how long it takes, such as 30m, 2h or 3d (a day is 8h)
  due: Text?,               // the last day to finish it, or none
  hide_until: Text?,        // the first day to show it, or none
  needs: List<Number>,      // add a task that has to be done first
  drop_need: List<Number>,  // stop waiting for a task
  blocks: List<Number>,     // make another task wait for this one
}

pub EditOptions is cli.Cli {
  title as "-t --title TITLE"
  estimate as "-e --estimate TIME"
  due as "-d --due DATE"
  hide_until as "--hide-until DATE"
  needs as "--needs NUMBER"
  drop_need as "--drop-need NUMBER"
  blocks as "--blocks NUMBER"
}

pub fn revise(edit list: TaskList, number: Number, options: EditOptions, today: Date) -> Text {
  claim list.reuses_no_number_of(old list)

  var task = list.get(number)
  if options.title is some(title) { task.title = read_title(title) }
  if options.estimate is some(estimate) { task.estimate = read_estimate(estimate) }
  if options.due is some(due) { task.due = read_date(due, today) }
  if options.hide_until is some(until) { task.hidden_until = read_date(until, today) }

  for dropped in options.drop_need {
    if not task.needs.has(dropped) { fail Refusal.not_needed(number, dropped) }
  }

  // One that's dropped and added again keeps its place, or the new order would count as a change.
  task.needs.retain(needed => options.needs.has(needed) or not options.drop_need.has(needed))
  for needed in options.needs { task.needs.push_unique(needed) }

  list.replace(number, task)
  block(edit list, number, options.blocks)
  "Edited #{number} {task.title}"
}

pub fn finish(edit list: TaskList, numbers: [Number]) -> Text {
  claim list.reuses_no_number_of(old list)

  for_each_task(numbers, "Finished", number => {
    task = list.get(number)
    if task.is_done { fail Refusal.already_done(number) }
    list.replace(number, Task { ..task, is_done: true })
    task.title
  })
}

pub fn reopen(edit list: TaskList, numbers: [Number]) -> Text {
  claim list.reuses_no_number_of(old list)

  for_each_task(numbers, "Reopened", number => {
    task = list.get(number)
    if not task.is_done { fail Refusal.not_done(number) }
    list.replace(number, Task { ..task, is_done: false })
    task.title
  })
}

pub fn delete(edit list: TaskList, numbers: [Number]) -> Text {
  claim list.reuses_no_number_of(old list)

  for_each_task(numbers, "Deleted", number => {
    task = list.get(number)
    list.remove(number)
    task.title
  })
}

// Calls `change` once for each task, even if it's named twice. That returns the task's title.
fn for_each_task<E>(numbers: [Number], verb: Str, change: fn(Number) -> Title fails E) -> Text {
  Set.of(numbers).map(number => "{verb} #{number} {change(number)}").join("\n")
}

fn block(edit list: TaskList, blocker: Number, waiting: [Number]) {
  claim list.reuses_no_number_of(old list)

  for number in waiting {
    var task = list.get(number)
    task.needs.push_unique(blocker)
    list.replace(number, task)
  }
}

fn read_title(text: Str) -> Title {
  Title.of(unicode.trim(text))
    else fail BadValue { message: "a title has to be one line of printable text" }
}

fn read_estimate(text: Str) -> Estimate {
  calendar.parse_estimate(text) else fail BadValue {
    message: "\"{text}\" isn't an estimate. Write one like 30m, 2h, 3d or 1d4h",
  }
}

// The word "none" stands for no date.
fn read_date(text: Str, today: Date) -> Date? {
  if text == "none" { return none }
  date = calendar.parse_date(text, today) else fail BadValue {
    message: "\"{text}\" isn't a date. Write one like 2027-01-15, tomorrow, fri, +3d or none",
  }

  date
}
