// The text of the commands that only look at tasks.
import time { Date }
import unicode
import ./calendar { date_text, day_text, estimate_text, starting_day }
import ./deadlines { Deadline }
import ./plan { Plan }
import ./ranking { Choice }
import ./task_list { Number, Task, TaskList }

// The first `count` of the tasks that are ready, each with its reason, and a line about the rest.
pub fn recommendations(plan: Plan, count: Size) -> Text {
  choices = ranking.rank(plan.list, plan.deadlines, plan.today)
  var rows = List<List<Text>>()
  for index, choice in choices.first_items(count) {
    task = plan.list.tasks[choice.number]
    rows.push([
      "{index + 1}.",
      "#{choice.number}",
      task.title,
      estimate_text(task.estimate),
      reason(plan, choice),
    ])
  }

  ranked = if rows.is_empty() {
    "Nothing is ready.\n"
  } else {
    "Do next:\n" + unicode.format_table(rows, [:right, :right])
  }

  "{ranked}\n{summary(plan, choices.size)}\n"
}

fn reason(plan: Plan, choice: Choice) -> Text {
  held_up = choice.held_up.with_noun("task", "tasks")
  holds_up = if choice.held_up > 0 { "; holds up {held_up}" } else { "" }
  deadline = choice.deadline else return "no deadline{holds_up}"
  "{start_text(deadline, plan.today)}{goal_text(plan, deadline)}{holds_up}"
}

fn start_text(deadline: Deadline, today: Date) -> Text {
  day = starting_day(deadline.start_by)
  behind = today.day_number() - day
  if behind > 0 { return "{behind.with_noun("day", "days")} behind" }
  if behind == 0 { "start today" } else { "start by {day_text(day, today)}" }
}

// Names the due date that a deadline comes from, and its task if that's another one.
fn goal_text(plan: Plan, deadline: Deadline) -> Text {
  goal = plan.list.tasks[deadline.goal]
  due = goal.due else panic("a deadline's goal has a due date")
  whose = if deadline.via is none { "" } else { " for #{deadline.goal} {goal.title}" }
  "{whose}, due {date_text(due, plan.today)}"
}

// A task that's both hidden and blocked counts as hidden.
fn summary(plan: Plan, ready: Size) -> Text {
  open = plan.list.tasks.count((_, task) => not task.is_done)
  hidden = plan.list.tasks.count((_, task) => not task.is_done and task.is_hidden(plan.today))
  counts = "{ready} ready, {open - ready - hidden} blocked, {hidden} hidden."
  doomed = plan.list.numbers().filter(number => plan.is_doomed(number))
  if doomed.is_empty() { counts } else { "{counts} Can't be on time: {numbers_text(doomed)}." }
}

pub fn listing(list: TaskList, lists_done: Bool, today: Date) -> Text {
  numbers = list.numbers().filter(number => list.tasks[number].is_done == lists_done)
  if numbers.is_empty() {
    return "There are no {if lists_done { "finished" } else { "open" }} tasks.\n"
  }

  rows: List<List<Text>> = numbers.map(number => {
    task = list.tasks[number]
    ["#{number}", task.title, estimate_text(task.estimate), status(list, task, today).join("; ")]
  })

  unicode.format_table(rows, [:right])
}

fn status(list: TaskList, task: Task, today: Date) -> List<Text> {
  if task.is_done { return ["done"] }

  var notes = List<Text>()
  blockers = list.blockers(task)
  if not blockers.is_empty() { notes.push("waits for {numbers_text(blockers)}") }
  if task.is_hidden(today) and task.hidden_until is some(first_day) {
    notes.push("hidden until {date_text(first_day, today)}")
  }

  if notes.is_empty() { notes.push("ready") }
  if task.due is some(due) { notes.push("due {date_text(due, today)}") }
  notes
}

fn numbers_text(numbers: [Number]) -> Text { numbers.map(number => "#{number}").join(", ") }
