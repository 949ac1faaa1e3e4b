// Puts the plan and the news into words.
import time { Date }
import unicode
import ./calendar { date_text, day_text, estimate_text, finishing_day, starting_day }
import ./deadlines { Deadline }
import ./news { Event, Item }
import ./plan { Plan }
import ./ranking { Advantage, Choice }
import ./task_list { Number, Task, TaskList }

pub fn session(plan: Plan, items: [Item], count: Int) -> Text {
  advice = recommendations(plan, count)
  if items.is_empty() { return advice }
  "Since your last session:\n{news_table(plan, items)}\n{advice}"
}

pub fn news_table(plan: Plan, items: [Item]) -> Text {
  rows: List<List<Text>> = items.map(item => {
    events = item.events.map(event => event_text(plan, item.number, event))
    ["#{item.number}", plan.list.tasks[item.number].title, events.join("; ")]
  })

  unicode.format_table(rows, [:right])
}

fn event_text(plan: Plan, number: Number, event: Event) -> Text {
  task = plan.list.tasks[number]
  match event {
    :unblocked => "unblocked"
    :woken if plan.list.is_blocked(task) =>
      "woke up, but waits for {numbers_text(plan.list.blockers(task))}"
    :woken => "woke up"
    :urgent => "has to start today"
    :doomed => {
      due = task.due else panic("a doomed task has a due date")
      "will be late: due {date_text(due, plan.today)}, finished {soonest_text(plan, number)}"
    }
  }
}

// The first `count` of the tasks that are ready, each with its reason, and a line about the rest.
fn recommendations(plan: Plan, count: Int) -> Text {
  choices = ranking.rank(plan)
  var rows = List<List<Text>>()
  for index, choice in choices.first_items(min(count, choices.size)) {
    task = plan.list.tasks[choice.number]
    rows.push([
      "{index + 1}.",
      "#{choice.number}",
      task.title,
      estimate_text(task.estimate),
      reason(plan, choice),
    ])
  }

  ranked = if rows.is_empty() {
    "Nothing is ready.\n"
  } else {
    "Do next:\n" + unicode.format_table(rows, [:right, :right])
  }

  "{ranked}\n{summary(plan, choices.size)}\n"
}

fn reason(plan: Plan, choice: Choice) -> Text {
  held_up = choice.held_up.with_noun("task", "tasks")
  holds_up = if choice.held_up > 0 { "; holds up {held_up}" } else { "" }
  deadline = choice.deadline else return "no deadline{holds_up}"
  "{start_text(deadline, plan.today)}{goal_text(plan, deadline)}{holds_up}"
}

fn start_text(deadline: Deadline, today: Date) -> Text {
  day = starting_day(deadline.start_by)
  behind = today.day_number() - day
  if behind > 0 { return "{behind.with_noun("day", "days")} behind" }
  if behind == 0 { "start today" } else { "start by {day_text(day, today)}" }
}

// Names the due date that a deadline comes from, and its task if that's another one.
fn goal_text(plan: Plan, deadline: Deadline) -> Text {
  goal = plan.list.tasks[deadline.goal]
  due = goal.due else panic("a deadline's goal has a due date")
  whose = if deadline.via is none { "" } else { " for #{deadline.goal} {goal.title}" }
  "{whose}, due {date_text(due, plan.today)}"
}

// A task that's both hidden and blocked counts as hidden.
fn summary(plan: Plan, ready: Size) -> Text {
  open = plan.list.tasks.count((_, task) => not task.is_done)
  hidden = plan.list.tasks.count((_, task) => not task.is_done and task.is_hidden(plan.today))
  counts = "{ready} ready, {open - ready - hidden} blocked, {hidden} hidden."
  doomed = plan.list.numbers().filter(number => plan.is_doomed(number))
  if doomed.is_empty() { counts } else { "{counts} Can't be on time: {numbers_text(doomed)}." }
}

// All that's known about one task: its place in the ranking, and where its deadline comes from.
pub fn explanation(plan: Plan, number: Number) -> Text {
  task = plan.list.get(number)
  var text = "#{number} {task.title}\n"
  text.add(
    "Takes {estimate_text(task.estimate)}; {status(plan.list, task, plan.today).join("; ")}.\n"
  )
  if not task.needs.is_empty() { text.add("Needs {numbers_text(task.needs.sorted())}.\n") }
  if task.is_done { return text }

  held_up = ranking.held_up_by(number, ranking.waiting_on(plan.list)).keys().sorted()
  if not held_up.is_empty() { text.add("Holds up {numbers_text(held_up)}.\n") }

  too_late = if plan.is_doomed(number) { ", which is too late" } else { "" }
  text.add("Can be finished {soonest_text(plan, number)}{too_late}.\n")
  text + place_text(plan, number) + chain_text(plan, number)
}

fn soonest_text(plan: Plan, number: Number) -> Text {
  "{day_text(finishing_day(plan.finishes[number]), plan.today)} at the soonest"
}

// Compares a task with its neighbors in the ranking. One that isn't ready has no place there.
fn place_text(plan: Plan, number: Number) -> Text {
  choices = ranking.rank(plan)
  at = choices.find_where(choice => choice.number == number) else return ""
  var text = "\nRanked {at + 1} of {choices.size}.\n"
  if at > 0 {
    above = choices[at - 1]
    text.add(
      "Below #{above.number}, because that one {advantage_text(above.advantage_over(choices[at]))}.\n"
    )
  }

  if choices.get(at + 1) is some(below) {
    text.add(
      "Above #{below.number}, because this one {advantage_text(choices[at].advantage_over(below))}.\n"
    )
  }

  text
}

table advantage_text(advantage: Advantage) -> Str {
  :has_deadline  => "has a deadline"
  :starts_sooner => "has to start sooner"
  :holds_up_more => "is as urgent, and holds up more tasks"
  :is_quicker    => "is as urgent, holds up as many tasks, and is quicker"
  :is_older      => "is equal in every other way, and was added first"
}

// Follows a task's deadline to the due date that it comes from.
fn chain_text(plan: Plan, number: Number) -> Text {
  if not plan.deadlines.has(number) { return "\nNo due date depends on it.\n" }

  var rows = List<List<Text>>(), link: Number? = number
  while link is some(current) {
    task = plan.list.tasks[current]
    deadline = plan.deadlines[current]
    latest = day_text(starting_day(deadline.start_by), plan.today)
    cause = if deadline.via is some(waiting) {
      ", to make way for #{waiting}"
    } else {
      goal_text(plan, deadline)
    }

    rows.push(["#{current}", task.title, estimate_text(task.estimate), "start by {latest}{cause}"])
    link = deadline.via
  }

  "\nWhere its deadline comes from:\n" + unicode.format_table(rows, [:right])
}

pub fn listing(list: TaskList, lists_done: Bool, today: Date) -> Text {
  numbers = list.numbers().filter(number => list.tasks[number].is_done == lists_done)
  if numbers.is_empty() {
    return "There are no {if lists_done { "finished" } else { "open" }} tasks.\n"
  }

  rows: List<List<Text>> = numbers.map(number => {
    task = list.tasks[number]
    ["#{number}", task.title, estimate_text(task.estimate), status(list, task, today).join("; ")]
  })

  unicode.format_table(rows, [:right])
}

fn status(list: TaskList, task: Task, today: Date) -> List<Text> {
  if task.is_done { return ["done"] }

  var notes = List<Text>()
  blockers = list.blockers(task)
  if not blockers.is_empty() { notes.push("waits for {numbers_text(blockers)}") }
  if task.is_hidden(today) and task.hidden_until is some(first_day) {
    notes.push("hidden until {date_text(first_day, today)}")
  }

  if notes.is_empty() { notes.push("ready") }
  if task.due is some(due) { notes.push("due {date_text(due, today)}") }
  notes
}

fn numbers_text(numbers: [Number]) -> Text { numbers.map(number => "#{number}").join(", ") }
