// What "will be late" and "has to start today" mean for any way of doing the work. None of this
// runs.
import time { Date }
import ./calendar { WorkTime, end_of, start_of }
import ./plan { Plan }
import ./task_list { Number, Task }

// When each open task is finished. Tasks may overlap, since they don't compete for hours.
pub type Schedule = Map<Number, WorkTime>

// No task starts in the past, while it's hidden, or before its prerequisites are finished.
spec fn is_workable(plan: Plan, schedule: Schedule) -> Bool {
  every number, task in plan.list.tasks {
    if schedule.get(number) is some(finish) {
      not task.is_done and may_start(task, finish - task.estimate, schedule, plan.today)
    } else {
      task.is_done
    }
  }
}

spec fn may_start(task: Task, start: Int, schedule: Schedule, today: Date) -> Bool {
  start >= start_of(today)
    and (if task.hidden_until is some(first_day) { start >= start_of(first_day) })
    and every needed in task.needs {
      if schedule.get(needed) is some(finish) { finish <= start }
    }
}

spec fn misses_due_date(plan: Plan, schedule: Schedule, number: Number) -> Bool {
  plan.list.tasks.get(number) is some(task)
    and task.due is some(due)
    and schedule.get(number) is some(finish)
    and finish > end_of(due)
}

pub proof fn no_schedule_saves_a_late_task(plan: Plan, schedule: Schedule, number: Number) {
  require is_workable(plan, schedule), plan.will_be_late(number)
  claim misses_due_date(plan, schedule, number)

  no_schedule_beats_the_forecast(plan, schedule, number)
}

pub proof fn one_schedule_saves_all_the_others(plan: Plan, number: Number) {
  claim is_workable(plan, plan.finishes)
  claim plan.will_be_late(number) or not misses_due_date(plan, plan.finishes, number)
}

pub proof fn putting_off_an_urgent_task_misses_its_goal(
  plan: Plan,
  schedule: Schedule,
  number: Number,
) {
  require is_workable(plan, schedule), plan.cannot_wait(number)
  require schedule[number] - plan.list.tasks[number].estimate >= end_of(plan.today)
  claim misses_due_date(plan, schedule, plan.deadlines[number].goal)

  a_late_start_misses_the_goal(plan, schedule, number)
}

pub proof fn a_day_with_nothing_urgent_can_be_taken_off(now: Plan, tomorrow: Plan, number: Number) {
  require is_quiet_day(now, tomorrow)
  claim if tomorrow.will_be_late(number) { now.will_be_late(number) }

  if now.list.tasks.has(number) { a_quiet_day_only_uses_slack(now, tomorrow, number) }
}

// Nothing is urgent today, and nothing has been done by tomorrow.
spec fn is_quiet_day(now: Plan, tomorrow: Plan) -> Bool {
  identical(tomorrow.list, now.list)
    and start_of(tomorrow.today) == end_of(now.today)
    and every number, _ in now.list.tasks { not now.cannot_wait(number) }
}

proof fn no_schedule_beats_the_forecast(plan: Plan, schedule: Schedule, number: Number) {
  require is_workable(plan, schedule), plan.list.tasks.has(number)
  claim if plan.finishes.get(number) is some(soonest) { schedule[number] >= soonest }
  decreases plan.list.tasks.position(number) else 0

  prove every needed in plan.list.tasks[number].needs {
    if plan.finishes.get(needed) is some(soonest) { schedule[needed] >= soonest }
  } by {
    no_schedule_beats_the_forecast(plan, schedule, needed)
  }
}

proof fn a_late_start_misses_the_goal(plan: Plan, schedule: Schedule, number: Number) {
  require is_workable(plan, schedule), plan.deadlines.has(number)
  require schedule[number] - plan.list.tasks[number].estimate > plan.deadlines[number].start_by
  claim misses_due_date(plan, schedule, plan.deadlines[number].goal)
  decreases plan.list.tasks.size - (plan.list.tasks.position(number) else 0)

  if plan.deadlines[number].via is some(waiting) {
    a_late_start_misses_the_goal(plan, schedule, waiting)
  }
}

proof fn a_quiet_day_only_uses_slack(now: Plan, tomorrow: Plan, number: Number) {
  require is_quiet_day(now, tomorrow), now.list.tasks.has(number)
  claim only_uses_slack(now, tomorrow, number)
  decreases now.list.tasks.position(number) else 0

  prove every needed in now.list.tasks[number].needs { only_uses_slack(now, tomorrow, needed) } by {
    a_quiet_day_only_uses_slack(now, tomorrow, needed)
  }

  prove not now.cannot_wait(number)

  if now.list.tasks[number].hidden_until is some(first_day) {
    calendar.days_divide_working_time(now.today, first_day, 0)
  }
}

// If waiting a day delays the task at all, it can still start by its deadline.
spec fn only_uses_slack(now: Plan, tomorrow: Plan, number: Number) -> Bool {
  task = now.list.tasks.get(number) else return true
  deadline = now.deadlines.get(number) else return true
  now.finishes.get(number) is some(soonest)
    and tomorrow.finishes.get(number) is some(finish)
    and (finish <= soonest or finish - task.estimate <= deadline.start_by)
}
