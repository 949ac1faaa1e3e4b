// What follows from the tasks on a given day.
import time { Date }
import ./calendar { end_of, starting_day }
import ./deadlines { Deadlines }
import ./forecast { Finishes }
import ./task_list { Number, TaskList, can_start }

pub type Plan {
  pub readonly list: TaskList,
  pub readonly today: Date,
  pub readonly deadlines: Deadlines,
  pub readonly finishes: Finishes,
}
  claim deadlines.are_latest(@list.tasks, @deadlines)
  claim forecast.are_soonest(@list.tasks, @finishes, @today)

pub fn Plan.new(take list: TaskList, today: Date) -> Plan {
  claim identical(result.list, old list) and result.today == today

  Plan {
    deadlines: deadlines.work_out(list),
    finishes: forecast.soonest_finishes(list, today),
    list,
    today,
  }
}

// The task will miss its own due date, even if it and all that it needs start as soon as they can.
pub fn Plan.is_doomed(self, number: Number) -> Bool {
  claim result == @will_be_late(number)

  @list.tasks[number].due is some(due)
    and @finishes.get(number) is some(finish)
    and finish > end_of(due)
}

// The task is ready, and tomorrow is too late to start it.
pub fn Plan.is_urgent(self, number: Number) -> Bool {
  claim result == @cannot_wait(number)

  @list.is_ready(@list.tasks[number], @today)
    and @deadlines.get(number) is some(deadline)
    and starting_day(deadline.start_by) <= @today.day_number()
}

// schedules.stet proves that these two mean what they say.
pub spec fn Plan.will_be_late(self, number: Number) -> Bool {
  task = @list.tasks.get(number) else return false
  due = task.due else return false
  not task.is_done and @finishes.get(number) is some(finish) and finish > end_of(due)
}

pub spec fn Plan.cannot_wait(self, number: Number) -> Bool {
  can_start(@list.tasks, number, @today)
    and @deadlines.get(number) is some(deadline)
    and deadline.start_by < end_of(@today)
}
