import ./helpers { january, list_of, taking }
import ./task_list { Task }

fn plan_of(tasks: [Task]) -> Plan { Plan.new(list_of(tasks), january(6)) }

test "work that just fits is urgent, and a minute more is doomed" {
  just_fits = plan_of([taking(2), taking(1, [1], due: 8)])
  expect just_fits.finishes[2] == end_of(january(8))
  expect just_fits.is_urgent(1) and not just_fits.is_urgent(2) and not just_fits.is_doomed(2)

  too_long = plan_of([Task { ..taking(2), estimate: 2 * 480 + 1 }, taking(1, [1], due: 8)])
  expect too_long.is_doomed(2) and not too_long.is_doomed(1)
}

test "a task that can wait until tomorrow isn't urgent" {
  expect not plan_of([taking(1, due: 7)]).is_urgent(1)
}

test "a hidden prerequisite can doom a task" {
  expect plan_of([Task { ..taking(1), hidden_until: january(10) }, taking(1, [1], due: 10)])
    .is_doomed(2)
  expect not plan_of([Task { ..taking(1), hidden_until: january(9) }, taking(1, [1], due: 10)])
    .is_doomed(2)
}

test "a task that's done is never late, and delays nothing" {
  plan = plan_of([Task { ..taking(30, due: 1), is_done: true }, taking(1, [1], due: 6)])
  expect not plan.is_doomed(1) and not plan.is_doomed(2)
}
