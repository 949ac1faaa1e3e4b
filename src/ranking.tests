import ./helpers { january, list_of, needing, taking }
import ./task_list { Task }

fn ranked(tasks: [Task]) -> List<Choice> { rank(Plan.new(list_of(tasks), january(6))) }

fn order(tasks: [Task]) -> List<Number> { ranked(tasks).map(choice => choice.number) }

test "a small task that holds up an important one comes first" {
  expect order([taking(1, due: 12), needing([]), taking(10, [2], due: 20)]) == [2, 1]
}

test "a task is hidden before its day, and ready on it" {
  expect order([Task { ..taking(1, due: 1), hidden_until: january(7) }]) == []
  expect order([Task { ..taking(1), hidden_until: january(6) }]) == [1]
}

test "a task is ready once all its prerequisites are done" {
  finished = Task { ..needing([]), is_done: true }
  expect order([finished, needing([]), needing([1, 2]), needing([1])]) == [2, 4]
}

test "each step down the ranking has its reason" {
  choices = ranked([
    taking(2),
    taking(2),
    taking(1),
    taking(3),
    needing([4]),
    taking(1, due: 20),
    taking(1, due: 10),
  ])
  expect choices.map(choice => choice.number) == [7, 6, 4, 3, 1, 2]
  expect List.filled_by(5, at => choices[at].advantage_over(choices[at + 1]))
    == [:starts_sooner, :has_deadline, :holds_up_more, :is_quicker, :is_older]
}

test "a task that's held up by two routes is counted once" {
  expect ranked([needing([]), needing([1]), needing([1]), needing([2, 3])])[0].held_up == 3
}
