import ./calendar { start_of }
import ./helpers { january, list_of, needing, taking }
import ./task_list { Task }

test "a due date is passed back along a chain" {
  deadlines = work_out(list_of([taking(1), taking(2, [1]), taking(3, [2], due: 20), taking(1)]))
  expect deadlines[3] == Deadline { start_by: start_of(january(18)), goal: 3, via: none }
  expect deadlines[2] == Deadline { start_by: start_of(january(16)), goal: 3, via: 3 }
  expect deadlines[1] == Deadline { start_by: start_of(january(15)), goal: 3, via: 2 }
  expect not deadlines.has(4)
}

test "the tightest deadline wins, even if its due date is later" {
  tasks = [taking(1, due: 14), taking(1, [1], due: 12), taking(10, [1], due: 20)]
  expect work_out(list_of(tasks))[1]
    == Deadline { start_by: start_of(january(10)), goal: 3, via: 3 }
}

test "small tasks share a day" {
  deadlines = work_out(list_of([needing([]), Task { ..needing([1]), due: january(8) }]))
  expect deadlines[1].start_by == start_of(january(8)) + 6 * 60
}

test "a tie goes to the task's own due date, and then to the lowest number" {
  waiting = taking(1, [1], due: 11)
  expect work_out(list_of([taking(1, due: 10), waiting]))[1].goal == 1
  expect work_out(list_of([taking(1), waiting, waiting]))[1].goal == 2
}

test "a task that's done passes nothing back" {
  finished = Task { ..taking(1, [1], due: 9), is_done: true }
  expect work_out(list_of([taking(1), finished, taking(1, [2], due: 20)])).keys() == [3]
}
