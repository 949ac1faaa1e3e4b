import ./helpers { list_of, needing }

test "a number isn't used again after its task is deleted" {
  var list = list_of([needing([]), needing([])])
  list.remove(2)
  expect list.add(needing([])) == 3
}

test "a circle is refused, and named" {
  var list = list_of([needing([]), needing([1]), needing([2])])
  expect list.replace(1, needing([3])) fails :circle([1, 3, 2])
  expect list.replace(2, needing([2])) fails :circle([2])
  expect Refusal.circle([1, 3, 2]).message()
    == "prerequisites can't go in a circle: #1 needs #3 needs #2 needs #1"
}

test "a circle through a task that's done is refused, since it could be reopened" {
  var list = list_of([needing([]), Task { ..needing([1]), is_done: true }])
  expect list.replace(1, needing([2])) fails :circle([1, 2])
}

test "two routes to one prerequisite aren't a circle" {
  var list = list_of([needing([]), needing([]), needing([]), needing([])])
  list.replace(1, needing([2, 3]))
  list.replace(2, needing([4]))
  list.replace(3, needing([4]))
  expect list.tasks.keys().first() == 4 and list.tasks.keys().last() == 1
}

test "a prerequisite has to exist" {
  var list = list_of([needing([])])
  expect list.add(needing([7])) fails :no_such_task(7)
  expect list.add(needing([2])) fails :no_such_task(2)
  expect list.replace(2, needing([])) fails :no_such_task(2)
}

test "deleting a task frees what needed it" {
  var list = list_of([needing([]), needing([]), needing([1, 2])])
  list.remove(1)
  expect list.get(3) == needing([2])
}
