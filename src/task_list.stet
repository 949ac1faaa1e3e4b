// The tasks and their prerequisites. Only this module can change a TaskList, so its rules hold for
// every command.
import json { Json }
import time { Date }
import ./calendar { Estimate }

pub type Number = Int where it >= 1
pub type Count = Int where it >= 0

pub type Title = Text
  where not it.is_blank(), "can't be blank",
    not it.char_list().any(c => c.is_unsafe_to_print()), "has to be one line of printable text"

pub data Task {
  title: Title,
  estimate: Estimate,
  due: Date? = none,
  hidden_until: Date? = none,  // This is the first day on which it's shown.
  needs: List<Number> = [],    // Its prerequisites, including those that are done.
  is_done: Bool = false,
}

pub fn Task.is_hidden(self, today: Date) -> Bool {
  @hidden_until is some(first_day) and today < first_day
}

pub type Tasks = Map<Number, Task>

pub type Refusal =
  | no_such_task(Number)
  | circle(List<Number>)  // Each of these tasks would need the next, and the last the first.
  | out_of_numbers

pub fn Refusal.message(self) -> Text {
  match self {
    :no_such_task(number) => "there's no task #{number}"
    :circle(numbers) => {
      links = (numbers + [numbers[0]]).map(number => "#{number}").join(" needs ")
      "prerequisites can't go in a circle: {links}"
    }
    :out_of_numbers => "every task number has been used"
  }
}

// `tasks` is kept with each task after its prerequisites, which no circle would allow.
// `last_number` is the highest number that was ever given out.
pub type TaskList { pub readonly tasks: Tasks, pub readonly last_number: Count }
  claim is_in_dependency_order(@tasks)
  claim every number, _ in @tasks { number <= @last_number }
  claim every method { @last_number >= old @last_number }
  claim every method except [restore] { @reuses_no_number_of(old self) }

// Reading tests those claims, so a file with a circle in it is refused.
pub TaskList is Json

pub spec fn is_in_dependency_order(tasks: Tasks) -> Bool {
  every at in 0..tasks.size {
    every needed in tasks.value_at(at).needs {
      tasks.position(needed) is some(place) and place < at
    }
  }
}

pub spec fn TaskList.reuses_no_number_of(self, earlier: TaskList) -> Bool {
  every number, _ in @tasks { earlier.tasks.has(number) or number > earlier.last_number }
}

pub fn TaskList.new() -> TaskList { TaskList { tasks: Map(), last_number: 0 } }

pub fn TaskList.get(self, number: Number) -> Task {
  @tasks.get(number) else fail Refusal.no_such_task(number)
}

pub fn TaskList.numbers(self) -> List<Number> { @tasks.keys().sorted() }

// Returns the task's prerequisites that aren't done yet.
pub fn TaskList.blockers(self, task: Task) -> List<Number> {
  task.needs.filter(needed => not @tasks[needed].is_done).sorted()
}

pub fn TaskList.is_blocked(self, task: Task) -> Bool {
  task.needs.any(needed => not @tasks[needed].is_done)
}

pub fn TaskList.is_ready(self, task: Task, today: Date) -> Bool {
  not task.is_done and not task.is_hidden(today) and not @is_blocked(task)
}

pub spec fn is_open(tasks: Tasks, number: Number) -> Bool {
  tasks.get(number) is some(task) and not task.is_done
}

pub spec fn can_start(tasks: Tasks, number: Number, today: Date) -> Bool {
  task = tasks.get(number) else return false
  if task.hidden_until is some(first_day) and today < first_day { return false }
  not task.is_done and every needed in task.needs {
    tasks.get(needed) is some(prerequisite) and prerequisite.is_done
  }
}

pub fn TaskList.add(edit self, task: Task) -> Number {
  claim succeeds
    == (old @last_number < Int.max_value()
      and every needed in task.needs { (old @tasks).has(needed) })
  claim if succeeds { result == old @last_number + 1 and result == @last_number }
  claim if succeeds { not (old @tasks).has(result) and @tasks.get(result) == task }
  claim if succeeds { is_same_except(result, @tasks, old @tasks) }
  claim if fails { identical(self, old self) }

  number = @last_number.checked_add(1) else fail Refusal.out_of_numbers
  if task.needs.has(number) { fail Refusal.no_such_task(number) }
  var tasks = copy @tasks
  tasks[number] = task
  @tasks = in_dependency_order(tasks)
  @last_number = number
  number
}

pub fn TaskList.replace(edit self, number: Number, task: Task) {
  // It's only refused if a task is missing, or if the tasks could then be done in no order.
  claim every order: Tasks {
    if (old @tasks).has(number)
        and order.get(number) == task
        and is_same_except(number, order, old @tasks)
        and is_in_dependency_order(order) {
      succeeds
    }
  }

  claim if succeeds { (old @tasks).has(number) and @tasks.get(number) == task }
  claim is_same_except(number, @tasks, old @tasks) and @last_number == old @last_number
  claim if fails { identical(self, old self) }

  if not @tasks.has(number) { fail Refusal.no_such_task(number) }
  var tasks = copy @tasks
  tasks[number] = task
  @tasks = in_dependency_order(tasks)
}

// Whatever needed the task no longer does.
pub fn TaskList.remove(edit self, number: Number) {
  claim succeeds == (old @tasks).has(number)
  claim if succeeds { not @tasks.has(number) }
  claim if succeeds { is_without([number], @tasks, old @tasks) }
  claim if fails { identical(self, old self) }

  if not @tasks.has(number) { fail Refusal.no_such_task(number) }
  @tasks = without(@tasks, number)
}

fn without(tasks: Tasks, gone: Number) -> Tasks {
  proved require is_in_dependency_order(tasks)
  claim is_without([gone], result, tasks) and is_in_dependency_order(result)

  var kept: Tasks = Map()
  for at in 0..tasks.size {
    invariant is_in_dependency_order(kept)
    invariant every number: Number {
      kept.has(number) == (number != gone and tasks.position(number) is some(place) and place < at)
    }

    invariant every number, task in kept {
      tasks.get(number) is some(was) and is_unlinked([gone], task, was)
    }

    if tasks.key_at(at) == gone { continue }
    task = tasks.value_at(at)
    kept[tasks.key_at(at)] = Task { ..task, needs: task.needs.filter(needed => needed != gone) }
  }

  kept
}

// Goes back to earlier tasks. The numbers given out since then stay used.
pub fn TaskList.restore(edit self, tasks: Tasks) {
  claim if succeeds { @tasks == tasks }
  claim if can_be_ordered(tasks) and every number, _ in tasks { number <= old @last_number } {
    succeeds
  }

  claim if fails { identical(self, old self) }

  if tasks.keys().first_where(number => number > @last_number) is some(unknown) {
    fail Refusal.no_such_task(unknown)
  }

  @tasks = in_dependency_order(tasks)
}

// Returns the same tasks, each after its prerequisites. Fails if a prerequisite is missing, or if
// there's a circle.
fn in_dependency_order(tasks: Tasks) -> Tasks {
  claim if succeeds { result == tasks and is_in_dependency_order(result) }
  claim if fails Refusal.circle(numbers) { is_circle(tasks, numbers) }
  claim if fails Refusal.no_such_task(number) { not tasks.has(number) }
  claim if can_be_ordered(tasks) { succeeds }

  var ordered: Tasks = Map()
  for start, _ in tasks {
    invariant every number, _ in tasks { _rest.has(number) or ordered.has(number) }

    // Each task on the path needs the next.
    var path: List<Number> = [start]
    spec placed_before = ordered
    while path.last() is some(number) {
      invariant is_in_dependency_order(ordered) and is_part_of(ordered, tasks)
      invariant is_part_of(placed_before, ordered)
      invariant ordered.has(start) or path.first() == start
      invariant is_path(tasks, path) and (path.is_empty() or path[0] == start)
      invariant every order: Tasks {
        if order == tasks and is_in_dependency_order(order) { leads_backward(order, path) }
      }

      task = tasks.get(number) else fail Refusal.no_such_task(number)
      if task.needs.first_where(needed => not ordered.has(needed)) is some(unplaced) {
        if path.find(unplaced) is some(at) { fail Refusal.circle(copy path[at..]) }
        path.push(unplaced)
      } else {
        if not ordered.has(number) { ordered[number] = task }
        _ = path.pop()
      }
    }
  }

  ordered
}

spec fn is_part_of(part: Tasks, whole: Tasks) -> Bool {
  every number, task in part { whole.get(number) == task }
}

pub spec fn is_same_except(number: Number, now: Tasks, was: Tasks) -> Bool {
  every other: Number { other == number or now.get(other) == was.get(other) }
}

// These tasks and the links to them are gone, and nothing else has changed.
pub spec fn is_without(gone: [Number], now: Tasks, was: Tasks) -> Bool {
  every number: Number {
    if was.get(number) is some(task) and not gone.has(number) {
      now.get(number) is some(kept) and is_unlinked(gone, kept, task)
    } else {
      not now.has(number)
    }
  }
}

spec fn is_unlinked(gone: [Number], now: Task, was: Task) -> Bool {
  now == Task { ..was, needs: now.needs } and every needed: Number {
    now.needs.has(needed) == (was.needs.has(needed) and not gone.has(needed))
  }
}

// No prerequisite is missing, and there's an order in which all the tasks could be done.
pub spec fn can_be_ordered(tasks: Tasks) -> Bool {
  any order: Tasks { order == tasks and is_in_dependency_order(order) }
}

// Each of these tasks needs the next.
pub spec fn is_path(tasks: Tasks, path: [Number]) -> Bool {
  every at in 1..path.size {
    tasks.get(path[at - 1]) is some(task) and task.needs.has(path[at])
  }
}

spec fn is_circle(tasks: Tasks, path: [Number]) -> Bool {
  is_path(tasks, path)
    and path.last() is some(last)
    and tasks.get(last) is some(task)
    and task.needs.has(path[0])
}

spec fn leads_backward(order: Tasks, path: [Number]) -> Bool {
  every later in 0..path.size {
    order.position(path[later]) is some(place) and every earlier in 0..later {
      order.position(path[earlier]) is some(above) and place < above
    }
  }
}
