// Chooses the tasks that can be started today, and puts them in order.
import graph
import ./deadlines { Deadline, Deadlines }
import ./plan { Plan }
import ./task_list { Number, TaskList, can_start }

pub data Choice {
  number: Number,
  deadline: Deadline?,
  held_up: Size,  // How many open tasks wait on this one, directly or through others.
  estimate: Int,
}

pub fn rank(plan: Plan) -> List<Choice> {
  // Just the tasks that are ready are recommended, each of them once.
  claim every choice in result { can_start(plan.list.tasks, choice.number, plan.today) }
  claim every number, _ in plan.list.tasks {
    if can_start(plan.list.tasks, number, plan.today) {
      result.any(choice => choice.number == number)
    }
  }

  claim result.all_distinct(choice => choice.number)

  // No task comes after one that's less urgent.
  claim every later in 0..result.size {
    every earlier in 0..later {
      is_as_urgent(plan.deadlines, result[earlier].number, result[later].number)
    }
  }

  // Ties are broken as README.md says, and the reason that `why` gives is true.
  claim every later in 0..result.size {
    every earlier in 0..later {
      result[earlier].advantage_over(result[later]).holds(result[earlier], result[later])
    }
  }

  claim every choice in result {
    choice.deadline == plan.deadlines.get(choice.number)
      and plan.list.tasks.get(choice.number) is some(task)
      and choice.estimate == task.estimate
  }

  list = plan.list
  waiting = waiting_on(list)
  choices = list.tasks.keys()
    .filter(number => list.is_ready(list.tasks[number], plan.today))
    .map(number => Choice {
      number,
      deadline: plan.deadlines.get(number),
      held_up: held_up_by(number, waiting).size,
      estimate: list.tasks[number].estimate,
    })

  choices.sorted_by(choice => choice.sort_key())
}

fn Choice.sort_key(self) -> (Bool, Int, Int, Int, Int) {
  (@deadline is none, @deadline?.start_by else 0, -@held_up, @estimate, @number)
}

pub type Advantage = has_deadline | starts_sooner | holds_up_more | is_quicker | is_older

// Says why this choice is ranked above a lower one.
pub fn Choice.advantage_over(self, lower: Choice) -> Advantage {
  if @deadline is not none and lower.deadline is none { return :has_deadline }
  if @deadline?.start_by != lower.deadline?.start_by { return :starts_sooner }
  if @held_up != lower.held_up { return :holds_up_more }
  if @estimate != lower.estimate { :is_quicker } else { :is_older }
}

spec fn Advantage.holds(self, higher: Choice, lower: Choice) -> Bool {
  ties = higher.deadline?.start_by == lower.deadline?.start_by
  match self {
    :has_deadline => higher.deadline is not none and lower.deadline is none
    :starts_sooner => higher.deadline is some(own)
      and lower.deadline is some(other)
      and own.start_by < other.start_by
    :holds_up_more => ties and higher.held_up > lower.held_up
    :is_quicker => ties and higher.held_up == lower.held_up and higher.estimate < lower.estimate
    :is_older => ties
      and higher.held_up == lower.held_up
      and higher.estimate == lower.estimate
      and higher.number < lower.number
  }
}

// For each task, the open tasks that need it directly.
pub type Waiting = Map<Number, List<Number>>

pub fn waiting_on(list: TaskList) -> Waiting {
  var waiting: Waiting = Map()
  for number, task in list.tasks {
    if task.is_done { continue }
    for needed in task.needs { waiting.get_or_insert(needed, []).push(number) }
  }

  waiting
}

pub fn held_up_by(number: Number, waiting: Waiting) -> Set<Number> {
  graph.reachable(waiting.get(number) else [], each => waiting.get(each) else [])
}

// Urgency is the latest time that a task can start. One with no deadline is the least urgent.
pub spec fn is_as_urgent(deadlines: Deadlines, first: Number, second: Number) -> Bool {
  if deadlines.get(second) is some(limit) {
    deadlines.get(first) is some(own) and own.start_by <= limit.start_by
  }
}
