// What the rules about single prerequisites mean for a chain of any length. None of this runs.
import ./plan { Plan }
import ./ranking { is_as_urgent }
import ./task_list { Number, TaskList, Tasks, is_path }

// Each task in the chain needs the next.
spec fn is_chain(tasks: Tasks, chain: [Number]) -> Bool {
  chain.size >= 2 and is_path(tasks, chain)
}

pub proof fn no_task_waits_on_itself(list: TaskList, chain: [Number]) {
  require is_chain(list.tasks, chain)
  claim chain[0] != chain[chain.size - 1]

  chains_lead_backward(list, chain)
}

proof fn chains_lead_backward(list: TaskList, chain: [Number]) {
  require is_chain(list.tasks, chain)
  claim list.tasks.position(chain[0]) is some(first)
    and list.tasks.position(chain[chain.size - 1]) is some(last)
    and last < first

  if chain.size > 2 { chains_lead_backward(list, chain[1..]) }
}

pub proof fn a_prerequisite_is_at_least_as_urgent(plan: Plan, chain: [Number]) {
  require is_chain(plan.list.tasks, chain)
  require every number in chain {
    plan.list.tasks.get(number) is some(task) and not task.is_done
  }

  claim is_as_urgent(plan.deadlines, chain[chain.size - 1], chain[0])

  if chain.size > 2 { a_prerequisite_is_at_least_as_urgent(plan, chain[1..]) }
}
