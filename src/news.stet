// Finds what has become possible or urgent, by comparing the tasks with what the user last knew.
import ./plan { Plan }
import ./task_list { Number }

// How an open task stands. The default is that of a task with nothing to say about it.
pub data Standing {
  is_blocked: Bool = false,
  is_hidden: Bool = false,
  is_urgent: Bool = false,
  is_doomed: Bool = false,
}

// A task has no entry if its standing is the default.
pub type Standings = Map<Number, Standing>

pub type Event = unblocked | woken | urgent | doomed
pub data Item { number: Number, events: List<Event> }

pub fn standings(plan: Plan) -> Standings {
  var all: Standings = Map()
  for number, task in plan.list.tasks {
    standing = Standing {
      is_blocked: plan.list.is_blocked(task),
      is_hidden: task.is_hidden(plan.today),
      is_urgent: plan.is_urgent(number),
      is_doomed: plan.is_doomed(number),
    }

    if not task.is_done and standing != Standing {} { all[number] = standing }
  }

  all
}

// Notes a change between sessions. A task that's hidden after one session and wakes before the next
// looks the same at both, so it's only here that the next one can learn of it.
pub fn observe(edit known: Standings, now: Standings) {
  for number, edit standing in known {
    current = now.get(number) else Standing {}
    if not current.is_urgent { standing.is_urgent = false }
    if not current.is_doomed { standing.is_doomed = false }
  }

  for number, current in now {
    if current.is_blocked { known.get_or_insert(number, Standing {}).is_blocked = true }
    if current.is_hidden { known.get_or_insert(number, Standing {}).is_hidden = true }
  }
}

// Lists the open tasks that have news, in order of their numbers.
pub fn since(known: Standings, plan: Plan) -> List<Item> {
  now = standings(plan)
  plan.list.numbers().filter_map(number => {
    if plan.list.tasks[number].is_done { return none }
    events = Event.all.filter(
      event => event.happened(known.get(number) else Standing {}, now.get(number) else Standing {})
    )
    if events.is_empty() { none } else { Item { number, events } }
  })
}

fn Event.happened(self, was: Standing, now: Standing) -> Bool {
  match self {
    :unblocked => was.is_blocked and not now.is_blocked and not now.is_hidden
    :woken => was.is_hidden and not now.is_hidden
    :urgent => now.is_urgent and not was.is_urgent
    :doomed => now.is_doomed and not was.is_doomed
  }
}
