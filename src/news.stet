// Finds what has become possible or urgent, by comparing the tasks with what the user last knew.
import ./plan { Plan }
import ./task_list { Number, is_open }

// How an open task stands. The default is that of a task with nothing to say about it.
pub data Standing {
  is_blocked: Bool = false,
  is_hidden: Bool = false,
  is_urgent: Bool = false,
  is_doomed: Bool = false,
}

// A task has no entry if its standing is the default.
pub type Standings = Map<Number, Standing>

pub type Event = unblocked | woken | urgent | doomed
pub data Item { number: Number, events: List<Event> }

pub fn standings(plan: Plan) -> Standings {
  claim describes(result, plan)

  var all: Standings = Map()
  for number, task in plan.list.tasks {
    invariant every other: Number {
      noted(all, other) == if _rest.has(other) { Standing {} } else { standing_in(plan, other) }
    }

    standing = Standing {
      is_blocked: plan.list.is_blocked(task),
      is_hidden: task.is_hidden(plan.today),
      is_urgent: plan.is_urgent(number),
      is_doomed: plan.is_doomed(number),
    }

    prove task.is_done or standing == standing_in(plan, number)
    if not task.is_done and standing != Standing {} { all[number] = standing }
  }

  all
}

// Notes a change between sessions. A task that's hidden after one session and wakes before the next
// looks the same at both, so it's only here that the next one can learn of it.
pub fn observe(edit known: Standings, plan: Plan) {
  claim carries_over(known, old known, plan)

  now = standings(plan)
  for number, edit standing in known {
    invariant every other: Number {
      was = noted(old known, other)
      noted(known, other)
        == if _rest.has(other) {
          was
        } else {
          Standing {
            ..merged(was, noted(now, other)),
            is_blocked: was.is_blocked,
            is_hidden: was.is_hidden,
          }
        }
    }

    current = now.get(number) else Standing {}
    if not current.is_urgent { standing.is_urgent = false }
    if not current.is_doomed { standing.is_doomed = false }
  }

  for number, current in now {
    invariant every other: Number {
      was = noted(old known, other)
      both = merged(was, noted(now, other))
      noted(known, other)
        == if _rest.has(other) {
          Standing { ..both, is_blocked: was.is_blocked, is_hidden: was.is_hidden }
        } else {
          both
        }
    }

    if current.is_blocked { known.get_or_insert(number, Standing {}).is_blocked = true }
    if current.is_hidden { known.get_or_insert(number, Standing {}).is_hidden = true }
  }
}

// Lists the open tasks that have news, in order of their numbers.
pub fn since(known: Standings, plan: Plan) -> List<Item> {
  claim is_the_news(result, known, plan)

  now = standings(plan)
  var items = List<Item>()
  numbers = plan.list.numbers()
  for at, number in numbers {
    invariant every other: Number {
      every event: Event {
        tells(items, other, event)
          == (numbers[..at].has(other) and is_news(known, plan, other, event))
      }
    }

    if plan.list.tasks[number].is_done { continue }
    events = events_between(known.get(number) else Standing {}, now.get(number) else Standing {})
    prove every event: Event { events.has(event) == is_news(known, plan, number, event) }
    if not events.is_empty() { items.push(Item { number, events }) }
  }

  items
}

fn events_between(was: Standing, now: Standing) -> List<Event> {
  claim every event: Event { result.has(event) == event.happened(was, now) }

  Event.all.filter(event => event.happened(was, now))
}

fn Event.happened(self, was: Standing, now: Standing) -> Bool {
  match self {
    :unblocked => was.is_blocked and not now.is_blocked and not now.is_hidden
    :woken => was.is_hidden and not now.is_hidden
    :urgent => now.is_urgent and not was.is_urgent
    :doomed => now.is_doomed and not was.is_doomed
  }
}

pub spec fn standing_in(plan: Plan, number: Number) -> Standing {
  task = plan.list.tasks.get(number) else return Standing {}
  if task.is_done { return Standing {} }
  Standing {
    is_blocked: any needed in task.needs { is_open(plan.list.tasks, needed) },
    is_hidden: task.hidden_until is some(first_day) and plan.today < first_day,
    is_urgent: plan.cannot_wait(number),
    is_doomed: plan.will_be_late(number),
  }
}

pub spec fn noted(known: Standings, number: Number) -> Standing {
  known.get(number) else Standing {}
}

pub spec fn describes(known: Standings, plan: Plan) -> Bool {
  every number: Number { noted(known, number) == standing_in(plan, number) }
}

// Having been blocked or hidden is remembered. A warning is forgotten once it stops being true.
pub spec fn carries_over(known: Standings, earlier: Standings, plan: Plan) -> Bool {
  every number: Number {
    noted(known, number) == merged(noted(earlier, number), standing_in(plan, number))
  }
}

spec fn merged(was: Standing, now: Standing) -> Standing {
  Standing {
    is_blocked: was.is_blocked or now.is_blocked,
    is_hidden: was.is_hidden or now.is_hidden,
    is_urgent: was.is_urgent and now.is_urgent,
    is_doomed: was.is_doomed and now.is_doomed,
  }
}

pub spec fn is_the_news(items: [Item], known: Standings, plan: Plan) -> Bool {
  every number: Number {
    every event: Event {
      tells(items, number, event) == is_news(known, plan, number, event)
    }
  }
}

// This shares `happened` with the code, so sessions.stet says what it comes to without that.
spec fn is_news(known: Standings, plan: Plan, number: Number, event: Event) -> Bool {
  is_open(plan.list.tasks, number)
    and event.happened(noted(known, number), standing_in(plan, number))
}

pub spec fn tells(items: [Item], number: Number, event: Event) -> Bool {
  any item in items { item.number == number and item.events.has(event) }
}
