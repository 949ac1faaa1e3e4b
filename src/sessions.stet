// What the claims in news.stet mean over any number of changes between two sessions. None of this
// runs. `moments` has the plan at the last session, and after each change since. main.stet claims
// that each save takes the step in one of the first two lemmas.
import ./news { Item, Standings, noted, standing_in, tells }
import ./plan { Plan }
import ./task_list { Number, can_start, is_open }

spec fn remembers(known: Standings, moments: [Plan], number: Number) -> Bool {
  standing = noted(known, number)
  standing.is_blocked == was_ever_blocked(moments, number)
    and standing.is_hidden == was_ever_hidden(moments, number)
    and standing.is_urgent == was_always_urgent(moments, number)
    and standing.is_doomed == was_always_late(moments, number)
}

pub proof fn a_session_starts_afresh(known: Standings, plan: Plan, number: Number) {
  require news.describes(known, plan)
  claim remembers(known, [plan], number)
}

pub proof fn a_change_loses_no_news(
  earlier: Standings,
  moments: [Plan],
  known: Standings,
  plan: Plan,
  number: Number,
) {
  require remembers(earlier, moments, number), news.carries_over(known, earlier, plan)
  claim remembers(known, moments + [plan], number)
}

pub proof fn the_news_is_just_what_happened(
  known: Standings,
  moments: [Plan],
  now: Plan,
  items: [Item],
  number: Number,
) {
  require remembers(known, moments, number), news.is_the_news(items, known, now)
  claim tells(items, number, :unblocked)
    == (can_start(now.list.tasks, number, now.today) and was_ever_blocked(moments, number))
  claim tells(items, number, :woken)
    == (is_open(now.list.tasks, number)
      and not standing_in(now, number).is_hidden
      and was_ever_hidden(moments, number))
  claim tells(items, number, :urgent)
    == (now.cannot_wait(number) and not was_always_urgent(moments, number))
  claim tells(items, number, :doomed)
    == (now.will_be_late(number) and not was_always_late(moments, number))
}

spec fn was_ever_blocked(moments: [Plan], number: Number) -> Bool {
  any then in moments { standing_in(then, number).is_blocked }
}

spec fn was_ever_hidden(moments: [Plan], number: Number) -> Bool {
  any then in moments { standing_in(then, number).is_hidden }
}

spec fn was_always_urgent(moments: [Plan], number: Number) -> Bool {
  every then in moments { then.cannot_wait(number) }
}

spec fn was_always_late(moments: [Plan], number: Number) -> Bool {
  every then in moments { then.will_be_late(number) }
}
