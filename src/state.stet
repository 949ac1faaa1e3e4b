// All that's saved between runs, and the ways that it can change.
import json { Json }
import ./history { Step }
import ./news { Standings }
import ./task_list { Number, TaskList }

pub type State {
  pub readonly list: TaskList,
  steps: List<Step> = [],
  pub known: Standings = Map(),  // What the next session's news is measured against.
}
  // No number that was given out is ever free again.
  claim every method { @list.last_number >= old @list.last_number }

pub State is Json { is_saved = true }

pub type UndoRefusal = nothing_to_undo | does_not_fit

pub table UndoRefusal.message(self) -> Str {
  :nothing_to_undo => "there's nothing to undo"
  :does_not_fit    => "the last change can't be undone, because the saved tasks were edited by hand"
}

pub fn State.new() -> State { State { list: TaskList.new() } }

// Takes the list that a command has made from this one, as one step that can be undone.
pub fn State.record(edit self, take changed: TaskList, summary: Str) {
  require changed.last_number >= @list.last_number
  claim @list.tasks == (old changed).tasks and @list.last_number == (old changed).last_number
  claim @steps.size == old @steps.size + 1 and identical(@steps[..@steps.size - 1], old @steps[..])
  claim @steps.last() is some(step) and step.reverse(@list.tasks) == old @list.tasks
  claim @undoes_to(old self)

  @steps.push(history.step_between(@list.tasks, changed.tasks, summary))
  @list = changed
}

// Reverses the latest step that hasn't been undone, and returns its summary.
pub fn State.undo(edit self) -> Text {
  claim if succeeds {
    (old @steps).last() is some(step) and @list.tasks == step.reverse(old @list.tasks)
  }

  claim if succeeds { identical(@steps[..], (old @steps)[..old @steps.size - 1]) }
  claim if succeeds { (old self).undoes_to(self) }
  claim if fails { identical(self, old self) }

  // It's never refused if the step leads back to a list that was once saved, as `record`'s do.
  claim every earlier: TaskList {
    if (old @steps).last() is some(step)
        and step.reverse(old @list.tasks) == earlier.tasks
        and earlier.last_number <= old @list.last_number {
      succeeds
    }
  }

  step = @steps.last() else fail UndoRefusal.nothing_to_undo
  @list.restore(step.reverse(@list.tasks)) catch _ { fail UndoRefusal.does_not_fit }
  @steps.remove(@steps.size - 1).summary
}

pub spec fn State.is_one_step_from(self, was: State) -> Bool {
  (identical(@list, was.list) and identical(@steps, was.steps))
    or @undoes_to(was)
    or was.undoes_to(self)
}

pub spec fn State.undoes_to(self, earlier: State) -> Bool {
  @steps.last() is some(step)
    and (every number: Number {
      step.earlier(@list.tasks, number) == earlier.list.tasks.get(number)
    })
    and identical(@steps[..@steps.size - 1], earlier.steps[..])
}
