// The command line, the clock and the exit codes.
import cli
import io
import settings
import system
import time { Date }
import zone
import ./changes
import ./news
import ./plan { Plan }
import ./state { State }
import ./storage
import ./task_list { Number, TaskList }
import ./views

// A task list that passes deadlines back through prerequisites. With no command, it starts a
// session: it says what's new since the last one, and what to do next.
data Options {
  top: Top?,  // with no command, how many tasks to recommend, in place of 10
  command: Command?,
} where top is none or command is none, "-n or --top can't go with a command"

Options is cli.Cli { top as "-n --top COUNT", command as "COMMAND" }

type Command =
  | add(title: Words, changes.AddOptions)  // add a task
  | revise(number: Number, changes.EditOptions)  // change a task or its prerequisites
  | done(number: Numbers)  // mark tasks as done
  | reopen(number: Numbers)  // mark tasks as not done
  | delete(number: Numbers)  // delete tasks
  | undo  // reverse the last change, and again for the one before
  | why(number: Number)  // explain a task's rank and deadline
  | list(ListOptions)  // list the open tasks

Command is cli.Cli { revise as "edit" }

data ListOptions {
  done: Bool,  // list the finished tasks instead
}

type Top = Int where it >= 1
type Words = List<Text> where it.size > 0
type Numbers = List<Number> where it.size > 0

const default_top: Top = 10

const refused: u8 = 1
const bad_usage: u8 = 2
const io_failed: u8 = 3

// No run frees a number that an earlier one gave out.
claim before storage.save(_, now) {
  last storage.load returned was and now.list.last_number >= was.list.last_number
}

// Only an undo brings back a number that was given out before.
claim before storage.save(_, now) {
  last storage.load returned was and (was.undoes_to(now) or now.list.reuses_no_number_of(was.list))
}

// Whatever a run does to the tasks, one undo reverses it, unless it's an undo itself.
claim before storage.save(_, now) { last storage.load returned was and now.is_one_step_from(was) }

// A change is saved before it's confirmed.
claim before Console.print(_) {
  if update_tasks called { storage.save returned _ }
}

// Nothing is printed ahead of a change, and only a session prints in any other way.
claim before update_tasks(_, _) { not Console.print called }
claim never uses Stdout except [Console.print, start_session, cli.read, cli.report]

// The tasks are never judged by a day that had already ended when they were read.
claim before Plan.new(_, day) { is_fresh(day) }
claim before views.listing(_, _, day) { is_fresh(day) }

spec fn is_fresh(day: Date) -> Bool {
  last local_date returned today
    and day == today
    and after storage.load(_) returned _ { local_date returned _ }
}

// No save loses news. It's carried over, unless a session has just printed all of it.
claim before storage.save(_, now) {
  last storage.load returned was
    and last Plan.new returned plan
    and identical(plan.list, now.list)
    and if views.session called {
      identical(now.list, was.list)
        and news.describes(now.known, plan)
        and last views.session(shown, items, _) returned text
        and identical(shown, plan)
        and news.is_the_news(items, was.known, plan)
        and io.write_stdout(text.bytes) returned _
    } else {
      news.carries_over(now.known, was.known, plan)
    }
}

claim never uses files except [files.read, io.make_folders, io.lock, storage.save]

fn local_date() -> Date { zone.local(system.time_zone()).to_local(Clock.now()).date }

fn run(options: Options) {
  folder = storage.folder()

  // "tomorrow" counts from when it was typed, even if the command has to wait past midnight.
  typed_on = local_date()
  command = options.command else return start_session(folder, options.top else default_top)
  output = match command {
    :add(words, details) =>
      change(folder, (edit list) => changes.add(edit list, words, details, typed_on))
    :revise(number, details) =>
      change(folder, (edit list) => changes.revise(edit list, number, details, typed_on))
    :done(numbers) => change(folder, (edit list) => changes.finish(edit list, numbers))
    :reopen(numbers) => change(folder, (edit list) => changes.reopen(edit list, numbers))
    :delete(numbers) => change(folder, (edit list) => changes.delete(edit list, numbers))
    :undo => undo(folder)
    :why(number) => views.explanation(Plan.new(storage.load(folder).list, local_date()), number)
    :list(which) => views.listing(storage.load(folder).list, which.done, local_date())
  }

  Console.print(output.trim_suffix("\n"))
}

// This prints before it saves, so that news which couldn't be shown is still news next time.
fn start_session(folder: Path, top: Top) {
  storage.update(folder, (edit saved) => {
    plan = Plan.new(saved.list, local_date())
    io.write_stdout(views.session(plan, news.since(saved.known, plan), top))
    saved.known = news.standings(plan)
  })
}

fn change<E>(folder: Path, command: fn(edit TaskList) -> Text fails E) -> Text {
  update_tasks(folder, (edit saved) => {
    var list = copy saved.list
    summary = command(edit list)
    if list.tasks == saved.list.tasks { return "Nothing changed." }
    saved.record(list, summary)
    summary
  })
}

fn undo(folder: Path) -> Text {
  update_tasks(
    folder,
    (edit saved) => saved.undo().lines().map(line => "Undone: {line}").join("\n"),
  )
}

// Saves a change to the tasks, and returns its confirmation and what follows from it. That's also
// kept for the next session's news.
fn update_tasks<E>(folder: Path, action: fn(edit State) -> Text fails E) -> Text {
  storage.update(folder, (edit saved) => {
    today = local_date()
    before = news.standings(Plan.new(saved.list, today))
    confirmation = action(edit saved)
    plan = Plan.new(saved.list, today)
    news.observe(edit saved.known, plan)
    effects = news.since(before, plan)
    if effects.is_empty() {
      confirmation
    } else {
      "{confirmation}\n\nAs a result:\n{views.news_table(plan, effects)}"
    }
  })
}

fn report(exit_code: u8, message: Str) -> u8 {
  io.report(exit_code, "next: {system.unquoted_line(message)}")
}

fn main() -> u8 {
  // A command that's refused saves nothing.
  claim if result == refused or result == bad_usage { storage.save never called }

  // With two saves, a crash could leave half of a command, or an undo reverse half of one.
  claim before storage.save(_, _) { not storage.save called }

  options = cli.read<Options>("next") catch e { return cli.report(e) }
  run(options) catch e {
    return match e {
      task_list.Refusal(refusal) => report(refused, refusal.message())
      changes.Refusal(refusal) => report(refused, refusal.message())
      state.UndoRefusal(refusal) => report(refused, refusal.message())
      changes.BadValue(bad) => report(bad_usage, bad.message)
      settings.Invalid(setting) => report(bad_usage, "{setting}")
      zone.UnknownZone(unknown) => report(bad_usage, "{unknown}")
      storage.Damaged(damaged) => report(io_failed, damaged.problem)
      io.Error(cause) => report(io_failed, "{cause}")
    }
  }

  0
}
