// The command line, the clock and the exit codes.
import cli
import io
import settings
import system
import time { Date }
import zone
import ./changes
import ./storage
import ./task_list
import ./views

// A task list that passes deadlines back through prerequisites.
data Options { command: Command }
Options is cli.Cli { command as "COMMAND" }

type Command =
  | add(title: Words, changes.AddOptions)  // add a task
  | list                                   // list the open tasks

type Words = List<Text> where it.size > 0

const refused: u8 = 1
const bad_usage: u8 = 2
const io_failed: u8 = 3

fn local_date() -> Date { zone.local(system.time_zone()).to_local(Clock.now()).date }

fn run(options: Options) {
  folder = storage.folder()
  today = local_date()
  output = match options.command {
    :add(words, details) => storage.update(
      folder,
      (edit state) => changes.add(edit state.list, words, details, today) + "\n",
    )
    :list => views.listing(storage.load(folder).list, today)
  }

  Console.print(output.trim_suffix("\n"))
}

fn report(exit_code: u8, message: Str) -> u8 {
  io.report(exit_code, "next: {system.unquoted_line(message)}")
}

fn main() -> u8 {
  options = cli.read<Options>("next") catch e { return cli.report(e) }
  run(options) catch e {
    return match e {
      task_list.Refusal(refusal) => report(refused, refusal.message())
      changes.BadValue(bad) => report(bad_usage, bad.message)
      settings.Invalid(setting) => report(bad_usage, "{setting}")
      zone.UnknownZone(unknown) => report(bad_usage, "{unknown}")
      storage.Damaged(damaged) => report(io_failed, damaged.problem)
      io.Error(cause) => report(io_failed, "{cause}")
    }
  }

  0
}
