// These tests run the real main on a simulated machine.
import random
import server/scenarios {
  CommandResult, check_all_or_nothing, check_concurrent, main_host, move_clock, read_file,
  run_command, start_command, write_file,
}
import sim
import ./helpers { january }
import ./model { Model, Refused }
import ./steps { Step }

const saved_file = "home/.local/share/next/tasks.json"

// Runs a scene that begins at noon on Wednesday, January 6, 2027.
fn with_tool(scene: fn()) {
  scenarios.run(main, autostart: false, settings: ["HOME=home", "TZ=UTC"], () => {
    move_clock(january(6).start_of_day() + 12h - Clock.now())
    scene()
  })
}

// Runs a command that has to succeed, and returns what it prints, without the last line's end.
fn next(arguments: Str) -> Text {
  outcome = run_command(arguments)
  expect outcome.exit_code == 0 and outcome.stderr == ""
  outcome.stdout.trim_suffix("\n")
}

fn expect_refusal(arguments: Str, exit_code: Int, message: Str) {
  before = read_file(saved_file)
  expect run_command(arguments) == CommandResult { exit_code, stderr: "next: {message}\n" }
  expect read_file(saved_file) == before
}

test "tasks are added and listed" with scenarios {
  with_tool(() => {
    expect next("list") == "There are no open tasks."
    expect next("add Write the docs") == "Added #1 Write the docs"
    expect next("add Ship -e 2d --due fri --needs 1")
      == "Added #2 Ship\n\nAs a result:\n#1  Write the docs  has to start today"
    expect next("list") == """
      #1  Write the docs  1h  ready
      #2  Ship            2d  waits for #1; due Fri 2027-01-08
      """
  })
}

test "a task that can't be added changes nothing" with scenarios {
  with_tool(() => {
    _ = next("add One")
    expect_refusal("add Two --needs 9", 1, "there's no task #9")
    expect_refusal("add Two --blocks 9", 1, "there's no task #9")
    expect_refusal("add Two --blocks 2", 1, "there's no task #2")
    expect_refusal(
      "add Two --needs 1 --blocks 1",
      1,
      "prerequisites can't go in a circle: #1 needs #2 needs #1",
    )
    expect_refusal("add ' '", 2, "a title has to be one line of printable text")
    expect_refusal("add 'a\nb'", 2, "a title has to be one line of printable text")
    expect_refusal("add Two -e 3", 2, "\"3\" isn't an estimate. Write one like 30m, 2h, 3d or 1d4h")
    expect_refusal(
      "add Two -d soon",
      2,
      "\"soon\" isn't a date. Write one like 2027-01-15, tomorrow, fri, +3d or none",
    )
    expect next("add Two") == "Added #2 Two"
  })
}

test "an edit changes just what it names" with scenarios {
  with_tool(() => {
    _ = next("add One -d fri")
    _ = next("add Two -e 3h -d fri --needs 1")
    expect next("edit 2 --drop-need 1 --blocks 1 --hide-until tomorrow") == "Edited #2 Two"
    expect next("edit 1 -t First -e 30m -d none") == "Edited #1 First"
    expect next("list") == """
      #1  First  30m  waits for #2
      #2  Two    3h   hidden until tomorrow; due Fri 2027-01-08
      """
    expect_refusal(
      "edit 2 -t New --needs 1",
      1,
      "prerequisites can't go in a circle: #2 needs #1 needs #2",
    )
    expect_refusal("edit 2 --drop-need 1", 1, "#2 doesn't need #1")
  })
}

test "tasks are finished, reopened and deleted, all or none" with scenarios {
  with_tool(() => {
    _ = next("add One")
    _ = next("add Two")
    expect_refusal("done 1 9", 1, "there's no task #9")
    expect next("done 2 1 2") == "Finished #2 Two\nFinished #1 One"
    expect_refusal("done 1", 1, "#1 is already done")
    expect next("reopen 2") == "Reopened #2 Two"
    expect_refusal("reopen 2", 1, "#2 isn't done")
    expect next("list --done") == "#1  One  1h  done"
    expect next("delete 2") == "Deleted #2 Two"
    expect next("add Three") == "Added #3 Three"
  })
}

fn add_release_tasks() {
  _ = next("add Get a key -e 30m")
  _ = next("add Build sync -e 3d --needs 1")
  _ = next("add Ship -e 1d --needs 2 --due 2027-01-12")
  _ = next("add Pay rent -e 15m --due 2027-01-11")
  _ = next("add Tidy desk")
  _ = next("add Renew domain --hide-until 2027-01-09")
}

test "ready tasks are ranked, each with its reason" with scenarios {
  with_tool(() => {
    expect next("") == "Nothing is ready.\n\n0 ready, 0 blocked, 0 hidden."
    add_release_tasks()
    expect next("") == """
      Do next:
      1.  #1  Get a key  30m  start by Fri 2027-01-08 for #3 Ship, due Tue 2027-01-12; holds up 2 tasks
      2.  #4  Pay rent   15m  start by Mon 2027-01-11, due Mon 2027-01-11
      3.  #5  Tidy desk  1h   no deadline

      3 ready, 2 blocked, 1 hidden.
      """
    move_clock(3 * 24h)
    expect next("-n 1").ends_with("""
      Do next:
      1.  #1  Get a key  30m  1 day behind for #3 Ship, due Tue 2027-01-12; holds up 2 tasks

      4 ready, 2 blocked, 0 hidden. Can't be on time: #3.
      """)
  })
}

test "a session shows ten tasks, but all of its news" with scenarios {
  with_tool(() => {
    for _ in 0..11 { _ = next("add Task --hide-until tomorrow") }
    move_clock(24h)
    printed = next("")
    expect printed.count("woke up") == 11 and printed.count("no deadline") == 10
    expect printed.ends_with("11 ready, 0 blocked, 0 hidden.")
  })
}

test "why traces a deadline, and compares a task with its neighbors" with scenarios {
  with_tool(() => {
    add_release_tasks()
    expect next("why 1") == """
      #1 Get a key
      Takes 30m; ready.
      Holds up #2, #3.
      Can be finished today at the soonest.

      Ranked 1 of 3.
      Above #4, because this one has to start sooner.

      Where its deadline comes from:
      #1  Get a key   30m  start by Fri 2027-01-08, to make way for #2
      #2  Build sync  3d   start by Sat 2027-01-09, to make way for #3
      #3  Ship        1d   start by Tue 2027-01-12, due Tue 2027-01-12
      """
    expect next("why 5").ends_with(
      "Ranked 3 of 3.\nBelow #4, because that one has a deadline.\n\nNo due date depends on it."
    )
    expect_refusal("why 9", 1, "there's no task #9")
  })
}

test "why gives no rank to a task that's blocked or done" with scenarios {
  with_tool(() => {
    add_release_tasks()
    _ = next("done 1")
    _ = next("edit 3 --due fri")
    expect next("why 1") == "#1 Get a key\nTakes 30m; done."
    expect next("why 3") == """
      #3 Ship
      Takes 1d; waits for #2; due Fri 2027-01-08.
      Needs #2.
      Can be finished Sat 2027-01-09 at the soonest, which is too late.

      Where its deadline comes from:
      #3  Ship  1d  start by Fri 2027-01-08, due Fri 2027-01-08
      """
  })
}

test "undo goes back a command at a time, and frees no number" with scenarios {
  with_tool(() => {
    _ = next("add One")
    _ = next("add Two --blocks 1")
    linked = next("list")
    _ = next("delete 2 1")
    expect next("undo") == "Undone: Deleted #2 Two\nUndone: Deleted #1 One"
    expect next("list") == linked
    expect next("edit 1 --needs 2") == "Nothing changed."
    expect next("undo") == "Undone: Added #2 Two\n\nAs a result:\n#1  One  unblocked"
    expect next("list") == "#1  One  1h  ready"
    _ = next("undo")
    expect_refusal("undo", 1, "there's nothing to undo")
    expect next("add Three") == "Added #3 Three"
  })
}

test "dropping a prerequisite and adding it back in one edit changes nothing" with scenarios {
  with_tool(() => {
    _ = next("add One")
    _ = next("add Two")
    _ = next("add Three --needs 1 --needs 2")
    expect next("edit 3 --drop-need 1 --needs 1") == "Nothing changed."
    expect next("undo") == "Undone: Added #3 Three"
  })
}

test "undo is refused if a hand edit has left it nothing to go back to" with scenarios {
  with_tool(() => {
    _ = next("add One")
    _ = next("add Two")
    _ = next("edit 2 --needs 1")
    _ = next("edit 1 --title First")
    good = read_file(saved_file) else panic("it was just saved")
    write_file(
      saved_file,
      good.replace(`"One","estimate":60,"needs":[]`, `"One","estimate":60,"needs":[2]`),
    )
    expect_refusal(
      "undo",
      1,
      "the last change can't be undone, because the saved tasks were edited by hand",
    )
  })
}

// Starts a session, and returns the lines of its news.
fn session_news() -> Text {
  opening = next("").strip_prefix("Since your last session:\n") else return ""
  opening.cut_text("\n\n").0
}

test "a session opens with what's new, once" with scenarios {
  with_tool(() => {
    add_release_tasks()
    expect session_news() == ""
    _ = next("done 1")
    move_clock(3 * 24h)
    _ = next("list")
    expect session_news() == """
      #2  Build sync    unblocked; has to start today
      #6  Renew domain  woke up
      """
    expect session_news() == ""
    move_clock(24h)
    expect session_news()
      == "#3  Ship  will be late: due Tue 2027-01-12, finished Wed 2027-01-13 at the soonest"
    expect session_news() == ""
  })
}

test "a task that was only hidden or blocked between two sessions is news" with scenarios {
  with_tool(() => {
    _ = next("add One")
    expect session_news() == ""
    _ = next("edit 1 --hide-until tomorrow")
    _ = next("add Two")
    _ = next("add Three --needs 2")
    _ = next("done 2")
    move_clock(24h)
    expect session_news() == "#1  One    woke up\n#3  Three  unblocked"
  })
}

test "a hidden task is only news if it will be late, until it wakes" with scenarios {
  with_tool(() => {
    _ = next("add One")
    _ = next("add Two --needs 1 --hide-until fri")
    _ = next("add Three --needs 2 --hide-until fri --due tomorrow")
    _ = next("done 1")
    expect session_news()
      == "#3  Three  will be late: due tomorrow, finished Fri 2027-01-08 at the soonest"
    move_clock(48h)
    expect session_news()
      == "#2  Two    woke up; has to start today\n#3  Three  woke up, but waits for #2"
  })
}

test "a task that was rescued and is doomed again is news again" with scenarios {
  with_tool(() => {
    _ = next("add One -e 2d --due today")
    expect session_news().contains("will be late")
    _ = next("edit 1 --due fri")
    move_clock(48h)
    expect session_news().contains("will be late")
  })
}

test "news that couldn't be printed is kept for the next session" with scenarios {
  with_tool(() => {
    _ = next("add One --due today")
    process = start_command("")
    process.close_output()
    expect process.wait_for_exit(1m) == 3
    expect session_news() == "#1  One  has to start today"
  })
}

test "a change says at once what follows from it" with scenarios {
  with_tool(() => {
    add_release_tasks()
    expect next("done 1") == "Finished #1 Get a key\n\nAs a result:\n#2  Build sync  unblocked"
    expect next("edit 2 -e 7d") == """
      Edited #2 Build sync

      As a result:
      #2  Build sync  has to start today
      #3  Ship        will be late: due Tue 2027-01-12, finished Wed 2027-01-13 at the soonest
      """
  })
}

test "today is the date in the user's time zone" with scenarios {
  with_tool(() => {
    _ = next("TZ=NZDT-13 add Call --due today")
    expect next("list") == "#1  Call  1h  ready; due tomorrow"
  })
}

test "NEXT_DIR and XDG_DATA_HOME choose another list" with scenarios {
  with_tool(() => {
    _ = next("NEXT_DIR=work add One")
    _ = next("XDG_DATA_HOME=data add One")
    expect read_file("work/tasks.json") is not none
      and read_file("data/next/tasks.json") is not none
    expect read_file(saved_file) is none
  })
}

test "a bad argument or setting exits with 2, and doesn't use up the news" with scenarios {
  with_tool(() => {
    _ = next("add One --due today")
    expect_refusal("--top 0", 2, "--top must be at least 1 (see --help)")
    expect_refusal("HOME= list", 2, "HOME: it isn't set, and nor is NEXT_DIR")
    expect run_command("TZ=No/Where --top 1").exit_code == 2
    expect session_news() == "#1  One  has to start today"
  })
}

test "words aren't dropped from a title for looking like --top" with scenarios {
  with_tool(() => {
    expect_refusal(
      "add Try head -n 3 on the logs",
      2,
      "-n or --top can't go with a command (see --help)",
    )
    expect next("add -- Try head -n 3 on the logs") == "Added #1 Try head -n 3 on the logs"
  })
}

// Each option, and the commands that README.md gives it to. A session's is the empty one.
const option_owners: List<(Text, List<Text>)> = [
  ("--top 1", [""]),
  ("--estimate 2h", ["add New", "edit 2"]),
  ("--due fri", ["add New", "edit 2"]),
  ("--hide-until fri", ["add New", "edit 2"]),
  ("--needs 3", ["add New", "edit 2"]),
  ("--blocks 4", ["add New", "edit 2"]),
  ("--title New", ["edit 2"]),
  ("--drop-need 1", ["edit 2"]),
  ("--done", ["list"]),
]

test "a command takes its own options, and refuses all the others" with scenarios {
  with_tool(() => {
    for setup in ["add One", "add Two --needs 1", "add Three", "add Four", "done 1"] {
      _ = next(setup)
    }

    command =
      each("", "add New", "edit 2", "done 2", "reopen 1", "delete 2", "undo", "why 2", "list")
    for (option, owners) in option_owners {
      expect run_command("{command} {option}").exit_code == if owners.has(command) { 0 } else { 2 }
    }
  })
}

test "the last number is given out once" with scenarios {
  with_tool(() => {
    write_file(saved_file, `{"list":{"tasks":[],"last_number":9223372036854775806}}`)
    expect next("add Last") == "Added #9223372036854775807 Last"
    _ = next("undo")
    expect_refusal("add More", 1, "every task number has been used")
  })
}

test "a plan may run off both ends of the calendar" with scenarios {
  with_tool(() => {
    _ = next("add Huge -e 3652425d --due 0000-01-01 --hide-until 9999-12-31")
    expect session_news().ends_with("finished a day after the year 9999 at the soonest")
    expect next("why 1").ends_with("start by a day before the year 0, due Sat 0000-01-01")
  })
}

// A file as the program saved it, with every part of the format.
const sample_file: [u8] = embed "sample_tasks.json"

test "a file that was saved earlier is read, with its news and its undo" with scenarios {
  with_tool(() => {
    write_file(saved_file, sample_file)
    expect next("list") == """
      #2  Ship "café"  2d  ready; due today
      #3  Renew        1h  waits for #2; hidden until Sat 2027-01-09
      """
    expect session_news() == `#2  Ship "café"  unblocked; has to start today`
    expect next("undo")
      == "Undone: Finished #1 Get a key\n\nAs a result:\n#1  Get a key  has to start today"
    expect next("add Another") == "Added #5 Another"
  })
}

test "a damaged file is reported, and never overwritten" with scenarios {
  with_tool(() => {
    _ = next("add One")
    _ = next("add Two --needs 1")
    good = read_file(saved_file) else panic("it was just saved")
    damaged = each(
      good.replace(`"needs":[]`, `"needs":[2]`),
      good.replace(`"needs":[]`, `"needs":[3]`),
      good.replace(`"last_number":2`, `"last_number":1`),
      good.replace(`"needs":[]`, `"from_a_later_version":1`),
      "",
    )
    write_file(saved_file, damaged)
    outcome = run_command("add Three")
    expect outcome.exit_code == 3 and outcome.stderr.contains("tasks.json can't be read")
    expect read_file(saved_file) == damaged
  })
}

test "a file that can't be read isn't taken for an empty list" with scenarios {
  with_tool(() => {
    _ = next("add One")
    main_host().edit_disk(disk => { disk.denied = [saved_file] })
    expect run_command(each("", "list", "why 1", "add Two", "undo"))
      == CommandResult { exit_code: 3, stderr: "next: \"{saved_file}\": access is denied\n" }
    main_host().edit_disk(disk => { disk.denied = [] })
    expect next("list") == "#1  One  1h  ready"
  })
}

test "on a full disk, a change fails and a session keeps its news" with scenarios {
  with_tool(() => {
    _ = next("add One --due today")
    main_host().edit_disk(disk => { disk.free_bytes = 0 })
    expect_refusal("done 1", 3, "\"{saved_file}\": the disk is full")
    session = run_command("")
    expect session.exit_code == 3 and session.stdout.contains("has to start today")
    main_host().edit_disk(disk => { disk.free_bytes = 1_000_000 })
    expect session_news() == "#1  One  has to start today"
  })
}

table Concurrent | arguments: Str {
  add            | "add Two"
  add_blocker    | "add Three --blocks 1"
  done           | "done 1"
  delete         | "delete 1"
  undo           | "undo"
  session        | ""
  list           | "list"
}

test "two commands at once act as if one ran after the other" (
  first: Concurrent,
  second: Concurrent,
) with scenarios {
  with_tool(() => {
    _ = next("add One")
    _ = next("add Waiting --needs 1")
    check_concurrent(first.arguments, second.arguments)
  })
}

test "a run that's overtaken at midnight doesn't bring back old news" with scenarios {
  with_tool(() => {
    _ = next("add One --hide-until tomorrow")
    command = each("", "add Two")
    operation = each(1..=30)
    (slow, overtaker) = sim.pause_at_file_operation(
      operation,
      1m,
      () => next(command),
      _ => {
        move_clock(24h)
        session = start_command("")
        _ = session.wait_for_exit(1s)  // It can't finish yet if the paused run has the lock.
        session
      },
    )

    if operation == 30 { expect overtaker is none }  // So no operation was left out.
    session = overtaker else return
    expect session.wait_for_exit(1m) == 0
    expect (slow + session.stdout() + next("")).count("woke up") == 1
  })
}

test "a date counts from when it was typed, even if the run waits past midnight" with scenarios {
  with_tool(() => {
    _ = next("add One")
    command = each("add Two --due tomorrow", "edit 1 --due tomorrow")
    _ = sim.pause_at_file_operation(1, 1m, () => next(command), _ => move_clock(24h))
    expect next("list").ends_with("ready; due today")
  })
}

test "whatever fails, a change is saved whole or not at all" with scenarios {
  with_tool(() => {
    _ = next("add One")
    check_all_or_nothing("add Two --blocks 1", reads: ["list"])
  })
}

test "whatever fails, a command on several tasks or an undo is saved whole or not at all"
    with scenarios {
  with_tool(() => {
    _ = next("add One")
    command = each("done 1 2", "delete 1 2", "undo")

    // An undo may be run twice, so it's given just one change to reverse.
    if command != "undo" { _ = next("add Two --needs 1") }
    check_all_or_nothing(command, reads: ["list"])
  })
}

// Generated steps mostly name tasks that exist, since these come first.
const first_steps: List<Step> = [
  :add(:draft, [:estimate(180)]),
  :add(:review, [:estimate(480), :needs(1)]),
  :add(:ship, [:estimate(120), :due(2), :needs(2)]),
  :add(:draft, [:estimate(300), :due(3)]),
  :add(:review, [:hide_until(1)]),
  :add(:ship, [:needs(4), :needs(5)]),
]

// Takes the step in the program and in the model, and compares all that's printed but its spacing.
fn take_step(edit plain: Model, step: Step) {
  if step is :sleep { move_clock(24h) }
  before = read_file(saved_file)
  outcome = run_command(step.arguments(plain.now.day))
  expected = plain.apply(step) catch Refused(refusal) {
    expect outcome.exit_code == 1 and outcome.stdout == "" and read_file(saved_file) == before
    expect refusal.faults.map(fault => "next: {fault}\n").has(outcome.stderr)
    return
  }

  expect outcome.exit_code == 0 and outcome.stderr == ""
  expect outcome.stdout.lines().map(line => line.words().list().join(" ")) == expected
}

test "any commands over any days agree with a plain model" (drawn: List<Step>) with scenarios {
  with_tool(() => {
    var plain = Model {}
    for step in first_steps + drawn + [:session] { take_step(edit plain, step) }
  })
}

test "a long run of likely commands agrees with the plain model" (seed: u64) with scenarios {
  set_time_limit(120s)
  with_tool(() => {
    var plain = Model {}, rng = random.new(seed)
    for step in first_steps { take_step(edit plain, step) }
    for _ in 0..80 { take_step(edit plain, plain.likely_step(edit rng)) }
  })
}
