// A slow and obvious task list, written from the spec and NOTES.md. It calls none of the program's
// code. Time is in working minutes, from the start of the day on which the test begins.
import random { Rng }
import ./steps { Flag, Pick, Step, formatted, typed }

data Job {
  title: Text,
  minutes: Int = 60,
  due: Int? = none,
  shown: Int? = none,
  needs: Set<Int> = Set(),
  is_done: Bool = false,
}

pub data World { jobs: Map<Int, Job> = Map(), day: Int = 0 }

fn World.numbers(self) -> List<Int> { @jobs.keys().sorted() }

fn World.waiting(self, n: Int) -> List<Int> {
  @jobs.keys().filter(m => not @jobs[m].is_done and @jobs[m].needs.has(n))
}

// All the ways to go on from this path, by prerequisites, and come back to its first task.
fn World.circles(self, path: List<Int>) -> List<List<Int>> {
  var found = List<List<Int>>()
  for m in @jobs[path[path.size - 1]].needs {
    if m == path[0] { found.push(path + [m]) }
    if @jobs.has(m) and not path.has(m) { found.append(@circles(path + [m])) }
  }

  found
}

fn World.held_up(self, n: Int) -> Set<Int> {
  Set.of(@waiting(n) + @waiting(n).flat_map(m => @held_up(m).keys()))
}

fn World.latest(self, n: Int) -> Int? {
  var limits = @waiting(n).filter_map(m => @latest(m))
  if @jobs[n].due is some(due) { limits.push((due + 1) * 480) }
  (try limits.min()) - @jobs[n].minutes
}

// The waiting task that sets this one's latest start, unless its own due date does.
fn World.via(self, n: Int) -> Int? {
  end = (try @latest(n)) + @jobs[n].minutes
  if @jobs[n].due is some(due) and end == (due + 1) * 480 { return none }
  @waiting(n).filter(m => @latest(m) == end).min()
}

fn World.chain(self, n: Int) -> List<Int> {
  if @via(n) is some(m) { [n] + @chain(m) } else { [n] }
}

fn World.finish(self, n: Int) -> Int {
  var start = max(@day, @jobs[n].shown else 0) * 480
  for m in @jobs[n].needs {
    if @is_open(m) { start = max(start, @finish(m)) }
  }

  start + @jobs[n].minutes
}

fn World.is_open(self, n: Int) -> Bool { @jobs.has(n) and not @jobs[n].is_done }
fn World.is_blocked(self, n: Int) -> Bool { @is_open(n) and @jobs[n].needs.any(m => @is_open(m)) }
fn World.is_hidden(self, n: Int) -> Bool { @is_open(n) and (@jobs[n].shown else 0) > @day }
fn World.is_ready(self, n: Int) -> Bool { @is_open(n) and not @is_blocked(n) and not @is_hidden(n) }

fn World.is_urgent(self, n: Int) -> Bool {
  @is_ready(n) and @latest(n) is some(t) and t < (@day + 1) * 480
}

fn World.is_late(self, n: Int) -> Bool {
  @is_open(n) and @jobs[n].due is some(due) and @finish(n) > (due + 1) * 480
}

fn World.ranking(self) -> List<Int> {
  @numbers()
    .filter(n => @is_ready(n))
    .sorted_by(n => (@latest(n) else Int.max_value(), -@held_up(n).size, @jobs[n].minutes))
}

// `moments` has the world at the last session, and after each change since.
pub data Model {
  now: World = World {},
  issued: Int = 0,
  past: List<(Map<Int, Job>, List<Text>)> = [],  // The jobs before each change, and what it said.
  moments: List<World> = [World {}],
}

pub fn Model.likely_step(self, edit rng: Rng) -> Step {
  numbers = @now.numbers().filter_map(n => Pick.of(n))
  links = numbers.flat_map(n => numbers.filter(m => @now.jobs[n].needs.has(m)).map(m => (n, m)))
  steps.likely_step(edit rng, numbers, links)
}

// All that's wrong with a command. The program may report any one of these.
pub data Refused { faults: List<Text> }

fn refuse_if_any(faults: [Text]) {
  if not faults.is_empty() { fail Refused { faults } }
}

fn World.missing(self, named: [Int]) -> List<Text> {
  named.filter(n => not @jobs.has(n)).map(n => "there's no task #{n}")
}

// Returns the lines that the step prints, with single spaces.
pub fn Model.apply(edit self, step: Step) -> List<Text> {
  var next = copy @now
  match step {
    :add(name, flags) => {
      n = @issued + 1
      next.jobs[n] = Job { title: name.name }
      next.revise(n, typed(flags, false), @now)
      @issued = n
      @change_to(next, ["Added {next.name(n)}"])
    }
    :revise(n, flags) => {
      refuse_if_any(@now.missing([n]))
      next.revise(n, typed(flags, true), @now)
      @change_to(next, ["Edited {next.name(n)}"])
    }
    :done(picks) => {
      named = once_each(picks)
      finished = named.filter(n => @now.jobs.has(n) and not @now.is_open(n))
      refuse_if_any(@now.missing(named) + finished.map(n => "#{n} is already done"))
      for n in named { next.jobs[n].is_done = true }
      @change_to(next, named.map(n => "Finished {@now.name(n)}"))
    }
    :reopen(picks) => {
      named = once_each(picks)
      open = named.filter(n => @now.is_open(n))
      refuse_if_any(@now.missing(named) + open.map(n => "#{n} isn't done"))
      for n in named { next.jobs[n].is_done = false }
      @change_to(next, named.map(n => "Reopened {@now.name(n)}"))
    }
    :delete(picks) => {
      named = once_each(picks)
      refuse_if_any(@now.missing(named))
      next.jobs.retain((n, _) => not named.has(n))
      for _, edit job in next.jobs { job.needs.retain(m => not named.has(m)) }
      @change_to(next, named.map(n => "Deleted {@now.name(n)}"))
    }
    :undo => {
      (jobs, said) = @past.pop() else fail Refused { faults: ["there's nothing to undo"] }
      said.map(line => "Undone: {line}") + @move_to(World { jobs, day: @now.day })
    }
    :sleep => {
      @now.day += 1
      @now.listing(false)
    }
    :session => @session(10)
    :top(count) => @session(count)
    :why(n) => {
      refuse_if_any(@now.missing([n]))
      @now.explanation(n)
    }
    :list_done => @now.listing(true)
  }
}

fn once_each(picks: [Pick]) -> List<Int> {
  var named = List<Int>()
  for pick in picks { named.push_unique(pick) }
  named
}

// The flags may only name tasks that were there `before` the command.
fn World.revise(edit self, n: Int, flags: [Flag], before: World) {
  var faults = List<Text>()
  for flag in flags {
    if flag is :needs(m) | :blocks(m) { faults.append(before.missing([m])) }
    match flag {
      :title(name) => @jobs[n].title = name.name
      :estimate(minutes) => @jobs[n].minutes = minutes
      :due(ahead) => @jobs[n].due = ahead.map(days => before.day + days)
      :hide_until(ahead) => @jobs[n].shown = ahead.map(days => before.day + days)
      :needs(m) => @jobs[n].needs.add(m)
      :blocks(m) => if before.jobs.has(m) { @jobs[m].needs.add(n) }
      :drop_need(m) => {
        if not before.jobs[n].needs.has(m) { faults.push("#{n} doesn't need #{m}") }
        if not flags.has(:needs(m)) { @jobs[n].needs.retain(other => other != m) }
      }
    }
  }

  for circle in @numbers().flat_map(m => @circles([m])) {
    faults.push("prerequisites can't go in a circle: {listed(circle, " needs ")}")
  }

  refuse_if_any(faults)
}

fn Model.session(edit self, top: Int) -> List<Text> {
  news = @now.news(@moments)
  @moments = [@now]
  if news.is_empty() { return @now.advice(top) }
  ["Since your last session:"] + news + [""] + @now.advice(top)
}

fn Model.change_to(edit self, next: World, said: List<Text>) -> List<Text> {
  if next.jobs == @now.jobs { return ["Nothing changed."] }
  @past.push((@now.jobs, said))
  said + @move_to(next)
}

fn Model.move_to(edit self, next: World) -> List<Text> {
  effects = next.news([@now])
  @now = next
  @moments.push(next)
  if effects.is_empty() { [] } else { ["", "As a result:"] + effects }
}

fn World.news(self, moments: [World]) -> List<Text> {
  @numbers().filter_map(n => {
    var events = List<Text>()
    if @is_ready(n) and moments.any(then => then.is_blocked(n)) { events.push("unblocked") }
    if @is_open(n) and not @is_hidden(n) and moments.any(then => then.is_hidden(n)) {
      events.push(if @is_blocked(n) { "woke up, but {@waits(n)}" } else { "woke up" })
    }

    if @is_urgent(n) and not moments.all(then => then.is_urgent(n)) {
      events.push("has to start today")
    }

    if @is_late(n) and not moments.all(then => then.is_late(n)) {
      events.push("will be late: {@due(n)}, {@soonest(n)}")
    }

    if events.is_empty() { none } else { "{@name(n)} {events.join("; ")}" }
  })
}

fn World.advice(self, top: Int) -> List<Text> {
  ready = @ranking()
  var lines: List<Text> = [if ready.is_empty() { "Nothing is ready." } else { "Do next:" }]
  for at, n in ready {
    if at < top {
      lines.push("{at + 1}. {@name(n)} {@estimate(n)} {@reason(n)}")
    }
  }

  hidden = @numbers().count(n => @is_hidden(n))
  blocked = @numbers().count(n => @is_blocked(n) and not @is_hidden(n))
  late = @numbers().filter(n => @is_late(n))
  warning = if late.is_empty() { "" } else { " Can't be on time: {listed(late)}." }
  lines + ["", "{ready.size} ready, {blocked} blocked, {hidden} hidden.{warning}"]
}

fn World.reason(self, n: Int) -> Text {
  held_up = @held_up(n).size
  holds = if held_up == 0 { "" } else { "; holds up {held_up.with_noun("task", "tasks")}" }
  day = (@latest(n) else return "no deadline{holds}").floor_div(480)
  start = if day < @day {
    "{(@day - day).with_noun("day", "days")} behind"
  } else if day == @day {
    "start today"
  } else {
    "start by {@date(day)}"
  }

  goal = @chain(n).reversed()[0]
  "{start}{if goal == n { "" } else { " for {@name(goal)}" }}, {@due(goal)}{holds}"
}

fn World.explanation(self, n: Int) -> List<Text> {
  var lines: List<Text> = [@name(n), "Takes {@estimate(n)}; {@status(n)}."]
  if not @jobs[n].needs.is_empty() {
    lines.push("Needs {listed(@jobs[n].needs.keys().sorted())}.")
  }

  if @jobs[n].is_done { return lines }
  if not @held_up(n).is_empty() {
    lines.push("Holds up {listed(@held_up(n).keys().sorted())}.")
  }

  lines.push("Can be {@soonest(n)}{if @is_late(n) { ", which is too late" } else { "" }}.")

  ready = @ranking()
  if ready.find(n) is some(at) {
    lines += ["", "Ranked {at + 1} of {ready.size}."]
    if ready.get(at - 1) is some(m) { lines.push("Below #{m}, because that one {@edge(m, n)}.") }
    if ready.get(at + 1) is some(m) { lines.push("Above #{m}, because this one {@edge(n, m)}.") }
  }

  if @latest(n) is none { return lines + ["", "No due date depends on it."] }
  lines += ["", "Where its deadline comes from:"]
  for m in @chain(n) {
    latest = @latest(m) else panic("each task in a chain has a deadline")
    cause = if @via(m) is some(onward) { "to make way for #{onward}" } else { @due(m) }
    lines.push("{@name(m)} {@estimate(m)} start by {@date(latest.floor_div(480))}, {cause}")
  }

  lines
}

// Says what puts n above m, by looking for the first way in which it's really ahead.
fn World.edge(self, n: Int, m: Int) -> Str {
  if @latest(n) is some(own) {
    if own < (@latest(m) else return "has a deadline") { return "has to start sooner" }
  }

  if @held_up(n).size > @held_up(m).size { return "is as urgent, and holds up more tasks" }
  if @jobs[n].minutes < @jobs[m].minutes {
    return "is as urgent, holds up as many tasks, and is quicker"
  }

  "is equal in every other way, and was added first"
}

fn World.listing(self, is_done: Bool) -> List<Text> {
  shown = @numbers().filter(n => @jobs[n].is_done == is_done)
  if shown.is_empty() {
    return ["There are no {if is_done { "finished" } else { "open" }} tasks."]
  }

  shown.map(n => "{@name(n)} {@estimate(n)} {@status(n)}")
}

fn World.status(self, n: Int) -> Text {
  if @jobs[n].is_done { return "done" }
  var notes = List<Text>()
  if @is_ready(n) { notes.push("ready") }
  if @is_blocked(n) { notes.push(@waits(n)) }
  if @jobs[n].shown is some(day) and day > @day { notes.push("hidden until {@date(day)}") }
  if @jobs[n].due is not none { notes.push(@due(n)) }
  notes.join("; ")
}

fn World.name(self, n: Int) -> Text { "#{n} {@jobs[n].title}" }

fn World.waits(self, n: Int) -> Text {
  "waits for {listed(@jobs[n].needs.keys().sorted().filter(m => @is_open(m)))}"
}

fn World.due(self, n: Int) -> Text { "due {@date(@jobs[n].due else panic("it has a due date"))}" }

fn World.soonest(self, n: Int) -> Text {
  "finished {@date((@finish(n) - 1).floor_div(480))} at the soonest"
}

fn World.estimate(self, n: Int) -> Text {
  minutes = @jobs[n].minutes
  parts: List<Text> = ["{minutes / 480}d", "{minutes / 60 % 8}h", "{minutes % 60}m"]
  parts.filter(part => not part.starts_with("0")).join("")
}

fn World.date(self, day: Int) -> Text {
  match day - @day {
    -1 => "yesterday"
    0 => "today"
    1 => "tomorrow"
    else => formatted("%a %Y-%m-%d", day)
  }
}

fn listed(numbers: [Int], separator: Str = ", ") -> Text {
  numbers.map(n => "#{n}").join(separator)
}
