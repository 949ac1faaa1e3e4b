// A slow and obvious task list, written from the spec and NOTES.md. It calls none of the program's
// code. Time is in working hours, from the start of the day on which the test begins.

pub type Pick = Int where 1 <= it <= 6
pub type Days = Int where 0 <= it <= 3
pub type Hours = Int where 1 <= it <= 12

pub type Step =
  | add(hours: Hours, due_in: Days?, needs: Pick?)
  | link(Pick, Pick)
  | set_due(Pick, Days)
  | hide(Pick, Days)
  | done(Pick)
  | reopen(Pick)
  | delete(Pick)
  | undo
  | sleep
  | session

pub fn Step.arguments(self) -> Text {
  match self {
    :add(hours, due_in, needs) => "add T -e {hours}h"
      + (due_in.map(days => " -d +{days}d") else "")
      + (needs.map(n => " --needs {n}") else "")
    :link(number, needed) => "edit {number} --needs {needed}"
    :set_due(number, days) => "edit {number} -d +{days}d"
    :hide(number, days) => "edit {number} --hide-until +{days}d"
    :done(number) => "done {number}"
    :reopen(number) => "reopen {number}"
    :delete(number) => "delete {number}"
    :undo => "undo"
    :sleep => "list"
    :session => "--top 1000"
  }
}

data Job {
  hours: Int,
  due: Int?,
  shown: Int? = none,
  needs: Set<Int> = Set(),
  is_done: Bool = false,
}

pub data World { jobs: Map<Int, Job> = Map(), day: Int = 0 }

fn World.waiting(self, n: Int) -> List<Int> {
  @jobs.keys().filter(m => not @jobs[m].is_done and @jobs[m].needs.has(n))
}

fn World.depends(self, n: Int, on: Int) -> Bool {
  n == on or @jobs[n].needs.any(m => @depends(m, on))
}

fn World.held_up(self, n: Int) -> Set<Int> {
  Set.of(@waiting(n) + @waiting(n).flat_map(m => @held_up(m).keys()))
}

fn World.latest(self, n: Int) -> Int? {
  var limits = @waiting(n).filter_map(m => @latest(m))
  if @jobs[n].due is some(due) { limits.push((due + 1) * 8) }
  (try limits.min()) - @jobs[n].hours
}

fn World.finish(self, n: Int) -> Int {
  var start = max(@day, @jobs[n].shown else 0) * 8
  for m in @jobs[n].needs {
    if @is_open(m) { start = max(start, @finish(m)) }
  }

  start + @jobs[n].hours
}

fn World.is_open(self, n: Int) -> Bool { @jobs.has(n) and not @jobs[n].is_done }
fn World.is_blocked(self, n: Int) -> Bool { @is_open(n) and @jobs[n].needs.any(m => @is_open(m)) }
fn World.is_hidden(self, n: Int) -> Bool { @is_open(n) and (@jobs[n].shown else 0) > @day }
fn World.is_ready(self, n: Int) -> Bool { @is_open(n) and not @is_blocked(n) and not @is_hidden(n) }

fn World.is_urgent(self, n: Int) -> Bool {
  @is_ready(n) and @latest(n) is some(t) and t < (@day + 1) * 8
}

fn World.is_late(self, n: Int) -> Bool {
  @is_open(n) and @jobs[n].due is some(due) and @finish(n) > (due + 1) * 8
}

// `moments` has the world at the last session, and after each change since.
pub data Model {
  now: World = World {},
  issued: Int = 0,
  past: List<Map<Int, Job>> = [],
  moments: List<World> = [World {}],
}

// Returns false if the step is refused.
pub fn Model.apply(edit self, step: Step) -> Bool {
  var jobs = copy @now.jobs
  match step {
    :add(hours, due_in, needs) => {
      var job = Job { hours, due: due_in.map(days => @now.day + days) }
      if needs is some(n) {
        if not jobs.has(n) { return false }
        job.needs.add(n)
      }

      @issued += 1
      jobs[@issued] = job
    }
    :link(n, m) if jobs.has(n) and jobs.has(m) and not @now.depends(m, n) => jobs[n].needs.add(m)
    :set_due(n, days) if jobs.has(n) => jobs[n].due = @now.day + days
    :hide(n, days) if jobs.has(n) => jobs[n].shown = @now.day + days
    :done(n) if @now.is_open(n) => jobs[n].is_done = true
    :reopen(n) if jobs.has(n) and jobs[n].is_done => jobs[n].is_done = false
    :delete(n) if jobs.has(n) => {
      jobs.swap_remove(n)
      for _, edit job in jobs { job.needs.retain(m => m != n) }
    }
    :undo => jobs = @past.pop() else return false
    :sleep => {
      @now.day += 1
      return true
    }
    :session => {
      @moments = [@now]
      return true
    }
    else => return false
  }

  if step is not :undo and jobs != @now.jobs { @past.push(@now.jobs) }
  @now.jobs = jobs
  @moments.push(@now)
  true
}

// Returns how each line of a session begins, with single spaces, and without the blank lines.
pub fn Model.session_lines(self) -> List<Text> {
  numbers = @now.jobs.keys().sorted()
  var lines = numbers.filter_map(n => @news(n))
  if not lines.is_empty() { lines.insert(0, "Since your last session:") }

  ready = numbers
    .filter(n => @now.is_ready(n))
    .sorted_by(n => (@now.latest(n) else 1_000_000, -@now.held_up(n).size, @now.jobs[n].hours))
  lines.push(if ready.is_empty() { "Nothing is ready." } else { "Do next:" })
  for at, n in ready {
    lines.push("{at + 1}. #{n} T {@now.estimate(n)} {@now.start(n)}")
  }

  hidden = numbers.count(n => @now.is_hidden(n))
  blocked = numbers.count(n => @now.is_blocked(n) and not @now.is_hidden(n))
  lines + ["{ready.size} ready, {blocked} blocked, {hidden} hidden."]
}

fn Model.news(self, n: Int) -> Text? {
  var events = List<Text>()
  if @now.is_ready(n) and @moments.any(then => then.is_blocked(n)) { events.push("unblocked") }
  if @now.is_open(n) and not @now.is_hidden(n) and @moments.any(then => then.is_hidden(n)) {
    blockers = @now.jobs[n].needs.keys().sorted().filter(m => @now.is_open(m)).map(m => "#{m}")
    events.push(
      if blockers.is_empty() { "woke up" } else { "woke up, but waits for {blockers.join(", ")}" }
    )
  }

  if @now.is_urgent(n) and not @moments.all(then => then.is_urgent(n)) {
    events.push("has to start today")
  }

  if @now.is_late(n) and not @moments.all(then => then.is_late(n)) { events.push("will be late") }
  if events.is_empty() { none } else { "#{n} T {events.join("; ")}" }
}

fn World.estimate(self, n: Int) -> Text {
  hours = @jobs[n].hours
  if hours < 8 { "{hours}h" } else if hours == 8 { "1d" } else { "1d{hours - 8}h" }
}

fn World.start(self, n: Int) -> Text {
  days = (@latest(n) else return "no deadline").floor_div(8) - @day
  if days < 0 {
    "{-days} day"
  } else if days == 0 {
    "start today"
  } else if days == 1 {
    "start by tomorrow"
  } else {
    "start by"
  }
}
