// The commands that are tried on both the program and the model. Day 0 is January 6, 2027.
import random { Rng }
import zone
import ./helpers { january }

pub type Pick = Int where 1 <= it <= 12
pub type Picks = List<Pick> where 1 <= it.size <= 3
pub type Days = Int where -10 <= it <= 60
pub type Minutes = Int where 1 <= it <= 2400

pub type Name = draft | review | ship
pub type Flags = List<Flag> where it.size <= 4

pub type Flag =
  | estimate(Minutes)
  | due(Days?)
  | hide_until(Days?)
  | needs(Pick)
  | blocks(Pick)
  | title(Name)  // This and the next are only for an edit.
  | drop_need(Pick)

pub type Step =
  | add(Name, Flags)
  | revise(Pick, Flags)
  | done(Picks)
  | reopen(Picks)
  | delete(Picks)
  | undo
  | sleep
  | session
  | top(Pick)
  | why(Pick)
  | list_done

// Leaves out the flags that a command line can't have: those that only an edit takes, and a second
// value for one field.
pub fn typed(flags: [Flag], is_edit: Bool) -> List<Flag> {
  var kept = List<Flag>()
  for flag in flags {
    if flag is :title(_) | :drop_need(_) and not is_edit { continue }
    if flag is not :needs(_) | :blocks(_) | :drop_need(_) {
      kept.retain(other => other.option() != flag.option())
    }

    kept.push(flag)
  }

  kept
}

pub fn Step.arguments(self, today: Int) -> Text {
  match self {
    :add(name, flags) => "add {name.name} {options(typed(flags, false), today)}"
    :revise(number, flags) => "edit {number} {options(typed(flags, true), today)}"
    :done(numbers) => "done {spaced(numbers)}"
    :reopen(numbers) => "reopen {spaced(numbers)}"
    :delete(numbers) => "delete {spaced(numbers)}"
    :undo => "undo"
    :sleep => "list"
    :session => ""
    :top(count) => "--top {count}"
    :why(number) => "why {number}"
    :list_done => "list --done"
  }
}

fn spaced(numbers: [Pick]) -> Text { numbers.map(number => "{number}").join(" ") }

fn options(flags: [Flag], today: Int) -> Text {
  flags.map(flag => "{flag.option()} {flag.value(today)}").join(" ")
}

table Flag.option(self) -> Str {
  :estimate(_)   => "--estimate"
  :due(_)        => "--due"
  :hide_until(_) => "--hide-until"
  :needs(_)      => "--needs"
  :blocks(_)     => "--blocks"
  :title(_)      => "--title"
  :drop_need(_)  => "--drop-need"
}

fn Flag.value(self, today: Int) -> Text {
  match self {
    :estimate(minutes) => if minutes % 60 == 0 { "{minutes / 60}h" } else { "{minutes}m" }
    :due(ahead) | :hide_until(ahead) => typed_date(ahead else return "none", today)
    :needs(number) | :blocks(number) | :drop_need(number) => "{number}"
    :title(name) => name.name
  }
}

// Uses each way of writing a date.
fn typed_date(ahead: Int, today: Int) -> Text {
  match ahead {
    0 => "today"
    1 => "tomorrow"
    2 | 4 | 30 => "+{ahead}d"
    3 | 5..=7 => formatted("%a", today + ahead)
    14 | 56 => "+{ahead / 7}w"
    else => formatted("%Y-%m-%d", today + ahead)
  }
}

pub fn formatted(pattern: Str, day: Int) -> Text {
  zone.format(pattern, january(6).start_of_day() + 24h * day)
}

// Draws a step that's likely to be accepted, and to make ties and near misses. Generated lists of
// steps are short, so they seldom get that far.
pub fn likely_step(edit rng: Rng, numbers: [Pick], links: [(Pick, Pick)]) -> Step {
  name = rng.choice(Name.all) else panic("there are names")
  number = rng.choice(numbers) else return :add(name, [])
  picks = rng.sample(numbers, min(rng.between(1, 3), numbers.size))
  var flags = List<Flag>()
  for other in picks { flags.push(likely_flag(edit rng, other, name)) }

  match rng.below(20) {
    0..=1 => :add(name, flags)
    2..=7 => :revise(number, flags)
    8 if rng.choice(links) is some((waiting, needed)) =>
      :revise(waiting, flags + [:drop_need(needed)])
    9 => :done(picks)
    10 => :reopen([number])
    11 if numbers.size > 5 => :delete(picks)
    12 => :undo
    13..=14 => :sleep
    15..=16 => :session
    else => :why(number)
  }
}

fn likely_flag(edit rng: Rng, other: Pick, name: Name) -> Flag {
  match rng.below(16) {
    0..=1 => :estimate(240 * rng.between(1, 4))
    2 => :estimate(rng.choice([1, 59, 419, 421, 479, 481]) else panic("there are estimates"))
    3..=5 => :due(rng.between(-1, 4))
    6 => :due(if rng.chance(0.5) { none } else { rng.between(-10, 60) })
    7 => :hide_until(rng.between(-1, 4))
    8 => :hide_until(none)
    9..=11 => :needs(other)
    12..=14 => :blocks(other)
    else => :title(name)
  }
}
