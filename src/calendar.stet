// Estimates and dates: how they're typed, how they're shown, and how work fits into days.
import time { Date }

pub const minutes_per_day = 8 * 60

// Dates run from the year 0 to 9999, so nothing that takes longer could be given a place among
// them.
const calendar_days = 3_652_425

// Minutes of work.
pub type Estimate = Int where 1 <= it <= calendar_days * minutes_per_day

// A point in working time, in minutes since the start of 1970. Only the working hours count, so one
// day ends at the minute at which the next starts.
pub type WorkTime = Int

pub fn start_of(date: Date) -> WorkTime { date.day_number() * minutes_per_day }

pub fn end_of(date: Date) -> WorkTime { start_of(date) + minutes_per_day }

// Returns the day number on which work that starts at this time begins.
pub fn starting_day(start: WorkTime) -> Int { start.floor_div(minutes_per_day) }

// Returns the day number on which work that ends at this time is finished.
pub fn finishing_day(finish: WorkTime) -> Int { finish.ceil_div(minutes_per_day) - 1 }

// Each day holds eight hours, with no gap or overlap, and a time is shown on the day that holds it.
pub proof fn days_divide_working_time(date: Date, other: Date, moment: WorkTime) {
  claim end_of(date) - start_of(date) == 480
  claim (date < other) == (end_of(date) <= start_of(other))
  claim if other.day_number() == date.day_number() + 1 { start_of(other) == end_of(date) }
  claim (starting_day(moment) == date.day_number()) == (start_of(date) <= moment < end_of(date))
  claim (finishing_day(moment) == date.day_number()) == (start_of(date) < moment <= end_of(date))
}

table Unit | letter: Str | minutes: Int {
  day      | "d"         | minutes_per_day
  hour     | "h"         | 60
  minute   | "m"         | 1
}

// Reads an estimate such as 45m, 2h, 3d or 1d4h, with the larger units first.
pub fn parse_estimate(text: Str) -> Estimate? {
  var rest = text, minutes = 0
  for unit in Unit.all {
    (digits, some(after)) = rest.cut_text(unit.letter) else continue
    count = try Int.of(try digits.to_u64())
    minutes = try minutes.checked_add(try count.checked_mul(unit.minutes))
    rest = after
  }

  if rest.is_empty() { Estimate.of(minutes) } else { none }
}

pub fn estimate_text(estimate: Estimate) -> Text {
  var text = "", left: Int = estimate
  for unit in Unit.all {
    if left >= unit.minutes { text.add("{left / unit.minutes}{unit.letter}") }
    left %= unit.minutes
  }

  text
}

const weekdays: [Str; 7] = [
  "Monday", "Tuesday", "Wednesday", "Thursday", "Friday", "Saturday", "Sunday",
]

// Reads 2027-01-15, today, tomorrow, +3d, +2w, or a weekday, which means the first one after today.
pub fn parse_date(typed: Str, today: Date) -> Date? {
  text = typed.lower_ascii()
  if text == "today" { return today }
  if text == "tomorrow" { return today.plus_days(1) }
  if text.strip_prefix("+") is some(offset) { return today.plus_days(try parse_days(offset)) }

  for index, name in weekdays {
    if text == name.lower_ascii() or text == name.first_bytes(3).lower_ascii() {
      return today.plus_days((index - today.weekday()).floor_mod(7) + 1)
    }
  }

  Date.parse(text)
}

fn parse_days(text: Str) -> Int? {
  if text.strip_suffix("w") is some(weeks) {
    return (try Int.of(try weeks.to_u64())).checked_mul(7)
  }

  Int.of(try (try text.strip_suffix("d")).to_u64())
}

// Shows a date as today, tomorrow, yesterday or Fri 2027-01-15.
pub fn date_text(date: Date, today: Date) -> Text {
  match time.days_between(today, date) {
    -1 => "yesterday"
    0 => "today"
    1 => "tomorrow"
    else => "{weekdays[date.weekday() - 1].first_bytes(3)} {date}"
  }
}

// Shows a day number as `date_text` would. Long estimates can push one off the calendar.
pub fn day_text(day: Int, today: Date) -> Text {
  if time.DayNumber.of(day) is some(number) {
    return date_text(Date.from_day_number(number), today)
  }

  if day < 0 { "a day before the year 0" } else { "a day after the year 9999" }
}
