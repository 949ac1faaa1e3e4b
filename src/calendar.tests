import ./helpers { january }

expect parse_estimate("45m") == 45
expect parse_estimate("2h") == 120
expect parse_estimate("1d4h30m") == 750
expect estimate_text(750) == "1d4h30m"
expect estimate_text(480) == "1d"

test "an estimate needs a unit, and has to be positive and fit in the calendar" {
  text = each(
    "",
    "3",
    "h",
    "0m",
    "-1h",
    "+1h",
    "1.5h",
    "1h1d",
    "1h1h",
    "2h ",
    "3652426d",
    "9223372036854775807d",
  )
  expect parse_estimate(text) is none
}

test "an estimate reads back as it's shown" (estimate: Estimate) {
  expect parse_estimate(estimate_text(estimate)) == estimate
}

test "dates are read from today" {
  today = january(6)
  expect parse_date("2027-01-15", today) == january(15)
  expect parse_date("today", today) == today
  expect parse_date("Tomorrow", today) == january(7)
  expect parse_date("+3d", today) == january(9)
  expect parse_date("+2w", today) == january(20)
  expect parse_date("thu", today) == january(7)
  expect parse_date("monday", today) == january(11)
  expect parse_date("wed", today) == january(13)
}

test "a date that doesn't exist is refused" {
  text = each("", "soon", "2027-02-30", "+3", "+d", "+-1d", "+9999999d", "+9223372036854775807w")
  expect parse_date(text, january(6)) is none
}

test "days near today are shown by name" {
  today = january(6)
  expect [5, 6, 7, 8].map(day => date_text(january(day), today)).join(", ")
    == "yesterday, today, tomorrow, Fri 2027-01-08"
  expect day_text(-800_000, today) == "a day before the year 0"
  expect day_text(3_000_000, today) == "a day after the year 9999"
}

test "a whole day's work starts and finishes on that day" (date: Date) {
  expect starting_day(start_of(date)) == date.day_number()
  expect starting_day(start_of(date) - 1) == date.day_number() - 1
  expect finishing_day(end_of(date)) == date.day_number()
  expect finishing_day(end_of(date) + 1) == date.day_number() + 1
}
