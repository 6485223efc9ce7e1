test "the last week of a year can reach into the next" {
  week = Week.numbered(2026, 53) else panic("2026 has 53 weeks")
  expect "{week}" == "2026-W53" and "{week.monday}" == "2026-12-28"
  expect week.dates().map(date => Weekday.of(date)) == Weekday.all
  expect "{week.dates()[6]}" == "2027-01-03"
}

expect Week.numbered(2027, each(0, 53, 54)) is none
expect Weekday.named("sonnabend") == :saturday and Weekday.named("montage") is none

test "every date is in the week that has its number" (date: Date) {
  if not (1 <= date.year <= 9998) { return }
  (year, number) = date.iso_week()
  expect Week.numbered(year, number) == Week.of(date)
  expect Week.of(date).dates().has(date)
}

test "the calendar's first and last weeks are short" {
  expect Week.of(Date { year: 0, month: 1, day: 1 }).dates().map(date => date.day) == [1, 2]
  expect Week.of(Date { year: 9999, month: 12, day: 31 }).dates().map(date => date.day)
    == [27, 28, 29, 30, 31]
}
