// Calendar weeks, which run from Monday to Sunday and are numbered by ISO 8601, as in Germany.
import time { Date }

pub table Weekday | label: Str | names: [Str] {
  monday          | "Mon"      | ["montag", "mo"]
  tuesday         | "Tue"      | ["dienstag", "di"]
  wednesday       | "Wed"      | ["mittwoch", "mi"]
  thursday        | "Thu"      | ["donnerstag", "do"]
  friday          | "Fri"      | ["freitag", "fr"]
  saturday        | "Sat"      | ["samstag", "sonnabend", "sa"]
  sunday          | "Sun"      | ["sonntag", "so"]
}

pub fn Weekday.of(date: Date) -> Weekday {
  claim Int(result) + 1 == time.weekday_of(date)

  Weekday.all[date.weekday() - 1]
}

// Returns the day that a folded German word names.
pub fn Weekday.named(word: Str) -> Weekday? { Weekday.all.first_where(day => day.names.has(word)) }

pub fn show_days(days: [Weekday]) -> Text { days.map(day => day.label).join("+") }

pub type Week { pub readonly monday: Date }
  claim @monday == @monday.monday()

// The days of a week all follow the same Sunday.
pub spec fn Week.has(self, date: Date) -> Bool { sunday_before(date) == sunday_before(@monday) }

spec fn sunday_before(date: Date) -> Int { time.epoch_day(date) - time.weekday_of(date) }

pub fn Week.of(date: Date) -> Week {
  claim every week: Week { week.has(date) == (week == result) }

  Week { monday: date.monday() }
}

// Returns none if the year has no such week.
pub fn Week.numbered(year: Int, number: Int) -> Week? {
  if not (1 <= number <= 53) { return none }

  // The fourth of January is always in the first week.
  date = try (try Date.of(year, 1, 4)).plus_days((number - 1) * 7)
  if date.iso_week() == (year, number) { Week.of(date) } else { none }
}

// Reads a week just as it's printed, such as "2026-W41".
pub fn Week.parse(text: Str) -> Week? {
  (year, number) = text.cut_text("-W")
  week = try Week.numbered(try year.parse_digits(10), try (try number).parse_digits(10))
  if "{week}" == text { week } else { none }
}

pub fn Week.number(self) -> Int { @monday.iso_week().1 }

pub fn Week.dates(self) -> List<Date> {
  claim every date: Date { result.has(date) == @has(date) }

  // The calendar begins and ends in the middle of a week.
  sunday = @monday.plus_days(7 - @monday.weekday()) else Date { year: 9999, month: 12, day: 31 }
  @monday.through(sunday)
}

pub Week is Shown {
  fn text(self) -> Text {
    (year, number) = @monday.iso_week()
    "{year}-W{number.zero_pad(2)}"
  }
}
