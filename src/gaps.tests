import ./dates
import ./samples { file_of, sample_plan }

fn date(text: Str) -> Date { dates.parse(text) else panic("that's a date") }

fn due(first: Str, last: Str, today: Str) -> List<Date> {
  days_due(Period { first: date(first), last: date(last) }, sample_plan().closed, date(today))
}

test "a week is due from the Monday after it" {
  expect due("8.10.2026", "31.7.2029", today: "11.10.2026").is_empty()
  expect due("8.10.2026", "31.7.2029", today: "12.10.2026")
    == [date("8.10.2026"), date("9.10.2026")]
  expect due("8.10.2026", "12.10.2026", today: "31.12.9999").size == 3
}

test "a week is missing if it has a working day and no file" {
  book = Book.of([
    file_of("a", 50, "Mo | a | 8"),
    file_of("b", 50, "Mo | b | 8"),
    file_of("c", 49, "Mo | | "),
  ])
  expect missing_weeks(book, due("28.11.2026", "31.7.2029", today: "13.1.2027"))
      .map(week => "{week}")
    == ["2026-W51", "2026-W52", "2027-W01"]
}

fn unexplained(rows: Str) -> List<Int> {
  book = Book.of([file_of("a", 41, rows)])
  bookings = tally.bookings(sample_plan(), book)
  unexplained_days(book, bookings, [], due("5.10.2026", "31.7.2029", today: "1.11.2026"))
    .map(one => one.day)
}

test "work needs words and hours to explain a day" {
  expect unexplained(
    "Mo | gefegt | 8\nDi | Zinken | \nMi | – | 8\nDo | Zinken | 0\nSa | Zinken | 8"
  ) == [6, 7, 8, 9]
}

expect unexplained("Mo-Mi | Urlaub | \nDo | Berufsschule | \nFr | krank | 8").is_empty()
