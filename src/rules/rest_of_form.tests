// Outside the report's table, only a day and a mark explain that day.
import ../drawn { Pick }
import ../readings { findings, review_of, two_days }
import ../samples { four_days, plain, with_place }
import ../weeks { Weekday }

test "the rest of the form doesn't explain a day" {
  sketch = each(
    "Name | Anna\nBerufsschule | Freitag\n\n{four_days}",
    "{four_days}\n\n9.10.2026 | Auszubildende | Ausbilder | Berufsschule",
    "{four_days}\nFreitag nächster Woche habe ich Urlaub.",
    "{four_days}\nFreitag war ich krank",
    "{four_days}\n\nFreitag | Urlaub Anna\nSamstag | Samstag\nSonntag | Sonntag",
  )
  expect findings(sketch) == ["Verbindungen 32:00", "Fri 2026-10-09 nothing recorded"]
}

test "a day and then just a mark explain that day, wherever they stand" {
  text = each(
    "Freitag: Urlaub",
    "Fr Berufsschule",
    "Freitag, den 9.10.2026 – in der Schule",
    "Freitag | krank",
    "9.10. | Urlaub",
    "Name | Anna\nFr | Urlaub",
  )
  expect findings(each("{text}\n\n{four_days}", "{four_days}\n\n{text}")) == ["Verbindungen 32:00"]
}

test "a report with no headings and no hours is still read" {
  expect findings("Mo-Mi | Urlaub\nDo | Zinken\nFr | war krank")
    == ["Thu 2026-10-08 no hours", "Fri 2026-10-09 nothing recorded", "2026-W41 Thu Zinken"]
}

test "other words still explain a day in a table that has headings or hours, or continues one" {
  sketch = each(
    "{four_days}\nSeite 2\nFr | war krank | ",
    "{four_days}\n\nTag | Tätigkeit\nFr | war krank",
    "{four_days}\n\nFreitag (war krank) | Tätigkeit | Stunden",
    "Mo-Do | Zinken | 32\nFr | war krank | ",
  )
  expect findings(sketch) == ["Verbindungen 32:00"]
}

test "a day's title holds for its table, whatever else it says" {
  title = each("Freitag war ich in der Berufsschule", "Freitag | Berufsschule Nord\n")
  expect findings("{four_days}\n\n{title}\nTätigkeit | Stunden\nLack | 6")
    == ["Verbindungen 32:00", "School 6:00"]
}

test "the form's day of school isn't part of the same day in the table beside it" {
  form = "Berufsschule | Montag"
  (row, found) =
    each(("Zinken | 8", "Verbindungen 8:00"), (" | ", "Mon 2026-10-05 nothing recorded"))
  expect two_days("Montag | {row}\nDi | krank | ", top: "{form}\n\n{plain}") == [found]
  expect two_days("Di | krank | \nMontag | {row}\n\n{form}", top: plain) == [found]
}

type Scrap = day(Weekday) | date(Weekday) | mark(is_school: Bool) | words(Pick) | blank

const some_remarks: [Str] = [
  "Anna",
  "war ich krank",
  "Berufsschule Nord",
  "\"",
  "Urlaub 2027 geplant",
  "Zinken",
]

fn Scrap.text(self) -> Text {
  match self {
    :day(day) => day.names[0]
    :date(day) => "{5 + Int(day)}.10.2026"
    :mark(is_school) => if is_school { "Berufsschule" } else { "Urlaub" }
    :words(pick) => some_remarks[pick]
    :blank => ""
  }
}

// Returns true if the scraps are days, which include this one, and then marks.
fn is_marked_day(scraps: [Scrap], day: Weekday) -> Bool {
  written = scraps.filter(scrap => scrap is not :blank and scrap != :words(3))
  first = written.find_where(scrap => scrap is :mark(_)) else return false
  written[..first].all(scrap => scrap is :day(_) | :date(_))
    and written[first..].all(scrap => scrap is :mark(_))
    and written.any(scrap => scrap == :day(day) or scrap == :date(day))
}

type Scraps = List<[Scrap; 3]> where it.size <= 3

test "outside the report's table, just a day and a mark explain that day, and nothing moves hours" (
  above: Scraps,
  below: Scraps,
  is_table: Bool,
) {
  texts = [above, below].map(
    rows => rows
      .map(row => {
        row.map(scrap => scrap.text()).join(if is_table { " | " } else { " " })
      })
      .join("\n")
  )

  work = "{with_place}\nmontag | | Zinken | 8\ndienstag | | | \nfreitag | | | "
  review = review_of(["{texts[0]}\nWochenbericht\n{work}\n\n{texts[1]}"])
  expect review.tally.skills == [8 * 60, 0, 0]

  // A table whose days run across is read by its columns.
  turned = [above, below].flat_map(rows => List.filled_by(3, at => rows.map(row => row[at])))
  for day in Weekday.all[1..5] {
    expect review.unexplained_days.any(date => Weekday.of(date) == day)
      or (above + below).any(row => is_marked_day(row, day))
      or is_table and turned.any(column => is_marked_day(column, day))
  }
}
