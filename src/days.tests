import ./reader
import ./samples { blocks_of, sample_plan }

fn days_in(top: Str, rows: Str) -> List<Day> {
  group(
    sample_plan(),
    reader.read(sample_plan(), blocks_of("{top}\nTag | Tätigkeit | Stunden\n{rows}")),
  )
}

fn week(top: Str, rows: Str) -> Text {
  "{week_of(days_in(top, rows))}" catch e { e.reason }
}

test "a line belongs to the day above it, until a total ends that" {
  days =
    days_in("", "Mo | a | 1\n | b | 1\nMo | c | 1\nDi | d | 1\n | Summe | 4\n | Unterschrift | ")
  expect days[1..].map(day => "{day.title} {day.lines.size} {day.totals.size}")
    == ["Mo 3 0", "Di 1 1", " 1 0"]
}

test "hours that are merged over several rows are one line" {
  [_, day] =
    days_in("", "Mo | Zinken | 16\n^Mo | Lack | ^16\nDi | ^Lack | ^16") else panic("it's one day")
  expect day.label.weekdays == [:monday, :tuesday]
  expect day.lines.map(line => line.activity + line.hours.map(amount => amount.text))
    == [["Zinken", "Lack", "16"]]
}

test "the week comes from the heading or from the days" {
  expect week("KW 41/2026", "Mo | Zinken | 8") == "2026-W41"
  expect week("vom | 5.10.2026 | bis | 9.10.2026", "Mo 5.10. | Zinken | 8") == "2026-W41"
  expect week("KW 41", "6.10.2026 | Zinken | 8") == "2026-W41"
  expect week("", "6.10.2026 | Urlaub | ") == "2026-W41"
  expect week("", "Mo | Zinken | 8\nWoche vom 5.10.2026") == "2026-W41"
}

test "dates in the work, the remarks or the signature don't change the week" {
  expect week(
    "KW 41/2026",
    each(
      "Mo | Auftrag für KW 43/2026 | \nDi | Auftrag für KW 44/2026 | 8",
      "Mo | Zinken | 8\nUrlaub vom 12.10. bis 16.10.2026 beantragt",
      "Mo | Zinken | 8\n12.10.2026 | Anna | Holm",
    ),
  ) == "2026-W41"
}

test "a report with no week, or with two, is refused" {
  expect week("KW 41", "Mo | Zinken | 8") == "it doesn't say which week and year it's for"
  expect week("KW 42/2026", "5.10.2026 | Zinken | 8") == "it names both 2026-W42 and 2026-W41"
  expect week("KW 42", "5.10.2026 | Zinken | 8") == "it names both 2026-W41 and week 42"
  expect week("KW 42/2026", "5.10. | Zinken | 8") == `it's for 2026-W42, but has hours for "5.10."`
  expect week("KW 41/2026", "Mo | Zinken | 8\nKW 42/2026\nMo | Lack | 8")
    == "it names both 2026-W41 and 2026-W42"
}

test "a week's dates may have their weekdays" {
  top = each("Woche vom Montag, 5.10.2026 bis Freitag, 9.10.2026", "Woche ab Mo., den 5.10.2026")
  expect week(top, "Mo | Zinken | 8") == "2026-W41"
}

test "a signature's date in the column of hours doesn't change the week" {
  expect week("KW 41/2026", "Mo | Zinken | 8\n12.10.2026 | Anna | 13.10.2026") == "2026-W41"
}

test "a second week is noticed even if it has no hours" {
  expect week("KW 41/2026", "Mo | Zinken | 8\nKW 42/2026\nMo-Fr | Urlaub | ")
    == "it names both 2026-W41 and 2026-W42"
}

type Number = Int where 1 <= it <= 52

// Each way for a report to name the week that begins on `monday`.
fn some_title(named: Week) -> Text {
  [monday, _, _, _, friday, ..] = named.dates().map(date => "{date.day}.{date.month}.{date.year}")
    else panic("a week has seven days")
  each<Text>(
    "KW {named.number()}/2026",
    "Woche vom {monday} bis {friday}",
    "Montag, {monday} bis Freitag, den {friday}",
    "Mo. {monday} – Fr. {friday}",
    "Woche ab Montag, dem {monday}",
  )
}

fn numbered(number: Int) -> Week { Week.numbered(2026, number) else panic("2026 has 53 weeks") }

const some_entries: [Str] = ["Mo | Zinken | 8", "Mo | Zinken | acht", "Mo-Fr | Urlaub | "]

test "a report is for the week of its entries, whatever follows them" (number: Number) {
  later = numbered(number + 1).monday
  date = "{later.day}.{later.month}.{later.year}"
  footer = each<Text>(
    "",
    "{date} | Anna | Holm",
    "{date} | Anna | {date}",
    "Urlaub in KW {number + 1}/2026 beantragt",
  )

  entry = some_entries[each(0..3)]
  expect week(some_title(numbered(number)), "{entry}\n{footer}") == "{numbered(number)}"
}

test "a report with entries for two weeks is refused" (number: Number) {
  (first, second) = (some_entries[each(0..3)], some_entries[each(0..3)])
  rows = "{first}\n{some_title(numbered(number + 1))}\nTag | Tätigkeit | Stunden\n{second}"
  expect week("KW {number}/2026", rows).starts_with("it names both")
}
