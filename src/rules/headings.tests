// Which rows head a table, and how two rows of headings add up.
import ../drawn { Four, Order, Stint, expect_hours }
import ../readings { entries_in, review_of, two_days }
import ../report
import ../samples { blocks_of, plain, sample_plan }
import ../weeks { Weekday }

test "a day whose hours are only the form's \"Std.\" isn't a row of headings" {
  expect two_days("Mo | Berufsschulunterricht | Std.\nDi | Zinken | 8 Std.", top: plain)[0]
    == "Verbindungen 8:00"
}

test "such a row of school still heads the rest of its own day" {
  expect two_days("Mo | Unterricht | Std.\n | Lack | 6\nDi | Zinken | 8", top: plain)[..2]
    == ["Verbindungen 8:00", "School 6:00"]
}

const heading_like: [Str] = ["Schleifarbeiten", "Unterricht", "Aufgaben erledigt", "Tätigkeit"]
const time_like: [Str] = ["Std.", "h", "Zeit vergessen", "Std. 3", "8 Std.", ""]

test "under a heading for days, each day's row is an entry, whatever its words" (
  week: [(Four, Order); 5],
) {
  rows = List.filled_by(5, at => {
    "{Weekday.all[at].names[0]} | {heading_like[week[at].0]} | {time_like[week[at].1]}"
  })

  found =
    report.of(sample_plan(), blocks_of("KW 41/2026\nTag | Tätigkeit | Stunden\n{rows.join("\n")}"))
  expect found.entries.map(entry => "{entry.days} {entry.activity}")
    == List.filled_by(5, at => "{[Weekday.all[at]]} {heading_like[week[at].0]}")
}

test "a school mark heads no column if its row may be an entry, a total or a signature's" {
  expect two_days(
    "Mo | Berufsschule | Std.\nDi | Zinken | 8 Std.",
    top: " | Tätigkeit | Stunden",
  )[0] == "Verbindungen 8:00"
  rows = "Mo | Zinken | 1 Std.\n | Berufsschule | Std.\n | Lack | 6 Std.\nDi | Zinken | 8 Std."
  expect two_days(rows, top: each(plain, "Tag | Tätigkeit | Std.", ""))[..2]
    == ["Verbindungen 9:00", "School 6:00"]
  expect two_days("Mo-Di | Zinken | 8 Std.", top: " | Berufsschule | Std.") == ["School 8:00"]
  total = each("Summe | Berufsschule | ", "Berufsschule | Stunden | ", "Berufsschule | Summe | ")
  expect two_days("Mo | Lack | 6\n{total}\nDi | Zinken | 8", top: plain)
    == ["Verbindungen 8:00", "Oberflächen 6:00"]
  expect two_days("Mo | | Lack | 6\n | Berufsschule | Summe | \nDi | | Zinken | 8")
    == ["Verbindungen 8:00", "Oberflächen 6:00"]
  signed = "Datum | Ausbilder | Berufsschule\n6.10.2026 | Holm | Meier"
  expect review_of(["{plain}\nMo | Zinken | 8\n\n{signed}"]).unexplained_days.size == 4
}

test "headings of school with no rows under them don't head the next ones" {
  expect two_days("Mo-Di | Zinken | 8", top: "Tag | Unterricht | Stunden\n{plain}")
    == ["Verbindungen 8:00"]
}

test "a unit holds in either of two rows of headings" {
  expect entries_in(
    "Mo | a | 20 | 20",
    "Tag | Tätigkeit | Minuten >\n^Tag | ^Tätigkeit | Einzel | Gesamt",
  ) == ["Mon a 0:20"]
  expect entries_in("Mo | a | 20", "Tag | Tätigkeit | Dauer\n | | (Minuten)") == ["Mon a 0:20"]
}

test "the upper of two rows of headings still names the activities' column" {
  expect entries_in(
    "Mo | Halle | a | 8 | 8",
    "Tag | Lernort | Tätigkeit | Stunden >\n | | | Einzel | Gesamt",
  ) == ["Mon a 8:00"]
}

test "a heading over several columns doesn't make each of them the activities'" {
  expect entries_in(
    "Mo | Lackner | a | 8",
    "Tag | Tätigkeit > | Stunden\n^Tag | Kunde | Beschreibung | ^Stunden",
  ) == ["Mon a 8:00"]
}

// How a column's heading is spread over two rows.
type Spread = above | merged | both

table TimeHeadings | upper: Str              | lower: Str {
  unit_above       | "Dauer in Minuten >"    | "Einzel | Gesamt"
  unit_below       | "Einzel | Gesamt"       | "Min. | Min."
  unit_beside      | "Dauer (Min.) | Gesamt" | " | "
}

test "headings in two rows say what they would in one" (
  spreads: [Spread; 4],
  time: TimeHeadings,
  first: Stint,
  more: [Stint; 3],
) {
  // What each column can have above and below. The first of those is enough by itself.
  headings = [
    ("Tag", "Datum"),
    ("Lernort", "Ort"),
    ("Tätigkeit", "Betrieb"),
    ("Berufsschule", "Themen"),
  ]
  lower = List.filled_by(4, at => match spreads[at] {
    :above => ""
    :merged => "^{headings[at].0}"
    :both => "{headings[at].1}"
  })

  var rows: List<Text> = [
    "{headings.map(heading => heading.0).join("|")}|{time.upper}",
    "{lower.join("|")}|{time.lower}",
  ]

  stints = [first] + more.map(stint => stint)
  for at, stint in stints {
    texts = if stint.is_school { " | Zinken und ihre Arten" } else { "Zinken | " }
    rows.push("{5 + at}.10. | Halle am Bahnhof | {texts} | {stint.hours * 60} | {stint.hours * 60}")
  }

  _ = expect_hours(rows.join("\n"), stints)
}
