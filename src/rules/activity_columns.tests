// Each column of activities is read, even under Betrieb, Vormittag or Nachmittag.
import ../drawn { Corner, DaysAbove, Hours, Pick }
import ../readings { findings }
import ../samples { across, down }

test "beside a column of school, \"Betrieb\" heads the workshop's activities" {
  expect findings("""
    Tag | Betrieb | {each("Unterricht", "Berufsschule")} | Stunden
    Mo | Zinken | | 8
    Di | | Lackarten und ihre Trocknung, Aufbau des Holzes | 8
    Mi | Lack | | 7
    Do | Zinken | Mathe | 8
    Fr | Montage | | 6
    """)
    == [
      "Verbindungen 8:00",
      "Oberflächen 7:00",
      "Montage 6:00",
      "School 8:00",
      "Unclassified 8:00",
      "8:00 2026-W41 Thu Zinken; Mathe [Verbindungen or school]",
    ]
}

test "the morning and the afternoon both have activities" {
  expect findings("""
    Tag | Vormittag | Nachmittag | Stunden
    Mo | Zinken gestemmt | Tür lackiert | 8
    Di | Zinken | | 8
    Mi | | Lack | 4
    Do | Montage | Montage | 8
    Fr | Urlaub | | 6
    """)
    == [
      "Verbindungen 8:00",
      "Oberflächen 4:00",
      "Montage 8:00",
      "Leave 6:00",
      "Unclassified 8:00",
      "8:00 2026-W41 Mon Zinken gestemmt; Tür lackiert [Verbindungen or Oberflächen]",
    ]
}

// Two columns of activities, and the same with headings that say so.
table Pair | short: [Str]                              | long: [Str] {
  lessons  | ["Betrieb", "Unterricht"]                 | ["Tätigkeit", "Unterricht"]
  school   | ["Berufsschule", "Betrieb:"]              | ["Berufsschule", "Tätigkeit"]
  halves   | ["Vormittag", "Nachmittag"]               | ["Tätigkeit vormittags", "Tätigkeit nachmittags"]
  adverbs  | ["vormittags", "Nachmittags (ab 13 Uhr)"] | ["Tätigkeit 1", "Tätigkeit 2"]
}

const some_texts: [Str] = ["", "–", "Zinken", "Tür lackiert // und geölt", "Mathe", "Urlaub"]
const some_customers: [Str] = ["", "", "Holm", "Lackiererei am alten Bahnhof", "Berufsschule", "-"]

type Shape = whole | split(DaysAbove) | across | day_tables

fn Shape.sketch(self, rows: [List<Text>]) -> Text {
  match self {
    :whole => down(rows)
    :split(above) => "{down(rows[..=above])}\n\n{down(rows[above + 1..])}"
    :across => across(rows)
    :day_tables =>
      rows[1..].map(row => down([row[..1] + rows[0][1..], [""] + row[1..]])).join("\n\n")
  }
}

test "no column of activities is dropped, however little it has" (
  week: [(Pick, Pick, Pick, Hours); 5],
  pair: Pair,
  corner: Corner,
  shape: Shape,
) {
  rows = List.filled_by(5, at => {
    (customer, left, right, hours) = week[at]
    cells: List<Text> = [
      ["Mo", "Di", "Mi", "Do", "Fr"][at],
      some_customers[customer],
      some_texts[left],
      some_texts[right],
      "{hours}",
    ]

    cells
  })

  found = [pair.short, pair.long].map(texts => {
    headings: List<Text> = [corner.text, "Kunde", texts[0], texts[1], "Stunden"]
    findings(shape.sketch([headings] + rows))
  })

  expect found[0] == found[1]
}
