// A school title makes the rows below it school, until its table or another title ends it.
import ../drawn { Hours, Stint, expect_hours }
import ../readings { findings, places_in_xml, two_days }
import ../samples { plain, xml_table }

test "a title that's a school mark makes its table school" {
  rows =
    ["Montag", "Dienstag", "Mittwoch", "Donnerstag", "Freitag"].map(day => "{day} | Zinken | 8")
  expect findings("Berufsschule (Blockunterricht)\n\n{plain}\n{rows.join("\n")}")
    == ["School 40:00"]
}

test "a merged row that's a school mark holds until the next one" {
  expect findings("""
    {plain}
    Montag | Tür lackiert | 8
    Dienstag | Türmontage | 8
    Berufsschule >>
    Mittwoch | Zinken | 7
    Donnerstag | Lackarten | 7
    Betrieb >>
    Freitag | Zinken | 6
    """)
    == ["Verbindungen 6:00", "Oberflächen 8:00", "Montage 8:00", "School 14:00"]
}

test "a title or a column heading that isn't a mark makes nothing school" {
  expect findings("""
    Berufsschule: BBS Nord
    Tag | Ausgeführte Arbeiten, Unterricht usw. | Stunden
    Montag | Zinken | 8
    Dienstag | Berufsschule: Zinken | 6
    Mittwoch | Tür lackiert | 8
    Donnerstag | Türmontage | 8
    Freitag | Türmontage | 6
    """)
    == ["Verbindungen 8:00", "Oberflächen 8:00", "Montage 14:00", "School 6:00"]
}

test "only the last paragraph before a table is its title" {
  expect two_days("Mo-Di | Zinken | 8", top: "Berufsschule\nName: Anna\n{plain}")
    == ["Verbindungen 8:00"]
}

test "under a title, leave stays leave, and an empty day is still unexplained" {
  top = "Berufsschule\n{plain} | Bemerkung"
  expect two_days("Mo | krank | 8 | \nDi | | 6 | krank", top) == ["Leave 14:00"]
  expect two_days("Mo | | 8 | \nDi | | | ", top)
    == ["School 8:00", "Tue 2026-10-06 nothing recorded"]
}

test "a title holds in a table with no headings, or with the days across it" {
  expect two_days("Mo | Zinken | 8\nDi | Lack | 8", top: each("Berufsschule", "Berufsschule >>"))
    == ["School 16:00"]
  expect two_days(
    "Tätigkeit | Zinken | Lack | Lack\nStunden | 8 | 7 | 6",
    top: "Schule\n | Mo | Di | Mi",
  ) == ["School 21:00"]
}

test "a title doesn't take the day above it, in a table with no day column" {
  expect two_days(
    """
      Montag >
      Lack | 8
      Berufsschule >
      Dienstag >
      Zinken | 7
      Betrieb >
      Mittwoch >
      Zinken | 6
      """,
    top: "Tätigkeit | Stunden",
  ) == ["Verbindungen 6:00", "Oberflächen 8:00", "School 7:00"]
}

test "a title can end within a day" {
  rows = "Mo-Di >\nBerufsschule >\nZinken | 4\nBetrieb >\nLack | 3"
  expect two_days(rows, top: "Tätigkeit | Stunden")
    == ["Oberflächen 3:00", "School 4:00", "2026-W41 Mon+Tue Betrieb"]
}

// What's between two rows of work. Only the last two say anything new about the rows below.
type Break = nothing | merged_day | merged_blank | headings | merged_title | new_table

test "the workshop gets just its own hours, however titles divide the week" (
  parts: List<(Break, Stint)>,
  begins_at_school: Bool,
  is_title_merged: Bool,
) {
  top = if is_title_merged { "Berufsschule >>" } else { "Berufsschule" }
  var rows: List<Text> = [if begins_at_school { top } else { "" }, plain, "Mo | Zinken | 1"]
  var stints: List<Stint> = [Stint { is_school: begins_at_school, hours: 1 }]
  for at, (break_kind, stint) in parts {
    day = ["Mo", "Di", "Mi", "Do", "Fr"][at / 2 % 5]
    rows.push(match (break_kind, stint.is_school) {
      (:nothing, _) => "{day} | | "
      (:merged_day, _) => "{day} >>"
      (:merged_blank, _) => ">>"
      (:headings, _) => plain
      (:merged_title, true) => "Unterricht in der Schule >>"
      (:merged_title, false) => "Werkstatt >>"
      (:new_table, true) => "Blockunterricht\n{plain}"
      (:new_table, false) => "\n{plain}"
    })

    rows.push("{day} | Zinken | {stint.hours}")
    above = stints[stints.size - 1]
    stints.push(
      if break_kind is :merged_title | :new_table {
        stint
      } else {
        Stint { ..stint, is_school: above.is_school }
      }
    )
  }

  _ = expect_hours(rows.join("\n"), stints)
}

test "a title in a cell holds for the table below it" {
  inner = xml_table([plain, "Mo|Zinken|8"])
  expect places_in_xml(xml_table(["<text:p>Berufsschule</text:p>{inner}"]))
    == ["Mon Zinken 8:00 school"]
}

test "a school title holds for a part that continues its table, until text comes between" {
  expect findings("""
    Berufsschule
    {plain}
    Montag | Zinken | 8
    Dienstag | Zinken | 8

    Mittwoch | Lackarten | 8
    Betrieb
    Donnerstag | Zinken | 8
    Freitag | Montage | 8
    """)
    == ["Verbindungen 8:00", "Montage 8:00", "School 24:00"]
}

table Gap     | sketch: Str                | ends_title: Bool {
  nothing     | ""                         | false
  cut         | "\n"                       | false
  blank_part  | "\n | | \n\n"              | false
  blank_table | "\n | \n\n"                | false
  paragraph   | "Seite 2\n"                | true
  other_table | "\nName | Anna\n\n"        | true
  merged_row  | "\nBetrieb >>\n"           | true
  headings    | "\nTag | Arbeiten | Std\n" | true
}

test "the workshop gets just its own hours, however a table of school is split" (
  parts: [(Gap, Hours); 4],
  is_title_merged: Bool,
) {
  var sketch = if is_title_merged { "{plain}\nSchule >>\n" } else { "Schule\n{plain}\n" }
  sketch.add("Mo | Zinken | 1\n")
  var stints: List<Stint> = [Stint { is_school: true, hours: 1 }]
  for at, (gap, hours) in parts {
    sketch.add("{gap.sketch}{["Di", "Mi", "Do", "Fr"][at]} | Zinken | {hours}\n")
    stints.push(Stint { is_school: stints[at].is_school and not gap.ends_title, hours })
  }

  _ = expect_hours(sketch, stints)
}

test "a title holds for a part with only a weekday, and below headings with no rows" {
  top = "Berufsschule\n{plain}"
  expect two_days("Mo | Zinken | 8\n\nDi | Lack | ", top) == ["School 8:00"]
  expect two_days("\nMo-Di | Zinken | 8", top) == ["School 8:00"]
}

test "a title doesn't reach a table with other columns, or a part of an earlier table" {
  expect two_days("Mo | Zinken | 8\n\nDi | 6 | Lack", top: "Berufsschule\n{plain}")
    == ["Oberflächen 6:00", "School 8:00"]
  expect two_days("Mo | Zinken | 8\nBerufsschule\nKlasse | TI\n\nDi | Lack | 6", top: plain)
    == ["Verbindungen 8:00", "Oberflächen 6:00"]
}

test "a title holds for the next part of a table whose days run across" {
  first = " | Mo | Di\nTätigkeit | Zinken | Lack\nStunden | 8 | 8"
  expect findings("Schule\n{first}\n\nMi | Do | Fr\nLack | Lack | Lack\n8 | 8 | 8")
    == ["School 40:00"]
}

test "a merged title holds for the next part in its own cell, and not in another" {
  first = xml_table([plain, "Berufsschule", "Mo|Zinken|8"])
  second = xml_table(["Di|Zinken|6"])
  expect places_in_xml(xml_table(["<text:p>Bericht</text:p>{first}{second}"]))
    == ["Mon Zinken 8:00 school", "Tue Zinken 6:00 school"]
  expect places_in_xml(xml_table(["Bericht|{first}", "Nachtrag|{second}"]))
    == ["Mon Zinken 8:00 school", "Tue Zinken 6:00 Verbindungen"]
}
