// What's written in a column of school is school.
import ../drawn { Corner, Hours, SchoolHeading, SidePlace, Stint, expect_hours }
import ../readings { findings, review_of, two_days }
import ../samples { both_columns, down, plain, with_place }

test "a column of school can stand beside the workshop's" {
  expect findings("""
    Tag | Betriebliche Tätigkeiten | Themen des Berufsschulunterrichts | Stunden
    Montag | | Zinken | 8
    Dienstag | Zinken | | 8
    Mittwoch | Tür lackiert | | 8
    Donnerstag | | Mathe | 6
    Freitag | Türmontage | | 6
    """)
    == ["Verbindungen 8:00", "Oberflächen 8:00", "Montage 6:00", "School 14:00"]
}

test "a column of school can have a table of its own" {
  expect findings("""
    Tag | Themen der Berufsschule | Stunden
    Montag | Zinken | 8

    {plain}
    Dienstag | Zinken | 7
    Mittwoch | Tür lackiert | 8
    Donnerstag | Türmontage | 8
    Freitag | Türmontage | 6
    """)
    == ["Verbindungen 7:00", "Oberflächen 8:00", "Montage 14:00", "School 8:00"]
}

test "a row with text for both the workshop and school is left for the master" {
  expect two_days("Mo | Zinken | Mathe | 8\nDi | gefegt | Unterricht | 6", top: both_columns()) == [
    "Unclassified 14:00",
    "8:00 2026-W41 Mon Zinken; Mathe [Verbindungen or school]",
    "6:00 2026-W41 Tue gefegt; Unterricht [school]",
  ]
  expect two_days("Mo-Di | Zinken > | 8", top: both_columns())
    == ["Unclassified 8:00", "8:00 2026-W41 Mon+Tue Zinken [Verbindungen or school]"]
}

test "a dash in the other column is nothing" {
  expect two_days("Mo | Zinken | – | 8\nDi | - | Lack | 6", top: both_columns())
    == ["Verbindungen 8:00", "School 6:00"]
}

test "under a school heading, leave stays leave" {
  expect two_days("Mo | | krank | 8\nDi | krank | Zinken | 6", top: both_columns())
    == ["Leave 14:00"]
}

test "the school headings that an activity can have still work beside a column of school" {
  rows =
    each("Mo-Di (Berufsschule) | Lack | Zinken | 8", "Mo-Di | Berufsschule | | \n | | Zinken | 8")
  expect two_days(rows, top: both_columns()) == ["School 8:00"]
}

test "a day that's merged over a column of school isn't written under it" {
  expect two_days("Montag >>>\n | Zinken | | 8\nDienstag > | Lack | 6", top: both_columns())
    == ["Verbindungen 8:00", "School 6:00"]
}

test "a school heading holds though the days have no heading" {
  expect two_days("Mo | krank | 6\nDi | Zinken | 8", top: " | Berufsschule | Stunden")
    == ["School 8:00", "Leave 6:00"]
}

test "a school heading holds though the hours have no heading that's known" {
  top = "{each("Tag", "Datum")} | Berufsschule | {each("", "Aufwand")}"
  expect two_days("Mo | Zinken | 8\nDi | Lack | 6", top) == ["School 14:00"]
}

test "a school mark in the upper of two rows of headings heads its column" {
  top = "Tag | Betrieb | Berufsschule | Stunden\n^Tag | Tätigkeiten | Themen | ^Stunden"
  expect two_days("Mo | Zinken | | 8\nDi | | Lack | 6", top) == ["Verbindungen 8:00", "School 6:00"]
}

test "a school mark in the workshop's column makes the school's topic school" {
  expect findings("""
    Tag | Tätigkeit | Themen des Unterrichts | Stunden
    Montag | Berufsschule | Zinken | 8
    Dienstag | Werkstatt gefegt | Zinken | 8
    Mittwoch | Montage | | 8
    Donnerstag | Montage | | 8
    Freitag | Montage | | 8
    """)
    == [
      "Montage 24:00",
      "School 8:00",
      "Unclassified 8:00",
      "8:00 2026-W41 Tue Werkstatt gefegt; Zinken [Verbindungen or school]",
    ]
}

table WorkshopText | text: Str                     | is_mark: Bool {
  mark             | "Berufsschule"                | true
  in_two_lines     | "Unterricht // in der Schule" | true
  mention          | "Berufsschule Nord"           | false
  mark_and_work    | "Berufsschule // Zinken"      | false
  work             | "Zinken"                      | false
}

test "a row that fills both columns is school just if the workshop's text is a school mark" (
  workshop: WorkshopText,
  heading: SchoolHeading,
  place: SidePlace,
  hours: Hours,
) {
  topic = each("Zinken", "Mathe", "Zinken // Lack")
  rows: List<List<Text>> = [
    ["Tag", "Tätigkeit", heading.text, "Stunden"],
    ["Mo", workshop.text, topic, "{hours}"],
  ]
  review = review_of([down(rows.map(cells => cells[place..] + cells[..place]))])
  expect review.bookings.map(booking => booking.verdict)
    == [if workshop.is_mark { :school } else { :undecided }]
}

type Arrangement = school_left | school_right | school_above | school_below

test "the workshop gets just its own hours, wherever a column of school stands" (
  first: Stint,
  more: List<Stint>,
  heading: SchoolHeading,
  arrangement: Arrangement,
) {
  stints = [first] + more
  var beside: List<(Text, Text, Text, Text)> = [("Tag", "Tätigkeit", heading.text, "Stunden")]
  var school = "Tag | {heading.text} | Stunden\n", work = "{plain}\n"
  for at, stint in stints {
    day = ["Mo", "Di", "Mi", "Do", "Fr"][at / 3 % 5]
    if stint.is_school {
      beside.push((day, "", "Zinken", "{stint.hours}"))
      school.add("{day} | Zinken | {stint.hours}\n")
    } else {
      beside.push((day, "Zinken", "", "{stint.hours}"))
      work.add("{day} | Zinken | {stint.hours}\n")
    }
  }

  sketch = match arrangement {
    :school_left => beside.map(row => "{row.0} | {row.2} | {row.1} | {row.3}").join("\n")
    :school_right => beside.map(row => "{row.0} | {row.1} | {row.2} | {row.3}").join("\n")
    :school_above => "{school}\n{work}"
    :school_below => "{work}\n{school}"
  }

  _ = expect_hours(sketch, stints)
}

test "a column of school goes on after a page break, and under a second row of headings" {
  expect two_days("Mo | Zinken | | 8\n\nDi | | Lack | 6", top: both_columns())
    == ["Verbindungen 8:00", "School 6:00"]
  expect two_days(
    " | | | Einzel | Gesamt\nMo | Zinken | | 8 | 8\nDi | | Lack | 6 | 6",
    top: "{both_columns()} >",
  ) == ["Verbindungen 8:00", "School 6:00"]
}

test "a column of school goes on after a page break, though no row there has its own hours" {
  top = "Tag | Tätigkeit | Berufsschule | Einzelstunden | Gesamtstunden"
  expect two_days("Mo | Zinken | | | 8\n\nDi | | Zinken | | 6", top)
    == ["Verbindungen 8:00", "School 6:00"]
  expect two_days("Mo | Zinken | | | 8\n\nDi | | Mathe | | ", top) == ["Verbindungen 8:00"]
}

// The columns after the day's, with a row of work and one of school. Each has "#" for its hours.
table SchoolForm | headings: Str                                 | work: Str?   | school: Str {
  only_school    | "Berufsschule|Stunden"                        | none         | "Zinken|#"
  only_totals    | "Schule|Gesamtstunden"                        | none         | "Zinken|#"
  short          | "Berufsschule|Std."                           | none         | "Zinken|#"
  with_place     | "Ort|Berufsschule|Dauer"                      | none         | "Raum A|Zinken|#"
  topics         | "Tätigkeit|Berufsschule|Stunden"              | "Zinken||#"  | "|Zinken|#"
  two_hours      | "Tätigkeit|Stunden Betrieb|Stunden Schule"    | "Zinken|#|"  | "Zinken|-|#"
  school_first   | "Tätigkeit|Std. (Berufsschule Nord)|Std."     | "Zinken|-|#" | "Zinken|#|"
  three_hours    | "Tätigkeit|Std.|Std. Schule|Std. Montage"     | "Zinken|||#" | "Zinken||#|"
  unit_last      | "Tätigkeit|Betrieb (Std.)|Schule (Std.)"      | "Zinken|#|"  | "Zinken||#"
  compounds      | "Tätigkeit|Arbeitsstunden|Unterrichtsstunden" | "Zinken|#|"  | "Zinken||#"
  own_topics     | "Tätigkeit|Stunden|Unterricht|Stunden Schule" | "Zinken|#||" | "||Zinken|#"
}

type Position = first | second_table | below_work

test "an entry in a column of school never counts as taught, whatever heads the others" (
  week: [Stint; 3],
  form: SchoolForm,
  corner: Corner,
  position: Position,
  is_day_last: Bool,
) {
  var rows: List<(Text, Text)> = [(corner.text, form.headings)], stints = List<Stint>()
  for at, stint in week {
    is_school = stint.is_school or form.work is none
    cells = if is_school { form.school } else { form.work else panic("it has a row of work") }
    rows.push((["Di", "Mi", "Do"][at], cells.replace("#", "{stint.hours}")))
    stints.push(Stint { ..stint, is_school })
  }

  sketch = rows.map(((day, rest)) => if is_day_last { "{rest}|{day}" } else { "{day}|{rest}" })
  above: Text = match position {
    :first => ""
    :second_table => "{plain}\nMo | Zinken | 1\n\n"
    :below_work if is_day_last => "Tätigkeit | Std. | Tag\nZinken | 1 | Mo\n"
    :below_work => "Tag | Tätigkeit | Std.\nMo | Zinken | 1\n"
  }

  if position is not :first { stints.push(Stint { is_school: false, hours: 1 }) }
  _ = expect_hours(above + sketch.join("\n"), stints)
}
