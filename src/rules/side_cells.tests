// A side cell can mark its row, and the rows below it, as school or leave.
import ../drawn { Hours, SidePlace, Stint, expect_hours }
import ../readings { findings, two_days }
import ../report
import ../samples { blocks_of, shop_plan, with_place }

test "a school mark in a side cell makes its row school" {
  expect findings("""
    Tag | {each("Lernort", "Ort", "Abteilung")} | Tätigkeit | Stunden
    Montag | Berufsschule | Zinken geübt | 4
    | | Lackarten | 3,5
    Dienstag | | Zinken | 8
    Mittwoch | Berufsschule | Zinken geübt | 4
    | Betrieb | Tür lackiert | 3
    Donnerstag | Berufsschule | krank | 8
    Freitag | Betrieb | Türmontage | 6
    """)
    == ["Verbindungen 8:00", "Oberflächen 3:00", "Montage 6:00", "School 11:30", "Leave 8:00"]
}

test "a leave mark explains a day, and other talk of school or leave is for the master" {
  expect findings("""
    Tag | Tätigkeit | Stunden | Bemerkung
    Montag | | | Urlaub
    Dienstag | Türmontage | 8 | Schule Nord
    Mittwoch | Tür lackiert | 4 | ab 12 Uhr krank
    Donnerstag | | 8 | Urlaub
    Freitag | Zinken | 6 | Eiche
    """)
    == [
      "Verbindungen 6:00",
      "Leave 8:00",
      "Unclassified 12:00",
      "8:00 2026-W41 Tue Türmontage [Montage or school]",
      "4:00 2026-W41 Wed Tür lackiert [Oberflächen or leave]",
    ]
}

test "a side cell holds for the rest of its day, however the day is written" {
  next = each("Mo | |", "5.10. | |", "\n{with_place}\n | |", " | Zinken > | 1\n | |")
  hours = if next.has('>') { 3 } else { 4 }
  expect two_days("Montag | Schule | Zinken | 4\n{next} Lack | {hours}\nDi | | Zinken | 6")
    == ["Verbindungen 6:00", "School 8:00"]
}

test "a side cell holds only in its own column" {
  expect two_days(
    "Mo | Schule | Zinken | 4 | \n | | Lack | 4 | Eiche\nDi | | | | krank",
    top: "{with_place} | Bemerkung",
  ) == ["School 8:00"]
  expect two_days("Mo | Schule | Zinken | 4\n\nTag | Tätigkeit | Stunden\nMo-Di | Lack | 9")
    == ["Oberflächen 9:00", "School 4:00"]
}

test "a side cell holds for the days that it's merged over" {
  expect two_days("Mo | Schule | Zinken | 8\nDi | ^Schule | Lack | 8") == ["School 16:00"]
  expect two_days("Mo | Urlaub | | \nDi | ^Urlaub | | ").is_empty()
}

test "a leave mark only makes leave of a row with no activity" {
  expect two_days("Mo | Urlaub | – | 8\nDi | Urlaub | Zinken | 4\n | | gefegt | 2") == [
    "Leave 8:00",
    "Unclassified 6:00",
    "4:00 2026-W41 Tue Zinken [Verbindungen or leave]",
    "2:00 2026-W41 Tue gefegt",
  ]
  expect two_days("Mo-Di | Schule | | 16 | krank", top: "{with_place} | Bemerkung")
    == ["Leave 16:00"]
}

test "a mark explains a day by itself, but a mention doesn't" {
  expect two_days("Mo | Schule | | \nDi | Urlaub beantragt | | ")
    == ["Tue 2026-10-06 nothing recorded"]
}

test "a date that's only marked as leave gives the week" {
  found = report.of(shop_plan(), blocks_of("{with_place}\n6.10.2026 | Urlaub | | "))
  expect "{found.week}" == "2026-W41"
}

test "hours that school and the workshop share are left for the master" {
  rows = each(
    "Mo | Schule | Mathe | \n | Betrieb | Zinken | 8",
    "Mo | Betrieb | Zinken | 8\n | Schule | Mathe | ^8",
    "Mo | Schule | | 8\n | Betrieb | Zinken | ",
    "Mo | Betrieb | Zinken | 8\n | Schule | | ",
    "Mo | Schule | Zinken | 8\n | Betrieb | ^Zinken | ^8",
  )
  [sum, entry] = two_days("{rows}\nDi | Urlaub | | ") else panic("there's one entry")
  expect sum == "Unclassified 8:00" and entry.ends_with(" [Verbindungen or school]")
}

test "a mark doesn't hold for the next day that shares its hours" {
  expect two_days("Mo | Schule | Mathe | 16\nDi | | Zinken | ^16")
    == ["Unclassified 16:00", "16:00 2026-W41 Mon+Tue Mathe; Zinken [Verbindungen or school]"]
}

// How a row says what the one above it said.
type Repetition = written | merged | left_empty
type Workday = leave(Hours?) | stints(Stint, more: List<(Stint, Repetition)>)

table SideHeading | text: Str {
  place           | "Lernort"
  department      | "Abteilung"
  remark          | "Bemerkung"
  blank           | ""
}

test "the workshop gets just its own hours, however a side column says where they were spent" (
  week: [Workday; 5],
  heading: SideHeading,
  side_place: SidePlace,
  repeats_days: Bool,
) {
  var rows: List<(Text, List<Text>)> = [(heading.text, ["Tag", "Tätigkeit", "Stunden"])]
  var stints = List<Stint>(), leave = 0
  for at, workday in week {
    day = ["Mo", "Di", "Mi", "Do", "Fr"][at]
    match workday {
      :leave(hours) => {
        rows.push(("Urlaub", [day, "", hours.map(number => "{number}") else ""]))
        leave += (hours else 0) * 60
      }
      :stints(first, more) => {
        rows.push((if first.is_school { "Schule" } else { "" }, [day, "Zinken", "{first.hours}"]))
        stints.push(first)
        for (stint, repetition) in more {
          place = if stint.is_school { "Berufsschule" } else { "Betrieb" }
          side = match (stint.is_school == stints[stints.size - 1].is_school, repetition) {
            (true, :merged) => "^{rows[rows.size - 1].0}"
            (true, :left_empty) => ""
            else => "{place}"
          }

          rows.push((side, [if repeats_days { day } else { "" }, "Zinken", "{stint.hours}"]))
          stints.push(stint)
        }
      }
    }
  }

  sketch = rows.map(((side, cells)) => {
    (cells[..side_place] + [side] + cells[side_place..]).join("|")
  })

  expect expect_hours(sketch.join("\n"), stints, leave).unexplained_days.is_empty()
}
