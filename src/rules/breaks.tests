// A break only shortens its own row's span of clock times.
import ../drawn { Hours }
import ../hours { Minutes }
import ../readings { entries_in, findings }
import ../report
import ../samples { blocks_of, sample_plan }

test "a break is taken off a span of clock times" {
  expect findings("""
    Tag | Tätigkeit | Arbeitszeit | Pause
    Montag | Zinken | 7:00–16:00 | 1:00
    Dienstag | Tür lackiert | 7:00–15:30 | 0,5
    Mittwoch | Tür lackiert | 7:00–16:00 | 45
    Donnerstag | Montage | 8 | 1:00
    Freitag | Montage | 7:00–12:00 | -
    """)
    == ["Verbindungen 8:00", "Oberflächen 16:15", "Montage 13:00"]
}

const with_breaks = "Tag | Tätigkeit | Arbeitszeit | Pause"

test "a bare break is in minutes from 5 up" {
  (rest, left) = each(("4,999", "4:00"), ("5", "8:55"), ("180", "6:00"), ("½", "8:30"))
  expect entries_in("Mo | a | 7-16 Uhr | {rest}", with_breaks) == ["Mon a {left}"]
}

test "a span is unclear if its break is" {
  expect entries_in("Mo | a | 7:00–16:00 | {each("0,30", "-1", "9:00", "15 // 30")}", with_breaks)
    == ["Mon a -", `the hours "7:00–16:00" for "a" are unclear, and aren't counted`]
}

test "a merged span loses one break, and two spans in a cell lose none" {
  expect entries_in("Mo | a | 7:00–16:00 | 1\n | b | ^7:00–16:00 | {each("^1", "1")}", with_breaks)
    == ["Mon a; b 8:00"]
  expect entries_in("Mo | a | 7:00–12:00 // 13:00–16:00 | 1", with_breaks) == ["Mon a 8:00"]
}

test "either of two rows of headings can name the breaks" {
  rest = each("Arbeitszeit >\n^Tag | ^Tätigkeit | Uhrzeit | Pause", "Zeit | Pause\n | | | (Min.)")
  expect entries_in("Mo | a | 7:00–16:00 | 30", "Tag | Tätigkeit | {rest}") == ["Mon a 8:30"]
}

expect entries_in("Mo | a | 7:00–16:00 | 1 | 8", "{with_breaks} | {each("Stunden", "Gesamt")}")
  == ["Mon a 8:00"]

table BreakHeading | text: Str       | small_unit: Int | large_unit: Int {
  no_unit          | "Pause"         | 60              | 1
  hours            | "Pause (Std.)"  | 60              | 60
  minutes          | "Pause in Min." | 1               | 1
}

type Halves = Int where 0 <= it <= 12
type Rest = empty | dash | merged | unreadable | bare(Halves) | minutes(Halves) | clock(Halves)

data Shift { length: Hours, is_span: Bool, rest: Rest }

test "a break only shortens its own row's span, once" (
  shifts: [Shift; 4],
  heading: BreakHeading,
  is_break_first: Bool,
) {
  var rows: List<(Text, Text)> = [("Tag | Tätigkeit | Arbeitszeit", heading.text)]
  var expected = List<Minutes?>()
  for at, shift in shifts {
    (cell, rest): (Text, Int?) = match shift.rest {
      :empty => ("", 0)
      :dash => ("–", 0)
      :merged => ("^{rows[at].1}", 0)
      :unreadable => ("kurz", none)
      :bare(halves) => (
        "{halves / 2},{halves % 2 * 5}",
        (halves * (if halves < 10 { heading.small_unit } else { heading.large_unit })).ceil_div(2),
      )
      :minutes(halves) => ("{halves * 30} min", halves * 30)
      :clock(halves) => ("9:00–{hours.show(9 * 60 + halves * 30)}", halves * 30)
    }

    written = if shift.is_span { "7:00–{7 + shift.length}:00" } else { "{shift.length}:00" }
    rows.push(("{["Mo", "", "Di", ""][at]} | a | {written}", cell))
    whole = shift.length * 60
    expected.push(match (shift.is_span, rest) {
      (false, _) => Minutes.of(whole)
      (true, some(minutes)) if minutes < whole => Minutes.of(whole - minutes)
      else => none
    })
  }

  sketch = rows.map(row => if is_break_first { "{row.1}|{row.0}" } else { "{row.0}|{row.1}" })
  found = report.of(sample_plan(), blocks_of("KW 41/2026\n{sketch.join("\n")}"))
  expect found.entries.map(entry => entry.minutes) == expected
  expect found.notes.count(note => note is :unclear_hours(_, _))
    == expected.count(minutes => minutes is none)
}
