// A column's heading says what a bare number in it counts.
import ../drawn { Hours }
import ../readings { entries_in }

expect entries_in("Mo | a | 90", "Tag | Tätigkeit | Minuten") == ["Mon a 1:30"]

test "each column counts in the unit that its own heading names" {
  expect entries_in("Mo | a | 8 | \nDi | b | – | 30", "Tag | Tätigkeit | Stunden | Minuten")
    == ["Mon a 8:00", "Tue b 0:30"]
  expect entries_in("Mo | a | | 8\nDi | b | 90 | 1,5", "Tag | Tätigkeit | Minuten | Gesamtstunden")
    == ["Mon a 8:00", "Tue b 1:30"]
  expect entries_in("Mo | a | | 480\nDi | b | 90 | 90", "Tag | Tätigkeit | Minuten | Gesamt")
    == ["Mon a 8:00", "Tue b 1:30"]
  expect entries_in(
    "Mo | a | 20",
    "Tag | Tätigkeit | {each("Aufwand in Minuten", "Einzelstunden (Min.)")}",
  ) == ["Mon a 0:20"]
}

test "the time at which work began isn't its length" {
  expect entries_in("Mo | 7:00 | Zinken", "Tag | {each("Uhrzeit", "Arbeitsbeginn")} | Tätigkeit")
    == ["Mon Zinken -", `the hours "7:00" for "Zinken" are unclear, and aren't counted`]
}

type Hour = Int where 0 <= it <= 19

table ClockHeading | text: Str {
  clock            | "Uhrzeit"
  span             | "Zeit (von - bis)"
  from             | "Zeit ab"
  start            | "Startzeit"
  begin            | "Arbeitsbeginn"
  finish           | "Arbeitsende"
}

test "under a heading for times of day, only a span or a length with its unit is counted" (
  heading: ClockHeading,
  start: Hour,
  length: Hours,
) {
  headings = "Tag | {heading.text} | Tätigkeit"
  moment = each("{start}", "{start}:30", "{start}.00", "{start}:30 h")
  expect entries_in("Mo | {moment} | a", headings)
    == ["Mon a -", "the hours \"{moment}\" for \"a\" are unclear, and aren't counted"]
  span = each("{start}:30 - {start + length}:30", "{start}-{start + length} Uhr", "{length} Std.")
  expect entries_in("Mo | {span} | a", headings) == ["Mon a {length}:00"]
}
