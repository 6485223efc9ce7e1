import ./samples { row_of, sample_plan }
import ./sections

fn layout_of(sketch: [Str]) -> Layout? {
  rows = sketch.map(line => row_of(line))
  if sections.looks_like_headings(sample_plan(), rows[0]) {
    Layout.under(sample_plan(), rows[0], rows[1..])
  } else {
    Layout.guess(sample_plan(), rows)
  }
}

fn roles(sketch: [Str]) -> Text? {
  (try layout_of(sketch)).columns.map(column => "{column.role.name}").join(" ")
}

test "headings are found in any order and wording" {
  expect roles(["Tag | Tätigkeit | Stunden"]) == "day activity hours"
  expect roles(["Std. | Was habe ich gemacht? | Nr. | Datum"]) == "hours activity other day"
  expect roles([
    "Tag | Datum | Ausgeführte Arbeiten, Unterricht usw. | Einzel-stunden | Gesamt-stunden",
  ]) == "day day activity hours total"
  expect roles(["Tag | Tätigkeit | Gesamtstunden"]) == "day activity hours"
  expect layout_of(["Tag | Tätigkeit | Dauer (Min.)"])?.unit(row_of("Mo | a | 8"), :hours)
    == :minute
  expect layout_of(["Tag | Tätigkeit | Dauer (Std./Min.)"])?.unit(row_of("Mo | a | 8"), :hours)
    == :hour
}

test "a column with no known heading is found by what it holds" {
  expect roles([" | Tätigkeit | Stunden", "Montag | Zinken | 8"]) == "day activity hours"
  expect roles(["Tag | Nr. | Aufwand | Tätigkeit", "Mo | 1 | 8 | Zinken"])
    == "day other hours activity"
  expect roles(["7.5 | Halle | Zinken gesägt | Mo", "8 | Halle | Lack | Di"])
    == "hours unknown activity day"
}

test "two columns that could be the hours aren't guessed between" {
  expect roles(["Mo | 1 | Zinken | 8", "Di | 2 | Zinken | 8"]) is none
}

test "cells are matched to columns when a row's borders differ from the heading's" {
  layout = layout_of(["Tag | Tätigkeit >> | Stunden"]) else panic("it has headings")
  row = row_of(each("Mo >> | Zinken | 8", "Mo | Zinken | > | 8", "Mo | Zinken >> | 8 | 9"))
  expect layout.cells(row, :activity).map(cell => cell.text()) == ["Zinken"]
  expect layout.cells(row, :hours).map(cell => cell.text()) == ["8"]
  expect layout.cells(row_of("Mo | Urlaub >>>"), :activity).size == 1
}

test "times of day are only used if there's no column of hours" {
  expect roles(["Tag | Zeit | Tätigkeit | Stunden"]) == "day other activity hours"
  expect roles(["Tag | Uhrzeit | Tätigkeit"]) == "day hours activity"
}

test "the lower of two rows of headings splits the hours from their total" {
  expect roles(["^Tag | ^Tätigkeit | Einzel | Gesamt"]) == "day activity hours total"
}

test "a heading for jobs may head the activity, but not the hours" {
  expect roles(["Tag | Projekt | Gesamtstunden", "Mo | Tür lackiert | 8"]) == "day activity hours"
  expect roles(["Tag | Auftrag | Tätigkeit", "Mo | 12 | Zinken"]) == "day unknown activity"
}

test "Betrieb and the halves of a day only head activities if nothing else does" {
  expect roles(["Tag | Betrieb | Tätigkeit | Berufsschule | Stunden"])
    == "day unknown activity unknown hours"
  expect roles(["Tag | Tätigkeit | Vormittag | Nachmittag | Stunden"])
    == "day activity unknown unknown hours"
  expect roles(["Tag | Betrieb | Arbeit | Stunden", "Mo | Holm | Zinken | 8"])
    == "day unknown activity hours"
}

test "they don't if their columns have times" {
  expect roles(["Tag | Arbeit | Vormittag | Nachmittag | Stunden", "Mo | Zinken | 7-12 | | 5"])
    == "day activity unknown unknown hours"
  expect roles(["Tag | Arbeit | Betrieb | Berufsschule | Stunden", "Mo | Zinken | | 8 | 8"])
    == "day activity unknown unknown hours"
}
