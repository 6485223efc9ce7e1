// These tests follow hours, school and leave from a report's tables to the sheet.
import ./drawn { Hours, Pick, SidePlace }
import ./readings { findings, places_in_xml, review_of, two_days }
import ./samples { down, four_days, plain, with_place, with_school_hours, xml_field, xml_table }
import ./weeks { Weekday }

test "files that differ in which rows are school are files that differ" {
  rest = "Di-Fr | Betrieb | Türmontage | 32"
  book = review_of([
    "{with_place}\nMontag | Berufsschule | Zinken geübt | 8\n{rest}",
    "{with_place}\nMontag | Betrieb | Zinken geübt | 8\n{rest}",
  ]).book
  expect book.counted.is_empty() and book.disputed.size == 2
}

test "files that only say the same in other ways count once" {
  (one, other) = each(
    ("Mo | Berufsschule | Zinken | 8", "Mo | Schule | Zinken | 8\n | | | "),
    ("Mo | Berufsschule | Zinken | 8", "Mo | Schule | | \n | | Zinken | 8"),
    ("Mo | Berufsschule | krank | 8", "Mo | | krank | 8"),
    ("Mo | Halle | Zinken | 8", "Mo | Betrieb | Zinken | 8"),
  )
  book = review_of(["{with_place}\n{one}", "{with_place}\n{other}"]).book
  expect book.counted.size == 1 and book.spares.size == 1
}

test "hidden text adds no hours and no activity" {
  hides = "<style:text-properties text:display='none'/>"
  styles = """
    <office:styles>
    <style:style style:name='Hinweis' style:family='paragraph'>{hides}</style:style>
    </office:styles><office:automatic-styles>
    <style:style style:name='T1' style:family='text'>{hides}</style:style>
    <style:style style:name='P1' style:family='paragraph' style:parent-style-name='Hinweis'/>
    </office:automatic-styles>
    """
  (span, end) = ("<text:p><text:span text:style-name='T1'>", "</text:span></text:p>")
  hint = "<text:p text:style-name='P1'>"
  section = "<text:section text:display='none'><text:p>Tür lackiert</text:p></text:section>"
  rows: List<Text> = [
    plain,
    "Montag|Zinken|8",
    "|{span}Montage{end}|{span}3{end}",
    "Dienstag|<text:p>Tür lackiert</text:p>{hint}Zinken</text:p>|<text:p>8</text:p>{hint}2</text:p>",
    "Mittwoch|<text:p>Zinken</text:p>{section}|8",
  ]
  expect places_in_xml(xml_table(rows), styles) == [
    "Mon Zinken 8:00 Verbindungen",
    "Tue Tür lackiert 8:00 Oberflächen",
    "Wed Zinken 8:00 Verbindungen",
  ]
}

test "what's typed into a form field counts, and a prompt doesn't" {
  rows: List<Text> = [
    "{plain}|Lernort",
    "Mo|Zinken|4|",
    "|<text:p>{xml_field("Tür lackiert")}</text:p>|<text:p>{xml_field("4")}</text:p>|",
    "Di|Zinken|8|<text:p>{xml_field("<text:span>Berufsschule</text:span>")}</text:p>",
    "Mi|Montage|8|<text:p>{xml_field("Betrieb oder Berufsschule", is_prompt: true)}</text:p>",
  ]
  expect places_in_xml(xml_table(rows)) == [
    "Mon Zinken 4:00 Verbindungen",
    "Mon Tür lackiert 4:00 Oberflächen",
    "Tue Zinken 8:00 school",
    "Wed Montage 8:00 Montage",
  ]
}

test "a ditto is taught if its hours are in the workshop's column" {
  expect two_days("Mo | Zinken | | 8\nDi | \" | 6 | ", with_school_hours)
    == ["Verbindungen 6:00", "School 8:00"]
}

test "the rest of the form doesn't explain a day" {
  sketch = each(
    "Name | Anna\nBerufsschule | Freitag\n\n{four_days}",
    "{four_days}\n\n9.10.2026 | Auszubildende | Ausbilder | Berufsschule",
    "{four_days}\nFreitag nächster Woche habe ich Urlaub.",
    "{four_days}\nFreitag war ich krank",
    "{four_days}\n\nFreitag | Urlaub Anna\nSamstag | Samstag\nSonntag | Sonntag",
  )
  expect findings(sketch) == ["Verbindungen 32:00", "Fri 2026-10-09 nothing recorded"]
}

test "the date on which the master checked a row isn't its day" {
  rows = ["5.10.", "6.10.", "7.10.", "8.10."].map(day => "{day} | Zinken | 8 | 9.10.")
  expect findings("Datum | Tätigkeit | Stunden | Geprüft am\n{rows.join("\n")}")
    == ["Verbindungen 32:00", "Fri 2026-10-09 nothing recorded"]
}

test "a day and then just a mark explain that day, wherever they stand" {
  text = each(
    "Freitag: Urlaub",
    "Fr Berufsschule",
    "Freitag, den 9.10.2026 – in der Schule",
    "Freitag | krank",
    "9.10. | Urlaub",
    "Name | Anna\nFr | Urlaub",
  )
  expect findings(each("{text}\n\n{four_days}", "{four_days}\n\n{text}")) == ["Verbindungen 32:00"]
}

test "a report with no headings and no hours is still read" {
  expect findings("Mo-Mi | Urlaub\nDo | Zinken\nFr | war krank")
    == ["Thu 2026-10-08 no hours", "Fri 2026-10-09 nothing recorded", "2026-W41 Thu Zinken"]
}

test "other words still explain a day in a table that has headings or hours, or continues one" {
  sketch = each(
    "{four_days}\nSeite 2\nFr | war krank | ",
    "{four_days}\n\nTag | Tätigkeit\nFr | war krank",
    "{four_days}\n\nFreitag (war krank) | Tätigkeit | Stunden",
    "Mo-Do | Zinken | 32\nFr | war krank | ",
  )
  expect findings(sketch) == ["Verbindungen 32:00"]
}

test "a day's title holds for its table, whatever else it says" {
  title = each("Freitag war ich in der Berufsschule", "Freitag | Berufsschule Nord\n")
  expect findings("{four_days}\n\n{title}\nTätigkeit | Stunden\nLack | 6")
    == ["Verbindungen 32:00", "School 6:00"]
}

test "the form's day of school isn't part of the same day in the table beside it" {
  form = "Berufsschule | Montag"
  (row, found) =
    each(("Zinken | 8", "Verbindungen 8:00"), (" | ", "Mon 2026-10-05 nothing recorded"))
  expect two_days("Montag | {row}\nDi | krank | ", top: "{form}\n\n{plain}") == [found]
  expect two_days("Di | krank | \nMontag | {row}\n\n{form}", top: plain) == [found]
}

test "a ditto below a remark of leave is left for the master" {
  expect two_days("Mo | Zinken | 4\nMontag war ich dann krank\n{plain}\nDi | \" | 8", plain).last()
    == "8:00 2026-W41 Tue Zinken [Verbindungen or leave]"
}

type Scrap = day(Weekday) | date(Weekday) | mark(is_school: Bool) | words(Pick) | blank

const some_remarks: [Str] = [
  "Anna",
  "war ich krank",
  "Berufsschule Nord",
  "\"",
  "Urlaub 2027 geplant",
  "Zinken",
]

fn Scrap.text(self) -> Text {
  match self {
    :day(day) => day.names[0]
    :date(day) => "{5 + Int(day)}.10.2026"
    :mark(is_school) => if is_school { "Berufsschule" } else { "Urlaub" }
    :words(pick) => some_remarks[pick]
    :blank => ""
  }
}

// Returns true if the scraps are days, which include this one, and then marks.
fn is_marked_day(scraps: [Scrap], day: Weekday) -> Bool {
  written = scraps.filter(scrap => scrap is not :blank and scrap != :words(3))
  first = written.find_where(scrap => scrap is :mark(_)) else return false
  written[..first].all(scrap => scrap is :day(_) | :date(_))
    and written[first..].all(scrap => scrap is :mark(_))
    and written.any(scrap => scrap == :day(day) or scrap == :date(day))
}

type Scraps = List<[Scrap; 3]> where it.size <= 3

test "outside the report's table, just a day and a mark explain that day, and nothing moves hours" (
  above: Scraps,
  below: Scraps,
  is_table: Bool,
) {
  texts = [above, below].map(
    rows => rows
      .map(row => {
        row.map(scrap => scrap.text()).join(if is_table { " | " } else { " " })
      })
      .join("\n")
  )

  work = "{with_place}\nmontag | | Zinken | 8\ndienstag | | | \nfreitag | | | "
  review = review_of(["{texts[0]}\nWochenbericht\n{work}\n\n{texts[1]}"])
  expect review.tally.skills == [8 * 60, 0, 0]

  // A table whose days run across is read by its columns.
  turned = [above, below].flat_map(rows => List.filled_by(3, at => rows.map(row => row[at])))
  for day in Weekday.all[1..5] {
    expect review.unexplained_days.any(date => Weekday.of(date) == day)
      or (above + below).any(row => is_marked_day(row, day))
      or is_table and turned.any(column => is_marked_day(column, day))
  }
}

test "the master's date is no day where the columns are unclear, or have few known headings" {
  signed = each("9.10.2026", "Freitag, 9.10.2026")
  expect findings("{four_days}\n\nGeprüft am | von\n{signed} | Berufsschule")
    == ["Verbindungen 32:00", "Fri 2026-10-09 nothing recorded"]
  expect findings("Datum | Arbeit | Aufwand | Geprüft\nMo-Do | Zinken | 32 | {signed}")
    == ["Verbindungen 32:00", "Fri 2026-10-09 nothing recorded"]
  unclear = "Geprüft | Tag | Tätigkeit | A | B\n{signed} | | Urlaub | 1 | 2"
  expect findings("{four_days}\n\n{unclear}")[1] == "Fri 2026-10-09 nothing recorded"
}

test "nor is it the day of a table inside its row" {
  inner = xml_table(["Tätigkeit|Stunden", "Zinken|8"])
  expect places_in_xml(xml_table([
    "Geprüft|Datum|Tätigkeit",
    "9.10.|5.10.|{inner}",
    "9.10.||{inner}",
  ])) == ["Mon Zinken 8:00 Verbindungen", " Zinken 8:00 Verbindungen"]
}

expect findings("{plain} | Geprüft\nMo-Do | Zinken | 32 | \nFr | Lack | | 8").last()
  == `file "Fr Lack 8" isn't counted, as its columns are unclear`

table CheckHeading | upper: Str   | lower: Str {
  plain            | "Geprüft am" | "^Geprüft am"
  short            | "geprüft:"   | ""
  above            | "Geprüft"    | "Datum"
  below            | "Datum"      | "GEPRUEFT (Ausbilder)"
}

type CheckDay = Int where 5 <= it <= 19

test "a column of the master's dates changes nothing" (
  week: [(Hours?, CheckDay?); 5],
  heading: CheckHeading,
  place: SidePlace,
  has_two_rows: Bool,
  is_dated: Bool,
) {
  title = each("Tätigkeit", "Arbeit")
  var rows: List<(Text, List<Text>)> = [(heading.upper, ["Datum", title, "Stunden"])]
  if has_two_rows or heading is :below {
    rows.push((heading.lower, ["^Datum", "^{title}", "^Stunden"]))
  }

  for at, (hours, checked) in week {
    day = if is_dated { "{5 + at}.10." } else { "{Weekday.all[at].names[0]}" }
    cells: List<Text> = if hours is some(number) {
      [day, "Lack", "{number}"]
    } else {
      [day, "", ""]
    }

    rows.push((checked.map(number => "{number}.10.2026") else "", cells))
  }

  with_dates = rows.map(((date, cells)) => cells[..place] + [date] + cells[place..])
  expect findings(down(with_dates)) == findings(down(rows.map(row => row.1)))
}
