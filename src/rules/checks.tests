// The date on which the master checked a row is never its day.
import ../drawn { Hours, SidePlace }
import ../readings { findings, places_in_xml }
import ../samples { down, four_days, plain, xml_table }
import ../weeks { Weekday }

test "the date on which the master checked a row isn't its day" {
  rows = ["5.10.", "6.10.", "7.10.", "8.10."].map(day => "{day} | Zinken | 8 | 9.10.")
  expect findings("Datum | Tätigkeit | Stunden | Geprüft am\n{rows.join("\n")}")
    == ["Verbindungen 32:00", "Fri 2026-10-09 nothing recorded"]
}

test "the master's date is no day where the columns are unclear, or have few known headings" {
  signed = each("9.10.2026", "Freitag, 9.10.2026")
  expect findings("{four_days}\n\nGeprüft am | von\n{signed} | Berufsschule")
    == ["Verbindungen 32:00", "Fri 2026-10-09 nothing recorded"]
  expect findings("Datum | Arbeit | Aufwand | Geprüft\nMo-Do | Zinken | 32 | {signed}")
    == ["Verbindungen 32:00", "Fri 2026-10-09 nothing recorded"]
  unclear = "Geprüft | Tag | Tätigkeit | A | B\n{signed} | | Urlaub | 1 | 2"
  expect findings("{four_days}\n\n{unclear}")[1] == "Fri 2026-10-09 nothing recorded"
}

test "nor is it the day of a table inside its row" {
  inner = xml_table(["Tätigkeit|Stunden", "Zinken|8"])
  expect places_in_xml(xml_table([
    "Geprüft|Datum|Tätigkeit",
    "9.10.|5.10.|{inner}",
    "9.10.||{inner}",
  ])) == ["Mon Zinken 8:00 Verbindungen", " Zinken 8:00 Verbindungen"]
}

expect findings("{plain} | Geprüft\nMo-Do | Zinken | 32 | \nFr | Lack | | 8").last()
  == `file "Fr Lack 8" isn't counted, as its columns are unclear`

table CheckHeading | upper: Str   | lower: Str {
  plain            | "Geprüft am" | "^Geprüft am"
  short            | "geprüft:"   | ""
  above            | "Geprüft"    | "Datum"
  below            | "Datum"      | "GEPRUEFT (Ausbilder)"
}

type CheckDay = Int where 5 <= it <= 19

test "a column of the master's dates changes nothing" (
  week: [(Hours?, CheckDay?); 5],
  heading: CheckHeading,
  place: SidePlace,
  has_two_rows: Bool,
  is_dated: Bool,
) {
  title = each("Tätigkeit", "Arbeit")
  var rows: List<(Text, List<Text>)> = [(heading.upper, ["Datum", title, "Stunden"])]
  if has_two_rows or heading is :below {
    rows.push((heading.lower, ["^Datum", "^{title}", "^Stunden"]))
  }

  for at, (hours, checked) in week {
    day = if is_dated { "{5 + at}.10." } else { "{Weekday.all[at].names[0]}" }
    cells: List<Text> = if hours is some(number) {
      [day, "Lack", "{number}"]
    } else {
      [day, "", ""]
    }

    rows.push((checked.map(number => "{number}.10.2026") else "", cells))
  }

  with_dates = rows.map(((date, cells)) => cells[..place] + [date] + cells[place..])
  expect findings(down(with_dates)) == findings(down(rows.map(row => row.1)))
}
