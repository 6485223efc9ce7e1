// A job's number is never taken for hours.
import ../drawn { Four, Hours }
import ../readings { entries_in, findings }

test "a job's number isn't its hours" {
  expect findings("""
    Tag | Auftrag | Tätigkeit | Gesamtstunden
    Montag | 12 | Tür lackiert | 8
    Dienstag | 12 | Tür lackiert | 8
    Mittwoch | 14 | Zinken | 8
    Donnerstag | 2614 | Montage | 8
    Freitag | 3 | Montage | 6
    """)
    == ["Verbindungen 8:00", "Oberflächen 16:00", "Montage 14:00"]
}

table JobHeading | text: Str {
  job            | "Auftrag"
  short          | "Auftragsnr."
  long           | "AUFTRAGSNUMMER"
  commission     | "Kommission / Kunde"
  project        | "Projekt-Nr."
}

type Job = Int where 1 <= it <= 3000

test "a column of job numbers changes no entry and no note" (
  first: Hours,
  week: [(Job, Hours?); 4],
  heading: JobHeading,
  place: Four,
  is_split: Bool,
) {
  (time, gap) =
    each(("Gesamtstunden", ""), ("Stunden", ""), ("Aufwand", ""), ("Einzel | Gesamt", "|"))
  var rows: List<(Text, List<Text>)> = [(heading.text, ["Tag", "Tätigkeit", time])]
  rows.push(("7", ["Mo", "Zinken", "{gap}{first}"]))
  for at, (job, length) in week {
    written = length.map(number => "{number}") else ""
    rows.push(("{job}", [["", "Di", "", "Mi"][at], "Lack", "{gap}{written}"]))
  }

  var without = rows.map(((_, cells)) => cells.join("|"))
  var with_jobs = rows.map(((job, cells)) => (cells[..place] + [job] + cells[place..]).join("|"))
  if is_split {
    without.insert(5, "")
    with_jobs.insert(5, "")
  }

  expect entries_in(with_jobs[1..].join("\n"), with_jobs[0])
    == entries_in(without[1..].join("\n"), without[0])
}

test "either of two rows of headings can name the jobs" {
  (upper, lower) = each(("Auftrag | Zeit", "Nummer | Gesamt"), ("Stunden >", "Auftrag | Gesamt"))
  expect entries_in("Mo | a | 12 | 8", "Tag | Tätigkeit | {upper}\n^Tag | ^Tätigkeit | {lower}")
    == ["Mon a 8:00"]
}

test "hours that slipped into a column of jobs are still noted" {
  expect entries_in("Mo | 12 | a | 8\nDi | 7,5 | b | ", "Tag | Auftrag | Tätigkeit | Stunden")
      .last()
    == `"Di 7,5 b" isn't counted, as its columns are unclear`
}
