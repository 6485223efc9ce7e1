// Hours that can't be read or placed are noted, and never silently dropped.
import ../document { Unreadable }
import ../drawn { Order }
import ../readings { entries_in }
import ../report
import ../samples { blocks_of, sample_plan }
import ../weeks { Weekday }

test "unclear hours are noted" {
  written = each("acht", "7.30", "80")
  expect entries_in("Mo | a | {written}")
    == ["Mon a -", "the hours \"{written}\" for \"a\" are unclear, and aren't counted"]
}

expect entries_in("Mo | a | 8\n\nNachtrag | 2")[1]
  == `"Nachtrag 2" isn't counted, as its columns are unclear`

test "a number in the wrong column is noted" {
  expect entries_in("Mo | a | 8\nDi | 7 | ").last()
    == `"Di 7" isn't counted, as its columns are unclear`
  expect entries_in("Mo | a | | 7", "Tag | Tätigkeit | Stunden | Baustelle") fails Unreadable { .. }
  expect entries_in("Mo | a | | 7\nDi | b | 8 | ", "Tag | Tätigkeit | Stunden | Baustelle").last()
    == `"Mo a 7" isn't counted, as its columns are unclear`
  expect entries_in("Mo | Urlaub | | 7", "Tag | Tätigkeit | Stunden | Nr.") == ["Mon Urlaub -"]
}

test "hours that can't be read are noted wherever they stand" {
  written = each("7.30", "acht", "ca. 2-3 h", "2 // acht")
  row = each(
    "\n | b | {written}",
    "\nDi | b | {written}",
    "\nNachtrag | {written}",
    "Mitwoch | b | {written}",
    " | Summe | 8\n | b | {written}",
    "Di | Aufräumarbeiten | Std. {written}",
  )
  [entry, ..] = entries_in("Mo | a | 8\n{row}") else panic("Monday is read")
  expect entry == "Mon a 8:00"
  expect entries_in("Mo | a | 8\n{row}")
    .any(line => line.has('"') and line.contains(written.cut(' ').0))
}

test "a number in the wrong column is noted, even if it can't be read or follows a dash" {
  cells = each(" | 7.30", " | acht", "– | 7")
  expect entries_in(
    "Mo | a | 8 | \nDi | Urlaub | {cells}",
    "Tag | Tätigkeit | Stunden | Baustelle",
  )[1..]
    == [
      "Tue Urlaub -",
      "\"Di Urlaub {cells.replace("| ", "").trim()}\" isn't counted, as its columns are unclear",
    ]
}

test "a signature and its date aren't taken for hours" {
  footer =
    each("Unterschrift | Anna | Holm", "\n12.10.2026 | Anna | 13.10.2026", "\nSeite 2 | 12.10.")
  expect entries_in("Mo | a | 8\n{footer}").filter(line => line.contains("counted")).is_empty()
}

// What stands above a row of work, and how that row is labeled.
type Above = nothing | page_break | headings | title | narrow_table
type Labeled = weekday | date | empty | misspelled

data Step { above: Above, labeled: Labeled, day: Weekday, is_readable: Bool }

type Steps = List<Step> where it.size <= 10

// Each row has another power of two, so that a sum tells which rows are in it.
test "each row's hours are either counted once or quoted in a note" (steps: Steps, order: Order) {
  places = [[0, 1, 2], [0, 2, 1], [1, 0, 2], [1, 2, 0], [2, 0, 1], [2, 1, 0]][order]
  headings = places.map(place => ["Tag", "Tätigkeit", "Stunden"][place]).join("|")
  var rows: List<Text> = [places.map(place => ["Mo", "gefegt", "0"][place]).join("|")]
  var written = List<Text>()
  for at, step in steps {
    written.push("{if step.is_readable { "" } else { "ca. " }}{(1 << at).zero_pad(4)} min")
    label = match step.labeled {
      :weekday => "{step.day.names[0]}"
      :date => "{5 + Int(step.day)}.10."
      :empty => ""
      :misspelled => "Mntag"
    }

    row = places.map(place => [label[..], "Werkstück gehobelt", written[at][..]][place]).join("|")
    rows.push(match step.above {
      :nothing => row
      :page_break => "\n{row}"
      :headings => "{headings}\n{row}"
      :title => "Berufsschule >>\n{row}"
      :narrow_table => "\nNachtrag | {written[at]}\n\n{headings}"
    })
  }

  found = report.of(sample_plan(), blocks_of("KW 41/2026\n{headings}\n{rows.join("\n")}"))
  var expected = 0
  for at, step in steps {
    is_quoted =
      found.notes.any(note => note is not :unclear_day(_) and "{note}".contains(written[at]))
    expect is_quoted == (not step.is_readable or step.above is :narrow_table)
    if not is_quoted { expected += 1 << at }
  }

  expect found.entries.sum(entry => Int(entry.time())) == expected
}
