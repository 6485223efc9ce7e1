import ./document { Unreadable }
import ./drawn { DayStyle, Hours, Order }
import ./readings { entries_in }
import ./samples { blocks_of, chamber_form, sample_plan }
import ./weeks { Weekday }

expect of(sample_plan(), blocks_of("KW 41/2026\nName | Anna")) fails Unreadable { .. }
expect entries_in("Mo | | \nDi | | ").is_empty()

test "each activity gets the hours beside it" {
  expect entries_in(each("Mo | Zinken | 3\n | Lack | 4,5", "Mo | Zinken // Lack | 3 // 4,5"))
    == ["Mon Zinken 3:00", "Mon Lack 4:30"]
}

test "hours that can't be paired with activities are for all of them" {
  expect entries_in(
    each(
      "Mo | Zinken // Lack | 8",
      "Mo | Zinken | \n | Lack | 8",
      "Mo | Zinken // Lack | 1 // 2 // 5",
      "Mo | Zinken | 8\n^Mo | Lack | ^8",
    )
  ) == ["Mon Zinken; Lack 8:00"]
  expect entries_in("Mo | Zinken | | \n | Lack | | 8", chamber_form) == ["Mon Zinken; Lack 8:00"]
}

test "unclear hours are noted" {
  written = each("acht", "7.30", "80")
  expect entries_in("Mo | a | {written}")
    == ["Mon a -", "the hours \"{written}\" for \"a\" are unclear, and aren't counted"]
}

test "hours on an unclear day still count" {
  day = each("Mitwoch", "Mi 8.10.")
  expect entries_in("{day} | a | 8") == [" a 8:00", "it's unclear which day \"{day} a 8\" is for"]
}

expect entries_in("Mo-Mi | Urlaub | 25") == ["Mon+Tue+Wed Urlaub 25:00"]
expect entries_in(each("Mo (Urlaub) | | ", "Montag: Urlaub >>")) == ["Mon urlaub -"]

expect entries_in("Mo | a | 8\n\nNachtrag | 2")[1]
  == `"Nachtrag 2" isn't counted, as its columns are unclear`

type Quarters = Int where 1 <= it <= 32
data Work { day: Weekday, quarters: Quarters }

test "every minute is found, whatever the layout" (
  work: List<Work>,
  order: Order,
  has_headings: Bool,
  repeats_days: Bool,
  has_total: Bool,
) {
  if work.is_empty() { return }
  places = [[0, 1, 2], [0, 2, 1], [1, 0, 2], [1, 2, 0], [2, 0, 1], [2, 1, 0]][order]
  var rows: List<[Text; 3]> = [], expected = List<Entry>(), sum = 0
  if has_headings { rows.push(["Wochentag", "Tätigkeiten", "Std."]) }
  for at, one in work {
    is_same_day = at > 0 and work[at - 1].day == one.day
    day = if is_same_day and not repeats_days { "" } else { one.day.names[0] }
    rows.push([day, "Werkstück {at}", "{one.quarters / 4},{one.quarters % 4 * 25}"])
    expected.push(Entry { days: [one.day], activity: "Werkstück {at}", minutes: one.quarters * 15 })
    sum += one.quarters * 15
  }

  if has_total { rows.push(["", "Summe", "{sum} min"]) }
  sketch = rows.map(row => places.map(place => row[place]).join("|")).join("\n")
  report = of(sample_plan(), blocks_of("KW 41/2026\n{sketch}"))
  expect report.entries == expected
  expect report.notes.all(note => note is :long_day(_, _)) or sum > 7 * 24 * 60
}

expect entries_in("Nachtrag | a | ¾")[0] == " a 0:45"

test "a number in the wrong column is noted" {
  expect entries_in("Mo | a | 8\nDi | 7 | ").last()
    == `"Di 7" isn't counted, as its columns are unclear`
  expect entries_in("Mo | a | | 7", "Tag | Tätigkeit | Stunden | Baustelle") fails Unreadable { .. }
  expect entries_in("Mo | a | | 7\nDi | b | 8 | ", "Tag | Tätigkeit | Stunden | Baustelle").last()
    == `"Mo a 7" isn't counted, as its columns are unclear`
  expect entries_in("Mo | Urlaub | | 7", "Tag | Tätigkeit | Stunden | Nr.") == ["Mon Urlaub -"]
}

expect entries_in("Zinken | 20", "Tätigkeit | Stunden")
  == [" Zinken 20:00", `it's unclear which day "Zinken 20" is for`]

test "hours that can't be read are noted wherever they stand" {
  written = each("7.30", "acht", "ca. 2-3 h", "2 // acht")
  row = each(
    "\n | b | {written}",
    "\nDi | b | {written}",
    "\nNachtrag | {written}",
    "Mitwoch | b | {written}",
    " | Summe | 8\n | b | {written}",
    "Di | Aufräumarbeiten | Std. {written}",
  )
  [entry, ..] = entries_in("Mo | a | 8\n{row}") else panic("Monday is read")
  expect entry == "Mon a 8:00"
  expect entries_in("Mo | a | 8\n{row}")
    .any(line => line.has('"') and line.contains(written.cut(' ').0))
}

test "a number in the wrong column is noted, even if it can't be read or follows a dash" {
  cells = each(" | 7.30", " | acht", "– | 7")
  expect entries_in(
    "Mo | a | 8 | \nDi | Urlaub | {cells}",
    "Tag | Tätigkeit | Stunden | Baustelle",
  )[1..]
    == [
      "Tue Urlaub -",
      "\"Di Urlaub {cells.replace("| ", "").trim()}\" isn't counted, as its columns are unclear",
    ]
}

test "a signature and its date aren't taken for hours" {
  footer =
    each("Unterschrift | Anna | Holm", "\n12.10.2026 | Anna | 13.10.2026", "\nSeite 2 | 12.10.")
  expect entries_in("Mo | a | 8\n{footer}").filter(line => line.contains("counted")).is_empty()
}

test "a row that shares the hours above it keeps its own numbers" {
  expect entries_in("Mo | a | 4 | \n | b | ^4 | 30", "Tag | Tätigkeit | Stunden | Minuten")
    == ["Mon a 4:00", "Mon b 0:30"]
  expect entries_in("Mo | a | 4 | \n | b | ^4 | 4", chamber_form) == ["Mon a; b 4:00"]
  total = each("8", "7.30")
  expect entries_in("Mo | a | 4 | \n | b | ^4 | {total}", chamber_form)
    == ["Mon a; b 4:00", "the total \"{total}\" at \"Mo\" isn't the sum of the hours above it"]
}

test "a day that's named again in another way is still one day" {
  expect entries_in("Montag | a | 3 | \n | b | 5 | \n5.10. | | | 8", chamber_form)
    == ["Mon a 3:00", "Mon b 5:00"]
  expect entries_in("Montag | | | 8\n5.10. | a | 3 | \n | b | 5 | ", chamber_form)
    == ["Mon a 3:00", "Mon b 5:00"]
  expect entries_in("Mo | c | 7\nDienstag | a | 3\n6.10. | b | 5\n | | 8")
    == ["Mon c 7:00", "Tue a 3:00", "Tue b 5:00"]
  expect entries_in("Montag | Zinken | \n5.10. | Lack | 8") == ["Mon Zinken; Lack 8:00"]
}

test "a signature's date or another remark doesn't go on with the day above" {
  expect entries_in("Fr | a | 8\n9.10.2026 | Anna | ") == ["Fri a 8:00", "Fri Anna -"]
  expect entries_in("Mo (Berufsschule) | a | \nMo (Betrieb) | b | 4") == ["Mon a -", "Mon b 4:00"]
}

// What stands above a row of work, and how that row is labeled.
type Above = nothing | page_break | headings | title | narrow_table
type Labeled = weekday | date | empty | misspelled

data Step { above: Above, labeled: Labeled, day: Weekday, is_readable: Bool }

type Steps = List<Step> where it.size <= 10

// Each row has another power of two, so that a sum tells which rows are in it.
test "each row's hours are either counted once or quoted in a note" (steps: Steps, order: Order) {
  places = [[0, 1, 2], [0, 2, 1], [1, 0, 2], [1, 2, 0], [2, 0, 1], [2, 1, 0]][order]
  headings = places.map(place => ["Tag", "Tätigkeit", "Stunden"][place]).join("|")
  var rows: List<Text> = [places.map(place => ["Mo", "gefegt", "0"][place]).join("|")]
  var written = List<Text>()
  for at, step in steps {
    written.push("{if step.is_readable { "" } else { "ca. " }}{(1 << at).zero_pad(4)} min")
    label = match step.labeled {
      :weekday => "{step.day.names[0]}"
      :date => "{5 + Int(step.day)}.10."
      :empty => ""
      :misspelled => "Mntag"
    }

    row = places.map(place => [label[..], "Werkstück gehobelt", written[at][..]][place]).join("|")
    rows.push(match step.above {
      :nothing => row
      :page_break => "\n{row}"
      :headings => "{headings}\n{row}"
      :title => "Berufsschule >>\n{row}"
      :narrow_table => "\nNachtrag | {written[at]}\n\n{headings}"
    })
  }

  report = of(sample_plan(), blocks_of("KW 41/2026\n{headings}\n{rows.join("\n")}"))
  var expected = 0
  for at, step in steps {
    is_quoted =
      report.notes.any(note => note is not :unclear_day(_) and "{note}".contains(written[at]))
    expect is_quoted == (not step.is_readable or step.above is :narrow_table)
    if not is_quoted { expected += 1 << at }
  }

  expect report.time() == expected
}

test "time that's merged over two days is for both" {
  expect entries_in("Mo | Zinken | | 16\nDi | Lack | | ^16", chamber_form)
    == ["Mon+Tue Zinken; Lack 16:00"]
}

expect entries_in("Mo (Halle) | a | 16\nDi (Halle) | b | ^16") == ["Mon+Tue a; b 16:00"]

// Days in a row that give their time once.
type Length = Int where 1 <= it <= 2

data Run { length: Length, hours: Hours, is_in_totals: Bool }

test "a merged number is for just the days that it covers" (runs: [Run; 3], style: DayStyle) {
  var rows = "", expected = List<Text>(), first = 0
  for run in runs {
    covered = Weekday.all[first..first + run.length]
    for at, day in covered {
      time = "{if at > 0 { "^" } else { "" }}{run.hours}"
      cells = if run.is_in_totals { " | {time}" } else { "{time} | " }
      rows.add("{style.label(day)} | a | {cells}\n")
    }

    names = covered.map(day => day.label).join("+")
    expected.push("{names} {covered.map(_ => "a").join("; ")} {run.hours}:00")
    first += run.length
  }

  expect entries_in(rows, chamber_form) == expected
}
