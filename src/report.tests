import ./document { Unreadable }
import ./drawn { DayStyle, Four, Hours, Order }
import ./hours { Minutes }
import ./readings { entries_in }
import ./samples { blocks_of, chamber_form, sample_plan }
import ./weeks { Weekday }

expect of(sample_plan(), blocks_of("KW 41/2026\nName | Anna")) fails Unreadable { .. }
expect entries_in("Mo | | \nDi | | ").is_empty()

test "each activity gets the hours beside it" {
  expect entries_in(each("Mo | Zinken | 3\n | Lack | 4,5", "Mo | Zinken // Lack | 3 // 4,5"))
    == ["Mon Zinken 3:00", "Mon Lack 4:30"]
}

test "hours that can't be paired with activities are for all of them" {
  expect entries_in(
    each(
      "Mo | Zinken // Lack | 8",
      "Mo | Zinken | \n | Lack | 8",
      "Mo | Zinken // Lack | 1 // 2 // 5",
      "Mo | Zinken | 8\n^Mo | Lack | ^8",
    )
  ) == ["Mon Zinken; Lack 8:00"]
  expect entries_in("Mo | Zinken | | \n | Lack | | 8", chamber_form) == ["Mon Zinken; Lack 8:00"]
}

test "unclear hours are noted" {
  written = each("acht", "7.30", "80")
  expect entries_in("Mo | a | {written}")
    == ["Mon a -", "the hours \"{written}\" for \"a\" are unclear, and aren't counted"]
}

test "hours on an unclear day still count" {
  day = each("Mitwoch", "Mi 8.10.")
  expect entries_in("{day} | a | 8") == [" a 8:00", "it's unclear which day \"{day} a 8\" is for"]
}

expect entries_in("Mo-Mi | Urlaub | 25") == ["Mon+Tue+Wed Urlaub 25:00"]
expect entries_in(each("Mo (Urlaub) | | ", "Montag: Urlaub >>")) == ["Mon urlaub -"]
expect entries_in("Mo | a | 90", "Tag | Tätigkeit | Minuten") == ["Mon a 1:30"]

expect entries_in("Mo | a | 8\n\nNachtrag | 2")[1]
  == `"Nachtrag 2" isn't counted, as its columns are unclear`

type Quarters = Int where 1 <= it <= 32
data Work { day: Weekday, quarters: Quarters }

test "every minute is found, whatever the layout" (
  work: List<Work>,
  order: Order,
  has_headings: Bool,
  repeats_days: Bool,
  has_total: Bool,
) {
  if work.is_empty() { return }
  places = [[0, 1, 2], [0, 2, 1], [1, 0, 2], [1, 2, 0], [2, 0, 1], [2, 1, 0]][order]
  var rows: List<[Text; 3]> = [], expected = List<Entry>(), sum = 0
  if has_headings { rows.push(["Wochentag", "Tätigkeiten", "Std."]) }
  for at, one in work {
    is_same_day = at > 0 and work[at - 1].day == one.day
    day = if is_same_day and not repeats_days { "" } else { one.day.names[0] }
    rows.push([day, "Werkstück {at}", "{one.quarters / 4},{one.quarters % 4 * 25}"])
    expected.push(Entry { days: [one.day], activity: "Werkstück {at}", minutes: one.quarters * 15 })
    sum += one.quarters * 15
  }

  if has_total { rows.push(["", "Summe", "{sum} min"]) }
  sketch = rows.map(row => places.map(place => row[place]).join("|")).join("\n")
  report = of(sample_plan(), blocks_of("KW 41/2026\n{sketch}"))
  expect report.entries == expected
  expect report.notes.all(note => note is :long_day(_, _)) or sum > 7 * 24 * 60
}

expect entries_in("Nachtrag | a | ¾")[0] == " a 0:45"

test "a number in the wrong column is noted" {
  expect entries_in("Mo | a | 8\nDi | 7 | ").last()
    == `"Di 7" isn't counted, as its columns are unclear`
  expect entries_in("Mo | a | | 7", "Tag | Tätigkeit | Stunden | Baustelle") fails Unreadable { .. }
  expect entries_in("Mo | a | | 7\nDi | b | 8 | ", "Tag | Tätigkeit | Stunden | Baustelle").last()
    == `"Mo a 7" isn't counted, as its columns are unclear`
  expect entries_in("Mo | Urlaub | | 7", "Tag | Tätigkeit | Stunden | Nr.") == ["Mon Urlaub -"]
}

expect entries_in("Zinken | 20", "Tätigkeit | Stunden")
  == [" Zinken 20:00", `it's unclear which day "Zinken 20" is for`]

test "hours that can't be read are noted wherever they stand" {
  written = each("7.30", "acht", "ca. 2-3 h", "2 // acht")
  row = each(
    "\n | b | {written}",
    "\nDi | b | {written}",
    "\nNachtrag | {written}",
    "Mitwoch | b | {written}",
    " | Summe | 8\n | b | {written}",
    "Di | Aufräumarbeiten | Std. {written}",
  )
  [entry, ..] = entries_in("Mo | a | 8\n{row}") else panic("Monday is read")
  expect entry == "Mon a 8:00"
  expect entries_in("Mo | a | 8\n{row}")
    .any(line => line.has('"') and line.contains(written.cut(' ').0))
}

test "a number in the wrong column is noted, even if it can't be read or follows a dash" {
  cells = each(" | 7.30", " | acht", "– | 7")
  expect entries_in(
    "Mo | a | 8 | \nDi | Urlaub | {cells}",
    "Tag | Tätigkeit | Stunden | Baustelle",
  )[1..]
    == [
      "Tue Urlaub -",
      "\"Di Urlaub {cells.replace("| ", "").trim()}\" isn't counted, as its columns are unclear",
    ]
}

test "a signature and its date aren't taken for hours" {
  footer =
    each("Unterschrift | Anna | Holm", "\n12.10.2026 | Anna | 13.10.2026", "\nSeite 2 | 12.10.")
  expect entries_in("Mo | a | 8\n{footer}").filter(line => line.contains("counted")).is_empty()
}

test "each column counts in the unit that its own heading names" {
  expect entries_in("Mo | a | 8 | \nDi | b | – | 30", "Tag | Tätigkeit | Stunden | Minuten")
    == ["Mon a 8:00", "Tue b 0:30"]
  expect entries_in("Mo | a | | 8\nDi | b | 90 | 1,5", "Tag | Tätigkeit | Minuten | Gesamtstunden")
    == ["Mon a 8:00", "Tue b 1:30"]
  expect entries_in("Mo | a | | 480\nDi | b | 90 | 90", "Tag | Tätigkeit | Minuten | Gesamt")
    == ["Mon a 8:00", "Tue b 1:30"]
  expect entries_in(
    "Mo | a | 20",
    "Tag | Tätigkeit | {each("Aufwand in Minuten", "Einzelstunden (Min.)")}",
  ) == ["Mon a 0:20"]
}

test "a row that shares the hours above it keeps its own numbers" {
  expect entries_in("Mo | a | 4 | \n | b | ^4 | 30", "Tag | Tätigkeit | Stunden | Minuten")
    == ["Mon a 4:00", "Mon b 0:30"]
  expect entries_in("Mo | a | 4 | \n | b | ^4 | 4", chamber_form) == ["Mon a; b 4:00"]
  total = each("8", "7.30")
  expect entries_in("Mo | a | 4 | \n | b | ^4 | {total}", chamber_form)
    == ["Mon a; b 4:00", "the total \"{total}\" at \"Mo\" isn't the sum of the hours above it"]
}

test "a day that's named again in another way is still one day" {
  expect entries_in("Montag | a | 3 | \n | b | 5 | \n5.10. | | | 8", chamber_form)
    == ["Mon a 3:00", "Mon b 5:00"]
  expect entries_in("Montag | | | 8\n5.10. | a | 3 | \n | b | 5 | ", chamber_form)
    == ["Mon a 3:00", "Mon b 5:00"]
  expect entries_in("Mo | c | 7\nDienstag | a | 3\n6.10. | b | 5\n | | 8")
    == ["Mon c 7:00", "Tue a 3:00", "Tue b 5:00"]
  expect entries_in("Montag | Zinken | \n5.10. | Lack | 8") == ["Mon Zinken; Lack 8:00"]
}

test "a signature's date or another remark doesn't go on with the day above" {
  expect entries_in("Fr | a | 8\n9.10.2026 | Anna | ") == ["Fri a 8:00", "Fri Anna -"]
  expect entries_in("Mo (Berufsschule) | a | \nMo (Betrieb) | b | 4") == ["Mon a -", "Mon b 4:00"]
}

// What stands above a row of work, and how that row is labeled.
type Above = nothing | page_break | headings | title | narrow_table
type Labeled = weekday | date | empty | misspelled

data Step { above: Above, labeled: Labeled, day: Weekday, is_readable: Bool }

type Steps = List<Step> where it.size <= 10

// Each row has another power of two, so that a sum tells which rows are in it.
test "each row's hours are either counted once or quoted in a note" (steps: Steps, order: Order) {
  places = [[0, 1, 2], [0, 2, 1], [1, 0, 2], [1, 2, 0], [2, 0, 1], [2, 1, 0]][order]
  headings = places.map(place => ["Tag", "Tätigkeit", "Stunden"][place]).join("|")
  var rows: List<Text> = [places.map(place => ["Mo", "gefegt", "0"][place]).join("|")]
  var written = List<Text>()
  for at, step in steps {
    written.push("{if step.is_readable { "" } else { "ca. " }}{(1 << at).zero_pad(4)} min")
    label = match step.labeled {
      :weekday => "{step.day.names[0]}"
      :date => "{5 + Int(step.day)}.10."
      :empty => ""
      :misspelled => "Mntag"
    }

    row = places.map(place => [label[..], "Werkstück gehobelt", written[at][..]][place]).join("|")
    rows.push(match step.above {
      :nothing => row
      :page_break => "\n{row}"
      :headings => "{headings}\n{row}"
      :title => "Berufsschule >>\n{row}"
      :narrow_table => "\nNachtrag | {written[at]}\n\n{headings}"
    })
  }

  report = of(sample_plan(), blocks_of("KW 41/2026\n{headings}\n{rows.join("\n")}"))
  var expected = 0
  for at, step in steps {
    is_quoted =
      report.notes.any(note => note is not :unclear_day(_) and "{note}".contains(written[at]))
    expect is_quoted == (not step.is_readable or step.above is :narrow_table)
    if not is_quoted { expected += 1 << at }
  }

  expect report.time() == expected
}

test "time that's merged over two days is for both" {
  expect entries_in("Mo | Zinken | | 16\nDi | Lack | | ^16", chamber_form)
    == ["Mon+Tue Zinken; Lack 16:00"]
}

expect entries_in("Mo (Halle) | a | 16\nDi (Halle) | b | ^16") == ["Mon+Tue a; b 16:00"]

// Days in a row that give their time once.
type Length = Int where 1 <= it <= 2

data Run { length: Length, hours: Hours, is_in_totals: Bool }

test "a merged number is for just the days that it covers" (runs: [Run; 3], style: DayStyle) {
  var rows = "", expected = List<Text>(), first = 0
  for run in runs {
    covered = Weekday.all[first..first + run.length]
    for at, day in covered {
      time = "{if at > 0 { "^" } else { "" }}{run.hours}"
      cells = if run.is_in_totals { " | {time}" } else { "{time} | " }
      rows.add("{style.label(day)} | a | {cells}\n")
    }

    names = covered.map(day => day.label).join("+")
    expected.push("{names} {covered.map(_ => "a").join("; ")} {run.hours}:00")
    first += run.length
  }

  expect entries_in(rows, chamber_form) == expected
}

test "the time at which work began isn't its length" {
  expect entries_in("Mo | 7:00 | Zinken", "Tag | {each("Uhrzeit", "Arbeitsbeginn")} | Tätigkeit")
    == ["Mon Zinken -", `the hours "7:00" for "Zinken" are unclear, and aren't counted`]
}

type Hour = Int where 0 <= it <= 19

table ClockHeading | text: Str {
  clock            | "Uhrzeit"
  span             | "Zeit (von - bis)"
  from             | "Zeit ab"
  start            | "Startzeit"
  begin            | "Arbeitsbeginn"
  finish           | "Arbeitsende"
}

test "under a heading for times of day, only a span or a length with its unit is counted" (
  heading: ClockHeading,
  start: Hour,
  length: Hours,
) {
  headings = "Tag | {heading.text} | Tätigkeit"
  moment = each("{start}", "{start}:30", "{start}.00", "{start}:30 h")
  expect entries_in("Mo | {moment} | a", headings)
    == ["Mon a -", "the hours \"{moment}\" for \"a\" are unclear, and aren't counted"]
  span = each("{start}:30 - {start + length}:30", "{start}-{start + length} Uhr", "{length} Std.")
  expect entries_in("Mo | {span} | a", headings) == ["Mon a {length}:00"]
}

table BreakHeading | text: Str       | small_unit: Int | large_unit: Int {
  no_unit          | "Pause"         | 60              | 1
  hours            | "Pause (Std.)"  | 60              | 60
  minutes          | "Pause in Min." | 1               | 1
}

type Halves = Int where 0 <= it <= 12
type Rest = empty | dash | merged | unreadable | bare(Halves) | minutes(Halves) | clock(Halves)

data Shift { length: Hours, is_span: Bool, rest: Rest }

test "a break only shortens its own row's span, once" (
  shifts: [Shift; 4],
  heading: BreakHeading,
  is_break_first: Bool,
) {
  var rows: List<(Text, Text)> = [("Tag | Tätigkeit | Arbeitszeit", heading.text)]
  var expected = List<Minutes?>()
  for at, shift in shifts {
    (cell, rest): (Text, Int?) = match shift.rest {
      :empty => ("", 0)
      :dash => ("–", 0)
      :merged => ("^{rows[at].1}", 0)
      :unreadable => ("kurz", none)
      :bare(halves) => (
        "{halves / 2},{halves % 2 * 5}",
        (halves * (if halves < 10 { heading.small_unit } else { heading.large_unit })).ceil_div(2),
      )
      :minutes(halves) => ("{halves * 30} min", halves * 30)
      :clock(halves) => ("9:00–{hours.show(9 * 60 + halves * 30)}", halves * 30)
    }

    written = if shift.is_span { "7:00–{7 + shift.length}:00" } else { "{shift.length}:00" }
    rows.push(("{["Mo", "", "Di", ""][at]} | a | {written}", cell))
    whole = shift.length * 60
    expected.push(match (shift.is_span, rest) {
      (false, _) => Minutes.of(whole)
      (true, some(minutes)) if minutes < whole => Minutes.of(whole - minutes)
      else => none
    })
  }

  sketch = rows.map(row => if is_break_first { "{row.1}|{row.0}" } else { "{row.0}|{row.1}" })
  report = of(sample_plan(), blocks_of("KW 41/2026\n{sketch.join("\n")}"))
  expect report.entries.map(entry => entry.minutes) == expected
  expect report.notes.count(note => note is :unclear_hours(_, _))
    == expected.count(minutes => minutes is none)
}

const with_breaks = "Tag | Tätigkeit | Arbeitszeit | Pause"

test "a bare break is in minutes from 5 up" {
  (rest, left) = each(("4,999", "4:00"), ("5", "8:55"), ("180", "6:00"), ("½", "8:30"))
  expect entries_in("Mo | a | 7-16 Uhr | {rest}", with_breaks) == ["Mon a {left}"]
}

test "a span is unclear if its break is" {
  expect entries_in("Mo | a | 7:00–16:00 | {each("0,30", "-1", "9:00", "15 // 30")}", with_breaks)
    == ["Mon a -", `the hours "7:00–16:00" for "a" are unclear, and aren't counted`]
}

test "a merged span loses one break, and two spans in a cell lose none" {
  expect entries_in("Mo | a | 7:00–16:00 | 1\n | b | ^7:00–16:00 | {each("^1", "1")}", with_breaks)
    == ["Mon a; b 8:00"]
  expect entries_in("Mo | a | 7:00–12:00 // 13:00–16:00 | 1", with_breaks) == ["Mon a 8:00"]
}

test "either of two rows of headings can name the breaks" {
  rest = each("Arbeitszeit >\n^Tag | ^Tätigkeit | Uhrzeit | Pause", "Zeit | Pause\n | | | (Min.)")
  expect entries_in("Mo | a | 7:00–16:00 | 30", "Tag | Tätigkeit | {rest}") == ["Mon a 8:30"]
}

expect entries_in("Mo | a | 7:00–16:00 | 1 | 8", "{with_breaks} | {each("Stunden", "Gesamt")}")
  == ["Mon a 8:00"]

type Named = weekday | date | with_next | misspelled
type ManyHours = Int where 0 <= it <= 14

data Spell { day: Four, named: Named, activity: Four, hours: ManyHours }

test "just the days whose own entries exceed 12 hours are noted, last and in order" (
  spells: List<Spell>,
) {
  var rows = "So | Zinken | acht\n", own = [0; 4]
  for spell in spells {
    label = match spell.named {
      :weekday => "{Weekday.all[spell.day].names[0]}"
      :date => "{5 + spell.day}.10."
      :with_next => "{5 + spell.day}.-{6 + spell.day}.10."
      :misspelled => "Mntag"
    }

    activity = ["Zinken", "Berufsschule", "Urlaub", "gefegt"][spell.activity]
    rows.add("{label} | {activity} | {spell.hours}\n")
    if spell.named is :weekday | :date { own[spell.day] += spell.hours }
  }

  var expected: List<Text> = [`"Nachtrag 2" isn't counted, as its columns are unclear`]
  for at, sum in own {
    if sum > 12 {
      expected.push("{Weekday.all[at].label} adds up to {sum}:00, so check its hours")
    }
  }

  sketch = "KW 41/2026\nTag | Tätigkeit | Stunden\n{rows}\nNachtrag | 2"
  report = of(sample_plan(), blocks_of(sketch))
  notes = report.notes.map(note => "{note}")
  expect notes.last_items(expected.size) == expected
  expect notes.count(note => note.contains("adds up to")) == expected.size - 1
  expect report.time() == spells.sum(spell => spell.hours * 60)
}

table JobHeading | text: Str {
  job            | "Auftrag"
  short          | "Auftragsnr."
  long           | "AUFTRAGSNUMMER"
  commission     | "Kommission / Kunde"
  project        | "Projekt-Nr."
}

type Job = Int where 1 <= it <= 3000

test "a column of job numbers changes no entry and no note" (
  first: Hours,
  week: [(Job, Hours?); 4],
  heading: JobHeading,
  place: Four,
  is_split: Bool,
) {
  (time, gap) =
    each(("Gesamtstunden", ""), ("Stunden", ""), ("Aufwand", ""), ("Einzel | Gesamt", "|"))
  var rows: List<(Text, List<Text>)> = [(heading.text, ["Tag", "Tätigkeit", time])]
  rows.push(("7", ["Mo", "Zinken", "{gap}{first}"]))
  for at, (job, length) in week {
    written = length.map(number => "{number}") else ""
    rows.push(("{job}", [["", "Di", "", "Mi"][at], "Lack", "{gap}{written}"]))
  }

  var without = rows.map(((_, cells)) => cells.join("|"))
  var with_jobs = rows.map(((job, cells)) => (cells[..place] + [job] + cells[place..]).join("|"))
  if is_split {
    without.insert(5, "")
    with_jobs.insert(5, "")
  }

  expect entries_in(with_jobs[1..].join("\n"), with_jobs[0])
    == entries_in(without[1..].join("\n"), without[0])
}

test "either of two rows of headings can name the jobs" {
  (upper, lower) = each(("Auftrag | Zeit", "Nummer | Gesamt"), ("Stunden >", "Auftrag | Gesamt"))
  expect entries_in("Mo | a | 12 | 8", "Tag | Tätigkeit | {upper}\n^Tag | ^Tätigkeit | {lower}")
    == ["Mon a 8:00"]
}

test "hours that slipped into a column of jobs are still noted" {
  expect entries_in("Mo | 12 | a | 8\nDi | 7,5 | b | ", "Tag | Auftrag | Tätigkeit | Stunden")
      .last()
    == `"Di 7,5 b" isn't counted, as its columns are unclear`
}
