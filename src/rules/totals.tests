// A total is never counted, with a name or without, and one that doesn't add up is noted.
import ../days { Day }
import ../drawn { DayStyle, Hours, Pick }
import ../marks { Setting, Sign }
import ../plan { Plan }
import ../reader
import ../readings { entries_in, findings, review_of, two_days }
import ../report
import ../samples { blocks_of, both_columns, chamber_form, plain, shop_plan, with_place }
import ../weeks { Weekday }

test "totals aren't counted again" {
  expect entries_in(
    each(
      "Mo | a | 3\n | b | 5\n | Tagessumme | 8\nDi | c | 8\nWochenstunden > | 16",
      "Mo | a | 3\n | b | 5\n | | 8\nDi | c | 8\n | | 16",
      "Mo | a | 3\n | b | 5\n | – | 8\nDi | c | 8\n | - | 16",
    )
  ) == ["Mon a 3:00", "Mon b 5:00", "Tue c 8:00"]
  expect entries_in(
    "Mo | a | 3 | 8\n^Mo | b | 5 | ^8\nDi | c | 8 | 8\n | Wochenstunden | | 16",
    chamber_form,
  ) == ["Mon a 3:00", "Mon b 5:00", "Tue c 8:00"]
  expect entries_in("Mo | a | 4\n | | 4") == ["Mon a 4:00", "Mon  4:00"]
}

test "a total that doesn't add up is noted" {
  expect entries_in("Mo | a | 3\nSumme | | 8")
    == ["Mon a 3:00", `the total "8" at "Summe 8" isn't the sum of the hours above it`]
  expect entries_in("Mo | a | 3 | 8", chamber_form)
    == ["Mon a 3:00", `the total "8" at "Mo" isn't the sum of the hours above it`]
}

test "a total isn't work, whatever it's called and whatever stands beside it" {
  rows = each(
    "Mo | a | 3\n | b | 5\nStunden > | 8",
    "Mo | a | 3\n | b | 5\n | Stunden | 8",
    "Mo | a | 3\n | b | 5\n | Gesamtarbeitszeit | 8",
    "Montag, 5. Oktober | a | 3\n | b | 5\n^Montag, 5. Oktober | Summe | 8",
    "Mo (Berufsschule) | a | 3\n | b | 5\n^Mo (Berufsschule) | Summe | 8",
  )
  expect entries_in(rows) == ["Mon a 3:00", "Mon b 5:00"]
}

expect entries_in("Mo | | a | 8\n | Summe | | 8", "Tag | Ort | Tätigkeit | Stunden")
  == ["Mon a 8:00"]

type TotalPlace = activity | beside_merged_day | day_column | merged_across | side_column

table Caption | text: Str {
  sum         | "Summe"
  all_hours   | "Summe aller Stunden"
  workshop    | "Summe Betrieb"
  day         | "Tagesarbeitszeit"
  whole       | "Gesamtarbeitszeit:"
  short       | "Gesamtstd."
  shorter     | "Ges."
  together    | "Zusammen"
  sign        | "Σ"
  hours       | "Stunden"
  time        | "Arbeitszeit (Std.)"
}

data Summed { style: DayStyle, hours: (Hours, Hours), total: (Caption, TotalPlace)? }

test "rows of totals change nothing, however they're named and placed" (week: [Summed; 3]) {
  var without = "", summed = ""
  for at, day in week {
    label = day.style.label(Weekday.all[at])
    rows = "{label} | | Zinken | {day.hours.0}\n | | Lack | {day.hours.1}\n"
    without.add(rows)
    summed.add(rows)
    (caption, place) = day.total else continue
    summed.add(match place {
      :activity => " | | {caption.text}"
      :beside_merged_day => "^{label} | | {caption.text}"
      :day_column => "{caption.text} | | "
      :merged_across => "{caption.text} >>"
      :side_column => " | {caption.text} | "
    })

    summed.add(" | {day.hours.0 + day.hours.1}\n")
  }

  headings = "Tag | Ort | Tätigkeit | Stunden"
  expect entries_in(summed, headings) == entries_in(without, headings)
}

test "a number beside \"Stunden\" that's no sum is still the day's hours" {
  expect entries_in("Mo | Zinken | \n | Stunden | 8") == ["Mon Zinken; Stunden 8:00"]
}

test "a total stays a total beside a mark" {
  total = each(
    " | | | 8",
    " | ^Schule | | 8",
    " | Schule | | 8",
    " | Schule | Summe | 8",
    " | Urlaub | Summe | 8",
  )
  rows = "Mo-Di | Schule | Zinken | 3\n | | Lack | 5"
  expect two_days("{rows}\n{total}") == ["School 8:00"]
  expect two_days("{rows}\n | Urlaub | | 8") == ["School 8:00", "Leave 8:00"]
}

test "a column of school changes no total, and its last entry isn't taken for one" {
  expect two_days(
    "Mo-Di | | Mathe | 2\n | | Lack | 2\n | | Zinken | 4\n | | Summe | 8",
    top: both_columns(),
  ) == ["School 8:00"]
}

test "a total stays a total beside a column that only its school mark makes an activity's" {
  top = "Tag | Tätigkeit | Berufsschule | Stunden"
  total = each("Summe | | Mathe | 8", " | | – | 8")
  expect two_days("Mo-Di | | Mathe | 3\n | | Lack | 5\n{total}", top) == ["School 8:00"]
}

test "a total that's merged over days with their own hours isn't the hours of the others" {
  expect entries_in(
    "Mo | Urlaub | | 16\nDi | a | | ^16\nMi | b | 8 | ^16\nDo | c | 8 | ^16",
    chamber_form,
  )
    == [
      "Mon Urlaub -",
      "Tue a -",
      "Wed b 8:00",
      "Thu c 8:00",
      `the total "16" at "Mo" isn't the sum of the hours above it`,
    ]
}

test "days without hours stay apart under the merged total of a day that has some" {
  expect entries_in("Mo | a | 8 | 8\nDi | Urlaub | | ^8\nMi | b | | ^8", chamber_form)
    == ["Mon a 8:00", "Tue Urlaub -", "Wed b -"]
}

test "a total with no name is one even if the week's total or a signature follows it" {
  expect entries_in("Mo | a | 8\nDi | b | 3\n | c | 4\n | | 7\n | | 15")
    == ["Mon a 8:00", "Tue b 3:00", "Tue c 4:00"]
  expect entries_in("Mo | a | 3\n | b | 4\n | | 7\n | Unterschrift | ")
    == ["Mon a 3:00", "Mon b 4:00", "Mon Unterschrift -"]
}

test "the week's total doesn't give the last day's hours to just one of its activities" {
  expect entries_in("Mo | a | 8\nDi | Zinken | \n | Lack | 7\n | | 15")
    == ["Mon a 8:00", "Tue Zinken; Lack 7:00"]
}

// A day has two or more numbers, which it may add up, or else gives its hours once.
type Timing = apart(Hours, Hours, third: Hours?, is_summed: Bool) | once(Hours, is_first: Bool)

test "totals with no name change nothing" (week: [Timing; 3], sums_week: Bool, is_signed: Bool) {
  var without = "", summed = "", week_sum = 0
  for at, timing in week {
    day = ["Mo", "Di", "Mi"][at]
    cells: List<Hours?> = match timing {
      :apart(first, second, third, _) => [first, second, third]
      :once(number, true) => [number, none]
      :once(number, false) => [none, number]
    }

    rows = cells.map(cell => "{day} | Zinken | {cell.map(number => "{number}") else ""}\n").join("")
    day_sum = cells.sum(cell => Int(cell else 0))
    without.add(rows)
    summed.add(rows)
    if timing is :apart(_, _, _, true) { summed.add(" | | {day_sum}\n") }
    week_sum += day_sum
  }

  if sums_week { summed.add(" | | {week_sum}\n") }
  footer = if is_signed { " | Unterschrift | " } else { "" }
  expect entries_in(summed + footer) == entries_in(without + footer)
}

test "a number that repeats the day's only hours is their total from five hours up" {
  expect entries_in("Mo | a | 5\n | | 5\nDi | b | 8\n | | 8\n | | 13")
    == ["Mon a 5:00", "Tue b 8:00"]
  expect entries_in("Mo | a | 4:59\n | | 4:59") == ["Mon a 4:59", "Mon  4:59"]
  expect entries_in("Mo | a | 5\n | b | \n | | 5") == ["Mon a; b 5:00"]
  expect entries_in("Mo | a | 5\n | b | fünf\n | | 5")[..3]
    == ["Mon a 5:00", "Mon b -", "Mon  5:00"]
}

test "a bare number may repeat the day's only hours, but a new mark makes it an entry" {
  expect findings("""
    {plain} | Bemerkung
    Montag | Zinken | 8 |
    | | 8 |
    Dienstag | Zinken | 4 |
    | | 4 |
    Mittwoch | Tür lackiert | 2 |
    | Zinken | 2 |
    | | 4 | Urlaub
    Donnerstag | Montage | 8 |
    Freitag | Montage | 5 |
    | | 5 |
    """)
    == [
      "Verbindungen 14:00",
      "Oberflächen 2:00",
      "Montage 13:00",
      "Leave 4:00",
      "Unclassified 4:00",
      "4:00 2026-W41 Tue (no activity)",
    ]
}

type Length = Int where 1 <= it <= 6

table Remark | text: Str {
  nothing    | ""
  wood       | "Eiche"
  mention    | "Urlaub beantragt"
  school     | "Berufsschule"
  leave      | "Urlaub"
}

test "a day's last bare number is left out just if it's a total" (
  first: (Length, Remark),
  second: (Length, Remark)?,
  remark: Remark,
  is_sum: Bool,
) {
  work: List<(Length, Remark)> = if second is some(row) { [first, row] } else { [first] }
  sum = work.sum(row => Int(row.0))
  last = if is_sum { sum } else { sum + 1 }
  rows = work.map(row => "Mo | {row.1.text} | Zinken | {row.0}\n").join("")
  bookings = review_of(["{with_place}\n{rows} | {remark.text} | | {last}"]).bookings
  is_new_mark = remark is :school | :leave and work.all(row => row.1 != remark)
  is_total = is_sum and (work.size > 1 or sum >= 5) and not is_new_mark
  expect bookings.filter_map(booking => booking.entry.minutes).sum()
    == (if is_total { sum } else { sum + last }) * 60
}

test "a total's mark isn't new if the rows above have it in another way" {
  (title, first) = each(
    ("Berufsschule", "Mo-Di | | Zinken"),
    ("", "Mo-Di (Berufsschule) | | Zinken"),
    ("", "Mo-Di | | Berufsschule"),
  )
  expect two_days("{first} | 8\n | Schule | | 8", top: "{title}\n{with_place}") == ["School 8:00"]
  expect two_days("Mo-Di | | Urlaub | 8\n | Urlaub | | 8") == ["Leave 8:00"]
}

test "a number with a new mark is neither the week's total nor the day's before that" {
  monday = "Mo | | Zinken | 4\nDi | | Lack | 1\n | | Lack | 1"
  expect two_days("{monday}\n | Urlaub | | 6").last() == "Leave 6:00"
  expect two_days("{monday}\n | Urlaub | | 2\n | | | 8").last() == "Leave 2:00"
  expect two_days("{monday}\n | Urlaub | | 2\n | Betrieb | | 6").has("Leave 2:00")
}

// These are the cells of a drawn report. A "^" merges one with the cell above.
const some_days: [Str] = ["", "Mo", "Di", "5.10.", "Summe", "Mi (Berufsschule)"]
const some_sides: [Str] = ["", "Betrieb", "Berufsschule", "^Berufsschule", "Urlaub", "Schule Nord"]
const some_activities: [Str] = ["", "Zinken", "^Zinken", "Zinken // Lack", "krank", "Summe"]
const some_hours: [Str] = ["", "2", "4", "^4", "2 // 2", "acht"]
const some_titles: [Str] = ["Berufsschule", "Betrieb", "Dienstag", "", "Urlaub", "Summe"]

type AnyRow = title(Pick) | cells(day: Pick, side: Pick, work: Pick, school: Pick, hours: Pick)

// Returns true if a number with no activity has its day's first side cell with some mark.
fn has_newly_marked_number(day: Day) -> Bool {
  var above = List<Setting>()
  for line in day.lines {
    is_new = [Sign.school_mark, :leave_mark].any(mark => {
      line.settings.any(row => row.writes(mark)) and not above.any(row => row.writes(mark))
    })

    is_bare = line.has_number() and not line.settings.any(row => row.has_activity)
    if is_new and is_bare and not above.is_empty() { return true }
    above.extend(line.settings)
  }

  false
}

test "a mark never adds hours or loses any, unless it's new beside a bare number" (
  title: Pick,
  rows: List<AnyRow>,
) {
  drawn = rows.map(row => match row {
    :title(text) => "{some_titles[text]} >>>>"
    :cells(day, side, work, school, hours) => [
      some_days[day],
      some_sides[side],
      some_activities[work],
      some_activities[school],
      some_hours[hours],
    ].join("|")
  })

  // To a plan with no phrases of school or leave, nothing is a mark.
  headings = "Tag | Lernort | Tätigkeit | Unterricht | Stunden"
  blocks =
    blocks_of("KW 41/2026\n{some_titles[title]}\n{headings}\nFr | | Lack | | 1\n{drawn.join("\n")}")
  if days.of(shop_plan(), reader.read(shop_plan(), blocks)).1
      .any(day => has_newly_marked_number(day)) {
    return
  }

  minutes = [shop_plan(), Plan {}].map(one => {
    report.of(one, blocks).entries.filter_map(entry => entry.minutes).sum()
  })

  expect minutes[0] == minutes[1]
}
