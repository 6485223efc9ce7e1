import ./document { Unreadable }
import ./drawn { Order }
import ./readings { entries_in }
import ./samples { blocks_of, sample_plan }
import ./weeks { Weekday }

expect of(sample_plan(), blocks_of("KW 41/2026\nName | Anna")) fails Unreadable { .. }
expect entries_in("Mo | | \nDi | | ").is_empty()

type Quarters = Int where 1 <= it <= 32
data Work { day: Weekday, quarters: Quarters }

test "every minute is found, whatever the layout" (
  work: List<Work>,
  order: Order,
  has_headings: Bool,
  repeats_days: Bool,
  has_total: Bool,
) {
  if work.is_empty() { return }
  places = [[0, 1, 2], [0, 2, 1], [1, 0, 2], [1, 2, 0], [2, 0, 1], [2, 1, 0]][order]
  var rows: List<[Text; 3]> = [], expected = List<Entry>(), sum = 0
  if has_headings { rows.push(["Wochentag", "Tätigkeiten", "Std."]) }
  for at, one in work {
    is_same_day = at > 0 and work[at - 1].day == one.day
    day = if is_same_day and not repeats_days { "" } else { one.day.names[0] }
    rows.push([day, "Werkstück {at}", "{one.quarters / 4},{one.quarters % 4 * 25}"])
    expected.push(Entry { days: [one.day], activity: "Werkstück {at}", minutes: one.quarters * 15 })
    sum += one.quarters * 15
  }

  if has_total { rows.push(["", "Summe", "{sum} min"]) }
  sketch = rows.map(row => places.map(place => row[place]).join("|")).join("\n")
  report = of(sample_plan(), blocks_of("KW 41/2026\n{sketch}"))
  expect report.entries == expected
  expect report.notes.all(note => note is :long_day(_, _)) or sum > 7 * 24 * 60
}

expect entries_in("Nachtrag | a | ¾")[0] == " a 0:45"
