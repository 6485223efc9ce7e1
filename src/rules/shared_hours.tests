// Each activity has the hours beside it, or shares those that are given once.
import ../drawn { DayStyle, Hours }
import ../readings { entries_in }
import ../samples { chamber_form }
import ../weeks { Weekday }

test "each activity gets the hours beside it" {
  expect entries_in(each("Mo | Zinken | 3\n | Lack | 4,5", "Mo | Zinken // Lack | 3 // 4,5"))
    == ["Mon Zinken 3:00", "Mon Lack 4:30"]
}

test "hours that can't be paired with activities are for all of them" {
  expect entries_in(
    each(
      "Mo | Zinken // Lack | 8",
      "Mo | Zinken | \n | Lack | 8",
      "Mo | Zinken // Lack | 1 // 2 // 5",
      "Mo | Zinken | 8\n^Mo | Lack | ^8",
    )
  ) == ["Mon Zinken; Lack 8:00"]
  expect entries_in("Mo | Zinken | | \n | Lack | | 8", chamber_form) == ["Mon Zinken; Lack 8:00"]
}

test "a row that shares the hours above it keeps its own numbers" {
  expect entries_in("Mo | a | 4 | \n | b | ^4 | 30", "Tag | Tätigkeit | Stunden | Minuten")
    == ["Mon a 4:00", "Mon b 0:30"]
  expect entries_in("Mo | a | 4 | \n | b | ^4 | 4", chamber_form) == ["Mon a; b 4:00"]
  total = each("8", "7.30")
  expect entries_in("Mo | a | 4 | \n | b | ^4 | {total}", chamber_form)
    == ["Mon a; b 4:00", "the total \"{total}\" at \"Mo\" isn't the sum of the hours above it"]
}

test "time that's merged over two days is for both" {
  expect entries_in("Mo | Zinken | | 16\nDi | Lack | | ^16", chamber_form)
    == ["Mon+Tue Zinken; Lack 16:00"]
}

expect entries_in("Mo (Halle) | a | 16\nDi (Halle) | b | ^16") == ["Mon+Tue a; b 16:00"]

// Days in a row that give their time once.
type Length = Int where 1 <= it <= 2

data Run { length: Length, hours: Hours, is_in_totals: Bool }

test "a merged number is for just the days that it covers" (runs: [Run; 3], style: DayStyle) {
  var rows = "", expected = List<Text>(), first = 0
  for run in runs {
    covered = Weekday.all[first..first + run.length]
    for at, day in covered {
      time = "{if at > 0 { "^" } else { "" }}{run.hours}"
      cells = if run.is_in_totals { " | {time}" } else { "{time} | " }
      rows.add("{style.label(day)} | a | {cells}\n")
    }

    names = covered.map(day => day.label).join("+")
    expected.push("{names} {covered.map(_ => "a").join("; ")} {run.hours}:00")
    first += run.length
  }

  expect entries_in(rows, chamber_form) == expected
}
