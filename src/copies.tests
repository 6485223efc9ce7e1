import ./book { Book }
import ./samples { file_of, sample_plan }

// The reports are for week 41 and those after it.
fn booked(reports: [Str]) -> List<Booking> {
  files = List.filled_by(reports.size, at => file_of("", 41 + at, reports[at]))
  tally.bookings(sample_plan(), Book.of(files))
}

fn similar(reports: [Str]) -> List<Text> {
  similar_weeks(booked(reports))
    .map(one => "{one.week.number()} {one.earlier.number()} {one.percent}")
}

test "other days, hours, numbers and spelling don't hide a copy" {
  expect similar([
    "Mo | 3 Türen lackiert | 8\nDi | Zinken gesägt | 8",
    "Mo | Küche montiert | 8",
    "Mi | ZINKEN gesaegt! | 7\nDo | 5 Türen lackiert | 6\nFr | Berufsschule | 8",
  ]) == ["43 41 100"]
}

test "four words in five have to be shared" {
  expect similar(["Mo | a b c d e | 8", "Mo | a b c d x | 8"]) == ["42 41 80"]
  expect similar(["Mo | a b c d e | 8", "Mo | a b c d x y | 8"]).is_empty()
}

test "a week is paired with the closest earlier one" {
  expect similar([
    "Mo | a b c d e | 8", "Mo | a b c d x | 8", "Mo | a b c d x | 8", "Mo | a b c d x | 8",
  ]) == ["42 41 80", "43 42 100", "44 42 100"]
}

test "weeks of school, of leave or with no words aren't copies" {
  rows = each("Mo-Fr | Urlaub | 40", "Mo-Fr | Berufsschule | 40", "Mo | | 8", "Mo | | ")
  expect similar([rows, rows]).is_empty()
}

test "a long entry is a copy if it's in another week" {
  long = "Rahmen für die Haustür mit Schlitz und Zapfen"
  short = "Rahmen für Haustür mit Schlitz und Zapfen"
  expect copied_entries(booked([
    "Mo | {long} | 8\nDi | {long} | 8\nMi | {short} | 8",
    "Mo | {short} | 8",
  ])).is_empty()
  [copied] =
    copied_entries(booked(["Mo | {long} | 8", "Fr | {long}. | 2"])) else panic("there's one")
  expect copied.activity == long and copied.weeks.map(week => week.number()) == [41, 42]
}

type Word = saw | plane | glue

test "sharing matches a plain count" (a: List<Word>, b: List<Word>) {
  if a.is_empty() and b.is_empty() { return }
  pairs = Word.all.sum(word => min(a.count(one => one == word), b.count(one => one == word)))
  expect percent_shared(
    a.map(word => "{word.name}").sorted(),
    b.map(word => "{word.name}").sorted(),
  ) == 200 * pairs / (a.size + b.size)
}
