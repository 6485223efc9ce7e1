import ./review { Folder, Review }
import ./samples { blocks_of, file_of, review_with, sample_plan }
import ./book { File }
import ./report
import ./sheet

fn decided(rows: Str, lines: [Str]) -> Review {
  text = lines.map(line => "decide Anna, 2026-W41{line}").join("\n")
  review_with(text, Folder { files: [file_of("a", 41, rows)] })
}

// The minutes of Joints, Surfaces, Fitting, school, leave and the unclassified list.
fn minutes(review: Review) -> List<Int> {
  sums = review.tally
  sums.skills + [sums.school, sums.leave, sums.unclassified.sum(one => Int(one.entry.time()))]
}

fn reasons(review: Review) -> List<Text> {
  review.refusals.map(one => "{one.line_number} {one.reason}")
}

test "a decision moves its own day's time to its parts, however it spells the words" {
  review = decided(
    "Mo | Zinken lackiert | 8\nDi | Tür lackiert (ab Mittag krank) | 8\nMi | Zinken lackiert | 8",
    [
      ` Mon, "Zinken lackiert": Joints 5:00 + Surfaces 3:00`,
      ` Tue, "tuer LACKIERT, ab mittag krank": Surfaces 4:30 + leave 3:30`,
    ],
  )
  expect minutes(review) == [300, 450, 0, 0, 210, 480] and review.refusals.is_empty()
}

test "it covers all its entries, even those of a skill, with no words or for several days" {
  review = decided(
    """
      Mo | Wand montiert | 2
      | Tür lackiert | 3
      | Wand montiert | 3
      Di | | 8
      Mi-Do | Schrank gebaut | 16
      irgendwann | gefegt | 1
      """,
    [
      ` Mon, "Wand montiert": Joints 5:00`,
      ` Tue, "": school 8:00`,
      ` Wed+Thu, "Schrank gebaut": Joints 10:00 + Surfaces 6:00`,
      `, "gefegt": Fitting 0:20 + Fitting 0:40`,
    ],
  )
  expect minutes(review) == [900, 540, 60, 480, 0, 0] and review.refusals.is_empty()
  expect review.unexplained_days.map(date => date.day) == [9]
}

test "a line that doesn't apply moves nothing, and explains no day" {
  rows = """
    Mo | Zinken lackiert | 7
    Di | Berufsschule: Zinken | 8
    | krank | 1
    Mi | | 8
    Do | gefegt |
    | gehobelt | 0
    | Urlaub |
    Fr-Sa | gefegt | 9
    """
  (line, reason) = each(
    (` Mon, "Zinken lackiert": Joints 5:00 + Surfaces 3:00`, "the report has 7:00"),
    (` Wed, "": Joints 7:59`, "the report has 8:00"),
    (` Tue, "Berufsschule: Zinken": Joints 8:00`, "it's school or leave"),
    (` Tue, "krank": leave 1:00`, "it's school or leave"),
    (` Mon, "Zinken": Joints 7:00`, "no such entry counts"),
    (` Mon, "lackiert Zinken": Joints 7:00`, "no such entry counts"),
    (`, "Zinken lackiert": Joints 7:00`, "no such entry counts"),
    (` Fri, "gefegt": Joints 9:00`, "no such entry counts"),
    (` Thu, "gefegt": Joints 8:00`, "no such entry counts"),
    (` Thu, "gehobelt": Joints 8:00`, "no such entry counts"),
    (` Thu, "Urlaub": Joints 8:00`, "no such entry counts"),
  )
  review = decided(rows, [line])
  expect reasons(review) == ["8 {reason}"]
  expect review.tally == decided(rows, []).tally
  expect review.unexplained_days.map(date => date.day) == [7]
}

test "of entries with the same words, it leaves those that are school" {
  blocks = blocks_of("""
    KW 41/2026
    Tag | Lernort | Tätigkeit | Stunden
    Mo | Berufsschule | Zinken | 4
    | Betrieb | Zinken | 2
    | krank ab 12 | Zinken | 1
    """)
  folder = Folder { files: [File { name: "a", report: report.of(sample_plan(), blocks) }] }
  line = `decide Anna, 2026-W41 Mon, "Zinken": Fitting`
  expect minutes(review_with("{line} 3:00", folder)) == [0, 0, 180, 240, 0, 0]
  expect reasons(review_with("{line} 7:00", folder)) == ["8 the report has 3:00"]
}

test "keeping comes before deciding, and refusals are in the plan's order" {
  folder = Folder {
    files: [file_of("alt", 41, "Mo | gefegt | 18"), file_of("neu", 41, "Mo | gefegt | 8")],
  }

  line = `decide Anna, 2026-W41 Mon, "gefegt": Joints 6:00 + Surfaces 2:00`
  expect minutes(review_with("{line}\nkeep Anna: neu", folder)) == [360, 120, 0, 0, 0, 0]
  expect reasons(review_with("keep Anna: alt\n{line}\nkeep Anna: neu", folder)) == [
    "8 another file is kept for its week",
    "9 no such entry counts",
    "10 another file is kept for its week",
  ]
}

test "deciding hides no copy and no note" {
  long = "Rahmen für die Haustür mit Schlitz und Zapfen"
  folder = Folder { files: [41, 42].map(week => file_of("{week}", week, "Mo | {long} | 13")) }
  review = review_with("decide Anna, 2026-W42 Mon, \"{long}\": school 13:00", folder)
  expect review.tally.school == 780 and review.book == review_with("", folder).book
  expect review.similar_weeks.size == 1 and review.copied_entries.size == 1
}

table Days | written: Str | printed: Str {
  monday   | "Mo"         | "Mon"
  both     | "Mo-Di"      | "Mon+Tue"
}

// `place` is where `minutes` lists the activity's time, if nothing marks or decides it.
table Activity | written: Str      | respelled: Str    | place: Int {
  joints       | "Tür gezinkt"     | "tuer, GEZINKT!"  | 0
  tied         | "Zinken lackiert" | "zinken-lackiert" | 5
  leave        | "Urlaub"          | "(urlaub)"        | 4
}

type Hours = Int where 0 <= it <= 3
type Place = Int where 0 <= it <= 4
type Side = workshop | school | doubtful

data Row { days: Days, activity: Activity, side: Side, hours: Hours }
data Answer { days: Days, activity: Activity, first: Place, second: Place, is_right: Bool }

fn Row.place(self) -> Int {
  if @activity is :leave { return 4 }
  match @side {
    :workshop => @activity.place
    :school => 3
    :doubtful => 5
  }
}

fn folder_of(rows: [Row]) -> Folder {
  var sketch = "KW 41/2026\nTag | Lernort | Tätigkeit | Stunden\nFr | | montiert | 0\n"
  for row in rows {
    side = ["Betrieb", "Berufsschule", "nach der Berufsschule"][Int(row.side)]
    sketch.add("{row.days.written} | {side} | {row.activity.written} | {row.hours}\n")
  }

  found = report.of(sample_plan(), blocks_of(sketch)) catch e { panic("{e.reason}") }
  Folder { files: [File { name: "a", report: found }] }
}

test "decisions match a plain model" (rows: List<Row>, answers: List<Answer>) {
  var expected = List.filled(6, 0), refused = List<Text>(), lines = List<Text>()
  for row in rows { expected[row.place()] += row.hours * 60 }
  for at, answer in answers {
    subject = (answer.days, answer.activity)
    if answers[..at].any(other => (other.days, other.activity) == subject) { continue }
    named = rows.filter(row => (row.days, row.activity) == subject and row.hours > 0)
    covered = named.filter(row => row.place() is not 3 | 4)
    hours = covered.sum(row => Int(row.hours))
    given = if answer.is_right and hours > 0 { hours } else { hours + 1 }
    targets = ["Joints", "Surfaces", "Fitting", "school", "leave"]
    parts = "{targets[answer.first]} {given - 1}:45 + {targets[answer.second]} 0:15"
    line_number = 8 + lines.size
    lines.push(
      "decide Anna, 2026-W41 {answer.days.printed}, \"{answer.activity.respelled}\": {parts}"
    )

    if named.is_empty() {
      refused.push("{line_number} no such entry counts")
    } else if covered.is_empty() {
      refused.push("{line_number} it's school or leave")
    } else if given != hours {
      refused.push("{line_number} the report has {hours}:00")
    } else {
      for row in covered { expected[row.place()] -= row.hours * 60 }
      expected[answer.first] += hours * 60 - 15
      expected[answer.second] += 15
    }
  }

  review = review_with(lines.join("\n"), folder_of(rows))
  expect minutes(review) == expected and reasons(review) == refused
}

test "the lines to decide all apply, and leave no time unclassified" (rows: List<Row>) {
  folder = folder_of(rows)
  before = review_with("", folder)
  after = review_with(sheet.to_decide(before).replace("?", "Fitting"), folder)
  expect after.refusals.is_empty() and sheet.to_decide(after) == "" and minutes(after)[5] == 0
  expect minutes(after).sum() == minutes(before).sum()
  expect minutes(after)[3..5] == minutes(before)[3..5]
}
