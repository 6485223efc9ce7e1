import ./review { Folder, Review }
import ./samples { blocks_of, file_of, review_with, sample_plan }
import ./book { File }
import ./report

fn decided(rows: Str, lines: [Str]) -> Review {
  text = lines.map(line => "decide Anna, 2026-W41{line}").join("\n")
  review_with(text, Folder { files: [file_of("a", 41, rows)] })
}

// The minutes of Joints, Surfaces, Fitting, school, leave and the unclassified list.
fn minutes(review: Review) -> List<Int> {
  sums = review.tally
  sums.skills + [sums.school, sums.leave, sums.unclassified.sum(one => Int(one.entry.time()))]
}

fn reasons(review: Review) -> List<Text> {
  review.refusals.map(one => "{one.line_number} {one.reason}")
}

test "a decision moves its own day's time to its parts, however it spells the words" {
  review = decided(
    "Mo | Zinken lackiert | 8\nDi | Tür lackiert (ab Mittag krank) | 8\nMi | Zinken lackiert | 8",
    [
      ` Mon, "Zinken lackiert": Joints 5:00 + Surfaces 3:00`,
      ` Tue, "tuer LACKIERT, ab mittag krank": Surfaces 4:30 + leave 3:30`,
    ],
  )
  expect minutes(review) == [300, 450, 0, 0, 210, 480] and review.refusals.is_empty()
}

test "it covers all its entries, even those of a skill, with no words or for several days" {
  review = decided(
    """
      Mo | Wand montiert | 2
      | Tür lackiert | 3
      | Wand montiert | 3
      Di | | 8
      Mi-Do | Schrank gebaut | 16
      irgendwann | gefegt | 1
      """,
    [
      ` Mon, "Wand montiert": Joints 5:00`,
      ` Tue, "": school 8:00`,
      ` Wed+Thu, "Schrank gebaut": Joints 10:00 + Surfaces 6:00`,
      `, "gefegt": Fitting 0:20 + Fitting 0:40`,
    ],
  )
  expect minutes(review) == [900, 540, 60, 480, 0, 0] and review.refusals.is_empty()
  expect review.unexplained_days.map(date => date.day) == [9]
}

test "a line that doesn't apply moves nothing, and explains no day" {
  rows = """
    Mo | Zinken lackiert | 7
    Di | Berufsschule: Zinken | 8
    | krank | 1
    Mi | | 8
    Do | gefegt |
    | gehobelt | 0
    | Urlaub |
    Fr-Sa | gefegt | 9
    """
  (line, reason) = each(
    (` Mon, "Zinken lackiert": Joints 5:00 + Surfaces 3:00`, "the report has 7:00"),
    (` Wed, "": Joints 7:59`, "the report has 8:00"),
    (` Tue, "Berufsschule: Zinken": Joints 8:00`, "it's school or leave"),
    (` Tue, "krank": leave 1:00`, "it's school or leave"),
    (` Mon, "Zinken": Joints 7:00`, "no such entry counts"),
    (` Mon, "lackiert Zinken": Joints 7:00`, "no such entry counts"),
    (`, "Zinken lackiert": Joints 7:00`, "no such entry counts"),
    (` Fri, "gefegt": Joints 9:00`, "no such entry counts"),
    (` Thu, "gefegt": Joints 8:00`, "no such entry counts"),
    (` Thu, "gehobelt": Joints 8:00`, "no such entry counts"),
    (` Thu, "Urlaub": Joints 8:00`, "no such entry counts"),
  )
  review = decided(rows, [line])
  expect reasons(review) == ["8 {reason}"]
  expect review.tally == decided(rows, []).tally
  expect review.unexplained_days.map(date => date.day) == [7]
}

test "of entries with the same words, it leaves those that are school" {
  blocks = blocks_of("""
    KW 41/2026
    Tag | Lernort | Tätigkeit | Stunden
    Mo | Berufsschule | Zinken | 4
    | Betrieb | Zinken | 2
    | krank ab 12 | Zinken | 1
    """)
  folder = Folder { files: [File { name: "a", report: report.of(sample_plan(), blocks) }] }
  line = `decide Anna, 2026-W41 Mon, "Zinken": Fitting`
  expect minutes(review_with("{line} 3:00", folder)) == [0, 0, 180, 240, 0, 0]
  expect reasons(review_with("{line} 7:00", folder)) == ["8 the report has 3:00"]
}

test "keeping comes before deciding, and refusals are in the plan's order" {
  folder = Folder {
    files: [file_of("alt", 41, "Mo | gefegt | 18"), file_of("neu", 41, "Mo | gefegt | 8")],
  }

  line = `decide Anna, 2026-W41 Mon, "gefegt": Joints 6:00 + Surfaces 2:00`
  expect minutes(review_with("{line}\nkeep Anna: neu", folder)) == [360, 120, 0, 0, 0, 0]
  expect reasons(review_with("keep Anna: alt\n{line}\nkeep Anna: neu", folder)) == [
    "8 another file is kept for its week",
    "9 no such entry counts",
    "10 another file is kept for its week",
  ]
}

test "deciding hides no copy and no note" {
  long = "Rahmen für die Haustür mit Schlitz und Zapfen"
  folder = Folder { files: [41, 42].map(week => file_of("{week}", week, "Mo | {long} | 13")) }
  review = review_with("decide Anna, 2026-W42 Mon, \"{long}\": school 13:00", folder)
  expect review.tally.school == 780 and review.book == review_with("", folder).book
  expect review.similar_weeks.size == 1 and review.copied_entries.size == 1
}
