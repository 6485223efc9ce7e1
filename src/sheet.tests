import ./dates
import ./review { Folder, Unread }
import ./samples { file_of, review_with, sample_plan }

fn sheet_of(folder: Folder, today: Str) -> Text {
  plan = sample_plan()
  of(
    plan,
    Review.of(plan, plan.apprentices[0], folder, dates.parse(today) else panic("that's a date")),
  )
}

test "a sheet with every kind of finding" {
  long = "Zinken für die vier Schubkästen angerissen und gesägt"
  files: List<File> = [
    file_of(
      "e",
      45,
      "Mo | {long} | 6\nDi | Gefegt. | 1\n | Zinken lackiert | 7\nMi-Fr | Urlaub | ",
    ),
    file_of(
      "a",
      41,
      "Mo | {long} | 6\nDi | gefegt | 2\nMi | Lack | acht\nDo | | 8\nSa | Berufsschule | 6",
    ),
    file_of("b", 42, "Mo | Urlaub | 8"),
    file_of("b2", 42, "Mo | Urlaub | 7"),
    file_of("c", 44, "Mo-Fr | krank | 40"),
    file_of("c2", 44, "Mo-Fr | krank | 40"),
    file_of("early", 40, "Mo | montiert | 8"),
    file_of("late", 47, "Mo | montiert | 8"),
  ]

  expect sheet_of(
    Folder { files, unread: [Unread { name: "x", reason: "it's damaged" }] },
    "9.11.2026",
  ) == """
    Anna
    ====
    Training from 2026-10-05 to 2029-07-31. 3 weeks counted as of 2026-11-09.

    Hours
      Skill         Recorded  Planned  Still to teach
      Joints           12:00    10:00            done
      Surfaces          0:00    20:00           20:00
      Fitting           0:00     5:00            5:00
      School            6:00
      Leave            40:00
      Unclassified     18:00
      Total            76:00

    Skills not taught at all yet
      Surfaces
      Fitting

    Missing weeks
      2026-W43  from 2026-10-19

    Unexplained days
      Wed 2026-10-07  no hours
      Thu 2026-10-08  no activity
      Fri 2026-10-09  nothing recorded

    Nearly identical weeks
      2026-W45 shares 85% of its words with 2026-W41

    Copied entries
      "{long}" in 2026-W41, 2026-W45

    Unclassified: for you to decide
      7:00  2026-W45 Tue  Zinken lackiert [Joints or Surfaces]

    Unclassified: no phrase matches
      8:00  2026-W41 Thu             (no activity)
      3:00  2026-W41 Tue and 1 more  gefegt

    Activities without hours
      2026-W41 Wed  Lack

    Files not counted
      b      2026-W42 has files that differ, so keep only one
      b2     2026-W42 has files that differ, so keep only one
      c2     another file says the same for 2026-W44
      early  2026-W40 is outside the training so far
      late   2026-W47 is outside the training so far
      x      it's damaged

    Notes on the files
      a  the hours "acht" for "Lack" are unclear, and aren't counted

    """
}

test "the current week counts, but nothing is missing from it yet" {
  sheet = sheet_of(Folder { files: [file_of("a", 41, "Mo | Zinken | 8")] }, "7.10.2026")
  expect sheet.contains("1 week counted")
    and sheet.contains("Missing weeks: none\n\nUnexplained days: none\n")
}

test "a report can't send control characters to the terminal" {
  sheet =
    sheet_of(Folder { files: [file_of("a\x1b[2J", 41, "Mo | b\u{9b}2J | acht")] }, "7.10.2026")
  expect not sheet.contains("\x1b") and not sheet.contains("\u{9b}")
}

test "only a kept file's notes are shown, and the lines that don't apply come last" {
  files: List<File> = [
    file_of("Anna/alt", 41, "Mo-Fr | Zinken | 40\nSa | Lack | 18"),
    file_of("Anna/neu", 41, "Mo-Fr | Zinken | 40\nSa | Lack | 13"),
  ]
  review = review_with("keep Anna: neu\nkeep Anna: a\nkeep Anna: b", Folder { files })
  expect of(sample_plan(), review).cut_text("Files not counted\n").1 == """
      Anna/alt  you kept another file for 2026-W41

    Notes on the files
      Anna/neu  Sat adds up to 13:00, so check its hours

    Decisions not applied
      line 9   no such file can count
      line 10  no such file can count

    """
}

test "what's left to decide goes by week, and then by its first entry" {
  files: List<File> = [
    file_of("a", 42, "Mo | | 8\nDi-Mi | Zinken lackiert | 16\nirgendwann | – | 1"),
    file_of("b", 41, """
      Mo | Werkstatt gefegt | 1
      | Zinken lackiert | 6
      | werkstatt gefegt. | 0,5
      Di | Regal "Oslo": verleimt // Holz geholt | 8
      Mi | Zinken lackiert | 8
      Do | Holz geholt |
      Fr | gefegt | 0
      | montiert | 8
      """),
  ]
  decision = `decide Anna, 2026-W41 Wed, "Zinken lackiert": Joints 8:00`
  expect to_decide(review_with(decision, Folder { files })) == """
    decide Anna, 2026-W41 Mon, "Werkstatt gefegt": ? 1:30
    decide Anna, 2026-W41 Mon, "Zinken lackiert": ? 6:00
    decide Anna, 2026-W41 Tue, "Regal 'Oslo': verleimt; Holz geholt": ? 8:00
    decide Anna, 2026-W42 Mon, "": ? 8:00
    decide Anna, 2026-W42 Tue+Wed, "Zinken lackiert": ? 16:00
    decide Anna, 2026-W42, "–": ? 1:00

    """
}

// Returns what's printed for one entry, after checking that it applies when it's filled in.
fn asked_about(activity: Str) -> Text {
  var file = file_of("a", 41, "Mo | gefegt | 8")
  file.report.entries[0].activity = activity
  folder = Folder { files: [file] }
  line = to_decide(review_with("", folder))
  review = review_with(line.replace(": ? 8:00\n", ": Joints 8:00"), folder)
  expect review.refusals.is_empty() and review.tally.unclassified.is_empty()
  line
}

test "a line to decide has no control characters, and still applies" {
  (hidden, shown) = each(("\u{9b}", "\u{fffd}"), ("\u{202e}", "\u{fffd}"), ("\u{200e}", ""))
  expect asked_about("ge{hidden}fegt") == "decide Anna, 2026-W41 Mon, \"ge{shown}fegt\": ? 8:00\n"
}

test "a line to decide applies, whatever the activity" (activity: Text) {
  _ = asked_about(activity)
}
