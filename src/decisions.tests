import ./plan { Mistake }

const shop = """
  apprentice Anna: 5.10.2026 to 31.7.2029
  apprentice Lang, Jörg: 5.10.2026 to 31.7.2029
  skill Furnieren, 120 h: furnier
  """

fn mistake_in(text: Str) -> Mistake? {
  _ = plan.parse(text) catch mistake { return mistake }
  none
}

test "a file can be kept anywhere in the plan, and for one apprentice only" {
  found = plan.parse("keep lang, JÖRG: a: b.fodt\n{shop}\n  keep Anna: a: b.fodt")
  expect found.apprentices.map(apprentice => apprentice.keeps)
    == [[Keep { line_number: 5, path: "a: b.fodt" }], [Keep { line_number: 1, path: "a: b.fodt" }]]
  expect found.skills == plan.parse(shop).skills
}

test "a list only goes on below a decision if it ended in a comma" {
  expect plan.parse("{shop},\nkeep Anna: a\n  keep clean").skills[0].phrases.size == 2
  expect plan.parse("{shop}\nkeep Anna: a\n  neu.fodt") fails Mistake { line_number: 5, .. }
}

test "a mistake in keeping a file is reported with its line" {
  (line, message) = each(
    ("keep Anna", "expected a colon"),
    ("keep Anna: ", "expected a file, as in keep Anna: KW41.fodt"),
    ("keep Ben: b.fodt", "the plan has no apprentice named Ben"),
    ("keep anna: Fu\u{308}r.FODT", "line 1 already keeps that file"),
  )
  expect mistake_in("keep Anna: für.fodt\n{line}\n{shop}") == Mistake { line_number: 2, message }
}

// Returns each decision's apprentice, week, days, words and parts.
fn decided(lines: Str) -> List<Text> {
  plan.parse("{lines}\n{shop}").apprentices.flat_map(apprentice => {
    apprentice.decisions.all.map(decision => {
      Subject { week, days, words } = decision.subject
      parts = decision.parts.map(part => "{part.target} {part.minutes}").join("|")
      "{apprentice.name}|{week}|{weeks.show_days(days)}|{words}|{parts}"
    })
  })
}

test "a decision names an apprentice, a week, days, words and parts" {
  expect decided("""
    decide anna, 2026-W41 Thu, "TÜR, furniert!": furnieren 5:00 + school 0:01+Leave 200:59
    decide Anna , 2026-W53 Mon+Tue ,"" : Furnieren  8:00
      decide Lang, Jörg, 2027-W01, "Tür furniert": Furnieren 08:00
    """)
    == [
      "Anna|2026-W41|Thu|tuer furniert|skill(0) 300|school 1|leave 12059",
      "Anna|2026-W53|Mon+Tue||skill(0) 480",
      "Lang, Jörg|2027-W01||tuer furniert|skill(0) 480",
    ]
}

test "names and activities may have the line's own punctuation" {
  name = each(`Ben, der Zweite, "Benni"`, "Ben O-Wood", "decide")
  skill = each("Schlitz + Zapfen", "Sägen, Hobeln", `Zoll 1"`, "Lernfeld 3", "School")
  activity = each(`Regal "Oslo": 2 + 3`, `Regal, "Oslo", 2:3"`, `#Regal Oslo": 2:3 + `)
  expect decided("""
    apprentice {name}: 5.10.2026 to 31.7.2029
    skill {skill}, 1 h: zapfen
    decide {name}, 2026-W41, "{activity}": {skill} 1:00 + school 2:00 + {skill} 3:00
    """)
    == ["{name}|2026-W41||regal oslo 2 3|skill(0) 60|school 120|skill(0) 180"]
}

test "a mistake in a decision is reported with its line" {
  (line, message) = each(
    (`Anna, 2026-W41 Mon, Tür: school 8:00`, "expected a line"),
    (`Anna, 2026-W41 Mon, ": school 8:00`, "expected a line"),
    (`Anna, 2026-W41 Mon, "Tür" school 8:00`, "expected a line"),
    (`Anna, KW 41, "Tür": school 8:00`, "expected a line"),
    (`2026-W41, "Tür": school 8:00`, "expected a line"),
    (`Ben, 2026-W41, "Tür": school 8:00`, "the plan has no apprentice named Ben"),
    (`Anna, 2026-W41, "Tür": Lack 8:00`, "the plan has no skill named Lack"),
    (`Anna, 2026-W41, "Tür": ? 8:00`, "the plan has no skill named ?"),
    (`Anna, 2026-W41, "Tür": school 8:00 + leave 0:00`, "a part needs more"),
    (`ANNA, 2026-W41 Mon, "tuer.": leave 1:00`, "line 1 already decides those entries"),
  )
  first = `decide Anna, 2026-W41 Mon, "Tür": school 8:00`
  mistake = mistake_in("{first}\ndecide {line}\n{shop}") else panic("that's a mistake")
  expect mistake.line_number == 2 and mistake.message.starts_with(message)
}

fn message_for(when: Str, parts: Str) -> Text {
  mistake_in("decide Anna, {when}, \"Tür\": {parts}\n{shop}")?.message else ""
}

test "a week has to exist, and be written with its days as the sheet prints them" {
  week = each("2027-W53", "2026-W00", "2026-W5", "99999999999999-W01", "2026-W41Mon")
  expect message_for(week, "school 8:00") == "there's no week {week}"
  days = each("Mo", "Mon+", "Mon+Mon", "Tue+Mon", "Mon-Tue")
  expect message_for("2026-W41 {days}", "school 8:00").starts_with("expected days")
}

test "each part needs a name, and hours as H:MM" {
  parts = each(
    "",
    "school",
    "8:00",
    "school 8",
    "school 7,5",
    "school 8:0",
    "school 7:60",
    "school -1:00",
    "school 8:00 h",
    "school 8:00 +",
    "school 5:00 leave 3:00",
    "school 99999999999999999999:00",
  )
  expect message_for("2026-W41", parts).starts_with("expected parts")
}

test "no text after \"decide\" or \"keep\" is ignored" (pieces: List<Piece>, is_keep: Bool) {
  line = "{if is_keep { "keep" } else { "decide" }} {pieces.map(piece => piece.text).join("")}"
  found = plan.parse("{shop}\n{line}") catch mistake {
    expect mistake.line_number == 4
    return
  }

  expect found.apprentices.sum(one => one.keeps.size + one.decisions.all.size) == 1
}

table Piece | text: Str {
  name      | "Anna"
  start     | `Anna, 2026-W41, "`
  end       | `": school 8:00`
  comma     | ","
  colon     | ":"
  quote     | "\""
  plus      | "+"
  space     | " "
  letter    | "ü"
}
