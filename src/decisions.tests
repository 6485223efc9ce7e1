import ./plan { Mistake }

const shop = """
  apprentice Anna: 5.10.2026 to 31.7.2029
  apprentice Lang, Jörg: 5.10.2026 to 31.7.2029
  skill Furnieren, 120 h: furnier
  """

test "a file can be kept anywhere in the plan, and for one apprentice only" {
  found = plan.parse("keep lang, JÖRG: a: b.fodt\n{shop}\n  keep Anna: a: b.fodt")
  expect found.apprentices.map(apprentice => apprentice.keeps)
    == [[Keep { line_number: 5, path: "a: b.fodt" }], [Keep { line_number: 1, path: "a: b.fodt" }]]
  expect found.skills == plan.parse(shop).skills
}

test "a list only goes on below a decision if it ended in a comma" {
  expect plan.parse("{shop},\nkeep Anna: a\n  keep clean").skills[0].phrases.size == 2
  expect plan.parse("{shop}\nkeep Anna: a\n  neu.fodt") fails Mistake { line_number: 5, .. }
}

test "a mistake in keeping a file is reported with its line" {
  (line, message) = each(
    ("keep Anna", "expected a colon"),
    ("keep Anna: ", "expected a file, as in keep Anna: KW41.fodt"),
    ("keep Ben: b.fodt", "the plan has no apprentice named Ben"),
    ("keep anna: Fu\u{308}r.FODT", "line 1 already keeps that file"),
  )
  _ = plan.parse("keep Anna: für.fodt\n{line}\n{shop}") catch mistake {
    expect mistake == Mistake { line_number: 2, message }
    return
  }

  panic("that's a mistake")
}
