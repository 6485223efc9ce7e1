fn signs(text: Str) -> List<Sign> {
  lists = """
    skill Fitting, 5 h: unterrichtsraum
    school: berufsschule, unterricht, "schule", überbetriebliche ausbildung
    leave: urlaub, "krank", unterrichtsfrei
    """
  signs_in(plan.parse(lists) catch _ { panic("the plan is valid") }, text)
}

test "a mark has only the plan's phrases and a few small words" {
  expect signs(
    each(
      "Berufsschule (Blockunterricht)",
      "Themen des Berufsschulunterrichts",
      "in der SCHULE",
      "Thema: Überbetriebliche Ausbildung",
    )
  ) == [:school_mention, :school_mark]
  expect signs(each("Erholungsurlaub", "krank!")) == [:leave_mention, :leave_mark]
}

test "any other word makes it a mention" {
  expect signs(
    each(
      "Berufsschule: BBS Nord",
      "Ausgeführte Arbeiten, Unterricht usw.",
      "Schule 12",
      "Schule, Ausbildung",
      "Schule, Grundschule",
    )
  ) == [:school_mention]
  expect signs("ab 12 Uhr krank") == [:leave_mention]
  expect signs("Schule, krank") == [:school_mention, :leave_mention]
}

expect signs(each("", "Themen der", "Krankenhaus", "Ausbildung")).is_empty()

test "a longer phrase hides one inside it" {
  expect signs("Unterrichtsraum").is_empty()
  expect signs("unterrichtsfrei") == [:leave_mention, :leave_mark]
}
