test "a plan with every kind of line" {
  plan = parse("""
    # Tischlerei Holm
    apprentice Jörg Lang: 1.8.2026 to 2029-07-31
    closed: 24.12.2026 to 1.1.2027,
      26.3.2027

    skill Sägen, Hobeln, 120 h: säge,
      hobel, "axt"
    school: berufsschule
    leave: urlaub
    leave: krank
    """)
  [skill] = plan.skills else panic("there's one skill")
  expect skill.name == "Sägen, Hobeln" and skill.planned_hours == 120 and skill.phrases.size == 3
  expect plan.school.size == 1 and plan.leave.size == 2
  expect plan.apprentices.map(one => "{one.name} {one.training.first} {one.training.last}")
    == ["Jörg Lang 2026-08-01 2029-07-31"]
  expect plan.closed.map(one => "{one.first} {one.last}")
    == ["2026-12-24 2027-01-01", "2027-03-26 2027-03-26"]
}

expect parse("\u{feff}school: schule\r\n").school.size == 1

test "a mistake is reported with its line" {
  line = each(
    "urlaub",
    "holiday: urlaub",
    "  indented",
    "skill: säge",
    "skill Fräsen: fräs",
    "skill Fräsen, 7,5 h: fräs",
    "skill Fräsen, -7 h: fräs",
    "skill , 7 h: fräs",
    "leave: ?",
    "skill SÄGEN, 1 h: säge",
    "apprentice jo\u{308}rg: 1.8.2026 to 1.8.2027",
    "apprentice Ben: 1.8.2026",
    "apprentice Ben: 1.8.2026 to 1.8.2025",
    "closed: 30.2.2027",
  )
  expect parse(
    "skill Sägen, 1 h: säge\napprentice Jörg: 1.8.2026 to 1.8.2027\n{line}"
  ) fails Mistake { line_number: 3, .. }
}
