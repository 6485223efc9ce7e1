test "the usual ways to write a date" {
  expect parse(
    each("5.10.2026", "05.10.26", "05. 10. 2026", "5. Oktober 2026", "5. Okt. 2026", "2026-10-05")
  ) == Date.of(2026, 10, 5)
}

expect parse(each("", "5.10.", "31.2.2026", "5.13.2026", "5.10.202", "5.10.2026 früh")) is none

fn named(text: Str) -> List<Text> {
  clues(text).map(clue => match clue {
    :week(week) => "{week}"
    :number(number) => "number {number}"
  })
}

test "the usual ways to name a week" {
  expect named(
    each(
      "Ausbildungswoche vom: 05.10.2026 bis: 09.10.2026",
      "5.–9.10.26",
      "05.10. 09.10.2026",
      "vom 5. bis zum 9. Oktober 2026",
      "04.10.2026 - 10.10.2026",
      "05.10.2026 - 12.10.2026",
      "Woche ab 5.10.2026",
      "KW41/2026",
      "41. KW 2026",
      "Kalenderwoche: 41 Jahr: 2026",
      "Kalenderwoche 05.10.2026 - 09.10.2026",
    )
  ) == ["2026-W41"]
}

expect named("Nr. 7. KW 41/2026") == ["2026-W41"]
expect named("28.12. bis 01.01.2027") == ["2026-W53"]
expect named("KW 41 Name Anna") == ["number 41"] and named("KW 53/2027") == ["number 53"]
expect named("KW 42/2026, 5.10. - 9.10.2026") == ["2026-W42", "2026-W41"]

test "other dates name no week" {
  expect named(
    each(
      "geboren am 05.10.2008",
      "Ausbildung vom 01.08.2026 bis 31.07.2029",
      "Ausbildungswoche 12",
      "Woche vom 05.10.2026 bis 16.10.2026",
      "Woche vom 09.10.2026 bis 05.10.2026",
    )
  ).is_empty()
}
