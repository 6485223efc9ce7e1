import ./samples { sample_plan }

fn days_of(text: Str) -> List<Weekday> {
  Label.parse(sample_plan(), text).days(Week.numbered(2026, 41) else panic("2026 has a week 41"))
}

test "the usual ways to name a day" {
  expect days_of(
    each("Dienstag", "DI.", "Di, 6.10.", "Di - 6.", "06.10.26", "Dienstag, den 6. Oktober")
  ) == [:tuesday]
}

test "several days" {
  expect days_of(each("Mo–Mi", "Mo. bis Mi.", "5.-7.10.2026", "Mo, Di, Mi"))
    == [:monday, :tuesday, :wednesday]
  expect days_of("Montag und Mittwoch") == [:monday, :wednesday]
}

expect not Label.parse(
  sample_plan(),
  each("", "Mitwoch", "Montage", "Fr. Holm", "So war es", "1.", "8"),
).has_day()

expect Label.parse(sample_plan(), "Mo (Berufsschule)")
  == Label { weekdays: [:monday], remark: "berufsschule" }

test "a label that contradicts itself or its week names no day" {
  expect days_of(each("Montag, 6.10.", "12.10.2026", "5.10.2025", "Fr-Mo")).is_empty()
}

expect is_total(
  each("Summe", "Wochenstunden:", "Stunden gesamt", "Tagessumme Montag", "Summe KW 41")
)

expect not is_total(each("", "Stunden", "Montag", "Werkstatt gesamt gefegt"))

expect not is_total(each("Zusammen gebaut", "Tageslicht", "Auftragssumme ermittelt"))

test "a short weekday is only one before a word if all that follows is a mark" {
  expect days_of(each("Fr Urlaub", "Fr. Berufsschule")) == [:friday]
  expect days_of(each("Fr. Holm", "Fr. Holm krank", "Fr Berufsschule Nord", "Fr. Krankel"))
    .is_empty()
}
