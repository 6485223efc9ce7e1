test "the usual ways to write seven and a half hours" {
  expect parse(
    each(
      "7,5",
      "7.5",
      "7,50",
      "7:30",
      "07:30 h",
      " 7,5 Std. ",
      "7½",
      "7 1/2 Stunden",
      "7h30",
      "7 Std. 30 Min.",
      "450 min",
      "7:00–14:30",
      "7.00 - 14.30 Uhr",
      "7 Uhr - 14:30 Uhr",
    )
  ) == 450
}

expect parse("8") == 480 and parse("0") == 0 and parse("¾") == 45 and parse("8-12 Uhr") == 240
expect parse("0,33") == 20  // It's rounded to the nearest minute.
expect parse("45", :minute) == 45 and parse("2 h", :minute) == 120

test "what's unclear is refused, and not guessed" {
  expect parse(
    each(
      "",
      "acht",
      "7.30",
      "7,45",
      "2-3",
      "-2",
      "2, 3",
      "2 3",
      "7:5",
      "7:60",
      "1:30 min",
      "8 Tage",
      "2 h 75",
      "2 h 3 h",
      "12:00-7:00",
      "7:00-25:00",
      "05.10.",
      "05.10.2026",
      "8?",
      "169",
      "1/0",
      "99999999999999999999",
    )
  ) is none
}

expect looks_like_time(each("7.30", "ca. 2-3 h", "acht", "Siebeneinhalb Std.", "½", "8?", "Std. 7"))
expect not looks_like_time(each("", "–", "Std.", "Holm", "Seite 2", "Achtung", "ein Regal"))

test "what's shown reads back the same" (minutes: Minutes) {
  expect parse(show(minutes)) == minutes
}

table Piece | text: Str {
  small     | "7"
  large     | "99999"
  zero      | "0"
  comma     | ","
  colon     | ":"
  dash      | "-"
  half      | "½"
  space     | " "
  hour      | "h"
  minute    | "min"
}

test "no cell makes it panic, and a stray word is never ignored" (pieces: List<Piece>) {
  cell = pieces.map(piece => piece.text).join("")
  expect parse(cell) is none or looks_like_time(cell)
  expect parse("{cell} etwa") is none
}
