// Which days a row is for.
import ../readings { entries_in, findings }
import ../samples { chamber_form, plain }

test "hours on an unclear day still count" {
  day = each("Mitwoch", "Mi 8.10.")
  expect entries_in("{day} | a | 8") == [" a 8:00", "it's unclear which day \"{day} a 8\" is for"]
}

expect entries_in("Mo-Mi | Urlaub | 25") == ["Mon+Tue+Wed Urlaub 25:00"]

expect entries_in(each("Mo (Urlaub) | | ", "Montag: Urlaub >>")) == ["Mon urlaub -"]

expect entries_in("Zinken | 20", "Tätigkeit | Stunden")
  == [" Zinken 20:00", `it's unclear which day "Zinken 20" is for`]

test "a day that's named again in another way is still one day" {
  expect entries_in("Montag | a | 3 | \n | b | 5 | \n5.10. | | | 8", chamber_form)
    == ["Mon a 3:00", "Mon b 5:00"]
  expect entries_in("Montag | | | 8\n5.10. | a | 3 | \n | b | 5 | ", chamber_form)
    == ["Mon a 3:00", "Mon b 5:00"]
  expect entries_in("Mo | c | 7\nDienstag | a | 3\n6.10. | b | 5\n | | 8")
    == ["Mon c 7:00", "Tue a 3:00", "Tue b 5:00"]
  expect entries_in("Montag | Zinken | \n5.10. | Lack | 8") == ["Mon Zinken; Lack 8:00"]
}

test "a signature's date or another remark doesn't go on with the day above" {
  expect entries_in("Fr | a | 8\n9.10.2026 | Anna | ") == ["Fri a 8:00", "Fri Anna -"]
  expect entries_in("Mo (Berufsschule) | a | \nMo (Betrieb) | b | 4") == ["Mon a -", "Mon b 4:00"]
}

test "a short weekday needs no comma before a mark" {
  expect findings("""
    {plain}
    Mo | Berufsschule |
    | Zinken | 4
    | Betrieb |
    | Tür lackiert | 4
    Di Berufsschule | Zinken | 8
    Mi // Urlaub | |
    Do | Montage | 8
    Fr | Montage | 8
    """)
    == ["Oberflächen 4:00", "Montage 16:00", "School 12:00"]
}

table ShortDays | text: Str {
  bare          | "Di"
  dotted        | "DI."
  range         | "Mo-Di"
  pair          | "Mo und Di"
  dated         | "6.10. Di"
}

table Mark | text: Str {
  school   | "Berufsschule"
  phrase   | "Unterricht in der Schule"
  leave    | "Erholungsurlaub"
  ill      | "// krank!"
}

// Each has "DAY" where a day is named.
table Form     | sketch: Str {
  headed       | "Tag | Tätigkeit | Stunden\nDAY | Zinken | 8\nFr | Lack | 6"
  unheaded     | "DAY | Zinken | 8\nFr | Lack | 6"
  split        | "Tag | Tätigkeit | Stunden\nFr | Lack | 6\n\nDAY | | "
  across       | " | DAY | Fr\nTätigkeit | Zinken | Lack\nStunden | 8 | 6"
  merged_row   | "Schule\nTätigkeit | Stunden\nDAY >\nZinken | 8\nFr >\nLack | 6"
  own_table    | "DAY | Tätigkeit | Stunden\n | Zinken | 8"
  paragraph    | "DAY\nTätigkeit | Stunden\nZinken | 8"
  shared_hours | "Tag | Tätigkeit | Stunden\nFr | Lack | 16\nDAY | Zinken | ^16"
}

test "a mark after a short weekday reads as if it had a comma, wherever days are named" {
  (named, mark, form) = (each(ShortDays.all).text, each(Mark.all).text, each(Form.all).sketch)
  found = findings(form.replace("DAY", "{named} {mark}"))
  expect found == findings(form.replace("DAY", "{named}, {mark}"))
}
