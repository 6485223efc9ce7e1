import ./samples { blocks_of, sample_plan }

fn lines_in(sketch: Str) -> List<Text> {
  read(sample_plan(), blocks_of(sketch)).map(line => {
    mark = if line.kind is :unclear_row { "skipped " } else { "" }
    "{mark}{line.label};{line.activity.join("/")};{line.hours.map(amount => amount.text).join("/")}"
  })
}

test "a form's top and bottom aren't taken for entries" {
  expect lines_in("""
    Nr. | 12 | Woche vom | 5.10.2026

    Tag | Tätigkeit | Stunden
    Mo | Zinken // Lack | 3 // 5
    Di | Urlaub | –
    Bemerkungen >>

    9.10.2026 | Anna | Holm
    """)
    == [
      "Nr. 12 Woche vom 5.10.2026;;",
      "Mo;Zinken/Lack;3/5",
      "Di;Urlaub;",
      "Bemerkungen;;",
      "9.10.2026 Anna Holm;;",
    ]
}

test "a table goes on after a page break, with or without its headings" {
  page_break = each("", "Stunden | Tätigkeit | Tag")
  expect lines_in("Stunden | Tätigkeit | Tag\n3 | Zinken | Mo\n{page_break}\n5 | Lack | ")
    == ["Mo;Zinken;3", ";Lack;5"]
}

test "a day can be a title" {
  expect lines_in(
    each(
      "Montag\nTätigkeit | Stunden\nZinken | 8",
      "Montag >\nTätigkeit | Stunden\nZinken | 8",
      "Tätigkeit | Stunden\nMontag | \nZinken | 8",
      "Montag | Tätigkeit | Stunden\n | Zinken | 8",
    )
  ) == ["Montag;;", ";Zinken;8"]
}

expect lines_in("Jahr | 2\nMo | Zinken | 8") == ["Jahr 2;;", "Mo;Zinken;8"]
expect lines_in("Tag | Tätigkeit | Stunden >\nMo | Zinken | 7 | 15") == ["Mo;Zinken;7 | 15"]

test "numbers whose columns weren't found are marked" {
  expect lines_in("Mo | 1 | Zinken | 8") == ["skipped Mo 1 Zinken 8;;"]
  expect lines_in("Mo | Zinken | 8\n\nNachtrag | 2\nSumme | 10")
    == ["Mo;Zinken;8", "skipped Nachtrag 2;;", "Summe 10;;"]
}

test "hours above the first day aren't dropped" {
  expect lines_in("Mntag | Lack | 8\nDi | Zinken | 8") == ["skipped Mntag Lack 8;;", "Di;Zinken;8"]
  expect lines_in("Jahr | | 2\nMo | Zinken | 8") == ["skipped Jahr 2;;", "Mo;Zinken;8"]
  expect lines_in("Schule | Stunden\nMathe | 4\n\nMo | Zinken | 8")[1] == "skipped Mathe 4;;"
}

test "the days can run across a table" {
  expect lines_in(" | Mo | Di | Mi\nTätigkeit | a | b | c\nStunden | 8 | 7 | 6")
    == ["Mo;a;8", "Di;b;7", "Mi;c;6"]
}

test "if it has merged cells too, its hours are marked" {
  expect lines_in(" | Mo | Di | Mi\nTätigkeit | a > | c\nStunden | 8 | 7 | 6")
      .last()
      ?.starts_with("skipped")
    == true
}

test "days that run across can go on in a second table" {
  first = " | Mo | Di | Mi\nTätigkeit | a | b | c\nStunden | 8 | 7 | 6"
  expect lines_in("{first}\n\n | Do | Fr\nTätigkeit | d | e\nStunden | 5 | 4")[3..]
    == ["Do;d;5", "Fr;e;4"]
}

test "a table whose days run down isn't turned for the words in its first column" {
  expect lines_in("Tätigkeit | Tag | Stunden\nZinken | Mo | 8\nStunden | | 8")[0] == "Mo;Zinken;8"
}

test "a second table with its hours elsewhere isn't read by the first one's headings" {
  expect lines_in("Tag | Tätigkeit | Stunden\nMo | a | 8\n\nDi | 7 | b")[1] == "Di;b;7"
}
