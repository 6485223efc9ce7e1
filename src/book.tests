import ./readings { review_of }
import ./samples { file_of, with_place }

fn names(files: [File]) -> Text { files.map(file => file.name).join(" ") }

test "a report that was saved twice counts once" {
  book = Book.of([
    file_of("a", 41, "Mo | Zinken | 8"),
    file_of("b", 42, "Mo | Zinken | 8"),
    file_of("c", 41, "Montag | Zinken | 8:00"),
  ])
  expect names(book.counted) == "a b" and names(book.spares) == "c" and book.disputed.is_empty()
}

test "if a week's files differ, none counts, even if most agree" {
  other = each("Mo | Zinken | 7", "Di | Zinken | 8", "Mo | Lack | 8", "Mo | | ")
  book = Book.of([
    file_of("a", 41, "Mo | Zinken | 8"),
    file_of("b", 41, "Mo | Zinken | 8"),
    file_of("c", 41, other),
    file_of("d", 42, other),
  ])
  expect names(book.counted) == "d" and names(book.disputed) == "a b c"
}

test "files that differ in which rows are school are files that differ" {
  rest = "Di-Fr | Betrieb | Türmontage | 32"
  book = review_of([
    "{with_place}\nMontag | Berufsschule | Zinken geübt | 8\n{rest}",
    "{with_place}\nMontag | Betrieb | Zinken geübt | 8\n{rest}",
  ]).book
  expect book.counted.is_empty() and book.disputed.size == 2
}

test "files that only say the same in other ways count once" {
  (one, other) = each(
    ("Mo | Berufsschule | Zinken | 8", "Mo | Schule | Zinken | 8\n | | | "),
    ("Mo | Berufsschule | Zinken | 8", "Mo | Schule | | \n | | Zinken | 8"),
    ("Mo | Berufsschule | krank | 8", "Mo | | krank | 8"),
    ("Mo | Halle | Zinken | 8", "Mo | Betrieb | Zinken | 8"),
  )
  book = review_of(["{with_place}\n{one}", "{with_place}\n{other}"]).book
  expect book.counted.size == 1 and book.spares.size == 1
}
