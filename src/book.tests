import ./samples { file_of }

fn names(files: [File]) -> Text { files.map(file => file.name).join(" ") }

test "a report that was saved twice counts once" {
  book = Book.of([
    file_of("a", 41, "Mo | Zinken | 8"),
    file_of("b", 42, "Mo | Zinken | 8"),
    file_of("c", 41, "Montag | Zinken | 8:00"),
  ])
  expect names(book.counted) == "a b" and names(book.spares) == "c" and book.disputed.is_empty()
}

test "if a week's files differ, none counts, even if most agree" {
  other = each("Mo | Zinken | 7", "Di | Zinken | 8", "Mo | Lack | 8", "Mo | | ")
  book = Book.of([
    file_of("a", 41, "Mo | Zinken | 8"),
    file_of("b", 41, "Mo | Zinken | 8"),
    file_of("c", 41, other),
    file_of("d", 42, other),
  ])
  expect names(book.counted) == "d" and names(book.disputed) == "a b c"
}
