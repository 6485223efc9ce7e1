import ./review { Review, Unread }
import ./samples { file_of, review_with }

fn names(files: [File]) -> Text { files.map(file => path_of(file.name) + "").join(" ") }

fn reasons(review: Review) -> List<Text> { review.refusals.map(one => "{one.reason}") }

fn folder() -> Folder {
  Folder {
    files: [
      file_of("Anna/alt", 41, "Mo | Zinken | 18"),
      file_of("Anna/neu/für 41", 41, "Mo | Zinken | 8"),
      file_of("Anna/Kopie", 41, "Mo | Zinken | 8"),
      file_of("Anna/42", 42, "Mo | Lack | 8"),
      file_of("Anna/früh", 40, "Mo | Lack | 8"),
      file_of("Anna/spät", 50, "Mo | Lack | 8"),
    ],
    unread: [Unread { name: "Anna/kaputt", reason: "it's damaged" }],
  }
}

test "a kept file counts for its week, and even its twin is superseded" {
  review = review_with("keep {each("Anna: neu/für 41", "ANNA :NEU/Fu\u{308}r 41 ")}", folder())
  expect names(review.book.counted) == "neu/für 41 42" and review.tally.skills == [480, 480, 0]
  expect names(review.superseded) == "alt Kopie" and review.refusals.is_empty()
  expect review.book.spares.is_empty() and review.book.disputed.is_empty()
}

test "a week's only file can be kept" {
  review = review_with("keep Anna: 42", folder())
  expect review.book == review_with("", folder()).book and review.refusals.is_empty()
}

test "a file that can't count isn't kept, and is no rival" {
  path = each("fehlt", "für 41", "Anna/alt", "neu", "kaputt", "früh", "spät")
  review = review_with("keep Anna: {path}\nkeep Anna: alt", folder())
  expect reasons(review) == ["no such file can count"] and names(review.book.counted) == "alt 42"
}

test "if several files of one week are kept, it's read as if none were" {
  review = review_with("keep Anna: Kopie\nkeep Anna: {each("alt", "neu/für 41")}", folder())
  expect reasons(review) == List.filled(2, "another file is kept for its week" + "")
  expect review.book == review_with("", folder()).book and review.superseded.is_empty()
}

test "of files that differ only in case, just the exact spelling keeps one" {
  twins = Folder {
    files: [file_of("Anna/neu", 41, "Mo | a | 8"), file_of("Anna/Neu", 41, "Mo | b | 8")],
    unread: [Unread { name: "Anna/NEU", reason: "it's damaged" }],
  }

  (path, counted) = each(("neu", "neu"), ("Neu", "Neu"), ("NEU", ""), ("nEu", ""))
  review = review_with("keep Anna: {path}", twins)
  expect names(review.book.counted) == counted
  expect review.refusals.is_empty() == not counted.is_empty()
}
