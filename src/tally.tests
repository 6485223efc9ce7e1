import ./samples { file_of, sample_plan }

test "each entry's time goes to one place, and only counted files have any" {
  book = Book.of([
    file_of(
      "a",
      41,
      "Mo | Zinken | 3\n | Lack | 5\nDi | Berufsschule: Zinken | 6\nMi | Urlaub | 7",
    ),
    file_of("b", 42, "Mo | Zapfen | 0,5\n | Zinken lackiert | 2\n | gefegt | 1\nDi | krank | "),
    file_of("c", 43, "Mo | montiert | 8"),
    file_of("d", 43, "Mo | montiert | 4"),
  ])
  tally = Tally.of(bookings(sample_plan(), book), [], sample_plan().skills.size)
  expect tally.skills == [210, 300, 0] and tally.school == 360 and tally.leave == 420
  expect tally.unclassified.map(booking => booking.entry.activity) == ["Zinken lackiert", "gefegt"]
}

expect still_to_teach(10, 210) == 390 and still_to_teach(10, 601) == 0
