import ./samples { row_of, sample_plan }

expect not looks_like_headings(
  sample_plan(),
  row_of(
    each(
      "Datum | Unterschrift",
      " | Arbeiten am Dach | 2 h",
      "Montag | Arbeiten am Dach | Tag und Nacht",
    )
  ),
)
