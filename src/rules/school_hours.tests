// Of several columns of hours, the school's has hours of school.
import ../readings { findings, two_days }
import ../samples { with_school_hours }

test "of two columns of hours, the school's is school, and a row with both is unclear" {
  expect findings("""
    {with_school_hours}
    Mo | Zinken | 8 |
    Di | Zinken | - | 8
    Mi | Tür lackiert | 4 |
    | Lackarten | | 3
    Do | Urlaub | | 8
    Fr | Montage | 4 | 4
    """)
    == [
      "Verbindungen 8:00",
      "Oberflächen 4:00",
      "School 11:00",
      "Leave 8:00",
      "Fri 2026-10-09 no hours",
      "2026-W41 Fri Montage",
      `file the hours "4 | 4" for "Montage" are unclear, and aren't counted`,
    ]
}

test "two rows of headings can tell the school's hours from the workshop's" {
  (upper, lower) = each(
    ("Stunden >", "^Tag | ^Tätigkeit | Betrieb | Schule"),
    ("Stunden >", " | | Betrieb | Schule"),
    ("Dauer >", " | | Stunden Betrieb | Stunden Schule"),
    ("Betrieb | Berufsschule", "^Tag | ^Tätigkeit | Std. | Std."),
  )
  expect two_days("Mo | Zinken | 8 | \nDi | Lack | | 6", "Tag | Tätigkeit | {upper}\n{lower}")
    == ["Verbindungen 8:00", "School 6:00"]
}

test "hours aren't school for a phrase that's in all their headings" {
  expect two_days("Mo-Di | Zinken | 8", top: "Tag | Tätigkeit | Stunden (Betrieb/Schule)")
    == ["Verbindungen 8:00"]
}

test "a column of school's hours holds where its cells are merged, or its table is split" {
  below = each(" | Lack | ^4 | 3", "\n | Lack | | 3", " | Lack | | 3\n | Zinken | | ^3")
  expect two_days("Mo-Di | Zinken | 4 | \n{below}", with_school_hours)
    == ["Verbindungen 4:00", "School 3:00"]
  expect two_days("Mo-Di | Zinken | 8 >", with_school_hours)
    == ["Unclassified 8:00", "8:00 2026-W41 Mon+Tue Zinken [Verbindungen or school]"]
}
