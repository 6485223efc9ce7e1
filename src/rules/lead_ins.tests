// A line with no hours, such as "Berufsschule", says where the rest of its day was spent.
import ../drawn { Hours }
import ../readings { review_of, two_days }
import ../report
import ../samples { blocks_of, plain, sample_plan, with_place }

test "an entry keeps what stands above it" {
  rows = each(
    "Mo (Berufsschule) | Zinken | 4",
    "Mo | Berufsschule | \n | Mathe | 4\n | Zinken | 4",
    "Mo | Lack | 4\n\nThemen der Berufsschule | Stunden\nZinken | 4",
  )
  entries =
    report.of(sample_plan(), blocks_of("KW 41/2026\nTag | Tätigkeit | Stunden\n{rows}")).entries
  expect entries[entries.size - 1].lead_in.lower_ascii().contains("berufsschule")
}

test "a line \"Betrieb\" ends a line of school" {
  rows = "Mo-Di | Berufsschule | \n | Zinken | 4\n | Betrieb | \n | Tür lackiert | 4"
  expect two_days(rows, top: plain) == ["Oberflächen 4:00", "School 4:00"]
}

type DayLine = school | workshop | leave | topic | work(Hours)

// What else may make a whole day school.
type Cause = nothing | label | side_cell | title

test "the workshop gets just its own hours, however lines without hours divide a day" (
  day: List<DayLine>,
  cause: Cause,
) {
  title = if cause is :title { "Berufsschule" } else { "" }
  label = if cause is :label { "Mo (Berufsschule)" } else { "Mo" }
  side = if cause is :side_cell { "Berufsschule" } else { "" }

  // With two numbers, the day never gives its hours just once.
  var rows = "{title}\n{with_place}\n{label} | {side} | Zinken | 0\n | | Zinken | 0\n"
  var is_at_school = false, is_after_leave = false, listed = 0, taught = 0, school = 0
  for line in day {
    match line {
      :school => {
        rows.add(" | | Berufsschule | \n")
        is_at_school = true
      }
      :workshop => {
        rows.add(" | | Betrieb | \n")
        if not is_at_school { listed += 1 }
        is_at_school = false
      }
      :leave => {
        rows.add(" | | Urlaub | \n")
        is_after_leave = true
      }
      :topic => rows.add(" | | Betrieb besichtigt | \n")
      :work(hours) => {
        rows.add(" | | Zinken | {hours}\n")
        if is_at_school or cause is not :nothing {
          school += hours * 60
        } else if not is_after_leave {
          taught += hours * 60
        }
      }
    }
  }

  review = review_of([rows])
  expect review.tally.skills == [taught, 0, 0]
  expect review.bookings.count(booking => booking.entry.activity == "Betrieb") == listed

  // Lines of both school and leave are for the master.
  if not is_after_leave { expect review.tally.school == school }
}

test "\"Betrieb\" ends nothing if it has hours, or if the day gives its hours once" {
  rest = each(
    " | Zinken | 4\n | Betrieb | 1\n | Lack | 3",
    " | Zinken | \n | Betrieb | \n | Lack | 8",
    " | Zinken | \n | Betrieb | \n | Lack | 8\n | | 8",
  )
  expect two_days("Mo-Di | Berufsschule | \n{rest}", top: plain) == ["School 8:00"]
}

test "\"Betrieb\" ends any line that's school by itself, and no other mention of school" {
  rest = " | Zinken | 4\n | Betrieb: | \n | Lack | 3"
  expect two_days("Mo-Di | Berufsschule: BBS Nord | \n{rest}", top: plain)
    == ["Oberflächen 3:00", "School 4:00"]
  expect two_days("Mo-Di | Montage in der Schule | \n{rest}", top: plain)[0] == "Unclassified 7:00"
}
