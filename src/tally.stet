// Adds up a record book's minutes by where they belong.
import ./book { Book }
import ./classify { Verdict }
import ./decisions { Part, Target }
import ./plan { Plan }
import ./report { Entry }
import ./weeks { Week }

pub data Booking { week: Week, entry: Entry, verdict: Verdict }

// Gives each entry of each counted report its verdict.
pub fn bookings(plan: Plan, book: Book) -> List<Booking> {
  // No minute is lost or repeated.
  claim time_of(result) == time_in(book)
  claim every booking in result {
    booking.verdict == classify.verdict(
      plan, booking.entry.lead_in, booking.entry.activity, booking.entry.standing,
    )
  }

  claim every booking in result { is_in_plan(booking, plan.skills.size) }

  // They're the entries of the counted files, in order, each with its own file's week.
  claim result.map(booking => (booking.week, booking.entry)) == entries_in(book)
  claim every booking in result {
    any file in book.counted {
      file.report.week == booking.week and file.report.entries.has(booking.entry)
    }
  }

  claim every file in book.counted {
    every entry in file.report.entries {
      any booking in result { booking.week == file.report.week and booking.entry == entry }
    }
  }

  var all = List<Booking>()
  for file in book.counted {
    for entry in file.report.entries {
      verdict = classify.verdict(plan, entry.lead_in, entry.activity, entry.standing)
      all.push(Booking { week: file.report.week, entry, verdict })
    }
  }

  all
}

pub spec fn entries_in(book: Book) -> [(Week, Entry)] {
  book.counted.flat_map(file => file.report.entries.map(entry => (file.report.week, entry)))
}

spec fn is_in_plan(booking: Booking, skill_count: Int) -> Bool {
  if booking.verdict is :skill(skill) { skill < skill_count } else { true }
}

spec fn minutes_of(entry: Entry) -> Int {
  if entry.minutes is some(minutes) { minutes } else { 0 }
}

pub spec fn time_in(book: Book) -> Int {
  book.counted.sum(file => file.report.entries.sum(entry => minutes_of(entry)))
}

pub spec fn time_of(bookings: [Booking]) -> Int {
  bookings.sum(booking => minutes_of(booking.entry))
}

pub spec fn time_for(bookings: [Booking], verdict: Verdict) -> Int {
  bookings.sum(booking => if booking.verdict == verdict { minutes_of(booking.entry) } else { 0 })
}

pub spec fn decided_time(parts: [Part]) -> Int { parts.sum(part => part.minutes) }

pub spec fn decided_for(parts: [Part], target: Target) -> Int {
  parts.sum(part => if part.target == target { part.minutes } else { 0 })
}

// `skills` has the minutes of each skill in the plan.
pub data Tally {
  skills: List<Int>,
  school: Int = 0,
  leave: Int = 0,
  unclassified: List<Booking> = [],
}

// `parts` are those of the master's decisions, and stand in for the bookings that they cover.
pub fn Tally.of(bookings: [Booking], parts: [Part], skill_count: Size) -> Tally {
  proved require every booking in bookings { is_in_plan(booking, skill_count) }

  // Every minute goes to exactly one place.
  claim result.skills.sum() + result.school + result.leave + time_of(result.unclassified)
    == time_of(bookings) + decided_time(parts)

  // That's the place that its verdict or its part names.
  claim result.skills.size == skill_count
  claim every skill in 0..skill_count {
    result.skills[skill] == time_for(bookings, :skill(skill)) + decided_for(parts, :skill(skill))
  }

  claim result.school == time_for(bookings, :school) + decided_for(parts, :school)
  claim result.leave == time_for(bookings, :leave) + decided_for(parts, :leave)
  claim result.unclassified
    == bookings.filter(booking => booking.verdict is :unmatched | :undecided)

  var tally = Tally { skills: List.filled(skill_count, 0) }
  for at, booking in bookings {
    // The prover can find this by itself, but only by a long search.
    invariant tally.skills.sum() + tally.school + tally.leave + time_of(tally.unclassified)
      == time_of(bookings[..at])

    match booking.verdict {
      :skill(skill) => tally.skills[skill] += booking.entry.time()
      :school => tally.school += booking.entry.time()
      :leave => tally.leave += booking.entry.time()
      :unmatched | :undecided => tally.unclassified.push(booking)
    }
  }

  for at, part in parts {
    invariant every skill in 0..skill_count {
      tally.skills[skill]
        == time_for(bookings, :skill(skill)) + decided_for(parts[..at], :skill(skill))
    }

    match part.target {
      :skill(skill) => tally.skills[skill] += part.minutes
      :school => tally.school += part.minutes
      :leave => tally.leave += part.minutes
    }
  }

  tally
}

// Returns the minutes that the workshop still owes. Extra time in one skill doesn't make up for
// another.
pub fn still_to_teach(planned_hours: u32, recorded: Int) -> Int {
  require recorded >= 0
  claim result >= 0 and recorded + result == max(planned_hours * 60, recorded)

  max(Int(planned_hours) * 60 - recorded, 0)
}
