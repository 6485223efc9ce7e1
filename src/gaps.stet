// Finds the weeks that have no report, and the working days that a report doesn't explain.
import time { Date }
import ./book { Book }
import ./plan { Period }
import ./tally { Booking }
import ./weeks { Week, Weekday }
import ./words

// Returns the working days that should have been reported by `today`. A report is due once its week
// is over.
pub fn days_due(training: Period, closed: [Period], today: Date) -> List<Date> {
  // Nobody is asked about a weekend, a closed day, a day outside their training or the current
  // week.
  claim every date in result { is_due(date, training, closed, today) }
  claim every date: Date {
    if is_due(date, training, closed, today) { result.has(date) }
  }

  this_monday = today.monday()
  training.first.through(training.last).filter(date => {
    date < this_monday and date.weekday() <= 5 and not closed.any(period => period.has(date))
  })
}

spec fn is_due(date: Date, training: Period, closed: [Period], today: Date) -> Bool {
  training.first <= date <= training.last
    and date < today.monday()
    and date.weekday() is not 6 | 7
    and every period in closed { date < period.first or period.last < date }
}

// A week whose files are disputed was handed in, so it isn't missing.
pub fn missing_weeks(book: Book, due: [Date]) -> List<Week> {
  claim every date in due {
    result.has(Week.of(date)) == not is_handed_in(book, Week.of(date))
  }

  claim every week in result {
    any date in due { Week.of(date) == week }
  }

  var missing = List<Week>()
  for date in due {
    week = Week.of(date)
    if not book.counts(week) and not book.disputed.any(file => file.report.week == week) {
      missing.push_unique(week)
    }
  }

  missing
}

spec fn is_handed_in(book: Book, week: Week) -> Bool {
  (any file in book.counted { file.report.week == week })
    or (any file in book.disputed { file.report.week == week })
}

pub fn is_on(booking: Booking, date: Date) -> Bool {
  booking.week == Week.of(date) and booking.entry.days.has(Weekday.of(date))
}

// School and leave explain a day by themselves, but work needs both words and hours.
fn is_explanation(booking: Booking) -> Bool {
  booking.verdict is :school | :leave
    or booking.entry.time() > 0 and words.is_word(booking.entry.activity)
}

// The days of a week that's missing or disputed aren't listed one by one.
pub fn unexplained_days(book: Book, bookings: [Booking], due: [Date]) -> List<Date> {
  claim every date in result { due.has(date) }
  claim every date in due {
    result.has(date)
      == (book.counts(Week.of(date))
        and every booking in bookings { not (is_on(booking, date) and is_explanation(booking)) })
  }

  due.filter(date => {
    book.counts(Week.of(date))
      and not bookings.any(booking => is_on(booking, date) and is_explanation(booking))
  })
}
