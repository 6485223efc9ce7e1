// Finds the weeks that have no report, and the working days that a report doesn't explain.
import time { Date }
import unicode
import ./book { Book }
import ./classify { Verdict }
import ./decisions { Decision }
import ./plan { Period }
import ./report { Entry }
import ./tally { Booking }
import ./weeks { Week, Weekday }
import ./words

// Returns the working days that should have been reported by `today`. A report is due once its week
// is over.
pub fn days_due(training: Period, closed: [Period], today: Date) -> List<Date> {
  // Nobody is asked about a weekend, a closed day, a day outside their training or the current
  // week.
  claim every date in result { is_due(date, training, closed, today) }
  claim every date: Date {
    if is_due(date, training, closed, today) { result.has(date) }
  }

  this_monday = today.monday()
  training.first.through(training.last).filter(date => {
    date < this_monday and date.weekday() <= 5 and not closed.any(period => period.has(date))
  })
}

pub spec fn is_due(date: Date, training: Period, closed: [Period], today: Date) -> Bool {
  training.first <= date <= training.last
    and date < today.monday()
    and date.weekday() is not 6 | 7
    and every period in closed { date < period.first or period.last < date }
}

// A week whose files are disputed was handed in, so it isn't missing.
pub fn missing_weeks(book: Book, due: [Date]) -> List<Week> {
  claim every date in due {
    result.has(Week.of(date)) == not is_handed_in(book, Week.of(date))
  }

  claim every week in result {
    any date in due { Week.of(date) == week }
  }

  var missing = List<Week>()
  for date in due {
    week = Week.of(date)
    if not book.counts(week) and not book.disputed.any(file => file.report.week == week) {
      missing.push_unique(week)
    }
  }

  missing
}

pub spec fn is_handed_in(book: Book, week: Week) -> Bool {
  (any file in book.counted { file.report.week == week })
    or (any file in book.disputed { file.report.week == week })
}

pub fn is_on(booking: Booking, date: Date) -> Bool {
  booking.week == Week.of(date) and booking.entry.days.has(Weekday.of(date))
}

// School and leave explain a day by themselves, but work needs both words and hours.
fn is_explanation(booking: Booking) -> Bool {
  booking.verdict is :school | :leave
    or booking.entry.time() > 0 and words.is_word(booking.entry.activity)
}

// An entry explains the weekdays that it names, if it's school, leave, or work that has both
// letters and time.
pub spec fn explains(entry: Entry, verdict: Verdict, date: Date) -> Bool {
  (any day in entry.days { Int(day) + 1 == time.weekday_of(date) }) and match verdict {
    :school | :leave => true
    :skill(_) | :unmatched | :undecided => entry.minutes is some(minutes)
      and minutes >= 1
      and any char in entry.activity.chars { unicode.is_letter(char) and not char.is_digit() }
  }
}

pub spec fn is_for(decision: Decision, date: Date) -> Bool {
  decision.subject.week.has(date)
    and any day in decision.subject.days { Int(day) + 1 == time.weekday_of(date) }
}

fn is_decided(date: Date, applied: [Decision]) -> Bool {
  claim result == any decision in applied { is_for(decision, date) }

  (week, day) = (Week.of(date), Weekday.of(date))
  applied.any(decision => decision.subject.week == week and decision.subject.days.has(day))
}

// The days of a week that's missing or disputed aren't listed one by one.
pub fn unexplained_days(
  book: Book,
  bookings: [Booking],
  applied: [Decision],
  due: [Date],
) -> List<Date> {
  claim every date in result { due.has(date) }
  claim every date in due {
    result.has(date)
      == ((any file in book.counted { file.report.week.has(date) })
        and every booking in bookings {
          not (booking.week.has(date) and explains(booking.entry, booking.verdict, date))
        }
        and every decision in applied { not is_for(decision, date) })
  }

  due.filter(date => {
    book.counts(Week.of(date))
      and not bookings.any(booking => is_on(booking, date) and is_explanation(booking))
      and not is_decided(date, applied)
  })
}
