// All that the master is told about one apprentice.
import time { Date }
import ./book { Book, File }
import ./copies { CopiedEntry, Likeness }
import ./gaps
import ./plan { Apprentice, Plan }
import ./tally { Booking, Tally }
import ./weeks { Week }

pub data Unread { name: Text, reason: Text }

// What's in an apprentice's folder.
pub data Folder { files: List<File> = [], unread: List<Unread> = [] }

pub data Review {
  apprentice: Apprentice,
  today: Date,
  book: Book,
  bookings: List<Booking>,
  tally: Tally,
  missing_weeks: List<Week>,
  unexplained_days: List<Date>,
  similar_weeks: List<Likeness>,
  copied_entries: List<CopiedEntry>,
  out_of_time: List<File>,
  unread: List<Unread>,
}

// A report for a week that hasn't begun, or that's outside the training, probably has a wrong date.
fn is_in_time(week: Week, apprentice: Apprentice, today: Date) -> Bool {
  week.dates().any(date => date <= today and apprentice.training.has(date))
}

pub fn Review.of(plan: Plan, apprentice: Apprentice, folder: Folder, today: Date) -> Review {
  // The sheet's hours are those of the reports that count.
  claim result.tally.skills.sum()
      + result.tally.school
      + result.tally.leave
      + tally.time_of(result.tally.unclassified)
    == tally.time_in(result.book)

  files = folder.files.sorted_by(file => file.report.week.monday)
  book = Book.of(files.filter(file => is_in_time(file.report.week, apprentice, today)))
  bookings = tally.bookings(plan, book)
  due = gaps.days_due(apprentice.training, plan.closed, today)
  Review {
    apprentice,
    today,
    book,
    bookings,
    tally: Tally.of(bookings, plan.skills.size),
    missing_weeks: gaps.missing_weeks(book, due),
    unexplained_days: gaps.unexplained_days(book, bookings, due),
    similar_weeks: copies.similar_weeks(bookings),
    copied_entries: copies.copied_entries(bookings),
    out_of_time: files.filter(file => not is_in_time(file.report.week, apprentice, today)),
    unread: folder.unread,
  }
}
