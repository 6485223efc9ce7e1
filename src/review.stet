// All that the master is told about one apprentice.
import time { Date }
import ./book { Book, File }
import ./classify
import ./copies { CopiedEntry, Likeness }
import ./deciding
import ./decisions { Refusal }
import ./gaps
import ./keeping
import ./plan { Apprentice, Plan }
import ./tally { Booking, Tally }
import ./weeks { Week }

pub data Unread { name: Text, reason: Text }

// What's in an apprentice's folder.
pub data Folder { files: List<File> = [], unread: List<Unread> = [] }

pub data Review {
  apprentice: Apprentice,
  today: Date,
  book: Book,
  bookings: List<Booking>,
  tally: Tally,
  missing_weeks: List<Week>,
  unexplained_days: List<Date>,
  similar_weeks: List<Likeness>,
  copied_entries: List<CopiedEntry>,
  passed_over: List<File>,  // The master kept another file for their week.
  out_of_time: List<File>,
  unread: List<Unread>,
  refusals: List<Refusal>,
}

// A report for a week that hasn't begun, or that's outside the training, probably has a wrong date.
fn is_in_time(week: Week, apprentice: Apprentice, today: Date) -> Bool {
  claim result == has_begun(week, apprentice, today)

  week.dates().any(date => date <= today and apprentice.training.has(date))
}

spec fn has_begun(week: Week, apprentice: Apprentice, today: Date) -> Bool {
  any date: Date {
    week.has(date)
      and date <= today
      and apprentice.training.first <= date <= apprentice.training.last
  }
}

// Returns the files that are in time and those that aren't, each in the order of their weeks.
fn split_by_time(files: [File], apprentice: Apprentice, today: Date) -> (List<File>, List<File>) {
  claim result.0.size + result.1.size == files.size
  claim every file: File {
    result.0.has(file) == (files.has(file) and has_begun(file.report.week, apprentice, today))
  }

  claim every file: File {
    result.1.has(file) == (files.has(file) and not has_begun(file.report.week, apprentice, today))
  }

  var in_time = List<File>(), out_of_time = List<File>()
  for file in files.sorted_by(file => file.report.week.monday) {
    if is_in_time(file.report.week, apprentice, today) {
      in_time.push(file)
    } else {
      out_of_time.push(file)
    }
  }

  (in_time, out_of_time)
}

pub fn Review.of(plan: Plan, apprentice: Apprentice, folder: Folder, today: Date) -> Review {
  // Only the folder's own files count, and only if they're in time and undisputed.
  claim every file in result.book.counted {
    folder.files.has(file)
      and has_begun(file.report.week, apprentice, today)
      and book.all_agree_with(folder.files, file)
  }

  // Every such file counts, or its twin does. The master is shown each file that doesn't count.
  claim every file in folder.files {
    if not has_begun(file.report.week, apprentice, today) {
      result.out_of_time.has(file)
    } else if not book.all_agree_with(folder.files, file) {
      result.book.disputed.has(file)
    } else {
      (result.book.counted.has(file) or result.book.spares.has(file))
        and any twin in result.book.counted {
          twin.report.week == file.report.week and twin.report.entries == file.report.entries
        }
    }
  }

  claim result.book.counted.size
      + result.book.spares.size
      + result.book.disputed.size
      + result.out_of_time.size
    == folder.files.size
  claim result.unread == folder.unread

  // A week is missing if it has a day that's due, and the folder has no file for it.
  claim every week: Week {
    result.missing_weeks.has(week)
      == ((any date: Date {
        week.has(date) and gaps.is_due(date, apprentice.training, plan.closed, today)
      }) and every file in folder.files { file.report.week != week })
  }

  // A day is unexplained if it's due, and has an undisputed file in which no entry explains it.
  claim every date: Date {
    result.unexplained_days.has(date)
      == (gaps.is_due(date, apprentice.training, plan.closed, today) and any file in folder.files {
        file.report.week.has(date)
          and book.all_agree_with(folder.files, file)
          and every entry in file.report.entries {
            not gaps.explains(
              entry,
              classify.verdict(plan, entry.heading, entry.activity, entry.standing),
              date,
            )
          }
      })
  }

  // Each entry of a counted file is booked once, and its minutes go where its verdict says.
  claim result.bookings.map(booking => (booking.week, booking.entry))
    == tally.entries_in(result.book)
  claim every booking in result.bookings {
    booking.verdict == classify.verdict(
      plan, booking.entry.heading, booking.entry.activity, booking.entry.standing,
    )
  }

  claim result.tally.skills.size == plan.skills.size
  claim every skill, minutes in result.tally.skills {
    minutes == tally.time_for(result.bookings, :skill(skill))
  }

  claim result.tally.school == tally.time_for(result.bookings, :school)
  claim result.tally.leave == tally.time_for(result.bookings, :leave)
  claim result.tally.unclassified
    == result.bookings.filter(booking => booking.verdict is :unmatched | :undecided)

  // So the sheet's hours are those of the reports that count.
  claim result.tally.skills.sum()
      + result.tally.school
      + result.tally.leave
      + tally.time_of(result.tally.unclassified)
    == tally.time_in(result.book)

  (in_time, out_of_time) = split_by_time(folder.files, apprentice, today)
  (kept, refused_keeps) = keeping.choose(apprentice.keeps, folder, in_time)
  record_book = Book.of(in_time.filter(file => not keeping.has_rival(file, kept)))
  prove every file in in_time {
    book.all_agree_with(in_time, file) == book.all_agree_with(folder.files, file)
  }

  bookings = tally.bookings(plan, record_book)
  prove every file in in_time {
    if book.all_agree_with(in_time, file) {
      every entry in file.report.entries {
        any booking in bookings { booking.week == file.report.week and booking.entry == entry }
      }
    }
  }

  outcome = deciding.apply(apprentice.decisions, bookings)
  due = gaps.days_due(apprentice.training, plan.closed, today)
  prove every date in due { has_begun(Week.of(date), apprentice, today) }
  prove every date in due {
    gaps.is_handed_in(record_book, Week.of(date))
      == any file in folder.files { file.report.week.has(date) }
  }

  Review {
    apprentice,
    today,
    book: record_book,
    bookings,
    tally: Tally.of(outcome.rest, outcome.parts(), plan.skills.size),
    missing_weeks: gaps.missing_weeks(record_book, due),
    unexplained_days: gaps.unexplained_days(record_book, bookings, outcome.applied, due),
    similar_weeks: copies.similar_weeks(bookings),
    copied_entries: copies.copied_entries(bookings),
    passed_over: in_time.filter(file => keeping.has_rival(file, kept)),
    out_of_time,
    unread: folder.unread,
    refusals: (refused_keeps + outcome.refusals).sorted_by(refusal => refusal.line_number),
  }
}
