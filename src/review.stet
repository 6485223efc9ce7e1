// All that the master is told about one apprentice.
import time { Date }
import ./book { Book, File }
import ./classify
import ./copies { CopiedEntry, Likeness }
import ./deciding
import ./decisions { Decision, Refusal }
import ./gaps
import ./keeping
import ./plan { Apprentice, Plan }
import ./tally { Booking, Tally }
import ./weeks { Week }

pub data Unread { name: Text, reason: Text }

// What's in an apprentice's folder.
pub data Folder { files: List<File> = [], unread: List<Unread> = [] }

pub data Review {
  apprentice: Apprentice,
  today: Date,
  book: Book,
  bookings: List<Booking>,
  tally: Tally,
  missing_weeks: List<Week>,
  unexplained_days: List<Date>,
  similar_weeks: List<Likeness>,
  copied_entries: List<CopiedEntry>,
  superseded: List<File>,  // The master kept another file for their week.
  out_of_time: List<File>,
  unread: List<Unread>,
  refusals: List<Refusal>,
}

// A report for a week that hasn't begun, or that's outside the training, probably has a wrong date.
fn is_in_time(week: Week, apprentice: Apprentice, today: Date) -> Bool {
  claim result == has_begun(week, apprentice, today)

  week.dates().any(date => date <= today and apprentice.training.has(date))
}

spec fn has_begun(week: Week, apprentice: Apprentice, today: Date) -> Bool {
  any date: Date {
    week.has(date)
      and date <= today
      and apprentice.training.first <= date <= apprentice.training.last
  }
}

// Returns the files that are in time and those that aren't, each in the order of their weeks.
fn split_by_time(files: [File], apprentice: Apprentice, today: Date) -> (List<File>, List<File>) {
  claim result.0.size + result.1.size == files.size
  claim every file: File {
    result.0.has(file) == (files.has(file) and has_begun(file.report.week, apprentice, today))
  }

  claim every file: File {
    result.1.has(file) == (files.has(file) and not has_begun(file.report.week, apprentice, today))
  }

  var in_time = List<File>(), out_of_time = List<File>()
  for file in files.sorted_by(file => file.report.week.monday) {
    if is_in_time(file.report.week, apprentice, today) {
      in_time.push(file)
    } else {
      out_of_time.push(file)
    }
  }

  (in_time, out_of_time)
}

fn in_plan_order(a: [Refusal], b: [Refusal]) -> List<Refusal> {
  claim result.size == a.size + b.size
  claim every refusal in a { result.has(refusal) }
  claim every refusal in b { result.has(refusal) }

  (a + b).sorted_by(refusal => refusal.line_number)
}

pub fn Review.of(plan: Plan, apprentice: Apprentice, folder: Folder, today: Date) -> Review {
  // Only the folder's own files count, and only if they're in time and undisputed.
  claim every file in result.book.counted {
    folder.files.has(file)
      and has_begun(file.report.week, apprentice, today)
      and keeping.is_undisputed(file, apprentice.keeps, folder)
  }

  // Every such file counts, or its twin does. The master is shown each file that doesn't count.
  claim every file in folder.files {
    if not has_begun(file.report.week, apprentice, today) {
      result.out_of_time.has(file)
    } else if keeping.is_kept(file, apprentice.keeps, folder) {
      result.book.counted.has(file)
    } else if keeping.is_superseded(file, apprentice.keeps, folder) {
      result.superseded.has(file)
    } else if not book.all_agree_with(folder.files, file) {
      result.book.disputed.has(file)
    } else {
      (result.book.counted.has(file) or result.book.spares.has(file))
        and any twin in result.book.counted {
          twin.report.week == file.report.week and twin.report.entries == file.report.entries
        }
    }
  }

  claim result.book.counted.size
      + result.book.spares.size
      + result.book.disputed.size
      + result.superseded.size
      + result.out_of_time.size
    == folder.files.size
  claim result.unread == folder.unread

  // A week is missing if it has a day that's due, and the folder has no file for it.
  claim every week: Week {
    result.missing_weeks.has(week)
      == ((any date: Date {
        week.has(date) and gaps.is_due(date, apprentice.training, plan.closed, today)
      }) and every file in folder.files { file.report.week != week })
  }

  // A day is unexplained if it's due, and has an undisputed file in which no entry explains it
  // or is decided.
  claim every date: Date {
    result.unexplained_days.has(date)
      == (gaps.is_due(date, apprentice.training, plan.closed, today)
        and any file in folder.files {
          file.report.week.has(date)
            and keeping.is_undisputed(file, apprentice.keeps, folder)
            and every entry in file.report.entries {
              not gaps.explains(
                entry,
                classify.verdict(plan, entry.lead_in, entry.activity, entry.standing),
                date,
              )
            }
        }
        and every decision in apprentice.decisions.all {
          not (deciding.applies(decision, result.bookings) and gaps.is_for(decision, date))
        })
  }

  // Each entry of a counted file is booked once.
  claim result.bookings.map(booking => (booking.week, booking.entry))
    == tally.entries_in(result.book)
  claim every booking in result.bookings {
    booking.verdict == classify.verdict(
      plan, booking.entry.lead_in, booking.entry.activity, booking.entry.standing,
    )
  }

  // Its minutes go where its verdict says, unless a decision that applies has them in its parts.
  spec applied = deciding.applied_among(apprentice.decisions, result.bookings)
  spec rest = deciding.left_by(applied, result.bookings)
  spec parts = deciding.parts_of(applied)
  claim result.tally.skills.size == plan.skills.size
  claim every skill, minutes in result.tally.skills {
    minutes == tally.time_for(rest, :skill(skill)) + tally.decided_for(parts, :skill(skill))
  }

  claim result.tally.unclassified
    == rest.filter(booking => booking.verdict is :unmatched | :undecided)

  // No decision takes any time from school or leave.
  claim result.tally.school
    == tally.time_for(result.bookings, :school) + tally.decided_for(parts, :school)
  claim result.tally.leave
    == tally.time_for(result.bookings, :leave) + tally.decided_for(parts, :leave)

  // Each of the master's lines is either applied or shown, with a reason that's true.
  claim every decision in apprentice.decisions.all {
    applied.has(decision) or deciding.is_shown(decision, result.refusals, result.bookings)
  }

  claim every keep in apprentice.keeps {
    line_number = keep.line_number
    if keeping.file_for(keep, folder) is some(file)
        and has_begun(file.report.week, apprentice, today) {
      if keeping.is_kept(file, apprentice.keeps, folder) {
        result.book.counted.has(file)
      } else {
        result.refusals.has(Refusal { line_number, reason: :other_file })
      }
    } else {
      result.refusals.has(Refusal { line_number, reason: :no_file })
    }
  }

  // So the sheet's hours are those of the reports that count.
  claim result.tally.skills.sum()
      + result.tally.school
      + result.tally.leave
      + tally.time_of(result.tally.unclassified)
    == tally.time_in(result.book)

  (in_time, out_of_time) = split_by_time(folder.files, apprentice, today)
  prove every file in folder.files {
    in_time.has(file) == has_begun(file.report.week, apprentice, today)
  }

  choice = keeping.apply(apprentice.keeps, folder, in_time)
  record_book = choice.book
  bookings = tally.bookings(plan, record_book)
  prove every file in in_time {
    if keeping.is_undisputed(file, apprentice.keeps, folder) {
      every entry in file.report.entries {
        any booking in bookings { booking.week == file.report.week and booking.entry == entry }
      }
    }
  }

  outcome = deciding.apply(apprentice.decisions, bookings)
  prove every decision: Decision {
    outcome.applied.has(decision)
      == (apprentice.decisions.all.has(decision) and deciding.applies(decision, bookings))
  }

  refusals = in_plan_order(choice.refusals, outcome.refusals)
  due = gaps.days_due(apprentice.training, plan.closed, today)
  prove every date in due { has_begun(Week.of(date), apprentice, today) }
  prove every date in due {
    gaps.is_handed_in(record_book, Week.of(date))
      == any file in folder.files { file.report.week.has(date) }
  }

  Review {
    apprentice,
    today,
    book: record_book,
    bookings,
    tally: Tally.of(outcome.rest, outcome.parts(), plan.skills.size),
    missing_weeks: gaps.missing_weeks(record_book, due),
    unexplained_days: gaps.unexplained_days(record_book, bookings, outcome.applied, due),
    similar_weeks: copies.similar_weeks(bookings),
    copied_entries: copies.copied_entries(bookings),
    superseded: choice.superseded,
    out_of_time,
    unread: folder.unread,
    refusals,
  }
}
