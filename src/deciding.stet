// Applies the master's decisions to the entries that count.
import ./decisions { Decision, Decisions, Part, Reason, Refusal, Subject }
import ./tally { Booking }

spec fn is_named(booking: Booking, subject: Subject) -> Bool {
  booking.entry.minutes is some(minutes)
    and minutes >= 1
    and subject.week == booking.week
    and subject.days == booking.entry.days
    and subject.words == decisions.words_of(booking.entry.activity)
}

pub spec fn is_covered(booking: Booking, subject: Subject) -> Bool {
  is_named(booking, subject) and booking.verdict is :skill(_) | :unmatched | :undecided
}

pub spec fn time_under(subject: Subject, bookings: [Booking]) -> Int {
  bookings.sum(booking => if is_covered(booking, subject) {
    booking.entry.minutes else 0
  } else {
    0
  })
}

pub spec fn applies(decision: Decision, bookings: [Booking]) -> Bool {
  0 < time_under(decision.subject, bookings) == tally.decided_time(decision.parts)
}

spec fn is_true_of(reason: Reason, decision: Decision, bookings: [Booking]) -> Bool {
  match reason {
    :no_entry => every booking in bookings { not is_named(booking, decision.subject) }
    :school_or_leave => (any booking in bookings { is_named(booking, decision.subject) })
      and every booking in bookings { not is_covered(booking, decision.subject) }
    :other_time(minutes) => 0 < minutes == time_under(decision.subject, bookings)
    :no_file | :other_file => false
  }
}

pub spec fn is_shown(decision: Decision, refusals: [Refusal], bookings: [Booking]) -> Bool {
  any refusal in refusals {
    refusal.line_number == decision.line_number and is_true_of(refusal.reason, decision, bookings)
  }
}

spec fn is_decided(booking: Booking, applied: [Decision]) -> Bool {
  any decision in applied { is_covered(booking, decision.subject) }
}

pub spec fn applied_among(written: Decisions, bookings: [Booking]) -> [Decision] {
  written.all.filter(decision => applies(decision, bookings))
}

pub spec fn left_by(applied: [Decision], bookings: [Booking]) -> [Booking] {
  bookings.filter(booking => not is_decided(booking, applied))
}

pub spec fn parts_of(applied: [Decision]) -> [Part] { applied.flat_map(decision => decision.parts) }

fn names(subject: Subject, booking: Booking) -> Bool {
  claim result == is_named(booking, subject)

  booking.week == subject.week
    and booking.entry.days == subject.days
    and booking.entry.time() > 0
    and decisions.words_of(booking.entry.activity) == subject.words
}

fn covers(subject: Subject, booking: Booking) -> Bool {
  claim result == is_covered(booking, subject)

  names(subject, booking) and booking.verdict is not :school | :leave
}

fn covered_time(subject: Subject, bookings: [Booking]) -> Int {
  claim result == time_under(subject, bookings)

  bookings.sum(booking => if covers(subject, booking) { Int(booking.entry.time()) } else { 0 })
}

// Returns none if the decision applies.
fn objection(decision: Decision, bookings: [Booking]) -> Reason? {
  claim (result is none) == applies(decision, bookings)
  claim if result is some(reason) { is_true_of(reason, decision, bookings) }

  time = covered_time(decision.subject, bookings)
  if time == 0 {
    has_entry = bookings.any(booking => names(decision.subject, booking))
    return if has_entry { :school_or_leave } else { :no_entry }
  }

  if decision.parts.sum(part => part.minutes) == time { none } else { :other_time(time) }
}

// Decisions for different entries never cover the same one.
proof fn takes_its_own_time(applied: [Decision], next: Decision, bookings: [Booking]) {
  require every done in applied { done.subject != next.subject }
  claim left_by(applied + [next], bookings)
    == left_by(applied, bookings).filter(booking => not is_covered(booking, next.subject))
  claim tally.time_of(left_by(applied + [next], bookings)) + time_under(next.subject, bookings)
    == tally.time_of(left_by(applied, bookings))
}

// `rest` has the bookings that no applied decision covers.
pub data Outcome { applied: List<Decision> = [], refusals: List<Refusal> = [], rest: List<Booking> }

pub fn Outcome.parts(self) -> List<Part> { @applied.flat_map(decision => decision.parts) }

pub fn apply(written: Decisions, bookings: [Booking]) -> Outcome {
  // A decision is applied just if its parts add up. Otherwise the master is shown why it isn't.
  claim result.applied == applied_among(written, bookings)
  claim result.applied.size + result.refusals.size == written.all.size
  claim every decision in written.all {
    applies(decision, bookings) or is_shown(decision, result.refusals, bookings)
  }

  // It takes all of its entries and no others, and adds and loses no minute.
  claim result.rest == left_by(result.applied, bookings)
  claim tally.time_of(result.rest) + tally.decided_time(parts_of(result.applied))
    == tally.time_of(bookings)

  // No decision takes time from school or leave.
  claim tally.time_for(result.rest, :school) == tally.time_for(bookings, :school)
  claim tally.time_for(result.rest, :leave) == tally.time_for(bookings, :leave)

  var outcome = Outcome { rest: copy bookings }
  for at, decision in written.all {
    invariant outcome.applied == written.all[..at].filter(done => applies(done, bookings))
    invariant outcome.rest == left_by(outcome.applied, bookings)
    invariant tally.time_of(outcome.rest) + tally.decided_time(parts_of(outcome.applied))
      == tally.time_of(bookings)
    invariant every done in written.all[..at] {
      applies(done, bookings) or is_shown(done, outcome.refusals, bookings)
    }

    if objection(decision, bookings) is some(reason) {
      outcome.refusals.push(Refusal { line_number: decision.line_number, reason })
    } else {
      prove every done in outcome.applied { done.subject != decision.subject }
      proof takes_its_own_time(outcome.applied, decision, bookings)
      outcome.rest.retain(booking => not covers(decision.subject, booking))
      outcome.applied.push(decision)
    }
  }

  outcome
}

// What a decision would have to say. `first` is the first unclassified booking that it would cover.
pub data Question { first: Booking, subject: Subject, minutes: Int }

fn subject_of(booking: Booking) -> Subject {
  entry = booking.entry
  Subject { week: booking.week, days: entry.days, words: decisions.words_of(entry.activity) }
}

// Returns the decisions that would cover all of `unclassified` that has time. They also cover any
// of the other `bookings` that went to a skill with the same words on the same days.
pub fn questions(unclassified: [Booking], bookings: [Booking]) -> List<Question> {
  // Each that has time is asked about once, with the time that a decision needs.
  claim every booking in unclassified {
    booking.entry.time() == 0 or any question in result { is_named(booking, question.subject) }
  }

  claim every at, question in result {
    every earlier in result[..at] { earlier.subject != question.subject }
  }

  claim every question in result {
    unclassified.has(question.first)
      and is_named(question.first, question.subject)
      and question.minutes == time_under(question.subject, bookings)
  }

  var found = List<Question>()
  for booking in unclassified {
    if booking.entry.time() == 0 { continue }
    subject = subject_of(booking)
    if found.any(question => question.subject == subject) { continue }
    found.push(Question { first: booking, subject, minutes: covered_time(subject, bookings) })
  }

  found
}
