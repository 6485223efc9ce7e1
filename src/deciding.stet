// Applies the master's decisions to the entries that count.
import ./decisions { Decision, Decisions, Part, Reason, Refusal, Subject }
import ./tally { Booking }

fn names(subject: Subject, booking: Booking) -> Bool {
  booking.week == subject.week
    and booking.entry.days == subject.days
    and booking.entry.time() > 0
    and decisions.words_of(booking.entry.activity) == subject.words
}

fn covers(subject: Subject, booking: Booking) -> Bool {
  names(subject, booking) and booking.verdict is not :school | :leave
}

fn covered_time(subject: Subject, bookings: [Booking]) -> Int {
  bookings.sum(booking => if covers(subject, booking) { Int(booking.entry.time()) } else { 0 })
}

// Returns none if the decision applies.
fn objection(decision: Decision, bookings: [Booking]) -> Reason? {
  time = covered_time(decision.subject, bookings)
  if time == 0 {
    is_named = bookings.any(booking => names(decision.subject, booking))
    return if is_named { :school_or_leave } else { :no_entry }
  }

  if decision.parts.sum(part => part.minutes) == time { none } else { :other_time(time) }
}

// `rest` has the bookings that no applied decision covers.
pub data Outcome { applied: List<Decision> = [], refusals: List<Refusal> = [], rest: List<Booking> }

pub fn Outcome.parts(self) -> List<Part> { @applied.flat_map(decision => decision.parts) }

pub fn apply(written: Decisions, bookings: [Booking]) -> Outcome {
  var outcome = Outcome { rest: copy bookings }
  for decision in written.all {
    if objection(decision, bookings) is some(reason) {
      outcome.refusals.push(Refusal { line_number: decision.line_number, reason })
    } else {
      outcome.rest.retain(booking => not covers(decision.subject, booking))
      outcome.applied.push(decision)
    }
  }

  outcome
}

// What a decision would have to say. `first` is the first unclassified booking that it would cover.
pub data Question { first: Booking, subject: Subject, minutes: Int }

fn subject_of(booking: Booking) -> Subject {
  entry = booking.entry
  Subject { week: booking.week, days: entry.days, words: decisions.words_of(entry.activity) }
}

// Returns the decisions that would cover all of `unclassified` that has time. They also cover any
// of the other `bookings` that went to a skill with the same words on the same days.
pub fn questions(unclassified: [Booking], bookings: [Booking]) -> List<Question> {
  var found = List<Question>()
  for booking in unclassified {
    if booking.entry.time() == 0 { continue }
    subject = subject_of(booking)
    if found.any(question => question.subject == subject) { continue }
    found.push(Question { first: booking, subject, minutes: covered_time(subject, bookings) })
  }

  found
}
