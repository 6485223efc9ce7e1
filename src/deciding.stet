// Applies the master's decisions to the entries that count.
import ./decisions { Decision, Decisions, Part, Reason, Refusal, Subject }
import ./tally { Booking }

fn names(subject: Subject, booking: Booking) -> Bool {
  booking.week == subject.week
    and booking.entry.days == subject.days
    and booking.entry.time() > 0
    and decisions.words_of(booking.entry.activity) == subject.words
}

fn covers(subject: Subject, booking: Booking) -> Bool {
  names(subject, booking) and booking.verdict is not :school | :leave
}

fn covered_time(subject: Subject, bookings: [Booking]) -> Int {
  bookings.sum(booking => if covers(subject, booking) { Int(booking.entry.time()) } else { 0 })
}

// Returns none if the decision applies.
fn objection(decision: Decision, bookings: [Booking]) -> Reason? {
  time = covered_time(decision.subject, bookings)
  if time == 0 {
    is_named = bookings.any(booking => names(decision.subject, booking))
    return if is_named { :school_or_leave } else { :no_entry }
  }

  if decision.parts.sum(part => part.minutes) == time { none } else { :other_time(time) }
}

// `rest` has the bookings that no applied decision covers.
pub data Outcome { applied: List<Decision> = [], refusals: List<Refusal> = [], rest: List<Booking> }

pub fn Outcome.parts(self) -> List<Part> { @applied.flat_map(decision => decision.parts) }

pub fn apply(written: Decisions, bookings: [Booking]) -> Outcome {
  var outcome = Outcome { rest: copy bookings }
  for decision in written.all {
    if objection(decision, bookings) is some(reason) {
      outcome.refusals.push(Refusal { line_number: decision.line_number, reason })
    } else {
      outcome.rest.retain(booking => not covers(decision.subject, booking))
      outcome.applied.push(decision)
    }
  }

  outcome
}
