// Lays out an apprentice's review as text.
import printf
import time { Date }
import unicode { Align }
import ./book { File }
import ./classify
import ./deciding
import ./decisions
import ./gaps
import ./hours
import ./plan { Plan }
import ./review { Review }
import ./tally { Booking }
import ./weeks { Weekday }
import ./words

type Rows = List<List<Text>>

pub fn of(plan: Plan, review: Review) -> Text {
  training = review.apprentice.training
  title = printf.replace_control_chars(review.apprentice.name)
  [
    "{title}\n{"=".repeat(unicode.display_width(title))}\n",
    "Training from {training.first} to {training.last}. ",
    "{review.book.counted.size.with_noun("week", "weeks")} counted as of {review.today}.\n",
    section("Hours", hours_rows(plan, review), [:left, :right, :right, :right]),
    finding("Skills not taught at all yet", untaught_rows(plan, review)),
    finding("Missing weeks", review.missing_weeks.map(week => ["{week}", "from {week.monday}"])),
    finding("Unexplained days", review.unexplained_days.map(date => unexplained_row(review, date))),
    finding("Nearly identical weeks", similar_rows(review)),
    section("Copied entries", copied_rows(review)),
    section("Unclassified: for you to decide", unclassified_rows(plan, review, :undecided), [
      :right,
    ]),
    section("Unclassified: no phrase matches", unclassified_rows(plan, review, :unmatched), [
      :right,
    ]),
    section("Activities without hours", untimed_rows(review)),
    section("Files not counted", uncounted_rows(review)),
    section("Notes on the files", note_rows(review)),
    section("Decisions not applied", refused_rows(review)),
  ].join("")
}

// Returns lines for the master to fill in and put in the plan.
pub fn to_decide(review: Review) -> Text {
  deciding.questions(review.tally.unclassified, review.bookings)
    .map(question => {
      activity = decisions.as_printed(question.first.entry.activity).replace("\"", "'")
      time = hours.show(question.minutes)
      "decide {review.apprentice.name}, {when(question.first)}, \"{activity}\": ? {time}\n"
    })
    .join("")
}

// The table replaces any control characters, so that a report can't tamper with the terminal.
fn section(title: Str, rows: Rows, alignments: [Align] = []) -> Text {
  if rows.is_empty() { return "" }
  lines = unicode.format_table(rows, alignments).lines().map(line => "  {line}\n")
  "\n{title}\n{lines.join("")}"
}

// A section that's worth showing even when it's empty.
fn finding(title: Str, rows: Rows) -> Text {
  if rows.is_empty() { "\n{title}: none\n" } else { section(title, rows) }
}

fn hours_rows(plan: Plan, review: Review) -> Rows {
  sums = review.tally
  var rows: Rows = [["Skill", "Recorded", "Planned", "Still to teach"]]
  for at, skill in plan.skills {
    left = tally.still_to_teach(skill.planned_hours, sums.skills[at])
    rows.push([
      skill.name,
      hours.show(sums.skills[at]),
      hours.show(Int(skill.planned_hours) * 60),
      if left == 0 { "done" } else { hours.show(left) },
    ])
  }

  unclassified = time_of(sums.unclassified)
  rows.push(["School", hours.show(sums.school)])
  rows.push(["Leave", hours.show(sums.leave)])
  rows.push(["Unclassified", hours.show(unclassified)])
  rows.push(["Total", hours.show(sums.skills.sum() + sums.school + sums.leave + unclassified)])
  rows
}

fn time_of(bookings: [Booking]) -> Int { bookings.sum(booking => Int(booking.entry.time())) }

fn untaught_rows(plan: Plan, review: Review) -> Rows {
  var rows = Rows()
  for at, skill in plan.skills {
    if skill.planned_hours > 0 and review.tally.skills[at] == 0 { rows.push([skill.name]) }
  }

  rows
}

fn unexplained_row(review: Review, date: Date) -> List<Text> {
  entries = review.bookings.filter(booking => gaps.is_on(booking, date))
  reason = if entries.is_empty() {
    "nothing recorded"
  } else if time_of(entries) == 0 {
    "no hours"
  } else {
    "no activity"
  }

  ["{Weekday.of(date).label} {date}", reason]
}

fn similar_rows(review: Review) -> Rows {
  review.similar_weeks.map(one => [
    "{one.week} shares {one.percent}% of its words with {one.earlier}",
  ])
}

fn copied_rows(review: Review) -> Rows {
  review.copied_entries.map(one => [
    "\"{one.activity}\" in {one.weeks.map(week => "{week}").join(", ")}",
  ])
}

fn when(booking: Booking) -> Text {
  ["{booking.week}", weeks.show_days(booking.entry.days)]
    .filter(part => not part.is_empty())
    .join(" ")
}

// Entries with the same words share a row, and the largest come first, since one new phrase in the
// plan settles them all.
fn unclassified_rows(plan: Plan, review: Review, verdict: classify.Verdict) -> Rows {
  var groups = Map<(List<Text>, List<Text>), List<Booking>>()
  for booking in review.tally.unclassified {
    entry = booking.entry
    if booking.verdict != verdict or entry.minutes is none { continue }
    choices = if verdict is :undecided {
      classify.candidates(plan, entry.lead_in, entry.activity, entry.standing)
    } else {
      []
    }

    groups.get_or_insert((words.split(entry.activity), choices), []).push(booking)
  }

  groups.entry_list().sorted_by(group => -time_of(group.value)).map(group => {
    first = group.value[0]
    more = if group.value.size > 1 { " and {group.value.size - 1} more" } else { "" }
    activity = if first.entry.activity.is_empty() { "(no activity)" } else { first.entry.activity }
    choices = if group.key.1.is_empty() { "" } else { " [{group.key.1.join(" or ")}]" }
    [hours.show(time_of(group.value)), "{when(first)}{more}", "{activity}{choices}"]
  })
}

fn untimed_rows(review: Review) -> Rows {
  review.bookings
    .filter(booking => booking.entry.minutes is none and booking.verdict is not :school | :leave)
    .map(booking => [when(booking), booking.entry.activity])
}

fn uncounted_rows(review: Review) -> Rows {
  review.book.disputed.map(file => [
    file.name,
    "{file.report.week} has files that differ, so keep only one",
  ])
    + review.book.spares.map(file => [
      file.name,
      "another file says the same for {file.report.week}",
    ])
    + review.superseded.map(file => [file.name, "you kept another file for {file.report.week}"])
    + review.out_of_time.map(file => [
      file.name,
      "{file.report.week} is outside the training so far",
    ])
    + review.unread.map(file => [file.name, file.reason])
}

// A spare's notes are shown too, since what couldn't be read may differ from its twin's.
fn note_rows(review: Review) -> Rows {
  (review.book.counted + review.book.spares).flat_map(file => file.report.notes.map(note => [
    file.name,
    "{note}",
  ]))
}

fn refused_rows(review: Review) -> Rows {
  review.refusals.map(refusal => ["line {refusal.line_number}", "{refusal.reason}"])
}
