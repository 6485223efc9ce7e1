// Groups a report's lines by day, and works out which week they're for.
import ./dates { Clue }
import ./document { Unreadable }
import ./hours { Amount }
import ./labels { Label }
import ./lines { Line, Measure }
import ./marks { Setting, Side, Sign }
import ./plan { Plan }
import ./weeks { Week, Weekday }

// The lines under one label, which usually names a day. `totals` are the sums that follow them.
pub data Day {
  title: Text,
  label: Label,
  lines: List<Line> = [],
  totals: List<Line> = [],
  has_wider_total: Bool = false,  // Its total is merged down to a day that has hours of its own.
}

// What's in the column of totals only stands in for hours that aren't given.
pub fn Day.is_timed_by_totals(self) -> Bool {
  not @has_wider_total and @lines.all(line => line.hours.is_empty())
}

// No day is read from the master's own date.
fn Day.begun_by(plan: Plan, line: Line) -> Day {
  title = line.title()
  label = if line.is_check { Label { remark: title } } else { Label.parse(plan, title) }
  Day { title, label, lines: [line] }
}

fn Day.add_title(edit self, plan: Plan, title: Str) {
  @title.add(", {title}")
  @label.add(Label.parse(plan, title))
}

pub spec fn in_lines(days: [Day], measure: Measure) -> Int {
  days.sum(day => lines.sum_of(day.lines, measure))
}

pub spec fn in_totals(days: [Day], measure: Measure) -> Int {
  days.sum(day => lines.sum_of(day.totals, measure))
}

// Merging rows can put hours beside an activity or under a mark, and never takes them from there.
spec fn is_kept(measure: Measure, before: Int, after: Int) -> Bool {
  match measure {
    :written_time | :copies(_) => after == before
    :activity_time => after >= before
    :unmarked_time | :unmarked_activity => after <= before
  }
}

// No number is lost or repeated, and no total is among the days' lines.
pub spec fn are_made_of(days: [Day], all: [Line], measure: Measure) -> Bool {
  is_kept(measure, lines.sum_without_totals(all, measure), in_lines(days, measure))
    and in_totals(days, measure)
      == lines.sum_of(all, measure) - lines.sum_without_totals(all, measure)
}

pub spec fn have_amount(days: [Day], amount: Amount) -> Bool {
  any day in days {
    (any line in day.lines { line.hours.has(amount) or line.total.has(amount) })
      or any line in day.totals { line.hours.has(amount) or line.total.has(amount) }
  }
}

pub proof fn amount_is_kept(days: [Day], all: [Line], line: Line, amount: Amount) {
  require are_made_of(days, all, :copies(amount)),
    all.has(line),
    (line.hours + line.total).has(amount)
  claim have_amount(days, amount)

  prove line.measure(:copies(amount)) > 0
}

spec fn measure_the_same(a: [Day], b: [Day], measure: Measure) -> Bool {
  in_lines(a, measure) == in_lines(b, measure) and in_totals(a, measure) == in_totals(b, measure)
}

// Returns the week that the lines are for, and their days.
pub fn of(plan: Plan, all: [Line]) -> (Week, List<Day>) {
  claim if succeeds {
    every measure: Measure { are_made_of(result.1, all, measure) }
  }

  var days = group(plan, all)
  week = week_of(days)
  hold_side_cells(plan, edit days, week)
  mark_wider_totals(edit days)
  (week, joined(plan, days, week))
}

// Hours that are merged over several rows count once, for all of their activities and days.
fn Day.share_last_hours(edit self, line: Line) {
  proved require not @lines.is_empty() and line.hours.is_empty()
  claim @totals == old @totals
  claim every measure: Measure {
    is_kept(
      measure,
      lines.sum_of(old @lines, measure) + line.measure(measure),
      lines.sum_of(@lines, measure),
    )
  }

  edit above = @lines[@lines.size - 1]
  above.activity.extend(line.activity)
  above.total.extend(line.total)
  above.settings.extend(line.settings)
}

// A loose table may be the rest of the form, so its rows are never more of a day in the report.
// They can still be the title of rows that name no day.
fn Day.stands_apart_from(self, line: Line) -> Bool {
  above = @lines.last() else return false
  above.is_loose_row() != line.is_loose_row() and (line.is_loose_row() or line.has_title())
}

// Returns true if the day is only in loose lines, and none is just that day and a mark.
pub fn Day.is_named_in_passing(self, plan: Plan) -> Bool {
  @lines.all(line => line.is_loose)
    and not @lines.any(line => line.has_title() and labels.is_marked_day(plan, line.text))
}

fn group(plan: Plan, all: [Line]) -> List<Day> {
  claim every measure: Measure { are_made_of(result, all, measure) }

  var days: List<Day> = [Day { title: "", label: Label {} }]
  for at, line in all {
    invariant every measure: Measure { are_made_of(days, all[..at], measure) }

    edit day = days[days.size - 1]
    is_new_label = line.has_title() and line.title() != day.title
    if line.is_total() {
      day.totals.push(line)
    } else if line.shares_hours and line.hours.is_empty() and not day.lines.is_empty() {
      day.share_last_hours(line)
      if is_new_label { day.add_title(plan, line.label) }
    } else if is_new_label or not day.totals.is_empty() or day.stands_apart_from(line) {
      days.push(Day.begun_by(plan, line))
    } else {
      day.lines.push(line)
    }
  }

  days
}

pub fn Day.settings(self) -> List<Setting> { @lines.flat_map(line => line.settings) }

// The last side cell in each column that speaks of school or leave, in one day's rows so far.
type Held { weekdays: List<Weekday> = [], form: Int = 0, sides: List<Side> = [] }

fn Held.turn_to(edit self, take weekdays: List<Weekday>) {
  if weekdays.is_empty() or weekdays != @weekdays { @sides.clear() }
  @weekdays = weekdays
}

// Returns the signs that hold for `row` from the rows above it.
fn Held.pass(edit self, row: Setting) -> List<Sign> {
  if row.form != @form { @sides.clear() }
  @form = row.form
  @sides.retain(above => not row.sides.any(side => side.column == above.column))
  signs = Sign.all.filter(sign => @sides.any(side => side.signs.has(sign)))
  @sides.append(row.sides.filter(side => not side.signs.is_empty()))
  signs
}

// A side cell holds for the same day's next rows while they leave its column empty. It takes the
// week to tell that "Montag" and "5.10." below it are the same day.
fn hold_side_cells(plan: Plan, edit days: [Day], week: Week) {
  claim every measure: Measure { measure_the_same(days, old days, measure) }

  var held = Held {}
  for edit day in days {
    held.turn_to(day.label.days(week))
    for edit line in day.lines { held.pass_line(plan, edit line, day.title, week) }
  }
}

fn Held.pass_line(edit self, plan: Plan, edit line: Line, title: Str, week: Week) {
  claim every measure: Measure { line.measure(measure) == (old line).measure(measure) }

  for edit row in line.settings {
    if not row.label.is_empty() and row.label != title {
      @turn_to(Label.parse(plan, row.label).days(week))
    }

    row.held = @pass(row)
  }
}

// "Montag" and then "5.10." below it are one day, or its total could count as more hours. A date
// with no number beside it stays apart, since it may be a signature's. So does a loose row
// such as "Berufsschule | Montag", whose day follows a caption.
fn Day.goes_on_in(self, next: Day, week: Week) -> Bool {
  weekdays = @label.days(week)
  @totals.is_empty()
    and next.records_time()
    and not (@lines.all(line => line.is_loose)
      and @lines.any(line => not line.text.starts_with(line.title())))
    and not weekdays.is_empty()
    and next.label.days(week) == weekdays
    and next.label.remark == @label.remark
}

fn Day.shares_total_above(self) -> Bool { @lines is [first, ..] and first.shares_total }

fn mark_wider_totals(edit days: [Day]) {
  claim every measure: Measure { measure_the_same(days, old days, measure) }

  var is_wider = false
  for edit day in reverse days {
    day.has_wider_total = is_wider
    is_wider = day.shares_total_above() and not day.is_timed_by_totals()
  }
}

// A total that stands in for the hours of several days is for all of them.
fn Day.is_timed_with(self, next: Day) -> Bool {
  @totals.is_empty() and @records_time() and next.shares_total_above() and @is_timed_by_totals()
}

fn joined(plan: Plan, take days: List<Day>, week: Week) -> List<Day> {
  claim every measure: Measure { measure_the_same(result, old days, measure) }

  var whole = List<Day>()
  for day in take days {
    if edit whole.last() is some(above)
        and (above.goes_on_in(day, week) or above.is_timed_with(day)) {
      if not above.goes_on_in(day, week) { above.add_title(plan, day.title) }
      above.has_wider_total = day.has_wider_total
      above.lines.append(take day.lines)
      above.totals.append(take day.totals)
    } else {
      whole.push(day)
    }
  }

  whole
}

fn Day.has_entry(self) -> Bool {
  @lines.any(line => not line.activity.is_empty()) or @settings().any(row => row.is_bare_mark())
}

pub fn Day.records_time(self) -> Bool { @lines.any(line => line.has_number()) }

// With no day column, a title is read as one of a day's activities. A title of school is left out
// if it's for the next days, or if another ends it, so that it can't reach the day's other hours.
pub fn Day.is_work(self, at: Int) -> Bool {
  proved require 0 <= at < @lines.size
  claim result
    or @lines[at].is_table_title and @lines[at].hours.is_empty() and @lines[at].total.is_empty()

  line = @lines[at]
  is_school_title = line.is_table_title
    and line.settings[0].is_under_school
    and line.hours.is_empty()
    and line.total.is_empty()
  not (is_school_title
    and @records_time()
    and (at == @lines.size - 1 or @lines[at + 1..].any(below => below.is_table_title)))
}

// What's written about a day's work may mention other weeks, so only its label counts.
fn Day.caption(self) -> Text {
  if @label.has_day() or @records_time() { @title } else { @lines.map(line => line.text).join(" ") }
}

fn Day.clues(self) -> List<Clue> {
  @label.dates.filter_map(written => written.date()).map(date => Clue.week(Week.of(date)))
}

fn clues_in(captioned: [Day], dated: [Day]) -> List<Clue> {
  dates.clues(captioned.map(day => day.caption()).join(" ")) + dated.flat_map(day => day.clues())
}

fn first_week(clues: [Clue]) -> Week? {
  for clue in clues {
    if clue is :week(week) { return week }
  }

  none
}

// A date in the column of hours is a signature's.
fn Day.has_hours(self) -> Bool {
  @lines.flat_map(line => line.hours + line.total).any(amount => {
    amount.minutes is not none or amount.is_number and not labels.has_real_date(amount.text)
  })
}

// "Mo | Urlaub" would be taken for a day of any week.
fn Day.has_undated_entry(self) -> Bool {
  @label.has_day() and @label.dates.is_empty() and (@has_entry() or not @label.remark.is_empty())
}

// A report that was copied and only partly updated names two weeks, and is refused. What follows
// its last day, such as a signature's date or a request for leave, is only a last resort.
fn week_of(days: [Day]) -> Week {
  timed = days.filter(day => day.has_hours())
  last = days.find_last_where(day => day.has_hours() or day.has_undated_entry()) else days.size
  var clues = clues_in(days[..last], timed)
  if first_week(clues) is none { clues = clues_in(days, days.filter(day => day.has_entry())) }

  week = first_week(clues)
    else fail Unreadable { reason: "it doesn't say which week and year it's for" }
  for clue in clues {
    match clue {
      :week(other) => if other != week {
        fail Unreadable { reason: "it names both {week} and {other}" }
      }
      :number(other) => if other != week.number() {
        fail Unreadable { reason: "it names both {week} and week {other}" }
      }
    }
  }

  if timed.first_where(day => not day.label.is_in(week)) is some(day) {
    fail Unreadable { reason: "it's for {week}, but has hours for \"{day.title}\"" }
  }

  week
}
