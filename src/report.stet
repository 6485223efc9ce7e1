// One weekly report: its week, its entries, and whatever in it couldn't be understood.
import ./classify
import ./days { Day }
import ./document { Block, Unreadable }
import ./hours { Amount, Minutes }
import ./lines { Line }
import ./marks { Setting, Standing }
import ./plan { Plan }
import ./weeks { Week, Weekday }

// `days` is empty if it's unclear which day is meant. `heading` is what stands above the activity
// with no hours of its own, such as "Berufsschule".
pub data Entry {
  days: List<Weekday>,
  activity: Text,
  minutes: Minutes?,
  heading: Text = "",
  standing: Standing = :unmarked,
}

// Something that the master should look at. A row is named by its text.
pub type Note =
  | unclear_row(Text)
  | unclear_day(Text)
  | unclear_hours(activity: Text, amounts: List<Amount>)
  | wrong_total(place: Text, amounts: List<Amount>)

pub Note is Shown {
  fn text(self) -> Text {
    match self {
      :unclear_row(row) => "\"{row}\" isn't counted, as its columns are unclear"
      :unclear_day(row) => "it's unclear which day \"{row}\" is for"
      :unclear_hours(activity, amounts) =>
        "the hours \"{quoted(amounts)}\" for \"{activity}\" are unclear, and aren't counted"
      :wrong_total(place, amounts) =>
        "the total \"{quoted(amounts)}\" at \"{place}\" isn't the sum of the hours above it"
    }
  }
}

fn quoted(amounts: [Amount]) -> Text { amounts.map(amount => amount.text).join(" + ") }

pub data Report { week: Week, entries: List<Entry> = [], notes: List<Note> = [] }

pub fn Entry.time(self) -> Minutes { @minutes else 0 }

pub fn of(plan: Plan, blocks: [Block]) -> Report {
  all_lines = lines.of(plan, blocks)
  if not all_lines.any(line => line.source is :report_row) {
    fail Unreadable { reason: "no table with day, activity and hours columns was found" }
  }

  (week, all_days) = days.of(all_lines)
  var report = Report { week }
  for day in all_days { report.add_day(plan, day) }
  for line in all_lines {
    if line.source is :unclear_row { report.notes.push(:unclear_row(line.text)) }
  }

  report
}

// An activity with the amounts that were written for it, which add up to its time.
data Task { activity: Text, amounts: List<Amount>, rows: List<Setting> = [] }

fn Task.minutes(self) -> Int? {
  var sum = 0
  for amount in @amounts { sum += try amount.minutes }
  if @amounts.is_empty() { none } else { sum }
}

// The lines of a cell are separate tasks if each has its own hours.
fn tasks_in(line: Line, amounts: [Amount]) -> List<Task> {
  rows = line.settings
  if line.activity.size != amounts.size {
    return [Task { activity: line.activity.join("; "), amounts, rows }]
  }

  List.filled_by(amounts.size, at => Task {
    activity: line.activity[at],
    amounts: [amounts[at]],
    rows,
  })
}

// If a day gives its hours only once, they're for all that was done that day.
fn tasks_of(day: Day) -> List<Task> {
  own = day.work_lines()
  has_hours = own.any(line => not line.hours.is_empty())
  tasks = own.flat_map(line => tasks_in(line, if has_hours { line.hours } else { line.total }))
  [timed] = tasks.filter(task => not task.amounts.is_empty()) else return tasks
  activities = tasks.map(task => task.activity).filter(activity => not activity.is_empty())
  [Task { ..timed, activity: activities.join("; "), rows: own.flat_map(line => line.settings) }]
}

fn Report.time(self) -> Int { @entries.sum(entry => Int(entry.time())) }

fn Report.add_day(edit self, plan: Plan, day: Day) {
  before = @time()
  if day.label.has_day() or day.records_time() { @add_entries(plan, day) }
  @check_totals(day, @time() - before)
}

fn Report.add_entries(edit self, plan: Plan, day: Day) {
  var tasks = tasks_of(day), heading = copy day.label.remark
  if ends_with_bare_total(tasks, @time()) { _ = tasks.pop() }

  // These come after the hours are settled, so that a mark can't add or lose any.
  for row in day.settings() {
    if row.is_bare_mark() and not tasks.any(task => Standing.of(task.rows) == Standing.of([row])) {
      tasks.push(Task { activity: "", amounts: [], rows: [row] })
    }
  }

  if tasks.is_empty() and not heading.is_empty() {
    tasks.push(Task { activity: "", amounts: [], rows: day.settings() })
  }

  weekdays = day.label.days(@week)
  if weekdays.is_empty() and not tasks.is_empty() {
    line = day.lines.first_where(one => not one.hours.is_empty()) else day.lines[0]
    @notes.push(:unclear_day(line.text))
  }

  for task in tasks {
    activity = if task.activity.is_empty() { day.label.remark } else { task.activity }
    minutes = @minutes_for(task, max(weekdays.size, 1))
    standing = classify.where_it_matters(plan, heading, activity, Standing.of(task.rows))
    @entries.push(Entry { days: weekdays, activity, minutes, heading, standing })
    if task.amounts.is_empty() { heading.add(" {task.activity}") }
  }
}

// A last row that has only a number is a total if it's the sum of several rows above it.
fn ends_with_bare_total(tasks: [Task], earlier_days: Int) -> Bool {
  last = tasks.last() else return false
  minutes = last.minutes() else return false
  above = tasks[..tasks.size - 1].filter_map(task => task.minutes())
  not last.rows.any(row => row.has_activity)
    and not above.is_empty()
    and (above.size > 1 and minutes == above.sum()
      or earlier_days > 0 and minutes == earlier_days + above.sum())
}

fn Report.minutes_for(edit self, task: Task, day_count: Int) -> Minutes? {
  if task.amounts.is_empty() { return none }
  if task.minutes() is some(sum) and sum <= day_count * hours.minutes_per_day {
    return Minutes.of(sum)
  }

  @notes.push(:unclear_hours(task.activity, task.amounts))
  none
}

// A total is never counted, but one that's neither the day's sum nor the week's may mean that some
// hours were missed.
fn Report.check_totals(edit self, day: Day, day_minutes: Int) {
  var stated = List<Task>()
  if day.lines.any(line => not line.hours.is_empty()) {
    amounts = day.lines.flat_map(line => line.total)
    if not amounts.is_empty() { stated.push(Task { activity: day.title, amounts }) }
  }

  for line in day.totals {
    for amount in line.hours + line.total {
      stated.push(Task { activity: line.text, amounts: [amount] })
    }
  }

  for total in stated {
    if total.minutes() != day_minutes and total.minutes() != @time() {
      @notes.push(:wrong_total(total.activity, total.amounts))
    }
  }
}
