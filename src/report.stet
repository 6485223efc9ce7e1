// One weekly report: its week, its entries, and whatever in it couldn't be understood.
import ./classify
import ./days { Day }
import ./document { Block, Unreadable }
import ./hours { Amount, Minutes }
import ./lines
import ./marks { Standing }
import ./plan { Plan }
import ./weeks { Week, Weekday }
import ./work { Task }

// `days` is empty if it's unclear which day is meant. `heading` is what stands above the activity
// with no hours of its own, such as "Berufsschule".
pub data Entry {
  days: List<Weekday>,
  activity: Text,
  minutes: Minutes?,
  heading: Text = "",
  standing: Standing = :unmarked,
}

// Something that the master should look at. A row is named by its text.
pub type Note =
  | unclear_row(Text)
  | unclear_day(Text)
  | unclear_hours(activity: Text, amounts: List<Amount>)
  | wrong_total(place: Text, amounts: List<Amount>)

pub Note is Shown {
  fn text(self) -> Text {
    match self {
      :unclear_row(row) => "\"{row}\" isn't counted, as its columns are unclear"
      :unclear_day(row) => "it's unclear which day \"{row}\" is for"
      :unclear_hours(activity, amounts) =>
        "the hours \"{quoted(amounts)}\" for \"{activity}\" are unclear, and aren't counted"
      :wrong_total(place, amounts) =>
        "the total \"{quoted(amounts)}\" at \"{place}\" isn't the sum of the hours above it"
    }
  }
}

fn quoted(amounts: [Amount]) -> Text { amounts.map(amount => amount.text).join(" + ") }

pub data Report { week: Week, entries: List<Entry> = [], notes: List<Note> = [] }

pub fn Entry.time(self) -> Minutes { @minutes else 0 }

pub fn of(plan: Plan, blocks: [Block]) -> Report {
  all_lines = lines.of(plan, blocks)
  if not all_lines.any(line => line.source is :report_row) {
    fail Unreadable { reason: "no table with day, activity and hours columns was found" }
  }

  (week, all_days) = days.of(all_lines)
  var report = Report { week }
  for day in all_days { report.add_day(plan, day) }
  for line in all_lines {
    if line.source is :unclear_row { report.notes.push(:unclear_row(line.text)) }
  }

  report
}

fn Report.time(self) -> Int { @entries.sum(entry => Int(entry.time())) }

fn Report.add_day(edit self, plan: Plan, day: Day) {
  before = @time()
  if day.label.has_day() or day.records_time() { @add_entries(plan, day) }
  @check_totals(day, @time() - before)
}

fn Report.add_entries(edit self, plan: Plan, day: Day) {
  tasks = work.of(day, @time())
  weekdays = day.label.days(@week)
  if weekdays.is_empty() and not tasks.is_empty() {
    line = day.lines.first_where(one => not one.hours.is_empty()) else day.lines[0]
    @notes.push(:unclear_day(line.text))
  }

  var heading = copy day.label.remark
  for task in tasks {
    activity = if task.activity.is_empty() { day.label.remark } else { task.activity }
    minutes = @minutes_for(task, max(weekdays.size, 1))
    standing = classify.where_it_matters(plan, heading, activity, Standing.of(task.rows))
    @entries.push(Entry { days: weekdays, activity, minutes, heading, standing })
    if task.amounts.is_empty() { heading.add(" {task.activity}") }
  }
}

fn Report.minutes_for(edit self, task: Task, day_count: Int) -> Minutes? {
  if task.amounts.is_empty() { return none }
  if task.minutes() is some(sum) and sum <= day_count * hours.minutes_per_day {
    return Minutes.of(sum)
  }

  @notes.push(:unclear_hours(task.activity, task.amounts))
  none
}

// A total is never counted, but one that's neither the day's sum nor the week's may mean that some
// hours were missed.
fn Report.check_totals(edit self, day: Day, day_minutes: Int) {
  var stated = List<Task>()
  if day.lines.any(line => not line.hours.is_empty()) {
    amounts = day.lines.flat_map(line => line.total)
    if not amounts.is_empty() { stated.push(Task { activity: day.title, amounts }) }
  }

  for line in day.totals {
    for amount in line.hours + line.total {
      stated.push(Task { activity: line.text, amounts: [amount] })
    }
  }

  for total in stated {
    if total.minutes() != day_minutes and total.minutes() != @time() {
      @notes.push(:wrong_total(total.activity, total.amounts))
    }
  }
}
