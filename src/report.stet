// One weekly report: its week, its entries, and whatever in it couldn't be understood.
import ./classify
import ./days { Day }
import ./ditto { Memory, WordSource }
import ./document { Block, Unreadable }
import ./hours { Amount, Minutes }
import ./labels { Label }
import ./lines
import ./marks { Standing }
import ./plan { Plan }
import ./reader
import ./weeks { Week, Weekday }
import ./work { Task }

// `days` is empty if it's unclear which day is meant. `lead_in` is what stands above the activity
// with no hours of its own, such as "Berufsschule".
pub data Entry {
  days: List<Weekday>,
  activity: Text,
  minutes: Minutes?,
  lead_in: Text = "",
  standing: Standing = :unmarked,
}

// Something that the master should look at. A row is named by its text.
pub type Note =
  | unclear_row(Text)
  | unclear_day(Text)
  | unclear_hours(activity: Text, amounts: List<Amount>)
  | wrong_total(place: Text, amounts: List<Amount>)
  | long_day(day: Weekday, minutes: Int)

pub Note is Shown {
  fn text(self) -> Text {
    match self {
      :unclear_row(row) => "\"{row}\" isn't counted, as its columns are unclear"
      :unclear_day(row) => "it's unclear which day \"{row}\" is for"
      :unclear_hours(activity, amounts) =>
        "the hours \"{quoted(amounts)}\" for \"{activity}\" are unclear, and aren't counted"
      :wrong_total(place, amounts) =>
        "the total \"{quoted(amounts)}\" at \"{place}\" isn't the sum of the hours above it"
      :long_day(day, minutes) => "{day.label} adds up to {hours.show(minutes)}, so check its hours"
    }
  }
}

fn quoted(amounts: [Amount]) -> Text { amounts.map(amount => amount.text).join(" + ") }

pub data Report { week: Week, entries: List<Entry> = [], notes: List<Note> = [] }

pub fn Entry.time(self) -> Minutes { @minutes else 0 }

spec fn Report.counted_time(self) -> Int { @entries.sum(entry => entry.minutes else 0) }

// The time that's either counted, or noted as not counted.
spec fn Report.shown_time(self) -> Int {
  @counted_time() + @notes.sum(note => if note is :unclear_hours(_, amounts) {
    hours.time_in(amounts)
  } else {
    0
  })
}

// The time that goes to a skill.
spec fn Report.taught_time(self, plan: Plan) -> Int {
  @entries.sum(
    entry => if classify.verdict(plan, entry.lead_in, entry.activity, entry.standing) is :skill(_) {
      entry.minutes else 0
    } else {
      0
    }
  )
}

spec fn Report.quotes(self, amount: Amount) -> Bool {
  any note in @notes {
    note is :unclear_hours(_, amounts) | :wrong_total(_, amounts) and amounts.has(amount)
  }
}

spec fn Report.quotes_unreadable(self, amounts: [Amount]) -> Bool {
  every amount in amounts {
    amount.minutes is not none or not amount.is_number or @quotes(amount)
  }
}

// Hours are only called unclear if some can't be read, or they're more than a day has.
spec fn Report.notes_are_fair(self) -> Bool {
  every note in @notes {
    if note is :unclear_hours(_, amounts) {
      hours.time_in(amounts) > 24 * 60 or any amount in amounts { amount.minutes is none }
    }
  }
}

pub fn of(plan: Plan, blocks: [Block]) -> Report {
  spec all = reader.read(plan, blocks)

  // It's only refused if it has no row of a report, or its week is unclear.
  claim if any line in all { line.kind is :report_row } {
    if days.of(plan, all) returns _ { succeeds }
  }

  // Hours beside an activity are counted or noted. None count twice, and no line of totals does.
  claim if succeeds {
    lines.sum_without_totals(all, :activity_time)
        <= result.shown_time()
        <= lines.sum_without_totals(all, :written_time)
      and result.notes_are_fair()
  }

  // Each entry has its own days and hours, and goes where the marks of its own rows send it. It has
  // its own words too, unless it's a ditto. Then it has the nearest above it, which in the
  // workshop's column are never a topic of school.
  claim if succeeds {
    if days.of(plan, all) returns found {
      result.week == found.0 and any sources: List<WordSource> {
        are_from(result.entries, sources, found.1, plan, result.week)
      }
    }
  }

  // The skills get no more time than is written in rows that say nothing of school or leave.
  claim if succeeds {
    result.taught_time(plan) <= lines.sum_without_totals(all, :unmarked_time)
  }

  // The master is shown each number that can't be read, and each row whose columns are unclear.
  claim if succeeds {
    every line in all {
      result.quotes_unreadable(line.hours)
        and result.quotes_unreadable(line.total)
        and (line.kind is not :unclear_row or result.notes.has(:unclear_row(line.text)))
    }
  }

  // The master is shown each day whose own entries exceed 12 hours.
  claim if succeeds {
    every day: Weekday {
      own = own_time(result.entries, day)
      own <= 12 * 60 or result.notes.has(:long_day(day, own))
    }
  }

  all_lines = reader.read(plan, blocks)
  if not all_lines.any(line => line.kind is :report_row) {
    fail Unreadable { reason: "no table with day, activity and hours columns was found" }
  }

  (week, all_days) = days.of(plan, all_lines)
  var report = Report.of_days(plan, week, all_days)

  // Each number of a line is still in some day, which has noted it if it can't be read.
  prove every line in all_lines {
    every amount in line.hours + line.total {
      amount.minutes is not none or not amount.is_number or report.quotes(amount)
    }
  } by {
    days.amount_is_kept(all_days, all_lines, line, amount)
  }

  for line in all_lines {
    if line.kind is :unclear_row { report.notes.push(:unclear_row(line.text)) }
  }

  report.notes.append(long_days(report.entries))
  report
}

const longest_likely_day = 12 * 60

spec fn own_time(entries: [Entry], day: Weekday) -> Int {
  entries.sum(entry => if entry.days == [day] { entry.minutes else 0 } else { 0 })
}

fn long_days(entries: [Entry]) -> List<Note> {
  claim every note in result { note is :long_day(_, _) }
  claim every day: Weekday {
    own_time(entries, day) <= 12 * 60 or result.has(:long_day(day, own_time(entries, day)))
  }

  var notes = List<Note>()
  for at, day in Weekday.all {
    invariant every done in Weekday.all[..at] {
      own_time(entries, done) <= 12 * 60 or notes.has(:long_day(done, own_time(entries, done)))
    }

    minutes = entries.filter(entry => entry.days == [day]).sum(entry => Int(entry.time()))
    if minutes > longest_likely_day { notes.push(:long_day(day, minutes)) }
  }

  notes
}

spec fn Report.quotes_unreadable_on(self, day: Day) -> Bool {
  (every line in day.lines {
    @quotes_unreadable(line.hours) and @quotes_unreadable(line.total)
  })
    and every line in day.totals {
      @quotes_unreadable(line.hours) and @quotes_unreadable(line.total)
    }
}

fn Report.of_days(plan: Plan, week: Week, all: [Day]) -> Report {
  claim days.in_lines(all, :activity_time)
    <= result.shown_time()
    <= days.in_lines(all, :written_time)
  claim result.notes_are_fair() and result.week == week
  claim any sources: List<WordSource> { are_from(result.entries, sources, all, plan, week) }
  claim result.taught_time(plan) <= days.in_lines(all, :unmarked_time)
  claim every day in all { result.quotes_unreadable_on(day) }

  var report = Report { week }, memory = Memory()
  var sources: ProofOnly<List<WordSource>> = proof_only([])
  for at, day in all {
    invariant days.in_lines(all[..at], :activity_time)
      <= report.shown_time()
      <= days.in_lines(all[..at], :written_time)
    invariant report.taught_time(plan) <= days.in_lines(all[..at], :unmarked_time)

    // No later day takes a note away.
    invariant every done in all[..at] { report.quotes_unreadable_on(done) }

    // A ditto can only reach this report's own entries.
    invariant report.has_above(memory, sources)
    invariant are_from(report.entries, sources, all, plan, week)

    report.add_day(plan, day, edit memory, edit sources)
  }

  report
}

fn Report.time(self) -> Int {
  claim result == @counted_time()

  @entries.sum(entry => Int(entry.time()))
}

// Nothing that was in `before` is changed, and no hours have been called unclear without cause.
spec fn Report.goes_on_from(self, before: Report) -> Bool {
  @week == before.week
    and before.entries.is_prefix_of(@entries)
    and before.notes.is_prefix_of(@notes)
    and (@notes_are_fair() or not before.notes_are_fair())
}

// `sources` says where each entry's words came from.
fn Report.add_day(
  edit self,
  plan: Plan,
  day: Day,
  edit memory: Memory,
  edit sources: ProofOnly<List<WordSource>>,
) {
  proved require @has_above(memory, sources)
  claim @goes_on_from(old self) and @has_above(memory, sources)
  claim (old sources).is_prefix_of(sources)

  // The day adds its hours or else its totals, and never both.
  claim lines.sum_of(day.lines, :activity_time)
    <= @shown_time() - (old self).shown_time()
    <= work.time_on(day)
    <= lines.sum_of(day.lines, :written_time)
  claim @taught_time(plan) - (old self).taught_time(plan) <= lines.sum_of(day.lines, :unmarked_time)
  claim @shown_time() - (old self).shown_time() == work.time_on(day) or work.has_bare_number(day)
  claim @quotes_unreadable_on(day)
  claim every at in (old @entries).size..@entries.size {
    is_entry_on(
      @entries[at],
      sources[at],
      last_words(@entries[..at], sources[..at]),
      day,
      plan,
      @week,
    )
  }

  memory.begin_day(day)
  before = @time()
  if day.records_time() or day.label.has_day() and not would_explain_in_passing(plan, day, memory) {
    tasks = work.of(plan, day, before, edit memory)
    spec first = @entries.size
    spec above = last_words(@entries, sources)
    @add_entries(plan, day, tasks)
    sources = proof_only(sources + tasks.map(task => ditto.source_of(task, day.label)))
    prove every at in first..=@entries.size {
      last_words(@entries[..at], sources[..at])
        == ditto.last_words(above, tasks[..at - first], day.label)
    } by {
      same_last_words(@entries, sources, first, tasks, day.label, at - first)
    }

    prove every at in first..@entries.size {
      is_entry_for(@entries[at], tasks[at - first], plan, day.label.days(@week))
        and ditto.follows(tasks[at - first], day.label, last_words(@entries[..at], sources[..at]))
    }
  } else {
    prove every line in day.lines {
      hours.time_in(line.hours) == 0 and hours.time_in(line.total) == 0
    }
  }

  memory.end_day(plan, day)
  @check_totals(day, @time() - before)
}

// "Freitag war ich krank" below the table mustn't explain Friday, so such a day gets no entries.
// Only its tasks show whether it would, and making them changes what a later ditto repeats. Words
// that become no entry mustn't be repeated, so they're tried on a copy of the `memory`.
fn would_explain_in_passing(plan: Plan, day: Day, memory: Memory) -> Bool {
  if not day.is_named_in_passing(plan) { return false }
  var trial = copy memory
  work.of(plan, day, 0, edit trial).any(task => {
    classify.verdict(
      plan,
      task.lead_in,
      task.wording_or(day.label.remark),
      task.standing(),
    ) is :school | :leave
  })
}

// The entry has the task's time, and goes where the task's own rows send it.
spec fn is_entry_for(entry: Entry, task: Task, plan: Plan, weekdays: [Weekday]) -> Bool {
  time = hours.time_in(task.amounts)
  is_clear =
    task.amounts.size > 0 and task.is_readable() and time <= 24 * 60 * max(weekdays.size, 1)
  meant = ditto.words_of(task.repeats) else task.activity
  entry.days == weekdays
    and (entry.activity == meant or meant.size == 0)
    and (if entry.minutes is some(minutes) { is_clear and minutes == time } else { not is_clear })
    and (entry.standing is :unmarked or entry.standing == task.standing())
    and classify.verdict(plan, entry.lead_in, entry.activity, entry.standing)
      == classify.verdict(plan, entry.lead_in, entry.activity, task.standing())
}

// An entry that has neither hours nor an activity may be for just a mark or a day's remark.
spec fn is_entry_on(
  entry: Entry,
  source: WordSource,
  above: ditto.Above,
  day: Day,
  plan: Plan,
  week: Week,
) -> Bool {
  any task: Task {
    (task.amounts.size == 0 and task.activity.size == 0 or work.has_own_rows(task, day))
      and is_entry_for(entry, task, plan, day.label.days(week))
      and ditto.follows(task, day.label, above)
      and ditto.source_of(task, day.label) == source
  }
}

spec fn are_from(
  entries: [Entry],
  sources: [WordSource],
  all: [Day],
  plan: Plan,
  week: Week,
) -> Bool {
  sources.size == entries.size and every at, entry in entries {
    any day in all {
      is_entry_on(entry, sources[at], last_words(entries[..at], sources[..at]), day, plan, week)
    }
  }
}

// What a ditto could repeat after these entries.
spec fn last_words(entries: [Entry], sources: [WordSource]) -> ditto.Above {
  claim if result.nearest is some(activity) { ditto.can_be_repeated(activity) }
  claim if result.work is some(activity) { ditto.can_be_repeated(activity) }

  if entries.size == 0 or sources.size == 0 { return ditto.Above { nearest: none, work: none } }
  last_words(entries[..entries.size - 1], sources[..sources.size - 1])
    .after(entries[entries.size - 1].activity, sources[sources.size - 1])
}

spec fn Report.has_above(self, memory: Memory, sources: [WordSource]) -> Bool {
  sources.size == @entries.size and memory.words() == last_words(@entries, sources)
}

proof fn same_last_words(
  entries: [Entry],
  sources: [WordSource],
  first: Int,
  tasks: [Task],
  label: Label,
  count: Int,
) {
  require 0 <= first, 0 <= count <= tasks.size, entries.size == sources.size == first + tasks.size
  require every at, task in tasks {
    entries[first + at].activity == task.wording_or(label.remark)
      and sources[first + at] == ditto.source_of(task, label)
  }

  claim last_words(entries[..first + count], sources[..first + count])
    == ditto.last_words(last_words(entries[..first], sources[..first]), tasks[..count], label)

  if count > 0 {
    same_last_words(entries, sources, first, tasks, label, count - 1)
  }
}

fn Report.add_entries(edit self, plan: Plan, day: Day, tasks: [Task]) {
  claim @goes_on_from(old self)
  claim @entries.size == (old @entries).size + tasks.size
  claim every at, task in tasks {
    is_entry_for(@entries[(old @entries).size + at], task, plan, day.label.days(@week))
      and @entries[(old @entries).size + at].activity == task.wording_or(day.label.remark)
  }

  claim @shown_time() == (old self).shown_time() + work.time_of(tasks)
  claim @taught_time(plan) <= (old self).taught_time(plan) + work.unmarked_time(tasks)
  claim every task in tasks { @quotes_unreadable(task.amounts) }

  weekdays = day.label.days(@week)
  if weekdays.is_empty() and not tasks.is_empty() {
    line = day.lines.first_where(one => not one.hours.is_empty()) else day.lines[0]
    @notes.push(:unclear_day(line.text))
  }

  for at, task in tasks {
    invariant @goes_on_from(old self) and @entries.size == (old @entries).size + at
    invariant every done in 0..at {
      is_entry_for(@entries[(old @entries).size + done], tasks[done], plan, weekdays)
        and @entries[(old @entries).size + done].activity
          == tasks[done].wording_or(day.label.remark)
    }

    invariant @shown_time() == (old self).shown_time() + work.time_of(tasks[..at])
    invariant @taught_time(plan) <= (old self).taught_time(plan) + work.unmarked_time(tasks[..at])
    invariant every done in tasks[..at] { @quotes_unreadable(done.amounts) }

    @add_entry(plan, task, weekdays, day.label.remark)
  }
}

fn Report.add_entry(edit self, plan: Plan, task: Task, weekdays: [Weekday], remark: Str) {
  proved require weekdays.size <= 7
  claim @goes_on_from(old self) and @entries.size == (old @entries).size + 1
  claim is_entry_for(@entries[@entries.size - 1], task, plan, weekdays)
  claim @entries[@entries.size - 1].activity == task.wording_or(remark)
  claim @shown_time() == (old self).shown_time() + hours.time_in(task.amounts)
  claim @taught_time(plan) <= (old self).taught_time(plan) + work.unmarked_time([task])
  claim @quotes_unreadable(task.amounts)

  activity = task.wording_or(remark)
  minutes = clear_minutes(task, max(weekdays.size, 1))
  if minutes is none and not task.amounts.is_empty() {
    @notes.push(:unclear_hours(task.wording(), task.amounts))
  }

  standing = classify.where_it_matters(plan, task.lead_in, activity, task.standing())
  @entries.push(Entry { days: weekdays, activity, minutes, lead_in: task.lead_in, standing })
}

fn clear_minutes(task: Task, day_count: Int) -> Minutes? {
  sum = try task.minutes()
  if sum <= day_count * hours.minutes_per_day { Minutes.of(sum) } else { none }
}

// A total is never counted, but one that's neither the day's sum nor the week's may mean that some
// hours were missed.
fn Report.check_totals(edit self, day: Day, day_minutes: Int) {
  claim @goes_on_from(old self)
    and @entries == old @entries
    and @shown_time() == (old self).shown_time()
  claim every line in day.totals {
    @quotes_unreadable(line.hours) and @quotes_unreadable(line.total)
  }

  claim if day.has_wider_total or any line in day.lines { line.hours.size > 0 } {
    every line in day.lines { @quotes_unreadable(line.total) }
  }

  stated = stated_totals(day)
  for at, total in stated {
    invariant every done in stated[..at] { @quotes_unreadable(done.amounts) }

    minutes = hours.sum_of(total.amounts)
    if minutes != day_minutes and minutes != @time() {
      @notes.push(:wrong_total(total.place, total.amounts))
    }
  }
}

// `place` is the text by which a note names it.
data StatedTotal { place: Text, amounts: List<Amount> }

spec fn are_among(amounts: [Amount], totals: [StatedTotal]) -> Bool {
  every amount in amounts {
    any total in totals { total.amounts.has(amount) }
  }
}

fn stated_totals(day: Day) -> List<StatedTotal> {
  claim every line in day.totals {
    are_among(line.hours, result) and are_among(line.total, result)
  }

  claim if day.has_wider_total or any line in day.lines { line.hours.size > 0 } {
    every line in day.lines { are_among(line.total, result) }
  }

  apart = day.totals.flat_map(line => (line.hours + line.total).map(amount => StatedTotal {
    place: line.text,
    amounts: [amount],
  }))

  beside = day.lines.flat_map(line => line.total)
  if beside.is_empty() or day.is_timed_by_totals() { return apart }
  [StatedTotal { place: day.title, amounts: beside }] + apart
}
