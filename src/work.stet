// Pairs a day's activities with their hours.
import ./classify
import ./days { Day }
import ./ditto { Memory, Original }
import ./hours { Amount }
import ./labels { Label }
import ./lines { Line }
import ./marks { Setting, Sign, Standing }
import ./plan { Plan }

// An activity with the amounts that were written for it, which add up to its time. `lead_in` is
// what stands above it with no hours of its own.
pub data Task {
  activity: Text,
  amounts: List<Amount>,
  rows: List<Setting> = [],
  lead_in: Text = "",
  repeats: Original? = none,  // What it stands for, if it's a ditto.
}

// Returns the activity, with any ditto written out.
pub fn Task.wording(self) -> Str {
  if @repeats is some(original) { original.activity } else { @activity }
}

// A task with no activity has the `remark` of its day's label for one.
pub fn Task.wording_or(self, remark: Str) -> Str {
  if @wording().is_empty() { remark } else { @wording() }
}

pub fn Task.standing(self) -> Standing {
  // Only a ditto differs from its own rows, and only by a doubt. It never loses a mark of theirs.
  claim result == Standing.of(@rows)
    or @repeats is not none
      and result is :doubted(_, _)
      and Standing.of(@rows) is :unmarked | :doubted(_, _)

  // One that may be school or leave never passes for plain work.
  claim if @repeats is some(original) and (original.doubt.school or original.doubt.leave) {
    result is not :unmarked
  }

  own = Standing.of(@rows)
  if @repeats is some(original) { original.doubt.standing(own) } else { own }
}

pub spec fn Task.is_readable(self) -> Bool {
  every amount in @amounts { amount.minutes is not none }
}

pub fn Task.minutes(self) -> Int? {
  claim (result is not none) == (@amounts.size > 0 and @is_readable())
  claim if result is some(minutes) { minutes == hours.time_in(@amounts) }

  hours.sum_of(@amounts)
}

pub spec fn time_of(tasks: [Task]) -> Int { tasks.sum(task => hours.time_in(task.amounts)) }

spec fn activity_time(tasks: [Task]) -> Int {
  tasks.sum(task => if marks.have_activity(task.rows) { hours.time_in(task.amounts) } else { 0 })
}

pub spec fn unmarked_time(tasks: [Task]) -> Int {
  tasks.sum(task => if marks.write_nothing(task.rows) { hours.time_in(task.amounts) } else { 0 })
}

spec fn readable_time(tasks: [Task]) -> Int {
  tasks.sum(task => if task.is_readable() { hours.time_in(task.amounts) } else { 0 })
}

// A day's totals only stand in if it has no other hours, and they don't cover a day that has.
pub spec fn amounts_of(line: Line, day: Day) -> [Amount] {
  if not day.has_wider_total and every other in day.lines { other.hours.size == 0 } {
    line.total
  } else {
    line.hours
  }
}

pub spec fn time_on(day: Day) -> Int { day.lines.sum(line => hours.time_in(amounts_of(line, day))) }

pub spec fn has_bare_number(day: Day) -> Bool {
  any line in day.lines {
    amounts_of(line, day).size > 0 and not marks.have_activity(line.settings)
  }
}

// The task is a whole line, or one of its activities with the hours beside that.
spec fn is_from(task: Task, line: Line, amounts: [Amount]) -> Bool {
  task.rows == line.settings
    and (task.amounts == amounts and task.activity == line.activity.join("; ")
      or any at, activity in line.activity {
        task.activity == activity and at < amounts.size and task.amounts == [amounts[at]]
      })
}

// The task has the rows of its own line, or else of all the day's work.
pub spec fn has_own_rows(task: Task, day: Day) -> Bool {
  (any line in day.lines { is_from(task, line, amounts_of(line, day)) })
    or every line in day.lines {
      line.is_table_title or every row in line.settings { task.rows.has(row) }
    }
}

// The lines of a cell are separate tasks if each has its own hours.
fn tasks_in(line: Line, amounts: [Amount]) -> List<Task> {
  claim time_of(result) == hours.time_in(amounts)
  claim activity_time(result)
    == if marks.have_activity(line.settings) { time_of(result) } else { 0 }
  claim unmarked_time(result)
    == if marks.write_nothing(line.settings) { time_of(result) } else { 0 }
  claim every task in result { is_from(task, line, amounts) }
  claim every amount in amounts {
    any task in result { task.amounts.has(amount) }
  }

  rows = line.settings
  if line.activity.size != amounts.size {
    return [Task { activity: line.activity.join("; "), amounts, rows }]
  }

  var tasks = List<Task>()
  for at, amount in amounts {
    tasks.push(Task { activity: line.activity[at], amounts: [amount], rows })
  }

  tasks
}

spec fn is_from_a_line(task: Task, day: Day) -> Bool {
  any line in day.lines { is_from(task, line, amounts_of(line, day)) }
}

spec fn has_amount(tasks: [Task], amount: Amount) -> Bool {
  any task in tasks { task.amounts.has(amount) }
}

// Returns the tasks of the day's lines, and all the rows of its work.
fn tasks_of(day: Day) -> (List<Task>, List<Setting>) {
  claim time_of(result.0) == time_on(day)
  claim activity_time(result.0) >= lines.sum_of(day.lines, :activity_time)
  claim unmarked_time(result.0) <= lines.sum_of(day.lines, :unmarked_time)
  claim every task in result.0 { is_from_a_line(task, day) }
  claim every task in result.0 {
    every row in task.rows { result.1.has(row) }
  }

  claim every line in day.lines {
    line.is_table_title or every row in line.settings { result.1.has(row) }
  }

  claim every line in day.lines {
    every amount in amounts_of(line, day) { has_amount(result.0, amount) }
  }

  uses_totals = day.is_timed_by_totals()
  var tasks = List<Task>(), rows = List<Setting>()
  for at, line in day.lines {
    invariant time_of(tasks) == day.lines[..at].sum(done => hours.time_in(amounts_of(done, day)))
    invariant activity_time(tasks) >= lines.sum_of(day.lines[..at], :activity_time)
    invariant unmarked_time(tasks) <= lines.sum_of(day.lines[..at], :unmarked_time)

    if day.is_work(at) {
      tasks.append(tasks_in(line, if uses_totals { line.total } else { line.hours }))
      rows.extend(line.settings)
    }
  }

  (tasks, rows)
}

// Returns the last task that has a number, with those above and below it.
fn cut_at_last_number(tasks: [Task]) -> (List<Task>, Task, List<Task>)? {
  claim if result is some((above, last, below)) {
    tasks == above + [last] + below and last.amounts.size > 0 and readable_time(below) == 0
  }

  at = try tasks.find_last_where(task => not task.amounts.is_empty())
  (copy tasks[..at], tasks[at], copy tasks[at + 1..])
}

// Two shorter numbers that are equal may well be the halves of a day.
const shortest_whole_day = 5 * 60

// A row that has only a number is a total if it's the sum of several rows above it, or repeats a
// whole day's only hours.
fn is_bare_total(task: Task, above: [Task], earlier_days: Int) -> Bool {
  claim if result {
    task.is_readable()
      and not marks.have_activity(task.rows)
      and is_sum(hours.time_in(task.amounts), readable_time(above), earlier_days)
  }

  minutes = task.minutes() else return false
  times = above.filter_map(other => other.minutes())
  is_whole_day = minutes >= shortest_whole_day and above.count(other => other.has_number()) == 1
  not task.rows.any(row => row.has_activity)
    and not times.is_empty()
    and ((times.size > 1 or is_whole_day) and minutes == times.sum()
      or earlier_days > 0 and minutes == earlier_days + times.sum())
}

fn Task.has_number(self) -> Bool { @amounts.any(amount => amount.is_number) }

// Returns true if a side cell of the task's own has a mark that's nowhere in the rows above it.
// `remark` is what their day's label says.
fn Task.has_new_mark(self, plan: Plan, remark: Str, above: [Task]) -> Bool {
  [Sign.school_mark, :leave_mark].any(mark => {
    @rows.any(row => row.writes(mark))
      and not above.any(other => other.rows.any(row => row.is_marked(mark)))
      and not above.any(other => marks.signs_in(plan, other.activity).has(mark))
      and not marks.signs_in(plan, remark).has(mark)
  })
}

spec fn is_sum(minutes: Int, day: Int, earlier_days: Int) -> Bool {
  minutes == day or minutes == earlier_days + day
}

// That's no total, the day's or the week's, or the day's and then another.
spec fn are_totals(minutes: Int, day: Int, earlier_days: Int) -> Bool {
  minutes == 0 or is_sum(minutes, day, earlier_days) or is_sum(minutes - day, day, earlier_days)
}

// A day's numbers may end with its own total, the week's or both.
fn without_bare_totals(plan: Plan, remark: Str, tasks: [Task], earlier_days: Int) -> List<Task> {
  claim are_totals(time_of(tasks) - time_of(result), readable_time(result), earlier_days)
  claim time_of(result) <= time_of(tasks) and unmarked_time(result) <= unmarked_time(tasks)
  claim activity_time(result) == activity_time(tasks)
  claim every task in result { tasks.has(task) }
  claim every task in tasks {
    result.has(task) or task.is_readable() and not marks.have_activity(task.rows)
  }

  claim time_of(result) == time_of(tasks)
    or any task in tasks { task.amounts.size > 0 and not marks.have_activity(task.rows) }

  (above, last, below) = cut_at_last_number(tasks) else return copy tasks
  if last.has_new_mark(plan, remark, above) { return copy tasks }
  if cut_at_last_number(above) is some((further_up, before, between))
      and not before.has_new_mark(plan, remark, further_up)
      and is_bare_total(before, further_up, 0)
      and is_bare_total(last, further_up, earlier_days) {
    return further_up + between + below
  }

  if is_bare_total(last, above, earlier_days) { above + below } else { copy tasks }
}

// If a day gives its hours only once, they're for all that was done that day, in all its `rows`.
fn sharing_hours(tasks: [Task], rows: [Setting]) -> List<Task> {
  proved require every task in tasks {
    every row in task.rows { rows.has(row) }
  }

  claim time_of(result) == time_of(tasks) and readable_time(result) == readable_time(tasks)
  claim unmarked_time(result) <= unmarked_time(tasks)
  claim every task in result { tasks.has(task) or task.rows == rows }
  claim every task in tasks {
    every amount in task.amounts { has_amount(result, amount) }
  }

  [timed] = tasks.filter(task => not task.amounts.is_empty()) else return copy tasks
  prove tasks.has(timed) and every task in tasks { task == timed or task.amounts.size == 0 }
  prove time_of(tasks) == time_of([timed])
  prove unmarked_time(tasks) == unmarked_time([timed])
  activities = tasks.map(task => task.activity).filter(activity => not activity.is_empty())
  [Task { ..timed, activity: activities.join("; "), rows }]
}

fn Task.is_only_workshop(self) -> Bool { @amounts.is_empty() and marks.is_workshop(@activity) }

// The day's remark and its lines with no hours lead in the tasks below them. A line "Betrieb" ends
// those lines that are school, and is then left out. Dittos are read here, since they can be such
// lines too.
fn with_lead_ins(plan: Plan, label: Label, tasks: [Task], edit memory: Memory) -> List<Task> {
  claim time_of(result) == time_of(tasks) and readable_time(result) == readable_time(tasks)
  claim unmarked_time(result) == unmarked_time(tasks)
  claim ditto.follow_in_turn((old memory).words(), result, label)
  claim memory.words() == ditto.last_words((old memory).words(), result, label)
  claim every task in result {
    any written in tasks {
      task == Task { ..written, lead_in: task.lead_in, repeats: task.repeats }
    }
  }

  claim every written in tasks {
    written.is_only_workshop() or any task in result {
      task == Task { ..written, lead_in: task.lead_in, repeats: task.repeats }
    }
  }

  claim every task in tasks {
    every amount in task.amounts { has_amount(result, amount) }
  }

  var led = List<Task>(), lead_in = label.remark, without_school = label.remark
  for written in tasks {
    invariant ditto.follow_in_turn((old memory).words(), led, label)
    invariant memory.words() == ditto.last_words((old memory).words(), led, label)

    if lead_in != without_school and written.is_only_workshop() {
      lead_in = without_school
      memory.name_workshop()
      continue
    }

    var task = Task { ..written, lead_in, repeats: none }
    memory.follow(plan, label, edit task)
    led.push(task)
    if task.has_number() { continue }
    lead_in.add(" {task.wording()}")
    if classify.verdict(plan, "", task.wording(), :unmarked) is not :school {
      without_school.add(" {task.wording()}")
    }
  }

  led
}

// `earlier_days` has the minutes that the week's days above this one came to, and `memory`
// what a ditto would stand for after them.
pub fn of(plan: Plan, day: Day, earlier_days: Int, edit memory: Memory) -> List<Task> {
  // The tasks have all of the day's time, once. What's left out are sums of the rest, and stands
  // beside no activity.
  claim are_totals(time_on(day) - time_of(result), readable_time(result), earlier_days)
  claim lines.sum_of(day.lines, :activity_time) <= time_of(result) <= time_on(day)
  claim every line in day.lines {
    every amount in amounts_of(line, day) {
      if amount.minutes is none {
        any task in result { task.amounts.has(amount) }
      }
    }
  }

  claim time_of(result) == time_on(day) or has_bare_number(day)

  // No activity and no hours are parted from their rows' marks.
  claim every task in result {
    task.amounts.size == 0 and task.activity.size == 0 or has_own_rows(task, day)
  }

  claim unmarked_time(result) <= lines.sum_of(day.lines, :unmarked_time)

  // Each ditto repeats the nearest words above it.
  claim ditto.follow_in_turn((old memory).words(), result, day.label)
  claim memory.words() == ditto.last_words((old memory).words(), result, day.label)

  (written, rows) = tasks_of(day)
  var tasks =
    sharing_hours(without_bare_totals(plan, day.label.remark, written, earlier_days), rows)

  // These come after the hours are settled, so that a mark can't add or lose any.
  for row in day.settings() {
    if row.is_bare_mark() and not tasks.any(task => Standing.of(task.rows) == Standing.of([row])) {
      tasks.push(Task { activity: "", amounts: [], rows: [row] })
    }
  }

  if tasks.is_empty() and not day.label.remark.is_empty() {
    tasks.push(Task { activity: "", amounts: [], rows: day.settings() })
  }

  prove time_of(tasks) == time_on(day) or has_bare_number(day)

  with_lead_ins(plan, day.label, tasks, edit memory)
}
