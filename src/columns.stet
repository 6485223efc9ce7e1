// Finds a table's day, activity and hours columns, by their headings or else by what they hold.
part row_cells

import ./contents { have_no_hours, is_day, is_hours, may_be_hours, names_weekday }
import ./document { Cell, Row }
import ./headings { Headings, Role }
import ./hours { Unit }
import ./marks
import ./plan { Plan }
import ./words

// A column of times of day has no `unit`.
data Column {
  start: Int,
  end: Int,
  role: Role,
  headings: Headings = Headings {},
  unit: Unit? = :hour,
  holds_breaks: Bool = false,
}

// A loose one was found in rows that have no headings and no hours.
pub type Layout { columns: List<Column>, pub readonly is_loose: Bool = false }

// Such a column stays unknown, since it may describe the work, but it never has the hours.
fn Column.holds_jobs(self) -> Bool { @role is :unknown and @headings.any(headings.names_job) }

fn column_of(cell: Cell, role: Role) -> Column {
  Column { start: cell.column, end: cell.end(), role }
}

// "Schule (Std.)" heads hours if the workshop's have a column too.
pub fn roles_under(plan: Plan, mains: [Text]) -> List<Role> {
  roles = mains.map(text => headings.role_of(text))
  timed = mains.filter(
    text => headings.has_unit_and_word(text)
      or headings.role_of(text) == :hours and not headings.may_be_clock(text)
  )

  school = timed.filter(text => marks.speaks_of_school(plan, text))
  workshop = timed.filter(text => {
    not school.has(text) and (headings.role_of(text) == :hours or headings.mentions_workshop(text))
  })

  if school.is_empty() or workshop.is_empty() { return roles }
  List.filled_by(mains.size, at => {
    is_paired = school.has(mains[at]) or workshop.has(mains[at])
    if is_paired and roles[at] is :activity | :unknown { Role.hours } else { roles[at] }
  })
}

// Returns none if it's unclear which column has the activities or the hours. `upper` is a row of
// headings just above `heading`.
pub fn Layout.under(plan: Plan, heading: Row, rows: [Row], upper: Row? = none) -> Layout? {
  all = headings.of(heading, upper)
  mains: List<Text> = all.map(one => "{one.main(all)}")
  roles = roles_under(plan, mains)

  // Beside a column of hours, "Zeit" has the times of day.
  has_lengths = roles.count(role => role == :hours)
    > mains.count(text => headings.role_of(text) == :hours and headings.may_be_clock(text))
  var columns = List.filled_by(all.size, index => {
    own = all[index]
    role = match roles[index] {
      :day | :unknown if own.any(headings.names_check) => Role.checked
      _ if has_lengths and headings.may_be_clock(mains[index]) => Role.other
      else => roles[index]
    }

    Column {
      ..column_of(heading.cells[index], role),
      headings: own,
      holds_breaks: role is :other and own.any(headings.names_break),
    }
  })

  // A column whose heading names no unit follows one that counts minutes.
  counts_minutes =
    columns.any(column => column.role == :hours and column.headings.unit() == :minute)
  for index, edit column in columns {
    column.unit = column.headings.unit()
    if column.unit is none and not headings.names_clock(mains[index]) {
      column.unit = if counts_minutes { :minute } else { :hour }
    }
  }

  Layout { columns }.completed(plan, rows)
}

// Finds the columns of rows that have no heading.
pub fn Layout.guess(plan: Plan, rows: [Row]) -> Layout? {
  fullest = try rows.max_by(row => (row.cells.any(cell => is_day(plan, cell)), row.cells.size))
  columns = fullest.cells.map(cell => column_of(cell, :unknown))
  Layout { columns, is_loose: have_no_hours(rows) }.completed(plan, rows)
}

pub fn Layout.has(self, role: Role) -> Bool { @columns.any(column => column.role == role) }

pub fn Layout.headings(self) -> List<Headings> { @columns.map(column => column.headings) }

pub fn Layout.with_role(self, role: Role) -> List<Int> {
  var found = List<Int>()
  for index, column in @columns {
    if column.role == role { found.push(index) }
  }

  found
}

// Gives each role that no heading names to the unknown column whose cells look like it.
fn Layout.completed(take self, plan: Plan, rows: [Row]) -> Layout? {
  var filled = List.filled(@columns.size, List<Cell>())
  for row in rows {
    for index, cell in row.cells {
      if not cell.lines.is_empty() and @place_of(row, index) is some(place) {
        filled[place].push(cell)
      }
    }
  }

  for place in @with_role(:unknown) {
    days = filled[place].count(cell => is_day(plan, cell))
    if days * 2 > filled[place].size or days >= 2 and not @has(:day) { @columns[place].role = :day }
  }

  for place in @unnamed_work(plan, filled) { @columns[place].role = :activity }

  numeric = @with_role(:unknown).filter(place => {
    filled[place].count(cell => is_hours(cell)) * 2 > filled[place].size
  })

  if not @has(:hours) {
    totals = @with_role(:total)
    unnamed = numeric.filter(place => not @columns[place].holds_jobs())
    candidates = if unnamed.is_empty() { totals[..] } else { unnamed[..] }
    if candidates.size > 1 { return none }
    if candidates is [place] { @columns[place].role = :hours }
  }

  if not @has(:activity) {
    prose = @with_role(:unknown).filter(place => not numeric.has(place))
    place = try prose.max_by(place => filled[place].sum(cell => cell.text().size))
    @columns[place].role = :activity
  }

  self
}

// Returns the columns under Vormittag and Nachmittag, and under Betrieb if there's one of school.
// Those headings say nothing if another names the workshop's activities, or if they head times.
fn Layout.unnamed_work(self, plan: Plan, filled: [List<Cell>]) -> List<Int> {
  (named, unknown) = (@with_role(:activity), @with_role(:unknown))
  school = (named + unknown).filter(place => @columns[place].headings.is_school(plan))
  if named.any(place => not school.has(place)) { return [] }
  places = unknown.filter(place => {
    @columns[place].headings.any(
      text => headings.names_half_day(text) or not school.is_empty() and marks.is_workshop(text)
    )
  })

  cells = (places + school)
    .flat_map(place => filled[place])
    .filter(cell => not words.is_dash(cell.text()))
  if cells.count(cell => may_be_hours(cell)) * 2 > cells.size { [] } else { places }
}

// The columns whose heading is a school mark, and the activity columns whose heading isn't. The
// columns of hours are divided too, if just some of their headings speak of school.
pub data Subjects {
  school: List<Int>,
  workshop: List<Int>,
  school_hours: List<Int>,
  workshop_hours: List<Int>,
}

pub fn Subjects.of(plan: Plan, layout: Layout) -> Subjects {
  var school = List<Int>(), school_hours = List<Int>(), workshop_hours = List<Int>()
  timed = layout.with_role(:hours)
  for place, own in layout.headings() {
    if own.is_school(plan) { school.push(place) }
    if not timed.has(place) { continue }
    if own.any(text => marks.speaks_of_school(plan, text)) {
      school_hours.push(place)
    } else {
      workshop_hours.push(place)
    }
  }

  if school_hours.is_empty() or workshop_hours.is_empty() {
    school_hours.clear()
    workshop_hours.clear()
  }

  school.retain(place => not school_hours.has(place))
  workshop = layout.with_role(:activity).filter(place => not school.has(place))
  Subjects { school, workshop, school_hours, workshop_hours }
}
