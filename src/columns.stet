// Finds a table's day, activity and hours columns, by their headings or else by what they hold.
part row_cells

import ./contents { have_no_hours, is_day, is_hours, may_be_hours, names_weekday }
import ./document { Cell, Row }
import ./headings { Headings, Role }
import ./hours { Unit }
import ./marks
import ./plan { Plan }
import ./subjects { Subjects }
import ./words

// A column of times of day has no `unit`.
data Column {
  start: Int,
  end: Int,
  role: Role,
  headings: Headings = Headings {},
  unit: Unit? = :hour,
  holds_breaks: Bool = false,
}

// A loose one was found in rows that have no headings and no hours.
pub type Layout {
  columns: List<Column>,
  pub readonly subjects: Subjects = Subjects {},
  pub readonly is_loose: Bool = false,
}

// Such a column stays unknown, since it may describe the work, but it never has the hours.
fn Column.holds_jobs(self) -> Bool { @role is :unknown and @headings.any(headings.names_job) }

fn column_of(cell: Cell, role: Role) -> Column {
  Column { start: cell.column, end: cell.end(), role }
}

// Returns none if it's unclear which column has the activities or the hours. `upper` is a row of
// headings just above `heading`.
pub fn Layout.under(plan: Plan, heading: Row, rows: [Row], upper: Row? = none) -> Layout? {
  all = headings.of(plan, heading, upper)
  mains: List<Text> = all.map(one => "{one.main(all)}")
  roles = subjects.roles_side_by_side(plan, mains)

  // Beside a column of hours, "Zeit" has the times of day.
  has_lengths = roles.count(role => role == :hours)
    > mains.count(text => headings.role_of(text) == :hours and headings.may_be_clock(text))
  var columns = List.filled_by(all.size, index => {
    own = all[index]
    role = match roles[index] {
      :day | :unknown if own.any(headings.names_check) => Role.checked
      _ if has_lengths and headings.may_be_clock(mains[index]) => Role.other
      else => roles[index]
    }

    Column {
      ..column_of(heading.cells[index], role),
      headings: own,
      holds_breaks: role is :other and own.any(headings.names_break),
    }
  })

  // A column whose heading names no unit follows one that counts minutes.
  counts_minutes =
    columns.any(column => column.role == :hours and column.headings.unit() == :minute)
  for index, edit column in columns {
    column.unit = column.headings.unit()
    if column.unit is none and not headings.names_clock(mains[index]) {
      column.unit = if counts_minutes { :minute } else { :hour }
    }
  }

  Layout { columns }.completed(plan, rows)
}

// Finds the columns of rows that have no heading.
pub fn Layout.guess(plan: Plan, rows: [Row]) -> Layout? {
  fullest = try rows.max_by(row => (row.cells.any(cell => is_day(plan, cell)), row.cells.size))
  columns = fullest.cells.map(cell => column_of(cell, :unknown))
  Layout { columns, is_loose: have_no_hours(rows) }.completed(plan, rows)
}

pub fn Layout.has(self, role: Role) -> Bool { @columns.any(column => column.role == role) }

pub fn Layout.headings(self) -> List<Headings> { @columns.map(column => column.headings) }

fn Layout.with_role(self, role: Role) -> List<Int> {
  var found = List<Int>()
  for index, column in @columns {
    if column.role == role { found.push(index) }
  }

  found
}

// Gives each role that no heading names to the unknown column whose cells look like it.
fn Layout.completed(take self, plan: Plan, rows: [Row]) -> Layout? {
  var filled = List.filled(@columns.size, List<Cell>())
  for row in rows {
    for index, cell in row.cells {
      if not cell.lines.is_empty() and @place_of(row, index) is some(place) {
        filled[place].push(cell)
      }
    }
  }

  for place in @with_role(:unknown) {
    days = filled[place].count(cell => is_day(plan, cell))
    if days * 2 > filled[place].size or days >= 2 and not @has(:day) { @columns[place].role = :day }
  }

  for place in @unnamed_work(filled) { @columns[place].role = :activity }

  numeric = @with_role(:unknown).filter(place => {
    filled[place].count(cell => is_hours(cell)) * 2 > filled[place].size
  })

  if not @has(:hours) {
    totals = @with_role(:total)
    unnamed = numeric.filter(place => not @columns[place].holds_jobs())
    candidates = if unnamed.is_empty() { totals[..] } else { unnamed[..] }
    if candidates.size > 1 { return none }
    if candidates is [place] { @columns[place].role = :hours }
  }

  if not @has(:activity) {
    prose = @with_role(:unknown).filter(place => not numeric.has(place))
    place = try prose.max_by(place => filled[place].sum(cell => cell.text().size))
    @columns[place].role = :activity
  }

  @subjects = @subjects_so_far()
  self
}

fn Layout.subjects_so_far(self) -> Subjects {
  Subjects.of(@headings(), @columns.map(column => column.role))
}

// Returns the columns under Vormittag and Nachmittag, and under Betrieb if there's one of school.
// Those headings say nothing if another names the workshop's activities, or if they head times.
fn Layout.unnamed_work(self, filled: [List<Cell>]) -> List<Int> {
  known = @subjects_so_far()
  if not known.workshop.is_empty() { return [] }
  school = known.school.filter(place => @columns[place].role is :activity | :unknown)
  places = @with_role(:unknown).filter(place => {
    @columns[place].headings.any(
      text => headings.names_half_day(text) or not school.is_empty() and marks.is_workshop(text)
    )
  })

  cells = (places + school)
    .flat_map(place => filled[place])
    .filter(cell => not words.is_dash(cell.text()))
  if cells.count(cell => may_be_hours(cell)) * 2 > cells.size { [] } else { places }
}
