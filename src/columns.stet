// Finds a table's day, activity and hours columns, by their headings or else by what they hold.
part row_cells

import ./contents { have_no_hours, is_day, is_hours, may_be_hours, names_weekday, has_only_words }
import ./document { Cell, Row }
import ./hours { Unit }
import ./labels
import ./marks
import ./plan { Plan }
import ./time_words
import ./words

// `total` is the column in which the chambers' forms repeat each day's sum. `checked` has the
// master's own dates. Nothing has said yet what an `unknown` column is.
pub type Role = day | activity | hours | total | checked | other | unknown

// What heads a column. `upper` is empty unless there are two rows of headings.
pub data Headings { lower: Text = "", upper: Text = "" }

pub fn Headings.any(self, test: fn(Str) -> Bool) -> Bool { test(@lower) or test(@upper) }

pub fn Headings.is_school(self, plan: Plan) -> Bool { @any(text => marks.is_school(plan, text)) }

// A column of times of day has no `unit`.
data Column {
  start: Int,
  end: Int,
  role: Role,
  headings: Headings = Headings {},
  unit: Unit? = :hour,
  holds_breaks: Bool = false,
}

// A loose one was found in rows that have no headings and no hours.
pub type Layout { columns: List<Column>, pub readonly is_loose: Bool = false }

const day_headings: [Str] = ["tag", "tage", "wochentag", "arbeitstag", "datum"]

// These hold numbers or prose, and so could be mistaken for the hours or the activity.
const other_headings: [Str] = [
  "nr", "lfd", "pos", "lf", "lernfeld", "note", "pause", "beginn", "ende", "von", "bis",
  "abteilung", "ausbildungsabteilung", "bemerkung", "bemerkungen", "ort", "unterschrift",
]

const activity_stems: [Str] = [
  "taetigkeit", "arbeiten", "beschreibung", "inhalt", "aufgabe", "unterricht", "themen", "gemacht",
]

fn role_of(heading: Str) -> Role {
  names = words.split(heading).filter(word => word is not "anzahl" | "der" | "geleistete")
  first = names.first() else return :unknown
  if labels.is_total(heading) or first == "ges" { return :total }
  if day_headings.has(first) { return :day }
  if time_words.heads_hours(first) { return :hours }
  if other_headings.has(first) { return :other }
  if names.any(word => activity_stems.any(stem => word.contains(stem))) {
    :activity
  } else {
    :unknown
  }
}

const job_headings: [Str] = ["auftrag", "auftragsnr", "auftragsnummer", "kommission", "projekt"]

fn names_job(heading: Str) -> Bool { job_headings.has(words.split(heading).first() else "") }

fn names_check(heading: Str) -> Bool { words.split(heading).first() is some("geprueft") }

pub fn begins_with_check(row: Row) -> Bool {
  row.cells is [first, ..] and names_check(first.text())
}

fn names_half_day(heading: Str) -> Bool {
  words.split(heading).first() is some("vormittag" | "vormittags" | "nachmittag" | "nachmittags")
}

// Such a column stays unknown, since it may describe the work, but it never has the hours.
fn Column.holds_jobs(self) -> Bool {
  @role is :unknown and (names_job(@headings.lower) or names_job(@headings.upper))
}

fn roles_in(row: Row) -> List<Role> { row.cells.map(cell => role_of(cell.text())) }

fn count_that_matter(roles: [Role]) -> Int {
  [Role.day, :activity, :hours, :total].count(role => roles.has(role))
}

// `roles` are those that the row's cells name by themselves.
fn names_two(plan: Plan, row: Row, roles: [Role]) -> Bool {
  count = count_that_matter(roles)
  if count != 1 { return count > 1 }
  texts = row.cells.map(cell => cell.text())
  has_two_subjects = texts.count(text => names_half_day(text)) >= 2
    or roles.has(:hours)
      and texts.any(text => marks.is_workshop(text))
      and texts.any(text => marks.is_school(plan, text))
  has_two_subjects and not roles.has(:activity) or count_that_matter(roles_under(plan, texts)) > 1
}

// A row of headings names at least two of the columns that matter, and records no time itself. A
// school mark is one of the two beside the hours, but not beside "Datum", where the school signs.
pub fn is_heading(plan: Plan, row: Row) -> Bool {
  roles = roles_in(row)
  (names_two(plan, row, roles)
      or roles.any(role => role is :hours | :total) and may_head_school(plan, row))
    and not row.cells.any(cell => is_hours(cell))
    and not row.cells.any(cell => if roles.has(:day) {
      is_day(plan, cell)
    } else {
      may_be_hours(cell)
    })
}

fn may_head_school(plan: Plan, row: Row) -> Bool {
  row.cells.any(cell => marks.is_school(plan, cell.text()))
    and has_only_words(plan, row)
    and not labels.is_total(row.text())
}

// Returns true for "Tag | Berufsschule | Aufwand" or "Datum | Arbeit | Aufwand | Geprüft". Such a
// row only heads a table that's known to have days and hours.
pub fn may_be_top(plan: Plan, row: Row) -> Bool {
  roles_in(row).has(:day)
    and has_only_words(plan, row)
    and row.cells.any(cell => marks.is_school(plan, cell.text()) or names_check(cell.text()))
}

// What a whole table says about which of its rows are headings.
pub type Outline {
  top: Row?,          // Its first row of headings that has one for the days, or else its first.
  prints_unit: Bool,  // It has hours such as "8 Std.", so each row may come with that unit.
}

fn is_printed_unit(text: Str) -> Bool { time_words.is_printed(text.lower_ascii().trim_suffix(".")) }

fn has_hours_with_unit(row: Row) -> Bool {
  row.cells.any(cell => {
    cell.lines is [.., last]
      and last.cut_last(' ').1 is some(unit)
      and is_printed_unit(unit)
      and is_hours(cell)
  })
}

pub fn Outline.of(plan: Plan, rows: [Row]) -> Outline {
  printed = rows.find_where(row => has_hours_with_unit(row))
  top = rows.first_where(row => roles_in(row).has(:day) and is_heading(plan, row))
    else rows[..(printed else rows.size)].first_where(row => is_heading(plan, row))
  Outline { top, prints_unit: printed is not none }
}

// "Montag | Tätigkeit | Std." heads a day's table, but is an entry in one that has a column of
// days. Further down, a row of school may have the form's "Std.", or name a total that's left
// empty.
pub fn is_table_heading(plan: Plan, row: Row, outline: Outline) -> Bool {
  if not is_heading(plan, row) { return false }
  has_days = outline.top is some(top) and roles_in(top).has(:day)
  if has_days and row.cells.any(cell => is_day(plan, cell)) { return false }
  if names_two(plan, row, roles_in(row)) or outline.top == row { return true }
  not (outline.prints_unit and row.cells.any(cell => is_printed_unit(cell.text())))
    and not (outline.top is some(top) and moves_hours(row, top))
}

fn moves_hours(row: Row, top: Row) -> Bool {
  if row.cells.size != top.cells.size { return false }
  above = roles_in(top)
  for index, role in roles_in(row) {
    if role is :hours | :total and above[index] is :hours | :total { return false }
  }

  true
}

pub fn mentions_hours(row: Row) -> Bool { roles_in(row).has(:hours) }

fn column_of(cell: Cell, role: Role) -> Column {
  Column { start: cell.column, end: Int(cell.column) + cell.width, role }
}

fn may_be_clock(heading: Str) -> Bool {
  words.split(heading).first() is some(word) and time_words.may_be_clock(word)
}

const clock_words: [Str] = ["uhr", "uhrzeit", "von", "ab", "bis", "ende", "arbeitsende", "endzeit"]
const clock_stems: [Str] = ["beginn", "anfang", "start"]

fn names_clock(heading: Str) -> Bool {
  words.split(heading)
    .any(word => clock_words.has(word) or clock_stems.any(stem => word.contains(stem)))
}

// A compound such as "Gesamtstunden" only names the unit if no word does by itself.
fn unit_named(heading: Str) -> Unit? {
  names = words.split(heading)
  if names.any(word => time_words.unit_of(word) == :hour) { return :hour }
  if names.any(word => time_words.unit_of(word) == :minute) { return :minute }
  if names.any(word => word.contains("stunden")) { :hour } else { none }
}

fn is_only_minutes(heading: Str) -> Bool {
  time_words.unit_of(words.plain(heading).trim_prefix("in ")) == :minute
}

fn mentions_workshop(heading: Str) -> Bool { words.plain(heading).contains("betrieb") }

// A row such as " | | (Minuten)" or " | | Betrieb | Schule" is too bare to be a row of headings,
// except just under one.
pub fn adds_headings(plan: Plan, heading: Row, row: Row) -> Bool {
  row.cells.size >= heading.cells.size
    and (row.cells.any(cell => is_only_minutes(cell.text()))
      or row.cells.size > heading.cells.size
        and row.cells.any(cell => mentions_workshop(cell.text()))
        and row.cells.any(cell => marks.speaks_of_school(plan, cell.text())))
    and has_only_words(plan, row)
}

fn cell_above(upper: Row, lower: Row, index: Int) -> Cell? {
  if upper.cells.size == lower.cells.size { return upper.cells[index] }
  column = column_of(lower.cells[index], :unknown)
  upper.cells.first_where(cell => covers(column_of(cell, :unknown), column))
}

// A row that writes one of the upper headings out again starts afresh, wherever it has text. But
// "Datum" under Geprüft is still the master's.
fn headings_of(lower: Row, upper: Row?) -> List<Headings> {
  above = List.filled_by(lower.cells.size, index => {
    if upper is some(row) and cell_above(row, lower, index) is some(cell) {
      cell.text()
    } else {
      ""
    }
  })

  starts_afresh = lower.cells.any(cell => {
    not cell.is_continued and not cell.lines.is_empty() and above.has(cell.text())
  })

  List.filled_by(lower.cells.size, index => {
    text = lower.cells[index].text()
    is_replaced = starts_afresh and not text.is_empty() and not names_check(above[index])
    Headings { lower: text, upper: if is_replaced { "" } else { above[index] } }
  })
}

// Returns the heading that says what the column is. "Std." under "Gesamt" is a total, and "Betrieb"
// under "Tätigkeit" is the activity unless a heading beside it is.
fn Headings.main(self, all: [Headings]) -> Str {
  upper_role = role_of(@upper)
  is_upper = match role_of(@lower) {
    :unknown if upper_role is :hours | :total and names_job(@lower) => false
    :unknown => not all.any(other => other.upper == @upper and role_of(other.lower) == upper_role)
    :hours => upper_role is :total | :other
    else => false
  }

  if is_upper or @lower.is_empty() { @upper } else { @lower }
}

fn Headings.unit(self) -> Unit? { unit_named(@lower) else unit_named(@upper) }

// Returns true for "Schule (Std.)" or "Betriebsstunden", which have a unit and one other word.
fn has_unit_and_word(heading: Str) -> Bool {
  unit_named(heading) is not none
    and words.split(heading).count(word => word != "in" and time_words.unit_of(word) is none) == 1
}

// "Schule (Std.)" heads hours if the workshop's have a column too.
fn roles_under(plan: Plan, mains: [Text]) -> List<Role> {
  roles = mains.map(text => role_of(text))
  timed = mains.filter(
    text => has_unit_and_word(text) or role_of(text) == :hours and not may_be_clock(text)
  )

  school = timed.filter(text => marks.speaks_of_school(plan, text))
  workshop = timed.filter(text => {
    not school.has(text) and (role_of(text) == :hours or mentions_workshop(text))
  })

  if school.is_empty() or workshop.is_empty() { return roles }
  List.filled_by(mains.size, at => {
    is_paired = school.has(mains[at]) or workshop.has(mains[at])
    if is_paired and roles[at] is :activity | :unknown { Role.hours } else { roles[at] }
  })
}

// Returns none if it's unclear which column has the activities or the hours. `upper` is a row of
// headings just above `heading`.
pub fn Layout.under(plan: Plan, heading: Row, rows: [Row], upper: Row? = none) -> Layout? {
  all = headings_of(heading, upper)
  mains: List<Text> = all.map(headings => "{headings.main(all)}")
  roles = roles_under(plan, mains)

  // Beside a column of hours, "Zeit" has the times of day.
  has_lengths = roles.count(role => role == :hours)
    > mains.count(text => role_of(text) == :hours and may_be_clock(text))
  var columns = List.filled_by(all.size, index => {
    headings = all[index]
    role = match roles[index] {
      :day | :unknown if headings.any(names_check) => Role.checked
      _ if has_lengths and may_be_clock(mains[index]) => Role.other
      else => roles[index]
    }

    Column {
      ..column_of(heading.cells[index], role),
      headings,
      holds_breaks: role is :other and (names_break(headings.lower) or names_break(headings.upper)),
    }
  })

  // A column whose heading names no unit follows one that counts minutes.
  counts_minutes =
    columns.any(column => column.role == :hours and column.headings.unit() == :minute)
  for index, edit column in columns {
    column.unit = column.headings.unit()
    if column.unit is none and not names_clock(mains[index]) {
      column.unit = if counts_minutes { :minute } else { :hour }
    }
  }

  Layout { columns }.completed(plan, rows)
}

// Finds the columns of rows that have no heading.
pub fn Layout.guess(plan: Plan, rows: [Row]) -> Layout? {
  fullest = try rows.max_by(row => (row.cells.any(cell => is_day(plan, cell)), row.cells.size))
  columns = fullest.cells.map(cell => column_of(cell, :unknown))
  Layout { columns, is_loose: have_no_hours(rows) }.completed(plan, rows)
}

pub fn Layout.has(self, role: Role) -> Bool { @columns.any(column => column.role == role) }

pub fn Layout.headings(self) -> List<Headings> { @columns.map(column => column.headings) }

pub fn Layout.with_role(self, role: Role) -> List<Int> {
  var found = List<Int>()
  for index, column in @columns {
    if column.role == role { found.push(index) }
  }

  found
}

// Gives each role that no heading names to the unknown column whose cells look like it.
fn Layout.completed(take self, plan: Plan, rows: [Row]) -> Layout? {
  var filled = List.filled(@columns.size, List<Cell>())
  for row in rows {
    for index, cell in row.cells {
      if not cell.lines.is_empty() and @place_of(row, index) is some(place) {
        filled[place].push(cell)
      }
    }
  }

  for place in @with_role(:unknown) {
    days = filled[place].count(cell => is_day(plan, cell))
    if days * 2 > filled[place].size or days >= 2 and not @has(:day) { @columns[place].role = :day }
  }

  for place in @unnamed_work(plan, filled) { @columns[place].role = :activity }

  numeric = @with_role(:unknown).filter(place => {
    filled[place].count(cell => is_hours(cell)) * 2 > filled[place].size
  })

  if not @has(:hours) {
    totals = @with_role(:total)
    unnamed = numeric.filter(place => not @columns[place].holds_jobs())
    candidates = if unnamed.is_empty() { totals[..] } else { unnamed[..] }
    if candidates.size > 1 { return none }
    if candidates is [place] { @columns[place].role = :hours }
  }

  if not @has(:activity) {
    prose = @with_role(:unknown).filter(place => not numeric.has(place))
    place = try prose.max_by(place => filled[place].sum(cell => cell.text().size))
    @columns[place].role = :activity
  }

  self
}

// Returns the columns under Vormittag and Nachmittag, and under Betrieb if there's one of school.
// Those headings say nothing if another names the workshop's activities, or if they head times.
fn Layout.unnamed_work(self, plan: Plan, filled: [List<Cell>]) -> List<Int> {
  (named, unknown) = (@with_role(:activity), @with_role(:unknown))
  school = (named + unknown).filter(place => @columns[place].headings.is_school(plan))
  if named.any(place => not school.has(place)) { return [] }
  places = unknown.filter(place => {
    @columns[place].headings.any(
      text => names_half_day(text) or not school.is_empty() and marks.is_workshop(text)
    )
  })

  cells = (places + school)
    .flat_map(place => filled[place])
    .filter(cell => not words.is_dash(cell.text()))
  if cells.count(cell => may_be_hours(cell)) * 2 > cells.size { [] } else { places }
}

// The columns whose heading is a school mark, and the activity columns whose heading isn't. The
// columns of hours are divided too, if just some of their headings speak of school.
pub data Subjects {
  school: List<Int>,
  workshop: List<Int>,
  school_hours: List<Int>,
  workshop_hours: List<Int>,
}

pub fn Subjects.of(plan: Plan, layout: Layout) -> Subjects {
  var school = List<Int>(), school_hours = List<Int>(), workshop_hours = List<Int>()
  timed = layout.with_role(:hours)
  for place, headings in layout.headings() {
    if headings.is_school(plan) { school.push(place) }
    if not timed.has(place) { continue }
    if headings.any(text => marks.speaks_of_school(plan, text)) {
      school_hours.push(place)
    } else {
      workshop_hours.push(place)
    }
  }

  if school_hours.is_empty() or workshop_hours.is_empty() {
    school_hours.clear()
    workshop_hours.clear()
  }

  school.retain(place => not school_hours.has(place))
  workshop = layout.with_role(:activity).filter(place => not school.has(place))
  Subjects { school, workshop, school_hours, workshop_hours }
}
