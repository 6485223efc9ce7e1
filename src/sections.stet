// Finds which rows head a table, and divides it into the sections below them. The less a row says,
// the more its place has to say for it:
//
// - One that names its columns heads a section wherever it stands (`heads_section`).
// - A barer one may still be the first row of a table (`layout_under_bare_first_row`).
// - A barer one yet may be the lower of two rows of headings (`is_bare_second_row`).
import ./columns { Layout }
import ./contents { has_only_words, is_day, is_hours, may_be_hours }
import ./document { Row }
import ./headings { Role, roles_in }
import ./labels
import ./marks
import ./plan { Plan }
import ./subjects
import ./time_words

// Some rows of a table, and the row of headings that they're under. `upper` is another just above
// it.
pub data Section { heading: Row?, rows: List<Row>, upper: Row? = none }

pub spec fn is_heading_in(plan: Plan, rows: [Row], row: Row) -> Bool {
  heads_section(plan, row, Outline.of(plan, rows))
}

pub fn of(plan: Plan, rows: [Row]) -> List<Section> {
  claim result.flat_map(section => section.rows)
    == rows.filter(row => not is_heading_in(plan, rows, row))

  outline = Outline.of(plan, rows)
  var found: List<Section> = [Section { heading: none, rows: [] }]
  for at, row in rows {
    invariant found.size > 0
      and found.flat_map(section => section.rows)
        == rows[..at].filter(done => not is_heading_in(plan, rows, done))

    if heads_section(plan, row, outline) {
      above = found[found.size - 1]
      found.push(Section {
        heading: row,
        rows: [],
        upper: if above.rows.is_empty() { above.heading } else { none },
      })
    } else {
      found[found.size - 1].rows.push(row)
    }
  }

  found
}

// What a row of headings names. A school mark counts beside the hours, but not beside "Datum",
// where the school signs. Such a row may be an entry too, so it takes more to head a section.
type Named = two_columns | school_and_hours

// Judges the row by itself, whatever table it's in.
pub fn looks_like_headings(plan: Plan, row: Row) -> Bool { named_by(plan, row) is not none }

fn named_by(plan: Plan, row: Row) -> Named? {
  roles = roles_in(row)
  named: Named = if names_two_columns(plan, row, roles) {
    :two_columns
  } else if names_school_and_hours(plan, row, roles) {
    :school_and_hours
  } else {
    return none
  }

  if records_day_or_time(plan, row, roles) { none } else { named }
}

// `roles` are those that the row's cells name by themselves. With just one of those, the second may
// take two cells to name, as "Vormittag | Nachmittag" does.
fn names_two_columns(plan: Plan, row: Row, roles: [Role]) -> Bool {
  count = count_that_matter(roles)
  if count != 1 { return count > 1 }
  texts = row.cells.map(cell => cell.text())
  has_two_activities = texts.count(text => headings.names_half_day(text)) >= 2
    or roles.has(:hours)
      and texts.any(text => marks.is_workshop(text))
      and texts.any(text => marks.is_school(plan, text))
  has_two_activities and not roles.has(:activity)
    or count_that_matter(subjects.roles_side_by_side(plan, texts)) > 1
}

fn count_that_matter(roles: [Role]) -> Int {
  [Role.day, :activity, :hours, :total].count(role => roles.has(role))
}

fn names_school_and_hours(plan: Plan, row: Row, roles: [Role]) -> Bool {
  roles.any(role => role is :hours | :total)
    and row.cells.any(cell => marks.is_school(plan, cell.text()))
    and has_only_words(plan, row)
    and not labels.is_total(row.text())
}

// A day is only out of place beside a heading for days, since it may head its own table.
fn records_day_or_time(plan: Plan, row: Row, roles: [Role]) -> Bool {
  row.cells.any(cell => {
    is_hours(cell) or if roles.has(:day) { is_day(plan, cell) } else { may_be_hours(cell) }
  })
}

// What a whole table says about which of its rows are headings.
type Outline {
  top: Row?,          // Its first row of headings that has one for the days, or else its first.
  prints_unit: Bool,  // It has hours such as "8 Std.", so each row may come with that unit.
}

fn Outline.of(plan: Plan, rows: [Row]) -> Outline {
  printed = rows.find_where(row => has_hours_with_unit(row))
  top = rows.first_where(row => roles_in(row).has(:day) and looks_like_headings(plan, row))
    else rows[..(printed else rows.size)].first_where(row => looks_like_headings(plan, row))
  Outline { top, prints_unit: printed is not none }
}

fn has_hours_with_unit(row: Row) -> Bool {
  row.cells.any(cell => {
    cell.lines is [.., last]
      and last.cut_last(' ').1 is some(unit)
      and is_printed_unit(unit)
      and is_hours(cell)
  })
}

fn is_printed_unit(text: Str) -> Bool { time_words.is_printed(text.lower_ascii().trim_suffix(".")) }

// "Montag | Tätigkeit | Std." heads a day's table, but is an entry in one with a column of days.
fn heads_section(plan: Plan, row: Row, outline: Outline) -> Bool {
  named = named_by(plan, row) else return false
  has_days = outline.top is some(top) and roles_in(top).has(:day)
  if has_days and row.cells.any(cell => is_day(plan, cell)) { return false }
  match named {
    :two_columns => true
    :school_and_hours => outline.top == row or not may_be_line_of_school(row, outline)
  }
}

// Further down a table, a line of school may have the form's "Std.", or name a total that's left
// empty.
fn may_be_line_of_school(row: Row, outline: Outline) -> Bool {
  outline.prints_unit and row.cells.any(cell => is_printed_unit(cell.text()))
    or outline.top is some(top) and moves_hours(row, top)
}

fn moves_hours(row: Row, top: Row) -> Bool {
  if row.cells.size != top.cells.size { return false }
  above = roles_in(top)
  for index, role in roles_in(row) {
    if role is :hours | :total and above[index] is :hours | :total { return false }
  }

  true
}

// Returns the layout of `rows` if they begin with "Tag | Berufsschule | Aufwand" or
// "Datum | Arbeit | Aufwand | Geprüft". Such a row only heads a table that has days and hours.
pub fn layout_under_bare_first_row(plan: Plan, rows: [Row]) -> Layout? {
  first = try rows.first()
  may_head = roles_in(first).has(:day)
    and has_only_words(plan, first)
    and first.cells.any(
      cell => marks.is_school(plan, cell.text()) or headings.names_check(cell.text())
    )
  if not may_head or contents.first_day(plan, rows) is none { return none }
  layout = try Layout.under(plan, first, rows[1..])
  if layout.has(:hours) { layout } else { none }
}

// Returns true for " | | (Minuten)" or " | | Betrieb | Schule", just under `heading`.
fn is_bare_second_row(plan: Plan, heading: Row, row: Row) -> Bool {
  row.cells.size >= heading.cells.size
    and (row.cells.any(cell => headings.is_only_minutes(cell.text()))
      or row.cells.size > heading.cells.size
        and row.cells.any(cell => headings.mentions_workshop(cell.text()))
        and row.cells.any(cell => marks.speaks_of_school(plan, cell.text())))
    and has_only_words(plan, row)
}

// Returns none if the section has no headings, or they leave its columns unclear.
pub fn Section.layout(self, plan: Plan) -> Layout? {
  heading = try @heading
  if @upper is none and @rows is [first, ..] and is_bare_second_row(plan, heading, first) {
    return Layout.under(plan, first, @rows[1..], upper: heading)
  }

  Layout.under(plan, heading, @rows, @upper)
}
