// Tells what cells and rows hold, from their text alone.
import ./document { Cell, Row }
import ./hours
import ./labels { Label }
import ./plan { Plan }

// A line such as "7.5" could also be read as a date.
pub fn is_hours(cell: Cell) -> Bool {
  not cell.lines.is_empty() and cell.lines.all(line => hours.parse(line, :minute) is not none)
}

// Returns true for hours that can't be read too.
pub fn may_be_hours(cell: Cell) -> Bool {
  claim if is_hours(cell) { result }

  is_hours(cell) or hours.looks_like_time(cell.text()) and not labels.has_real_date(cell.text())
}

pub fn have_no_hours(rows: [Row]) -> Bool {
  not rows.any(row => row.cells.any(cell => may_be_hours(cell)))
}

pub fn is_day(plan: Plan, cell: Cell) -> Bool {
  Label.parse(plan, cell.text()).has_day() and not may_be_hours(cell)
}

pub fn names_weekday(plan: Plan, cell: Cell) -> Bool {
  not Label.parse(plan, cell.text()).weekdays.is_empty()
}

pub fn has_only_words(plan: Plan, row: Row) -> Bool {
  not row.cells.any(cell => is_day(plan, cell) or may_be_hours(cell))
}

// The table at the top of a form has dates and numbers too, but they follow their captions.
pub fn first_day(plan: Plan, rows: [Row]) -> Int? {
  if rows.count(row => begins_with_day(plan, row)) >= 2 {
    return rows.find_where(row => begins_with_day(plan, row))
  }

  rows.find_where(row => row.cells.size > 1 and row.cells.any(cell => names_weekday(plan, cell)))
}

fn begins_with_day(plan: Plan, row: Row) -> Bool {
  row.cells is [first, _, ..] and is_day(plan, first)
}
