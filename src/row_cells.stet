// Reads the cells of a row by the columns that were found.
part of columns

// Dragging a border in one row shifts its cells in the grid, so a row that has a cell for each
// column is read in order. In any other, a cell belongs to the column that it covers most of, and
// one that covers all of an activity column belongs to that.
fn Layout.place_of(self, row: Row, index: Int) -> Int? {
  if row.cells.size == @columns.size { return index }
  cell = column_of(row.cells[index], :unknown)
  place = try @columns.find_max_by(
    column => (column.role == :activity and covers(cell, column), overlap(cell, column))
  )

  if overlap(cell, @columns[place]) > 0 { place } else { none }
}

fn covers(a: Column, b: Column) -> Bool { a.start <= b.start and b.end <= a.end }

fn overlap(a: Column, b: Column) -> Int { min(a.end, b.end) - max(a.start, b.start) }

// Returns the cells of `row` that have this role and aren't empty.
pub fn Layout.cells(self, row: Row, role: Role) -> List<Cell> {
  var found = List<Cell>()
  for index, cell in row.cells {
    if not cell.lines.is_empty()
        and @place_of(row, index) is some(place)
        and @columns[place].role == role {
      found.push(cell)
    }
  }

  found
}

// Returns the unit of the column in which `row` writes its own hours or total.
pub fn Layout.unit(self, row: Row, role: Role) -> Unit? {
  for index, cell in row.cells {
    if not cell.is_continued
        and @place_of(row, index) is some(place)
        and @columns[place].role == role
        and not cell.lines.all(line => words.is_dash(line)) {
      return @columns[place].unit
    }
  }

  :hour
}

// Returns the lines that `row` itself writes under Pause, each with the unit that its heading
// names.
pub fn Layout.breaks(self, row: Row) -> List<(Text, Unit?)> {
  var found = List<(Text, Unit?)>()
  for index, cell in row.cells {
    place = @place_of(row, index) else continue
    if cell.is_continued or not @columns[place].holds_breaks { continue }
    for line in cell.lines {
      if not words.is_dash(line) { found.push((line, @columns[place].headings.unit())) }
    }
  }

  found
}

// Returns the cells of `row` that aren't empty and aren't its day, activity, hours or total, each
// with its column. Those beyond the last column share one more.
pub fn Layout.side_cells(self, row: Row) -> List<(Int, Cell)> {
  var found = List<(Int, Cell)>()
  for index, cell in row.cells {
    if cell.lines.is_empty() { continue }
    place = @place_of(row, index) else @columns.size
    if place == @columns.size or @columns[place].role is :checked | :other | :unknown {
      found.push((place, cell))
    }
  }

  found
}

// Returns the cells of `row` that are in one of the columns at `places`. An activity that's merged
// over several columns is in each of them, and so are hours in each column of hours.
pub fn Layout.cells_in(self, row: Row, places: [Int]) -> List<Cell> {
  var found = List<Cell>()
  for index, cell in row.cells {
    own = @place_of(row, index) else continue
    if places.any(place => {
      place == own
        or row.cells.size != @columns.size
          and (@columns[own].role, @columns[place].role) is (:activity, _) | (:hours, :hours)
          and covers(column_of(cell, :unknown), @columns[place])
    }) {
      found.push(cell)
    }
  }

  found
}

// Returns true if `row` has a cell for each column, and nothing outside the columns at `places`.
pub fn Layout.has_text_only_in(self, row: Row, places: [Int]) -> Bool {
  if row.cells.size != @columns.size { return false }
  for place, cell in row.cells {
    if not places.has(place) and not words.is_dash(cell.text()) { return false }
  }

  true
}

// Returns true even if the cell is empty.
pub fn Layout.has_cell(self, row: Row, role: Role) -> Bool {
  for index in 0..row.cells.size {
    if @place_of(row, index) is some(place) and @columns[place].role == role { return true }
  }

  false
}

const job_number_chars = ascii_set("0123456789-/")

// Returns the cells of `row` that may be hours. Under Auftrag, "7,5" may be, but "12" isn't.
fn Layout.numbers(self, row: Row) -> List<Cell> {
  var found = List<Cell>()
  for index, cell in row.cells {
    if not may_be_hours(cell) { continue }
    is_job = @place_of(row, index) is some(place)
      and @columns[place].holds_jobs()
      and cell.lines.all(line => line.trim_chars(job_number_chars).is_empty())
    if not is_job { found.push(cell) }
  }

  found
}

// Returns true if `row` has no hours where they belong, but a number that no heading accounts for.
pub fn Layout.has_stray_hours(self, row: Row) -> Bool {
  known = [Role.hours, :total, :other].flat_map(role => @cells(row, role))
  @cells(row, :hours).all(cell => words.is_dash(cell.text()))
    and @numbers(row).any(cell => not known.has(cell))
}

// Returns true if `rows` look like more of the same table, as after a page break. They have a
// number where it belongs, or else no number at all and a weekday where that belongs.
pub fn Layout.goes_on_in(self, plan: Plan, rows: [Row]) -> Bool {
  has_numbers = rows.any(row => not @numbers(row).is_empty())
  rows.any(row => {
    if row.cells.size != @columns.size { return false }
    own = @cells(row, :hours)
    if not own.all(cell => words.is_dash(cell.text())) {
      return own.any(cell => may_be_hours(cell))
    }

    @cells(row, :total).any(cell => may_be_hours(cell))
      or not has_numbers and @cells(row, :day).any(cell => names_weekday(plan, cell))
  })
}
