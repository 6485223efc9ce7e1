// Reads one row of a report's table as a line, once the table's columns are known.
import ./columns { Layout }
import ./contents
import ./ditto
import ./document { Cell, Row, lines_of }
import ./headings { Role }
import ./hours { Amount, Minutes }
import ./labels
import ./lines { Line }
import ./marks { Filled, Setting, Side }
import ./plan { Plan }
import ./sides { SideColumns }
import ./titles
import ./words { have_text }

// The line has the row's numbers, whatever its marks, and the signs of all its side cells that are
// written out.
pub spec fn is_line_for(line: Line, row: Row, layout: Layout, plan: Plan) -> Bool {
  line.hours == hours_worked(layout, row)
    and line.total == amounts(layout, row, :total)
    and line.settings.size == 1
    and every (column, cell) in layout.side_cells(row) {
      layout.subjects.school.has(column)
        or ditto.is_ditto(cell.text())
        or any side in line.settings[0].sides { side.signs == marks.signs_in(plan, cell.text()) }
    }
}

// `above` has the document's lines so far.
pub fn of(
  plan: Plan,
  layout: Layout,
  row: Row,
  above: [Line],
  has_school_title: Bool,
  edit side_columns: SideColumns,
) -> Line {
  claim result.text == row.text() and result.kind is :report_row | :unclear_row
  claim is_line_for(result, row, layout, plan)
  claim if has_school_title { result.settings[0].is_under_school }

  // A row that has text in a column of school, or its hours in one, is never unmarked.
  claim if has_hours_in(layout, row, layout.subjects.school_hours)
      or not result.is_table_title
        and not is_label(plan, layout, row)
        and any cell in layout.cells_in(row, layout.subjects.school) { have_text(cell.lines) } {
    result.settings[0].is_under_school
  }

  // A ditto mark in a side cell has the signs of the text that it repeats.
  claim every (column, cell) in layout.side_cells(row) {
    if not layout.subjects.school.has(column)
        and ditto.is_ditto(cell.text())
        and (old side_columns).text_above(column) is some(text) {
      any side in result.settings[0].sides { side.signs == marks.signs_in(plan, text) }
    }
  }

  placed = PlacedRow.of(plan, layout, row)
  activity = placed.activity_cells(above)
  var line = placed.line(activity, above)
  division = placed.division(plan)
  sides = sides_in(plan, layout, row, line, edit side_columns)
  line.settings.push(Setting {
    label: line.label,
    form: side_columns.form,
    has_activity: not placed.is_title() and names_work(lines_of(activity)),
    is_under_school: has_school_title or division.is_at_school,
    is_split: division.is_split,
    sides,
    filled: division.filled,
  })

  line
}

// A cell in a column of school is a topic, and no side cell.
fn sides_in(
  plan: Plan,
  layout: Layout,
  row: Row,
  line: Line,
  edit side_columns: SideColumns,
) -> List<Side> {
  claim every (column, cell) in layout.side_cells(row) {
    layout.subjects.school.has(column) or (old side_columns).is_read_as(plan, column, cell, result)
  }

  cells = layout.side_cells(row).filter(((column, _)) => not layout.subjects.school.has(column))
  if cells.is_empty() { [] } else { side_columns.read(plan, cells, line.is_total()) }
}

fn names_work(texts: [Text]) -> Bool {
  have_text(texts) and not labels.names_only_time(texts.join(" "))
}

// A row in its table.
type PlacedRow { layout: read Layout, row: read Row, is_label: Bool, is_table_title: Bool }

fn PlacedRow.of(plan: Plan, layout: Layout, row: Row) -> PlacedRow {
  PlacedRow {
    layout,
    row,
    is_label: is_label(plan, layout, row),
    is_table_title: titles.is_table_title(plan, row),
  }
}

// Returns true if it's the title of a day or of a table, and so no entry.
fn PlacedRow.is_title(self) -> Bool { @is_label or @is_table_title }

// A cell that's merged over the day column is a day's title or a footer.
fn is_label(plan: Plan, layout: Layout, row: Row) -> Bool {
  if layout.has(:day) { return not layout.has_cell(row, :day) }
  hours = layout.cells(row, :hours)
  written_in(hours).is_empty()
    and own_cells(layout.cells(row, :activity), hours).any(cell => contents.is_day(plan, cell))
}

// Words under a school heading are an activity too, even if nothing else said that the column has
// any. But they don't turn a total into an entry.
fn PlacedRow.activity_cells(self, above: [Line]) -> List<Cell> {
  named = @layout.cells(@row, :activity)
  if @is_title() or @layout.subjects.school.is_empty() { return named }
  var all = copy named
  for (column, cell) in @layout.side_cells(@row) {
    if @layout.subjects.school.has(column) and is_topic(cell, all, above) { all.push(cell) }
  }

  if all.size == named.size or @line(named, above).is_total() { return named }
  all.sorted_by(cell => cell.column)
}

// A sign is enough if it's a ditto: it's the row's only activity, and there are words above it.
fn is_topic(cell: Cell, activity: [Cell], above: [Line]) -> Bool {
  words.is_word(cell.text())
    or ditto.is_ditto(cell.text())
      and not have_text(lines_of(activity))
      and above.any(line => line.activity.any(text => ditto.can_be_repeated(text)))
}

// Returns what the row says, without its setting.
fn PlacedRow.line(self, activity: [Cell], above: [Line]) -> Line {
  claim result.hours == hours_worked(@layout, @row)
    and result.total == amounts(@layout, @row, :total)
  claim result.settings.is_empty()

  hours = @layout.cells(@row, :hours)
  texts = lines_of(own_cells(activity, hours))
  label = if @is_label { texts.join(" ") } else { lines_of(@layout.cells(@row, :day)).join(" ") }
  Line {
    text: @row.text(),
    repeats_label: above.last_where(line => line.has_title())?.title() == label,
    label,
    activity: if @is_label { [] } else { texts },
    hours: hours_worked(@layout, @row),
    total: amounts(@layout, @row, :total),
    shares_hours: hours.any(cell => cell.is_continued),
    shares_total: @layout.cells(@row, :total).any(cell => cell.is_continued),
    is_table_title: @is_table_title,
    is_loose: @layout.is_loose,
    kind: if @layout.has_stray_hours(@row) { :unclear_row } else { :report_row },
  }
}

// An activity that's merged down along with its hours is only read in its first row.
fn own_cells(activity: [Cell], hours: [Cell]) -> List<Cell> {
  shares_hours = hours.any(cell => cell.is_continued)
  activity.filter(cell => not (shares_hours and cell.is_continued))
}

// How a row is divided between the school's columns and the workshop's.
data Division { is_at_school: Bool, is_split: Bool, filled: Filled }

fn PlacedRow.division(self, plan: Plan) -> Division {
  work = @cells_with_text(@layout.subjects.workshop)
  var topics = @cells_with_text(@layout.subjects.school)

  // A title isn't written under a school heading just because it reaches that column.
  if @is_title() and not @layout.subjects.workshop.is_empty() {
    topics.retain(cell => not work.has(cell) and not contents.is_day(plan, cell))
  }

  has_school_hours = has_hours_in(@layout, @row, @layout.subjects.school_hours)
  has_workshop_hours = has_hours_in(@layout, @row, @layout.subjects.workshop_hours)
  has_work = not @layout.subjects.school.is_empty() and not work.is_empty()
  is_at_school = has_school_hours or not topics.is_empty()
  has_both_texts = not @is_title()
    and has_work
    and not topics.is_empty()
    and not marks.is_school(plan, lines_of(work).join(" "))
  Division {
    is_at_school,
    is_split: has_both_texts or has_school_hours and has_workshop_hours,
    filled: Filled {
      topic: lines_of(topics).join("; "),
      has_work: has_work and not @is_title(),
      is_only_workshop: not is_at_school and (has_work or has_workshop_hours),
    },
  }
}

fn PlacedRow.cells_with_text(self, places: [Int]) -> List<Cell> {
  @layout.cells_in(@row, places).filter(cell => have_text(cell.lines))
}

// Returns true if the row's hours are one cell, in one of the columns at `places`. Its own hours
// come before those that are merged down to it.
fn has_hours_in(layout: Layout, row: Row, places: [Int]) -> Bool {
  if places.is_empty() { return false }
  filled = layout.cells(row, :hours).filter(cell => have_text(cell.lines))
  own = filled.filter(cell => not cell.is_continued)
  [cell] = (if own.is_empty() { filled } else { own }) else return false
  cell.lines.any(line => Amount(line, :hour).is_number) and layout.cells_in(row, places).has(cell)
}

// A dash stands for no hours. If a cell was split in two, they may be hours and minutes or two
// numbers of hours, so they're joined into something that can't be read.
fn written_in(cells: [Cell]) -> List<Text> {
  // Nothing is read again from a cell that's merged down, and nothing else but a dash is left out.
  claim result.is_empty() == every cell in cells {
    cell.is_continued or every line in cell.lines { words.is_dash(line) }
  }

  claim if cells is [cell] and not cell.is_continued {
    result == cell.lines.filter(line => not words.is_dash(line))
  }

  own = cells.filter(cell => not cell.is_continued)
  written = lines_of(own).filter(line => not words.is_dash(line))
  if own.size > 1 and written.size > 1 { [written.join(" | ")] } else { written }
}

fn amounts(layout: Layout, row: Row, role: Role) -> List<Amount> {
  claim result.map(amount => amount.text) == written_in(layout.cells(row, role))

  written_in(layout.cells(row, role)).map(text => Amount(text, layout.unit(row, role)))
}

// A row that gives several breaks is as unclear as one whose break can't be read.
fn hours_worked(layout: Layout, row: Row) -> List<Amount> {
  // Only a row's one span changes, and only for a break of its own. It's then shorter by just that
  // break, or else unclear.
  spec gross = amounts(layout, row, :hours)
  spec rest = if layout.breaks(row) is [(cell, unit)] {
    hours.parse_break(cell, unit)
  } else {
    none
  }

  claim if gross is [span] and span.is_span() and not layout.breaks(row).is_empty() {
    whole = span.minutes else 0
    left = if rest is some(taken) and taken < whole { Minutes.of(whole - taken) } else { none }
    result is [net] and net.text == span.text and net.is_number and net.minutes == left
  } else {
    result == gross
  }

  written = amounts(layout, row, :hours)
  [only] = written else return written
  match layout.breaks(row) {
    [] => written
    [(text, unit)] => [only.without_break(hours.parse_break(text, unit))]
    else => [only.without_break(none)]
  }
}
