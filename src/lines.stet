// Turns a document's paragraphs and tables, whatever their layout, into one list of lines.
import ./columns { Layout, Outline, Subjects }
import ./document { Block, Cell, Row, lines_of }
import ./hours { Amount }
import ./labels
import ./marks { Setting }
import ./plan { Plan }
import ./row_lines
import ./sides { SideColumns }
import ./words

// An `unclear_row` may hold hours, but its table's columns weren't found. An `other_row` is in such
// a table too, but doesn't seem to. `prose` is a paragraph or a heading.
pub type Source = prose | report_row | unclear_row | other_row

// `label` is the day column's text. A paragraph is all label, since it may be a day's title.
pub data Line {
  text: Text,
  label: Text = "",
  activity: List<Text> = [],
  hours: List<Amount> = [],
  total: List<Amount> = [],
  repeats_label: Bool = false,  // The last label above it is the same.
  shares_hours: Bool = false,   // Its hours cell is merged with the one above.
  shares_total: Bool = false,   // So is its total.
  source: Source = :prose,
  is_table_title: Bool = false,
  is_loose: Bool = false,        // It's a paragraph, or in a table with no headings and no hours.
  settings: List<Setting> = [],  // It has one for each of the report's rows that it's made of.
}

// A day's label doesn't keep a total beside it from being one, unless it has something new to say.
pub fn Line.is_total(self) -> Bool {
  activity = @activity.join(" ")
  labels.is_total(@text)
    or labels.is_total("{@label} {activity}")
    or labels.is_total(activity) and (@repeats_label or not labels.has_remark(@label))
    or @has_number() and not words.have_text(@activity) and labels.names_only_time(@label)
}

pub fn Line.is_loose_row(self) -> Bool { @is_loose and @source is not :prose }

pub fn Line.has_number(self) -> Bool {
  @hours.any(amount => amount.is_number) or @total.any(amount => amount.is_number)
}

// What the claims add up, to follow it from the lines to the entries.
pub type Measure =
  | written_time       // The minutes of the hours and the total.
  | activity_time      // The minutes of hours that stand beside an activity.
  | unmarked_time      // The written time, if the rows say nothing of school or leave.
  | unmarked_activity  // The number of activities, in that case.
  | copies(Amount)     // How often this amount is written.

pub spec fn Line.measure(self, measure: Measure) -> Int {
  claim result >= 0

  written = hours.time_in(@hours) + hours.time_in(@total)
  match measure {
    :written_time => written
    :activity_time => if marks.have_activity(@settings) { hours.time_in(@hours) } else { 0 }
    :unmarked_time => if marks.write_nothing(@settings) { written } else { 0 }
    :unmarked_activity => if marks.write_nothing(@settings) { @activity.size } else { 0 }
    :copies(amount) => @hours.count_of(amount) + @total.count_of(amount)
  }
}

pub spec fn sum_of(lines: [Line], measure: Measure) -> Int {
  lines.sum(line => line.measure(measure))
}

pub spec fn sum_without_totals(lines: [Line], measure: Measure) -> Int {
  lines.sum(line => if line.is_total() { 0 } else { line.measure(measure) })
}

// Some rows of a table, and the row of headings that they're under. `upper` is another just above
// it.
data Section { heading: Row?, rows: List<Row>, upper: Row? = none }

// `checks` has the cells under Geprüft so far.
type Reader {
  plan: read Plan,
  lines: List<Line> = [],
  layout: Layout? = none,
  sides: SideColumns = SideColumns(),
  checks: Set<(u32, Text)> = Set(),
  first_title: Text? = none,
  has_school_title: Bool = false,  // The last title in or just above this table is a school mark.
  is_open: Bool = false,           // The last thing read is a table that runs down in `layout`.
  is_unbroken: Bool = false,       // No text has come since the last rows in `layout`.
}

spec fn rows_among(all: [Line]) -> [Text] {
  all.filter(line => line.source is not :prose).map(line => line.text)
}

spec fn texts_of(rows: [Row]) -> [Text] { rows.map(row => row.text()) }

spec fn is_heading_in(plan: Plan, rows: [Row], row: Row) -> Bool {
  columns.is_table_heading(plan, row, Outline.of(plan, rows))
}

pub fn of(plan: Plan, blocks: [Block]) -> List<Line> {
  // Every row that has text and isn't a row of headings becomes a line.
  claim every block in blocks {
    if block is :table(rows) {
      every row in upright(plan, rows) {
        is_heading_in(plan, upright(plan, rows), row)
          or row.text().is_empty()
          or rows_among(result).has(row.text())
      }
    }
  }

  var reader = Reader { plan }
  for at, block in blocks {
    invariant reader.plan == plan
    invariant every done in blocks[..at] {
      if done is :table(rows) {
        every row in upright(plan, rows) {
          is_heading_in(plan, upright(plan, rows), row) or rows_among(reader.lines).has(row.text())
        }
      }
    }

    match block {
      :paragraph(text) => {
        reader.add_prose(text)
        reader.is_unbroken = false
      }
      :inside(row) => {
        if not reader.is_between_parts(blocks, at) { reader.add_prose(reader.label_in(row)) }
        if not repeats_place(blocks, at) { reader.is_unbroken = false }
      }
      :table(rows) => {
        running_down = upright(plan, rows)
        if not reader.is_next_part(rows) {
          reader.has_school_title = reader.carries_title_to(running_down)
            or blocks[..at] is [.., above] and is_school_title(plan, above)
        }

        reader.add_table(running_down)
        if running_down != rows { reader.is_open = false }
      }
    }
  }

  with_text = reader.lines.filter(line => not line.text.is_empty())
  prove every text in rows_among(reader.lines) { text.size == 0 or rows_among(with_text).has(text) }
  with_text
}

fn Reader.add_prose(edit self, text: Str) {
  claim rows_among(@lines) == rows_among(old @lines) and @plan == old @plan

  @lines.push(Line { text, label: text, is_loose: true })
  @is_open = false
}

// Rows that have only activities can't show by themselves which table they belong to.
fn Reader.is_next_part(self, rows: [Row]) -> Bool {
  layout = @layout else return false
  if not @is_open { return false }
  subjects = Subjects.of(@plan, layout)
  places = subjects.workshop + subjects.school
  rows.all(row => layout.has_text_only_in(row, places))
}

// A school title holds for each part that continues its table with no text between them.
fn Reader.carries_title_to(self, rows: [Row]) -> Bool {
  layout = @layout else return false
  @has_school_title
    and @is_unbroken
    and (are_blank(rows) or layout.goes_on_in(@plan, sections(@plan, rows)[0].rows))
}

fn are_blank(rows: [Row]) -> Bool { rows.all(row => row.text().is_empty()) }

// Tables that follow each other in a cell each come after the same `inside`.
fn repeats_place(blocks: [Block], at: Int) -> Bool { at >= 2 and blocks[at - 2] == blocks[at] }

fn Reader.is_between_parts(self, blocks: [Block], at: Int) -> Bool {
  repeats_place(blocks, at) and blocks[at..] is [_, :table(rows), ..] and @is_next_part(rows)
}

// A table inside a row is for that row's day, and not for the outer table's last or the master's
// date.
fn Reader.label_in(self, row: Row) -> Text {
  cells = row.cells.filter(cell => not @checks.has((cell.column, cell.text())))
  if cells.first_where(cell => columns.is_day(@plan, cell)) is some(day) { return day.text() }
  lines_of(cells).last() else if cells.size < row.cells.size { "Geprüft" } else { "" }
}

fn is_school_title(plan: Plan, block: Block) -> Bool {
  match block {
    :paragraph(title) => marks.is_school(plan, title)
    :inside(row) => row.cells.any(cell => cell.lines is [.., last] and marks.is_school(plan, last))
    :table(_) => false
  }
}

// Turns a table that has the days across it, so that they run down. That takes a plain grid. One or
// two days only count if the first column has the headings.
fn upright(plan: Plan, rows: [Row]) -> List<Row> {
  first = rows.first() else return []
  is_grid = rows.all(
    row => row.cells.size == first.cells.size and not row.cells.any(cell => cell.is_continued)
  )
  if not is_grid { return copy rows }
  turned = List.filled_by(first.cells.size, across => Row {
    cells: List.filled_by(rows.size, down => Cell {
      ..rows[down].cells[across],
      column: u32(down),
      width: 1,
    }),
  })

  has_days_across = rows.any(row => {
    days = row.cells.count(cell => columns.names_weekday(plan, cell))
    days >= 3
      or days > 0
        and row.cells[1..].all(cell => columns.names_weekday(plan, cell))
        and columns.is_heading(plan, turned[0])
        and columns.mentions_hours(turned[0])
  })

  if has_days_across { turned } else { copy rows }
}

fn Reader.add_table(edit self, rows: [Row]) {
  // Each row but the headings becomes one line, in order.
  claim rows_among(@lines)
    == rows_among(old @lines) + texts_of(rows.filter(row => not is_heading_in(@plan, rows, row)))
  claim @plan == old @plan

  is_next_part = @is_next_part(rows)
  all = sections(@plan, rows)
  for at, section in all {
    invariant rows_among(@lines)
      == rows_among(old @lines) + texts_of(all[..at].flat_map(done => done.rows))

    @add(section, is_next_part)
  }
}

fn sections(plan: Plan, rows: [Row]) -> List<Section> {
  claim result.flat_map(section => section.rows)
    == rows.filter(row => not is_heading_in(plan, rows, row))

  outline = Outline.of(plan, rows)
  var found: List<Section> = [Section { heading: none, rows: [] }]
  for at, row in rows {
    invariant found.size > 0
      and found.flat_map(section => section.rows)
        == rows[..at].filter(done => not is_heading_in(plan, rows, done))

    if columns.is_table_heading(plan, row, outline) {
      above = found[found.size - 1]
      found.push(Section {
        heading: row,
        rows: [],
        upper: if above.rows.is_empty() { above.heading } else { none },
      })
    } else {
      found[found.size - 1].rows.push(row)
    }
  }

  found
}

fn Section.layout_under(self, plan: Plan, heading: Row) -> Layout? {
  if @upper is none and @rows is [first, ..] and columns.adds_headings(plan, heading, first) {
    return Layout.under(plan, first, @rows[1..], upper: heading)
  }

  Layout.under(plan, heading, @rows, @upper)
}

fn Reader.add(edit self, section: Section, is_next_part: Bool) {
  claim rows_among(@lines) == rows_among(old @lines) + texts_of(section.rows)

  rows = section.rows
  if section.heading is some(heading) {
    layout = section.layout_under(@plan, heading)
      else return @skip(rows, may_hold_time: true, top: heading)
    @add_heading(layout, heading)
    return @add_rows(layout, rows)
  }

  if rows is [top, ..]
      and columns.begins_with_check(top)
      and columns.have_no_hours(rows)
      and not is_next_part {
    return @skip(rows, may_hold_time: false, is_loose: true, top)
  }

  if under_first_row(@plan, rows) is some(layout) {
    @skip(rows[..1], may_hold_time: false)
    return @add_rows(layout, rows[1..])
  }

  if @layout is some(previous) and (is_next_part or previous.goes_on_in(@plan, rows)) {
    return @add_rows(previous, rows)
  }

  may_hold_time = @layout is not none or rows.any(row => columns.mentions_hours(row))
  start = first_day(@plan, rows) else return @skip(rows, may_hold_time, is_loose: true)
  layout = Layout.guess(@plan, rows[start..])
    else return @skip(rows, may_hold_time: true, is_loose: columns.have_no_hours(rows[start..]))
  @skip(rows[..start], may_hold_time or layout.goes_on_in(@plan, rows[..start]), layout.is_loose)
  @add_rows(layout, rows[start..])
}

// Returns the layout of `rows` if they begin with headings such as "Tag | Berufsschule | Aufwand".
fn under_first_row(plan: Plan, rows: [Row]) -> Layout? {
  first = try rows.first()
  if not columns.may_be_top(plan, first) or first_day(plan, rows) is none { return none }
  layout = try Layout.under(plan, first, rows[1..])
  if layout.has(:hours) { layout } else { none }
}

// The table at the top of a form has dates and numbers too, but they follow their captions.
fn first_day(plan: Plan, rows: [Row]) -> Int? {
  if rows.count(row => begins_with_day(plan, row)) >= 2 {
    return rows.find_where(row => begins_with_day(plan, row))
  }

  rows.find_where(
    row => row.cells.size > 1 and row.cells.any(cell => columns.names_weekday(plan, cell))
  )
}

fn begins_with_day(plan: Plan, row: Row) -> Bool {
  row.cells is [first, _, ..] and columns.is_day(plan, first)
}

// A heading can name its table's day, or title a table of another kind, such as
// "Berufsschulthemen". One that's only repeated, as after a page break, says nothing.
fn Reader.add_heading(edit self, layout: Layout, heading: Row) {
  title = lines_of(layout.cells(heading, :activity)).join(" ")
  if heading.cells.first_where(cell => columns.is_day(@plan, cell)) is some(day) {
    @lines.push(Line { text: day.text(), label: day.text() })
  } else if @first_title is some(first) and first != title {
    @lines.push(Line { text: title, label: title })
  }

  if @first_title is none { @first_title = title }
}

fn Reader.follow_title(edit self, row: Row) {
  if row_lines.is_table_title(@plan, row) { @has_school_title = marks.is_school(@plan, row.text()) }
}

// A row is for the day that it begins with, unless its `top` says that's the master's date.
fn Reader.skip(
  edit self,
  rows: [Row],
  may_hold_time: Bool,
  is_loose: Bool = false,
  top: Row? = none,
) {
  claim rows_among(@lines) == rows_among(old @lines) + texts_of(rows)
  claim every row in rows {
    if may_hold_time
        and not labels.is_total(row.text())
        and any cell in row.cells { columns.may_be_hours(cell) } {
      any line in @lines { line.text == row.text() and line.source is :unclear_row }
    }
  }

  @is_open = false
  if not are_blank(rows) { @is_unbroken = false }
  is_checked = top is some(first) and columns.begins_with_check(first)
  for row in rows {
    @follow_title(row)
    text = row.text()
    is_unclear = may_hold_time
      and not labels.is_total(text)
      and row.cells.any(cell => columns.may_be_hours(cell))
    @lines.push(Line {
      text,
      label: if is_checked { "Geprüft {text}" } else { text },
      source: if is_unclear { :unclear_row } else { :other_row },
      is_loose,
    })
  }
}

fn Reader.add_rows(edit self, take layout: Layout, rows: [Row]) {
  claim rows_among(@lines) == rows_among(old @lines) + texts_of(rows)

  // Each line is made from its own row, and the earlier ones stay as they were.
  claim (old @lines).is_prefix_of(@lines) and @lines.size == (old @lines).size + rows.size
  claim every at, row in rows {
    row_lines.is_line_for(
      @lines[(old @lines).size + at],
      row,
      old layout,
      Subjects.of(old @plan, old layout),
      old @plan,
    )
  }

  if @layout?.headings() != layout.headings() { @sides.begin_form() }
  subjects = Subjects.of(@plan, layout)
  for row in rows {
    @follow_title(row)
    line = row_lines.of(@plan, layout, subjects, row, @lines, @has_school_title, edit @sides)
    @lines.push(line)
    for cell in layout.cells(row, :checked) { @checks.add((cell.column, cell.text())) }
  }

  @layout = layout
  @is_open = true
  @is_unbroken = true
}
