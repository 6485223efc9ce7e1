// Turns a document's paragraphs and tables, whatever their layout, into one list of lines.
import ./columns { Layout, Subjects }
import ./document { Block, Row, lines_of }
import ./hours { Amount }
import ./labels
import ./marks { Setting }
import ./plan { Plan }
import ./row_lines
import ./sections { Section }
import ./sides { SideColumns }
import ./tables { LastTable, OtherRows }
import ./words

// An `unclear_row` may hold hours, but its table's columns weren't found. An `other_row` is in such
// a table too, but doesn't seem to. `prose` is a paragraph or a heading.
pub type Source = prose | report_row | unclear_row | other_row

// `label` is the day column's text. A paragraph is all label, since it may be a day's title.
pub data Line {
  text: Text,
  label: Text = "",
  activity: List<Text> = [],
  hours: List<Amount> = [],
  total: List<Amount> = [],
  repeats_label: Bool = false,  // The last label above it is the same.
  shares_hours: Bool = false,   // Its hours cell is merged with the one above.
  shares_total: Bool = false,   // So is its total.
  source: Source = :prose,
  is_table_title: Bool = false,
  is_loose: Bool = false,        // It's a paragraph, or in a table with no headings and no hours.
  settings: List<Setting> = [],  // It has one for each of the report's rows that it's made of.
}

// A day's label doesn't keep a total beside it from being one, unless it has something new to say.
pub fn Line.is_total(self) -> Bool {
  activity = @activity.join(" ")
  labels.is_total(@text)
    or labels.is_total("{@label} {activity}")
    or labels.is_total(activity) and (@repeats_label or not labels.has_remark(@label))
    or @has_number() and not words.have_text(@activity) and labels.names_only_time(@label)
}

pub fn Line.is_loose_row(self) -> Bool { @is_loose and @source is not :prose }

pub fn Line.has_number(self) -> Bool {
  @hours.any(amount => amount.is_number) or @total.any(amount => amount.is_number)
}

// What the claims add up, to follow it from the lines to the entries.
pub type Measure =
  | written_time       // The minutes of the hours and the total.
  | activity_time      // The minutes of hours that stand beside an activity.
  | unmarked_time      // The written time, if the rows say nothing of school or leave.
  | unmarked_activity  // The number of activities, in that case.
  | copies(Amount)     // How often this amount is written.

pub spec fn Line.measure(self, measure: Measure) -> Int {
  claim result >= 0

  written = hours.time_in(@hours) + hours.time_in(@total)
  match measure {
    :written_time => written
    :activity_time => if marks.have_activity(@settings) { hours.time_in(@hours) } else { 0 }
    :unmarked_time => if marks.write_nothing(@settings) { written } else { 0 }
    :unmarked_activity => if marks.write_nothing(@settings) { @activity.size } else { 0 }
    :copies(amount) => @hours.count_of(amount) + @total.count_of(amount)
  }
}

pub spec fn sum_of(lines: [Line], measure: Measure) -> Int {
  lines.sum(line => line.measure(measure))
}

pub spec fn sum_without_totals(lines: [Line], measure: Measure) -> Int {
  lines.sum(line => if line.is_total() { 0 } else { line.measure(measure) })
}

// `checks` has the cells under Geprüft so far.
type Reader {
  plan: read Plan,
  lines: List<Line> = [],
  last_table: LastTable = LastTable(),
  sides: SideColumns = SideColumns(),
  checks: Set<(u32, Text)> = Set(),
  first_title: Text? = none,
  has_school_title: Bool = false,  // The last title in or just above this table is a school mark.
}

spec fn rows_among(all: [Line]) -> [Text] {
  all.filter(line => line.source is not :prose).map(line => line.text)
}

spec fn texts_of(rows: [Row]) -> [Text] { rows.map(row => row.text()) }

pub fn of(plan: Plan, blocks: [Block]) -> List<Line> {
  // Every row that has text and isn't a row of headings becomes a line.
  claim every block in blocks {
    if block is :table(rows) {
      every row in tables.upright(plan, rows) {
        sections.is_heading_in(plan, tables.upright(plan, rows), row)
          or row.text().is_empty()
          or rows_among(result).has(row.text())
      }
    }
  }

  var reader = Reader { plan }
  for at, block in blocks {
    invariant reader.plan == plan
    invariant every done in blocks[..at] {
      if done is :table(rows) {
        every row in tables.upright(plan, rows) {
          sections.is_heading_in(plan, tables.upright(plan, rows), row)
            or rows_among(reader.lines).has(row.text())
        }
      }
    }

    match block {
      :paragraph(text) => {
        reader.add_prose(text)
        reader.last_table.follow_with(:text)
      }
      :inside(row) => {
        if not reader.is_between_parts(blocks, at) { reader.add_prose(reader.label_in(row)) }
        if not repeats_place(blocks, at) { reader.last_table.follow_with(:text) }
      }
      :table(rows) => {
        running_down = tables.upright(plan, rows)
        if not reader.last_table.has_as_next_part(plan, rows) {
          reader.has_school_title = reader.has_school_title
              and reader.last_table.runs_on_into(plan, running_down)
            or blocks[..at] is [.., above] and is_school_title(plan, above)
        }

        reader.add_table(running_down)
        if running_down != rows { reader.last_table.follow_with(:no_text) }
      }
    }
  }

  with_text = reader.lines.filter(line => not line.text.is_empty())
  prove every text in rows_among(reader.lines) { text.size == 0 or rows_among(with_text).has(text) }
  with_text
}

fn Reader.add_prose(edit self, text: Str) {
  claim rows_among(@lines) == rows_among(old @lines) and @plan == old @plan

  @lines.push(Line { text, label: text, is_loose: true })
  @last_table.follow_with(:no_text)
}

// Tables that follow each other in a cell each come after the same `inside`.
fn repeats_place(blocks: [Block], at: Int) -> Bool { at >= 2 and blocks[at - 2] == blocks[at] }

fn Reader.is_between_parts(self, blocks: [Block], at: Int) -> Bool {
  repeats_place(blocks, at)
    and blocks[at..] is [_, :table(rows), ..]
    and @last_table.has_as_next_part(@plan, rows)
}

// A table inside a row is for that row's day, and not for the outer table's last or the master's
// date.
fn Reader.label_in(self, row: Row) -> Text {
  cells = row.cells.filter(cell => not @checks.has((cell.column, cell.text())))
  if cells.first_where(cell => columns.is_day(@plan, cell)) is some(day) { return day.text() }
  lines_of(cells).last() else if cells.size < row.cells.size { "Geprüft" } else { "" }
}

fn is_school_title(plan: Plan, block: Block) -> Bool {
  match block {
    :paragraph(title) => marks.is_school(plan, title)
    :inside(row) => row.cells.any(cell => cell.lines is [.., last] and marks.is_school(plan, last))
    :table(_) => false
  }
}

fn Reader.add_table(edit self, rows: [Row]) {
  // Each row but the headings becomes one line, in order.
  claim rows_among(@lines)
    == rows_among(old @lines)
      + texts_of(rows.filter(row => not sections.is_heading_in(@plan, rows, row)))
  claim @plan == old @plan

  is_next_part = @last_table.has_as_next_part(@plan, rows)
  all = sections.of(@plan, rows)
  for at, section in all {
    invariant rows_among(@lines)
      == rows_among(old @lines) + texts_of(all[..at].flat_map(done => done.rows))

    @add_section(section, is_next_part)
  }
}

fn Reader.add_section(edit self, section: Section, is_next_part: Bool) {
  claim rows_among(@lines) == rows_among(old @lines) + texts_of(section.rows)

  rows = section.rows
  match tables.kind_of(@plan, section, @last_table, is_next_part) {
    :headed(layout, heading) => {
      @add_heading(layout, heading)
      @add_rows(layout, rows)
    }
    :headed_by_first_row(layout) => {
      @add_other_rows(rows[..1], OtherRows {})
      @add_rows(layout, rows[1..])
    }
    :continued(layout) => @add_rows(layout, rows)
    :unheaded(layout, start, top) => {
      @add_other_rows(rows[..start], top)
      @add_rows(layout, rows[start..])
    }
    :unclear(other) | :checks(other) | :rest_of_form(other) => @add_other_rows(rows, other)
  }
}

// A heading can name its table's day, or title a table of another kind, such as
// "Berufsschulthemen". One that's only repeated, as after a page break, says nothing.
fn Reader.add_heading(edit self, layout: Layout, heading: Row) {
  title = lines_of(layout.cells(heading, :activity)).join(" ")
  if heading.cells.first_where(cell => columns.is_day(@plan, cell)) is some(day) {
    @lines.push(Line { text: day.text(), label: day.text() })
  } else if @first_title is some(first) and first != title {
    @lines.push(Line { text: title, label: title })
  }

  if @first_title is none { @first_title = title }
}

fn Reader.follow_title(edit self, row: Row) {
  if row_lines.is_table_title(@plan, row) { @has_school_title = marks.is_school(@plan, row.text()) }
}

// Such a row is for the day that it begins with, unless that's the master's date.
fn Reader.add_other_rows(edit self, rows: [Row], other: OtherRows) {
  claim rows_among(@lines) == rows_among(old @lines) + texts_of(rows)
  claim every row in rows {
    if other.may_hold_time
        and not labels.is_total(row.text())
        and any cell in row.cells { columns.may_be_hours(cell) } {
      any line in @lines { line.text == row.text() and line.source is :unclear_row }
    }
  }

  @last_table.follow_with(if tables.are_blank(rows) { :no_text } else { :text })
  for row in rows {
    @follow_title(row)
    text = row.text()
    is_unclear = other.may_hold_time
      and not labels.is_total(text)
      and row.cells.any(cell => columns.may_be_hours(cell))
    @lines.push(Line {
      text,
      label: if other.are_checks { "Geprüft {text}" } else { text },
      source: if is_unclear { :unclear_row } else { :other_row },
      is_loose: other.is_loose,
    })
  }
}

fn Reader.add_rows(edit self, take layout: Layout, rows: [Row]) {
  claim rows_among(@lines) == rows_among(old @lines) + texts_of(rows)

  // Each line is made from its own row, and the earlier ones stay as they were.
  claim (old @lines).is_prefix_of(@lines) and @lines.size == (old @lines).size + rows.size
  claim every at, row in rows {
    row_lines.is_line_for(
      @lines[(old @lines).size + at],
      row,
      old layout,
      Subjects.of(old @plan, old layout),
      old @plan,
    )
  }

  if @last_table.layout?.headings() != layout.headings() { @sides.begin_form() }
  subjects = Subjects.of(@plan, layout)
  for row in rows {
    @follow_title(row)
    line = row_lines.of(@plan, layout, subjects, row, @lines, @has_school_title, edit @sides)
    @lines.push(line)
    for cell in layout.cells(row, :checked) { @checks.add((cell.column, cell.text())) }
  }

  @last_table = LastTable.of(layout)
}
