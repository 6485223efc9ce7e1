// Turns a document's paragraphs and tables, whatever their layout, into one list of lines.
import ./checks { Checks }
import ./columns { Layout }
import ./contents
import ./document { Block, Row, lines_of }
import ./labels
import ./lines { Line }
import ./plan { Plan }
import ./row_lines
import ./sections { Section }
import ./sides { SideColumns }
import ./tables { Gap, LastTable, OtherRows }
import ./titles { Titles }

// Besides the lines so far, it has what they leave for those below them.
type Reader {
  plan: read Plan,
  lines: List<Line> = [],
  last_table: LastTable = LastTable(),
  titles: Titles = Titles(),
  sides: SideColumns = SideColumns(),
  checks: Checks = Checks(),
}

spec fn rows_among(all: [Line]) -> [Text] {
  all.filter(line => line.kind is not :prose).map(line => line.text)
}

spec fn texts_of(rows: [Row]) -> [Text] { rows.map(row => row.text()) }

pub fn read(plan: Plan, blocks: [Block]) -> List<Line> {
  // Every row that has text and isn't a row of headings becomes a line.
  claim every block in blocks {
    if block is :table(rows) {
      every row in tables.upright(plan, rows) {
        sections.is_heading_in(plan, tables.upright(plan, rows), row)
          or row.text().is_empty()
          or rows_among(result).has(row.text())
      }
    }
  }

  var reader = Reader { plan }
  for at, block in blocks {
    invariant reader.plan == plan
    invariant every done in blocks[..at] {
      if done is :table(rows) {
        every row in tables.upright(plan, rows) {
          sections.is_heading_in(plan, tables.upright(plan, rows), row)
            or rows_among(reader.lines).has(row.text())
        }
      }
    }

    match block {
      :paragraph(text) => reader.add_prose(Line.paragraph(text), gap: :text)
      :inside(row) => if not reader.is_between_parts(blocks, at) {
        gap = if repeats_place(blocks, at) { Gap.no_text } else { Gap.text }
        reader.add_prose(reader.line_for_place(row), gap)
      }
      :table(rows) => {
        running_down = tables.upright(plan, rows)
        if not reader.last_table.has_as_next_part(rows) {
          reader.titles.begin_table(plan, running_down, reader.last_table, blocks[..at])
        }

        reader.add_table(running_down)
        if running_down != rows { reader.last_table.follow_with(:no_text) }
      }
    }
  }

  with_text = reader.lines.filter(line => not line.text.is_empty())
  prove every text in rows_among(reader.lines) { text.size == 0 or rows_among(with_text).has(text) }
  with_text
}

fn Reader.add_prose(edit self, take line: Line, gap: Gap) {
  proved require line.kind is :prose
  claim rows_among(@lines) == rows_among(old @lines) and @plan == old @plan

  @lines.push(line)
  @last_table.follow_with(gap)
}

// A table inside a row is for that row's day, and not for the outer table's last or the master's
// date.
fn Reader.line_for_place(self, row: Row) -> Line {
  cells = row.cells.filter(cell => not @checks.has(cell))
  if cells.first_where(cell => contents.is_day(@plan, cell)) is some(day) {
    return Line.paragraph(day.text())
  }

  if lines_of(cells).last() is some(last) { return Line.paragraph(last) }
  if cells.size == row.cells.size { return Line.paragraph("") }
  Line { text: lines.check_name, is_loose: true, is_check: true }
}

// Tables that follow each other in a cell each come after the same `inside`.
fn repeats_place(blocks: [Block], at: Int) -> Bool { at >= 2 and blocks[at - 2] == blocks[at] }

fn Reader.is_between_parts(self, blocks: [Block], at: Int) -> Bool {
  repeats_place(blocks, at)
    and blocks[at..] is [_, :table(rows), ..]
    and @last_table.has_as_next_part(rows)
}

fn Reader.add_table(edit self, rows: [Row]) {
  // Each row but the headings becomes one line, in order.
  claim rows_among(@lines)
    == rows_among(old @lines)
      + texts_of(rows.filter(row => not sections.is_heading_in(@plan, rows, row)))
  claim @plan == old @plan

  is_next_part = @last_table.has_as_next_part(rows)
  all = sections.of(@plan, rows)
  for at, section in all {
    invariant rows_among(@lines)
      == rows_among(old @lines) + texts_of(all[..at].flat_map(done => done.rows))

    @add_section(section, is_next_part)
  }
}

fn Reader.add_section(edit self, section: Section, is_next_part: Bool) {
  claim rows_among(@lines) == rows_among(old @lines) + texts_of(section.rows)

  rows = section.rows
  match tables.kind_of(@plan, section, @last_table, is_next_part) {
    :headed(layout, heading) => {
      if @titles.title_in_headings(@plan, layout, heading) is some(title) {
        @lines.push(Line { text: title, label: title })
      }

      @add_rows(layout, rows)
    }
    :headed_by_first_row(layout) => {
      @add_other_rows(rows[..1], OtherRows {})
      @add_rows(layout, rows[1..])
    }
    :continued(layout) => @add_rows(layout, rows)
    :unheaded(layout, start, top) => {
      @add_other_rows(rows[..start], top)
      @add_rows(layout, rows[start..])
    }
    :unclear(other) | :checks(other) | :rest_of_form(other) => @add_other_rows(rows, other)
  }
}

// Such a row is for the day that it begins with, unless that's the master's date.
fn Reader.add_other_rows(edit self, rows: [Row], other: OtherRows) {
  claim rows_among(@lines) == rows_among(old @lines) + texts_of(rows)
  claim every row in rows {
    if other.may_hold_time
        and not labels.is_total(row.text())
        and any cell in row.cells { contents.may_be_hours(cell) } {
      any line in @lines { line.text == row.text() and line.kind is :unclear_row }
    }
  }

  @last_table.follow_with(if tables.are_blank(rows) { :no_text } else { :text })
  for row in rows {
    @titles.follow(@plan, row)
    text = row.text()
    is_unclear = other.may_hold_time
      and not labels.is_total(text)
      and row.cells.any(cell => contents.may_be_hours(cell))
    @lines.push(Line {
      text,
      label: if other.are_checks { "" } else { text },
      kind: if is_unclear { :unclear_row } else { :other_row },
      is_loose: other.is_loose,
      is_check: other.are_checks,
    })
  }
}

fn Reader.add_rows(edit self, take layout: Layout, rows: [Row]) {
  claim rows_among(@lines) == rows_among(old @lines) + texts_of(rows)

  // Each line is made from its own row, and the earlier ones stay as they were.
  claim (old @lines).is_prefix_of(@lines) and @lines.size == (old @lines).size + rows.size
  claim every at, row in rows {
    row_lines.is_line_for(@lines[(old @lines).size + at], row, old layout, old @plan)
  }

  if @last_table.layout?.headings() != layout.headings() { @sides.begin_form() }
  for row in rows {
    @titles.follow(@plan, row)
    line = row_lines.of(@plan, layout, row, @lines, @titles.is_school, edit @sides)
    @lines.push(line)
    @checks.follow(layout, row)
  }

  @last_table = LastTable.of(layout)
}
