// Tells what kind of table some rows are: the report's own, a further part of it, or the rest of
// the form.
import ./columns { Layout }
import ./contents
import ./document { Cell, Row }
import ./headings
import ./plan { Plan }
import ./sections { Section }

pub type TableKind =
  | headed(Layout, heading: Row)
  | headed_by_first_row(Layout)                   // That row is too bare to head any other table.
  | continued(Layout)                             // It goes on in the last table's columns.
  | unheaded(Layout, start: Int, top: OtherRows)  // Its days begin at `start`.
  | unclear(OtherRows)                            // It has headings or days, but no clear columns.
  | checks(OtherRows)                             // It's where the master signs.
  | rest_of_form(OtherRows)

// What's known of rows that aren't read by their columns.
pub data OtherRows {
  may_hold_time: Bool = false,  // A number in them may be hours, and so has to be noted.
  is_loose: Bool = false,       // They're in a table with no headings and no hours.
  are_checks: Bool = false,     // Their first column is under Geprüft.
}

// The first kind that fits is taken. `is_next_part` is about the section's whole table.
pub fn kind_of(plan: Plan, section: Section, last: LastTable, is_next_part: Bool) -> TableKind {
  rows = section.rows
  if section.heading is some(heading) {
    if section.layout(plan) is some(layout) { return :headed(layout, heading) }
    are_checks = headings.begins_with_check(heading)
    return :unclear(OtherRows { may_hold_time: true, are_checks })
  }

  if not is_next_part and is_for_checks(rows) {
    return :checks(OtherRows { is_loose: true, are_checks: true })
  }

  if sections.layout_under_bare_first_row(plan, rows) is some(layout) {
    return :headed_by_first_row(layout)
  }

  if last.layout is some(layout) and (is_next_part or layout.goes_on_in(plan, rows)) {
    return :continued(layout)
  }

  kind_by_contents(plan, rows, follows_report: last.layout is not none)
}

fn is_for_checks(rows: [Row]) -> Bool {
  rows is [top, ..] and headings.begins_with_check(top) and contents.have_no_hours(rows)
}

fn kind_by_contents(plan: Plan, rows: [Row], follows_report: Bool) -> TableKind {
  may_hold_time = follows_report or rows.any(row => headings.mentions_hours(row))
  start = contents.first_day(plan, rows)
    else return :rest_of_form(OtherRows { may_hold_time, is_loose: true })

  layout = Layout.guess(plan, rows[start..]) else {
    is_loose = contents.have_no_hours(rows[start..])
    return :unclear(OtherRows { may_hold_time: true, is_loose })
  }

  top = OtherRows {
    may_hold_time: may_hold_time or layout.goes_on_in(plan, rows[..start]),
    is_loose: layout.is_loose,
  }

  :unheaded(layout, start, top)
}

// What has come since a table's last rows, from least to most. There's `no_text` in a blank table,
// and none between tables whose days run across.
pub type Gap = nothing | no_text | text

// The last table that was read by its columns, which a later one may continue.
pub type LastTable { pub readonly layout: Layout?, gap: Gap }

pub fn LastTable.new() -> LastTable { LastTable { layout: none, gap: :text } }

pub fn LastTable.of(take layout: Layout) -> LastTable { LastTable { layout, gap: :nothing } }

pub fn LastTable.follow_with(edit self, gap: Gap) {
  if Int(gap) > Int(@gap) { @gap = gap }
}

// Rows that have only activities can't show by themselves which table they belong to.
pub fn LastTable.has_as_next_part(self, rows: [Row]) -> Bool {
  layout = @layout else return false
  if @gap is not :nothing { return false }
  places = layout.subjects.workshop + layout.subjects.school
  rows.all(row => layout.has_text_only_in(row, places))
}

// Returns true if `rows` are blank or continue the table, with no text between them.
pub fn LastTable.runs_on_into(self, plan: Plan, rows: [Row]) -> Bool {
  layout = @layout else return false
  @gap is not :text
    and (are_blank(rows) or layout.goes_on_in(plan, sections.of(plan, rows)[0].rows))
}

pub fn are_blank(rows: [Row]) -> Bool { rows.all(row => row.text().is_empty()) }

// Turns a table that has the days across it, so that they run down. That takes a plain grid. One or
// two days only count if the first column has the headings.
pub fn upright(plan: Plan, rows: [Row]) -> List<Row> {
  first = rows.first() else return []
  is_grid = rows.all(
    row => row.cells.size == first.cells.size and not row.cells.any(cell => cell.is_continued)
  )
  if not is_grid { return copy rows }
  turned = List.filled_by(first.cells.size, across => Row {
    cells: List.filled_by(rows.size, down => Cell {
      ..rows[down].cells[across],
      column: u32(down),
      width: 1,
    }),
  })

  has_days_across = rows.any(row => {
    days = row.cells.count(cell => contents.names_weekday(plan, cell))
    days >= 3
      or days > 0
        and row.cells[1..].all(cell => contents.names_weekday(plan, cell))
        and sections.looks_like_headings(plan, turned[0])
        and headings.mentions_hours(turned[0])
  })

  if has_days_across { turned } else { copy rows }
}
