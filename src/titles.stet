// Follows the titles above and inside a report's tables, which can make the rows below them school.
import ./columns { Layout }
import ./contents
import ./document { Block, Row, lines_of }
import ./marks
import ./plan { Plan }
import ./tables { LastTable }

pub type Titles {
  pub readonly is_school: Bool = false,  // The last in or just above this table is a school mark.
  first_headings: Text? = none,          // What heads the first table's activities.
}

pub fn Titles.new() -> Titles { Titles {} }

// A school title holds for each part that continues its table with no text between them. `above`
// has the blocks before the table.
pub fn Titles.begin_table(edit self, plan: Plan, rows: [Row], last: LastTable, above: [Block]) {
  @is_school = @is_school and last.runs_on_into(plan, rows)
    or above is [.., block] and is_school_title(plan, block)
}

fn is_school_title(plan: Plan, block: Block) -> Bool {
  match block {
    :paragraph(title) => marks.is_school(plan, title)
    :inside(row) => row.cells.any(cell => cell.lines is [.., last] and marks.is_school(plan, last))
    :table(_) => false
  }
}

pub fn Titles.follow(edit self, plan: Plan, row: Row) {
  if is_table_title(plan, row) { @is_school = marks.is_school(plan, row.text()) }
}

// A row that's merged across the table is the title of those below it, unless it names a day.
pub fn is_table_title(plan: Plan, row: Row) -> Bool {
  row.cells is [cell] and not cell.lines.is_empty() and not contents.is_day(plan, cell)
}

// A row of headings can name its table's day, or title a table of another kind, such as
// "Berufsschulthemen". One that's only repeated, as after a page break, says nothing.
pub fn Titles.title_in_headings(edit self, plan: Plan, layout: Layout, headings: Row) -> Text? {
  text = lines_of(layout.cells(headings, :activity)).join(" ")
  if @first_headings is none { @first_headings = text }
  if headings.cells.first_where(cell => contents.is_day(plan, cell)) is some(day) {
    return day.text()
  }

  if @first_headings == text { none } else { text }
}
