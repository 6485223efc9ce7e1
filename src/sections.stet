// Divides a table at its rows of headings.
import ./columns { Layout, Outline }
import ./document { Row }
import ./plan { Plan }

// Some rows of a table, and the row of headings that they're under. `upper` is another just above
// it.
pub data Section { heading: Row?, rows: List<Row>, upper: Row? = none }

pub spec fn is_heading_in(plan: Plan, rows: [Row], row: Row) -> Bool {
  columns.is_table_heading(plan, row, Outline.of(plan, rows))
}

pub fn of(plan: Plan, rows: [Row]) -> List<Section> {
  claim result.flat_map(section => section.rows)
    == rows.filter(row => not is_heading_in(plan, rows, row))

  outline = Outline.of(plan, rows)
  var found: List<Section> = [Section { heading: none, rows: [] }]
  for at, row in rows {
    invariant found.size > 0
      and found.flat_map(section => section.rows)
        == rows[..at].filter(done => not is_heading_in(plan, rows, done))

    if columns.is_table_heading(plan, row, outline) {
      above = found[found.size - 1]
      found.push(Section {
        heading: row,
        rows: [],
        upper: if above.rows.is_empty() { above.heading } else { none },
      })
    } else {
      found[found.size - 1].rows.push(row)
    }
  }

  found
}

pub fn Section.layout_under(self, plan: Plan, heading: Row) -> Layout? {
  if @upper is none and @rows is [first, ..] and columns.adds_headings(plan, heading, first) {
    return Layout.under(plan, first, @rows[1..], upper: heading)
  }

  Layout.under(plan, heading, @rows, @upper)
}
