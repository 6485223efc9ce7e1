// Remembers the cells under Geprüft, so that a table inside their row isn't taken to be for the day
// on which the master checked it.
import ./columns { Layout }
import ./document { Cell, Row }

// Each cell is known by its column and its text.
pub type Checks { cells: Set<(u32, Text)> }

pub fn Checks.new() -> Checks { Checks { cells: Set() } }

pub fn Checks.follow(edit self, layout: Layout, row: Row) {
  for cell in layout.cells(row, :checked) { @cells.add((cell.column, cell.text())) }
}

pub fn Checks.has(self, cell: Cell) -> Bool { @cells.has((cell.column, cell.text())) }
