// Reads the side cells of one row after another, since each may refer to those above it.
import ./ditto
import ./document { Cell }
import ./labels
import ./marks { Side, Sign }
import ./plan { Plan }

// `form` goes up whenever the columns change. The rest is about each column since then.
pub type SideColumns {
  pub readonly form: Int = 0,
  texts: Map<Int, Text> = Map(),        // Its last text that a ditto mark can repeat.
  signs: Map<Int, List<Sign>> = Map(),  // Its signs since the last text that had none.
}

pub fn SideColumns.new() -> SideColumns { SideColumns {} }

pub fn SideColumns.begin_form(edit self) { self = SideColumns { form: @form + 1 } }

pub spec fn SideColumns.text_above(self, column: Int) -> Text? { @texts.get(column) }

// One of `sides` has the signs of the cell's own text, or of the text that its ditto mark repeats.
pub spec fn SideColumns.is_read_as(
  self,
  plan: Plan,
  column: Int,
  cell: Cell,
  sides: [Side],
) -> Bool {
  if not ditto.is_ditto(cell.text()) {
    any side in sides { side.signs == marks.signs_in(plan, cell.text()) }
  } else if @text_above(column) is some(above) {
    any side in sides { side.signs == marks.signs_in(plan, above) }
  } else {
    true
  }
}

// `cells` are one row's, each with its column. A total is no entry, so it begins and ends no run of
// signs.
pub fn SideColumns.read(edit self, plan: Plan, cells: [(Int, Cell)], is_total: Bool) -> List<Side> {
  claim every (column, cell) in cells { (old self).is_read_as(plan, column, cell, result) }

  var sides = List<Side>(), written = List<(Int, Text)>()
  for (column, cell) in cells {
    own = cell.text()
    is_ditto = ditto.is_ditto(own)
    text = if is_ditto and @texts.get(column) is some(above) { above } else { own }
    signs = marks.signs_in(plan, text)
    ends = if is_total { [] } else { follow(edit @signs.get_or_insert(column, []), signs) }
    sides.push(Side { column, signs, ends, is_workshop: marks.is_workshop(text) })
    if not is_ditto and not labels.is_total(own) { written.push((column, own)) }
  }

  // Two cells of a row may share a column, and neither is above the other.
  for (column, text) in take written { @texts[column] = text }
  sides
}

// Adds a cell's `signs` to its column's `run`. If it has none, it ends the run, which is returned.
fn follow(edit run: List<Sign>, signs: [Sign]) -> List<Sign> {
  if signs.is_empty() { return replace(edit run, []) }
  for sign in signs { run.push_unique(sign) }
  []
}
