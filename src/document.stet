// Reads the text and tables of a flat OpenDocument file. document.py answers the port, with
// xml.etree.ElementTree. It knows nothing of reports: what the cells mean is decided in Stet.

// A cell covers `width` columns of the table's grid. One that's merged down over several rows is in
// each of them, and `is_continued` in all but the first. No line is blank.
pub data Cell { column: u32, width: u32, lines: List<Text>, is_continued: Bool }

pub data Row { cells: List<Cell> }

// `inside` says where the next table stood in another. It's that row, with just the text that leads
// up to the table in its own cell, or if that leaves none, the last row above it that has text.
pub type Block = paragraph(Text) | table(List<Row>) | inside(Row)

pub data Unreadable { reason: Text }

pub port Documents {
  // Returns the page headers, and then the body. A table inside another follows the outer one.
  // Comments, footnotes, deleted text, a field's prompt and text that's always hidden are left out.
  read(bytes: [u8]) readonly -> List<Block> fails Unreadable
}

pub fn Cell.text(self) -> Text { @lines.join(" ") }

// Returns the first column of the grid that lies beyond the cell.
pub fn Cell.end(self) -> Int { Int(@column) + @width }

pub fn Row.text(self) -> Text { @cells.flat_map(cell => cell.lines).join(" ") }

pub fn lines_of(cells: [Cell]) -> List<Text> { cells.flat_map(cell => cell.lines) }
