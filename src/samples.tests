// The plans and documents that tests are made of.
import ./book { File }
import ./dates
import ./document { Block, Cell, Row }
import ./plan { Plan }
import ./report
import ./review { Folder, Review }

// A plan with closed days, and several phrases for a skill.
pub const sample_plan_text = """
  apprentice Anna: 5.10.2026 to 31.7.2029
  closed: 24.12.2026 to 1.1.2027
  skill Joints, 10 h: zinken, gezinkt, zapfen
  skill Surfaces, 20 h: lack, geschliffen, "öl"
  skill Fitting, 5 h: montier
  school: berufsschule
  leave: urlaub, "krank"
  """

pub fn sample_plan() -> Plan {
  plan.parse(sample_plan_text) catch _ { panic("the sample plan is valid") }
}

// The plan of the owner's own cases, which has several phrases for school.
pub const shop_plan_text = """
  apprentice Anna: 5.10.2026 to 31.7.2029
  skill Verbindungen, 300 h: zinken
  skill Oberflächen, 240 h: lack
  skill Montage, 400 h: montage
  school: berufsschule, unterricht, "schule"
  leave: urlaub, "krank"
  """

pub fn shop_plan() -> Plan {
  plan.parse(shop_plan_text) catch _ { panic("the plan is valid") }
}

// The headings of some usual forms.
pub const plain = "Tag | Tätigkeit | Stunden"
pub const with_place = "Tag | Lernort | Tätigkeit | Stunden"
pub const with_school_hours = "Tag | Tätigkeit | Stunden Betrieb | Stunden Schule"
pub const with_topics = "Tag | Tätigkeit | Berufsschule | Stunden"
pub const chamber_form = " | Ausgeführte Arbeiten | Einzelstunden | Gesamtstunden"

// A report that leaves Friday unexplained.
pub const four_days = "{plain}\nMo-Do | Zinken | 32"

// The first is known as the heading of an activity column, and the second isn't.
pub fn both_columns() -> Text {
  "Tag | Tätigkeit | {each("Themen der Schule", "Berufsschule")} | Stunden"
}

pub fn down(rows: [List<Text>]) -> Text { rows.map(row => row.join("|")).join("\n") }

pub fn across(rows: [List<Text>]) -> Text {
  down(List.filled_by(rows[0].size, column => rows.map(row => row[column])))
}

// Wraps XML in a flat OpenDocument file.
pub fn fodt(body: Str, page: Str = "", styles: Str = "") -> Text {
  var namespaces =
    " xmlns:loext='urn:org:documentfoundation:names:experimental:office:xmlns:loext:1.0'"
  for name in ["office", "style", "table", "text", "drawing"] {
    namespaces.add(" xmlns:{name}='urn:oasis:names:tc:opendocument:xmlns:{name}:1.0'")
  }

  """
    <?xml version="1.0" encoding="UTF-8"?>
    <office:document{namespaces}>{styles}
    <office:master-styles><style:master-page>{page}</style:master-page></office:master-styles>
    <office:body><office:text>{body}</office:text></office:body>
    </office:document>
    """
}

// A form field, which is either filled in or still shows its prompt.
pub fn xml_field(content: Str, is_prompt: Bool = false) -> Text {
  attribute = if is_prompt { " loext:showing-place-holder='true'" } else { "" }
  "<loext:content-control{attribute}>{content}</loext:content-control>"
}

// Each row has "|" between its cells. A cell that begins with "<" is XML already.
pub fn xml_table(rows: [Str]) -> Text {
  written = rows.map(row => {
    cells = row.split('|').map(text => {
      content = if text.starts_with("<") { "{text}" } else { "<text:p>{text}</text:p>" }
      "<table:table-cell>{content}</table:table-cell>"
    })

    "<table:table-row>{cells.join("")}</table:table-row>"
  })

  "<table:table>{written.join("")}</table:table>"
}

// Builds a row from text with "|" between its cells, and "//" between a cell's lines. A cell that
// begins with "^" is merged with the one above, and each ">" widens a cell by one column.
pub fn row_of(sketch: Str) -> Row {
  var cells = List<Cell>(), column = u32(0)
  for cell in sketch.split('|') {
    width = u32(1 + cell.count(">"))
    text = cell.replace(">", "").replace("^", "")
    lines: List<Text> =
      text.split_text("//").filter(line => not line.is_blank()).map(line => "{line.trim()}")
    cells.push(Cell { column, width, lines, is_continued: cell.contains("^") })
    column += width
  }

  Row { cells }
}

// Lines with a "|" are the rows of a table, and others are paragraphs. A blank line ends a table.
pub fn blocks_of(sketch: Str) -> List<Block> {
  var blocks = List<Block>(), rows = List<Row>()
  for line in sketch.lines() + [""] {
    if line.has('|') or line.has('>') {
      rows.push(row_of(line))
      continue
    }

    if not rows.is_empty() { blocks.push(:table(replace(edit rows, []))) }
    if not line.is_blank() { blocks.push(:paragraph(line)) }
  }

  blocks
}

// A report for a week of 2026, whose rows have a day, an activity and hours.
pub fn file_of(name: Str, week: Int, rows: Str) -> File {
  blocks = blocks_of("KW {week}/2026\nTag | Tätigkeit | Stunden\n{rows}")
  File { name, report: report.of(sample_plan(), blocks) catch e { panic("{e.reason}") } }
}

// The sample plan, with `decisions` from its eighth line on.
pub fn plan_with(decisions: Str) -> Plan {
  plan.parse("{sample_plan_text}\n{decisions}") catch e { panic("{e.message}") }
}

// Anna's review when weeks 41 and 42 are over.
pub fn review_with(decisions: Str, folder: Folder) -> Review {
  shop = plan_with(decisions)
  today = dates.parse("19.10.2026") else panic("that's a date")
  Review.of(shop, shop.apprentices[0], folder, today)
}
