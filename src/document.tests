// These tests call the real Python.
import ./readings { places_in_xml }
import ./samples { fodt, plain, xml_field, xml_table }

fn sketch_cell(cell: Cell) -> Text {
  mark = if cell.is_continued { "^" } else { "" }
  "{cell.column}+{cell.width}{mark}:{cell.lines.join("/")}"
}

fn sketch(body: Str, page: Str = "", styles: Str = "") -> List<Text> {
  Documents.read(fodt(body, page, styles)).flat_map(block => match block {
    :paragraph(text) => [text]
    :inside(place) => ["in {place.text()}"]
    :table(rows) => rows.map(row => row.cells.map(cell => sketch_cell(cell)).join(" "))
  })
}

fn cell(text: Str, attributes: Str = "") -> Text {
  "<table:table-cell {attributes}><text:p>{text}</text:p></table:table-cell>"
}

fn row(cells: Str, attributes: Str = "") -> Text {
  "<table:table-row {attributes}>{cells}</table:table-row>"
}

fn grid(rows: Str) -> Text { "<table:table>{rows}</table:table>" }

const covered = "<table:covered-table-cell/>"

test "formatting doesn't split a word, and only a line break splits a line" {
  expect sketch("""
    <text:h>T<text:span>ü</text:span>r<text:s text:c="3"/>und
       Tor<text:line-break/>a<text:tab/>&amp;</text:h><text:p/>
    <text:list><text:list-item><text:number>1.</text:number><text:p>b</text:p></text:list-item></text:list>
    """)
    == ["Tür und Tor", "a &", "b"]
}

test "comments, footnotes, pictures and deleted text aren't the apprentice's words" {
  name = each("office:annotation", "text:note", "office:binary-data", "text:tracked-changes")
  hidden = "<{name}><text:p>Urlaub</text:p></{name}>"
  expect sketch("{hidden}<text:p>Zin{hidden}ken</text:p>") == ["Zinken"]
}

test "page headers and text boxes are read" {
  expect sketch(
    "<text:p>b<drawing:frame><drawing:text-box><text:p>c</text:p></drawing:text-box></drawing:frame></text:p>",
    page: "<style:header><text:p>a</text:p></style:header><style:footer><text:p>z</text:p></style:footer>",
  ) == ["a", "b", "c"]
}

test "merged cells keep their place in the grid" {
  corner = cell("a", "table:number-columns-spanned='2' table:number-rows-spanned='2'")
  first = "<table:table-header-rows>{row(corner + covered + cell("b"))}</table:table-header-rows>"
  expect sketch(grid(first + row("{covered}{covered}{cell("c")}") + row(cell("d") + covered)))
    == ["0+2:a 2+1:b", "0+2^:a 2+1:c", "0+1:d"]
}

test "repeated cells and rows are written out" {
  cells = cell("a", "table:number-columns-repeated='2'") + cell("")
  expect sketch(grid(row(cells, "table:number-rows-repeated='2'")))
    == ["0+1:a 1+1:a 2+1:", "0+1:a 1+1:a 2+1:"]
}

test "a table inside another is read once" {
  outer = "<table:table-cell><text:p>a</text:p>{grid(row(cell("b")))}</table:table-cell>"
  expect sketch(grid(row(outer))) == ["0+1:a", "in a", "0+1:b"]
}

test "each table in a cell has the text that leads up to it" {
  inner = grid(row(cell("x")))
  both = "<text:p>a</text:p>{inner}{inner}<text:p>b</text:p>{inner}<text:p>c</text:p>"
  expect sketch(grid(row("<table:table-cell>{both}</table:table-cell>{cell("d")}")))
      .filter(line => line.starts_with("in "))
    == ["in a d", "in a d", "in b d"]
}

test "a damaged or hostile file is refused with a reason" {
  (file, reason) = each<(Text, Text)>(
    ("", "valid XML"),
    (fodt("<text:p>"), "valid XML"),
    (fodt("").replace("UTF-8", "runes"), "valid XML"),
    (fodt("").replace("UTF-8", "Shift_JIS"), "valid XML"),
    ("PK\x03\x04", "zipped"),
    ("<html/>", "isn't a flat OpenDocument"),
    ("<!DOCTYPE a [<!ENTITY b SYSTEM 'secret'>]><a>&b;</a>", "DOCTYPE"),
    (fodt("<a>".repeat(100_000) + "</a>".repeat(100_000)), "too deeply"),
    (fodt(grid(row("", "table:number-rows-repeated='999999999'"))), "too many"),
    (fodt(grid(row(cell("", "table:number-columns-repeated='999999999'")))), "too many"),
    (fodt(grid(row(cell("", "table:number-columns-repeated='100000'")))), "too many"),
    (fodt(grid(row(cell("", "table:number-columns-spanned='-1'")))), "invalid"),
  )
  _ = Documents.read(file) catch unreadable {
    expect unreadable.reason.contains(reason)
    return
  }

  panic("it was read")
}

table Display | attribute: Str {
  unset       | ""
  shown       | "text:display='true'"
  hidden      | "text:display='none'"
  sometimes   | "text:display='condition' text:condition='ooow:Entwurf'"
}

fn style(name: Str, family: Str, display: Display, parent: Str = "") -> Text {
  """
    <style:style style:name='{name}' style:family='{family}' style:parent-style-name='{parent}'>
    <style:text-properties {display.attribute}/></style:style>
    """
}

// Each style is the parent of the next, and the last is named "2".
fn family_of(family: Str, displays: [Display; 3]) -> Text {
  List.filled_by(3, at => style("{at}", family, displays[at], parent: "{at - 1}")).join("")
}

// The nearest style that says anything decides.
fn are_hiding(displays: [Display]) -> Bool {
  displays.last_where(display => display is not :unset) == :hidden
}

type Place = body | header | table_cell

fn Place.sketch(self, content: Str, styles: Str) -> List<Text> {
  (body, page): (Text, Text) = match self {
    :body => ("{content}", "")
    :header => ("", "<style:header>{content}</style:header>")
    :table_cell => (grid(row("<table:table-cell>{content}</table:table-cell>")), "")
  }

  sketch(body, page, "<office:styles>{styles}</office:styles>")
}

test "a document reads as if just its hidden text had been deleted" (
  of_paragraph: [Display; 3],
  of_span: [Display; 3],
  of_sections: [Display; 2],
  place: Place,
) {
  styles = family_of("paragraph", of_paragraph) + family_of("text", of_span)
  var written = """
    <text:p text:style-name='2'>a<text:span text:style-name='2'>b<text:a>c</text:a></text:span>d</text:p>
    """
  for display in of_sections {
    written = "<text:section {display.attribute}>{written}</text:section>"
  }

  inner = if are_hiding(of_paragraph[..] + of_span[..]) { "" } else { "bc" }
  line = if are_hiding(of_paragraph) { "{inner}" } else { "a{inner}d" }
  visible = if of_sections.has(:hidden) { "" } else { "<text:p>{line}</text:p>" }
  found = [written, visible].map(xml => place.sketch("{xml}<text:p>e</text:p>", styles))
  expect found[0] == found[1]
}

test "a line break, a text box or a table is hidden along with its text" {
  box = "<drawing:frame><drawing:text-box><text:p>x</text:p></drawing:text-box></drawing:frame>"
  expect sketch(
    """
      <text:p>a<text:span text:style-name='T'><text:line-break/><text:s/>{box}</text:span>b</text:p>
      <text:section text:display='none'>{grid(row(cell("x")))}</text:section>
      """,
    styles: "<office:styles>{style("T", "text", :hidden)}</office:styles>",
  ) == ["ab"]
}

test "styles may share a name, go round in a circle, be missing or follow the default" {
  common = style("A", "paragraph", :unset, parent: "B")
    + style("B", "paragraph", :unset, parent: "A")
    + style("C", "paragraph", :hidden)
  automatic = style("C", "paragraph", :shown) + style("D", "paragraph", :unset, parent: "C")
  body = ["A", "B", "C", "D", "E"].map(name => "<text:h text:style-name='{name}'>{name}</text:h>")
  (display, seen) = each((Display.unset, "A B C E"), (:hidden, "C"))
  styles = """
    <office:styles><style:default-style style:family='paragraph'>
    <style:text-properties {display.attribute}/></style:default-style>{common}</office:styles>
    <office:automatic-styles>{automatic}</office:automatic-styles>
    """
  expect sketch(body.join(""), styles: styles).join(" ") == seen
}

table Piece | xml: Str {
  word      | "Tür"
  space     | " "
  tab       | "<text:tab/>"
  new_line  | "<text:line-break/>"
  shown     | "<text:span text:style-name='S'>7</text:span>"
  hidden    | "<text:span text:style-name='H'>x</text:span>"
  comment   | "<office:annotation><text:p>y</text:p></office:annotation>"
  choice    | "<loext:list-item loext:display-text='z' loext:value='z'/>"
  text_box  | "<drawing:frame><drawing:text-box><text:p>b</text:p></drawing:text-box></drawing:frame>"
}

type Field = absent | filled | prompt

fn Field.around(self, xml: Str) -> Text {
  if self is :absent { xml } else { xml_field(xml, is_prompt: self is :prompt) }
}

// Each run of text may be in a field, and in a second one around that. So may the whole paragraph.
test "a document reads as if its fields' text stood by itself, and their prompts were deleted" (
  runs: [([Piece; 2], Field, Field); 3],
  whole: Field,
  display: Display,
  place: Place,
) {
  var written = "", bare = ""
  for (pieces, inner, outer) in runs {
    xml = pieces.map(piece => piece.xml).join("")
    written.add(outer.around(inner.around(xml)))
    if inner is not :prompt and outer is not :prompt { bare.add(xml) }
  }

  styles =
    style("P", "paragraph", display) + style("S", "text", :shown) + style("H", "text", :hidden)
  start = "<text:p text:style-name='P'>"
  expect place.sketch(whole.around("{start}{written}</text:p>"), styles)
    == place.sketch(if whole is :prompt { "" } else { "{start}{bare}</text:p>" }, styles)
}

test "hidden text adds no hours and no activity" {
  hides = "<style:text-properties text:display='none'/>"
  styles = """
    <office:styles>
    <style:style style:name='Hinweis' style:family='paragraph'>{hides}</style:style>
    </office:styles><office:automatic-styles>
    <style:style style:name='T1' style:family='text'>{hides}</style:style>
    <style:style style:name='P1' style:family='paragraph' style:parent-style-name='Hinweis'/>
    </office:automatic-styles>
    """
  (span, end) = ("<text:p><text:span text:style-name='T1'>", "</text:span></text:p>")
  hint = "<text:p text:style-name='P1'>"
  section = "<text:section text:display='none'><text:p>Tür lackiert</text:p></text:section>"
  rows: List<Text> = [
    plain,
    "Montag|Zinken|8",
    "|{span}Montage{end}|{span}3{end}",
    "Dienstag|<text:p>Tür lackiert</text:p>{hint}Zinken</text:p>|<text:p>8</text:p>{hint}2</text:p>",
    "Mittwoch|<text:p>Zinken</text:p>{section}|8",
  ]
  expect places_in_xml(xml_table(rows), styles) == [
    "Mon Zinken 8:00 Verbindungen",
    "Tue Tür lackiert 8:00 Oberflächen",
    "Wed Zinken 8:00 Verbindungen",
  ]
}

test "what's typed into a form field counts, and a prompt doesn't" {
  rows: List<Text> = [
    "{plain}|Lernort",
    "Mo|Zinken|4|",
    "|<text:p>{xml_field("Tür lackiert")}</text:p>|<text:p>{xml_field("4")}</text:p>|",
    "Di|Zinken|8|<text:p>{xml_field("<text:span>Berufsschule</text:span>")}</text:p>",
    "Mi|Montage|8|<text:p>{xml_field("Betrieb oder Berufsschule", is_prompt: true)}</text:p>",
  ]
  expect places_in_xml(xml_table(rows)) == [
    "Mon Zinken 4:00 Verbindungen",
    "Mon Tür lackiert 4:00 Oberflächen",
    "Tue Zinken 8:00 school",
    "Wed Montage 8:00 Montage",
  ]
}
