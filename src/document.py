"""The Python side of document.stet."""
import xml.etree.ElementTree as ElementTree

from stet import Block, Cell, Row, Unreadable

OFFICE = "{urn:oasis:names:tc:opendocument:xmlns:office:1.0}"
STYLE = "{urn:oasis:names:tc:opendocument:xmlns:style:1.0}"
TABLE = "{urn:oasis:names:tc:opendocument:xmlns:table:1.0}"
TEXT = "{urn:oasis:names:tc:opendocument:xmlns:text:1.0}"
SVG = "{urn:oasis:names:tc:opendocument:xmlns:svg-compatible:1.0}"
LOEXT = "{urn:org:documentfoundation:names:experimental:office:xmlns:loext:1.0}"

DISPLAY = TEXT + "display"
FORM_FIELD = LOEXT + "content-control"
PARAGRAPHS = {TEXT + "p", TEXT + "h"}
ROW_GROUPS = {TABLE + "table-header-rows", TABLE + "table-rows", TABLE + "table-row-group"}
LEFT_OUT = {
    OFFICE + "annotation",
    OFFICE + "binary-data",
    OFFICE + "forms",
    SVG + "desc",
    SVG + "title",
    TEXT + "note",
    TEXT + "number",
    TEXT + "tracked-changes",
}

# A few bytes can ask for a cell to be repeated a billion times. This many cells and characters may
# come from repeating and merging, which is far more than any report needs.
MAX_COPIED = 1_000_000

# Each of a row's cells is compared with each column. A page has room for far fewer.
MAX_CELLS_IN_ROW = 100


class BuilderWithoutDoctype(ElementTree.TreeBuilder):
    """OpenDocument has no DOCTYPE, and the entities in one could make a small file enormous."""

    def doctype(self, name, public_id, system_id):
        raise Unreadable("it has a DOCTYPE, which OpenDocument doesn't use")


def read(data):
    if data.startswith(b"PK"):
        raise Unreadable("it's a zipped document, so save it as Flat XML (.fodt)")
    try:
        root = ElementTree.fromstring(data, ElementTree.XMLParser(target=BuilderWithoutDoctype()))
    except (ElementTree.ParseError, LookupError, ValueError) as error:  # The last two are for encodings.
        raise Unreadable(f"it isn't valid XML ({error})")

    body = root.find(f"{OFFICE}body/{OFFICE}text")
    if body is None:
        raise Unreadable("it isn't a flat OpenDocument text")

    headers = [
        header
        for header in root.iterfind(f"{OFFICE}master-styles/{STYLE}master-page/*")
        if header.tag.startswith(STYLE + "header") and header.get(STYLE + "display") != "false"
    ]
    reader = Reader(Styles(root))
    try:
        return [block for part in [*headers, body] for block in reader.blocks(part)]
    except RecursionError:
        raise Unreadable("it's nested too deeply")


def by_name(styles):
    return {(style.get(STYLE + "family"), style.get(STYLE + "name")): style for style in styles}


def own_display(style):
    properties = None if style is None else style.find(STYLE + "text-properties")
    return None if properties is None else properties.get(DISPLAY)


class Styles:
    """Finds the text:display of styled text. That's "none" if it's always hidden, and None if no style says."""

    def __init__(self, root):
        # Most files have hundreds of styles, and none that hides anything.
        self.can_hide = any(found.get(DISPLAY) == "none" for found in root.iter(STYLE + "text-properties"))
        self.default = None
        if not self.can_hide:
            return

        common = by_name(root.iterfind(f"{OFFICE}styles/{STYLE}style"))
        automatic = by_name(root.iterfind(f"{OFFICE}automatic-styles/{STYLE}style"))

        # The two kinds may share a name, and a parent is meant to be a common style.
        self.named = common | automatic
        self.parents = automatic | common
        self.default = own_display(root.find(f"{OFFICE}styles/{STYLE}default-style[@{STYLE}family='paragraph']"))
        self.known = {None: None}

    def display(self, element, family):
        if not self.can_hide:
            return None
        style, heirs = self.named.get((family, element.get(TEXT + "style-name"))), []
        while style not in self.known:  # This also ends a circle of parents.
            self.known[style] = own_display(style)
            if self.known[style] is None:
                heirs.append(style)
                style = self.parents.get((family, style.get(STYLE + "parent-style-name")))
        self.known.update(dict.fromkeys(heirs, self.known[style]))
        return self.known[style]


def is_hidden_section(element):
    return element.tag == TEXT + "section" and element.get(DISPLAY) == "none"


def is_left_out(element):
    is_prompt = element.tag == FORM_FIELD and element.get(LOEXT + "showing-place-holder") == "true"
    return is_prompt or element.tag in LEFT_OUT


def contents(element, styles):
    """Yields the lines of text and the table elements below an element, in order."""
    for child in element:
        if child.tag == TABLE + "table":
            yield child
        elif child.tag in PARAGRAPHS:
            pieces, frames = [], []
            add_inline(child, styles, styles.display(child, "paragraph") or styles.default, pieces, frames)
            yield from filter(None, (" ".join(line.split()) for line in "".join(pieces).split("\0")))
            for frame in frames:
                yield from contents(frame, styles)
        elif not is_left_out(child) and not is_hidden_section(child):
            yield from contents(child, styles)


def add_inline(element, styles, display, pieces, frames):
    """A line break becomes a zero, which XML can't hold. A newline in the source is only a space."""
    # What's hidden is thrown away, but a span inside it may be shown again.
    own_pieces, own_frames = ([], []) if display == "none" else (pieces, frames)
    own_pieces.append(element.text or "")
    for child in element:
        if child.tag == TEXT + "line-break":
            own_pieces.append("\0")
        elif child.tag in (TEXT + "s", TEXT + "tab"):
            own_pieces.append(" ")
        elif is_left_out(child):
            pass
        elif child.tag.startswith(TEXT) or child.tag == FORM_FIELD:
            add_inline(child, styles, styles.display(child, "text") or display, pieces, frames)
        else:
            own_frames.append(child)
        own_pieces.append(child.tail or "")


def row_elements(table):
    for child in table:
        if child.tag == TABLE + "table-row":
            yield child
        elif child.tag in ROW_GROUPS:
            yield from row_elements(child)


def count(element, attribute):
    text = element.get(TABLE + attribute, "1")
    if not (text.isdecimal() and len(text) <= 9 and int(text) > 0):
        raise Unreadable(f"a table has an invalid {attribute}")
    return int(text)


def text_size(row):
    return sum(len(line) for cell in row.cells for line in cell.lines)


def tables_with_lead(items):
    """Yields each of a cell's tables, with the last run of lines above it."""
    lead, is_closed = [], False
    for item in items:
        if not isinstance(item, str):
            is_closed = True
            yield item, lead
        elif is_closed:
            lead, is_closed = [item], False
        else:
            lead.append(item)


class Reader:
    def __init__(self, styles):
        self.styles = styles
        self.copied = 0

    def charge(self, size):
        self.copied += size
        if self.copied > MAX_COPIED:
            raise Unreadable("its tables repeat or merge too many cells")

    def blocks(self, element):
        for item in contents(element, self.styles):
            if isinstance(item, str):
                yield Block.paragraph(item)
            else:
                yield from self.tables(item)

    def tables(self, table):
        rows, inner_tables, last_with_text = [], [], None
        merged = {}  # For a column, the cell that's merged downward and the row that it ends before.
        for element in row_elements(table):
            repeats = count(element, "number-rows-repeated")
            if repeats > 1:
                self.charge((repeats - 1) * len(ElementTree.tostring(element)))
            for _ in range(repeats):
                row, found = self.row(element, len(rows), merged)
                for inner, place in found:
                    inner_tables.append((inner, place if text_size(place) else last_with_text))
                rows.append(row)
                if text_size(row):
                    last_with_text = row

        yield Block.table(rows)
        for inner, place in inner_tables:
            if place is not None:
                self.charge(len(place.cells) + text_size(place))
                yield Block.inside(place)
            yield from self.tables(inner)

    def row(self, element, index, merged):
        """Returns the row, and each table in it with the row as it leads up to that table."""
        cells, column, inner_tables = [], 0, []
        for child in element:
            if child.tag not in (TABLE + "table-cell", TABLE + "covered-table-cell"):
                continue
            items = list(contents(child, self.styles))
            lines = [item for item in items if isinstance(item, str)]
            repeats = count(child, "number-columns-repeated")
            self.charge((repeats - 1) * (1 + sum(map(len, lines))))

            for _ in range(repeats):
                if child.tag == TABLE + "table-cell":
                    cell = Cell(column, count(child, "number-columns-spanned"), lines, False)
                    merged[column] = (cell, index + count(child, "number-rows-spanned"))
                    cells.append(cell)
                elif column in merged and index < merged[column][1]:
                    above = merged[column][0]
                    self.charge(sum(map(len, above.lines)))
                    cells.append(Cell(column, above.width, above.lines, True))
                column += 1
                if len(cells) > MAX_CELLS_IN_ROW:
                    raise Unreadable("a row of a table has too many cells")

            if child.tag == TABLE + "table-cell":
                inner_tables.extend((inner, len(cells) - 1, lead) for inner, lead in tables_with_lead(items))

        found = []
        for inner, at, lead in inner_tables:
            self.charge(len(cells) + len(lead))
            own = Cell(cells[at].column, cells[at].width, lead, False)
            found.append((inner, Row([*cells[:at], own, *cells[at + 1:]])))
        return Row(cells), found
