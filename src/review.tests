// These tests follow hours, school and leave from a report's tables to the sheet.
import ./readings { places_in_xml, review_of, two_days }
import ./samples { plain, with_place, with_school_hours, xml_field, xml_table }

test "files that differ in which rows are school are files that differ" {
  rest = "Di-Fr | Betrieb | Türmontage | 32"
  book = review_of([
    "{with_place}\nMontag | Berufsschule | Zinken geübt | 8\n{rest}",
    "{with_place}\nMontag | Betrieb | Zinken geübt | 8\n{rest}",
  ]).book
  expect book.counted.is_empty() and book.disputed.size == 2
}

test "files that only say the same in other ways count once" {
  (one, other) = each(
    ("Mo | Berufsschule | Zinken | 8", "Mo | Schule | Zinken | 8\n | | | "),
    ("Mo | Berufsschule | Zinken | 8", "Mo | Schule | | \n | | Zinken | 8"),
    ("Mo | Berufsschule | krank | 8", "Mo | | krank | 8"),
    ("Mo | Halle | Zinken | 8", "Mo | Betrieb | Zinken | 8"),
  )
  book = review_of(["{with_place}\n{one}", "{with_place}\n{other}"]).book
  expect book.counted.size == 1 and book.spares.size == 1
}

test "hidden text adds no hours and no activity" {
  hides = "<style:text-properties text:display='none'/>"
  styles = """
    <office:styles>
    <style:style style:name='Hinweis' style:family='paragraph'>{hides}</style:style>
    </office:styles><office:automatic-styles>
    <style:style style:name='T1' style:family='text'>{hides}</style:style>
    <style:style style:name='P1' style:family='paragraph' style:parent-style-name='Hinweis'/>
    </office:automatic-styles>
    """
  (span, end) = ("<text:p><text:span text:style-name='T1'>", "</text:span></text:p>")
  hint = "<text:p text:style-name='P1'>"
  section = "<text:section text:display='none'><text:p>Tür lackiert</text:p></text:section>"
  rows: List<Text> = [
    plain,
    "Montag|Zinken|8",
    "|{span}Montage{end}|{span}3{end}",
    "Dienstag|<text:p>Tür lackiert</text:p>{hint}Zinken</text:p>|<text:p>8</text:p>{hint}2</text:p>",
    "Mittwoch|<text:p>Zinken</text:p>{section}|8",
  ]
  expect places_in_xml(xml_table(rows), styles) == [
    "Mon Zinken 8:00 Verbindungen",
    "Tue Tür lackiert 8:00 Oberflächen",
    "Wed Zinken 8:00 Verbindungen",
  ]
}

test "what's typed into a form field counts, and a prompt doesn't" {
  rows: List<Text> = [
    "{plain}|Lernort",
    "Mo|Zinken|4|",
    "|<text:p>{xml_field("Tür lackiert")}</text:p>|<text:p>{xml_field("4")}</text:p>|",
    "Di|Zinken|8|<text:p>{xml_field("<text:span>Berufsschule</text:span>")}</text:p>",
    "Mi|Montage|8|<text:p>{xml_field("Betrieb oder Berufsschule", is_prompt: true)}</text:p>",
  ]
  expect places_in_xml(xml_table(rows)) == [
    "Mon Zinken 4:00 Verbindungen",
    "Mon Tür lackiert 4:00 Oberflächen",
    "Tue Zinken 8:00 school",
    "Wed Montage 8:00 Montage",
  ]
}

test "a ditto is taught if its hours are in the workshop's column" {
  expect two_days("Mo | Zinken | | 8\nDi | \" | 6 | ", with_school_hours)
    == ["Verbindungen 6:00", "School 8:00"]
}

test "a ditto below a remark of leave is left for the master" {
  expect two_days("Mo | Zinken | 4\nMontag war ich dann krank\n{plain}\nDi | \" | 8", plain).last()
    == "8:00 2026-W41 Tue Zinken [Verbindungen or leave]"
}
