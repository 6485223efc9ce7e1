// A table says the same when it's split. How far a title reaches is in titles.tests.
import ../drawn { DaysAbove, SchoolHeading, SidePlace, Stint }
import ../readings { entries_in, findings, places_in_xml }
import ../samples { across, down, plain, xml_table }

type Given = as_hours | as_total | not_at_all

test "a table says the same wherever it's split" (week: [(Stint, Given); 5], above: DaysAbove) {
  headings: List<Text> = ["Tag", "Tätigkeit", "Berufsschule", "Einzelstunden", "Gesamtstunden"]
  rows = List.filled_by(5, at => {
    (stint, given) = week[at]
    cells: List<Text> = [
      ["Mo", "Di", "Mi", "Do", "Fr"][at],
      if stint.is_school { "" } else { "Zinken" },
      if stint.is_school { "Zinken" } else { "" },
      if given is :as_hours { "{stint.hours}" } else { "" },
      if given is :as_total { "{stint.hours}" } else { "" },
    ]

    cells
  })

  whole = findings(down([headings] + rows))
  expect findings("{down([headings] + rows[..above])}\n\n{down(rows[above..])}") == whole
  expect findings("{across([headings] + rows[..above])}\n\n{across([headings] + rows[above..])}")
    == whole
}

test "a table's last part is read even if it has only an activity" {
  expect findings("""
    {plain}
    Montag | Montage | 8
    Dienstag | Montage | 8
    Mittwoch | Montage | 8
    Donnerstag | Montage | 8
    Freitag | Zinken | 8

    | Tür lackiert |
    """)
    == [
      "Montage 32:00",
      "Unclassified 8:00",
      "8:00 2026-W41 Fri Zinken; Tür lackiert [Verbindungen or Oberflächen]",
    ]
}

type Topic = workshop | school
type Cuts = List<(Topic, Bool)> where it.size <= 4

test "a day's further activities say the same, wherever their table is split" (
  more: Cuts,
  heading: SchoolHeading,
  place: SidePlace,
  has_title: Bool,
) {
  top: List<List<Text>> = [["Tag", "Tätigkeit", heading.text, "Stunden"], ["Fr", "Zinken", "", "8"]]
  var whole = down(top.map(cells => cells[place..] + cells[..place]))
  var split = copy whole
  for (topic, is_cut) in more {
    cells: List<Text> = if topic is :school { ["", "", "Mathe", ""] } else { ["", "Lack", "", ""] }
    row = (cells[place..] + cells[..place]).join("|")
    whole.add("\n{row}")
    split.add(if is_cut { "\n\n{row}" } else { "\n{row}" })
  }

  title = if has_title { "Berufsschule" } else { "" }
  expect findings("{title}\n{split}") == findings("{title}\n{whole}")
}

test "a table can be split inside another's cell" {
  parts = xml_table([plain, "Fr|Zinken|8"]) + xml_table(["|Tür lackiert|"])
  expect places_in_xml(xml_table(["<text:p>Bericht</text:p>{parts}"]))
    == ["Fri Zinken; Tür lackiert 8:00 Verbindungen or Oberflächen"]
}

test "a table of only activities is no further part if it stands apart or has another shape" {
  below = each(
    "Bemerkungen\n | Lack | ",
    "\nGesehen | Holm\n\n | Lack | ",
    "\n | Lack",
    "\n | Lack | \n | Lack | | ",
    "\n | Lack | Holm",
    "\n | Lack | \nTag | Tätigkeit | Stunden",
  )
  expect entries_in("Fr | Zinken | 8\n{below}") == ["Fri Zinken 8:00"]
}

test "nor is it a part of a table whose days run across" {
  expect entries_in("Tätigkeit | a | b\nStunden | 8 | 7\n\n | Lack | ", " | Mo | Di")
    == ["Mon a 8:00", "Tue b 7:00"]
}

expect entries_in("Fr | Zinken | 8\n\n | Lack | –") == ["Fri Zinken; Lack 8:00"]
