// A table inside another is for the day of its row.
import ../drawn { Stint }
import ../readings { places_in_xml }
import ../samples { xml_table }
import ../weeks { Weekday }

test "a table inside a row is for that row's day" {
  inner = xml_table(["Tätigkeit|Stunden", "Zinken|8"])
  expect places_in_xml(xml_table(["Montag|{inner}", "Dienstag|"]))
    == ["Mon Zinken 8:00 Verbindungen"]
}

// Where a day's name stands, with its table of work in a cell of the week's table.
type Nesting = beside | row_above | same_cell

test "each table inside another keeps its own day and title" (week: [(Stint, Nesting); 4]) {
  var rows = List<Text>(), expected = List<Text>()
  for at, (stint, nesting) in week {
    day = Weekday.all[at]
    title = if stint.is_school { "<text:p>Berufsschule</text:p>" } else { "" }
    inner = xml_table(["Tätigkeit|Stunden", "Zinken|{stint.hours}"])
    match nesting {
      :beside => rows.push("{day.names[0]}|{title}{inner}")
      :row_above => rows.append(["{day.names[0]}|{title}", "|{inner}"])
      :same_cell => rows.push("|<text:p>{day.names[0]}</text:p>{title}{inner}")
    }

    place = if stint.is_school { "school" } else { "Verbindungen" }
    expected.push("{day.label} Zinken {stint.hours}:00 {place}")
  }

  expect places_in_xml(xml_table(rows)) == expected
}
