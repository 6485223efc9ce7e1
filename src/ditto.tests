import ./book { Book }
import ./drawn { Pick }
import ./readings { places_in, report_of, two_days }
import ./review { Folder }
import ./samples { file_of, plain, review_with, with_place, with_school_hours, with_topics }
import ./weeks { Weekday }

test "a sign is a ditto with nothing around it but spaces or dashes" {
  sign = each("\"", "„", "“", "”", "\u{3003}")
  expect is_ditto(each("{sign}", "-{sign}-", "– {sign} —", "--\u{a0}{sign}", "{sign}; -"))
  expect not is_ditto(each("{sign}{sign}", "({sign})", "{sign};", "{sign}; {sign}", "3{sign}"))
}

expect is_ditto(
  each("dito", "Dito.", "DTO", "-dto.-", "s. o.", "(S.O.)", "Siehe oben!", "wie oben")
)

expect not is_ditto(each("", "-", "'", "so", "oben", "dito lackiert", "dito 2", "Kreditor"))

test "a ditto passes over entries with no words, but not those with no hours" {
  expect places_in("Mo | Zinken | 8\nDi | {each("", "–", "4711", "?")} | 3\nMi | dito | 7").last()
    == "Wed Zinken 7:00 Joints"
  expect places_in("Mo | Zinken | 8\n{each("Di | urlaub | ", "Di (Urlaub) | | ")}\nMi | dito | ")
      .last()
    == "Wed urlaub - leave"
}

test "a ditto doesn't repeat a total, a paragraph or a line that only ends school" {
  between = each(" | Summe | 8", "Seite 2\n{plain}", "Nachmittag >>")
  expect places_in("Mo | Zinken | 8\n{between}\nDi | dito | 7").last() == "Tue Zinken 7:00 Joints"
  expect places_in("Mo | Berufsschule | \n | Zinken | 4\n | Betrieb | \n | dito | 3").last()
    == "Mon Zinken 3:00 Joints"
}

test "each line of a cell can be a ditto if it has its own hours" {
  expect places_in("Mo | Zinken | 8\nDi | \" // Lack // \" | 1 // 2 // 3")[1..]
    == ["Tue Zinken 1:00 Joints", "Tue Lack 2:00 Surfaces", "Tue Lack 3:00 Surfaces"]
  expect places_in("Mo | Zinken | 8\nDi | dito // Lack | 6").last()
    == "Tue dito; Lack 6:00 Surfaces"
}

test "where the days run across, a ditto repeats the day to its left" {
  expect places_in("Tätigkeit | Zinken | \" | Lack\nStunden | 8 | 7 | 6", top: " | Mo | Di | Mi")[1]
    == "Tue Zinken 7:00 Joints"
}

test "a ditto mark in place of the day or the hours repeats nothing" {
  mark = each("\"", "dito")
  expect places_in("Mo | Zinken | 4\n{mark} | Lack | 3").last() == " Lack 3:00 Surfaces"
  expect places_in("Mo | Zinken | 4\n{mark} | | 3\nDi | dto. | 2")[1..]
    == [" {mark} 3:00 unmatched", "Tue Zinken 2:00 Joints"]
  expect places_in("Mo | Zinken | 4\nDi | Lack | {mark}").last() == "Tue Lack - Surfaces"
}

expect places_in("Mo | Zinken | 4\nDienstag: dito | | 3").last() == "Tue Zinken 3:00 Joints"

expect report_of("Mo | Zinken | 4\nDi | \" | acht").notes.map(note => "{note}")
  == [`the hours "acht" for "Zinken" are unclear, and aren't counted`]

test "a ditto with no hours heads the lines below it, as its words would" {
  expect places_in(
    "Mo | Berufsschule | 8\nDi | \" | \n | Zinken | 4\n | Betrieb | \n | Lack | 3"
  )[1..] == ["Tue Berufsschule - school", "Tue Zinken 4:00 school", "Tue Lack 3:00 Surfaces"]
}

test "a ditto has the marks of its own row" {
  (side, place) = each(
    ("Berufsschule", "school"),
    ("Berufsschule Nord", "Joints or school"),
    ("Urlaub", "Joints or leave"),
  )
  expect places_in("Mo | | Zinken | 8\nDi | {side} | \" | 7\nMi | | \" | 6", with_place)[1..]
    == ["Tue Zinken 7:00 {place}", "Wed Zinken 6:00 Joints"]
}

// Monday's topic is school, in each way that a report can say so, and Tuesday is a ditto.
test "a ditto of a topic of school is left for the master" {
  (top, rows) = each(
    (with_place, "Mo | Berufsschule | Zinken | 8\nDi | | \" | 7"),
    (with_place, "Mo | Berufsschule | Mathe | 4\n | | Zinken | 4\nDi | | dito | 7"),
    (with_place, "Mo | Berufsschule Nord | Zinken | 8\nDi | | dito | 7"),
    (with_place, "Mo | Berufsschule | Zinken | 4\n | Berufsschule | \" | 4\nDi | | \" | 7"),
    ("{with_place} | Nr.", "Mo | Berufsschule | Zinken | 8 | 1\nDi | | dito | 7 | 2"),
    (plain, "Mo (Berufsschule) | Zinken | 8\nDi | s. o. | 7"),
    (plain, "Mo | Berufsschule | \n | Mathe | 4\n | Zinken | 4\nDi | \" | 7"),
    ("Berufsschule\n{plain}", "Mo | Zinken | 8\nSeite 2\n{plain}\nDi | siehe oben | 7"),
    (with_topics, "Mo | | Zinken | 8\n\n{plain}\nDi | siehe oben | 7"),
  )
  expect places_in(rows, top).last() == "Tue Zinken 7:00 Joints or school"
}

test "it's taught once the report names the workshop" {
  (top, rows) = each(
    (with_place, "Mo | Berufsschule | Zinken | 8\nDi | Betrieb | \" | 7"),
    (with_place, "Mo | Berufsschule | Zinken | 8\nDi | Halle | \" | 7"),
    (with_place, "Mo | Berufsschule | Zinken | 4\n | – | \" | 4\nDi | \" | \" | 7"),
    (with_place, "Mo (Berufsschule) | | Zinken | 8\nDi | Betrieb | \" | 7"),
    (plain, "Mo (Berufsschule) | Zinken | 8\nDi (Betrieb) | \" | 7"),
    ("Berufsschule\n{plain}", "Mo | Zinken | 8\nBetrieb >>\nDi | \" | 7"),
    ("Berufsschule\n{plain}", "Mo | Zinken | 8\nBetrieb\n{plain}\nDi | \" | 7"),
    (with_topics, "Mo (Berufsschule) | Zinken | | 8\nDi | \" | | 7"),
  )
  expect places_in(rows, top).last() == "Tue Zinken 7:00 Joints"
}

test "a ditto in the workshop's column passes over the school's topics" {
  top = each(with_topics, "Tag | Betrieb | Berufsschule | Stunden")
  expect places_in("Mo | Lack | | 8\nDi | | Zinken | 8\nMi | \" | | 7", top)[2]
    == "Wed Lack 7:00 Surfaces"
  expect places_in("Mo | | Zinken | 8\nDi | \" | | 7", top)[1] == "Tue \" 7:00 unmatched"
}

test "a ditto of a row that fills both columns is taught unless the school's words match a skill" {
  expect places_in("Mo | Zinken | Mathe | 8\nDi | \" | | 7", with_topics)[1]
    == "Tue Zinken; Mathe 7:00 Joints"
  expect places_in("Mo | gefegt | Zinken | 8\nDi | \" | | 7", with_topics)[1]
    == "Tue gefegt; Zinken 7:00 Joints or school"
}

test "it's school if its words or its own marks are" {
  (top, rows) = each(
    (plain, "Mo | Berufsschule: Zinken | 8\nDi | \" | 7"),
    (with_place, "Mo | Berufsschule | Zinken | 8\nDi | Berufsschule | \" | 7"),
    (with_place, "Mo | Berufsschule | Zinken | 8\nDi | \" | \" | 7"),
    ("Berufsschule\n{plain}", "Mo | Zinken | 8\nDi | \" | 7"),
    (with_topics, "Mo | | Zinken | 8\nDi | | \" | 7"),
  )
  expect places_in(rows, top)[1].ends_with("Zinken 7:00 school")
}

test "a sign in a column of school is no activity unless it's a ditto" {
  expect places_in("Mo | | Zinken | 5\n | | \" | 5", with_topics)[1] == "Mon Zinken 5:00 school"
  expect places_in("Mo | | \" | 5\nDi | Lack | \" | 7", with_topics)
    == ["Mon  5:00 school", "Tue Lack 7:00 Surfaces or school"]
}

test "a ditto has the mark that a ditto mark beside it repeats" {
  (side, place) = each(("Berufsschule", "school"), ("Urlaub", "Joints or leave"))
  rows = "Mo | | Zinken | 8\nDi | {side} | | 8\nMi | {each("\"", "dito")} | \" | 4\n | | \" | 3"
  expect places_in(rows, with_place)[2..] == ["Wed Zinken 4:00 {place}", "Wed Zinken 3:00 {place}"]
}

test "a ditto below a day of just school or leave is left for the master, until the workshop" {
  (side, place) = each(("Berufsschule", "school"), ("Urlaub", "leave"))
  rows = """
    Mo | | Zinken | 8
    Di | {side} | | {each("8", "")}
    Mi | | " | 7
    Do | | dito | 6
    Fr | Werkstatt | " | 5
    """
  expect places_in(rows, with_place)[2..] == [
    "Wed Zinken 7:00 Joints or {place}",
    "Thu Zinken 6:00 Joints or {place}",
    "Fri Zinken 5:00 Joints",
  ]
}

test "so it is below any other entry of school or leave that has no words" {
  (tuesday, place) = each(
    ("Di | Berufsschule Nord | | 8", "school"),
    ("Di | Berufsschule | ? | 8", "school"),
    ("Di | Urlaub | | ^8", "leave"),
    ("Di | | Zinken | 4\n | Urlaub | | ", "leave"),
    ("Di (Urlaub) | | – | 8", "leave"),
    ("Berufsschule >>>\nDi | | | 8\nSeite 2\n{with_place}", "school"),
  )
  expect places_in("Mo | | Zinken | 8\n{tuesday}\nMi | | \" | 7", with_place).last()
    == "Wed Zinken 7:00 Joints or {place}"
}

test "it's taught if words or the workshop come after the mark" {
  tuesday = each(
    "Di | Berufsschule | | \n | Betrieb | Lack | 4\n | | Zinken | 4",
    "Di | Urlaub | | 4\n | Halle | | ",
    "Di | Urlaub | | 8\nBetrieb >>>",
    "Di | Urlaub beantragt | | ",
  )
  expect places_in("Mo | | Zinken | 8\n{tuesday}\nMi | | \" | 7", with_place).last()
    == "Wed Zinken 7:00 Joints"
}

expect places_in(
  "Mo | | Lack | 4 | ab 12 Uhr krank\nDi | Berufsschule | Zinken | 8 | \nMi | | \" | 7 | Eiche",
  "{with_place} | Bemerkung",
).last() == "Wed Zinken 7:00 Joints or school"

expect places_in("Mo | ab 12 Uhr krank | Zinken | 4\nDi | | \" | 7", with_place)[1]
  == "Tue Zinken 7:00 Joints"

test "a ditto mark in a side cell repeats the school or leave above it" {
  rows = """
    Mo | Berufsschule | Zinken | 8
    Di | " | Lackarten | 4
    | Betrieb | montiert | 4
    Mi | " | Tür lackiert | 8
    Do | Urlaub | | 8
    Fr | dito | | 6
    """
  expect places_in(rows, "Tag | Ort | Tätigkeit | Stunden") == [
    "Mon Zinken 8:00 school",
    "Tue Lackarten 4:00 school",
    "Tue montiert 4:00 Fitting",
    "Wed Tür lackiert 8:00 Surfaces",
    "Thu  8:00 leave",
    "Fri  6:00 leave",
  ]
}

test "a file with a ditto says the same as one that writes it out" {
  files = ["\"", "Zinken"].map(text => file_of(text, 41, "Mo | Zinken | 8\nDi | {text} | 8"))
  expect Book.of(files).spares.size == 1
}

test "copies are found by the repeated words" {
  files = [
    file_of("41", 41, "Mo | Zinken | 8\nDi | Zinken | 8\nMi | Zinken | 8"),
    file_of("42", 42, "Mo | Zinken | 8\nDi | dito | 8\nMi | wie oben | 8"),
  ]
  expect review_with("", Folder { files }).similar_weeks.map(one => one.percent) == [100]
}

const some_words: [Str] = ["Zinken", "Lack", "Zinken // Lack", "dito lackiert", "Urlaub", "gefegt"]
const some_dittos: [Str] = ["\"", "-„-", "Dito", "dto.", "s.o.", "wie oben"]

type Written = words(Pick) | ditto(Pick) | nothing
type Gap = same_day | next_day | next_table

data Step { gap: Gap, written: Written }

// The hours are powers of two, so that no number is the sum of others.
test "a report reads as if its dittos were written out" (steps: [Step; 10]) {
  var marked = "Mo | | ", spelled = "Mo | | ", day = 0, above: Str? = none
  for at, step in steps {
    if step.gap is not :same_day { day = (day + 1) % 5 }
    (cell, meant): (Str, Str) = match step.written {
      :words(pick) => (some_words[pick], some_words[pick])
      :ditto(pick) => (some_dittos[pick], above else some_dittos[pick])
      :nothing => ("", "")
    }

    if step.written is :words(pick) { above = some_words[pick] }
    start = match step.gap {
      :same_day => "\n"
      :next_day => "\n{Weekday.all[day].names[0]}"
      :next_table => "\nSeite 2\n{plain}\n{Weekday.all[day].names[0]}"
    }

    marked.add("{start} | {cell} | {1 << at} min")
    spelled.add("{start} | {meant} | {1 << at} min")
  }

  expect report_of(marked) == report_of(spelled)
}

table Place | text: Str {
  blank     | ""
  workshop  | "Halle"
  school    | "Berufsschule"
  same      | "-\"-"
}

// Each day has one row. Monday's has words, and all words match the first skill.
test "a ditto is taught just if nothing says that it may be school" (week: [(Place, Bool); 5]) {
  var rows = "", expected = List<Text>(), above = Place.blank, may_be_school = false
  for at, (place, has_mark) in week {
    day = Weekday.all[at]
    is_repeated = has_mark and at > 0
    rows.add("{day.names[0]} | {place.text} | {if is_repeated { "\"" } else { "Zinken" }} | 8\n")
    meant = if place is :same { above } else { place }
    if meant is not :blank { above = meant }
    may_be_school = match (is_repeated, meant) {
      (false, _) => meant is :school
      (true, :workshop) => false
      (true, _) => may_be_school
    }

    goes_to = match (meant, may_be_school) {
      (:school, _) => "school"
      (_, true) => "Joints or school"
      (_, false) => "Joints"
    }

    expected.push("{day.label} Zinken 8:00 {goes_to}")
  }

  expect places_in(rows, with_place) == expected
}

test "a ditto mark in a side cell passes over a total, and stays under its own headings" {
  monday = "Mo | Berufsschule | Zinken | 8"
  expect places_in("{monday}\n | Summe | | 8\nDi | \" | Lack | 7", with_place)[1]
    == "Tue Lack 7:00 school"
  expect places_in("{monday}\nTag | Kunde | Tätigkeit | Stunden\nDi | \" | Lack | 7", with_place)[1]
    == "Tue Lack 7:00 Surfaces"
}

const some_sides: [Str] = ["Berufsschule", "Urlaub", "Berufsschule Nord", "Betrieb", "Halle", "–"]

fn Written.cell(self, texts: [Str]) -> Str {
  match self {
    :words(pick) => texts[pick]
    :ditto(pick) => some_dittos[pick]
    :nothing => ""
  }
}

data Sided { gap: Gap, sides: [Written; 2], activity: Written, has_hours: Bool }

test "a report reads as if the ditto marks in its side cells were written out" (steps: [Sided; 7]) {
  top = "Tag | Ort | Bemerkung | Tätigkeit | Stunden"
  var marked = "Mo | | | Lack | 1", spelled = "Mo | | | Lack | 1", day = 0
  var above: [Str?; 2] = [none, none]
  for at, step in steps {
    if step.gap is not :same_day { day = (day + 1) % 5 }
    start = match step.gap {
      :same_day => "\n"
      :next_day => "\n{Weekday.all[day].names[0]}"
      :next_table => "\nSeite 2\n{top}\n{Weekday.all[day].names[0]}"
    }

    marked.add(start)
    spelled.add(start)
    for column, side in step.sides {
      cell = side.cell(some_sides)
      if side is :words(_) { above[column] = cell }
      marked.add(" | {cell}")
      spelled.add(" | {if side is :ditto(_) { above[column] else "?" } else { cell }}")
    }

    rest =
      " | {step.activity.cell(some_words)} | {if step.has_hours { "{1 << at} min" } else { "" }}"
    marked.add(rest)
    spelled.add(rest)
  }

  expect report_of(marked, top) == report_of(spelled, top)
}

table Absence | text: Str      | place: Str {
  school      | "Berufsschule" | "school"
  leave       | "Urlaub"       | "leave"
}

type Stay =
  | work
  | repeated
  | repeated_in_workshop
  | repeated_away(Absence)
  | away(Absence, has_hours: Bool)

// The days after Monday's words have one row each, and all words match the first skill.
test "no ditto is taught between a day away and the next sign of the workshop" (week: [Stay; 6]) {
  var rows = "Mo | | Zinken | 8\n", doubts = List<Absence>(), expected = List<Text>()
  for at, stay in week {
    day = Weekday.all[at + 1]
    cells: Text = match stay {
      :work => " | Zinken | 8"
      :repeated => " | \" | 1"
      :repeated_in_workshop => "Halle | \" | 1"
      :repeated_away(absence) => "{absence.text} | \" | 8"
      :away(absence, has_hours) => "{absence.text} | | {if has_hours { "8" } else { "" }}"
    }

    rows.add("{day.names[0]} | {cells}\n")
    if stay is :work | :repeated_in_workshop { doubts.clear() }
    if stay is :away(absence, _) { doubts.push(absence) }
    if stay is :repeated | :repeated_in_workshop {
      places = Absence.all.filter(one => doubts.has(one)).map(one => " or {one.place}")
      expected.push("{day.label} Zinken 1:00 Joints{places.join("")}")
    }
  }

  expect places_in(rows, with_place).filter(entry => entry.contains(" 1:00 ")) == expected
}

type Filled = work | topic | both | work_ditto | topic_ditto | plain_ditto

// Only the school's topics match the first skill. A plain ditto is in a table with no school
// column.
test "no ditto turns a topic in the school's column into something taught" (week: [Filled; 7]) {
  var rows = "", expected = List<Text>(), nearest = "\"", nearest_work = "\""
  for at, filled in week {
    (day, work, topic) = (Weekday.all[at].names[0], "gefegt {at}", "Zinken {at}")
    (cells, meant): (Text, Text) = match filled {
      :work => ("{work} | ", work)
      :topic => (" | {topic}", topic)
      :both => ("{work} | {topic}", "{work}; {topic}")
      :work_ditto => ("\" | ", nearest_work)
      :topic_ditto => (" | \"", if nearest == "\"" { "" } else { nearest })
      :plain_ditto => ("\"", nearest)
    }

    rows.add("\n{if filled is :plain_ditto { plain } else { with_topics }}\n{day} | {cells} | 8\n")
    expected.push(meant)
    if filled is :work | :topic | :both { nearest = meant }
    if filled is :work | :both { nearest_work = meant }
  }

  expect not places_in(rows, top: "").any(entry => entry.ends_with("Joints"))
  expect report_of(rows, top: "").entries.map(entry => entry.activity) == expected
}

test "a ditto is taught if its hours are in the workshop's column" {
  expect two_days("Mo | Zinken | | 8\nDi | \" | 6 | ", with_school_hours)
    == ["Verbindungen 6:00", "School 8:00"]
}

test "a ditto below a remark of leave is left for the master" {
  expect two_days("Mo | Zinken | 4\nMontag war ich dann krank\n{plain}\nDi | \" | 8", plain).last()
    == "8:00 2026-W41 Tue Zinken [Verbindungen or leave]"
}
