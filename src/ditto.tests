import ./book { Book }
import ./classify
import ./hours
import ./report { Report }
import ./review { Folder }
import ./samples { blocks_of, file_of, review_with, sample_plan }

test "a sign is a ditto with nothing around it but spaces or dashes" {
  sign = each("\"", "„", "“", "”", "\u{3003}")
  expect is_ditto(each("{sign}", "-{sign}-", "– {sign} —", "--\u{a0}{sign}", "{sign}; -"))
  expect not is_ditto(each("{sign}{sign}", "({sign})", "{sign};", "{sign}; {sign}", "3{sign}"))
}

expect is_ditto(
  each("dito", "Dito.", "DTO", "-dto.-", "s. o.", "(S.O.)", "Siehe oben!", "wie oben")
)

expect not is_ditto(each("", "-", "'", "so", "oben", "dito lackiert", "dito 2", "Kreditor"))

const plain = "Tag | Tätigkeit | Stunden"

fn report_of(rows: Str, top: Str = plain) -> Report {
  report.of(sample_plan(), blocks_of("KW 41/2026\n{top}\n{rows}")) catch e { panic("{e.reason}") }
}

// Returns each entry's days, activity and hours, and where it goes.
fn read(rows: Str, top: Str = plain) -> List<Text> {
  shop = sample_plan()
  report_of(rows, top).entries.map(entry => {
    time = entry.minutes.map(minutes => hours.show(minutes)) else "-"
    place = match classify.verdict(shop, entry.heading, entry.activity, entry.standing) {
      :skill(skill) => shop.skills[skill].name
      :undecided =>
        classify.candidates(shop, entry.heading, entry.activity, entry.standing).join(" or ")
      :school => "school"
      :leave => "leave"
      :unmatched => "unmatched"
    }

    "{entry.days.map(day => day.label).join("+")} {entry.activity} {time} {place}"
  })
}

test "a ditto passes over entries with no words, but not those with no hours" {
  expect read("Mo | Zinken | 8\nDi | {each("", "–", "4711", "?")} | 3\nMi | dito | 7").last()
    == "Wed Zinken 7:00 Joints"
  expect read("Mo | Zinken | 8\n{each("Di | urlaub | ", "Di (Urlaub) | | ")}\nMi | dito | ").last()
    == "Wed urlaub - leave"
}

test "a ditto doesn't repeat a total, a paragraph or a line that only ends school" {
  between = each(" | Summe | 8", "Seite 2\n{plain}", "Nachmittag >>")
  expect read("Mo | Zinken | 8\n{between}\nDi | dito | 7").last() == "Tue Zinken 7:00 Joints"
  expect read("Mo | Berufsschule | \n | Zinken | 4\n | Betrieb | \n | dito | 3").last()
    == "Mon Zinken 3:00 Joints"
}

test "each line of a cell can be a ditto if it has its own hours" {
  expect read("Mo | Zinken | 8\nDi | \" // Lack // \" | 1 // 2 // 3")[1..]
    == ["Tue Zinken 1:00 Joints", "Tue Lack 2:00 Surfaces", "Tue Lack 3:00 Surfaces"]
  expect read("Mo | Zinken | 8\nDi | dito // Lack | 6").last() == "Tue dito; Lack 6:00 Surfaces"
}

test "where the days run across, a ditto repeats the day to its left" {
  expect read("Tätigkeit | Zinken | \" | Lack\nStunden | 8 | 7 | 6", top: " | Mo | Di | Mi")[1]
    == "Tue Zinken 7:00 Joints"
}

test "a ditto mark in place of the day or the hours repeats nothing" {
  mark = each("\"", "dito")
  expect read("Mo | Zinken | 4\n{mark} | Lack | 3").last() == " Lack 3:00 Surfaces"
  expect read("Mo | Zinken | 4\n{mark} | | 3\nDi | dto. | 2")[1..]
    == [" {mark} 3:00 unmatched", "Tue Zinken 2:00 Joints"]
  expect read("Mo | Zinken | 4\nDi | Lack | {mark}").last() == "Tue Lack - Surfaces"
}

expect read("Mo | Zinken | 4\nDienstag: dito | | 3").last() == "Tue Zinken 3:00 Joints"

expect report_of("Mo | Zinken | 4\nDi | \" | acht").notes.map(note => "{note}")
  == [`the hours "acht" for "Zinken" are unclear, and aren't counted`]

test "a ditto with no hours heads the lines below it, as its words would" {
  expect read("Mo | Berufsschule | 8\nDi | \" | \n | Zinken | 4\n | Betrieb | \n | Lack | 3")[1..]
    == ["Tue Berufsschule - school", "Tue Zinken 4:00 school", "Tue Lack 3:00 Surfaces"]
}

const with_place = "Tag | Lernort | Tätigkeit | Stunden"

test "a ditto has the marks of its own row" {
  (side, place) = each(
    ("Berufsschule", "school"),
    ("Berufsschule Nord", "Joints or school"),
    ("Urlaub", "Joints or leave"),
  )
  expect read("Mo | | Zinken | 8\nDi | {side} | \" | 7\nMi | | \" | 6", with_place)[1..]
    == ["Tue Zinken 7:00 {place}", "Wed Zinken 6:00 Joints"]
}

test "a file with a ditto says the same as one that writes it out" {
  files = ["\"", "Zinken"].map(text => file_of(text, 41, "Mo | Zinken | 8\nDi | {text} | 8"))
  expect Book.of(files).spares.size == 1
}

test "copies are found by the repeated words" {
  files = [
    file_of("41", 41, "Mo | Zinken | 8\nDi | Zinken | 8\nMi | Zinken | 8"),
    file_of("42", 42, "Mo | Zinken | 8\nDi | dito | 8\nMi | wie oben | 8"),
  ]
  expect review_with("", Folder { files }).similar_weeks.map(one => one.percent) == [100]
}
