// Reads a sketch of a report, and describes the result in lines that a test can compare.
import ./book { File }
import ./classify
import ./dates
import ./document { Documents }
import ./hours
import ./plan { Plan }
import ./report { Entry, Report }
import ./review { Folder, Review }
import ./samples { blocks_of, fodt, plain, sample_plan, shop_plan, with_place }
import ./sheet
import ./weeks

pub fn report_of(rows: Str, top: Str = plain) -> Report {
  report.of(sample_plan(), blocks_of("KW 41/2026\n{top}\n{rows}"))
}

fn describe(entry: Entry) -> Text {
  time = entry.minutes.map(minutes => hours.show(minutes)) else "-"
  "{weeks.show_days(entry.days)} {entry.activity} {time}"
}

// Returns each entry's days, activity and hours, and then the notes.
pub fn entries_in(rows: Str, top: Str = plain) -> List<Text> {
  found = report_of(rows, top)
  found.entries.map(entry => describe(entry)) + found.notes.map(note => "{note}")
}

// Returns each entry's days, activity and hours, and where it goes.
pub fn places_in(rows: Str, top: Str = plain) -> List<Text> {
  places(sample_plan(), report_of(rows, top).entries)
}

// Does the same for the timed entries in XML, by the shop's plan. This calls the real Python.
pub fn places_in_xml(body: Str, styles: Str = "") -> List<Text> {
  blocks = Documents.read(fodt("<text:p>KW 41/2026</text:p>{body}", styles: styles))
  entries = report.of(shop_plan(), blocks).entries
  places(shop_plan(), entries.filter(entry => entry.minutes is not none))
}

fn places(shop: Plan, entries: [Entry]) -> List<Text> {
  entries.map(entry => {
    place = match classify.verdict(shop, entry.lead_in, entry.activity, entry.standing) {
      :skill(skill) => shop.skills[skill].name
      :undecided =>
        classify.candidates(shop, entry.lead_in, entry.activity, entry.standing).join(" or ")
      :school => "school"
      :leave => "leave"
      :unmatched => "unmatched"
    }

    "{describe(entry)} {place}"
  })
}

// Each sketch is a file for the same week, which is over.
pub fn review_of(sketches: [Str]) -> Review {
  shop = shop_plan()
  files = sketches.map(sketch => {
    blocks = blocks_of("Woche vom 05.10. bis 09.10.2026\n{sketch}")
    File { name: "file", report: report.of(shop, blocks) catch e { panic("{e.reason}") } }
  })

  today = dates.parse("12.10.2026") else panic("that's a date")
  Review.of(shop, shop.apprentices[0], Folder { files }, today)
}

// Returns the printed sheet's hours that aren't zero, and then all from its unexplained days on.
pub fn summary(printed: Str) -> List<Text> {
  table = printed.cut_text("Still to teach\n").1 else panic("it has hours")
  rest = printed.cut_text("Missing weeks: none\n").1 else panic("no week is missing")
  sums = table.cut_text("\n\n").0.lines().map(line => line.words().list()[..2].join(" "))
  sums.filter(sum => not sum.ends_with(" 0:00"))
    + rest.lines().filter(line => line.starts_with(" ")).map(line => line.words().list().join(" "))
}

// Returns the summary of one report's sheet, without its total.
pub fn findings(sketch: Str) -> List<Text> {
  summary(sheet.of(shop_plan(), review_of([sketch]))).filter(row => not row.starts_with("Total "))
}

// Returns the findings for rows about Monday and Tuesday.
pub fn two_days(rows: Str, top: Str = with_place) -> List<Text> {
  findings("{top}\n{rows}").filter(row => not ["Wed", "Thu", "Fri"].has(row.cut(' ').0))
}
