// Reads what the words of a heading say about its column.
import ./document { Cell, Row }
import ./hours { Unit }
import ./labels
import ./marks { Sign }
import ./plan { Plan }
import ./time_words
import ./words

// `total` is the column in which the chambers' forms repeat each day's sum. `checked` has the
// master's own dates. Nothing has said yet what an `unknown` column is.
pub type Role = day | activity | hours | total | checked | other | unknown

// What heads a column. `upper` is empty unless there are two rows of headings. `signs` are what
// either says of school or leave.
pub data Headings { lower: Text = "", upper: Text = "", signs: List<Sign> = [] }

fn Headings.of(plan: Plan, lower: Str, upper: Str) -> Headings {
  signs =
    [lower, upper].filter(text => not text.is_empty()).flat_map(text => marks.signs_in(plan, text))
  Headings { lower, upper, signs }
}

pub fn Headings.any(self, test: fn(Str) -> Bool) -> Bool { test(@lower) or test(@upper) }

const day_headings: [Str] = ["tag", "tage", "wochentag", "arbeitstag", "datum"]

// These hold numbers or prose, and so could be mistaken for the hours or the activity.
const other_headings: [Str] = [
  "nr", "lfd", "pos", "lf", "lernfeld", "note", "pause", "beginn", "ende", "von", "bis",
  "abteilung", "ausbildungsabteilung", "bemerkung", "bemerkungen", "ort", "unterschrift",
]

const activity_stems: [Str] = [
  "taetigkeit", "arbeiten", "beschreibung", "inhalt", "aufgabe", "unterricht", "themen", "gemacht",
]

pub fn role_of(heading: Str) -> Role {
  names = words.split(heading).filter(word => word is not "anzahl" | "der" | "geleistete")
  first = names.first() else return :unknown
  if labels.is_total(heading) or first == "ges" { return :total }
  if day_headings.has(first) { return :day }
  if time_words.heads_hours(first) { return :hours }
  if other_headings.has(first) { return :other }
  if names.any(word => activity_stems.any(stem => word.contains(stem))) {
    :activity
  } else {
    :unknown
  }
}

pub fn roles_in(row: Row) -> List<Role> { row.cells.map(cell => role_of(cell.text())) }

pub fn mentions_hours(row: Row) -> Bool { roles_in(row).has(:hours) }

const job_headings: [Str] = ["auftrag", "auftragsnr", "auftragsnummer", "kommission", "projekt"]

pub fn names_job(heading: Str) -> Bool { job_headings.has(words.split(heading).first() else "") }

pub fn names_check(heading: Str) -> Bool { words.split(heading).first() is some("geprueft") }

pub fn begins_with_check(row: Row) -> Bool {
  row.cells is [first, ..] and names_check(first.text())
}

pub fn names_half_day(heading: Str) -> Bool {
  words.split(heading).first() is some("vormittag" | "vormittags" | "nachmittag" | "nachmittags")
}

pub fn names_break(heading: Str) -> Bool { words.split(heading).first() is some("pause") }

pub fn mentions_workshop(heading: Str) -> Bool { words.plain(heading).contains("betrieb") }

pub fn may_be_clock(heading: Str) -> Bool {
  words.split(heading).first() is some(word) and time_words.may_be_clock(word)
}

const clock_words: [Str] = ["uhr", "uhrzeit", "von", "ab", "bis", "ende", "arbeitsende", "endzeit"]
const clock_stems: [Str] = ["beginn", "anfang", "start"]

pub fn names_clock(heading: Str) -> Bool {
  words.split(heading)
    .any(word => clock_words.has(word) or clock_stems.any(stem => word.contains(stem)))
}

// A compound such as "Gesamtstunden" only names the unit if no word does by itself.
fn unit_named(heading: Str) -> Unit? {
  names = words.split(heading)
  if names.any(word => time_words.unit_of(word) == :hour) { return :hour }
  if names.any(word => time_words.unit_of(word) == :minute) { return :minute }
  if names.any(word => word.contains("stunden")) { :hour } else { none }
}

pub fn Headings.unit(self) -> Unit? { unit_named(@lower) else unit_named(@upper) }

pub fn is_only_minutes(heading: Str) -> Bool {
  time_words.unit_of(words.plain(heading).trim_prefix("in ")) == :minute
}

// Returns true for "Schule (Std.)" or "Betriebsstunden", which have a unit and one other word.
pub fn has_unit_and_word(heading: Str) -> Bool {
  unit_named(heading) is not none
    and words.split(heading).count(word => word != "in" and time_words.unit_of(word) is none) == 1
}

// A row that writes one of the upper headings out again starts afresh, wherever it has text. But
// "Datum" under Geprüft is still the master's.
pub fn of(plan: Plan, lower: Row, upper: Row?) -> List<Headings> {
  above = List.filled_by(lower.cells.size, index => {
    if upper is some(row) and cell_above(row, lower, index) is some(cell) {
      cell.text()
    } else {
      ""
    }
  })

  starts_afresh = lower.cells.any(cell => {
    not cell.is_continued and not cell.lines.is_empty() and above.has(cell.text())
  })

  List.filled_by(lower.cells.size, index => {
    text = lower.cells[index].text()
    is_replaced = starts_afresh and not text.is_empty() and not names_check(above[index])
    Headings.of(plan, text, upper: if is_replaced { "" } else { above[index] })
  })
}

fn cell_above(upper: Row, lower: Row, index: Int) -> Cell? {
  if upper.cells.size == lower.cells.size { return upper.cells[index] }
  below = lower.cells[index]
  upper.cells.first_where(cell => cell.column <= below.column and below.end() <= cell.end())
}

// Returns the heading that says what the column is. "Std." under "Gesamt" is a total, and "Betrieb"
// under "Tätigkeit" is the activity unless a heading beside it is.
pub fn Headings.main(self, all: [Headings]) -> Str {
  upper_role = role_of(@upper)
  is_upper = match role_of(@lower) {
    :unknown if upper_role is :hours | :total and names_job(@lower) => false
    :unknown => not all.any(other => other.upper == @upper and role_of(other.lower) == upper_role)
    :hours => upper_role is :total | :other
    else => false
  }

  if is_upper or @lower.is_empty() { @upper } else { @lower }
}
