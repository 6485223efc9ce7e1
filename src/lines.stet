// What a report says, a paragraph or a row at a time, whatever its layout. reader.stet makes these.
import ./hours { Amount }
import ./labels
import ./marks { Setting }
import ./words

// An `unclear_row` may hold hours, but its table's columns weren't found. An `other_row` is in such
// a table too, but doesn't seem to. `prose` is a paragraph, or a title that's taken from a row.
pub type LineKind = prose | report_row | unclear_row | other_row

// `label` is the day column's text. A paragraph is all label, since it may be a day's title.
pub data Line {
  text: Text,
  label: Text = "",
  activity: List<Text> = [],
  hours: List<Amount> = [],
  total: List<Amount> = [],
  repeats_label: Bool = false,  // The last label above it is the same.
  shares_hours: Bool = false,   // Its hours cell is merged with the one above.
  shares_total: Bool = false,   // So is its total.
  kind: LineKind = :prose,
  is_table_title: Bool = false,
  is_loose: Bool = false,        // It's a paragraph, or in a table with no headings and no hours.
  is_check: Bool = false,        // It's under Geprüft, so it names no day and has no `label`.
  settings: List<Setting> = [],  // It has one for each of the report's rows that it's made of.
}

pub fn Line.paragraph(text: Str) -> Line { Line { text, label: text, is_loose: true } }

// The sheet has this word for the master's own rows, if hours below them have no other name.
pub const check_name = "Geprüft"

// Returns what a day is called if it begins with this line.
pub fn Line.title(self) -> Text {
  if not @is_check { return @label }
  if @kind is :prose { @text } else { "{check_name} {@text}" }
}

pub fn Line.has_title(self) -> Bool { @is_check or not @label.is_empty() }

// A day's label doesn't keep a total beside it from being one, unless it has something new to say.
pub fn Line.is_total(self) -> Bool {
  activity = @activity.join(" ")
  labels.is_total(@text)
    or labels.is_total("{@label} {activity}")
    or labels.is_total(activity) and (@repeats_label or not labels.has_remark(@label))
    or @has_number() and not words.have_text(@activity) and labels.names_only_time(@label)
}

pub fn Line.is_loose_row(self) -> Bool { @is_loose and @kind is not :prose }

pub fn Line.has_number(self) -> Bool {
  @hours.any(amount => amount.is_number) or @total.any(amount => amount.is_number)
}

// What the claims add up, to follow it from the lines to the entries.
pub type Measure =
  | written_time       // The minutes of the hours and the total.
  | activity_time      // The minutes of hours that stand beside an activity.
  | unmarked_time      // The written time, if the rows say nothing of school or leave.
  | unmarked_activity  // The number of activities, in that case.
  | copies(Amount)     // How often this amount is written.

pub spec fn Line.measure(self, measure: Measure) -> Int {
  claim result >= 0

  written = hours.time_in(@hours) + hours.time_in(@total)
  match measure {
    :written_time => written
    :activity_time => if marks.have_activity(@settings) { hours.time_in(@hours) } else { 0 }
    :unmarked_time => if marks.write_nothing(@settings) { written } else { 0 }
    :unmarked_activity => if marks.write_nothing(@settings) { @activity.size } else { 0 }
    :copies(amount) => @hours.count_of(amount) + @total.count_of(amount)
  }
}

pub spec fn sum_of(lines: [Line], measure: Measure) -> Int {
  lines.sum(line => line.measure(measure))
}

pub spec fn sum_without_totals(lines: [Line], measure: Measure) -> Int {
  lines.sum(line => if line.is_total() { 0 } else { line.measure(measure) })
}
