// The decisions that the master writes in the plan, and the reasons why one may not apply.
import unicode
import ./hours
import ./plan { Invalid, Plan }
import ./weeks { Week, Weekday }
import ./words

// `path` is within the apprentice's folder.
pub data Keep { line_number: Int, path: Text }

// The entries that a decision names.
pub data Subject { week: Week, days: List<Weekday>, words: Text }

// The master copies an activity from the sheet, whose tables replace control characters.
pub fn as_printed(activity: Str) -> Text {
  unicode.format_table([[activity]], []).trim_suffix("\n")
}

pub fn words_of(activity: Str) -> Text { words.plain(as_printed(activity)) }

// A skill is named by its place in the plan.
pub type Target = skill(Size) | school | leave

pub data Part { target: Target, minutes: Int } where minutes > 0

pub data Decision { line_number: Int, subject: Subject, parts: List<Part> }

// One apprentice's decisions, in the plan's order.
pub type Decisions { pub readonly all: List<Decision> = [] }
  // No two are for the same entries.
  claim every at, decision in @all {
    every earlier in @all[..at] { earlier.subject != decision.subject }
  }

pub fn Decisions.new() -> Decisions { Decisions {} }

fn Decisions.add(edit self, take decision: Decision) {
  if @all.first_where(other => other.subject == decision.subject) is some(earlier) {
    fail Invalid { message: "line {earlier.line_number} already decides those entries" }
  }

  @all.push(decision)
}

pub type Reason = no_entry | school_or_leave | other_time(Int) | no_file | other_file

pub Reason is Shown {
  fn text(self) -> Text {
    match self {
      :no_entry => "no such entry counts"
      :school_or_leave => "it's school or leave"
      :other_time(minutes) => "the report has {hours.show(minutes)}"
      :no_file => "no such file can count"
      :other_file => "another file is kept for its week"
    }
  }
}

// A line of the plan that doesn't apply.
pub data Refusal { line_number: Int, reason: Reason }

// An indented line is one too, or it would silently become phrases of the list above it.
pub fn is_decision(line: Str) -> Bool { line.cut(' ').0 is "decide" | "keep" and line.has(':') }

// `training_plan` has all its apprentices and skills already.
pub fn add(edit training_plan: Plan, line_number: Int, line: Str) {
  match line.strip_prefix("keep ") {
    some(rest) => add_keep(edit training_plan, line_number, rest)
    none => add_decision(edit training_plan, line_number, line.trim_prefix("decide "))
  }
}

fn apprentice_named(training_plan: Plan, name: Str) -> Int {
  training_plan.apprentices.find_where(apprentice => plan.is_same_name(apprentice.name, name))
    else fail Invalid { message: "the plan has no apprentice named {unicode.trim(name)}" }
}

fn add_keep(edit training_plan: Plan, line_number: Int, text: Str) {
  (name, after) = text.cut(':')
  path = unicode.trim(after else "")
  if path.is_empty() {
    fail Invalid { message: "expected a file, as in keep Anna: KW41.fodt" }
  }

  edit keeps = training_plan.apprentices[apprentice_named(training_plan, name)].keeps
  if keeps.first_where(other => plan.is_same_name(other.path, path)) is some(earlier) {
    fail Invalid { message: "line {earlier.line_number} already keeps that file" }
  }

  keeps.push(Keep { line_number, path })
}

fn add_decision(edit training_plan: Plan, line_number: Int, text: Str) {
  (name, when, activity, parts) = fields_of(text) else fail Invalid {
    message: "expected a line such as decide Anna, 2026-W41 Thu, \"Tür lackiert\": school 8:00",
  }

  owner = apprentice_named(training_plan, name)
  (week, days) = parse_when(when)
  subject = Subject { week, days, words: words_of(activity) }
  decision = Decision { line_number, subject, parts: parse_parts(training_plan, parts) }
  training_plan.apprentices[owner].decisions.add(decision)
}

// Returns the apprentice, the week and days, the activity and the parts. Names may have commas and
// quotes, but no colon, and an activity may have all three.
fn fields_of(text: Str) -> (Text, Text, Text, Text)? {
  by_colon = text.split_text(":")
  end = try by_colon.find_last_where(piece => piece.trim().ends_with("\""))
  by_comma = by_colon[..=end].join(":").split_text(",")
  for at in 2..by_comma.size {
    when = by_comma[at - 1].trim()
    rest = by_comma[at..].join(",")
    if when.contains("-W") and rest.trim().strip_prefix("\"") is some(activity) {
      parts = by_colon[end + 1..].join(":")
      return (by_comma[..at - 1].join(","), when, try activity.strip_suffix("\""), parts)
    }
  }

  none
}

fn parse_when(text: Str) -> (Week, List<Weekday>) {
  (before, after) = text.cut(' ')
  week = Week.parse(before) else fail Invalid { message: "there's no week {before}" }
  labels = (after else "").trim()
  days = Weekday.all.filter(day => labels.split('+').has(day.label))
  if weeks.show_days(days) != labels {
    fail Invalid { message: "expected days such as Thu or Mon+Tue, but found \"{labels}\"" }
  }

  (week, days)
}

// A skill's name may have a "+" too, so a part ends at the first one after its colon.
fn parse_parts(training_plan: Plan, text: Str) -> List<Part> {
  invalid = Invalid { message: "expected parts with hours, as in Furnieren 5:00 + leave 3:00" }
  var parts = List<Part>(), rest = text
  loop {
    (before, some(after)) = rest.cut(':') else fail invalid
    (name, some(whole)) = before.trim_start().cut_last(' ') else fail invalid
    (fraction, more) = after.cut('+')
    minutes = parse_minutes(whole, fraction.trim_end()) else fail invalid
    if minutes <= 0 {
      fail Invalid { message: "a part needs more than 0:00 hours" }
    }

    parts.push(Part { target: target_named(training_plan, name.trim()), minutes })
    rest = more else return parts
  }
}

// Several entries may come to more than a line of a report can, so this isn't `hours.parse`.
fn parse_minutes(whole: Str, fraction: Str) -> Int? {
  whole_hours = try u32.of(try whole.parse_digits(10))
  minutes = try fraction.parse_digits(10)
  if fraction.size == 2 and minutes < 60 { Int(whole_hours) * 60 + minutes } else { none }
}

fn target_named(training_plan: Plan, name: Str) -> Target {
  skill = training_plan.skills.find_where(one => plan.is_same_name(one.name, name))
  if skill is some(at) and name is not "school" | "leave" { return :skill(at) }
  if plan.is_same_name(name, "school") { return :school }
  if plan.is_same_name(name, "leave") { return :leave }
  fail Invalid { message: "the plan has no skill named {name}" }
}
