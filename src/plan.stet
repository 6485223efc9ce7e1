// The master's training plan: the skills and their phrases, the apprentices, the closed days and
// the master's decisions.
import time { Date }
import unicode
import ./dates
import ./decisions { Decisions, Keep }
import ./phrases { Phrase }

pub data Skill { name: Text, planned_hours: u32, phrases: List<Phrase> }

// Both ends are included.
pub data Period { first: Date, last: Date } where first <= last

pub fn Period.has(self, date: Date) -> Bool { @first <= date <= @last }

pub data Apprentice {
  name: Text,
  training: Period,
  keeps: List<Keep> = [],
  decisions: Decisions = Decisions.new(),
}

pub data Plan {
  skills: List<Skill> = [],
  school: List<Phrase> = [],
  leave: List<Phrase> = [],
  apprentices: List<Apprentice> = [],
  closed: List<Period> = [],
}

pub data Mistake { line_number: Int, message: Text }

pub data Invalid { message: Text }

// Macs and Linux spell an umlaut in a folder's name differently, so names aren't compared by bytes.
pub fn is_same_name(a: Str, b: Str) -> Bool { unicode.name_key(a) == unicode.name_key(b) }

pub fn parse(text: Str) -> Plan {
  var plan = Plan {}, heading = "", is_list_open = false
  var decision_lines = List<(Int, Str)>()
  for index, line in text.trim_prefix("\u{feff}").lines() {
    content = unicode.trim(line)
    if content.is_empty() or content.starts_with("#") { continue }
    if decisions.is_decision(content) {
      decision_lines.push((index + 1, content))
      if not is_list_open { heading = "" }
      continue
    }

    is_list_open = content.ends_with(",")
    {
      if line.starts_with(content) {
        (before, some(items)) = content.cut(':') else fail Invalid { message: "expected a colon" }
        heading = before.trim()
        plan.begin(heading, items)
      } else {
        plan.add_items(heading, content)
      }
    } catch invalid {
      fail Mistake { line_number: index + 1, message: invalid.message }
    }
  }

  // These come last, since one may stand above the apprentice or the skill that it names.
  for (line_number, content) in decision_lines {
    decisions.add(edit plan, line_number, content) catch invalid {
      fail Mistake { line_number, message: invalid.message }
    }
  }

  plan
}

fn Plan.begin(edit self, heading: Str, items: Str) {
  match heading.cut(' ') {
    ("apprentice", some(name)) => @add_apprentice(name.trim(), parse_period(items))
    ("skill", some(rest)) => {
      @add_skill(rest)
      @add_items(heading, items)
    }
    else => @add_items(heading, items)
  }
}

fn Plan.add_apprentice(edit self, name: Str, training: Period) {
  if @apprentices.any(other => is_same_name(other.name, name)) {
    fail Invalid { message: "there's already an apprentice named {name}" }
  }

  if training.first == training.last {
    fail Invalid { message: "expected the first and last days, as in 1.8.2026 to 31.7.2029" }
  }

  @apprentices.push(Apprentice { name, training })
}

fn Plan.add_skill(edit self, name_and_hours: Str) {
  invalid = Invalid { message: "expected a name and whole hours, as in skill Furnieren, 120 h" }
  (before, some(after)) = name_and_hours.cut_last(',') else fail invalid
  name = before.trim()
  number = after.trim().trim_suffix("h").trim().parse_digits(10) else fail invalid
  planned_hours = u32.of(number) else fail invalid

  // In "7,5 h", the last comma is part of the number.
  if name.is_empty() or not after.starts_with(" ") { fail invalid }
  if @skills.any(other => is_same_name(other.name, name)) {
    fail Invalid { message: "there's already a skill named {name}" }
  }

  @skills.push(Skill { name, planned_hours, phrases: [] })
}

// Adds to the list that `heading` began.
fn Plan.add_items(edit self, heading: Str, text: Str) {
  items = text.split(',').filter(item => not item.is_blank())
  match heading.cut(' ') {
    ("skill", some(_)) => @skills[@skills.size - 1].phrases.append(parse_phrases(items))
    ("school", none) => @school.append(parse_phrases(items))
    ("leave", none) => @leave.append(parse_phrases(items))
    ("closed", none) => @closed.append(items.map(item => parse_period(item)))
    else => fail Invalid {
      message: "expected skill, school, leave, apprentice, closed, decide or keep at the start of the line",
    }
  }
}

fn parse_phrases(items: [Str]) -> List<Phrase> {
  items.map(item => Phrase.parse(item) else fail Invalid { message: "{item.trim()} has no word" })
}

fn parse_period(text: Str) -> Period {
  (start, end) = text.cut_text(" to ")
  first = parse_date(start)
  last = parse_date(end else start)
  if last < first {
    fail Invalid { message: "{text.trim()} ends before it begins" }
  }

  Period { first, last }
}

fn parse_date(text: Str) -> Date {
  dates.parse(text) else fail Invalid { message: "expected a date, but found \"{text.trim()}\"" }
}
