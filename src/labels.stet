// Reads what a row is labeled with: one or more days, or a word such as "Summe".
import ./dates { Written }
import ./marks
import ./plan { Plan }
import ./time_words
import ./weeks { Week, Weekday }
import ./words

// `remark` is whatever follows the days, as in "Montag (Berufsschule)".
pub data Label {
  weekdays: List<Weekday> = [],
  dates: List<Written> = [],
  is_range: Bool = false,
  remark: Text = "",
}

const joining_words: [Str] = ["bis", "und", "den", "der"]

// A label that doesn't begin with a day is all remark.
pub fn Label.parse(plan: Plan, text: Str) -> Label {
  tokens = words.tokens(text)
  var label = Label {}, rest = tokens[..]
  while rest is [token, ..] {
    if dates.read(rest) is some((date, after)) {
      label.dates.push(date)
      rest = after
      continue
    }

    if weekday_at(plan, rest) is some(weekday) {
      label.weekdays.push(weekday)
    } else if token is "-" | "bis" {
      label.is_range = true
    } else if words.is_word(token) and not joining_words.has(token) {
      break
    }

    rest = rest[1..]
  }

  if label.weekdays.is_empty() and label.dates.all(date => date.month is none) {
    return Label { remark: text }
  }

  Label { ..label, remark: rest.filter(token => words.is_word(token)).join(" ") }
}

// A short name that's followed by a word is something else, as in "Fr. Holm" or "So war es", unless
// all that follows is a mark.
fn weekday_at(plan: Plan, tokens: [Text]) -> Weekday? {
  name = try tokens.first()
  weekday = try Weekday.named(name)
  next = tokens[1..].first_where(token => token != ".") else ""
  is_followed = words.is_word(next) and not joining_words.has(next)
  if name.size > 2 or not is_followed or marks.is_mark(plan, tokens[1..].join(" ")) {
    weekday
  } else {
    none
  }
}

pub fn Label.has_day(self) -> Bool { not (@weekdays.is_empty() and @dates.is_empty()) }

// Returns true for "Freitag: Urlaub". A remark leaves out numbers, but they're words of a mark.
pub fn is_marked_day(plan: Plan, text: Str) -> Bool {
  label = Label.parse(plan, text)
  label.has_day()
    and marks.is_mark(plan, label.remark)
    and words.plain(text).ends_with(label.remark)
}

pub fn Label.add(edit self, other: Label) {
  @weekdays.extend(other.weekdays)
  @dates.extend(other.dates)
  @is_range = @is_range or other.is_range
  if not @remark.contains(other.remark) { @remark = "{@remark} {other.remark}".trim() }
}

// A mark is part of the remark, whether or not the weekday before it is read, so these two need no
// plan. Without a month, "7.30" is no date.
pub fn has_real_date(text: Str) -> Bool {
  Label.parse(Plan {}, text).dates.any(date => date.month is some(1..=12))
}

pub fn has_remark(text: Str) -> Bool { not Label.parse(Plan {}, text).remark.is_empty() }

pub fn Label.is_in(self, week: Week) -> Bool {
  @dates.all(written => week.dates().any(date => written.fits(date)))
}

// Returns no days if a date is outside the week, or isn't the weekday that's beside it.
pub fn Label.days(self, week: Week) -> List<Weekday> {
  claim result.size <= 7

  dated = @dates.filter_map(
    written => week.dates().first_where(date => written.fits(date)).map(date => Weekday.of(date))
  )
  if not @is_in(week) { return [] }
  if not dated.is_empty() and not @weekdays.is_empty() and dated != @weekdays { return [] }
  named = if dated.is_empty() { @weekdays } else { dated }
  if @is_range and named is [first, last] {
    return Weekday.all.filter(day => Int(first) <= Int(day) <= Int(last))
  }

  Weekday.all.filter(day => named.has(day))
}

const total_words: [Str] = ["gesamt", "ges", "insgesamt", "zusammen", "total", "uebertrag", "σ"]

const words_beside_total: [Str] = [
  "woche", "tag", "kw", "der", "aller", "pro", "in", "diese", "dieser",
]

// A word for time is a total's too if it begins with one of these, as "Wochenstunden" does.
const total_prefixes: [Str] = ["gesamt", "wochen", "tages"]

fn is_total_word(word: Str) -> Bool {
  total_words.has(word)
    or word.ends_with("summe")
    or total_prefixes.any(
      prefix => word.strip_prefix(prefix) is some(rest) and time_words.names_sum(rest)
    )
}

fn goes_with_total(word: Str) -> Bool { time_words.names_sum(word) or words_beside_total.has(word) }

fn words_in(text: Str) -> List<Text> { words.split(text).filter(word => words.is_word(word)) }

// Returns true for "Summe Betrieb" or "Stunden gesamt", but not for "Werkstatt gesamt gefegt".
pub fn is_total(text: Str) -> Bool {
  names = words_in(text)
  names is ["summe", _]
    or names.any(word => is_total_word(word))
      and names.all(
        word => is_total_word(word) or goes_with_total(word) or Weekday.named(word) is not none
      )
}

// Returns true for "Stunden" or "Arbeitszeit diese Woche", which name neither a day nor any work.
pub fn names_only_time(text: Str) -> Bool {
  names = words_in(text)
  names.any(word => time_words.names_sum(word)) and names.all(word => goes_with_total(word))
}
