// Finds German dates, and the weeks that a heading names, among the tokens of `words.tokens`.
import time { Date }
import ./weeks { Week, Weekday }
import ./words

// A date as it was written, which may leave out parts, as in "5. bis 9.10.2026", or not exist.
pub data Written { day: Int, month: Int?, year: Int? }

pub fn Written.date(self) -> Date? { Date.of(try @year, try @month, @day) }

pub fn Written.fits(self, date: Date) -> Bool {
  @day == date.day
    and (@month else date.month) == date.month
    and (@year else date.year) == date.year
}

const months: [Str] = [
  "januar", "februar", "maerz", "april", "mai", "juni", "juli", "august", "september", "oktober",
  "november", "dezember",
]

fn short_number(token: Str) -> Int? {
  if token.size <= 2 { token.to_int() } else { none }
}

fn month_of(token: Str) -> Int? {
  if not words.is_word(token) { return short_number(token) }
  if token == "mrz" { return 3 }
  if token.size < 3 { return none }
  (try months.find_where(name => name.starts_with(token))) + 1
}

fn year_at(tokens: [Text]) -> Int? {
  year = try tokens.first()
  if year.size == 4 { return year.to_int() }

  // In "05.10. 09.10.", the 09 begins the next date.
  if year.size != 2 or tokens[1..] is ["." | ":", next, ..] and words.has_digit(next) {
    return none
  }

  2000 + (try short_number(year))
}

// Reads the date that `tokens` begin with, and returns it with the tokens that follow.
pub fn read(tokens: [Text]) -> (Written, [Text])? {
  if tokens is [year, "-", month, "-", day, ..] and year.size == 4 {
    written = Written {
      day: try short_number(day),
      month: try short_number(month),
      year: try year.to_int(),
    }

    return (written, tokens[5..])
  }

  [first, ".", ..] = tokens else return none
  day_number = try short_number(first)
  month_number = month_of(tokens.get(2) else "")
    else return (Written { day: day_number, month: none, year: none }, tokens[2..])
  rest = skip(tokens[3..], ["."])
  year_number = year_at(rest)
  written = Written { day: day_number, month: month_number, year: year_number }
  (written, if year_number is none { rest } else { rest[1..] })
}

// Reads a text that's one whole date and nothing else.
pub fn parse(text: Str) -> Date? {
  tokens = words.tokens(text)
  (written, []) = try read(tokens) else return none
  written.date()
}

fn skip(tokens: [Text], fillers: [Str]) -> [Text] {
  tokens[(tokens.find_where(token => not fillers.has(token)) else tokens.size)..]
}

// Something that a report says about which week it's for.
pub type Clue = week(Week) | number(Int)

// Finds phrases such as "vom 5.10. bis 9.10.2026", "Woche ab 5.10.2026" and "KW 41". Other dates,
// such as a birthday or the whole time of training, say nothing about the week.
pub fn clues(text: Str) -> List<Clue> {
  tokens = words.tokens(text)
  var found = List<Clue>(), rest = tokens[..]
  while rest is [token, ..] {
    if rest is [_, ".", "kw" | "kalenderwoche", ..]
        and week_after_caption(rest[3..]) is none
        and numbered_week(token, rest[3..]) is some(clue) {
      found.push(clue)
      rest = rest[3..]
    } else if read(rest) is some((start, after)) {
      if week_from(start, after) is some(week) { found.push(:week(week)) }
      rest = after
    } else {
      rest = rest[1..]
      if token is "kw" | "kalenderwoche" and week_after_caption(rest) is some(clue) {
        found.push(clue)
      }

      if token.ends_with("woche") and dated_week(rest) is some(week) { found.push(:week(week)) }
    }
  }

  found
}

const range_words: [Str] = ["-", "bis", "zum", ":"]

// Skips what leads up to the date in "Freitag, den 9.10.".
fn after_weekday(tokens: [Text]) -> [Text] {
  if tokens is [name, ..] and Weekday.named(name) is not none {
    skip(tokens[1..], [".", ",", "den", "dem", "der"])
  } else {
    tokens
  }
}

// Reads the date that ends a range. Without "bis" or a dash, a weekday begins something else.
fn range_end(after: [Text]) -> Written? {
  rest = skip(after, range_words)
  (try read(if rest.size < after.size { after_weekday(rest) } else { rest })).0
}

// The middle of the range decides, since some people write Sunday to Saturday or Monday to Monday.
fn week_from(start: Written, after: [Text]) -> Week? {
  end = try (try range_end(after)).date()
  for length in 0..=7 {
    if start.fits(try end.plus_days(-length)) { return Week.of(try end.plus_days(-(length / 2))) }
  }

  none
}

fn dated_week(tokens: [Text]) -> Week? {
  (start, after) = try read(after_weekday(skip(tokens, ["vom", "von", "ab", ":"])))
  if range_end(after) is not none { return none }
  Week.of(try start.date())
}

// In "Kalenderwoche 5.10. bis 9.10.", the 5 is a day.
fn week_after_caption(tokens: [Text]) -> Clue? {
  rest = skip(tokens, [":", ".", "nr"])
  if read(rest) is some((date, _)) and date.month is not none { return none }
  numbered_week(try rest.first(), rest[1..])
}

fn numbered_week(digits: Str, after: [Text]) -> Clue? {
  number = try short_number(digits)
  [token, ..] = skip(after, ["/", ",", "-", ".", ":", "jahr"]) else return :number(number)
  if token.size == 4
      and token.to_int() is some(year)
      and Week.numbered(year, number) is some(week) {
    return :week(week)
  }

  :number(number)
}
