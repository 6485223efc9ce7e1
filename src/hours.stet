// Reads and writes lengths of time.
import scan
import ./words

pub const minutes_per_day = 24 * 60

// What one line of a weekly report can record.
pub type Minutes = Int where 0 <= it <= 7 * minutes_per_day

// A unit of time, with the ways in which it's written.
pub table Unit | minutes: Int | names: [Str] {
  hour         | 60           | ["h", "st", "std", "stdn", "stunde", "stunden"]
  minute       | 1            | ["m", "min", "minute", "minuten"]
}

const digits = ascii_set("0123456789")
const letters = ascii_set_where(byte => byte is 'a'..='z')

// Reads a cell such as "7,5", "7:30", "1½ Std.", "2 h 15 min" or "7:00–12:00". Returns none if it
// isn't certain what's meant. `unit` is what a bare number counts, or none if it's a time of day.
pub fn parse(cell: Str, unit: Unit? = :hour) -> Minutes? {
  text = words.fold(cell).replace("¼", " 1/4").replace("½", " 1/2").replace("¾", " 3/4")
  (start, end) = text.trim().cut('-')
  Minutes.of(try if end is some(finish) { between(start, finish) } else { length(start, unit) })
}

const number_words: [Str] = [
  "ein", "eine", "eins", "zwei", "drei", "vier", "fuenf", "sechs", "sieben", "acht", "neun", "zehn",
  "elf", "zwoelf", "halb", "halbe", "anderthalb", "viertel", "dreiviertel", "ganztags", "halbtags",
]

const words_beside_number: [Str] = ["ca", "circa", "etwa", "von", "bis", "und", "uhr"]

fn is_numeral(token: Str) -> Bool {
  words.has_digit(token)
    or token is "¼" | "½" | "¾"
    or number_words.has(token)
    or token.ends_with("einhalb")
}

// Returns true for whatever `parse` reads, and for "7.30", "ca. 2-3 h" or "acht", which it doesn't.
pub fn looks_like_time(cell: Str) -> Bool {
  tokens = words.tokens(cell)
  tokens.any(token => is_numeral(token)) and tokens.all(token => {
    is_numeral(token)
      or not words.is_word(token)
      or words_beside_number.has(token)
      or Unit.all.any(unit => unit.names.has(token))
  })
}

// What's written where hours belong. `minutes` is none if that can't be read. A signature in the
// hours column isn't a number, but "7.30" is.
pub type Amount {
  pub readonly text: Text,
  pub readonly minutes: Minutes?,
  pub readonly is_number: Bool,
}
  claim @minutes is none or @is_number

pub fn Amount.new(take text: Text, unit: Unit?) -> Amount {
  claim result.text == old text and result.minutes == parse(old text, unit)
  claim if (old text).bytes.any(byte => '0' <= byte <= '9') { result.is_number }

  minutes = parse(text, unit)
  is_number = minutes is not none or words.has_digit(text) or looks_like_time(text)
  Amount { text, minutes, is_number }
}

// Nothing else that can be read has a dash.
pub fn Amount.is_span(self) -> Bool { @minutes is not none and words.fold(@text).has('-') }

// Only a span of clock times includes a break. `rest` is none if the break can't be read.
pub fn Amount.without_break(self, rest: Minutes?) -> Amount {
  span = @minutes else return self
  if not @is_span() { return self }
  Amount { ..self, minutes: if rest is some(taken) and taken < span { span - taken } else { none } }
}

// `unit` is the one that the break's heading names. With none, "30" is minutes and "1" is hours.
pub fn parse_break(cell: Str, unit: Unit?) -> Minutes? {
  is_large = words.tokens(cell).first()?.to_int() is some(whole) and whole >= 5
  parse(cell, unit else if is_large { Unit.minute } else { Unit.hour })
}

// The minutes of those that can be read.
pub spec fn time_in(amounts: [Amount]) -> Int {
  claim result >= 0

  amounts.sum(amount => amount.minutes else 0)
}

// Returns none if there are no amounts, or one can't be read.
pub fn sum_of(amounts: [Amount]) -> Int? {
  claim (result is not none)
    == (amounts.size > 0 and every amount in amounts { amount.minutes is not none })
  claim if result is some(minutes) { minutes == time_in(amounts) }

  var sum = 0
  for amount in amounts { sum += try amount.minutes }
  if amounts.is_empty() { none } else { sum }
}

// Without "Uhr" or minutes, "2-3" may be an estimate and not two times of day.
fn between(start: Str, end: Str) -> Int? {
  if not (end.ends_with("uhr") or end.has(':') or end.has('.')) { return none }
  (try time_of_day(end)) - (try time_of_day(start))
}

fn time_of_day(text: Str) -> Int? {
  (hour, minute) = match words.tokens(text.trim().trim_suffix("uhr")) {
    [whole] => (try number(whole), 0)
    [whole, ":" | ".", part] if part.size == 2 => (try number(whole), try number(part))
    else => return none
  }

  if hour > 24 or minute > 59 { none } else { hour * 60 + minute }
}

fn length(text: Str, default_unit: Unit?) -> Int? {
  var scanner = scan.new(text)
  if text.has(':') {
    if default_unit is none { return none }
    whole = try number(scanner.eat_while(digits))
    if not scanner.eat(":") { return none }
    part = scanner.eat_while(digits)
    minutes = try number(part)
    if part.size != 2 or minutes > 59 or eat_unit(edit scanner) == :minute { return none }
    return if scanner.is_at_end() { whole * 60 + minutes } else { none }
  }

  (numerator, denominator) = try eat_amount(edit scanner)
  named_unit = eat_unit(edit scanner)
  unit = try (named_unit else default_unit)
  total = (numerator * unit.minutes + denominator / 2) / denominator
  if scanner.is_at_end() { return total }
  if named_unit != :hour or denominator != 1 { return none }

  minutes = try number(scanner.eat_while(digits))
  if minutes > 59 or eat_unit(edit scanner) == :hour { return none }
  if scanner.is_at_end() { total + minutes } else { none }
}

// Reads "2", "2,5", "1/2" or "2 1/2", as a numerator and a denominator.
fn eat_amount(edit scanner: scan.Scanner) -> (Int, Int)? {
  whole = try number(scanner.eat_while(digits))
  if scanner.eat(",") or scanner.eat(".") {
    decimals = scanner.eat_while(digits)

    // People write 7.30 for half past seven, so it's as likely to be 450 minutes as 438.
    if decimals is "15" | "30" | "45" { return none }
    part = try number(decimals)
    scale = Int(10).pow(decimals.size)
    return (whole * scale + part, scale)
  }

  if whole == 1 and scanner.eat("/2") { return (1, 2) }
  if whole is 1 | 3 and scanner.eat("/4") { return (whole, 4) }
  scanner.skip_while(" ")
  for quarters, fraction in ["1/4", "1/2", "3/4"] {
    if scanner.eat(fraction) { return (whole * 4 + quarters + 1, 4) }
  }

  (whole, 1)
}

// Leaves the scanner at a word that isn't a unit.
fn eat_unit(edit scanner: scan.Scanner) -> Unit? {
  scanner.skip_while(" ")
  var ahead = copy scanner
  name = ahead.eat_while(letters)
  unit = try Unit.all.first_where(each_unit => each_unit.names.has(name))
  _ = ahead.eat(".")
  ahead.skip_while(" ")
  scanner = ahead
  unit
}

// Five digits hold all the minutes of a week.
fn number(text: Str) -> Int? {
  if text.size > 5 { return none }
  Int(try u32.of(try text.parse_digits(10)))
}

// Writes 450 minutes as "7:30".
pub fn show(minutes: Int) -> Text {
  require minutes >= 0

  "{minutes / 60}:{(minutes % 60).zero_pad(2)}"
}
