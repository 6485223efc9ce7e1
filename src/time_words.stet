// The words that a form uses for its hours. The units in a number, such as "7 Stdn.", are in
// hours.stet, since apprentices shorten those more freely than a form does.
import ./hours { Unit }

// Each of these heads a column of hours, if it's the heading's first word. They differ like this:
//
// - `unit` is what a bare number under it counts, if the word is just that unit's name.
// - `may_be_clock` is true if its column may have times of day, and so yields to one of lengths.
// - `is_printed` is true if a form may print it in each row, where it heads nothing.
// - `names_sum` is true if it can be a total's caption. Uhrzeit and Einzel never are. The last four
//   could be, but are only known as headings.
pub table TimeWord | unit: Unit? | may_be_clock: Bool | is_printed: Bool | names_sum: Bool {
  stunden          | :hour       | false              | false            | true
  std              | :hour       | false              | true             | true
  h                | :hour       | false              | true             | true
  zeit             | none        | true               | false            | true
  arbeitszeit      | none        | true               | false            | true
  dauer            | none        | false              | false            | true
  arbeitsstunden   | none        | false              | false            | true
  stundenzahl      | none        | false              | false            | true
  uhrzeit          | none        | true               | false            | false
  einzel           | none        | false              | false            | false
  einzelstunden    | none        | false              | false            | false
  stundenanzahl    | none        | false              | false            | false
  zeitaufwand      | none        | false              | false            | false
  min              | :minute     | false              | false            | false
  minuten          | :minute     | false              | false            | false
}

// Each of these takes one folded word.

pub fn heads_hours(word: Str) -> Bool { TimeWord.from_name(word) is not none }

pub fn unit_of(word: Str) -> Unit? { (try TimeWord.from_name(word)).unit }

pub fn may_be_clock(word: Str) -> Bool { TimeWord.from_name(word)?.may_be_clock == true }

pub fn is_printed(word: Str) -> Bool { TimeWord.from_name(word)?.is_printed == true }

pub fn names_sum(word: Str) -> Bool { TimeWord.from_name(word)?.names_sum == true }
