// Brings German text into one spelling, so that it can be compared.
import unicode

// Returns `text` in lower case, with umlauts and ß written out and one kind of dash and of space.
// Invisible characters, such as a word processor's soft hyphens, are dropped.
pub fn fold(text: Str) -> Text {
  var folded = ""
  for char in unicode.fold_full(unicode.nfc(text)).chars {
    match char {
      'ä' => folded.add("ae")
      'ö' => folded.add("oe")
      'ü' => folded.add("ue")
      '\u{2010}'..='\u{2015}' | '\u{2212}' => folded.push('-')
      _ if char.is_space() => folded.push(' ')
      _ if unicode.is_default_ignorable(char) => {}
      else => folded.push_char(char)
    }
  }

  folded
}

type Kind = letter | digit | space | mark

fn kind_of(char: Char) -> Kind {
  if char.is_digit() { return :digit }
  if unicode.is_letter(char) { return :letter }
  if char == ' ' { :space } else { :mark }
}

// Folds `text`, and splits it into words, runs of digits and single punctuation marks.
pub fn tokens(text: Str) -> List<Text> {
  var found = List<Text>(), previous = Kind.space
  for char in fold(text).chars {
    kind = kind_of(char)
    if kind != :space {
      if kind != previous or kind == :mark { found.push("") }
      found[found.size - 1].push_char(char)
    }

    previous = kind
  }

  found
}

pub fn is_word(token: Str) -> Bool { token.chars.any(char => kind_of(char) == :letter) }

pub fn has_digit(text: Str) -> Bool { text.bytes.any(byte => byte.is_digit()) }

// A dash in a cell stands for nothing.
pub fn is_dash(text: Str) -> Bool { fold(text).trim_chars("-") == "" }

pub fn have_text(lines: [Text]) -> Bool { lines.any(line => not is_dash(line)) }

// Returns the folded words and numbers of `text`, without its punctuation.
pub fn split(text: Str) -> List<Text> {
  tokens(text).filter(token => is_word(token) or has_digit(token))
}

// Returns those words with one space between them.
pub fn plain(text: Str) -> Text { split(text).join(" ") }
