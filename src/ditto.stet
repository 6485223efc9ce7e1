// Reads ditto marks, which stand for the activity above them.
import ./words

const signs: [Str] = ["\"", "„", "“", "”", "\u{3003}"]
const phrases: [Str] = ["dito", "dto", "s o", "siehe oben", "wie oben"]
const padding = ascii_set(" -")

// Lines that give their hours once are joined by "; ", and one that's only a dash is no activity.
pub fn is_ditto(text: Str) -> Bool {
  lines = words.fold(text).split_text("; ").map(line => "{line.trim_chars(padding)}")
  lines.filter(line => not line.is_empty()) is [only] and signs.has(only)
    or phrases.has(words.plain(text))
}

pub fn can_be_repeated(activity: Str) -> Bool { words.is_word(activity) and not is_ditto(activity) }

// What a ditto stands for.
pub data Original { activity: Text }
