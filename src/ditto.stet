// Reads ditto marks, which stand for the activity above them.
import ./marks { Setting, Sign, Standing }
import ./words

const signs: [Str] = ["\"", "„", "“", "”", "\u{3003}"]
const phrases: [Str] = ["dito", "dto", "s o", "siehe oben", "wie oben"]
const padding = ascii_set(" -")

// Lines that give their hours once are joined by "; ", and one that's only a dash is no activity.
pub fn is_ditto(text: Str) -> Bool {
  lines = words.fold(text).split_text("; ").map(line => "{line.trim_chars(padding)}")
  lines.filter(line => not line.is_empty()) is [only] and signs.has(only)
    or phrases.has(words.plain(text))
}

pub fn can_be_repeated(activity: Str) -> Bool { words.is_word(activity) and not is_ditto(activity) }

// What a ditto stands for. It may mean the marks beside those words too, which is a doubt for the
// master to settle.
pub data Original { activity: Text, may_be_school: Bool = false, may_be_leave: Bool = false }

pub spec fn words_of(original: Original?) -> Text? {
  if original is some(found) { found.activity } else { none }
}

pub spec fn is_sound(original: Original?) -> Bool {
  if original is some(found) { can_be_repeated(found.activity) } else { true }
}

// Once the report names the workshop, a ditto only stands for the words.
pub fn end_doubt(edit original: Original?) {
  original = original.map(doubted => Original { activity: doubted.activity })
}

pub fn end_doubt_in(edit original: Original?, row: Setting) {
  if row.is_in_workshop { end_doubt(edit original) }
  if row.ends_leave and edit original is some(doubted) { doubted.may_be_leave = false }
}

pub fn add_doubt(edit original: Original?, said: [Sign]) {
  edit doubted = original else return
  if said.has(:school_mention) { doubted.may_be_school = true }
  if said.has(:leave_mention) { doubted.may_be_leave = true }
}

// Returns the standing of a ditto whose own rows come to `own`.
pub fn Original.standing(self, own: Standing) -> Standing {
  match own {
    :unmarked if @may_be_school or @may_be_leave => :doubted(@may_be_school, @may_be_leave)
    :doubted(school, leave) => :doubted(school or @may_be_school, leave or @may_be_leave)
    else => own
  }
}
