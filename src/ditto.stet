// Reads ditto marks, which stand for the activity above them.
import ./marks { Setting, Sign, Standing }
import ./words

const signs: [Str] = ["\"", "„", "“", "”", "\u{3003}"]
const phrases: [Str] = ["dito", "dto", "s o", "siehe oben", "wie oben"]
const padding = ascii_set(" -")

// Lines that give their hours once are joined by "; ", and one that's only a dash is no activity.
pub fn is_ditto(text: Str) -> Bool {
  lines = words.fold(text).split_text("; ").map(line => "{line.trim_chars(padding)}")
  lines.filter(line => not line.is_empty()) is [only] and signs.has(only)
    or phrases.has(words.plain(text))
}

pub fn can_be_repeated(activity: Str) -> Bool { words.is_word(activity) and not is_ditto(activity) }

// What a ditto stands for. It may mean the marks beside those words too, which is a doubt for the
// master to settle.
pub data Original {
  activity: Text,
  may_be_school: Bool = false,
  may_be_leave: Bool = false,
  // Its words are from two columns, and the school's may choose its skill.
  has_topic: Bool = false,
}

// `work` is the nearest that isn't only in a column of school, and `topic` a nearer one that is.
pub data Originals { work: Original? = none, topic: Original? = none }

pub fn Originals.nearest(self, is_for_workshop: Bool) -> Original? {
  if is_for_workshop or @topic is none { @work } else { @topic }
}

// Where an entry's words come from. A `topic` is only in a column of school.
pub type Source = repeated | topic | work

// The nearest words that aren't a ditto's, and the nearest of those that aren't a topic.
pub spec data Above { nearest: Text?, work: Text? }

pub spec fn Above.after(self, activity: Text, source: Source) -> Above {
  if source is :repeated or not can_be_repeated(activity) { return self }
  Above { nearest: activity, work: if source is :topic { @work } else { activity } }
}

pub spec fn words_of(original: Original?) -> Text? {
  if original is some(found) { found.activity } else { none }
}

pub spec fn Originals.words(self) -> Above {
  Above { nearest: words_of(@nearest(false)), work: words_of(@work) }
}

pub spec fn Originals.may_be_school(self, is_for_workshop: Bool) -> Bool {
  @nearest(is_for_workshop) is some(original) and original.may_be_school
}

// Once the report names the workshop, a ditto only stands for the words.
fn without_doubt(original: Original?) -> Original? {
  original.map(found => Original { ..found, may_be_school: found.has_topic, may_be_leave: false })
}

pub fn Originals.end_doubt(edit self) {
  @work = without_doubt(@work)
  @topic = without_doubt(@topic)
}

// The workshop's column says nothing of the topics that it passes over.
pub fn Originals.end_doubt_in(edit self, row: Setting) {
  claim @words() == (old self).words()

  if row.is_in_workshop {
    if row.fills_workshop { @work = without_doubt(@work) } else { @end_doubt() }
  }

  if row.ends_leave {
    if edit @work is some(work) { work.may_be_leave = false }
    if edit @topic is some(topic) { topic.may_be_leave = false }
  }
}

pub fn Originals.add_doubt(edit self, said: [Sign]) {
  claim @words() == (old self).words()

  if edit @work is some(work) { work.add_doubt(said) }
  if edit @topic is some(topic) { topic.add_doubt(said) }
}

fn Original.add_doubt(edit self, said: [Sign]) {
  if said.has(:school_mention) { @may_be_school = true }
  if said.has(:leave_mention) { @may_be_leave = true }
}

// Returns the standing of a ditto whose own rows come to `own`.
pub fn Original.standing(self, own: Standing) -> Standing {
  match own {
    :unmarked if @may_be_school or @may_be_leave => :doubted(@may_be_school, @may_be_leave)
    :doubted(school, leave) => :doubted(school or @may_be_school, leave or @may_be_leave)
    else => own
  }
}
