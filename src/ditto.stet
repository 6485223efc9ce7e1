// Reads dittos, which stand for the activity above them.
//
// A ditto repeats words, but the apprentice may also mean the school or leave that went with them.
// While that's in doubt, what would go to a skill is left for the master. The doubt is raised and
// ended only here, as a report's `Memory` follows its days in order:
//
// - Words that were written for school are remembered with a doubt (`Original.of`).
// - An entry of school or leave that has no words adds one to the words above it (`end_day`).
// - It ends where the report names the workshop. That may be in a day's label or a title
//   (`begin_day`), in the line that ends school (`name_workshop`), or in a row (`see_row`).
import ./classify
import ./days { Day }
import ./labels { Label }
import ./marks { Setting, Sign, Standing }
import ./plan { Plan }
import ./words
import ./work { Task }

const signs: [Str] = ["\"", "„", "“", "”", "\u{3003}"]
const phrases: [Str] = ["dito", "dto", "s o", "siehe oben", "wie oben"]
const padding = ascii_set(" -")

// Lines that give their hours once are joined by "; ", and one that's only a dash is no activity.
pub fn is_ditto(text: Str) -> Bool {
  lines = words.fold(text).split_text("; ").map(line => "{line.trim_chars(padding)}")
  lines.filter(line => not line.is_empty()) is [only] and signs.has(only)
    or phrases.has(words.plain(text))
}

pub fn can_be_repeated(activity: Str) -> Bool { words.is_word(activity) and not is_ditto(activity) }

// "Dienstag: dito" is a ditto, but a ditto mark in place of the day isn't.
fn is_ditto_task(task: Task, label: Label) -> Bool {
  is_ditto(if task.activity.is_empty() and label.has_day() { label.remark } else { task.activity })
}

fn fills_workshop(task: Task) -> Bool { task.rows.any(row => row.filled.has_work) }

// Returns true if the task's words are only in a column of school.
fn is_topic(task: Task) -> Bool {
  task.rows.any(row => row.has_activity)
    and task.rows.all(
      row => not row.has_activity or not row.filled.topic.is_empty() and not row.filled.has_work
    )
}

// What a ditto may mean besides its words.
pub data Doubt { school: Bool = false, leave: Bool = false }

fn Doubt.add(edit self, said: [Sign]) {
  if said.has(:school_mention) { @school = true }
  if said.has(:leave_mention) { @leave = true }
}

// Returns the standing of a ditto whose own rows come to `own`.
pub fn Doubt.standing(self, own: Standing) -> Standing {
  match own {
    :unmarked if @school or @leave => :doubted(@school, @leave)
    :doubted(school, leave) => :doubted(school or @school, leave or @leave)
    else => own
  }
}

// What a ditto stands for. `lasting_doubt` is what's left of `doubt` once the workshop is named.
pub data Original { activity: Text, doubt: Doubt, lasting_doubt: Doubt }

fn Original.of(plan: Plan, task: Task, activity: Str) -> Original {
  is_for_school = Standing.of(task.rows) is :school | :split | :doubted(true, _)
    or not task.lead_in.is_empty() and marks.speaks_of_school(plan, task.lead_in)
  Original {
    activity,
    doubt: Doubt { school: is_for_school },
    lasting_doubt: Doubt { school: not is_topic(task) and topic_may_choose_skill(plan, task) },
  }
}

// A ditto repeats both texts of a row that fills the workshop's column and the school's. If the
// school's matches a skill, even a ditto in the workshop would count that topic as taught.
fn topic_may_choose_skill(plan: Plan, task: Task) -> Bool {
  task.rows.any(row => {
    not row.filled.topic.is_empty()
      and classify.verdict(plan, "", row.filled.topic, :unmarked) is not :unmatched
  }) and classify.verdict(plan, "", task.activity, :unmarked) is :skill(_)
}

// What a ditto could repeat at some point of a report. `work` is the nearest that isn't only in a
// column of school, and `topic` a nearer one that is.
pub type Memory { work: Original? = none, topic: Original? = none }

pub fn Memory.new() -> Memory { Memory {} }

// In the workshop's column, a ditto passes over the school's topics.
fn Memory.nearest(self, is_for_workshop: Bool) -> Original? {
  if is_for_workshop or @topic is none { @work } else { @topic }
}

// A title is a day's label too, and is all remark.
pub fn Memory.begin_day(edit self, day: Day) {
  claim @words() == (old self).words()

  if marks.is_workshop(day.label.remark) { @name_workshop() }
}

pub fn Memory.name_workshop(edit self) {
  claim @words() == (old self).words()

  settle(edit @work)
  settle(edit @topic)
}

fn settle(edit original: Original?) {
  if edit original is some(found) { found.doubt = found.lasting_doubt }
}

// Any other text in a side column that spoke of school is as good as "Betrieb".
fn names_workshop(row: Setting) -> Bool {
  row.filled.is_only_workshop
    or row.sides.any(side => side.is_workshop or side.ends.has(:school_mention))
}

fn Memory.see_row(edit self, row: Setting) {
  claim @words() == (old self).words()

  // The workshop's column says nothing of the topics that it passes over.
  if names_workshop(row) {
    if row.filled.has_work { settle(edit @work) } else { @name_workshop() }
  }

  // Other text in a column that spoke of leave only says that the leave is over.
  if row.sides.any(side => side.ends.has(:leave_mention)) {
    if edit @work is some(original) { original.doubt.leave = false }
    if edit @topic is some(original) { original.doubt.leave = false }
  }
}

// A ditto is given what it repeats, and any other task with words is remembered for the next one.
pub fn Memory.follow(edit self, plan: Plan, label: Label, edit task: Task) {
  proved require task.repeats is none
  claim task == Task { ..old task, repeats: task.repeats }
  claim follows(task, label, (old self).words())
  claim @words() == (old self).words().after(task.wording_or(label.remark), source_of(task, label))

  // Words that are marked as school are remembered so, and a ditto of them isn't plain work unless
  // its row names the workshop.
  claim if not is_ditto_task(task, label)
      and can_be_repeated(task.wording_or(label.remark))
      and Standing.of(task.rows) is :school {
    @may_be_school(is_for_workshop: false)
  }

  claim if is_ditto_task(task, label) and (old self).may_be_school(fills_workshop(task)) {
    task.standing() is not :unmarked or any row in task.rows { names_workshop(row) }
  }

  for at, row in task.rows {
    invariant @words() == (old self).words()
    invariant (any done in task.rows[..at] { names_workshop(done) })
      or @may_be_school(fills_workshop(task)) == (old self).may_be_school(fills_workshop(task))

    @see_row(row)
  }

  if is_ditto_task(task, label) {
    task.repeats = @nearest(fills_workshop(task))
  } else if can_be_repeated(task.wording_or(label.remark)) {
    original = Original.of(plan, task, task.wording_or(label.remark))
    if is_topic(task) { @topic = original } else { self = Memory { work: original } }
  }
}

// A later ditto passes over what has no words, but may mean another such day of school or leave.
// Text that's for no day and has no time, such as the top of the form, says nothing of that.
pub fn Memory.end_day(edit self, plan: Plan, day: Day) {
  claim @words() == (old self).words()

  if not day.records_time() and not day.label.has_day() { return }
  for (row, said) in rows_after_last_words(day) {
    @see_row(row)
    @add_doubt(said)
  }

  has_activity = day.lines.any(line => line.settings.any(row => row.has_activity))
  if not has_activity { @add_doubt(marks.signs_in(plan, day.label.remark)) }
}

fn Memory.add_doubt(edit self, said: [Sign]) {
  claim @words() == (old self).words()

  if edit @work is some(original) { original.doubt.add(said) }
  if edit @topic is some(original) { original.doubt.add(said) }
}

// Returns the day's rows below the last that has words, each with what it says of school or leave.
// A ditto's marks are only its own, and a mere mention takes hours to be an entry.
fn rows_after_last_words(day: Day) -> List<(Setting, List<Sign>)> {
  var found = List<(Setting, List<Sign>)>()
  for line in reverse day.lines {
    if line.is_table_title { continue }
    has_words = line.activity.any(text => can_be_repeated(text))
    has_ditto = not has_words and line.activity.any(text => is_ditto(text))
    for row in reverse line.settings {
      if row.has_activity and has_words { return found.reversed() }
      var said = List<Sign>()
      if not (row.has_activity and has_ditto) {
        if line.has_number() or row.is_bare_mark() { said = row.sides.flat_map(side => side.signs) }

        if line.has_number() and row.is_under_school { said.push(:school_mention) }
      }

      found.push((row, said))
    }
  }

  found.reversed()
}

// The rest is only for the claims, which say whose words a ditto is given.

// Where an entry's words come from. A `topic` is only in a column of school.
pub type WordSource = repeated | topic | work

pub spec fn source_of(task: Task, label: Label) -> WordSource {
  if is_ditto_task(task, label) { :repeated } else if is_topic(task) { :topic } else { :work }
}

// The nearest words that aren't a ditto's, and the nearest of those that aren't a topic.
pub spec data Above { nearest: Text?, work: Text? }

pub spec fn Above.after(self, activity: Text, source: WordSource) -> Above {
  if source is :repeated or not can_be_repeated(activity) { return self }
  Above { nearest: activity, work: if source is :topic { @work } else { activity } }
}

pub spec fn words_of(original: Original?) -> Text? {
  if original is some(found) { found.activity } else { none }
}

pub spec fn Memory.words(self) -> Above {
  Above { nearest: words_of(@nearest(false)), work: words_of(@work) }
}

spec fn Memory.may_be_school(self, is_for_workshop: Bool) -> Bool {
  @nearest(is_for_workshop) is some(original) and original.doubt.school
}

// A ditto repeats the words `above` it, and nothing else repeats any. In the workshop's column, it
// passes over the school's topics.
pub spec fn follows(task: Task, label: Label, above: Above) -> Bool {
  meant = if fills_workshop(task) { above.work } else { above.nearest }
  words_of(task.repeats) == if is_ditto_task(task, label) { meant } else { none }
}

// What a ditto could repeat after these tasks. `before` is what it could before them.
pub spec fn last_words(before: Above, tasks: [Task], label: Label) -> Above {
  last = tasks.last() else return before
  last_words(before, tasks[..tasks.size - 1], label)
    .after(last.wording_or(label.remark), source_of(last, label))
}

pub spec fn follow_in_turn(before: Above, tasks: [Task], label: Label) -> Bool {
  every at, task in tasks { follows(task, label, last_words(before, tasks[..at], label)) }
}
