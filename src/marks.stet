// Reads what a report says of school and leave outside an activity's own words.
import ./phrases
import ./plan { Plan }
import ./words

// A mark says "school" or "leave" and nothing else. A mention speaks of it in any way at all.
pub type Sign = school_mark | leave_mark | school_mention | leave_mention

const fillers: [Str] = ["thema", "themen", "der", "des", "in"]

pub fn signs_in(plan: Plan, text: Str) -> List<Sign> {
  // No phrase of school or leave is missed, and nothing is a mark without one.
  spec all = [plan.school, plan.leave] + plan.skills.map(skill => skill.phrases)
  claim result.has(:school_mention) == (phrases.count(words.plain(text), plan.school, all) > 0)
  claim result.has(:leave_mention) == (phrases.count(words.plain(text), plan.leave, all) > 0)
  claim if result.has(:school_mark) { result.has(:school_mention) }
  claim if result.has(:leave_mark) { result.has(:leave_mention) }

  var signs = List<Sign>()
  if phrases.find(text, [plan.school, plan.leave]).is_empty() { return signs }

  // A skill's longer phrase hides one of school or leave here, as it does in an activity.
  lists = [plan.school, plan.leave] + plan.skills.map(skill => skill.phrases)
  kinds: [(Sign, Sign)] = [(:school_mention, :school_mark), (:leave_mention, :leave_mark)]
  for owner, (mention, mark) in kinds {
    others = phrases.words_besides(text, lists, owner) else continue
    signs.push(mention)
    if others.all(word => fillers.has(word)) { signs.push(mark) }
  }

  signs
}

pub fn is_school(plan: Plan, text: Str) -> Bool { signs_in(plan, text).has(:school_mark) }

pub fn speaks_of_school(plan: Plan, text: Str) -> Bool { signs_in(plan, text).has(:school_mention) }

pub fn is_mark(plan: Plan, text: Str) -> Bool {
  signs_in(plan, text).any(sign => sign is :school_mark | :leave_mark)
}

pub fn is_workshop(text: Str) -> Bool { words.plain(text) == "betrieb" }

// A cell with text that isn't its row's day, activity, hours or total.
pub data Side {
  column: Int,
  signs: List<Sign>,
  is_workshop: Bool,  // It's just "Betrieb".
  ends: List<Sign>,   // If it has no signs, those that its column had just above it, on any day.
}

// Which columns a row fills, where the school has some of its own.
pub data Filled {
  topic: Text = "",                // What it has in a column of school.
  has_work: Bool = false,          // It has text in the workshop's column, beside one of school.
  is_only_workshop: Bool = false,  // Its text or hours are in the workshop's, and none in school's.
}

// What surrounds one row's activity. Rows with the same `form` have the same columns. `held` has
// the signs that still hold from the day's earlier rows.
pub data Setting {
  label: Text = "",
  form: Int = 0,
  has_activity: Bool = false,
  is_under_school: Bool = false,  // A school mark is its title, or it fills a column of school.
  is_split: Bool = false,         // It fills such a column, and has work in the workshop's too.
  sides: List<Side> = [],
  held: List<Sign> = [],
  filled: Filled = Filled {},
}

pub fn Setting.writes(self, sign: Sign) -> Bool { @sides.any(side => side.signs.has(sign)) }

fn Setting.has(self, sign: Sign) -> Bool { @writes(sign) or @held.has(sign) }

fn Setting.is_school(self) -> Bool { @is_under_school or @has(:school_mark) }

pub fn Setting.is_marked(self, mark: Sign) -> Bool {
  if mark is :school_mark { @is_school() } else { @has(mark) }
}

// A row that's only a mark is an entry, even with no hours. An empty row under a title isn't.
pub fn Setting.is_bare_mark(self) -> Bool {
  not @has_activity and (@writes(:school_mark) or @writes(:leave_mark))
}

// None of the rows says anything of school or leave, leaving aside what's held from those above.
pub spec fn write_nothing(rows: [Setting]) -> Bool {
  every row in rows {
    not row.is_under_school
      and not row.is_split
      and every side in row.sides { side.signs.size == 0 }
  }
}

pub spec fn have_activity(rows: [Setting]) -> Bool {
  any row in rows { row.has_activity }
}

// What the rows of an entry come to. A `doubted` one goes by its words, but not to a skill.
// A `split` one is for the master, whatever it matches.
pub type Standing = unmarked | school | leave | split | doubted(school: Bool, leave: Bool)

// An entry has several rows if they give their hours once.
pub fn Standing.of(rows: [Setting]) -> Standing {
  // No row's word of school or leave is lost among the others.
  claim (result is :unmarked) == every row in rows {
    not row.is_under_school and not row.is_split and every sign: Sign { not row.has(sign) }
  }

  claim if result is :unmarked { write_nothing(rows) }

  // Work isn't written off as school or leave for another row's mark.
  claim if result is :school {
    every row in rows {
      not row.is_split and (row.is_school() or not row.has_activity)
    }
  }

  claim if result is :leave {
    every row in rows { not row.has_activity }
  }

  worked = rows.filter(row => row.has_activity)
  has_school = rows.any(row => row.is_school())
  has_leave = rows.any(row => row.has(:leave_mark))
  if has_leave and worked.is_empty() { return :leave }
  if rows.any(row => row.is_split) { return :split }
  if has_school and worked.all(row => row.is_school()) { return :school }
  school = has_school or rows.any(row => row.has(:school_mention))
  leave = has_leave or rows.any(row => row.has(:leave_mention))
  if school or leave { :doubted(school, leave) } else { :unmarked }
}
