// The decisions that the master writes in the plan, and the reasons why one may not apply.
import unicode
import ./plan { Invalid, Plan }

// `path` is within the apprentice's folder.
pub data Keep { line_number: Int, path: Text }

pub type Reason = no_file | other_file

pub Reason is Shown {
  fn text(self) -> Text {
    match self {
      :no_file => "no such file can count"
      :other_file => "another file is kept for its week"
    }
  }
}

// A line of the plan that doesn't apply.
pub data Refusal { line_number: Int, reason: Reason }

// An indented line is one too, or it would silently become phrases of the list above it.
pub fn is_decision(line: Str) -> Bool { line.cut(' ').0 is "keep" and line.has(':') }

// `training_plan` has all its apprentices and skills already.
pub fn add(edit training_plan: Plan, line_number: Int, line: Str) {
  add_keep(edit training_plan, line_number, line.trim_prefix("keep "))
}

fn apprentice_named(training_plan: Plan, name: Str) -> Int {
  training_plan.apprentices.find_where(apprentice => plan.is_same_name(apprentice.name, name))
    else fail Invalid { message: "the plan has no apprentice named {unicode.trim(name)}" }
}

fn add_keep(edit training_plan: Plan, line_number: Int, text: Str) {
  (name, after) = text.cut(':')
  path = unicode.trim(after else "")
  if path.is_empty() {
    fail Invalid { message: "expected a file, as in keep Anna: KW41.fodt" }
  }

  edit keeps = training_plan.apprentices[apprentice_named(training_plan, name)].keeps
  if keeps.first_where(other => plan.is_same_name(other.path, path)) is some(earlier) {
    fail Invalid { message: "line {earlier.line_number} already keeps that file" }
  }

  keeps.push(Keep { line_number, path })
}
