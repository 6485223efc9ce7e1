// Tells the school's columns from the workshop's.
import ./headings { Headings, Role }
import ./marks
import ./plan { Plan }

// Each list has places among a table's columns.
pub data Subjects {
  school: List<Int> = [],          // Its heading is a school mark, and it isn't in `school_hours`.
  workshop: List<Int> = [],        // It has activities, and isn't the school's.
  school_hours: List<Int> = [],    // It has hours, and its heading speaks of school in any way.
  workshop_hours: List<Int> = [],  // It has the other hours.
}

// `all` and `roles` have one item for each column.
pub fn Subjects.of(all: [Headings], roles: [Role]) -> Subjects {
  var found = Subjects {}
  for place, role in roles {
    if role is not :hours { continue }
    edit hours = if all[place].signs.has(:school_mention) {
      found.school_hours
    } else {
      found.workshop_hours
    }

    hours.push(place)
  }

  // A phrase that's in all their headings, or in none, doesn't divide the hours.
  if found.school_hours.is_empty() or found.workshop_hours.is_empty() { found = Subjects {} }
  for place, role in roles {
    if found.school_hours.has(place) { continue }
    if all[place].signs.has(:school_mark) {
      found.school.push(place)
    } else if role is :activity {
      found.workshop.push(place)
    }
  }

  found
}

// Returns the roles of headings that stand side by side. Alone, "Schule (Std.)" or "Betrieb (Std.)"
// may head anything, but as a pair they head hours. `Subjects.of` then says whose those are.
pub fn roles_side_by_side(plan: Plan, texts: [Text]) -> List<Role> {
  var roles = texts.map(text => headings.role_of(text))
  var school = List<Int>(), workshop = List<Int>()
  for place, text in texts {
    is_length = roles[place] is :hours and not headings.may_be_clock(text)
    if not is_length and not headings.has_unit_and_word(text) { continue }
    if marks.speaks_of_school(plan, text) {
      school.push(place)
    } else if roles[place] is :hours or headings.mentions_workshop(text) {
      workshop.push(place)
    }
  }

  if school.is_empty() or workshop.is_empty() { return roles }
  for place in school + workshop {
    if roles[place] is :activity | :unknown { roles[place] = :hours }
  }

  roles
}
