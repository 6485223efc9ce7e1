// Decides where an activity's time belongs.
import ./marks { Standing }
import ./phrases { Hit, Phrase }
import ./plan { Plan }
import ./words

// A skill is named by its place in the plan.
pub type Verdict = skill(Size) | school | leave | unmatched | undecided

type Mention = absent | somewhere | opening

// `scores` has, for each skill, how many of its phrases the activity has.
data Evidence { scores: List<Size>, school: Mention, leave: Mention }

spec fn beats_the_rest(scores: [Size], skill: Int) -> Bool {
  0 <= skill < scores.size
    and scores[skill] > 0
    and every other in 0..scores.size { other == skill or scores[other] < scores[skill] }
}

// Returns the skill that has more phrases than any other.
fn best_skill(scores: [Size]) -> Verdict {
  claim result is :skill(_) | :unmatched | :undecided
  claim if result is :skill(skill) { beats_the_rest(scores, skill) }
  claim every skill in 0..scores.size {
    if beats_the_rest(scores, skill) { result == :skill(skill) }
  }

  claim (result is :unmatched) == scores.all(score => score == 0)

  best = scores.find_max_by(score => score) else return :unmatched
  if scores[best] == 0 { return :unmatched }
  for other, score in scores {
    if other != best and score == scores[best] { return :undecided }
  }

  :skill(best)
}

// "Berufsschule: Zinken" is school, but "Regal für die Berufsschule gezinkt" is for the master.
fn decide(evidence: Evidence) -> Verdict {
  // A skill only gets an activity that matches it better than every other skill, and that doesn't
  // speak of school or leave. It gets every such activity.
  claim if result is :skill(skill) {
    beats_the_rest(evidence.scores, skill)
      and evidence.school is :absent
      and evidence.leave is :absent
  }

  claim every skill in 0..evidence.scores.size {
    if beats_the_rest(evidence.scores, skill)
        and evidence.school is :absent
        and evidence.leave is :absent {
      result == :skill(skill)
    }
  }

  // Work that matches a skill isn't written off as school or leave for a word in passing.
  claim if result is :school and evidence.scores.any(score => score > 0) {
    evidence.school is :opening
  }

  claim if result is :leave and evidence.scores.any(score => score > 0) {
    evidence.leave is :opening
  }

  by_skill = best_skill(evidence.scores)
  match (evidence.school, evidence.leave, by_skill) {
    (:absent, :absent, _) => by_skill
    (:opening, :absent, _) | (:somewhere, :absent, :unmatched) => :school
    (:absent, :opening, _) | (:absent, :somewhere, :unmatched) => :leave
    else => :undecided
  }
}

fn mention(hits: [Hit], owner: Int) -> Mention {
  if hits.any(hit => hit.owner == owner and hit.opens) { return :opening }
  if hits.any(hit => hit.owner == owner) { :somewhere } else { :absent }
}

// How many of the phrases in `list` the activity has, where any phrase of the plan may hide one.
spec fn matches(plan: Plan, activity: [u8], list: [Phrase]) -> Int {
  phrases.count(activity, list, plan.skills.map(skill => skill.phrases) + [plan.school, plan.leave])
}

spec fn is_only_work(plan: Plan, activity: [u8]) -> Bool {
  matches(plan, activity, plan.school) == 0 and matches(plan, activity, plan.leave) == 0
}

spec fn is_neutral(plan: Plan, lead_in: Str) -> Bool {
  lead_in.is_empty() or is_only_work(plan, words.plain(lead_in))
}

spec fn is_best_match(plan: Plan, activity: [u8], skill: Int) -> Bool {
  0 <= skill < plan.skills.size
    and matches(plan, activity, plan.skills[skill].phrases) > 0
    and every other in 0..plan.skills.size {
      other == skill
        or matches(plan, activity, plan.skills[other].phrases)
          < matches(plan, activity, plan.skills[skill].phrases)
    }
}

fn gather(plan: Plan, activity: Str) -> Evidence {
  claim result.scores.size == plan.skills.size
  claim every at, skill in plan.skills {
    result.scores[at] == matches(plan, words.plain(activity), skill.phrases)
  }

  claim (result.school is :absent) == (matches(plan, words.plain(activity), plan.school) == 0)
  claim (result.leave is :absent) == (matches(plan, words.plain(activity), plan.leave) == 0)

  skills = plan.skills.size
  hits = phrases.find(activity, plan.skills.map(skill => skill.phrases) + [plan.school, plan.leave])
  Evidence {
    scores: List.filled_by(skills, skill => hits.count(hit => hit.owner == skill)),
    school: mention(hits, skills),
    leave: mention(hits, skills + 1),
  }
}

// `lead_in` is what the activity stands under, such as a line that only says "Berufsschule".
pub fn verdict(plan: Plan, lead_in: Str, activity: Str, standing: Standing) -> Verdict {
  claim if result is :skill(skill) { skill < plan.skills.size }

  // A skill only gets an activity that has more of its phrases than of any other skill, and none of
  // school or leave. It gets every such activity unless a mark or a lead-in speaks of either.
  claim if result is :skill(skill) {
    is_best_match(plan, words.plain(activity), skill) and is_only_work(plan, words.plain(activity))
  }

  claim if is_neutral(plan, lead_in)
      and standing is :unmarked
      and is_only_work(plan, words.plain(activity)) {
    every skill in 0..plan.skills.size {
      if is_best_match(plan, words.plain(activity), skill) { result == :skill(skill) }
    }
  }

  // Any other such activity, as when it matches two skills equally, is left for the master.
  claim if is_neutral(plan, lead_in)
      and standing is :unmarked
      and is_only_work(plan, words.plain(activity)) {
    result is :skill(_) | :unmatched | :undecided
      and (result is :unmatched)
        == every skill in plan.skills { matches(plan, words.plain(activity), skill.phrases) == 0 }
  }

  // Nothing is written off as leave unless its own words or its mark say so.
  claim if result is :leave and standing is not :leave {
    matches(plan, words.plain(activity), plan.leave) > 0
  }

  // Nor as school, unless they or its lead-in do.
  claim if result is :school and standing is not :school {
    matches(plan, words.plain(activity), plan.school) > 0
      or matches(plan, words.plain(lead_in), plan.school) > 0
  }

  // Time that a report marks as school or leave never passes for something that was taught.
  claim if result is :skill(_) { standing is :unmarked }

  // A school mark makes any activity school, except one that's leave by itself.
  claim if decide(gather(plan, activity)) is :leave { result is :leave }
  claim if standing is :school and decide(gather(plan, activity)) is not :leave {
    result is :school
  }

  claim if standing is :leave { result is :leave }

  // A row with both the workshop's words and the school's is left for the master.
  claim if standing is :split
      and lead_in.is_empty()
      and decide(gather(plan, activity)) is not :leave {
    result is :undecided
  }

  // A lead-in can keep an activity from a skill, but can't settle a tie or choose another skill.
  claim if result is :skill(_) { result == decide(gather(plan, activity)) }
  claim if lead_in.is_empty() and standing is :unmarked { result == decide(gather(plan, activity)) }
  claim if result is :skill(_) and not lead_in.is_empty() {
    gather(plan, lead_in).school is :absent and gather(plan, lead_in).leave is :absent
  }

  own = decide(gather(plan, activity))
  if own is :leave or standing is :leave { return :leave }
  if standing is :school { return :school }
  is_in_doubt = standing is :split or own is :skill(_) and standing is :doubted(_, _)
  without_lead_in = if is_in_doubt { Verdict.undecided } else { own }
  if lead_in.is_empty() { return without_lead_in }
  above = gather(plan, lead_in)
  if decide(above) is :school { return :school }
  if own is :skill(_) and (above.school != :absent or above.leave != :absent) { return :undecided }
  without_lead_in
}

// Drops a standing that changes nothing, so that it doesn't make two files for a week differ.
pub fn where_it_matters(plan: Plan, lead_in: Str, activity: Str, standing: Standing) -> Standing {
  claim verdict(plan, lead_in, activity, result) == verdict(plan, lead_in, activity, standing)
  claim result == standing or result is :unmarked

  if standing is :unmarked { return standing }
  marked = verdict(plan, lead_in, activity, standing)
  if marked is :undecided or marked != verdict(plan, lead_in, activity, :unmarked) {
    standing
  } else {
    :unmarked
  }
}

// Names all that an undecided activity matched, for the master to choose from.
pub fn candidates(plan: Plan, lead_in: Str, activity: Str, standing: Standing) -> List<Text> {
  own = gather(plan, activity)
  above = gather(plan, lead_in)
  var names = List<Text>()
  for skill, score in own.scores {
    if score > 0 and score == own.scores.max() { names.push(plan.skills[skill].name) }
  }

  if own.school != :absent or above.school != :absent or standing is :split | :doubted(true, _) {
    names.push("school")
  }

  if own.leave != :absent or above.leave != :absent or standing is :doubted(_, true) {
    names.push("leave")
  }

  names
}
