import ./samples { sample_plan }

fn judge(activity: Str, lead_in: Str = "") -> Verdict {
  verdict(sample_plan(), lead_in, activity, :unmarked)
}

expect judge("Schwalbenschwanzzinken geübt") == :skill(0)
expect judge("Zapfen geschliffen und lackiert") == :skill(1)
expect judge(each("", "Werkstatt gefegt")) == :unmatched

test "an equal match is left for the master, whatever the order or the phrases' lengths" {
  activity = each("Zinken lackiert", "lackierte Zinken", "Zinken, Zinken, Zinken und Lack")
  expect judge(activity) == :undecided
  expect candidates(sample_plan(), "", activity, :unmarked) == ["Joints", "Surfaces"]
}

test "school and leave are never a skill" {
  expect judge(each("Berufsschule: Zinken und Zapfen", "in der Berufsschule")) == :school
  expect judge(each("Erholungsurlaub", "war krank", "Krank, beim Zinken geschnitten")) == :leave
  expect judge(each("Zinken und Zapfen in der Berufsschule", "Berufsschule, krank")) == :undecided
  expect judge("Urlaubsvertretung: Türen montiert") == :undecided
  expect judge("Krankenhaus: Türen montiert") == :skill(2)
}

test "a lead-in says where the lines under it were spent" {
  expect judge(each("Zinken", "Mathe"), lead_in: "Berufsschule") == :school
  expect judge("krank", lead_in: "Berufsschule") == :leave
  expect judge("Zinken", lead_in: "Baustelle Lackner") == :skill(0)
  expect judge("Zinken", lead_in: "Urlaub") == :undecided
  expect candidates(sample_plan(), "Urlaub", "Zinken", :unmarked) == ["Joints", "leave"]
}
