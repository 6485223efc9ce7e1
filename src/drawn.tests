// The types from which several files' tests draw their inputs.
import ./readings { review_of }
import ./review { Review }
import ./tally { Tally }
import ./weeks { Weekday }

pub type Hours = Int where 1 <= it <= 4
pub type Pick = Int where 0 <= it <= 5
pub type SidePlace = Int where 0 <= it <= 3
pub type DaysAbove = Int where 1 <= it <= 4
pub type Four = Int where 0 <= it <= 3
pub type Order = Int where 0 <= it <= 5

// Every activity in the drawn reports matches the first skill, so only a mark keeps it from there.
pub data Stint { is_school: Bool, hours: Hours }

pub fn expect_hours(sketch: Str, stints: [Stint], leave: Int = 0) -> Review {
  review = review_of([sketch])
  school = stints.filter(stint => stint.is_school).sum(stint => stint.hours * 60)
  taught = stints.filter(stint => not stint.is_school).sum(stint => stint.hours * 60)
  expect review.tally == Tally { skills: [taught, 0, 0], school, leave }
  review
}

pub table SchoolHeading | text: Str {
  topics                | "Themen des Berufsschulunterrichts"
  lessons               | "Unterricht"
  school                | "Berufsschule"
  topic                 | "Thema in der Schule"
}

pub table Corner | text: Str {
  day            | "Tag"
  blank          | ""
  unknown        | "Wann"
}

pub type DayStyle = short | with_month | with_den | with_remark

pub fn DayStyle.label(self, day: Weekday) -> Text {
  name = day.names[0]
  match self {
    :short => "{name[..2]}"
    :with_month => "{name}, {5 + Int(day)}. Oktober"
    :with_den => "{name}, den {5 + Int(day)}.10."
    :with_remark => "{name} (Berufsschule)"
  }
}
