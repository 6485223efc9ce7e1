// Finds weeks and entries that look copied. School and leave aren't compared, since one week of
// holiday honestly reads like another.
import ./tally { Booking }
import ./weeks { Week }
import ./words

const nearly_identical_percent = 80

// Anyone may write "Werkstatt aufgeräumt" twice, but hardly a sentence of this many words.
const min_copied_words = 8

pub data Likeness { week: Week, earlier: Week, percent: Int }
pub data CopiedEntry { activity: Text, weeks: List<Week> }

data Wording { week: Week, sorted_words: List<Text> }

fn is_work(booking: Booking) -> Bool { booking.verdict is not :school | :leave }

// Numbers are left out, since they're the easiest thing to change in a copy.
fn words_of(booking: Booking) -> List<Text> {
  words.tokens(booking.entry.activity).filter(token => words.is_word(token))
}

fn wordings(bookings: [Booking]) -> List<Wording> {
  var by_week = Map<Week, List<Text>>()
  for booking in bookings {
    if is_work(booking) {
      by_week.get_or_insert(booking.week, []).append(words_of(booking))
    }
  }

  by_week
    .map((week, used) => Wording { week, sorted_words: used.sorted() })
    .filter(wording => not wording.sorted_words.is_empty())
    .sorted_by(wording => wording.week.monday)
}

// Returns how many of the words in two sorted lists have a partner in the other, out of a hundred.
fn percent_shared(a: [Text], b: [Text]) -> Int {
  require a.size + b.size > 0

  var in_a = 0, in_b = 0, paired = 0
  while in_a < a.size and in_b < b.size {
    if a[in_a] == b[in_b] {
      paired += 2
      in_a += 1
      in_b += 1
    } else if a[in_a] < b[in_b] {
      in_a += 1
    } else {
      in_b += 1
    }
  }

  paired * 100 / (a.size + b.size)
}

// Pairs each week that's nearly identical to an earlier one with the closest, or the first of
// those. Moving the work to other days or changing its hours doesn't hide a copy.
pub fn similar_weeks(bookings: [Booking]) -> List<Likeness> {
  all = wordings(bookings)
  var found = List<Likeness>()
  for at, wording in all {
    likenesses = all[..at].map(earlier => Likeness {
      week: wording.week,
      earlier: earlier.week,
      percent: percent_shared(wording.sorted_words, earlier.sorted_words),
    })

    closest =
      likenesses.min_by(likeness => (-likeness.percent, likeness.earlier.monday)) else continue
    if closest.percent >= nearly_identical_percent { found.push(closest) }
  }

  found
}

// Returns the long entries that are word for word in more than one week.
pub fn copied_entries(bookings: [Booking]) -> List<CopiedEntry> {
  var by_words = Map<List<Text>, CopiedEntry>()
  for booking in bookings {
    used = words_of(booking)
    if not is_work(booking) or used.size < min_copied_words { continue }
    first = CopiedEntry { activity: booking.entry.activity, weeks: [] }
    _ = by_words.get_or_insert(used, first).weeks.push_unique(booking.week)
  }

  by_words.values().filter(entry => entry.weeks.size > 1)
}
