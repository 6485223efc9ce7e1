// A day of more than 12 hours is noted, and still counts.
import ../drawn { Four }
import ../readings { findings }
import ../report
import ../samples { blocks_of, sample_plan }
import ../weeks { Weekday }

test "a day of more than 12 hours is counted, and noted" {
  expect findings("""
    Tag | Zeit | Tätigkeit
    Montag | 7:00 | Zinken
    | 9:30 | Tür lackiert
    | 13:00 | Montage
    Dienstag | 12:00 | Montage
    Mittwoch | 12:01 | Zinken
    Donnerstag | 8:00 | Montage
    Freitag | 8:00 | Montage
    """)
    == [
      "Verbindungen 19:01",
      "Oberflächen 9:30",
      "Montage 41:00",
      "file Mon adds up to 29:30, so check its hours",
      "file Wed adds up to 12:01, so check its hours",
    ]
}

type Named = weekday | date | with_next | misspelled
type ManyHours = Int where 0 <= it <= 14

data Spell { day: Four, named: Named, activity: Four, hours: ManyHours }

test "just the days whose own entries exceed 12 hours are noted, last and in order" (
  spells: List<Spell>,
) {
  var rows = "So | Zinken | acht\n", own = [0; 4]
  for spell in spells {
    label = match spell.named {
      :weekday => "{Weekday.all[spell.day].names[0]}"
      :date => "{5 + spell.day}.10."
      :with_next => "{5 + spell.day}.-{6 + spell.day}.10."
      :misspelled => "Mntag"
    }

    activity = ["Zinken", "Berufsschule", "Urlaub", "gefegt"][spell.activity]
    rows.add("{label} | {activity} | {spell.hours}\n")
    if spell.named is :weekday | :date { own[spell.day] += spell.hours }
  }

  var expected: List<Text> = [`"Nachtrag 2" isn't counted, as its columns are unclear`]
  for at, sum in own {
    if sum > 12 {
      expected.push("{Weekday.all[at].label} adds up to {sum}:00, so check its hours")
    }
  }

  sketch = "KW 41/2026\nTag | Tätigkeit | Stunden\n{rows}\nNachtrag | 2"
  found = report.of(sample_plan(), blocks_of(sketch))
  notes = found.notes.map(note => "{note}")
  expect notes.last_items(expected.size) == expected
  expect notes.count(note => note.contains("adds up to")) == expected.size - 1
  expect found.entries.sum(entry => Int(entry.time())) == spells.sum(spell => spell.hours * 60)
}
