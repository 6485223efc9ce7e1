// Finds the master's phrases in an activity, even inside compound words.
import ./words

// `text` is folded words, with one space between them.
pub type Phrase { text: Text, is_whole: Bool } where not text.is_empty()

// A phrase in quotes only matches whole words. Returns none if there's no word in it.
pub fn Phrase.parse(written: Str) -> Phrase? {
  text = words.split(written).join(" ")
  if text.is_empty() { return none }
  Phrase { text, is_whole: written.trim().chars.first() is some('"' | '„' | '“') }
}

// A phrase that an activity has. `owner` and `phrase` are its place in the lists that were
// searched. It `opens` the activity if it's the first word, or the end of it, which is the part
// that says what a German compound is: Erholungsurlaub is Urlaub, but a Krankenhaus isn't krank.
pub data Hit { owner: Size, phrase: Text, opens: Bool }

data Place { start: Size, end: Size, hit: Hit }

// Returns each phrase that `activity` has, once. A phrase doesn't count where it's only part of a
// longer one, so "fensterbank" in one list hides "fenster" in all of them.
pub fn find(activity: Str, lists: [List<Phrase>]) -> List<Hit> {
  var hits = List<Hit>()
  for place in unhidden_places(words.split(activity).join(" "), lists) {
    is_new = not hits.any(hit => hit.owner == place.hit.owner and hit.phrase == place.hit.phrase)
    if is_new { hits.push(place.hit) }
  }

  hits
}

// Returns the words of `text` that neither hold a phrase of `owner` nor are part of one. Returns
// none if it has no such phrase.
pub fn words_besides(text: Str, lists: [List<Phrase>], owner: Int) -> List<Text>? {
  all = words.split(text)
  places = unhidden_places(all.join(" "), lists).filter(place => place.hit.owner == owner)
  if places.is_empty() { return none }

  var others = List<Text>(), start = 0
  for word in all {
    end = start + word.size
    if not places.any(place => place.start < end and start < place.end) { others.push(word) }
    start = end + 1
  }

  others
}

fn unhidden_places(text: [u8], lists: [List<Phrase>]) -> List<Place> {
  var unhidden = List<Place>(), widest = (0, 0)
  for place in places_in(text, lists).sorted_by(place => (place.start, -place.end)) {
    if place.end > widest.1 { widest = (place.start, place.end) }
    if (place.start, place.end) == widest { unhidden.push(place) }
  }

  unhidden
}

fn places_in(text: [u8], lists: [List<Phrase>]) -> List<Place> {
  var places = List<Place>()
  first_word_end = text.find_or_end(' ')
  for owner, list in lists {
    for phrase in list {
      var from = 0
      while text[from..].find_bytes(phrase.text) is some(offset) {
        start = from + offset
        end = start + phrase.text.size
        starts_word = start == 0 or text[start - 1] == ' '
        ends_word = end == text.size or text[end] == ' '
        if not phrase.is_whole or starts_word and ends_word {
          opens = start < first_word_end and ends_word
          places.push(Place { start, end, hit: Hit { owner, phrase: phrase.text, opens } })
        }

        from = start + 1
      }
    }
  }

  places
}
