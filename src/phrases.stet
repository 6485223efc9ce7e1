// Finds the master's phrases in an activity, even inside compound words.
import ./words

// `text` is folded words, with one space between them.
pub type Phrase { text: Text, is_whole: Bool } where not text.is_empty()

// A phrase in quotes only matches whole words. Returns none if there's no word in it.
pub fn Phrase.parse(written: Str) -> Phrase? {
  text = words.plain(written)
  if text.is_empty() { return none }
  Phrase { text, is_whole: written.trim().chars.first() is some(first) and is_quote(first) }
}

fn is_quote(char: Char) -> Bool {
  char is '"' | '\'' | '‘'..='\u{201f}' | '«' | '»' | '‹' | '›'
}

// A phrase that an activity has. `owner` and `phrase` are its place in the lists that were
// searched. It `opens` the activity if it's the first word, or the end of it, which is the part
// that says what a German compound is: Erholungsurlaub is Urlaub, but a Krankenhaus isn't krank.
pub data Hit { owner: Size, phrase: Text, opens: Bool }

data Place { start: Size, end: Size, hit: Hit }

// These say what it is for a text of folded words to have a phrase.
spec fn is_written_at(text: [u8], phrase: Phrase, start: Int) -> Bool {
  end = start + phrase.text.size
  appears_at(text, phrase.text, start)
    and (not phrase.is_whole
      or (start == 0 or text[start - 1] == ' ') and (end == text.size or text[end] == ' '))
}

spec fn is_inside_longer(text: [u8], lists: [List<Phrase>], start: Int, end: Int) -> Bool {
  any list in lists {
    any longer in list {
      any from in 0..=start {
        is_written_at(text, longer, from)
          and end <= from + longer.text.size
          and longer.text.size > end - start
      }
    }
  }
}

pub spec fn has(text: [u8], phrase: Phrase, lists: [List<Phrase>]) -> Bool {
  opaque

  any start in 0..text.size {
    is_written_at(text, phrase, start)
      and not is_inside_longer(text, lists, start, start + phrase.text.size)
  }
}

// How many phrases of `list` the text has. Those with the same words are one.
pub spec fn count(text: [u8], list: [Phrase], lists: [List<Phrase>]) -> Int {
  claim result >= 0
  claim (result > 0) == any phrase in list { has(text, phrase, lists) }

  last = list.last() else return 0
  earlier = list[..list.size - 1]
  is_repeat = any phrase in earlier { phrase.text == last.text and has(text, phrase, lists) }
  count(text, earlier, lists) + if has(text, last, lists) and not is_repeat { 1 } else { 0 }
}

pub spec fn is_opening(text: [u8], phrase: [u8]) -> Bool {
  any start in 0..text.size {
    appears_at(text, phrase, start)
      and not text[..start].has(' ')
      and (start + phrase.size == text.size or text[start + phrase.size] == ' ')
  }
}

// Returns each phrase that `activity` has, once. A phrase doesn't count where it's only part of a
// longer one, so "fensterbank" in one list hides "fenster" in all of them.
pub fn find(activity: Str, lists: [List<Phrase>]) -> List<Hit> {
  claim every hit in result {
    hit.owner < lists.size and any phrase in lists[hit.owner] {
      phrase.text == hit.phrase and has(words.plain(activity), phrase, lists)
    }
  }

  claim every owner, list in lists {
    every phrase in list {
      if has(words.plain(activity), phrase, lists) {
        any hit in result { hit.owner == owner and hit.phrase == phrase.text }
      }
    }
  }

  claim every owner, list in lists {
    result.count(hit => hit.owner == owner) == count(words.plain(activity), list, lists)
  }

  claim every hit in result {
    if hit.opens { is_opening(words.plain(activity), hit.phrase) }
  }

  text = words.plain(activity)
  var hits = List<Hit>()
  for place in unhidden_places(text, lists) {
    invariant hits.all_distinct(hit => (hit.owner, hit.phrase))

    is_new = not hits.any(hit => hit.owner == place.hit.owner and hit.phrase == place.hit.phrase)
    if is_new { hits.push(place.hit) }
  }

  prove every owner, list in lists {
    hits.count(hit => hit.owner == owner) == count(text, list, lists)
  } by {
    all_hits_are_counted(hits, owner, text, list, lists)
  }

  hits
}

spec fn is_found(words_found: [u8], text: [u8], list: [Phrase], lists: [List<Phrase>]) -> Bool {
  any phrase in list { phrase.text == words_found and has(text, phrase, lists) }
}

proof fn all_hits_are_counted(
  hits: [Hit],
  owner: Int,
  text: [u8],
  list: [Phrase],
  lists: [List<Phrase>],
) {
  require hits.all_distinct(hit => (hit.owner, hit.phrase))
  require every hit in hits {
    hit.owner != owner or is_found(hit.phrase, text, list, lists)
  }

  require every phrase in list {
    if has(text, phrase, lists) {
      any hit in hits { hit.owner == owner and hit.phrase == phrase.text }
    }
  }

  claim hits.count(hit => hit.owner == owner) == count(text, list, lists)

  hits_are_counted(hits, owner, text, list, lists)
}

// The induction is on the list, so this only counts the hits that are in it.
proof fn hits_are_counted(
  hits: [Hit],
  owner: Int,
  text: [u8],
  list: [Phrase],
  lists: [List<Phrase>],
) {
  require hits.all_distinct(hit => (hit.owner, hit.phrase))
  require every phrase in list {
    if has(text, phrase, lists) {
      any hit in hits { hit.owner == owner and hit.phrase == phrase.text }
    }
  }

  claim hits.count(hit => hit.owner == owner and is_found(hit.phrase, text, list, lists))
    == count(text, list, lists)

  last = list.last() else return
  earlier = list[..list.size - 1]
  hits_are_counted(hits, owner, text, earlier, lists)
  if has(text, last, lists) and not is_found(last.text, text, earlier, lists) {
    // A phrase that's new has exactly one hit.
    prove hits.count(hit => hit.owner == owner and hit.phrase == last.text) == 1
    prove hits.count(hit => hit.owner == owner and is_found(hit.phrase, text, list, lists))
      == hits.count(hit => hit.owner == owner and is_found(hit.phrase, text, earlier, lists))
        + hits.count(hit => hit.owner == owner and hit.phrase == last.text)
  }
}

// Returns the words of `text` that neither hold a phrase of `owner` nor are part of one. Returns
// none if it has no such phrase.
pub fn words_besides(text: Str, lists: [List<Phrase>], owner: Int) -> List<Text>? {
  claim if 0 <= owner < lists.size {
    (result is none) == (count(words.plain(text), lists[owner], lists) == 0)
  }

  all = words.split(text)
  places = unhidden_places(all.join(" "), lists).filter(place => place.hit.owner == owner)
  if places.is_empty() { return none }

  var others = List<Text>(), start = 0
  for word in all {
    end = start + word.size
    if not places.any(place => place.start < end and start < place.end) { others.push(word) }
    start = end + 1
  }

  others
}

spec fn is_real(place: Place, text: [u8], lists: [List<Phrase>]) -> Bool {
  place.hit.owner < lists.size
    and place.end == place.start + place.hit.phrase.size
    and (not place.hit.opens or is_opening(text, place.hit.phrase))
    and any phrase in lists[place.hit.owner] {
      phrase.text == place.hit.phrase and is_written_at(text, phrase, place.start)
    }
}

spec fn has_place(places: [Place], owner: Int, phrase: Phrase, start: Int) -> Bool {
  any place in places {
    place.hit.owner == owner and place.hit.phrase == phrase.text and place.start == start
  }
}

fn unhidden_places(text: [u8], lists: [List<Phrase>]) -> List<Place> {
  claim every place in result {
    is_real(place, text, lists) and not is_inside_longer(text, lists, place.start, place.end)
  }

  claim every owner, list in lists {
    every phrase in list {
      every start in 0..text.size {
        if is_written_at(text, phrase, start)
            and not is_inside_longer(text, lists, start, start + phrase.text.size) {
          has_place(result, owner, phrase, start)
        }
      }
    }
  }

  places = places_in(text, lists)

  // Every longer phrase in the text is itself one of the places.
  prove every place in places {
    is_inside_longer(text, lists, place.start, place.end)
      == any other in places { hides(other, place) }
  }

  outermost(places)
}

spec fn hides(outer: Place, inner: Place) -> Bool {
  outer.start <= inner.start
    and inner.end <= outer.end
    and outer.end - outer.start > inner.end - inner.start
}

// Returns the places that aren't inside a longer one, from left to right.
fn outermost(places: [Place]) -> List<Place> {
  proved require every place in places { place.start < place.end }
  claim every place in result {
    places.has(place) and every other in places { not hides(other, place) }
  }

  claim every place in places {
    result.has(place) or any other in places { hides(other, place) }
  }

  sorted = places.sorted_by(place => (place.start, -place.end))
  var unhidden = List<Place>(), widest = (0, 0)
  for at, place in sorted {
    invariant every done in sorted[..at] {
      done.end <= widest.1 and (done.end < widest.1 or widest.0 <= done.start)
    }

    invariant at == 0 and widest == (0, 0)
      or any done in sorted[..at] { done.start == widest.0 and done.end == widest.1 }

    invariant every done in sorted[..at] {
      unhidden.has(done) or any other in sorted { hides(other, done) }
    }

    if place.end > widest.1 { widest = (place.start, place.end) }
    if (place.start, place.end) == widest { unhidden.push(place) }
  }

  unhidden
}

fn places_in(text: [u8], lists: [List<Phrase>]) -> List<Place> {
  claim every place in result { is_real(place, text, lists) }
  claim every owner, list in lists {
    every phrase in list {
      every start in 0..text.size {
        if is_written_at(text, phrase, start) { has_place(result, owner, phrase, start) }
      }
    }
  }

  var places = List<Place>()
  first_word_end = text.find_or_end(' ')
  for owner, list in lists {
    for phrase in list { add_places(edit places, text, first_word_end, owner, phrase) }
  }

  places
}

fn add_places(
  edit places: List<Place>,
  text: [u8],
  first_word_end: Int,
  owner: Size,
  phrase: Phrase,
) {
  proved require first_word_end == text.find_or_end(' ')
  claim (old places).is_prefix_of(places)
  claim every at in (old places).size..places.size {
    places[at].hit.owner == owner
      and places[at].hit.phrase == phrase.text
      and places[at].end == places[at].start + phrase.text.size
      and is_written_at(text, phrase, places[at].start)
      and (not places[at].hit.opens or is_opening(text, phrase.text))
  }

  claim every start in 0..text.size {
    if is_written_at(text, phrase, start) { has_place(places, owner, phrase, start) }
  }

  var from = 0
  while text[from..].find_bytes(phrase.text) is some(offset) {
    invariant every start in 0..from {
      if is_written_at(text, phrase, start) { has_place(places, owner, phrase, start) }
    }

    start = from + offset
    end = start + phrase.text.size
    starts_word = start == 0 or text[start - 1] == ' '
    ends_word = end == text.size or text[end] == ' '
    if not phrase.is_whole or starts_word and ends_word {
      opens = start < first_word_end and ends_word
      places.push(Place { start, end, hit: Hit { owner, phrase: phrase.text, opens } })
    }

    from = start + 1
  }
}
