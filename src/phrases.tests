// Each of `lists` is phrases with commas between them.
fn search(activity: Str, lists: [Str]) -> List<Hit> {
  find(activity, lists.map(list => list.split(',').filter_map(phrase => Phrase.parse(phrase))))
}

fn found(activity: Str, lists: [Str]) -> Text {
  search(activity, lists).map(hit => "{hit.owner}:{hit.phrase}").join(" ")
}

expect Phrase.parse(each("", " ", `"–"`)) is none
expect found("Schwalbenschwanzzinkung geübt", ["zinkung"]) == "0:zinkung"
expect found("HAUSTUERBLATT", ["Tür"]) == "0:tuer"
expect found("Schlitz-und-Zapfen", ["Schlitz und Zapfen"]) == "0:schlitz und zapfen"
expect found("Zinken, Zinken, Zinken", ["zinken,Zinken"]) == "0:zinken"

test "a phrase in quotes matches only whole words" {
  expect found("Hölzer sortiert", ["öl"]) == "0:oel"
  expect found("Hölzer sortiert", [each(`"öl"`, " „öl“")]) == ""
  expect found("Hölzer mit Öl behandelt", [`"öl"`]) == "0:oel"
}

test "a longer phrase hides those inside it, but only there" {
  expect found("Fensterbank", ["fenster,bank", "fensterbank"]) == "1:fensterbank"
  expect found("Fensterbank am Fenster", ["fenster", "fensterbank"]) == "1:fensterbank 0:fenster"
  expect found("Fensterbank", ["fenster", "fenster"]) == "0:fenster 1:fenster"
}

test "a phrase opens an activity if it ends the first word" {
  expect search(each("Urlaub", "- Erholungsurlaub: Ostsee"), ["urlaub"])[0].opens
  expect not search(each("Urlaubsvertretung", "vor dem Urlaub"), ["urlaub"])[0].opens
}

expect found("Hölzer sortiert", ["'öl'"]) == ""

test "any quotes that an editor may put around a phrase make it a whole word" {
  marks = "\"'„“”‚‘’»«›‹".char_list()
  phrase = "{marks[each(0..12)]}öl{marks[each(0..12)]}"
  expect found("Hölzer sortiert", [phrase]) == "" and found("mit Öl", [phrase]) == "0:oel"
}
