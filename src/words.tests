test "every way to spell a word folds to the same text" {
  expect fold(each("Türstoß", "TÜRSTOSS", "Tuerstoss", "Tu\u{308}rstoß", "Tür\u{ad}stoß"))
    == "tuerstoss"
}

expect fold("7\u{a0}–\t8") == "7 - 8"
expect tokens("Mo., 5.10. (KW41)") == ["mo", ".", ",", "5", ".", "10", ".", "(", "kw", "41", ")"]
expect split(" Schlitz-und-Zapfen, 2× geübt!") == ["schlitz", "und", "zapfen", "2", "geuebt"]
expect split(" – ").is_empty()

test "no token is empty or has a space" (text: Text) {
  expect tokens(text).all(token => not token.is_empty() and not token.has(' '))
}
