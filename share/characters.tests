test "capitals, and how an accent was typed, make no difference" {
  expect spelling_of(each("ŋä", "Ŋa\u{308}", "ŊÄ")) == ["ŋ", "ä"]
}

test "an accent stays with its character, even if Unicode has no code for the pair" {
  expect spelling_of("ɨ\u{301}g\u{303}") == ["ɨ\u{301}", "g\u{303}"]
}

test "every kind of apostrophe is the same" {
  expect spelling_of(each("a'", "a’", "a‘", "aʻ", "aʼ", "aꞌ", "AꞋ")) == ["a", "'"]
}

test "invisible characters are ignored" {
  expect spelling_of(each("n\u{200b}g", "n\u{ad}g", "\u{feff}ng")) == ["n", "g"]
}

test "digits and symbols aren't punctuation" {
  expect split(" \n.,“”-?\u{a0}").all(it => is_space_or_punctuation(it.written))
  expect not split("a3&$ꞌ🐖").any(it => is_space_or_punctuation(it.written))
}

test "nothing that was typed is lost" (text: Text) {
  expect split(text).map(character => character.written).join("") == text
}
