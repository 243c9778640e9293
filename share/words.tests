import ./order { sketch }

fn hyphenated(alphabet: Str, text: Str) -> List<Text> {
  find(sketch(alphabet), text).words
    .map(word => word.letters.map(letter => letter.written).join("-"))
}

test "spaces, punctuation and hyphens separate words" {
  expect hyphenated("a n g ng", "“Nga,”\nnan-ga!") == ["Ng-a", "n-a-n", "g-a"]
}

test "a letter never spans two words" { expect hyphenated("a n g ng", "an ga") == ["a-n", "g-a"] }

test "punctuation that's part of a letter is in the word, and isn't elsewhere" {
  expect hyphenated("a:1 a::2 n:1", "na:n: na") == ["n-a:-n", "n-a"]
}

test "an apostrophe that's a letter counts at either end of a word" {
  expect hyphenated("a '", "‘a’a'") == ["‘-a-’-a-'"]
}

test "any other apostrophe counts only in the middle" {
  expect hyphenated("a", "‘a’a'") == ["a-’-a"]
}

test "an apostrophe that's only used for a glottal stop is never taken for a quotation mark" {
  mark = each("ʻ", "ʼ", "ꞌ", "Ꞌ")
  expect hyphenated("a", "{mark}a{mark}") == ["{mark}-a-{mark}"]
}

test "a whole word is found in any case, but not inside a longer one" {
  found = find(sketch("", words: "na:3"), "NA nana na.")
  expect found.words.map(word => word.whole_in) == [some(3), none, some(3)]
}

test "the words and what's between them are the whole text" (text: Text) {
  passage = find(sketch("a:1 n:1 ng:2 ':3"), text)
  expect passage.words.map(word => word.before + word.written()).join("") + passage.ending == text
}

test "each whole word has its own lesson, and not another's or a letter's" {
  found = find(sketch("a:1 n:2", words: "na:3 an:5 nan n:7"), "an nan na a n")
  expect found.words.map(word => word.whole_in) == [some(5), none, some(3), none, some(7)]
}
