import unicode
import ./order { sketch }

fn hyphenated(alphabet: Str, text: Str) -> List<Text> {
  find(sketch(alphabet), text).words
    .map(word => word.letters.map(letter => letter.written).join("-"))
}

test "spaces, punctuation and hyphens separate words" {
  expect hyphenated("a n g ng", "“Nga,”\nnan-ga!") == ["Ng-a", "n-a-n", "g-a"]
}

test "a letter never spans two words" { expect hyphenated("a n g ng", "an ga") == ["a-n", "g-a"] }

test "punctuation that's part of a letter is in the word, and isn't elsewhere" {
  expect hyphenated("a:1 a::2 n:1", "na:n: na") == ["n-a:-n", "n-a"]
}

test "an apostrophe that's a letter counts at either end of a word" {
  expect hyphenated("a '", "‘a’a'") == ["‘-a-’-a-'"]
}

test "any other apostrophe counts only in the middle" {
  expect hyphenated("a", "‘a’a'") == ["a-’-a"]
}

test "an apostrophe that's only used for a glottal stop is never taken for a quotation mark" {
  mark = each("ʻ", "ʼ", "ꞌ", "Ꞌ")
  expect hyphenated("a", "{mark}a{mark}") == ["{mark}-a-{mark}"]
}

test "a whole word is found in any case, but not inside a longer one" {
  found = find(sketch("", words: "na:3"), "NA nana na.")
  expect found.words.map(word => word.whole_in) == [some(3), none, some(3)]
}

test "the words and what's between them are the whole text" (text: Text) {
  passage = find(sketch("a:1 n:1 ng:2 ':3"), text)
  expect passage.words.map(word => word.before + word.written()).join("") + passage.ending == text
}

test "each whole word has its own lesson, and not another's or a letter's" {
  found = find(sketch("a:1 n:2", words: "na:3 an:5 nan n:7"), "an nan na a n")
  expect found.words.map(word => word.whole_in) == [some(5), none, some(3), none, some(7)]
}

fn written_words(text: Str) -> List<Text> {
  find(sketch("a:1"), text).words.map(word => word.written())
}

// The proofs take the code's word for which characters these are.
test "of all the characters in Unicode, only a space, a hyphen or a dash parts a word" {
  dashes = unicode.property_ranges("Dash") else panic("Unicode has this property")
  for code in 0..0x20000 {
    c = Char.of(code) else continue
    is_dash = dashes.chunks(2).any(range => range[0] <= code <= range[1])
    parts_it = c.is_space() or (is_dash and unicode.category(c) is not :math_symbol)
    expect (c, written_words("a{c}a").size) == (c, if parts_it { 2 } else { 1 })
  }
}

table Key   | typed: Str {
  letter    | "a"
  digit     | "3"
  colon     | ":"
  quote     | "’"
  veiled    | ".\u{200b}"
  space     | " "
  line_end  | "\n"
  hyphen    | "-"
  long_dash | "—"
}

test "a word is all that's between spaces and dashes, less the punctuation at its ends" (
  keys: List<Key>,
) {
  text = keys.map(key => Text(key.typed)).join("")
  stretches = unicode.split_where(text, c => c is ' ' | '\n' | '-' | '—')
  trimmed = stretches.map(it => Text(unicode.trim_where(it, c => c is not 'a' | '3')))
  expect written_words(text) == trimmed.filter(it => not it.is_empty())
}
