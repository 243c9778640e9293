import unicode
import ./order { sketch }

fn lesson_of(text: Str, title: Title = "a") -> Lesson? {
  order = sketch("a:1 m:1 n:2 g:3 o:4 ng:9 w", words: "mango:5 jon:6 man:7 wan")
  Story { title, text, translation: "xyz" }.earliest_lesson(order)
}

test "a story waits for its last letter" {
  expect lesson_of("mama") == 1
  expect lesson_of("Go na mama.") == 4
}

test "knowing n and g isn't knowing ng" {
  expect lesson_of("nag") == 3
  expect lesson_of(each("ang", "ANG", "an\u{200b}g")) == 9
}

test "gna isn't passed as early when a hidden character shows it as ang" {
  expect lesson_of("\u{202e}gna") is none
}

test "nor is a whole word that's shown backwards" {
  expect lesson_of(each("\u{202e}mango", "a \u{202e} mango")) is none
}

test "a word can be read whole or by its letters, whichever comes first" {
  expect lesson_of("mango") == 5
  expect lesson_of("man") == 2
  expect lesson_of("Jon") == 6
}

test "a whole word teaches neither its letters nor a longer word" {
  expect lesson_of("mango mangoa") == 9
  expect lesson_of("Jon jam") is none
}

test "there's no lesson for a letter without one, or for what's outside the alphabet" {
  expect lesson_of(each("wan", "max", "má", "mama 3", "ma'a")) is none
}

test "punctuation inside a word can only be read as part of a whole word" {
  story = Story { title: "a.m", text: "A.M." }
  expect story.earliest_lesson(sketch("a:1 m:1")) is none
  expect story.earliest_lesson(sketch("a:1 m:1", words: "a.m:3")) == 3
}

test "a glottal stop that was typed as a prime waits for its lesson" {
  story = Story { title: "a", text: "ma\u{2032}a" }
  expect story.earliest_lesson(sketch("a:1 m:1 ':9")) == 9
}

// The single raised marks that Unicode names as an apostrophe, a quotation mark, a prime, a comma
// or a saltillo, leaving out ornaments and those of other scripts, and all that it holds equal to
// one.
fn apostrophe_shapes() -> List<Char> {
  named = "'\u{2b9}\u{2bb}\u{2bc}\u{2bd}\u{2018}\u{2019}\u{201b}\u{2032}\u{2035}\u{a78b}\u{a78c}"
  List.filled_by(0x10000, code => Char.of(code)).filter_map(c => c).filter(c => {
    same = unicode.nfkc("{c}")
    same.char_count() == 1 and named.contains(same)
  })
}

test "a glottal stop waits for its lesson, whichever marks the committee and the author typed" {
  shapes = apostrophe_shapes()
  for listed in shapes {
    for typed in shapes {
      for text in ["{typed}ak", "a{typed}k", "ak{typed}"] {
        expect Story { title: "a", text }.earliest_lesson(sketch("a:1 k:1 {listed}:9")) == 9
      }

      ejective = Story { title: "a", text: "ak{typed}" }
      expect ejective.earliest_lesson(sketch("a:1 k:1 k{listed}:9")) == 9
    }
  }
}

test "the title is checked too" { expect lesson_of(each("mama", ""), title: "Go") == 4 }

test "blank lines separate the pages" {
  expect Story { title: "a", text: "\na\nb\n \n\nc\n" }.pages() == ["a\nb", "c"]
  expect Story { title: "a" }.pages().is_empty()
}

test "a line is still blank with a direction mark or a soft hyphen on it" {
  expect Story { title: "a", text: "a\n\u{200e}\nb\n\n\u{ad}\n\nc" }.pages() == ["a", "b", "c"]
}

// Whatever could change its meaning at the start or the end of a page.
table Key         | typed: Str {
  a               | "a"
  n               | "n"
  g               | "g"
  quote           | "’"
  colon           | ":"
  space           | " "
  line_end        | "\n"
  page_end        | "\n\n"
  carriage_return | "\r"
  separator       | "\u{2028}"
  hair_space      | "\u{200a}"
  accent          | "\u{301}"
  invisible       | "\u{200b}"
  byte_order_mark | "\u{feff}"
}

fn lessons_by_word(order: Order, text: Str) -> List<(Text, Lesson?)> {
  words.find(order, text).words.map(word => (word.plain(), reading.word_lesson(word)))
}

test "the words on the pages are the words that were checked" (keys: List<Key>) {
  order = sketch("a:1 n:2 g:3 ng:4 á:5 ń:6 ǵ:7 \u{301}:8", words: "a'a:9 a:a:9 ang:2")
  story = Story { title: "a", text: keys.map(key => Text(key.typed)).join("") }
  if story.earliest_lesson(order) is none { return }  // It can't be published.
  expect story.pages().flat_map(page => lessons_by_word(order, page))
    == lessons_by_word(order, story.text)
}

table Break       | typed: Str {
  line_feed       | "\n"
  both            | "\r\n"
  carriage_return | "\r"
  vertical_tab    | "\u{b}"
  form_feed       | "\u{c}"
  next_line       | "\u{85}"
  line            | "\u{2028}"
  paragraph       | "\u{2029}"
}

test "any one break starts a line, and any two start a page" {
  for first in Break.all {
    expect Story { title: "a", text: "n{first.typed}g" }.pages() == ["n\ng"]
    for second in Break.all {
      is_one_break = first is :carriage_return and second is :line_feed
      expected: List<Text> = if is_one_break { ["n\ng"] } else { ["n", "g"] }
      expect Story { title: "a", text: "n{first.typed}{second.typed}g" }.pages() == expected
    }
  }
}

// ## A plain model, which works on bytes and tries each lesson in turn

type Sound = a | n | g | aa | ng | ngg | gn
type EarlyLesson = Int where 1 <= it <= 5

fn spell(sounds: [Sound]) -> Text { sounds.map(sound => Text(sound.name)).join("") }

fn model_can_read(word: Str, alphabet: Map<Sound, EarlyLesson?>, lesson: Int) -> Bool {
  for size in reverse 1..=min(3, word.size) {
    sound = Sound.from_name(word.first_bytes(size)) else continue
    taught = alphabet.get(sound) else continue
    rest = word.strip_prefix(sound.name) else panic("the word starts with it")
    return (taught else 99) <= lesson and model_can_read(rest, alphabet, lesson)
  }

  word.is_empty()
}

test "the earliest lesson is the model's" (
  changes: List<(Sound, EarlyLesson?)>,
  sounds: List<(Sound, Sound, Sound)>,
  whole_in: EarlyLesson,
) {
  var alphabet = Map<Sound, EarlyLesson?>()
  for sound in [Sound.a, Sound.n, Sound.g] { alphabet[sound] = 1 }
  for (sound, lesson) in changes[..min(3, changes.size)] { alphabet[sound] = lesson }
  texts = sounds.map(((first, second, third)) => spell([first, second, third]))
  whole = texts.first() else return
  expected = [1, 2, 3, 4, 5].first_where(lesson => {
    texts.all(
      word => (word == whole and whole_in <= lesson) or model_can_read(word, alphabet, lesson)
    )
  })

  letters = alphabet.map((sound, lesson) => "{sound.name}:{lesson else 0}").join(" ")
  order = sketch(letters, words: "{whole}:{whole_in}")
  story = Story { title: whole, text: texts.join(", ").upper_ascii() }
  expect (story.earliest_lesson(order) else 0) == (expected else 0)
}
