import ./characters { spelling_of }
import ./order { sketch }

fn hyphenated(alphabet: Str, word: Str) -> Text {
  spelling = spelling_of(word)
  split(sketch(alphabet), spelling)
    .map(piece => spelling[piece.start..piece.end].join(""))
    .join("-")
}

test "the longest letter is taken, wherever the alphabet lists it" {
  alphabet = each("a n g ng ngg", "ngg ng n g a", "ng a ngg g n")
  expect hyphenated(alphabet, "nggangagnan") == "ngg-a-ng-a-g-n-a-n"
}

test "a word is split from its start, with no going back for a better fit" {
  expect hyphenated("a an ng", "ang") == "an-g"
}

test "part of a long letter isn't that letter" { expect hyphenated("n g ngg", "ng") == "n-g" }

test "an accent on a letter's last character makes it something else" {
  expect hyphenated("n g ng", "ng\u{303}") == "n-g\u{303}"
}

test "ng has its own lesson, or none, though n and g have been taught" {
  word = spelling_of("ngx")
  later = split(sketch("n:1 g:2 ng:9"), word).map(piece => piece.standing)
  expect later == [:taught_in(9), :not_in_alphabet]
  unplanned = split(sketch("n:1 g:2 ng"), word).map(piece => piece.standing)
  expect unplanned == [:has_no_lesson, :not_in_alphabet]
}

test "a whole word isn't a letter" {
  expect split(sketch("n:1 a:1", words: "na:1"), spelling_of("na")).size == 2
}
