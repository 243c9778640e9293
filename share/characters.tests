test "capitals, and how an accent was typed, make no difference" {
  expect spelling_of(each("ŋä", "Ŋa\u{308}", "ŊÄ")) == ["ŋ", "ä"]
}

test "an accent stays with its character, even if Unicode has no code for the pair" {
  expect spelling_of("ɨ\u{301}g\u{303}") == ["ɨ\u{301}", "g\u{303}"]
}

test "every kind of apostrophe is the same" {
  expect spelling_of(each("a'", "a’", "a‘", "aʻ", "aʼ", "aꞌ", "AꞋ")) == ["a", "'"]
}

test "invisible characters are ignored" {
  expect spelling_of(each("n\u{200b}g", "n\u{ad}g", "\u{feff}ng", "\u{2068}ng\u{2069}"))
    == ["n", "g"]
}

test "digits and symbols aren't punctuation" {
  expect split(" \n.,“”-?\u{a0}").all(it => is_space_or_punctuation(it.written))
  expect not split("a3&$ꞌ🐖").any(it => is_space_or_punctuation(it.written))
}

test "nothing that was typed is lost" (text: Text) {
  expect split(text).map(character => character.written).join("") == text
}

// The proofs about words take this function's word for what children needn't read.
test "nothing in Unicode that's a visible letter, accent or digit is skipped as punctuation" {
  for code in 0..0x20000 {
    c = Char.of(code) else continue
    if unicode.is_default_ignorable(c) { continue }
    if unicode.is_letter(c) or unicode.is_digit(c) or unicode.mark_category(c) is not none {
      expect not is_space_or_punctuation("{c}") and not is_space_or_punctuation(".{c}")
    }
  }

  expect not is_space_or_punctuation(each("&", "%", "@", "#", "+", "$"))
}

// No claim says what a plain form is, so the proofs would hold even if á were read as a.
test "every accented character keeps its accents, and is the same however they were typed" {
  for code in 0..0x10000 {
    c = Char.of(code) else continue
    parts = unicode.nfd("{c}")
    (base, accents) = unicode.split_suffix_where(parts, it => unicode.mark_category(it) is not none)
    if base.is_empty() or accents.is_empty() { continue }
    expect spelling_of("{c}") != spelling_of(base)
    expect spelling_of("{c}") == spelling_of(parts)
  }
}

// The proofs about pages take this function's word for which lines to leave out.
test "no line with a letter, an accent, a digit, punctuation or a symbol on it looks blank" {
  for code in 0..0x20000 {
    c = Char.of(code) else continue
    if unicode.is_default_ignorable(c) { continue }
    if unicode.is_word_char(c) or unicode.is_punctuation_or_symbol(c) {
      expect not looks_blank(" {c}\u{200b}")
    }
  }
}
