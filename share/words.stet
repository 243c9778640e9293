// Finds the words of a text. What counts as a word depends on the alphabet, since a letter may be
// written with punctuation, so the text is split into letters first.
import ./characters
import ./letters { Letter }
import ./order { Lesson, Order }

// `before` has the spaces and punctuation since the last word. `whole_in` is the lesson that
// teaches this as a whole word, if one does. `start` is its place among its text's letters.
pub data Word { before: Text, letters: List<Letter>, whole_in: Lesson? = none, start: Size }

pub fn Word.written(self) -> Text { @letters.map(letter => letter.written).join("") }

pub fn Word.plain(self) -> Text { @letters.map(letter => letter.plain).join("") }

pub fn Word.has_inner_punctuation(self) -> Bool { @letters.any(is_gap) }

// `ending` has whatever follows the last word.
pub data Passage { words: List<Word>, ending: Text }

pub fn find(order: Order, text: Str) -> Passage {
  claim are_the_words(result.words, letters.split(order, text))
  claim are_in_place(result.words, letters.split(order, text))
  claim every word in result.words { has_its_own_lesson(order, word) }
  claim as_typed(result.words) + result.ending.bytes == text.bytes

  var passage = gather(letters.split(order, text))
  lessons = whole_word_lessons(order)
  for edit word in passage.words { word.whole_in = lessons.get(word.plain()) }

  passage
}

fn gather(take all: List<Letter>) -> Passage {
  claim are_the_words(result.words, all)
  claim are_in_place(result.words, all)
  claim as_typed(result.words) + result.ending.bytes == letters.as_typed(all)

  is_read = which_are_read(all)
  var words = List<Word>(), gap = ""
  for i, letter in take all {
    invariant as_typed(words) + gap.bytes == letters.as_typed((old all)[..i])
    invariant every word in words { is_word_so_far(word, old all, i) }
    invariant are_in_place(words, old all)
    invariant gap.bytes == letters.as_typed((old all)[end_of_first(words, words.size)..i])
    invariant every j in 0..i {
      if is_read[j] {
        any word in words { word.start <= j < word.end() }
      }
    }

    invariant every k in 1..words.size { words[k - 1].start < words[k].start }
    invariant if i > 0 and is_read[i - 1] {
      gap.is_empty() and words.size > 0 and words[words.size - 1].end() == i
    }

    invariant every k in 0..words.size - 1 { words[k].end() < i }

    if not is_read[i] {
      gap.add(letter.written)
    } else if i > 0 and is_read[i - 1] {
      words[words.size - 1].letters.push(letter)
    } else {
      words.push(Word { before: replace(edit gap, ""), letters: [letter], start: i })
    }
  }

  Passage { words, ending: gap }
}

// Children read the title too.
pub fn of_story(order: Order, title: Str, text: Str) -> List<Word> {
  find(order, title).words + find(order, text).words
}

fn whole_word_lessons(order: Order) -> Map<Text, Lesson> {
  claim every text: Text {
    every lesson: Lesson {
      (result.get(text) is some(first) and first <= lesson) == is_taught_whole(order, text, lesson)
    }
  }

  var lessons = Map<Text, Lesson>()
  for i, item in order.items {
    invariant every text, first in lessons { is_taught_whole(order, text, first) }
    invariant every done in order.items[..i] {
      if done.kind is :word and done.lesson is some(lesson) {
        lessons.get(done.spelling.join("")) is some(first) and first <= lesson
      }
    }

    if item.kind is :word and item.lesson is some(lesson) {
      edit first = lessons.get_or_insert(item.text(), lesson)
      first = min(first, lesson)
    }
  }

  lessons
}

// Punctuation with writing directly on both sides may be a letter that was mistyped, so children
// have to read it too.
fn which_are_read(all: [Letter]) -> List<Bool> {
  claim result.size == all.size and every i in 0..all.size { result[i] == must_be_read(all, i) }

  var is_read = List<Bool>()
  var last_writing: Size? = none  // A space or a dash ends the word, and so clears this.
  for i, letter in all {
    invariant is_read.size == i
    invariant every j in 0..i {
      is_read[j] == (is_writing(all, j) or is_inside_word(all, j, i))
    }

    invariant if last_writing is some(last) { last < i and runs_on(all, last, i) }
    invariant every last in 0..i {
      if runs_on(all, last, i) { last_writing == last }
    }

    is_read.push(not is_gap(letter))
    if not is_gap(letter) {
      if last_writing is some(last) { is_read[last..i].fill(true) }
      last_writing = i
    } else if characters.has_space_or_dash(letter.written) {
      last_writing = none
    }
  }

  is_read
}

fn is_gap(letter: Letter) -> Bool {
  letter.standing is :not_in_alphabet and characters.is_space_or_punctuation(letter.written)
}

// ## What's proved

// Whether there's a letter of the alphabet here, or anything else but a space or punctuation.
spec fn is_writing(all: [Letter], i: Int) -> Bool {
  0 <= i < all.size
    and (all[i].standing is not :not_in_alphabet
      or not characters.is_space_or_punctuation(all[i].written))
}

spec fn is_punctuation(all: [Letter], i: Int) -> Bool {
  0 <= i < all.size and not is_writing(all, i) and not characters.has_space_or_dash(all[i].written)
}

// There's writing at `start`, and from there up to `end` only punctuation, with no space or dash.
spec fn runs_on(all: [Letter], start: Int, end: Int) -> Bool {
  is_writing(all, start) and (every i in start + 1..end { is_punctuation(all, i) })
}

// Among the first `count` letters, it's in a run of punctuation with writing on both sides.
spec fn is_inside_word(all: [Letter], i: Int, count: Int) -> Bool {
  any before in 0..i {
    any after in i + 1..count { runs_on(all, before, after) and is_writing(all, after) }
  }
}

pub spec fn must_be_read(all: [Letter], i: Int) -> Bool {
  opaque
  is_writing(all, i) or is_inside_word(all, i, all.size)
}

// A word is a run of letters that children must read, and that goes no further either way.
pub spec fn is_word(all: [Letter], start: Int, end: Int) -> Bool {
  0 <= start < end <= all.size
    and (every i in start..end { must_be_read(all, i) })
    and not must_be_read(all, start - 1)
    and not must_be_read(all, end)
}

pub spec fn Word.end(self) -> Int { @start + @letters.size }

// They're all of the text's words and nothing else, once each and in order.
pub spec fn are_the_words(words: [Word], all: [Letter]) -> Bool {
  (every word in words {
    is_word(all, word.start, word.end()) and word.letters == all[word.start..word.end()]
  })
    and (every start in 0..all.size {
      every end in 0..=all.size {
        if is_word(all, start, end) {
          any word in words { word.start == start and word.end() == end }
        }
      }
    })
    and (every i in 0..all.size {
      if must_be_read(all, i) {
        any word in words { word.start <= i < word.end() }
      }
    })
    and (every k in 1..words.size { words[k - 1].start < words[k].start })
}

// Each has before it just what was typed since the last.
spec fn are_in_place(words: [Word], all: [Letter]) -> Bool {
  every k in 0..words.size {
    (from, to) = (end_of_first(words, k), words[k].start)
    0 <= from <= to <= all.size and words[k].before.bytes == letters.as_typed(all[from..to])
  }
}

spec fn end_of_first(words: [Word], count: Int) -> Int {
  if 0 < count <= words.size { words[count - 1].end() } else { 0 }
}

pub spec fn is_taught_whole(order: Order, plain: [u8], lesson: Lesson) -> Bool {
  any item in order.items {
    item.kind is :word
      and item.spelling.join("") == plain
      and item.lesson is some(taught)
      and taught <= lesson
  }
}

pub spec fn has_its_own_lesson(order: Order, word: Word) -> Bool {
  every lesson: Lesson {
    (word.whole_in is some(first) and first <= lesson)
      == is_taught_whole(order, spelled(word.letters), lesson)
  }
}

pub spec fn spelled(own: [Letter]) -> [u8] { own.map(letter => letter.plain).join("") }

pub spec fn as_typed(words: [Word]) -> [u8] {
  words.flat_map(word => word.before.bytes + letters.as_typed(word.letters))
}

spec fn is_word_so_far(word: Word, all: [Letter], done: Int) -> Bool {
  word.start < word.end() <= done <= all.size
    and word.letters == all[word.start..word.end()]
    and (every i in word.start..word.end() { must_be_read(all, i) })
    and not must_be_read(all, word.start - 1)
    and (word.end() == done or not must_be_read(all, word.end()))
}
