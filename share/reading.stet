// What children can read by each lesson.
import ./letters { Letter }
import ./order { Lesson, Order }
import ./words { Word }

pub fn is_taught(letter: Letter, lesson: Lesson) -> Bool {
  letter.standing is :taught_in(taught) and taught <= lesson
}

pub fn is_taught_whole(word: Word, lesson: Lesson) -> Bool {
  word.whole_in is some(taught) and taught <= lesson
}

// Whether this letter of the word stops children from reading it, and so is highlighted.
pub fn is_obstacle(word: Word, letter: Letter, lesson: Lesson) -> Bool {
  claim result == needs_highlight(word, letter, lesson)

  not is_taught_whole(word, lesson) and not is_taught(letter, lesson)
}

pub fn has_obstacle(word: Word, lesson: Lesson) -> Bool {
  // Every word that children can't read has a highlight, and no other does.
  claim result != can_read(word, lesson)

  word.letters.any(letter => is_obstacle(word, letter, lesson))
}

// The first lesson by which children can read the word, or none if they never can.
pub fn word_lesson(word: Word) -> Lesson? {
  claim every lesson: Lesson { has_come(result, lesson) == can_read(word, lesson) }

  by_letters = last_letter_lesson(word.letters) else return word.whole_in
  min(by_letters, word.whole_in else by_letters)
}

fn last_letter_lesson(letters: [Letter]) -> Lesson? {
  var last: Lesson = 1
  for letter in letters {
    :taught_in(lesson) = letter.standing else return none
    last = max(last, lesson)
  }

  last
}

// The first lesson by which children can read all the words, or none if they never can.
pub fn earliest_lesson(words: [Word]) -> Lesson? {
  // From that lesson on, children meet no word that they can't read.
  claim every lesson: Lesson {
    if has_come(result, lesson) {
      every word in words { can_read(word, lesson) }
    }
  }

  // Nor is a story kept from a class that could read it.
  claim every lesson: Lesson {
    if not has_come(result, lesson) {
      any word in words { not can_read(word, lesson) }
    }
  }

  var earliest: Lesson = 1
  for word in words { earliest = max(earliest, try word_lesson(word)) }

  earliest
}

// ## What's proved
// These share nothing with the code above, so that one slip can't change both.

pub spec fn has_come(first: Lesson?, lesson: Lesson) -> Bool {
  first is some(number) and number <= lesson
}

spec fn can_read(word: Word, lesson: Lesson) -> Bool {
  has_come(word.whole_in, lesson)
    or (every letter in word.letters { letter.standing is :taught_in(number) and number <= lesson })
}

// The letter hasn't been taught, and nor has its whole word.
pub spec fn needs_highlight(word: Word, letter: Letter, lesson: Lesson) -> Bool {
  not has_come(word.whole_in, lesson) and match letter.standing {
    :taught_in(number) => number > lesson
    :has_no_lesson | :not_in_alphabet => true
  }
}

// This speaks only of the teaching order and the text's letters, and not of the words that were
// found.
pub spec fn can_read_text(order: Order, text: Str, lesson: Lesson) -> Bool {
  opaque
  all = letters.split(order, text)
  every start in 0..all.size {
    every end in 0..=all.size {
      if words.is_word(all, start, end) { can_read_letters(order, all[start..end], lesson) }
    }
  }
}

spec fn can_read_letters(order: Order, word: [Letter], lesson: Lesson) -> Bool {
  words.is_taught_whole(order, words.spelled(word), lesson)
    or (every letter in word { letter.standing is :taught_in(number) and number <= lesson })
}

// Any letter that hasn't been taught by then is inside a whole word that has.
pub spec fn has_no_untaught_letter(order: Order, text: Str, lesson: Lesson) -> Bool {
  opaque
  all = letters.split(order, text)
  every i in 0..all.size {
    if all[i].standing is :has_no_lesson
        or (all[i].standing is :taught_in(number) and number > lesson) {
      any start in 0..=i {
        any end in i + 1..=all.size { is_whole_word(order, all, start, end, lesson) }
      }
    }
  }
}

spec fn is_whole_word(order: Order, all: [Letter], start: Int, end: Int, lesson: Lesson) -> Bool {
  0 <= start <= end <= all.size
    and words.is_taught_whole(order, words.spelled(all[start..end]), lesson)
}

spec fn is_decided_by(order: Order, text: Str, found: [Word]) -> Bool {
  every lesson: Lesson {
    if every word in found { can_read(word, lesson) } {
      can_read_text(order, text, lesson) and has_no_untaught_letter(order, text, lesson)
    } else {
      not can_read_text(order, text, lesson)
    }
  }
}

// This joins what's proved of finding the words to what's proved of reading them.
pub proof fn found_words_decide(order: Order, text: Str) {
  claim is_decided_by(order, text, words.find(order, text).words)

  if letters.split(order, text) returns _ {
    right_words_decide(order, text, words.find(order, text).words)
  }
}

proof fn right_words_decide(order: Order, text: Str, found: [Word]) {
  require words.are_the_words(found, letters.split(order, text))
  require every word in found { words.has_its_own_lesson(order, word) }
  claim is_decided_by(order, text, found)

  all = letters.split(order, text)
  prove every lesson: Lesson {
    every word in found {
      is_whole_word(order, all, word.start, word.end(), lesson) == has_come(word.whole_in, lesson)
    }
  }
}
