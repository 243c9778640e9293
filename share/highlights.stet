// Which letters of a text are highlighted, because children haven't been taught them by a lesson.
import ./letters { Letter }
import ./order { Lesson, Order }
import ./reading
import ./words { Word }

// The text up to a highlighted letter. Drawing each letter by itself would make typing slow.
pub data Run { unmarked: Text, obstacle: Letter? = none }

pub fn find(order: Order, text: Str, lesson: Lesson) -> List<Run> {
  spec found = words.find(order, text)

  // Each letter that should be highlighted is, in its own place, and nothing else is.
  claim drawn(result) == marked_words(found.words, lesson) + marked(found.ending, false)

  // The highlights lie under what the author typed, so they have to be of the very same text.
  claim as_typed(result) == text.bytes

  passage = words.find(order, text)
  var runs = List<Run>(), unmarked = ""
  for i, word in passage.words {
    invariant drawn(runs) + marked(unmarked, false) == marked_words(passage.words[..i], lesson)
    invariant as_typed(runs) + unmarked.bytes == words.as_typed(passage.words[..i])

    unmarked.add(word.before)
    for j, letter in word.letters {
      invariant drawn(runs) + marked(unmarked, false)
        == marked_words(passage.words[..i], lesson)
          + marked(word.before, false)
          + marked_letters(word, word.letters[..j], lesson)
      invariant as_typed(runs) + unmarked.bytes
        == words.as_typed(passage.words[..i])
          + word.before.bytes
          + letters.as_typed(word.letters[..j])

      if reading.is_obstacle(word, letter, lesson) {
        runs.push(Run { unmarked: replace(edit unmarked, ""), obstacle: letter })
      } else {
        unmarked.add(letter.written)
      }
    }
  }

  runs.push(Run { unmarked: unmarked + passage.ending })
  runs
}

// ## What's proved

spec fn obstacle_text(run: Run) -> [u8] {
  if run.obstacle is some(letter) { letter.written.bytes } else { [] }
}

spec fn as_typed(runs: [Run]) -> [u8] {
  runs.flat_map(run => run.unmarked.bytes + obstacle_text(run))
}

// Each byte, and whether it's highlighted.
spec fn marked(text: [u8], is_highlighted: Bool) -> [(u8, Bool)] {
  text.map(byte => (byte, is_highlighted))
}

spec fn drawn(runs: [Run]) -> [(u8, Bool)] {
  runs.flat_map(run => marked(run.unmarked, false) + marked(obstacle_text(run), true))
}

spec fn marked_words(all: [Word], lesson: Lesson) -> [(u8, Bool)] {
  all.flat_map(word => marked(word.before, false) + marked_letters(word, word.letters, lesson))
}

spec fn marked_letters(word: Word, own: [Letter], lesson: Lesson) -> [(u8, Bool)] {
  own.flat_map(letter => marked(letter.written, reading.needs_highlight(word, letter, lesson)))
}
