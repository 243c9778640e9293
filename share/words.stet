// Finds the words of a text. What counts as a word depends on the alphabet, since a letter may be
// written with punctuation, so the text is split into letters first.
import ./characters { apostrophe }
import ./letters { Letter }
import ./order { Lesson, Order }

// `before` has the spaces and punctuation since the last word. `whole_in` is the lesson that
// teaches this as a whole word, if one does.
pub data Word { before: Text, letters: List<Letter>, whole_in: Lesson? = none }

pub fn Word.written(self) -> Text { @letters.map(letter => letter.written).join("") }

pub fn Word.plain(self) -> Text { @letters.map(letter => letter.plain).join("") }

// `ending` has whatever follows the last word.
pub data Passage { words: List<Word>, ending: Text }

pub fn find(order: Order, text: Str) -> Passage {
  all = letters.split(order, text)
  is_read = List.filled_by(all.size, i => not is_gap(all[i]) or is_inner_apostrophe(all, i))
  var words = List<Word>(), gap = ""
  for i, letter in take all {
    if not is_read[i] {
      gap.add(letter.written)
    } else if i > 0 and is_read[i - 1] {
      words[words.size - 1].letters.push(letter)
    } else {
      words.push(Word { before: replace(edit gap, ""), letters: [letter] })
    }
  }

  lessons = whole_word_lessons(order)
  for edit word in words { word.whole_in = lessons.get(word.plain()) }

  Passage { words, ending: gap }
}

// Children read the title too.
pub fn of_story(order: Order, title: Str, text: Str) -> List<Word> {
  find(order, title).words + find(order, text).words
}

fn whole_word_lessons(order: Order) -> Map<Text, Lesson> {
  var lessons = Map<Text, Lesson>()
  for item in order.items {
    if item.kind is :word and item.lesson is some(lesson) { lessons[item.text()] = lesson }
  }

  lessons
}

fn is_gap(letter: Letter) -> Bool {
  letter.standing is :not_in_alphabet and characters.is_space_or_punctuation(letter.written)
}

// An apostrophe with a letter on each side can't be a quotation mark, so children have to read it.
fn is_inner_apostrophe(all: [Letter], i: Int) -> Bool {
  all[i].plain == apostrophe
    and 0 < i < all.size - 1
    and not is_gap(all[i - 1])
    and not is_gap(all[i + 1])
}
