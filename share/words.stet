// Finds the words of a text. What counts as a word depends on the alphabet, since a letter may be
// written with punctuation, so the text is split into letters first.
import ./characters { Character, apostrophe }
import ./order { Lesson, Order }
import ./splitting { Piece, Standing }

// A letter where it's used, or a character that the alphabet lacks.
pub data Letter { written: Text, plain: Text, standing: Standing }

// `before` has the spaces and punctuation since the last word. `whole_in` is the lesson that
// teaches this as a whole word, if one does.
pub data Word { before: Text, letters: List<Letter>, whole_in: Lesson? = none }

pub fn Word.written(self) -> Text { @letters.map(letter => letter.written).join("") }

pub fn Word.plain(self) -> Text { @letters.map(letter => letter.plain).join("") }

// `ending` has whatever follows the last word.
pub data Passage { words: List<Word>, ending: Text }

pub fn find(order: Order, text: Str) -> Passage {
  all = characters.split(text)
  alphabet = Order { items: order.of_kind(:letter) }  // This is far shorter to search.
  pieces = splitting.split(alphabet, all.map(character => character.plain))
  var words = List<Word>(), gap = ""
  for i, piece in pieces {
    letter = letter_of(all, piece)
    if is_gap(all, piece) and not (letter.plain == apostrophe and is_inside_word(all, pieces, i)) {
      gap.add(letter.written)
    } else if gap.is_empty() and not words.is_empty() {
      words[words.size - 1].letters.push(letter)
    } else {
      words.push(Word { before: replace(edit gap, ""), letters: [letter] })
    }
  }

  lessons = whole_word_lessons(order)
  for edit word in words { word.whole_in = lessons.get(word.plain()) }

  Passage { words, ending: gap }
}

// Children read the title too.
pub fn of_story(order: Order, title: Str, text: Str) -> List<Word> {
  find(order, title).words + find(order, text).words
}

fn whole_word_lessons(order: Order) -> Map<Text, Lesson> {
  var lessons = Map<Text, Lesson>()
  for item in order.items {
    if item.kind is :word and item.lesson is some(lesson) { lessons[item.text()] = lesson }
  }

  lessons
}

fn letter_of(all: [Character], piece: Piece) -> Letter {
  own = all[piece.start..piece.end]
  Letter {
    written: own.map(character => character.written).join(""),
    plain: own.map(character => character.plain).join(""),
    standing: piece.standing,
  }
}

fn is_gap(all: [Character], piece: Piece) -> Bool {
  piece.standing is :not_in_alphabet and all[piece.start].is_space_or_punctuation()
}

// An apostrophe with a letter on each side can't be a quotation mark, so children have to read it.
fn is_inside_word(all: [Character], pieces: [Piece], i: Int) -> Bool {
  0 < i < pieces.size - 1 and not is_gap(all, pieces[i - 1]) and not is_gap(all, pieces[i + 1])
}
