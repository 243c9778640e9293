// Splits writing into the alphabet's letters, by taking the longest letter first.
import ./order { Item, Lesson, Order }

pub type Standing = taught_in(Lesson) | has_no_lesson | not_in_alphabet

// The characters from `start` up to `end`. They're one letter, or else one character that begins
// no letter.
pub data Piece { start: Size, end: Size, standing: Standing }

pub fn split(order: Order, characters: [Text]) -> List<Piece> {
  // The pieces follow one another from the first character to the last, so none goes unchecked.
  claim (result.last()?.end else 0) == characters.size
  claim every i in 0..result.size {
    result[i].start == (if i == 0 { 0 } else { result[i - 1].end })
  }

  claim every piece in result { is_longest_letter(order, characters, piece) }

  alphabet = Order { items: order.of_kind(:letter) }  // This is far shorter to search.
  var pieces = List<Piece>(), start: Size = 0
  while start < characters.size {
    piece = piece_at(alphabet, characters, start)
    start = piece.end
    pieces.push(piece)
  }

  pieces
}

// The lessons play no part in the choice, so ng is one letter even before it has been taught.
fn piece_at(order: Order, characters: [Text], start: Size) -> Piece {
  require start < characters.size
  claim result.start == start and is_longest_letter(order, characters, result)

  var longest = Piece { start, end: start + 1, standing: :not_in_alphabet }
  for item in order.items {
    end = start + item.spelling.size
    if item.kind is not :letter or end < longest.end or end > characters.size { continue }
    if characters[start..end] == item.spelling {
      standing: Standing = if item.lesson is some(lesson) {
        :taught_in(lesson)
      } else {
        :has_no_lesson
      }

      longest = Piece { start, end, standing }
    }
  }

  longest
}

// ## What's proved

spec fn is_written_at(item: Item, characters: [Text], start: Size) -> Bool {
  end = start + item.spelling.size
  item.kind is :letter and end <= characters.size and characters[start..end] == item.spelling
}

// No letter that's written where the piece starts is longer than it. If any is written there, the
// piece is one of them, and has that letter's lesson.
spec fn is_longest_letter(order: Order, characters: [Text], piece: Piece) -> Bool {
  Piece { start, end, standing } = piece
  start < end <= characters.size
    and (every item in order.items {
      if is_written_at(item, characters, start) {
        standing is not :not_in_alphabet and start + item.spelling.size <= end
      }
    })
    and match standing {
      :taught_in(lesson) => has_letter(order, characters[start..end], lesson)
      :has_no_lesson => has_letter(order, characters[start..end], none)
      :not_in_alphabet => end == start + 1
    }
}

spec fn has_letter(order: Order, spelling: [Text], lesson: Lesson?) -> Bool {
  any item in order.items {
    item.kind is :letter and item.spelling == spelling and item.lesson == lesson
  }
}

// Knowing n and g never counts as knowing ng. If the alphabet has a letter of two characters, then
// wherever they come together, the first is never taken as a letter by itself.
pub proof fn a_letter_is_never_taken_for_its_parts(order: Order, characters: [Text], ng: Item) {
  require order.items.has(ng) and ng.kind is :letter and ng.spelling.size == 2
  claim every piece in split(order, characters) {
    if piece.end == piece.start + 1 and piece.end < characters.size {
      characters[piece.start..piece.start + 2] != ng.spelling
    }
  }
}
