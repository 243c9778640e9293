// Cuts a whole text into letters, each as it was typed and with the lesson that teaches it.
import ./characters { Character }
import ./order { Order }
import ./splitting { Piece, Standing }

// A letter where it's used, or a character that the alphabet lacks, such as a space.
pub data Letter { written: Text, plain: Text, standing: Standing }

pub fn split(order: Order, text: Str) -> List<Letter> {
  spec typed = characters.split(text)
  spec pieces = splitting.split(order, typed.map(character => character.plain))

  // They're the pieces that taking the longest letter first makes, with the whole alphabet.
  claim result.size == pieces.size
  claim every i in 0..pieces.size { is_piece(result[i], typed, pieces[i]) }

  // Nothing that was typed goes unchecked.
  claim as_typed(result) == text.bytes

  all = characters.split(text)
  found = splitting.split(order, all.map(character => character.plain))
  var letters = List<Letter>()
  for i, piece in found {
    spec done = if i == 0 { 0 } else { found[i - 1].end }

    invariant as_typed(letters) == all[..done].flat_map(character => character.written.bytes)

    letters.push(letter_of(all, piece))
  }

  letters
}

fn letter_of(all: [Character], piece: Piece) -> Letter {
  require piece.start < piece.end <= all.size
  claim is_piece(result, all, piece)

  var written = "", plain = ""
  for character in all[piece.start..piece.end] {
    written.add(character.written)
    plain.add(character.plain)
  }

  Letter { written, plain, standing: piece.standing }
}

// ## What's proved

pub spec fn as_typed(letters: [Letter]) -> [u8] { letters.flat_map(letter => letter.written.bytes) }

spec fn is_piece(letter: Letter, typed: [Character], piece: Piece) -> Bool {
  Piece { start, end, standing } = piece
  start < end <= typed.size
    and letter.written.bytes == typed[start..end].flat_map(character => character.written.bytes)
    and letter.plain.bytes == typed[start..end].flat_map(character => character.plain.bytes)
    and letter.standing == standing
}
