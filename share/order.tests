import ./characters

// Builds an order from a sketch such as "a:1 n:2 ng", in which ng has no lesson.
pub fn sketch(letters: Str, words: Str = "") -> Order {
  Order { items: sketch_items(:letter, letters) + sketch_items(:word, words) }
}

fn sketch_items(kind: Kind, text: Str) -> List<Item> {
  text.split(' ').list().filter(part => not part.is_empty()).map(part => {
    (written, number) = part.cut_last(':')
    lesson = Lesson.of(number?.to_int() else 0)
    Item { kind, spelling: characters.spelling_of(written), lesson }
  })
}
