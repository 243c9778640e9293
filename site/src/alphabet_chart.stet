// The alphabet in its own order, with each letter's lesson under it.
import extra/sortable { Sortable }
import ../../share/order { Item }
import ../../src/lessons

pub view AlphabetChart(letters: [Item]) {
  <ul class="alphabet" aria-label="Alphabet">
    for letter in letters key letter.text() {
      <li><div class="chart-letter"><ChartLetter letter={letter}/></div></li>
    }
  </ul>
}

// This has to cover every call below, so that the plan's effects are hidden meanwhile.
pub live is_saving = not Server.lessons.move_letter.pending.is_empty()

pub view SortableAlphabet(letters: [Item], on.open: Item) {
  live moves = Server.lessons.move_letter.pending.map(call => (call.args.letter, call.args.before))

  <Sortable
    class="alphabet"
    label="Alphabet"
    flow={:across}
    items={after_moves(letters, @moves)}
    id={letter => letter.text()}
    name={letter => "{letter.text()} in the alphabet"}
    on.move={Server.lessons.move_letter(value.id, value.before)}
  >
    view row(letter) {
      <button
        class="plain chart-letter"
        aria-label="Letter {letter.text()}"
        on.click={on.open(letter)}
      >
        <ChartLetter letter={letter}/>
      </button>
    }
  </Sortable>
}

// A letter stays where it was dropped while the move is being saved.
fn after_moves(take letters: List<Item>, moves: [(Text, Text?)]) -> List<Item> {
  for (text, before) in moves {
    from = letters.find_where(letter => letter.text() == text) else continue
    moved = letters.remove(from)
    to = letters.find_where(letter => letter.text() == before) else letters.size
    letters.insert(to, moved)
  }

  letters
}

view ChartLetter(letter: Item) {
  <b translate="no">{letter.text()}</b>
  if letter.lesson is some(lesson) {
    <small>"Lesson {lesson}"</small>
  } else {
    <small class="warning">"No lesson"</small>
  }
}
