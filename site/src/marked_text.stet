// Text in which the letters that children haven't been taught are highlighted.
import ../../share/order { Lesson, Order }
import ../../share/reading
import ../../share/words { Letter, Word }

pub view MarkedText(text: Str, order: Order, lesson: Lesson) {
  live passage = words.find(order, text)

  for i, word in @passage.words key i {
    {word.before}
    for j, letter in word.letters key j {
      <MarkedLetter word={word} letter={letter} lesson={lesson}/>
    }
  }
  {@passage.ending}
}

pub view MarkedLetter(word: Word, letter: Letter, lesson: Lesson) {
  if reading.is_obstacle(word, letter, lesson) {
    <mark class.never={letter.standing is not :taught_in(_)}>{letter.written}</mark>
  } else {
    {letter.written}
  }
}

// A textarea can't color part of its text. So `children`, which is one, lies over a copy of that
// text, of which only the highlights show.
pub view Highlighter(text: Str, order: Order, lesson: Lesson, children: view(), ...div) {
  <div class="highlighter local" ...>
    <div aria-hidden="true" translate="no">
      <MarkedText text={text} order={order} lesson={lesson}/>
    </div>
    children()
  </div>
}
