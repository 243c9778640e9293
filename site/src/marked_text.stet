// Text in which the letters that children haven't been taught are highlighted.
import ../../share/highlights
import ../../share/letters { Letter }
import ../../share/order { Lesson, Order }

pub view MarkedText(text: Str, order: Order, lesson: Lesson) {
  live runs = highlights.find(order, text, lesson)

  for i, run in @runs key i {
    {run.unmarked}
    if run.obstacle is some(letter) { <Mark letter={letter}/> }
  }
}

pub view Mark(letter: Letter) {
  <mark class.never={letter.standing is not :taught_in(_)}>{letter.written}</mark>
}

// A textarea can't color part of its text. So `children`, which is one, lies over a copy of that
// text, of which only the highlights show.
pub view Highlighter(text: Str, order: Order, lesson: Lesson, children: view(), ...div) {
  <div class="highlighter local" ...>
    <div aria-hidden="true" translate="no">
      <MarkedText text={text} order={order} lesson={lesson}/>
    </div>
    children()
  </div>
}
