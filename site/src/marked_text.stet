// Text in which the letters that children haven't been taught are highlighted.
import ../../share/letters { Letter }
import ../../share/order { Lesson, Order }
import ../../share/reading
import ../../share/words { Passage }

pub view MarkedText(text: Str, order: Order, lesson: Lesson) {
  live runs = runs_of(words.find(order, text), lesson)

  for i, run in @runs key i {
    {run.unmarked}
    if run.obstacle is some(letter) { <Mark letter={letter}/> }
  }
}

// The text up to a highlighted letter. Drawing each letter by itself would make typing slow.
data Run { unmarked: Text, obstacle: Letter? = none }

fn runs_of(passage: Passage, lesson: Lesson) -> List<Run> {
  var runs = List<Run>(), unmarked = ""
  for word in passage.words {
    unmarked.add(word.before)
    for letter in word.letters {
      if reading.is_obstacle(word, letter, lesson) {
        runs.push(Run { unmarked: replace(edit unmarked, ""), obstacle: letter })
      } else {
        unmarked.add(letter.written)
      }
    }
  }

  runs.push(Run { unmarked: unmarked + passage.ending })
  runs
}

pub view Mark(letter: Letter) {
  <mark class.never={letter.standing is not :taught_in(_)}>{letter.written}</mark>
}

// A textarea can't color part of its text. So `children`, which is one, lies over a copy of that
// text, of which only the highlights show.
pub view Highlighter(text: Str, order: Order, lesson: Lesson, children: view(), ...div) {
  <div class="highlighter local" ...>
    <div aria-hidden="true" translate="no">
      <MarkedText text={text} order={order} lesson={lesson}/>
    </div>
    children()
  </div>
}
