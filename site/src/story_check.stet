// Says when children can read a story, and which words they couldn't read by a given lesson.
import icons { Icon }
import ../../share/order { Lesson, max_lesson }
import ../../share/reading
import ../../share/words { Word }
import ./marked_text { Mark }

pub view Verdict(words: [Word], target: Lesson) {
  live earliest = reading.earliest_lesson(words)
  live fits = @earliest is some(lesson) and lesson <= target
  live readable = words.count(word => not reading.has_obstacle(word, target))

  <div class="verdict" class.fits={@fits} class.never={@earliest is none} role="status">
    <Icon name={if @fits { icons.circle_check } else { icons.circle_alert }}/>
    <strong>
      if @earliest is some(lesson) {
        "Earliest lesson: {lesson}"
      } else {
        "This fits no lesson yet"
      }
    </strong>
    <p>
      "By lesson {target}, children can read {@readable} of {words.size.with_noun("word", "words")}."
    </p>
  </div>
}

pub view LessonBadge(earliest: Lesson?, target: Lesson = max_lesson) {
  if earliest is some(lesson) {
    <span class="badge" class.warning={lesson > target}>"Earliest lesson: {lesson}"</span>
  } else {
    <span class="badge danger">"Fits no lesson"</span>
  }
}

// Each word is listed once, split into its letters. `children` goes under the heading.
pub view HardWords(words: [Word], lesson: Lesson, children: view()) {
  live hard =
    Map.of(words.filter(word => reading.has_obstacle(word, lesson)), word => (word.plain(), word))

  if @hard.size > 0 {
    <section class="stack">
      <h2>"Words they can't read yet"</h2>
      children()
      <ul class="hard-words">
        for plain, word in @hard key plain {
          <li>
            <span class="split-word local" translate="no">
              for i, letter in word.letters key i {
                <span>
                  if reading.is_obstacle(word, letter, lesson) {
                    <Mark letter={letter}/>
                  } else {
                    {letter.written}
                  }
                </span>
              }
            </span>
            <small>{reasons(word, lesson).join(" · ")}</small>
          </li>
        }
      </ul>
    </section>
  }
}

fn reasons(word: Word, lesson: Lesson) -> List<Text> {
  var found = List<Text>()
  for letter in word.letters.filter(it => reading.is_obstacle(word, it, lesson)) {
    reason: Text = match letter.standing {
      :taught_in(later) => "{letter.plain} comes in lesson {later}"
      :has_no_lesson => "{letter.plain} has no lesson yet"
      :not_in_alphabet => "{letter.plain} isn't in the alphabet"
    }

    if not found.has(reason) { found.push(reason) }
  }

  if word.has_inner_punctuation() { found.push("a space may be missing") }
  if word.whole_in is some(later) { found.push("the whole word comes in lesson {later}") }
  found
}
