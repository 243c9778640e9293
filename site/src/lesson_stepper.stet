// A control for choosing a lesson.
import icons { Icon }
import ../../share/order { Lesson, lessons_through }

// It offers the lessons through `last`, and the chosen one even if that's later. A `caption` is
// shown in the label's place.
pub view LessonStepper(
  label: Str,
  lesson: Lesson,
  last: Int,
  caption: Str? = none,
  on.choose: Lesson,
) {
  <div class="stepper">
    <span aria-hidden="true">{caption else label}</span>
    <button
      type="button"
      class="icon"
      aria-label="Previous lesson"
      disabled={lesson == 1}
      on.click={on.choose(lesson - 1)}
    >
      <Icon name={icons.minus}/>
    </button>
    <select aria-label={label} value={lesson} on.change={on.choose(value)}>
      for number in lessons_through(max(lesson, last)) {
        <option value={number}>"{number}"</option>
      }
    </select>
    <button
      type="button"
      class="icon"
      aria-label="Next lesson"
      disabled={lesson >= last}
      on.click={on.choose(lesson + 1)}
    >
      <Icon name={icons.plus}/>
    </button>
  </div>
}
