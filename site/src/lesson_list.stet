// What each lesson teaches, as a list to read.
import ../../share/order { Lesson, Order, lessons_through }
import ./tiles { Tiles }

pub view LessonList(order: Order, beside: view(Lesson)) {
  <ol class="lessons">
    for lesson in lessons_through(order.last_lesson()) {
      <li>
        <h3>"Lesson {lesson}"</h3>
        <Tiles items={order.taught_in(lesson)} label="Taught in lesson {lesson}"/>
        beside(lesson)
      </li>
    }
  </ol>
}
