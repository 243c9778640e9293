// The first screen, where a teacher says which lesson their class has reached.
import ../../share/order { max_lesson }
import ../../src/classes
import ./layout { Shell }

view LibraryScreen() at "/" in Shell {
  live lesson = await Server.classes.lesson_reached()

  <title>"Library"</title>
  <h1>"Lesson {@lesson}"</h1>
  <button disabled={@lesson == max_lesson} on.click={await Server.classes.reach(@lesson + 1)}>
    "Next lesson"
  </button>
}
