// Words from the library's books that children can read by a lesson, to give an author ideas.
import ../../share/order { Lesson }
import ../../src/library

const most_shown = 60

pub view WordBank(lesson: Lesson) {
  live all = Server.library.vocabulary()

  readable = (@all else return).filter(word => word.lesson <= lesson)

  if not readable.is_empty() {
    <section class="stack">
      <h2>"Words to use"</h2>
      <small class="muted">
        "These are from published books. The bold ones are new in lesson {lesson}."
      </small>
      <ul class="word-bank local" translate="no">
        for word in readable[..min(readable.size, most_shown)] {
          <li class.new={word.lesson == lesson}>{word.text}</li>
        }
      </ul>
    </section>
  }
}
