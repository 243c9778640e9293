// What adopting the plan would change.
import ../../share/changes { Change }
import ../../share/order { Item, Lesson, Order }
import ../../src/plan { Effects }

pub view PlanEffects(plan: Order, today: Order) {
  live effects = Server.plan.effects()

  <section id="changes" class="stack">
    <h2>"What would change"</h2>
    <ul class="changes" aria-label="Changes">
      for i, change in changes.to_items(today, plan) key i { <ChangeRow change={change}/> }
      if changes.is_alphabet_rearranged(today, plan) {
        <li>
          "The alphabet is rearranged. Today it goes: "
          <span class="local" translate="no">{today.alphabet().join(" ")}</span>
        </li>
      }
    </ul>
  </section>
  if @effects is some(found) {
    <Consequences effects={found}/>
  } else {
    <p class="muted">{@effects.failure?.message else "Checking the books…"}</p>
  }
}

view ChangeRow(change: Change) {
  <li>
    match change {
      :added(item) => {
        <Name item={item}/> " is added, with {lesson_name(item.lesson)}"
      }
      :removed(item) => { <Name item={item}/> " is removed" }
      :moved(item, to) => {
        <Name item={item}/> " moves from {lesson_name(item.lesson)} to {lesson_name(to)}"
      }
    }
  </li>
}

view Name(item: Item) {
  "The {item.kind.noun} " <b class="local" translate="no">{item.text()}</b>
}

fn lesson_name(lesson: Lesson?) -> Text {
  if lesson is some(number) { "lesson {number}" } else { "no lesson" }
}

view Consequences(effects: Effects) {
  <section class="stack">
    <h2>"Classes"</h2>
    <p>"{effects.classes_left.with_noun("class", "classes")} would be left on earlier orders."</p>
  </section>
  <section class="stack">
    <h2>"Library books"</h2>
    if effects.books.is_empty() { <p>"No book's earliest lesson would change."</p> }
    <ul class="changes" aria-label="Books that would move">
      for book in effects.books {
        <li>
          <a class="local" translate="no" href="/books/{book.id}">{book.title}</a>
          " moves from {lesson_name(book.today)} to {lesson_name(book.planned)}"
        </li>
      }
    </ul>
  </section>
  if not effects.stories.is_empty() {
    <section class="stack">
      <h2>"Waiting stories that would fit no lesson"</h2>
      <ul class="changes" aria-label="Stories that would fit no lesson">
        for story in effects.stories {
          <li><a class="local" translate="no" href="/review/{story.id}">{story.title}</a></li>
        }
      </ul>
    </section>
  }
}
