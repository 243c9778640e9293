// What adopting the plan would change.
import ../../share/changes { Change }
import ../../share/order { Item, Lesson, Order }
import ../../src/plan { Effects }
import ./story_parts { TitleLink }

pub view PlanEffects(plan: Order, today: Order, is_saving: Bool) {
  var last: Effects? = none

  <section id="changes" class="stack">
    <h2>"What would change"</h2>
    <ul class="changes" aria-label="Changes">
      for i, change in changes.to_items(today, plan) key i { <ChangeRow change={change}/> }
      if changes.is_alphabet_rearranged(today, plan) {
        <li>
          "The alphabet is rearranged. Today it goes: "
          <span class="local" translate="no">{today.alphabet().join(" ")}</span>
        </li>
      }
    </ul>
  </section>

  // A save waits for every live query on the screen, and this one can take seconds.
  if is_saving { <StillChecking last={@last}/> } else { <CheckedBooks last={edit @last}/> }
}

view CheckedBooks(edit last: Effects?) {
  live effects = Server.plan.effects()

  task remember {
    restart on @effects

    if @effects is some(found) { @last = found }
  }

  if @effects is some(found) {
    <Consequences effects={found}/>
  } else if @effects.failure is some(failure) {
    <p class="muted">{failure.message}</p>
  } else {
    <StillChecking last={@last}/>
  }
}

// The last effects keep their room unseen, so that the alphabet below doesn't jump at each save.
view StillChecking(last: Effects?) {
  <div class="still-checking">
    <p class="muted">"Checking the books…"</p>
    if last is some(effects) {
      <div class="stack unsaid"><Consequences effects={effects}/></div>
    }
  </div>
}

view ChangeRow(change: Change) {
  <li>
    match change {
      :added(item) => {
        <Name item={item}/> " is added, with {lesson_name(item.lesson)}"
      }
      :removed(item) => { <Name item={item}/> " is removed" }
      :moved(item, to) => {
        <Name item={item}/> " moves from {lesson_name(item.lesson)} to {lesson_name(to)}"
      }
    }
  </li>
}

view Name(item: Item) {
  "The {item.kind.noun} " <b class="local" translate="no">{item.text()}</b>
}

fn lesson_name(lesson: Lesson?) -> Text {
  if lesson is some(number) { "lesson {number}" } else { "no lesson" }
}

view Consequences(effects: Effects) {
  <section class="stack">
    <h2>"Classes"</h2>
    <p>"{effects.classes_left.with_noun("class", "classes")} would be left on earlier orders."</p>
  </section>
  <section class="stack">
    <h2>"Library books"</h2>
    if effects.books.is_empty() { <p>"No book's earliest lesson would change."</p> }
    <ul class="changes" aria-label="Books that would move">
      for book in effects.books {
        <li>
          <TitleLink title={book.title} href="/books/{book.id}"/>
          " moves from {lesson_name(book.today)} to {lesson_name(book.planned)}"
        </li>
      }
    </ul>
  </section>
  if not effects.stories.is_empty() {
    <section class="stack">
      <h2>"Waiting stories that would fit no lesson"</h2>
      <ul class="changes" aria-label="Stories that would fit no lesson">
        for story in effects.stories {
          <li>
            <TitleLink title={story.title} href="/review/{story.id}"/>
          </li>
        }
      </ul>
    </section>
  }
}
