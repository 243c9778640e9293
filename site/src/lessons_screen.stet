// The alphabet and what each lesson teaches. The committee gets its plan in their place.
import ../../share/order { Order }
import ../../src/account
import ../../src/lessons
import ./alphabet_chart { AlphabetChart }
import ./layout { Shell }
import ./lesson_list { LessonList, OrderHeading }
import ./plan_editor { PlanEditor }

view LessonsScreen() at "/lessons" in Shell {
  live order = await Server.lessons.order()
  live me = await Server.account.me()

  <title>"Lessons"</title>
  if @me.is_on_committee { <PlanEditor/> } else { <AdoptedOrder order={@order}/> }
}

view AdoptedOrder(order: Order) {
  <header><OrderHeading order={order}/></header>
  if order.items.is_empty() {
    <p class="empty">"The committee hasn't listed the alphabet yet."</p>
  } else {
    <div class="with-aside">
      <section class="stack"><h2>"Teaching order"</h2><LessonList order={order}/></section>
      <aside class="stack">
        <h2>"The alphabet"</h2>
        <AlphabetChart letters={order.of_kind(:letter)}/>
      </aside>
    </div>
  }
}
