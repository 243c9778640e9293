// Where a teacher moves their class to another order, once they've seen what it would miss.
import widgets/dialog
import ../../share/moving
import ../../share/order { Lesson }
import ../../src/classes { OwnClass }
import ../../src/orders { OpenOrder }
import ./lesson_stepper { LessonStepper }
import ./own_class { OrderOptions, order_name }
import ./tiles { Tiles }

pub view MoveDialog(class: OwnClass, on.close) {
  var number = if class.order_number < class.today_number {
    class.today_number
  } else {
    class.today_number - 1
  }

  live opened = Server.orders.open(@number)

  <dialog.Dialog aria-label="Moving your class" on.close={on.close()}>
    <div class="stack">
      <h2>"Move your class"</h2>
      <p class="muted">
        if class.has_begun {
          "It's at lesson {class.lesson} of {order_name(class)}."
        } else {
          "It hasn't begun, so this goes by lesson 1 of today's order."
        }
      </p>
      <label>"Move to" <select value={edit @number}><OrderOptions class={class}/></select></label>
      if @opened is some(some(next)) {
        <Destination key={next.number} class={class} next={next} on.close={on.close()}/>
      } else {
        <p class="muted">{@opened.failure?.message else "Opening that order…"}</p>
      }
    </div>
  </dialog.Dialog>
}

view Destination(class: OwnClass, next: OpenOrder, on.close) {
  var chosen: Lesson? = none
  live suggested = moving.suggested_lesson(class.order, class.lesson, next.order)
  live lesson = @chosen else @suggested
  live missed = moving.missed(class.order, class.lesson, next.order, @lesson)

  <LessonStepper
    label="At lesson"
    lesson={@lesson}
    last={max(next.order.last_lesson(), class.lesson)}
    on.choose={@chosen = value}
  />
  <small class="muted">"Suggested: lesson {@suggested}."</small>
  <div class="notice" class.attention={not @missed.is_empty()} role="status">
    if @missed.is_empty() {
      <p>"Your class would miss nothing."</p>
    } else {
      <p>"Your class would miss these. They'd count as taught, so teach them first."</p>
      <Tiles items={@missed} label="Missed"/>
    }
  </div>
  <div class="row" style.justify-content="end">
    <button on.click={on.close()}>"Cancel"</button>
    <button
      class="primary"
      on.click={
        await Server.classes.move(class.order_number, next.number, @lesson, @missed)
        await on.close()
      }
    >
      "Move to lesson {@lesson} of order {next.number}"
    </button>
  </div>
}
