// The alphabet and what each lesson teaches, in any adopted order. The committee starts on its
// plan.
import locale
import ../../src/account
import ../../src/classes { OwnClass }
import ../../src/orders { OpenOrder }
import ./alphabet_chart { AlphabetChart }
import ./layout { PlanReminder, Shell }
import ./lesson_list { LessonList }
import ./lesson_stories { LessonStories, UnfitStories, story_lists }
import ./order_heading { OrderHeading }
import ./own_class { OrderOptions }
import ./plan_editor { PlanEditor }

view LessonsScreen(edit order: Int? = none) at "/lessons" in Shell {
  live opened = await Server.orders.open(@order)
  live class = await Server.classes.mine()
  live me = await Server.account.me()
  live is_plan = @me.is_on_committee and @order is none
  live chosen: Int? = if @is_plan {
    none
  } else if @order is none {
    @opened?.number
  } else {
    @order
  }

  <title>"Lessons"</title>
  if @me.is_on_committee and not @is_plan { <PlanReminder/> }
  if @class.today_number > 0 {
    <select
      class="order-chooser"
      aria-label="Order shown"
      value={@chosen}
      on.change={@order = value}
    >
      if @me.is_on_committee {
        <option value="">"The plan"</option>
      } else if @opened is none {
        <option value="">"Choose an order"</option>
      }
      <OrderOptions class={@class}/>
    </select>
  }
  if @is_plan {
    <PlanEditor/>
  } else if @opened is some(adopted) {
    <AdoptedOrder adopted={adopted} class={@class} is_on_committee={@me.is_on_committee}/>
  } else {
    <h1>"Alphabet and lessons"</h1>
    <p class="empty">
      if @class.today_number == 0 {
        "The committee hasn't listed the alphabet yet."
      } else {
        "Your class's order is empty."
      }
    </p>
  }
}

view AdoptedOrder(adopted: OpenOrder, class: OwnClass, is_on_committee: Bool) {
  live lists = story_lists(adopted.order, adopted.number, is_on_committee)

  <header><OrderHeading order={adopted.order}/></header>
  <div class="with-aside">
    <section class="stack">
      <h2>"Teaching order {adopted.number}"</h2>
      <p class="muted">
        "Adopted on {locale.moment_date(adopted.adopted_at)}."
        if adopted.number < class.today_number { " Today's order is order {class.today_number}." }
      </p>
      <LessonList order={adopted.order}>
        view beside(lesson) { <LessonStories lists={@lists} lesson={lesson}/> }
      </LessonList>
      <UnfitStories lists={@lists}/>
    </section>
    <aside class="stack">
      <h2>"The alphabet"</h2>
      <AlphabetChart letters={adopted.order.of_kind(:letter)}/>
    </aside>
  </div>
}
