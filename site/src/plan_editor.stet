// Where the committee changes its plan for the alphabet and the lessons.
import icons { Icon }
import ../../share/changes
import ../../share/order { Item, Kind, Lesson, Order }
import ../../src/plan { Comparison }
import ./alphabet_chart { SortableAlphabet }
import ./item_dialogs { AddDialog, ItemDialog }
import ./lesson_stories { UnfitStories, story_lists }
import ./order_heading { OrderHeading }
import ./plan_board { PlanBoard }
import ./plan_decisions { PlanDecisions }
import ./plan_effects { PlanEffects }

pub view PlanEditor() {
  live current = Server.plan.current()

  if @current is some(comparison) {
    <Editor comparison={comparison}/>
  } else {
    <p class="empty">{@current.failure?.message else "Opening the plan…"}</p>
  }
}

view Editor(comparison: Comparison) {
  // Each file that changes the plan says when it's doing so, beside its calls.
  live is_saving = alphabet_chart.is_saving
    or item_dialogs.is_saving
    or plan_board.is_saving
    or plan_decisions.is_saving

  live order = comparison.plan.order
  live has_changes = changes.are_any(comparison.today, @order)
  var adding: (Kind, Lesson?)? = none
  var opened: Item? = none

  <header>
    <OrderHeading order={@order}/>
    <button on.click={@adding = (Kind.word, none)}>"Add whole words"</button>
    <button class.primary={@order.items.is_empty()} on.click={@adding = (Kind.letter, none)}>
      <Icon name={icons.plus}/>"Add letters"
    </button>
  </header>
  <PlanDecisions plan={comparison.plan} has_changes={@has_changes}/>
  <div class="with-aside">
    if @order.items.is_empty() {
      <EmptyPlan order={@order}/>
    } else {
      <section class="stack">
        <h2>"Planned teaching order"</h2>
        <PlanBoard
          order={@order}
          on.open={@opened = value}
          on.add={@adding = (Kind.word, some(value))}
        />
      </section>
    }
    <aside class="stack">
      if @has_changes {
        <PlanEffects plan={@order} today={comparison.today} is_saving={@is_saving}/>
      }
      if not @order.items.is_empty() {
        <section class="stack">
          <h2>"The alphabet"</h2>
          <SortableAlphabet letters={@order.of_kind(:letter)} on.open={@opened = value}/>
        </section>
      }
    </aside>
  </div>

  if @adding is some((kind, lesson)) {
    <AddDialog kind={kind} lesson={lesson} on.close={@adding = none}/>
  }
  if @opened is some(item) and @order.position(item.kind, item.text()) is some(position) {
    <ItemDialog item={@order.items[position]} on.close={@opened = none}/>
  }
}

view EmptyPlan(order: Order) {
  live lists = story_lists(order, none, is_on_committee: true)

  <section class="stack">
    <p class="empty">
      "Start by adding every letter of the alphabet, including those written with several characters, such as ng."
    </p>
    <UnfitStories lists={@lists}/>
  </section>
}
