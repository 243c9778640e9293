// The plan's lessons, as a board of cards for the committee to rearrange.
import calls { Seen }
import icons { Icon }
import extra/sortable
import widgets/menus
import ../../share/order { Item, Lesson, Order, lessons_through }
import ../../src/lessons
import ./lesson_stories { LessonStories, UnfitStories, story_lists }

// This has to cover every call below, so that the plan's effects are hidden meanwhile.
pub live is_saving = not Server.lessons.set_lesson.pending.is_empty()
  or not Server.lessons.insert_lesson.pending.is_empty()
  or not Server.lessons.remove_lesson.pending.is_empty()

// The board's first list has whatever has no lesson, so each other's index is its lesson. There's
// always an empty lesson at the end, to drag things into.
pub view PlanBoard(order: Order, on.open: Item, on.add: Lesson) {
  live changes =
    Server.lessons.set_lesson.pending.map(call => (call.args.seen.value, call.args.lesson))
  live shown = after_changes(order, @changes)
  live stories = story_lists(@shown, none, is_on_committee: true)
  live numbers = lessons_through(@shown.last_lesson() + 1)
  live lists = List.filled_by(@numbers.size + 1, index => @shown.taught_in(Lesson.of(index)))
  live board = sortable.board(
    @lists,
    item => name_of(item),
    item => name_of(item),
    flow: :across,
    on.move: move_item(value),
  )

  live decision = calls.deciding_on(order)

  fn move_item(move: sortable.Move<Text>) {
    item = @shown.items.first_where(it => name_of(it) == move.id) else return
    lesson = Lesson.of(move.to.list)

    // allow(unchecked-edit): the person has just taken the card from where it is now.
    if lesson != item.lesson { Server.lessons.set_lesson(Seen.of(item), lesson) }
  }

  <p class="muted">
    "Drag a card to another lesson, or press it to type the lesson's number. Each change is saved in the plan, which only the committee sees."
  </p>
  <ol class="lessons">
    <li>
      <h3>"No lesson yet"</h3>
      <Cards board={@board} index={0} label="No lesson yet" on.open={on.open(value)}/>
    </li>
    for lesson in @numbers {
      <li>
        <h3>"Lesson {lesson}"</h3>
        <Cards
          board={@board}
          index={lesson}
          label="Taught in lesson {lesson}"
          on.open={on.open(value)}
        />
        <LessonStories lists={@stories} lesson={lesson}/>
        <LessonMenu
          order={order}
          lesson={lesson}
          on.add={on.add(lesson)}
          on.insert={await Server.lessons.insert_lesson(@decision.seen, lesson)}
          on.remove={await Server.lessons.remove_lesson(@decision.seen, lesson)}
        />
      </li>
    }
  </ol>
  <UnfitStories lists={@stories}/>
}

fn name_of(item: Item) -> Text { "the {item.kind.noun} {item.text()}" }

// A card stays where it was dropped while the change is being saved.
fn after_changes(take order: Order, changes: [(Item, Lesson?)]) -> Order {
  for (item, lesson) in changes {
    position = order.position(item.kind, item.text()) else continue
    order.items[position].lesson = lesson
  }

  order
}

view Cards(board: sortable.board<Item, Text>, index: Size, label: Str, on.open: Item) {
  <sortable.Column class="tiles" board={board} index={index} label={label}>
    view row(item) {
      <button
        class="plain tile"
        class.whole={item.kind is :word}
        translate="no"
        aria-label="Change {name_of(item)}"
        on.click={on.open(item)}
      >
        {item.text()}
      </button>
    }
  </sortable.Column>
}

view LessonMenu(order: Order, lesson: Lesson, on.add, on.insert, on.remove) {
  <menus.Menu class="ghost icon small" aria-label="Change lesson {lesson}">
    view label() { <Icon name={icons.ellipsis}/> }
    <menus.MenuItem on.click={on.add()}>"Add whole words here"</menus.MenuItem>
    if lesson <= order.last_lesson() {
      <menus.MenuItem on.click={await on.insert()}>"Insert a lesson before this"</menus.MenuItem>
      if order.taught_in(lesson).is_empty() {
        <menus.MenuItem on.click={await on.remove()}>"Remove this empty lesson"</menus.MenuItem>
      }
    }
  </menus.Menu>
}
