// The alphabet and what each lesson teaches. The committee changes them here.
import icons { Icon }
import ../../share/order { Item, Kind, Lesson }
import ../../src/account
import ../../src/lessons
import ./alphabet_chart { AlphabetChart, SortableAlphabet }
import ./item_dialogs { AddDialog, ItemDialog }
import ./layout { Shell }
import ./lesson_list { LessonBoard, LessonList }

view LessonsScreen() at "/lessons" in Shell {
  live order = await Server.lessons.order()
  live me = await Server.account.me()
  live letters = @order.of_kind(:letter)
  var adding: (Kind, Lesson?)? = none
  var opened: Item? = none

  <title>"Lessons"</title>
  <header>
    <hgroup>
      <h1>"Alphabet and lessons"</h1>
      <p>
        "{@letters.size.with_noun("letter", "letters")} and "
        "{@order.of_kind(:word).size.with_noun("whole word", "whole words")}, "
        "in {@order.last_lesson().with_noun("lesson", "lessons")}"
      </p>
    </hgroup>
    if @me.is_on_committee {
      <button on.click={@adding = (Kind.word, none)}>"Add whole words"</button>
      <button class="primary" on.click={@adding = (Kind.letter, none)}>
        <Icon name={icons.plus}/>"Add letters"
      </button>
    }
  </header>

  if @order.items.is_empty() {
    <p class="empty">
      if @me.is_on_committee {
        "Start by adding every letter of the alphabet, including those written with several characters, such as ng."
      } else {
        "The committee hasn't listed the alphabet yet."
      }
    </p>
  } else {
    <div class="with-aside">
      <section class="stack">
        <h2>"Teaching order"</h2>
        if @me.is_on_committee {
          <LessonBoard
            order={@order}
            on.open={@opened = value}
            on.add={@adding = (Kind.word, some(value))}
          />
        } else {
          <LessonList order={@order}/>
        }
      </section>
      <aside class="stack">
        <h2>"The alphabet"</h2>
        if @me.is_on_committee {
          <SortableAlphabet letters={@letters} on.open={@opened = value}/>
        } else {
          <AlphabetChart letters={@letters}/>
        }
      </aside>
    </div>
  }

  if @adding is some((kind, lesson)) {
    <AddDialog kind={kind} lesson={lesson} on.close={@adding = none}/>
  }
  if @opened is some(item) and @order.position(item.kind, item.text()) is some(position) {
    <ItemDialog item={@order.items[position]} on.close={@opened = none}/>
  }
}
