// One edition of a book, with the teaching order that it was approved with.
import icons { Icon }
import locale
import ../../share/order { Lesson }
import ../../src/account
import ../../src/classes { OwnClass }
import ../../src/library { OpenBook }
import ./big_book { BigBook, PrintedBook }
import ./book_decisions { BookDecisions }
import ./going_back { IfStillReadable }
import ./layout { Shell }
import ./lesson_list { LessonList }
import ./own_class { fits_no_lesson, is_behind, of_order }
import ./story_check { HardWords }
import ./story_parts { StoryHeading, TabTitle, Translation }
import ./tiles { Tiles }

view BookScreen(id: Text, edition: Int? = none) at "/books/{id}" in Shell {
  live book = await Server.library.open(id, edition)
  live class = await Server.classes.mine()
  live me = await Server.account.me()
  live story = @book.story
  live earliest = @story.earliest_lesson(@class.order)
  live label = lesson_label(@earliest, @book.lesson, @class)
  var is_reading = false

  <IfStillReadable book={@book} asked_for={edition} is_on_committee={@me.is_on_committee}>
    <TabTitle title={@story.title}/>
    <StoryHeading story={@story}>
      view byline() { "{@label} · by {@book.author}" }
      <button on.click={Window.print()}><Icon name={icons.printer}/>"Print"</button>
      <button class="primary" on.click={@is_reading = true}>
        <Icon name={icons.book_open}/>"Read together"
      </button>
    </StoryHeading>
    <BookNotices book={@book} earliest={@earliest} class={@class}/>
    <div class="with-aside">
      <ol class="pages local" translate="no">
        for i, page in @story.pages() key i { <li class="story-text">{page}</li> }
      </ol>
      <aside class="stack">
        <HardWords words={@story.words(@class.order)} lesson={@class.lesson}>
          <small class="muted">
            if @class.has_begun {
              "Your class is at lesson {@class.lesson}{of_order(@class)}."
            } else {
              "Your class hasn't begun, so this goes by lesson 1."
            }
          </small>
        </HardWords>
        <Translation text={@story.translation}/>
        <Approval book={@book}/>
        if @me.is_on_committee and @book.editions.last() == @book.edition {
          <BookDecisions book={@book}/>
        }
      </aside>
    </div>
    <PrintedBook book={@book} lesson_label={@label}/>
    if @is_reading {
      <BigBook key={@book.edition} story={@story} on.close={@is_reading = false}/>
    }
  </IfStillReadable>
}

fn lesson_label(earliest: Lesson?, approved: Lesson, class: OwnClass) -> Text {
  match earliest {
    some(lesson) if lesson == approved => "Lesson {lesson}{of_order(class)}"
    some(lesson) => "Lesson {lesson}{of_order(class)} (approved for {approved})"
    none => "{fits_no_lesson(class)}{of_order(class)} (approved for {approved})"
  }
}

view BookNotices(book: OpenBook, earliest: Lesson?, class: OwnClass) {
  live whose = if is_behind(class) { "your class's" } else { "today's" }

  if book.is_withdrawn {
    <div class="notice attention">
      <p>"This has been withdrawn, so only the committee sees it."</p>
    </div>
  }
  if book.editions.last() != book.edition {
    <div class="notice">
      <p>"This is an earlier edition."</p>
      <a href="/books/{book.id}">"Read the latest"</a>
    </div>
  }
  if earliest != book.lesson {
    <div class="notice attention">
      <Icon name={icons.circle_alert}/>
      <p>
        "This was approved for lesson {book.lesson}. "
        if earliest is some(lesson) {
          "In {@whose} order, its earliest lesson is {lesson}."
        } else {
          "In {@whose} order, it fits no lesson."
        }
      </p>
    </div>
  }
}

view Approval(book: OpenBook) {
  <section class="stack">
    <h2>"Taught by lesson {book.lesson}, as approved"</h2>
    <Tiles items={book.order.taught_by(book.lesson)} label="As approved"/>
    <details>
      <summary>"The whole teaching order, as approved"</summary>
      <LessonList order={book.order}/>
    </details>
    <small class="muted">
      "Edition {book.edition}, approved by {book.approver} on {locale.date_time(book.approved_at)}."
    </small>
    <div class="row">
      for number in book.editions if number != book.edition {
        <a href="/books/{book.id}?edition={number}">"Edition {number}"</a>
      }
    </div>
  </section>
}
