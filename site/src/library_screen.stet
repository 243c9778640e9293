// The first screen, where a teacher browses the books by the lesson that their class has reached.
import text_search
import ../../share/order { Lesson, Order }
import ../../share/spacing { on_one_line }
import ../../src/account
import ../../src/classes { OwnClass }
import ../../src/library { ListedBook }
import ./covers { Cover }
import ./going_back { has_left }
import ./layout { Shell }
import ./lesson_stepper { LessonStepper }
import ./move_dialog { MoveDialog }
import ./own_class { fits_no_lesson, is_behind, order_name }
import ./shelves
import ./story_parts { TitleText }
import ./tiles { Tiles }

view LibraryScreen(edit search: Text = "") at "/" in Shell {
  live books = await Server.library.books()
  live saved = await Server.classes.mine()
  live me = await Server.account.me()
  live saving =
    Server.classes.reach.pending.last_where(call => call.args.shown_order == @saved.order_number)
  live class = if @saving is some(call) {
    OwnClass { ..@saved, lesson: call.args.lesson, has_begun: true }
  } else {
    @saved
  }

  <title>"Library"</title>
  <div class="row">
    <h1>"Library"</h1>
    <input
      class="book-search end"
      type="search"
      aria-label="Search"
      placeholder="Find a title or author"
      value={edit @search}
    />
  </div>
  if is_behind(@class) or @class.today_number > 1 { <ClassOrder class={@class}/> }
  if @class.order.items.is_empty() and @books.is_empty() {
    <div class="empty">
      <p>
        "There are no books yet. The first step is for the committee to list the alphabet and adopt a teaching order."
      </p>
      if @me.is_on_committee {
        <a class="button primary" href="/lessons">"List the alphabet"</a>
      }
    </div>
    <NotBegun class={@class}/>
  } else {
    <div class="blackboard">
      <LessonStepper
        label="My class is at lesson"
        caption={if @class.has_begun { none } else { "Showing lesson" }}
        lesson={@class.lesson}
        last={@class.order.last_lesson()}
        on.choose={Server.classes.reach(@class.order_number, value)}
      />
      <KnownSoFar order={@class.order} lesson={@class.lesson}/>
    </div>
    <NotBegun class={@class}/>
    if is_behind(@class) {
      <BooksInEarlierOrder class={@class} search={@search}/>
    } else {
      <Books books={@books} class={@class} search={@search}/>
    }
  }
}

view NotBegun(class: OwnClass) {
  if class.has_begun { return }

  <div class="notice attention">
    if class.today_number == 0 {
      <p>"Your class hasn't begun. It can once the committee has adopted a teaching order."</p>
    } else {
      <p>
        "Your class hasn't begun. Until you begin it or choose a later lesson, these letters and books may change."
      </p>
      <button class="primary" on.click={Server.classes.reach(class.order_number, 1)}>
        "Begin at lesson 1"
      </button>
    }
  </div>
}

view ClassOrder(class: OwnClass) {
  live today = class.today_number
  var is_moving = false

  <div class={if is_behind(class) { "notice" } else { "row" }}>
    if is_behind(class) {
      <p>"Your class is on {order_name(class)}. The committee has since adopted order {@today}."</p>
      <a href="/lessons?order={@today}">"Read order {@today}"</a>
    } else {
      <small class="muted">
        if class.has_begun { "Your class is on today's order." } else { "This is today's order." }
      </small>
    }
    <button class="small" on.click={@is_moving = true}>"Move my class"</button>
  </div>
  if @is_moving {
    <MoveDialog class={class} on.close={@is_moving = false}/>
  }
}

// A screen can't await this list, since it has to know the class's order first.
view BooksInEarlierOrder(class: OwnClass, search: Str) {
  live listed = Server.library.books(class.order_number)

  if @listed is some(books) {
    <Books books={books} class={class} search={search}/>
  } else {
    <p class="empty">{@listed.failure?.message else "Finding your class's books…"}</p>
  }
}

view Books(books: [ListedBook], class: OwnClass, search: Str) {
  live held = books.filter(book => not has_left(book.id, book.edition))
  live found =
    @held.filter(book => text_search.contains("{on_one_line(book.title)} {book.author}", search))

  if search.is_blank() {
    <Shelves books={@held} class={class}/>
  } else if @found.is_empty() {
    <p class="empty">"No book matches that."</p>
  } else {
    <Shelf label="Found" books={shelves.earliest_first(@found)} class={class}/>
  }
}

view KnownSoFar(order: Order, lesson: Lesson) {
  live new = order.taught_in(lesson)
  live earlier = order.taught_by(lesson).filter(item => item.lesson != lesson)

  <div class="known">
    if not @new.is_empty() {
      <div class="new">
        <small>"New in this lesson"</small><Tiles items={@new} label="New in this lesson"/>
      </div>
    }
    if not @earlier.is_empty() {
      <div><small>"Already taught"</small><Tiles items={@earlier} label="Already taught"/></div>
    }
  </div>
}

view Shelves(books: [ListedBook], class: OwnClass) {
  live ready = shelves.ready(books, class.lesson)
  live later = shelves.later(books, class.lesson)

  <h2>"{@ready.size.with_noun("book", "books")} up to lesson {class.lesson}"</h2>
  if @ready.is_empty() {
    <p class="empty">"No book fits this lesson or an earlier one."</p>
  } else {
    <Shelf label="Ready" books={@ready} class={class}/>
  }
  if not @later.is_empty() {
    <details>
      <summary>"{@later.size.with_noun("book", "books")} for later lessons"</summary>
      <Shelf label="Later" books={@later} class={class}/>
    </details>
  }
}

view Shelf(label: Str, books: [ListedBook], class: OwnClass) {
  <ul class="shelf" aria-label={label}>
    for book in books {
      <li>
        <a href="/books/{book.id}">
          <Cover picture={book.picture}>
            <b class="local" translate="no"><TitleText title={book.title}/></b>
          </Cover>
        </a>
        <LessonBadges book={book} class={class}/>
        <small>"{book.author} · {book.page_count.with_noun("page", "pages")}"</small>
      </li>
    }
  </ul>
}

view LessonBadges(book: ListedBook, class: OwnClass) {
  <div class="row">
    if book.earliest is some(lesson) {
      <span class="badge" class.primary={lesson == class.lesson}>"Lesson {lesson}"</span>
    } else {
      <span class="badge danger">{fits_no_lesson(class)}</span>
    }
    if book.earliest != book.lesson { <span class="badge">"Approved for {book.lesson}"</span> }
  </div>
}
