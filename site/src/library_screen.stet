// The first screen, where a teacher browses the books by the lesson that their class has reached.
import text_search
import ../../share/order { Lesson, Order }
import ../../src/account
import ../../src/classes
import ../../src/lessons
import ../../src/library { ListedBook }
import ./covers { Cover }
import ./layout { Shell }
import ./lesson_stepper { LessonStepper }
import ./shelves
import ./tiles { Tiles }

view LibraryScreen(edit search: Text = "") at "/" in Shell {
  live books = await Server.library.books()
  live order = await Server.lessons.order()
  live saved_lesson = await Server.classes.lesson_reached()
  live me = await Server.account.me()
  live lesson = Server.classes.reach.pending.last()?.args.lesson else @saved_lesson
  live found = @books.filter(book => text_search.contains("{book.title} {book.author}", @search))

  <title>"Library"</title>
  <div class="row">
    <h1>"Library"</h1>
    <input
      class="book-search end"
      type="search"
      aria-label="Search"
      placeholder="Find a title or author"
      value={edit @search}
    />
  </div>
  if @order.items.is_empty() and @books.is_empty() {
    <div class="empty">
      <p>"There are no books yet. The first step is for the committee to list the alphabet."</p>
      if @me.is_on_committee {
        <a class="button primary" href="/lessons">"List the alphabet"</a>
      }
    </div>
  } else {
    <div class="blackboard">
      <LessonStepper
        label="My class is at lesson"
        lesson={@lesson}
        last={@order.last_lesson()}
        on.choose={Server.classes.reach(value)}
      />
      <KnownSoFar order={@order} lesson={@lesson}/>
    </div>
    if @search.is_blank() {
      <Shelves books={@books} lesson={@lesson}/>
    } else if @found.is_empty() {
      <p class="empty">"No book matches that."</p>
    } else {
      <Shelf label="Found" books={shelves.earliest_first(@found)} reached={@lesson}/>
    }
  }
}

view KnownSoFar(order: Order, lesson: Lesson) {
  live new = order.taught_in(lesson)
  live earlier = order.taught_by(lesson).filter(item => item.lesson != lesson)

  <div class="known">
    if not @new.is_empty() {
      <div class="new">
        <small>"New in this lesson"</small><Tiles items={@new} label="New in this lesson"/>
      </div>
    }
    if not @earlier.is_empty() {
      <div><small>"Already taught"</small><Tiles items={@earlier} label="Already taught"/></div>
    }
  </div>
}

view Shelves(books: [ListedBook], lesson: Lesson) {
  live ready = shelves.ready(books, lesson)
  live later = shelves.later(books, lesson)

  <h2>"{@ready.size.with_noun("book", "books")} up to lesson {lesson}"</h2>
  if @ready.is_empty() {
    <p class="empty">"No book fits this lesson or an earlier one."</p>
  } else {
    <Shelf label="Ready" books={@ready} reached={lesson}/>
  }
  if not @later.is_empty() {
    <details>
      <summary>"{@later.size.with_noun("book", "books")} for later lessons"</summary>
      <Shelf label="Later" books={@later} reached={lesson}/>
    </details>
  }
}

view Shelf(label: Str, books: [ListedBook], reached: Lesson) {
  <ul class="shelf" aria-label={label}>
    for book in books {
      <li>
        <a href="/books/{book.id}">
          <Cover picture={book.picture}><b class="local" translate="no">{book.title}</b></Cover>
        </a>
        <LessonBadges book={book} reached={reached}/>
        <small>"{book.author} · {book.page_count.with_noun("page", "pages")}"</small>
      </li>
    }
  </ul>
}

view LessonBadges(book: ListedBook, reached: Lesson) {
  <div class="row">
    if book.lesson_today is some(lesson) {
      <span class="badge" class.primary={lesson == reached}>"Lesson {lesson}"</span>
    } else {
      <span class="badge danger">"Now fits no lesson"</span>
    }
    if book.lesson_today != book.lesson { <span class="badge">"Approved for {book.lesson}"</span> }
  </div>
}
