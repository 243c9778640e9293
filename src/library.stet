// The published books, which everyone who has signed in may read.
import calls
import server/backend { User }
import ../share/class_order
import ../share/order { Lesson, Order }
import ../share/reading
import ../share/story { Picture, Story }
import ./access
import ./account
import ./classes
import ./roles { Role }
import ./state { Book, Edition, State }

// `lesson` is the one that the book was approved for, and `earliest` is its first in the teaching
// order that the list is for. They can differ even if the order is the same, as the check has
// become stricter.
pub data ListedBook {
  key id: Text,
  edition: Int,
  title: Text,
  picture: Picture,
  author: Text,
  page_count: Int,
  lesson: Lesson,
  earliest: Lesson?,
  is_withdrawn: Bool,
}

pub fn ListedBook.new(db: State, id: Str, book: Book, latest: Edition, order: Order) -> ListedBook {
  ListedBook {
    id,
    edition: book.latest,
    title: latest.story.title,
    picture: latest.story.picture,
    author: account.name_of(db, latest.author_id),
    page_count: latest.story.pages().size,
    lesson: latest.lesson,
    earliest: latest.story.earliest_lesson(order),
    is_withdrawn: book.is_withdrawn(),
  }
}

// The library for a class that's on this order, or else on today's. This doesn't read the user, so
// after a change it runs once for all the pages that are open on one order.
export query books(_: User, db: State, order_number: Int? = none) -> List<ListedBook> {
  spec own = db.order_numbered(order_number else db.today_number())
  claim succeeds == (own is not none)
  claim if succeeds and own is some(adopted) {
    every listed in result {
      is_in_library(db, listed.id)
        and lists_latest_edition(db, listed, class_order.for_reading(adopted, db.today()))
    }
  }

  claim if succeeds {
    every id: Text {
      if is_in_library(db, id) {
        any listed in result { listed.id == id }
      }
    }
  }

  order = classes.reading_order(db, order_number else db.today_number())
  db.books.all().keys().map(id => listing(db, id, order)).filter_map(listed => listed)
}

fn listing(db: State, id: Str, order: Order) -> ListedBook? {
  (book, latest) = try access.in_library(db, id)
  ListedBook(db, id, book, latest, order)
}

// Anyone may read this edition of the book, and all that follow it.
pub data Holding { key id: Text, first_edition: Int }

// Every page follows this, so it reads neither an edition nor the user.
export query holdings(_: User, db: State) -> List<Holding> {
  claim succeeds
    and (every held in result {
      db.books.row(held.id) is some(book)
        and book.latest > book.withdrawn_through
        and held.first_edition == book.withdrawn_through + 1
    })

  claim succeeds
    and (every id: Text {
      if is_in_library(db, id) {
        any held in result { held.id == id }
      }
    })

  db.books.all().keys().map(id => holding(db, id)).filter_map(held => held)
}

fn holding(db: State, id: Str) -> Holding? {
  book = try db.books.get(id)
  if book.is_withdrawn() { none } else { Holding { id, first_edition: book.withdrawn_through + 1 } }
}

// `editions` has the numbers of all those that the user may read.
pub data OpenBook {
  id: Text,
  edition: Int,
  editions: List<Int>,
  story: Story,
  order: Order,
  lesson: Lesson,
  lesson_today: Lesson?,
  today_number: Int,
  author: Text,
  approver: Text,
  approved_at: Moment,
  is_withdrawn: Bool,
  revision: Int,
}

export query open(user: User, db: State, id: Text, number: Int?) -> OpenBook {
  spec wanted = number else db.books.row(id)?.latest else 0
  claim succeeds == may_open(db, user, id, wanted)

  // Whatever today's order and the author's draft are, it's the edition as it was approved.
  claim if succeeds {
    db.editions.row((id, wanted)) is some(approved)
      and result.id == id
      and result.edition == wanted
      and result.story == approved.story
      and result.order == approved.order
      and result.lesson == approved.lesson
      and result.lesson_today == approved.story.earliest_lesson(db.today())
  }

  (book, edition) = access.edition(db, user, id, number)
    else fail calls.not_found("That book isn't in the library. It may have been withdrawn.")
  OpenBook {
    id,
    edition: number else book.latest,
    editions: access.edition_numbers(user, book),
    story: edition.story,
    order: edition.order,
    lesson: edition.lesson,
    lesson_today: edition.story.earliest_lesson(db.today()),
    today_number: db.today_number(),
    author: account.name_of(db, edition.author_id),
    approver: account.name_of(db, edition.approver_id),
    approved_at: edition.approved_at,
    is_withdrawn: (number else book.latest) <= book.withdrawn_through,
    revision: book.revision,
  }
}

pub data KnownWord { key text: Text, lesson: Lesson }

// The words in the library's books, each with its earliest lesson in today's order. The latest
// lessons come first.
export query vocabulary(_: User, db: State) -> List<KnownWord> {
  stories = db.books.all().keys().map(id => story_in_library(db, id))
  known_words(stories.filter_map(story => story), db.today())
}

fn story_in_library(db: State, id: Str) -> Story? {
  (_, latest) = try access.in_library(db, id)
  latest.story
}

fn known_words(stories: [Story], order: Order) -> List<KnownWord> {
  var lessons = Map<Text, Lesson>()
  for story in stories {
    for word in story.words(order) {
      if reading.word_lesson(word) is some(lesson) { lessons[word.plain()] = lesson }
    }
  }

  known = lessons.map((text, lesson) => KnownWord { text, lesson })
  known.sorted_by(word => (-word.lesson, word.text[..]))
}

// ## What's proved
// These don't ask access.stet, so that one slip can't change both.

spec fn is_in_library(db: State, id: Text) -> Bool {
  db.books.row(id) is some(book)
    and book.latest > book.withdrawn_through
    and db.editions.row((id, book.latest)) is not none
}

spec fn lists_latest_edition(db: State, listed: ListedBook, order: Order) -> Bool {
  db.books.row(listed.id)?.latest == listed.edition
    and db.editions.row((listed.id, listed.edition)) is some(approved)
    and listed.title == approved.story.title
    and listed.lesson == approved.lesson
    and listed.earliest == approved.story.earliest_lesson(order)
}

spec fn may_open(db: State, user: User, id: Text, number: Int) -> Bool {
  db.books.row(id) is some(book)
    and db.editions.row((id, number)) is not none
    and (number > book.withdrawn_through or user.role >= Role.committee.rank())
}
