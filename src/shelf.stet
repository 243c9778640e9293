// What the committee does with published books.
import calls { Seen }
import server/backend { Staff, Tx }
import ../share/order { Order }
import ../share/reading { can_read_text }
import ../share/story { Story }
import ./library { ListedBook }
import ./state { Book, Edition, State }

// This includes those that have been withdrawn.
export query books(_: Staff, db: State) -> List<ListedBook> {
  today = db.today()
  db.books.all()
    .keys()
    .filter_map(
      id => some(ListedBook(db, id, try db.books.get(id), try db.latest_edition(id), today))
    )
}

// A book and the number of today's teaching order, as a committee member saw them.
pub data Version { id: Text, revision: Int, order_number: Int }

fn unchanged_book(db: State, seen: Seen<Version>) -> Book {
  id = seen.value.id
  book = db.books.get(id) else fail calls.not_found("There's no such book.")
  seen.check_unchanged(Version { id, revision: book.revision, order_number: db.today_number() })
  book
}

fn revise(edit db: State, id: Str, book: Book) {
  db.books.put(id, Book { ..book, revision: book.revision + 1 })
}

// allow(mass-assignment): `seen` is only compared.
export mutation withdraw(_: Staff, edit db: State, seen: Seen<Version>) {
  claim if succeeds {
    db.books.row(seen.value.id) is some(now) and now.withdrawn_through == now.latest
  }

  book = unchanged_book(db, seen)
  revise(edit db, seen.value.id, Book { ..book, withdrawn_through: book.latest })
}

// Only the latest edition comes back, since an earlier one may be why the book was once withdrawn.
// allow(mass-assignment): `seen` is only compared.
export mutation put_back(_: Staff, edit db: State, seen: Seen<Version>) {
  claim if succeeds {
    db.books.row(seen.value.id) is some(now) and now.withdrawn_through == now.latest - 1
  }

  book = unchanged_book(db, seen)
  if not book.is_withdrawn() { fail calls.invalid("This book is already in the library.") }
  revise(edit db, seen.value.id, Book { ..book, withdrawn_through: book.latest - 1 })
}

// Publishes the same text with today's teaching order.
// allow(mass-assignment): `seen` is only compared.
export mutation approve_again(_: Staff, edit db: State, edit tx: Tx, seen: Seen<Version>) {
  spec id = seen.value.id
  claim if succeeds {
    (old db).books.row(id) is some(book)
      and book.revision == seen.value.revision
      and (old db).editions.row((id, book.latest)) is some(last)
      and (old db).order_numbered(seen.value.order_number) is some(order)
      and was_published(old db, db, id, last.story, order)
  }

  if unchanged_book(db, seen).is_withdrawn() {
    fail calls.invalid("Put this book back in the library first.")
  }

  latest = db.latest_edition(seen.value.id) else panic("a book is saved with its edition")
  if latest.story.earliest_lesson(db.today()) == latest.lesson {
    fail calls.invalid("This book is already at the right lesson.")
  }

  add_edition(edit db, tx, seen.value.id, latest.author_id, latest.story)
}

// Publishes the story with today's teaching order, as its book's next edition.
pub fn add_edition(edit db: State, tx: Tx, id: Str, author_id: Str, story: Story) {
  order = db.today()
  lesson = story.earliest_lesson(order)
    else fail calls.invalid("This story fits no lesson, so it can't be published.")
  book = db.books.get(id) else Book {}
  latest = book.latest + 1
  edition = Edition {
    story,
    order,
    lesson,
    author_id,
    approver_id: tx.user_id,
    approved_at: tx.now,
  }

  db.editions.insert((id, latest), edition)
  revise(edit db, id, Book { ..book, latest })
}

// ## What's proved

// The book has one more edition, with this story and order, for a lesson by which children can read
// it. The editions that had been withdrawn still are.
pub spec fn was_published(
  before: State,
  after: State,
  id: Text,
  story: Story,
  order: Order,
) -> Bool {
  was = before.books.row(id) else Book {}
  after.books.row(id) is some(book)
    and book.latest == was.latest + 1
    and book.withdrawn_through == was.withdrawn_through
    and after.editions.row((id, book.latest)) is some(edition)
    and edition.story == story
    and edition.order == order
    and can_read_text(order, story.title, edition.lesson)
    and can_read_text(order, story.text, edition.lesson)
}
