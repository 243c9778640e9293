// What the committee does with published books.
import calls
import server/backend { Tx }
import ../share/story { Story }
import ./state { Book, Edition, State }

// Publishes the story with today's teaching order, as its book's next edition.
pub fn add_edition(edit db: State, tx: Tx, id: Str, author_id: Str, story: Story) {
  lesson = story.earliest_lesson(db.order)
    else fail calls.invalid("No lesson can read this story, so it can't be published.")
  book = db.books.get(id) else Book {}
  latest = book.latest + 1
  edition = Edition {
    story,
    order: db.order,
    lesson,
    author_id,
    approver_id: tx.user_id,
    approved_at: tx.now,
  }

  db.editions.insert((id, latest), edition)
  db.books.put(id, Book { ..book, latest, revision: book.revision + 1 })
}
