// The committee's decisions on the stories that authors have sent.
import calls { Seen }
import server/backend { Staff, Tx, User }
import server/private_rows { Private }
import ../share/order { Lesson, Order }
import ../share/story { Picture, Story }
import ./access
import ./account
import ./shelf
import ./state { State, Submission }

pub type Note = state.Note

pub data WaitingStory {
  key id: Text,
  title: Text,
  picture: Picture,
  author: Text,
  sent_at: Moment,
  lesson: Lesson?,
}

// The one that has waited longest comes first.
export query waiting(staff: Staff, db: State) -> List<WaitingStory> {
  (member, today) = (User.of_staff(staff), db.today())
  found = db.submissions.all().keys().map(id => waiting_story(db, member, id, today))
  found.filter_map(story => story).sorted_by(story => story.sent_at)
}

fn waiting_story(db: State, member: User, id: Str, today: Order) -> WaitingStory? {
  (author_id, Submission { story, sent_at, .. }) = try access.waiting_submission(db, member, id)
  WaitingStory {
    id,
    title: story.title,
    picture: story.picture,
    author: account.name_of(db, author_id),
    sent_at,
    lesson: story.earliest_lesson(today),
  }
}

export query waiting_count(staff: Staff, db: State) -> Int {
  member = User.of_staff(staff)
  db.submissions.all().keys().count(id => access.waiting_submission(db, member, id) is not none)
}

// All that a decision rests on. It's refused if any of this has changed since it was shown.
// `replaces` is the story in the book's latest edition, if it has been published before.
// Publishing returns a book that `is_withdrawn` to the library.
pub data Proposal {
  id: Text,
  story: Story,
  order: Order,
  order_number: Int,
  author: Text,
  sent_at: Moment,
  replaces: Story?,
  is_withdrawn: Bool,
}

// This is none once the story has been taken back, returned or published.
export query proposal(staff: Staff, db: State, id: Text) -> Proposal? {
  (author_id, submission) = try access.waiting_submission(db, User.of_staff(staff), id)
  Proposal(db, id, author_id, submission)
}

fn Proposal.new(db: State, id: Str, author_id: Str, sent: Submission) -> Proposal {
  Proposal {
    id,
    story: sent.story,
    order: db.today(),
    order_number: db.today_number(),
    author: account.name_of(db, author_id),
    sent_at: sent.sent_at,
    replaces: db.latest_edition(id)?.story,
    is_withdrawn: db.books.get(id) is some(book) and book.is_withdrawn(),
  }
}

fn still_waiting(db: State, staff: Staff, seen: Seen<Proposal>) -> (Text, Submission) {
  (member, id) = (User.of_staff(staff), seen.value.id)
  (author_id, submission) = access.waiting_submission(db, member, id) else fail calls.not_found(
    "Its author has taken this story back, or someone has already decided on it."
  )
  seen.check_unchanged(Proposal(db, id, author_id, submission))
  (author_id, submission)
}

// allow(mass-assignment): `seen` is only compared.
export mutation send_back(staff: Staff, edit db: State, seen: Seen<Proposal>, note: Note) {
  (author_id, submission) = still_waiting(db, staff, seen)
  db.submissions.put(seen.value.id, Private(author_id, Submission { ..submission, note }))
}

// allow(mass-assignment): `seen` is only compared.
export mutation publish(staff: Staff, edit db: State, edit tx: Tx, seen: Seen<Proposal>) {
  claim if succeeds {
    shelf.was_published(old db, db, seen.value.id, seen.value.story, seen.value.order)
  }

  // A withdrawn book comes back only if the member was shown that it had been withdrawn.
  claim if succeeds and (old db).books.row(seen.value.id) is some(book) {
    seen.value.is_withdrawn == (book.withdrawn_through >= book.latest)
  }

  // So it can't be published twice.
  claim if succeeds {
    (old db).submissions.row(seen.value.id) is not none
      and db.submissions.row(seen.value.id) is none
  }

  (author_id, submission) = still_waiting(db, staff, seen)
  shelf.add_edition(edit db, tx, seen.value.id, author_id, submission.story)
  db.submissions.remove(seen.value.id)
}
