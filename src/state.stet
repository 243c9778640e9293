// What the server saves, and the rules that it follows. Rows are held in memory, and each change is
// synced to a log on disk before the reply is sent.
import server/members
import server/private_rows { Private }
import server/saved_state
import server/store
import ../share/order { Lesson, Order }
import ../share/story { Story }
import ./roles { Role }

// A form shows the message that follows each `where`.
pub type UserName = Text
  where not it.is_blank() and it.char_count() <= 100, "Enter a name of up to 100 characters."

// An author's working copy. `target` is the lesson that they're writing for.
pub data SavedDraft { story: Story, target: Lesson, saved_at: Moment }

pub type Note = Text
  where not it.is_blank() and it.char_count() <= 1_000,
    "Say what should change, in up to 1,000 characters."

// The copy of a story that its author sent. It's waiting until the committee returns it with a
// note, and is removed once it's published.
pub data Submission { story: Story, sent_at: Moment, note: Note? = none }

// A story as it was approved, with its own copy of the teaching order.
pub data Edition {
  story: Story,
  order: Order,
  lesson: Lesson,
  author_id: Text,
  approver_id: Text,
  approved_at: Moment,
}

// A published story. Its editions are numbered from 1 to `latest`, and only the committee sees
// those up to `withdrawn_through`. `revision` counts the changes to this row.
pub data Book { latest: Int = 0, withdrawn_through: Int = 0, revision: Int = 0 }

pub fn Book.is_withdrawn(self) -> Bool { @withdrawn_through >= @latest }

pub type State {
  // By user id. Show these to others, and not email addresses.
  pub names: store.Table<Text, UserName> = store.Table(),

  // The lesson that each person's class has reached, by user id.
  pub classes: store.Table<Text, Lesson> = store.Table(),

  // Today's teaching order.
  pub order: Order = Order {},

  // By the author's id and the story's.
  pub drafts: store.Table<(Text, Text), Private<SavedDraft>> = store.Table(),

  // By the story's id. Each one's owner is its author.
  pub submissions: store.Table<Text, Private<Submission>> = store.Table(),

  pub books: store.Table<Text, Book> = store.Table(),               // By the story's id.
  pub editions: store.Table<(Text, Int), Edition> = store.Table(),  // By that id and a number.
}

pub State is store.Tables

pub const database = saved_state.Database<State>.new()

// Users sign in with an email address that they've shown is theirs. Their session is in a cookie.
pub const store_options: saved_state.Options = saved_state.Options {
  members: members.Options {
    token_transport: :cookie,
    names: :confirmed_emails,
    // So that an admin who leaves can be removed by another. Any admin can then demote or disable
    // the rest, so say that in your README.
    top_role: Role.admin.rank(),
  },
}

pub State is saved_state.Stored {
  keeps_members = true
  keeps_jobs = true
  staff_role = Role.committee.rank()  // The lowest rank for an export that takes `Staff`.

  // This runs after every change, whichever mutation, job or sign-up made it. If a rule is broken,
  // nothing is saved. Each `proved require` has `stet prove` show that no change breaks that rule.
  fn rules(before: State, after: State, edit tx: saved_state.Tx) {
    State { names, classes, order, drafts, submissions, books, editions } = after
    is_committee = tx.role >= Role.committee.rank()

    only_own_name = names.all_changes(before.names, (member_id, _, _) => member_id == tx.user_id)
    tx.guard_rule("only the committee can set someone else's name", only_own_name or is_committee)

    only_own_class = classes.all_changes(before.classes, (id, _, _) => id == tx.user_id)
    kept_classes = tx.keeps_rule("only its teacher moves a class to another lesson", only_own_class)
    proved require kept_classes

    may_set_order = is_committee or order == before.order
    kept_order = tx.keeps_rule("only the committee changes the teaching order", may_set_order)
    proved require kept_order

    is_author = tx.role >= Role.author.rank()
    only_own_drafts = drafts.all_changes(before.drafts, (key, _, draft) => {
      is_author and key.0 == tx.user_id and (draft is none or draft?.owner == tx.user_id)
    })

    kept_drafts = tx.keeps_rule("only its author writes or deletes a draft", only_own_drafts)
    proved require kept_drafts

    sent_by_authors = submissions.all_changes(before.submissions, (_, old_row, new_row) => {
      sent = new_row else return is_committee or old_row?.owner == tx.user_id
      earlier = old_row else return is_author and sent.owner == tx.user_id
      reader = private_rows.read_as(sent.owner)
      is_same_story = earlier.read(reader)?.story == sent.read(reader)?.story
      earlier.owner == sent.owner and (sent.owner == tx.user_id or (is_committee and is_same_story))
    })

    kept_sent =
      tx.keeps_rule("only its author sends a story, or changes what was sent", sent_by_authors)
    proved require kept_sent

    is_fixed = editions.all_old_rows(before.editions, _ => false)
    kept_fixed = tx.keeps_rule("a published story keeps its text and teaching order", is_fixed)
    proved require kept_fixed

    stays_published = books.all_changes(before.books, (id, old_book, new_book) => {
      book = new_book else return false
      latest = old_book?.latest else 0
      book.latest == latest or (book.latest > latest and editions.has((id, book.latest)))
    })

    kept_books = tx.keeps_rule("a book never loses an edition", stays_published)
    proved require kept_books

    by_committee = books.all_changes(before.books, (_, _, _) => is_committee)
      and editions.all_changes(
        before.editions,
        (_, _, edition) => is_committee and edition?.approver_id == tx.user_id,
      )
    kept_committee = tx.keeps_rule("only the committee publishes or withdraws a book", by_committee)
    proved require kept_committee

    is_readable = editions.all_changes(before.editions, (_, _, new_edition) => {
      edition = new_edition else return true
      edition.order == order and edition.story.earliest_lesson(edition.order) == edition.lesson
    })

    kept_readable = tx.keeps_rule("a story is published for its earliest lesson", is_readable)
    proved require kept_readable

    is_as_sent = editions.all_changes(before.editions, (key, _, new_edition) => {
      edition = new_edition else return true
      if before.latest_edition(key.0) is some(last)
          and last.story == edition.story
          and last.author_id == edition.author_id {
        return true
      }

      sent = before.submissions.get(key.0) else return false
      sent.read(private_rows.read_as(edition.author_id)) is some(waiting)
        and waiting.note is none
        and waiting.story == edition.story
    })

    kept_as_sent = tx.keeps_rule("only what its author sent is published", is_as_sent)
    proved require kept_as_sent
  }
}

pub fn State.latest_edition(self, id: Str) -> Edition? {
  book = try @books.get(id)
  @editions.get((id, book.latest))
}
