// Who may see and do what. Queries and mutations ask here, and don't test the user themselves.
import calls
import server/backend { User }
import server/members { Member }
import server/private_rows { Private }
import ./roles { Role }
import ./state { Book, Edition, SavedDraft, State, Submission }

pub fn is_author(user: User) -> Bool { user.role >= Role.author.rank() }

pub fn is_on_committee(user: User) -> Bool { user.role >= Role.committee.rank() }

// ## Drafts

pub fn check_is_author(user: User) {
  if not is_author(user) {
    fail calls.forbidden("Only authors write stories. Ask the committee to make you one.")
  }
}

// This is none if they have no such draft, or are no longer an author. The key has the user's id in
// it, so someone else's draft looks just like one that doesn't exist.
pub fn own_draft(db: State, user: User, id: Str) -> SavedDraft? {
  if is_author(user) { open_own(user, try db.drafts.get((user.id, id))) } else { none }
}

fn own_draft_ids(db: State, user: User) -> List<Text> {
  if is_author(user) { db.drafts.keys_in(:under(user.id)).map(key => key.1) } else { [] }
}

// This and `draft_ids` are for an author's own screens, so they refuse anyone else.
pub fn draft(db: State, user: User, id: Str) -> SavedDraft {
  check_is_author(user)
  own_draft(db, user, id)
    else fail calls.not_found("You have no such story. It may have been deleted.")
}

pub fn draft_ids(db: State, user: User) -> List<Text> {
  check_is_author(user)
  own_draft_ids(db, user)
}

pub fn open_own<T: Copy>(user: User, stored: Private<T>) -> T? {
  claim if result is not none { stored.owner == user.id }

  stored.read(private_rows.read_as(user.id))
}

// ## What's been sent to the committee

// Returns none if the story hasn't been sent. Someone else's is refused, even for the committee.
pub fn own_submission(db: State, user: User, id: Str) -> Submission? {
  stored = try db.submissions.get(id)
  open_own(user, stored) else fail calls.not_found()
}

// Returns the author's id too. The committee gets anyone's, an author only their own, and a teacher
// none.
pub fn waiting_submission(db: State, user: User, id: Str) -> (Text, Submission)? {
  claim if result is some((author_id, sent)) {
    db.submissions.row(id)?.owner == author_id
      and sent.note is none
      and (user.role >= Role.committee.rank() or author_id == user.id)
  }

  if not is_on_committee(user) and own_draft(db, user, id) is none { return none }
  stored = try db.submissions.get(id)
  reader_id = if is_on_committee(user) { stored.owner } else { user.id }
  submission = try stored.read(private_rows.read_as(reader_id))
  if submission.note is none { (stored.owner, submission) } else { none }
}

// ## Books

// A book and its latest edition, if everyone may read that.
pub fn in_library(db: State, id: Str) -> (Book, Edition)? {
  book = try db.books.get(id)
  if book.is_withdrawn() { none } else { (book, try db.latest_edition(id)) }
}

// The numbers of the editions that the user may read, oldest first.
pub fn edition_numbers(user: User, book: Book) -> List<Int> {
  List.filled_by(book.latest, i => i + 1).filter(number => may_read(user, book, number))
}

fn may_read(user: User, book: Book, number: Int) -> Bool {
  is_on_committee(user) or number > book.withdrawn_through
}

// Without a number, this is the latest edition.
pub fn edition(db: State, user: User, id: Str, number: Int?) -> (Book, Edition)? {
  book = try db.books.get(id)
  wanted = number else book.latest
  if may_read(user, book, wanted) { (book, try db.editions.get((id, wanted))) } else { none }
}

// ## Stories at any stage

// These include all that the user may see, and some may come twice.
pub fn story_ids(db: State, user: User) -> List<Text> {
  var ids = db.books.all().keys()
  if is_on_committee(user) { ids += db.submissions.all().keys() }
  ids + own_draft_ids(db, user)
}

// ## People

pub fn roles_to_give(rank: Int) -> List<Role> {
  match roles.with_rank(rank) {
    :admin => [:teacher, :author, :committee, :admin]
    :committee => [:teacher, :author]
    :teacher | :author => []
  }
}

// Whether an invitation still stands. One as a teacher does, since anyone may join as one.
pub fn may_stay_invited(role: Role, giver: Member) -> Bool {
  role is :teacher or (not giver.disabled and roles_to_give(giver.role).has(role))
}

pub fn check_may_give(rank: Int, role: Role) {
  if not roles_to_give(rank).has(role) { fail calls.forbidden("Only an admin can give that role.") }
}
