// An author's own stories.
import calls { Edit, Seen }
import server/backend { Now, Tx, User }
import server/private_rows { Private }
import ../share/characters
import ../share/order { Lesson, Order }
import ../share/reading
import ../share/story { Story, Title }
import ../share/words
import ./access
import ./state { Edition, SavedDraft, State, Submission }

// The part of a draft that its author edits.
pub data Writing { story: Story, target: Lesson }

fn Writing.new(draft: SavedDraft) -> Writing {
  Writing { story: draft.story, target: draft.target }
}

// What the committee was sent. It has a note if they've returned it.
pub data Sent { story: Story, at: Moment, note: Text? }

// The latest edition.
pub data Published { story: Story, lesson: Lesson, is_withdrawn: Bool }

pub data OwnStory {
  key id: Text,
  writing: Writing,
  saved_at: Moment,
  sent: Sent? = none,
  published: Published? = none,
}

fn own_story(db: State, user: User, id: Str) -> OwnStory {
  draft = access.draft(db, user, id)
  var own = OwnStory { id, writing: Writing(draft), saved_at: draft.saved_at }
  if access.own_submission(db, user, id) is some(Submission { story, sent_at, note }) {
    own.sent = Sent { story, at: sent_at, note }
  }

  if db.books.get(id) is some(book)
      and db.latest_edition(id) is some(Edition { story, lesson, .. }) {
    own.published = Published { story, lesson, is_withdrawn: book.is_withdrawn() }
  }

  own
}

// The one that was saved last comes first.
export query mine(user: User, db: State) -> List<OwnStory> {
  stories = access.draft_ids(db, user).map(id => own_story(db, user, id))
  stories.sorted_by(own => own.saved_at).reversed()
}

export query one(user: User, db: State, id: Text) -> OwnStory { own_story(db, user, id) }

export mutation start(
  user: User,
  edit db: State,
  edit tx: Tx,
  target: Lesson,
  title: Title,
) -> Text {
  claim changes_only_drafts(old db, db)

  access.check_is_author(user)
  id = tx.new_id()
  draft = SavedDraft { story: Story { title }, target, saved_at: tx.now }
  db.drafts.insert((user.id, id), Private(user.id, draft))
  id
}

export mutation save(
  user: User,
  edit db: State,
  now: Now,
  id: Text,
  change: Edit<Writing>,
) -> Writing {
  claim changes_only_drafts(old db, db)

  save_change(edit db, user, now, id, change)
}

fn save_change(edit db: State, user: User, now: Moment, id: Str, change: Edit<Writing>) -> Writing {
  writing = change.over(Writing(access.draft(db, user, id)))
  draft = SavedDraft { story: writing.story, target: writing.target, saved_at: now }
  db.drafts.put((user.id, id), Private(user.id, draft))
  writing
}

// Saves the draft and sends the committee a copy, in place of any that it has. `shown` is the copy
// that was on the author's screen.
export mutation send(
  user: User,
  edit db: State,
  now: Now,
  id: Text,
  change: Edit<Writing>,
  shown: Sent? = none,
) -> Writing {
  // A note is cleared only if the author had it on their screen.
  claim if succeeds and own_copy(old db, user, id)?.note is some(note) { shown?.note == note }

  if own_story(db, user, id).sent is some(sent) and sent.note is not none and shown != sent {
    fail calls.invalid(
      "This wasn't sent, because the committee has left a note. Read it, and then send again."
    )
  }

  writing = save_change(edit db, user, now, id, change)
  check_is_ready(writing.story, db.today())
  remove_submission(edit db, user, id)
  db.submissions.insert(id, Private(user.id, Submission { story: writing.story, sent_at: now }))
  writing
}

fn check_is_ready(story: Story, order: Order) {
  if characters.looks_blank(story.title) {
    fail calls.invalid("Give the story a title before you send it.")
  }

  if words.find(order, story.text).words.is_empty() {
    fail calls.invalid("Write the story before you send it.")
  }

  if story.words(order).first_where(word => reading.word_lesson(word) is none) is some(word) {
    hint = if word.has_inner_punctuation() { " A space may be missing." } else { "" }
    fail calls.invalid(
      "“{word.written()}” fits no lesson yet.{hint} Change it, or ask the committee to teach it."
    )
  }
}

export mutation take_back(user: User, edit db: State, id: Text, seen: Seen<Sent>) {
  if own_story(db, user, id).sent is some(sent) and sent.note is none {
    seen.check_unchanged(sent)
  } else {
    fail calls.invalid("This story is no longer waiting for the committee.")
  }

  remove_submission(edit db, user, id)
}

// The committee's note goes with it.
export mutation drop_returned(user: User, edit db: State, id: Text, seen: Seen<Sent>) {
  // The draft and any book stay as they are.
  claim identical(db, State { ..old db, submissions: db.submissions })

  // It's the very copy and note that the author was shown, so it's never one that's waiting.
  claim if succeeds {
    own_copy(old db, user, id) is some(Submission { story, sent_at, note: some(note) })
      and seen.value.story == story
      and seen.value.at == sent_at
      and seen.value.note == note
      and db.submissions.row(id) is none
  }

  if own_story(db, user, id).sent is some(sent) and sent.note is not none {
    seen.check_unchanged(sent)
  } else {
    fail calls.invalid("This story no longer has a returned copy.")
  }

  remove_submission(edit db, user, id)
}

// A book that was published from the draft stays as it is, and can't then be corrected. So the
// author has to have seen what has become of the story, and not just its text.
export mutation delete(user: User, edit db: State, id: Text, seen: Seen<OwnStory>) {
  seen.check_unchanged(own_story(db, user, id))
  db.drafts.remove((user.id, id))
  remove_submission(edit db, user, id)
}

fn remove_submission(edit db: State, user: User, id: Str) {
  if access.own_submission(db, user, id) is not none { db.submissions.remove(id) }
}

// ## What's proved

spec fn own_copy(db: State, user: User, id: Text) -> Submission? {
  access.open_own(user, try db.submissions.row(id))
}

// Until a draft is sent, none of it is copied to where others could see it.
spec fn changes_only_drafts(before: State, after: State) -> Bool {
  identical(after, State { ..before, drafts: after.drafts })
}
