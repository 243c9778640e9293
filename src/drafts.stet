// An author's own stories.
import calls { Edit, Seen }
import server/backend { Tx, User }
import server/private_rows { Private }
import ../share/order { Lesson }
import ../share/story { Story, Title }
import ./access
import ./state { SavedDraft, State }

// The part of a draft that its author edits.
pub data Writing { story: Story, target: Lesson }

fn Writing.new(draft: SavedDraft) -> Writing {
  Writing { story: draft.story, target: draft.target }
}

pub data OwnStory { key id: Text, writing: Writing, saved_at: Moment }

fn own_story(db: State, user: User, id: Str) -> OwnStory {
  draft = access.draft(db, user, id)
  OwnStory { id, writing: Writing(draft), saved_at: draft.saved_at }
}

// The one that was saved last comes first.
export query mine(user: User, db: State) -> List<OwnStory> {
  stories = access.draft_ids(db, user).map(id => own_story(db, user, id))
  stories.sorted_by(own => own.saved_at).reversed()
}

export query one(user: User, db: State, id: Text) -> OwnStory { own_story(db, user, id) }

export mutation start(
  user: User,
  edit db: State,
  edit tx: Tx,
  target: Lesson,
  title: Title,
) -> Text {
  access.check_is_author(user)
  id = tx.new_id()
  draft = SavedDraft { story: Story { title }, target, saved_at: tx.now }
  db.drafts.insert((user.id, id), Private(user.id, draft))
  id
}

export mutation save(
  user: User,
  edit db: State,
  edit tx: Tx,
  id: Text,
  change: Edit<Writing>,
) -> Writing {
  writing = change.over(Writing(access.draft(db, user, id)))
  draft = SavedDraft { story: writing.story, target: writing.target, saved_at: tx.now }
  db.drafts.put((user.id, id), Private(user.id, draft))
  writing
}

export mutation delete(user: User, edit db: State, id: Text, seen: Seen<Writing>) {
  seen.check_unchanged(Writing(access.draft(db, user, id)))
  db.drafts.remove((user.id, id))
}
