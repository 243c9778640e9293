// The stories that each lesson has, and those that are on their way. Each person is told only of
// those that they may see.
import calls
import json { Json }
import xxh
import extra/text_order
import server/backend { Staff, User }
import ../share/order { Lesson, Order }
import ../share/story { Story }
import ../share/words
import ./access
import ./account
import ./classes
import ./state { State }

// A story counts at the first of these that it's in, and the lists are in this order too.
pub type Stage = in_library | waiting | draft

// `earliest` is none if the story fits no lesson.
pub data PlacedStory { key id: Text, title: Text, author: Text, stage: Stage, earliest: Lesson? }

// The stories are in the order that they're listed in. `order` is the teaching order that they've
// been placed in, as Lessons shows it, and `stamp` is what the query of that name gave at the time.
pub data Placement { order: Order, stamp: Text, stories: List<PlacedStory> }

export query in_order(user: User, db: State, number: Int) -> Placement {
  adopted = db.orders.get(number) else fail calls.not_found("There's no such teaching order.")
  visible = visible_stories(db, user)
  stories = place_all(visible, classes.reading_order(db, number))
  Placement { order: adopted.order, stamp: stamp_of(visible, db.today_number()), stories }
}

// Once adopted, the plan would be today's order, and so would lack none of today's letters.
export query in_plan(staff: Staff, db: State) -> Placement {
  visible = visible_stories(db, User.of_staff(staff))
  stories = place_all(visible, db.plan)
  Placement { order: db.plan, stamp: stamp_of(visible, db.today_number()), stories }
}

// Placing checks every word of every story, which is too slow to repeat after each save. So a page
// follows this, which changes with all that a placement rests on but the order that's shown.
export query stamp(user: User, db: State) -> Text {
  stamp_of(visible_stories(db, user), db.today_number())
}

fn stamp_of(stories: List<StagedStory>, today_number: Int) -> Text {
  "{today_number}-{xxh.xxh64(json.encode(stories))}"
}

// A story as it is at the first stage that the viewer sees it in.
data StagedStory { id: Text, stage: Stage, story: Story, author: Text }

StagedStory is Json

fn visible_stories(db: State, user: User) -> List<StagedStory> {
  ids = Set.of(access.story_ids(db, user)).into_list()
  ids.map(id => at_first_stage(db, user, id)).filter_map(staged => staged)
}

fn at_first_stage(db: State, user: User, id: Str) -> StagedStory? {
  if access.in_library(db, id) is some((_, latest)) {
    StagedStory(db, id, :in_library, latest.story, latest.author_id)
  } else if access.visible_submission(db, user, id) is some((author_id, sent)) {
    StagedStory(db, id, :waiting, sent.story, author_id)
  } else {
    StagedStory(db, id, :draft, (try access.own_draft(db, user, id)).story, user.id)
  }
}

fn StagedStory.new(db: State, id: Str, stage: Stage, story: Story, author_id: Str) -> StagedStory {
  StagedStory { id, stage, story, author: account.name_of(db, author_id) }
}

fn place_all(stories: [StagedStory], order: Order) -> List<PlacedStory> {
  placed = stories.filter(staged => is_counted(staged, order)).map(staged => place(staged, order))
  placed.sorted_by(story => (Int(story.stage), text_order.sort_key(story.title)))
}

fn is_counted(staged: StagedStory, order: Order) -> Bool {
  staged.stage is not :draft or not words.find(order, staged.story.text).words.is_empty()
}

fn place(staged: StagedStory, order: Order) -> PlacedStory {
  StagedStory { id, stage, story, author } = staged
  PlacedStory { id, title: story.title, author, stage, earliest: story.earliest_lesson(order) }
}
