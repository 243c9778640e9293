// The stories that each lesson has, and those that are on their way. Each person is told only of
// those that they may see.
import calls
import json { Json }
import xxh
import extra/text_order
import server/backend { Staff, User }
import server/private_rows
import ../share/class_order
import ../share/order { Lesson, Order }
import ../share/story { Story }
import ../share/words
import ./access
import ./account
import ./roles { Role }
import ./state { State }

// A story counts at the first of these that it's in, and the lists are in this order too.
pub type Stage = in_library | waiting | draft

// `earliest` is none if the story fits no lesson.
pub data PlacedStory { key id: Text, title: Text, author: Text, stage: Stage, earliest: Lesson? }

// The stories are in the order that they're listed in. `order` is the teaching order that they've
// been placed in, as Lessons shows it, and `stamp` is what the query of that name gave at the time.
pub data Placement { order: Order, stamp: Text, stories: List<PlacedStory> }

export query in_order(user: User, db: State, number: Int) -> Placement {
  claim succeeds == (db.orders.row(number) is not none)
  claim if succeeds and db.orders.row(number) is some(shown) {
    result.order == shown.order
      and are_the_stories(
        db,
        user,
        class_order.for_reading(shown.order, db.today()),
        result.stories,
      )
  }

  adopted = db.orders.get(number) else fail calls.not_found("There's no such teaching order.")
  visible = visible_stories(db, user)
  stories = place_all(visible, class_order.for_reading(adopted.order, db.today()))
  Placement { order: adopted.order, stamp: stamp_of(visible, db.today_number()), stories }
}

// Once adopted, the plan would be today's order, and so would lack none of today's letters.
export query in_plan(staff: Staff, db: State) -> Placement {
  claim succeeds
    and result.order == db.plan
    and are_the_stories(db, User.of_staff(staff), db.plan, result.stories)

  visible = visible_stories(db, User.of_staff(staff))
  stories = place_all(visible, db.plan)
  Placement { order: db.plan, stamp: stamp_of(visible, db.today_number()), stories }
}

// Placing checks every word of every story, which is too slow to repeat after each save. So a page
// follows this, which changes with all that a placement rests on but the order that's shown.
export query stamp(user: User, db: State) -> Text {
  stamp_of(visible_stories(db, user), db.today_number())
}

fn stamp_of(stories: List<StagedStory>, today_number: Int) -> Text {
  "{today_number}-{xxh.xxh64(json.encode(stories))}"
}

// A story as it is at the first stage that the viewer sees it in.
data StagedStory { id: Text, stage: Stage, story: Story, author: Text }

StagedStory is Json

fn visible_stories(db: State, user: User) -> List<StagedStory> {
  claim succeeds and result.all_distinct(staged => staged.id)
  claim if succeeds {
    every staged in result { first_stage(db, user, staged.id) == staged }
  }

  claim if succeeds {
    every id: Text {
      if first_stage(db, user, id) is some(staged) { result.has(staged) }
    }
  }

  ids = Set.of(access.story_ids(db, user)).into_list()
  prove every id: Text { first_stage(db, user, id) is none or ids.has(id) }
  found = ids.map(id => at_first_stage(db, user, id))

  // Each id comes once, and so each story does.
  prove every j in 0..ids.size {
    every i in 0..j { found[i] is none or found[i]?.id != found[j]?.id }
  }

  found.filter_map(staged => staged)
}

fn at_first_stage(db: State, user: User, id: Str) -> StagedStory? {
  claim result == first_stage(db, user, id)

  if access.in_library(db, id) is some((_, latest)) {
    StagedStory(db, id, :in_library, latest.story, latest.author_id)
  } else if access.waiting_submission(db, user, id) is some((author_id, sent)) {
    StagedStory(db, id, :waiting, sent.story, author_id)
  } else {
    StagedStory(db, id, :draft, (try access.own_draft(db, user, id)).story, user.id)
  }
}

fn StagedStory.new(db: State, id: Str, stage: Stage, story: Story, author_id: Str) -> StagedStory {
  StagedStory { id, stage, story, author: account.name_of(db, author_id) }
}

fn place_all(stories: [StagedStory], order: Order) -> List<PlacedStory> {
  claim if stories.all_distinct(staged => staged.id) { result.all_distinct(placed => placed.id) }
  claim every placed in result {
    any staged in stories { is_placed(staged, order, placed) }
  }

  claim every staged in stories {
    is_empty_draft(staged, order) or (any placed in result { placed.id == staged.id })
  }

  claim every i in 1..result.size { Int(result[i - 1].stage) <= Int(result[i].stage) }

  placed = stories.filter(staged => is_counted(staged, order)).map(staged => place(staged, order))
  placed.sorted_by(story => (Int(story.stage), text_order.sort_key(story.title)))
}

fn is_counted(staged: StagedStory, order: Order) -> Bool {
  staged.stage is not :draft or not words.find(order, staged.story.text).words.is_empty()
}

fn place(staged: StagedStory, order: Order) -> PlacedStory {
  StagedStory { id, stage, story, author } = staged
  PlacedStory { id, title: story.title, author, stage, earliest: story.earliest_lesson(order) }
}

// ## What's proved
// These don't ask access.stet, so that one slip can't change both.

// Every story that the user may see is there once, at its first stage and its earliest lesson.
spec fn are_the_stories(db: State, user: User, order: Order, stories: [PlacedStory]) -> Bool {
  stories.all_distinct(placed => placed.id)
    and (every placed in stories {
      first_stage(db, user, placed.id) is some(staged) and is_placed(staged, order, placed)
    })
    and (every id: Text {
      if first_stage(db, user, id) is some(staged) and not is_empty_draft(staged, order) {
        any placed in stories { placed.id == id }
      }
    })
}

spec fn is_placed(staged: StagedStory, order: Order, placed: PlacedStory) -> Bool {
  not is_empty_draft(staged, order)
    and placed.id == staged.id
    and placed.stage == staged.stage
    and placed.title == staged.story.title
    and placed.author == staged.author
    and placed.earliest == staged.story.earliest_lesson(order)
}

spec fn is_empty_draft(staged: StagedStory, order: Order) -> Bool {
  staged.stage is :draft and words.find(order, staged.story.text).words.size == 0
}

spec fn first_stage(db: State, user: User, id: Text) -> StagedStory? {
  if db.books.row(id) is some(book)
      and book.latest > book.withdrawn_through
      and db.editions.row((id, book.latest)) is some(edition) {
    author = account.name_of(db, edition.author_id)
    return StagedStory { id, stage: :in_library, story: edition.story, author }
  }

  draft = own_draft(db, user, id)
  if db.submissions.row(id) is some(stored)
      and (user.role >= Role.committee.rank() or (draft is not none and stored.owner == user.id))
      and stored.read(private_rows.read_as(stored.owner)) is some(sent)
      and sent.note is none {
    author = account.name_of(db, stored.owner)
    return StagedStory { id, stage: :waiting, story: sent.story, author }
  }

  StagedStory { id, stage: :draft, story: try draft, author: account.name_of(db, user.id) }
}

spec fn own_draft(db: State, user: User, id: Text) -> Story? {
  if user.role < Role.author.rank() { return none }
  stored = try db.drafts.row((user.id, id))
  stored.read(private_rows.read_as(user.id))?.story
}
