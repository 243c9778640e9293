// The committee's plan for the next teaching order. lessons.stet makes the changes to it.
import calls { Seen }
import server/backend { Now, Staff, User }
import server/rules
import ../share/changes
import ../share/order { Lesson, Order }
import ./access
import ./classes
import ./state { Adopted, Class, Edition, State, Submission, database }

// `based_on` is the number of today's order, or 0 if there's none yet.
pub data Plan { order: Order, based_on: Int }

fn Plan.new(db: State) -> Plan { Plan { order: db.plan, based_on: db.today_number() } }

pub data Comparison { plan: Plan, today: Order }

export query current(_: Staff, db: State) -> Comparison {
  Comparison { plan: Plan(db), today: db.today() }
}

export query has_changes(_: Staff, db: State) -> Bool { changes.are_any(db.today(), db.plan) }

// A book's earliest lesson in today's order, and in the plan.
pub data MovedBook { key id: Text, title: Text, today: Lesson?, planned: Lesson? }

pub data UnfitStory { key id: Text, title: Text }

// What adopting the plan would do. `classes_left` would be on earlier orders.
pub data Effects { books: List<MovedBook>, stories: List<UnfitStory>, classes_left: Int }

// This checks every book twice, so it's apart from the plan, which can be edited meanwhile.
export query effects(staff: Staff, db: State) -> Effects {
  (member, today) = (User.of_staff(staff), db.today())
  Effects {
    books: db.books.all().keys().map(id => moved_book(db, id, today)).filter_map(book => book),
    stories: db.submissions.all()
      .keys()
      .map(id => unfit_story(db, member, id))
      .filter_map(story => story),
    classes_left: db.classes.size() - classes.following_the_plan(db).size,
  }
}

fn moved_book(db: State, id: Str, order: Order) -> MovedBook? {
  (_, Edition { story, .. }) = try access.in_library(db, id)
  (today, planned) = (story.earliest_lesson(order), story.earliest_lesson(db.plan))
  if today == planned { none } else { MovedBook { id, title: story.title, today, planned } }
}

fn unfit_story(db: State, member: User, id: Str) -> UnfitStory? {
  (_, Submission { story, .. }) = try access.waiting_submission(db, member, id)
  if story.earliest_lesson(db.plan) is none { UnfitStory { id, title: story.title } } else { none }
}

// allow(mass-assignment): `seen` is only compared.
export mutation adopt(_: Staff, edit db: State, now: Now, seen: Seen<Plan>) {
  // Nothing is published, and no story changes.
  claim identical(db, State { ..old db, orders: db.orders, classes: db.classes })

  claim if succeeds {
    was_on_screen(old db, seen.value)
      and db.today_number() == seen.value.based_on + 1
      and db.orders.row(db.today_number()) is some(adopted)
      and adopted.order == seen.value.order
      and adopted.at == now
  }

  claim if succeeds { takes_along_just_the_followers(old db, db) }

  check_can_decide(db, seen)
  add_order(edit db, now)
}

// allow(mass-assignment): `seen` is only compared.
export mutation discard(_: Staff, edit db: State, seen: Seen<Plan>) {
  claim if succeeds {
    was_on_screen(old db, seen.value)
      and identical(db, State { ..old db, plan: db.plan })
      and db.plan == db.today()
  }

  check_can_decide(db, seen)
  db.plan = db.today()
}

fn check_can_decide(db: State, seen: Seen<Plan>) {
  seen.check_unchanged(Plan(db))
  if not changes.are_any(db.today(), db.plan) { fail calls.invalid("The plan has no changes.") }
}

fn add_order(edit db: State, now: Moment) {
  claim takes_along_just_the_followers(old db, db)

  (number, followers) = (db.today_number() + 1, classes.following_the_plan(db))
  db.orders.insert(number, Adopted { order: db.plan, at: now })
  for id in followers {
    _ = db.classes.update(id, class => { class.order_number = number })
  }
}

// The server calls this as it starts, for data that was saved before orders were numbered.
pub fn upgrade_saved_order() {
  if needs_upgrade(database.state()) {
    database.change(rules.no_caller(), (db, tx) => upgrade(edit db, tx.now))
  }
}

fn needs_upgrade(db: State) -> Bool {
  db.today_number() == 0 and not db.unnumbered_order.items.is_empty()
}

fn upgrade(edit db: State, now: Moment) {
  if not needs_upgrade(db) { return }
  db.plan = db.unnumbered_order
  add_order(edit db, now)
}

// ## What's proved

spec fn was_on_screen(db: State, shown: Plan) -> Bool {
  shown.order == db.plan and shown.based_on == db.today_number()
}

spec fn takes_along_just_the_followers(before: State, after: State) -> Bool {
  every id: Text {
    if before.classes.row(id) is some(was) and classes.would_follow(before, was) {
      after.classes.row(id) == Class { order_number: after.today_number(), lesson: was.lesson }
    } else {
      after.classes.row(id) == before.classes.row(id)
    }
  }
}
