// A teacher's class: its own teaching order, and the lesson that it has reached in that.
import calls
import server/backend { User }
import ../share/class_order
import ../share/moving
import ../share/order { Item, Lesson, Order }
import ./state { Class, State }

// `order` is the one that its books are checked with, so it has today's other letters too.
// Until it has begun, it's only a view of today's lesson 1, which any adoption may change.
pub data OwnClass {
  order_number: Int,
  lesson: Lesson,
  order: Order,
  today_number: Int,
  has_begun: Bool,
}

export query mine(user: User, db: State) -> OwnClass {
  claim if succeeds {
    own_row(db, user) == Class { order_number: result.order_number, lesson: result.lesson }
      and db.order_numbered(result.order_number) is some(own)
      and result.order == class_order.for_reading(own, db.today())
  }

  claim if succeeds { result.has_begun == (db.classes.row(user.id) is not none) }

  Class { order_number, lesson } = class_of(db, user)
  order = reading_order(db, order_number)
  has_begun = db.classes.has(user.id)
  OwnClass { order_number, lesson, order, today_number: db.today_number(), has_begun }
}

// Until a teacher sets a lesson, they see lesson 1 of today's order.
pub fn class_of(db: State, user: User) -> Class {
  db.classes.get(user.id) else Class { order_number: db.today_number(), lesson: 1 }
}

pub fn reading_order(db: State, number: Int) -> Order {
  own = db.order_numbered(number) else fail calls.not_found("There's no such teaching order.")
  class_order.for_reading(own, db.today())
}

// `shown_order` is the number of the order that the teacher's screen had the class on.
export mutation reach(user: User, edit db: State, shown_order: Int, lesson: Lesson) {
  claim succeeds
    == (old db.today_number() > 0 and own_row(old db, user).order_number == shown_order)
  claim if succeeds {
    db.classes.row(user.id) == Class { order_number: shown_order, lesson }
  }

  check_is_still_on(db, user, shown_order)
  db.classes.put(user.id, Class { order_number: shown_order, lesson })
}

// `shown_missed` is what the teacher was told that the class would miss.
export mutation move(
  user: User,
  edit db: State,
  shown_order: Int,
  order_number: Int,
  lesson: Lesson,
  shown_missed: List<Item>,
) {
  spec was = own_row(old db, user)
  claim if succeeds {
    was.order_number == shown_order and db.classes.row(user.id) == Class { order_number, lesson }
  }

  // The teacher was told just what the class misses.
  claim if succeeds {
    db.order_numbered(was.order_number) is some(own)
      and db.orders.row(order_number) is some(adopted)
      and shown_missed == moving.missed(
        class_order.for_reading(own, db.today()),
        was.lesson,
        adopted.order,
        lesson,
      )
  }

  check_is_still_on(db, user, shown_order)
  if not (1 <= order_number <= db.today_number()) {
    fail calls.not_found("There's no such teaching order.")
  }

  next = db.orders.get(order_number) else panic("adopted orders are numbered from 1")
  class = mine(user, db)
  if moving.missed(class.order, class.lesson, next.order, lesson) != shown_missed {
    fail calls.invalid(
      "What your class would miss has changed, so it wasn't moved. Check it, and try again."
    )
  }

  db.classes.put(user.id, Class { order_number, lesson })
}

fn check_is_still_on(db: State, user: User, shown_order: Int) {
  if db.today_number() == 0 {
    fail calls.invalid("The committee hasn't adopted a teaching order yet.")
  }

  if class_of(db, user).order_number != shown_order {
    fail calls.invalid(
      "Your class is now on another order, so nothing was changed. Check it, and try again."
    )
  }
}

// The ids of the teachers whose classes would move to the plan by themselves, if it were adopted.
pub fn following_the_plan(db: State) -> List<Text> {
  claim every id: Text {
    result.has(id) == (db.classes.row(id) is some(class) and would_follow(db, class))
  }

  numbers = List.filled_by(db.today_number() + 1, number => number)
  last_lessons = numbers.map(number => last_lesson_to_follow(db, number))
  db.classes.all().keys().map(id => follower(db, id, last_lessons)).filter_map(id => id)
}

fn last_lesson_to_follow(db: State, number: Int) -> Int {
  own = db.order_numbered(number) else panic("adopted orders are numbered from 1")
  class_order.last_lesson_to_follow(own, db.plan)
}

fn follower(db: State, id: Str, last_lessons: [Int]) -> Text? {
  class = try db.classes.get(id)
  if class.lesson <= last_lessons[class.order_number] { Text(id) } else { none }
}

// ## What's proved

spec fn own_row(db: State, user: User) -> Class {
  db.classes.row(user.id) else Class { order_number: db.today_number(), lesson: 1 }
}

pub spec fn would_follow(db: State, class: Class) -> Bool {
  db.order_numbered(class.order_number) is some(own)
    and class_order.only_adds(own, db.plan, class.lesson)
}
