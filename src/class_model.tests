// Compares plans, orders and classes with a plain model, after each step of a generated history.
import calls { Seen }
import server/scenarios { TestClient, kill, start }
import ../share/moving
import ../share/order { Kind, Lesson }
import ./account { joined, signed_in }
import ./classes { move_class, place_of, reach_lesson }
import ./drafts { submit, write }
import ./lessons { planned, teach }
import ./library
import ./main { play }
import ./orders
import ./plan { adopt_plan, seen_plan }
import ./review { approve }

// These are three letters and a whole word. The letter a is always in lesson 1.
type Thing = n | g | ng | nga
type EarlyLesson = Int where 1 <= it <= 4
type Slot = unlisted | listed(EarlyLesson?)

const never_taught = 99

data ModelOrder { slots: List<Slot> }

fn ModelOrder.lesson_of(self, thing: Thing) -> Int {
  if @slots[Int(thing)] is :listed(some(lesson)) { lesson } else { never_taught }
}

// The library has the books "na", "ga" and "nga".
fn ModelOrder.book_lessons(self, today: ModelOrder) -> List<Int> {
  (n, g) = (@lesson_of(:n), @lesson_of(:g))
  has_ng = [self, today].any(order => order.slots[Int(Thing.ng)] is not :unlisted)
  [n, g, min(@lesson_of(:nga), if has_ng { @lesson_of(:ng) } else { max(n, g) })]
}

data ModelClass { number: Int, lesson: Int }
data Model { orders: List<ModelOrder>, plan: ModelOrder, classes: List<ModelClass?> }

fn Model.today(self) -> ModelOrder { @orders[@orders.size - 1] }

fn Model.class(self, who: Int) -> ModelClass {
  @classes[who] else ModelClass { number: @orders.size, lesson: 1 }
}

fn Model.would_follow(self, class: ModelClass) -> Bool {
  Thing.all.all(thing => {
    (own, next) = (@orders[class.number - 1].lesson_of(thing), @plan.lesson_of(thing))
    if own == never_taught { next > class.lesson } else { next == own }
  })
}

fn Model.missed(self, class: ModelClass, next: ModelOrder, lesson: Int) -> List<Text> {
  own = @orders[class.number - 1]
  missed = Thing.all.filter(thing => {
    known_from = if thing is :nga { own.book_lessons(@today())[2] } else { own.lesson_of(thing) }
    next.lesson_of(thing) <= lesson and known_from > class.lesson
  })

  missed.map(thing => Text(thing.name)).sorted()
}

type Who = Int where 0 <= it <= 1

type Step =
  | plan(Thing, Slot)
  | plan_and_adopt(Thing, Slot)
  | discard
  | reach(Who, EarlyLesson)
  | move(Who, order: u8, EarlyLesson)
  | crash

type Steps = List<Step> where it.size <= 14

test "each class is where a plain model puts it, and has the same books" (steps: Steps)
    with scenarios {
  set_time_limit(5m)
  play(() => {
    (admin, teachers) = (signed_in("admin"), [joined("ruth"), joined("peter")])
    teach(admin, "a:1 n:1 g:2")
    for text in ["na", "ga", "nga"] {
      id = write(admin, "A", "")
      submit(admin, id, text)
      approve(admin, id)
    }

    reach_lesson(teachers[0], 2)
    first = ModelOrder { slots: [:listed(1), :listed(2), :unlisted, :unlisted] }
    var model = Model {
      orders: [first],
      plan: first,
      classes: [ModelClass { number: 1, lesson: 2 }, none],
    }

    for step in steps {
      take_step(admin, teachers, edit model, step)
      check_effects(admin, model)
      for who, teacher in teachers { check_class(teacher, model, model.class(who)) }
    }
  })
}

fn take_step(admin: TestClient, teachers: [TestClient], edit model: Model, step: Step) {
  match step {
    :plan(thing, slot) => change_plan(admin, edit model, thing, slot)
    :plan_and_adopt(thing, slot) => {
      change_plan(admin, edit model, thing, slot)
      if not has_changes(admin, model) { return }
      adopt_plan(admin)
      for who in 0..model.classes.size {
        if model.classes[who] is some(class) and model.would_follow(class) {
          model.classes[who] = ModelClass { ..class, number: model.orders.size + 1 }
        }
      }

      model.orders.push(model.plan)
    }
    :discard => {
      if has_changes(admin, model) { admin.send(Server.plan.discard(seen_plan(admin))) }
      model.plan = model.today()
    }
    :reach(who, lesson) => {
      reach_lesson(teachers[who], Lesson(lesson))
      model.classes[who] = ModelClass { ..model.class(who), lesson }
    }
    :move(who, order, lesson) => {
      number = Int(order) % model.orders.size + 1
      check_advice(teachers[who], model, model.class(who), number)
      move_class(teachers[who], number, Lesson(lesson))
      model.classes[who] = ModelClass { number, lesson }
    }
    :crash => {
      kill()
      start([])
    }
  }
}

// The alphabet is kept in Thing's order, so that it's never rearranged.
fn change_plan(admin: TestClient, edit model: Model, thing: Thing, slot: Slot) {
  (kind, current) = (if thing is :nga { Kind.word } else { Kind.letter }, planned(admin))
  if current.position(kind, thing.name) is some(at) {
    admin.send(Server.lessons.remove(Seen.of(current.items[at])))
  }

  if slot is :listed(lesson) {
    admin.send(Server.lessons.add(kind, thing.name, lesson.map(it => Lesson(it))))
  }

  model.plan.slots[Int(thing)] = slot
  for letter in [Thing.n, :g, :ng] {
    if model.plan.slots[Int(letter)] is :unlisted { continue }
    admin.send(Server.lessons.move_letter(letter.name, none))
  }
}

fn has_changes(admin: TestClient, model: Model) -> Bool {
  answer = admin.send(Server.plan.has_changes())
  expect answer == (model.plan != model.today())
  answer
}

fn check_effects(admin: TestClient, model: Model) {
  effects = admin.send(Server.plan.effects())
  expect effects.classes_left
    == model.classes.count(it => it is some(class) and not model.would_follow(class))
  (now, next) = (model.today().book_lessons(model.today()), model.plan.book_lessons(model.plan))
  expect effects.books.map(book => (number_of(book.today), number_of(book.planned)))
    == List.filled_by(3, i => (now[i], next[i])).filter(both => both.0 != both.1)
}

fn number_of(lesson: Lesson?) -> Int {
  if lesson is some(number) { number } else { never_taught }
}

fn check_class(teacher: TestClient, model: Model, class: ModelClass) {
  expect place_of(teacher) == (class.number, class.lesson)
  expect teacher.send(Server.library.books(class.number)).map(book => number_of(book.earliest))
    == model.orders[class.number - 1].book_lessons(model.today())
}

fn check_advice(teacher: TestClient, model: Model, class: ModelClass, number: Int) {
  own = teacher.send(Server.classes.mine())
  next = teacher.send(Server.orders.open(number))?.order else panic("it has been adopted")
  var suggested = 1
  for lesson in 1..=4 {
    expected = model.missed(class, model.orders[number - 1], lesson)
    found = moving.missed(own.order, own.lesson, next, Lesson(lesson))
    expect found.map(item => item.text()).sorted() == expected
    if expected.is_empty() and lesson <= next.last_lesson() { suggested = lesson }
  }

  expect moving.suggested_lesson(own.order, own.lesson, next) == suggested
}
