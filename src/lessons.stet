// Today's teaching order, which everyone may see, and the committee's changes, which go in its
// plan.
import calls { Seen }
import unicode
import server/backend { Staff, User }
import ../share/characters { apostrophe }
import ../share/order {
  Item, Kind, Lesson, Order, Spelling, has_no_repeats, max_lesson, needs_confirming,
}
import ../share/words
import ./state { State }

// Each book keeps a copy of the order, and each approval carries one, so it can't be allowed to
// grow without limit.
const max_items = 600
const max_accents = 6

table max_characters(kind: Kind) -> Int {
  :letter => 6
  :word   => 40
}

export query order(_: User, db: State) -> Order { db.today() }

// `text` may list several, with spaces, commas or semicolons between them.
export mutation add(
  _: Staff,
  edit db: State,
  kind: Kind,
  text: Text,
  lesson: Lesson?,
  is_confirmed: Bool = false,
) {
  claim changes_only_the_plan(old db, db)

  db.plan = with_added(copy db.plan, kind, text, lesson, is_confirmed)
}

fn with_added(
  take current: Order,
  kind: Kind,
  text: Str,
  lesson: Lesson?,
  is_confirmed: Bool = false,
) -> Order {
  claim if succeeds and has_no_repeats(current.items) { has_no_repeats(result.items) }

  size_before = current.items.size
  for written in unicode.split_where(text, c => c.is_space() or c is ',' | ';') {
    spelling = Spelling.of(characters.spelling_of(written)) else continue
    item = Item { kind, spelling, lesson }
    if reason_not_to_add(current, item) is some(reason) {
      fail calls.invalid(reason, field: "text")
    }

    current.items.push(item)
  }

  if current.items.size == size_before { fail calls.invalid("Enter a {kind.noun}.", field: "text") }
  if kind is :letter and not is_confirmed { check_letters_look_right(current.items[size_before..]) }
  current
}

// a: is a fair letter. But if <ng> were added by mistake, ng would still be read as n and g.
fn check_letters_look_right(letters: [Item]) {
  odd = letters
    .map(letter => letter.text())
    .filter(it => characters.has_punctuation_or_math_sign(it))
  if odd.is_empty() { return }

  names = odd.map(text => Text("“{text}”")).join(" and ")
  fail calls.invalid("Punctuation or a sign would be part of {names}.").with_code(needs_confirming)
}

fn reason_not_to_add(current: Order, item: Item) -> Text? {
  (kind, text) = (item.kind, item.text())
  if item.spelling.size > max_characters(kind) {
    "A {kind.noun} can have up to {max_characters(kind)} characters. Put a space after each {kind.noun}."
  } else if item.spelling.any(character => character.char_count() > 1 + max_accents) {
    "A character can have up to {max_accents} accents."
  } else if current.position(kind, text) is not none {
    "The {kind.noun} “{text}” is already listed."
  } else if kind is :word and not is_one_word(current, text) {
    glottal_stop = Item { kind: :letter, spelling: [apostrophe], lesson: none }
    if is_one_word(Order { items: current.items + [glottal_stop] }, text) {
      "“{text}” has a glottal stop that isn't in the alphabet. Add the letter {apostrophe} first."
    } else {
      "“{text}” isn't one word. Leave out the punctuation."
    }
  } else if current.items.size >= max_items {
    "There can be up to {max_items} letters and whole words in all."
  } else {
    none
  }
}

fn is_one_word(current: Order, text: Str) -> Bool {
  words.find(current, text).words.first()?.plain() == text
}

export mutation set_lesson(_: Staff, edit db: State, seen: Seen<Item>, lesson: Lesson?) {
  claim changes_only_the_plan(old db, db)

  position = position_of_seen(db.plan, seen)
  db.plan.items[position].lesson = lesson
}

export mutation remove(_: Staff, edit db: State, seen: Seen<Item>) {
  claim changes_only_the_plan(old db, db)

  position = position_of_seen(db.plan, seen)
  _ = db.plan.items.remove(position)
}

// Moves a letter within the alphabet, to just before another or else to the end.
export mutation move_letter(_: Staff, edit db: State, letter: Text, before: Text?) {
  claim changes_only_the_plan(old db, db)

  from = position_of(db.plan, :letter, letter)
  moved = db.plan.items.remove(from)
  to = if before is some(next) { position_of(db.plan, :letter, next) } else { db.plan.items.size }
  db.plan.items.insert(to, moved)
}

fn position_of(current: Order, kind: Kind, text: Str) -> Size {
  current.position(kind, text) else fail calls.not_found("Someone has removed that {kind.noun}.")
}

fn position_of_seen(current: Order, seen: Seen<Item>) -> Size {
  position = position_of(current, seen.value.kind, seen.value.text())
  seen.check_unchanged(current.items[position])
  position
}

// Makes `lesson` an empty one, by moving it and those after it one later.
// allow(mass-assignment): `seen` is only compared.
export mutation insert_lesson(_: Staff, edit db: State, seen: Seen<Order>, lesson: Lesson) {
  claim changes_only_the_plan(old db, db)

  seen.check_unchanged(db.plan)
  renumber(edit db.plan, lesson, 1)
}

// Closes the gap that an empty lesson leaves.
// allow(mass-assignment): `seen` is only compared.
export mutation remove_lesson(_: Staff, edit db: State, seen: Seen<Order>, lesson: Lesson) {
  claim changes_only_the_plan(old db, db)

  seen.check_unchanged(db.plan)
  if not db.plan.taught_in(lesson).is_empty() {
    fail calls.invalid("Move everything out of lesson {lesson} first.")
  }

  renumber(edit db.plan, lesson, -1)
}

fn renumber(edit current: Order, first: Lesson, step: Int) {
  for edit item in current.items {
    if item.lesson is some(lesson) and lesson >= first {
      item.lesson =
        Lesson.of(lesson + step) else fail calls.invalid("There can be up to {max_lesson} lessons.")
    }
  }
}

// ## What's proved

// privacy.stet proves that the plan itself tells teachers and authors nothing.
spec fn changes_only_the_plan(before: State, after: State) -> Bool {
  identical(after, State { ..before, plan: after.plan })
}
