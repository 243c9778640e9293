// What a class's own teaching order means for it, once the committee has adopted others.
import ./order { Item, Lesson, Order, max_lesson }
import ./reading { has_come }

// The order that a class's books are checked with. Today's other letters are in it with no lesson,
// so knowing m and b never counts as knowing a new mb.
pub fn for_reading(own: Order, today: Order) -> Order {
  // Nothing of its own is lost, and nothing more is taught.
  claim every item in own.items { result.items.has(item) }
  claim every item in result.items {
    own.items.has(item)
      or (item.lesson is none and has_letter(today, item) and not has_letter(own, item))
  }

  claim every item in today.items {
    if item.kind is :letter { has_letter(result, item) }
  }

  known = Set.of(own.of_kind(:letter).map(letter => letter.spelling))
  lacking = today.items.filter(item => item.kind is :letter and not known.has(item.spelling))
  Order { items: own.items + lacking.map(letter => Item { ..letter, lesson: none }) }
}

// A class that's at this lesson of `own`, or an earlier one, moves to `next` by itself. It's 0 if
// none does.
pub fn last_lesson_to_follow(own: Order, next: Order) -> Int {
  claim every reached: Lesson { (reached <= result) == only_adds(own, next, reached) }

  (had, has) = (Set.of(own.items), Set.of(next.items))
  if own.items.any(item => item.lesson is not none and not has.has(item)) { return 0 }

  var last = max_lesson
  for item in next.items {
    if item.lesson is some(lesson) and not had.has(item) { last = min(last, lesson - 1) }
  }

  last
}

// ## What's proved

spec fn has_letter(order: Order, letter: Item) -> Bool {
  letter.kind is :letter
    and (any item in order.items { item.kind is :letter and item.spelling == letter.spelling })
}

// Everything that has a lesson keeps it, and nothing else is taught in one that has been reached.
pub spec fn only_adds(own: Order, next: Order, reached: Lesson) -> Bool {
  (every item in own.items { item.lesson is none or next.items.has(item) })
    and (every item in next.items { own.items.has(item) or not has_come(item.lesson, reached) })
}
