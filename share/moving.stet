// What a class would miss if its teacher moved it to another order. Here `own` is the order that
// its books are checked with, and `reached` is its lesson in that.
import ./order { Item, Lesson, Order }
import ./reading { can_read_text, has_come }
import ./words

// What `next` teaches by this lesson that the class doesn't know.
pub fn missed(own: Order, reached: Lesson, next: Order, lesson: Lesson) -> List<Item> {
  claim every item in result {
    next.items.has(item) and is_missed(own, reached, item, lesson)
  }

  claim every item in next.items {
    if is_missed(own, reached, item, lesson) { result.has(item) }
  }

  next.items.filter(item => item.is_taught_by(lesson) and not knows(own, reached, item))
}

pub fn suggested_lesson(own: Order, reached: Lesson, next: Order) -> Lesson {
  // Nothing is missed, unless there's no lesson without a miss.
  claim result == 1 or (result <= next.last_lesson() and misses_nothing(own, reached, next, result))

  // The class is put back no further than it has to be.
  claim every later: Lesson {
    if result < later <= next.last_lesson() { not misses_nothing(own, reached, next, later) }
  }

  var latest = next.last_lesson()
  for item in next.items {
    lesson = item.lesson else continue
    if item.is_taught_by(latest) and not knows(own, reached, item) { latest = lesson - 1 }
  }

  Lesson(max(latest, 1))
}

fn knows(own: Order, reached: Lesson, item: Item) -> Bool {
  claim result == is_known(own, reached, item)

  was_taught = own.items.any(mine => {
    mine.kind == item.kind and mine.spelling == item.spelling and mine.is_taught_by(reached)
  })

  was_taught or (item.kind is :word and can_read(own, reached, item.text()))
}

fn can_read(own: Order, reached: Lesson, text: Str) -> Bool {
  claim result == can_read_text(own, text, reached)

  proof reading.found_words_decide(own, text)
  reading.earliest_lesson(words.find(own, text).words) is some(lesson) and lesson <= reached
}

// ## What's proved

// The class has been taught it, or it's a whole word that they can read anyway.
spec fn is_known(own: Order, reached: Lesson, item: Item) -> Bool {
  (any mine in own.items {
    mine.kind == item.kind and mine.spelling == item.spelling and has_come(mine.lesson, reached)
  }) or (item.kind is :word and can_read_text(own, item.text(), reached))
}

spec fn is_missed(own: Order, reached: Lesson, item: Item, lesson: Lesson) -> Bool {
  has_come(item.lesson, lesson) and not is_known(own, reached, item)
}

spec fn misses_nothing(own: Order, reached: Lesson, next: Order, lesson: Lesson) -> Bool {
  every item in next.items { not is_missed(own, reached, item, lesson) }
}
