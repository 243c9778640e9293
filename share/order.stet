// The teaching order: the alphabet, the whole words, and the lesson that teaches each.
import json { Json }

pub const max_lesson = 200

pub type Lesson = Int where 1 <= it <= max_lesson, "Choose a lesson from 1 to 200."

pub fn lessons_through(last: Int) -> List<Lesson> {
  List.filled_by(min(last, max_lesson), i => Lesson(i + 1))
}

// The characters that something is written with, in their plain form. For ng, that's n and g.
pub type Spelling = List<Text> where it.size >= 1

pub table Kind | noun: Str {
  letter       | "letter"
  word         | "whole word"
}

// Something to teach. Its lesson is none until the committee has chosen one.
pub data Item { kind: Kind, spelling: Spelling, lesson: Lesson? }

pub fn Item.text(self) -> Text { @spelling.join("") }

// Something with no lesson is never taught. `lesson` may be 0, which comes before them all.
pub fn Item.is_taught_by(self, lesson: Int) -> Bool { @lesson is some(taught) and taught <= lesson }

// The code of a refusal to add letters, if the member has only to confirm that they're meant.
pub const needs_confirming = "needs_confirming"

// The letters among the items are in the alphabet's order.
pub data Order { items: List<Item> = [] }

// Everyone who has signed in may see all of it.
pub Order is Json

pub fn Order.of_kind(self, kind: Kind) -> List<Item> { @items.filter(item => item.kind == kind) }

pub fn Order.alphabet(self) -> List<Text> { @of_kind(:letter).map(letter => letter.text()) }

pub fn Order.position(self, kind: Kind, text: Str) -> Size? {
  @items.find_where(item => item.kind == kind and item.text() == text)
}

// A letter and a whole word may be spelled the same.
pub fn Order.lists_each_once(self) -> Bool {
  claim result == has_no_repeats(@items)

  var positions = Map<(Kind, Text), Size>()
  for i, item in @items {
    invariant has_no_repeats(@items[..i])
    invariant every name, at in positions {
      at < i and name.0 == @items[at].kind and name.1 == @items[at].spelling.join("")
    }

    invariant every earlier in @items[..i] {
      positions.has((earlier.kind, earlier.spelling.join("")))
    }

    if positions.put((item.kind, item.text()), i) is not none { return false }
  }

  true
}

// The letters come first, and then the whole words.
pub fn Order.taught_in(self, lesson: Lesson?) -> List<Item> {
  @items.filter(item => item.lesson == lesson).sorted_by(item => Int(item.kind))
}

pub fn Order.taught_by(self, lesson: Lesson) -> List<Item> {
  @items.filter(item => item.is_taught_by(lesson)).sorted_by(item => Int(item.kind))
}

// This is 0 while nothing has a lesson.
pub fn Order.last_lesson(self) -> Int { @items.map(item => item.lesson else 0).max() else 0 }

// ## What's proved

pub spec fn are_alike(a: Item, b: Item) -> Bool {
  a.kind == b.kind and a.spelling.join("") == b.spelling.join("")
}

pub spec fn has_no_repeats(items: [Item]) -> Bool {
  every j in 0..items.size {
    every i in 0..j { not are_alike(items[i], items[j]) }
  }
}
