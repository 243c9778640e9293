// The teaching order: the alphabet, the whole words, and the lesson that teaches each.

pub const max_lesson = 200

pub type Lesson = Int where 1 <= it <= max_lesson, "Choose a lesson from 1 to 200."

// The characters that something is written with, in their plain form. For ng, that's n and g.
pub type Spelling = List<Text> where it.size >= 1

pub table Kind | noun: Str {
  letter       | "letter"
  word         | "whole word"
}

// Something to teach. Its lesson is none until the committee has chosen one.
pub data Item { kind: Kind, spelling: Spelling, lesson: Lesson? }

pub fn Item.text(self) -> Text { @spelling.join("") }

// The letters among the items are in the alphabet's order.
pub data Order { items: List<Item> = [] }
