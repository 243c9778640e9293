// The teaching order.

pub const max_lesson = 200

pub type Lesson = Int where 1 <= it <= max_lesson, "Choose a lesson from 1 to 200."
