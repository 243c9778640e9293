import ./order { sketch }
import ./story { Story }

test "a letter that only today's order has is never read as its parts" {
  (own, today) = (sketch("a:1 b:2 m:1 u:1 q:3", "mambu:9"), sketch("a:5 b mb:1 m u", "bam:1"))
  expect for_reading(own, today) == Order { items: own.items + sketch("mb").items }
  lessons =
    ["bam", "mba", "mambu"].map(title => Story { title }.earliest_lesson(for_reading(own, today)))
  expect lessons == [some(2), none, some(9)]
}

test "a class follows only additions that are after its lesson" {
  own = sketch("a:1 m:5 y", "ma:3")
  expect last_lesson_to_follow(own, sketch("m:5 a:1 q", "ma:3 am")) == max_lesson
  expect last_lesson_to_follow(own, sketch("a:1 m:5 y:7", "ma:3")) == 6
  expect last_lesson_to_follow(own, sketch("a:1 m:5 y:7", "ma:3 a:4")) == 3
  expect last_lesson_to_follow(own, sketch("a:1 m:5 y:1", "ma:3")) == 0
  expect last_lesson_to_follow(own, sketch(each("a:1 m:6", "a:1 m", "a:1"), "ma:3")) == 0
  expect last_lesson_to_follow(own, sketch("a:1 m:5 ma:3")) == 0
}
