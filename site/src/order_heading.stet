// The heading of Lessons, with the size of the order that's shown.
import ../../share/order { Order }

pub view OrderHeading(order: Order) {
  <hgroup>
    <h1>"Alphabet and lessons"</h1>
    <p>
      "{order.of_kind(:letter).size.with_noun("letter", "letters")} and "
      "{order.of_kind(:word).size.with_noun("whole word", "whole words")}, "
      "in {order.last_lesson().with_noun("lesson", "lessons")}"
    </p>
  </hgroup>
}
