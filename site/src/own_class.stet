// What the screens say of the viewer's class and its order.
import ../../src/classes { OwnClass }

// The name of the class's order, unless that's today's.
pub fn earlier_order(class: OwnClass) -> Text? {
  if class.order_number == class.today_number { return none }
  if class.order_number == 0 { "an empty order" } else { "order {class.order_number}" }
}

// As in "Lesson 5 of order 1", if it follows a lesson.
pub fn of_order(class: OwnClass) -> Text {
  if earlier_order(class) is some(name) { " of {name}" } else { "" }
}

pub fn fits_no_lesson(class: OwnClass) -> Str {
  if earlier_order(class) is none { "Now fits no lesson" } else { "Fits no lesson" }
}

// A select's options for all the adopted orders, with the latest first.
pub view OrderOptions(class: OwnClass) {
  for number in List.filled_by(class.today_number, i => class.today_number - i) {
    <option value={number}>"Order {number}{remark(number, class)}"</option>
  }
}

fn remark(number: Int, class: OwnClass) -> Str {
  if number == class.today_number {
    " (today's)"
  } else if number == class.order_number {
    " (your class's)"
  } else {
    ""
  }
}
