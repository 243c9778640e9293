// What the screens say of the viewer's class and its order.
import ../../src/classes { OwnClass }

pub fn is_behind(class: OwnClass) -> Bool { class.order_number != class.today_number }

pub fn order_name(class: OwnClass) -> Text {
  if class.order_number == 0 { "an empty order" } else { "order {class.order_number}" }
}

// As in "Lesson 5 of order 1", if it follows a lesson.
pub fn of_order(class: OwnClass) -> Text {
  if is_behind(class) { " of {order_name(class)}" } else { "" }
}

pub fn fits_no_lesson(class: OwnClass) -> Str {
  if is_behind(class) { "Fits no lesson" } else { "Now fits no lesson" }
}

// A select's options for all the adopted orders, with the latest first.
pub view OrderOptions(class: OwnClass) {
  for number in List.filled_by(class.today_number, i => class.today_number - i) {
    <option value={number}>"Order {number}{remark(number, class)}"</option>
  }
}

fn remark(number: Int, class: OwnClass) -> Str {
  if number == class.today_number {
    " (today's)"
  } else if number == class.order_number {
    " (your class's)"
  } else {
    ""
  }
}
