// The teaching orders that have been adopted, which everyone who has signed in may read.
import calls
import server/backend { User }
import ../share/order { Order }
import ./access
import ./classes
import ./state { Adopted, State }

pub data OpenOrder { number: Int, order: Order, adopted_at: Moment }

// Without a number, a teacher gets their class's order, and anyone who writes gets today's. That's
// none if it was never adopted, as in a new project.
export query open(user: User, db: State, number: Int?) -> OpenOrder? {
  usual = if access.is_author(user) {
    db.today_number()
  } else {
    classes.class_of(db, user).order_number
  }

  wanted = number else usual
  if db.orders.get(wanted) is some(Adopted { order, at }) {
    return OpenOrder { number: wanted, order, adopted_at: at }
  }

  if number is not none { fail calls.not_found("There's no such teaching order.") }
  none
}
