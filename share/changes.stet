// How a plan differs from today's teaching order.
import ./order { Order }

// The letters have an order of their own, but the whole words don't.
pub fn are_any(today: Order, plan: Order) -> Bool {
  today.of_kind(:letter) != plan.of_kind(:letter)
    or not Set.of(today.of_kind(:word)).same_as(Set.of(plan.of_kind(:word)))
}
