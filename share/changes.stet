// How a plan differs from today's teaching order.
import ./order { Item, Lesson, Order }

// The letters have an order of their own, but the whole words don't.
pub fn are_any(today: Order, plan: Order) -> Bool {
  today.of_kind(:letter) != plan.of_kind(:letter)
    or not Set.of(today.of_kind(:word)).same_as(Set.of(plan.of_kind(:word)))
}

pub type Change = added(Item) | removed(Item) | moved(Item, to: Lesson?)

pub fn to_items(today: Order, plan: Order) -> List<Change> {
  had = Map.of(today.items, item => ((item.kind, item.text()), item))
  kept = Set.of(plan.items.map(item => (item.kind, item.text())))
  var changes = List<Change>()
  for item in plan.items {
    match had.get((item.kind, item.text())) {
      none => changes.push(:added(item))
      some(was) => if was.lesson != item.lesson { changes.push(:moved(was, item.lesson)) }
    }
  }

  for item in today.items {
    if not kept.has((item.kind, item.text())) { changes.push(:removed(item)) }
  }

  changes
}

// Whether the letters that are in both come in another order.
pub fn is_alphabet_rearranged(today: Order, plan: Order) -> Bool {
  (before, after) = (today.alphabet(), plan.alphabet())
  before.filter(letter => after.has(letter)) != after.filter(letter => before.has(letter))
}
