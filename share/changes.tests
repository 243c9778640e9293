import ./order { Kind, sketch }

test "a letter and a whole word that are spelled the same change separately" {
  (today, plan) = (sketch("a:1 i:2 y", "a:3"), sketch("a:1 y:4", "i:2 a"))
  expect to_items(today, plan) == [
    :moved(today.items[2], 4),
    :added(plan.items[2]),
    :moved(today.items[3], none),
    :removed(today.items[1]),
  ]
  expect not is_alphabet_rearranged(today, plan)
}

type Name = a | n
type Sketch = List<(Kind, Name, Bool)> where it.size <= 4

fn order_of(parts: Sketch) -> Order {
  var order = Order {}
  for (kind, name, is_taught) in parts {
    item = Item { kind, spelling: [name.name], lesson: if is_taught { 1 } else { none } }
    if order.position(kind, name.name) is none { order.items.push(item) }
  }

  order
}

test "a plan can be adopted just when it has a change to show" (first: Sketch, second: Sketch) {
  today = order_of(first)
  for plan in [order_of(second), Order { items: today.items.reversed() }] {
    is_shown = not to_items(today, plan).is_empty() or is_alphabet_rearranged(today, plan)
    expect are_any(today, plan) == is_shown
  }
}
