// These tests break each rule in `State.rules` on purpose. The mutations never do, so nothing else
// would notice if a rule were weakened or removed.
import ../share/order { sketch }

// Returns whether the rules let `user_id` make this edit.
fn is_allowed(user_id: Str, role: Int = 0, make_edit: fn(edit State)) -> Bool {
  before = State {}
  var after = copy before, tx = saved_state.fake_tx(user_id, Moment.epoch(), role)
  make_edit(edit after)
  saved_state.run_rules(before, after, edit tx)
  tx.broken_rule is none  // It's an Error, whose text() is the rule's message, or else its name.
}

test "only the committee can set someone else's name" {
  expect is_allowed("ann", current => current.names.put("ann", "Ann"))
  expect not is_allowed("bo", current => current.names.put("ann", "Ann"))
  expect is_allowed("bo", Role.committee.rank(), current => current.names.put("ann", "Ann"))
}

test "only its teacher moves a class to another lesson" {
  expect is_allowed("ann", current => current.classes.put("ann", 4))
  expect not is_allowed("bo", Role.admin.rank(), current => current.classes.put("ann", 4))
}

test "only the committee changes the teaching order" {
  role = each(Role.teacher, Role.author, Role.committee)
  is_changed = is_allowed("ann", role.rank(), current => { current.order = sketch("a:7") })
  expect is_changed == (role is :committee)
}
