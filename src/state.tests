// These tests break each rule in `State.rules` on purpose. The mutations never do, so nothing else
// would notice if a rule were weakened or removed.
import ../share/order { sketch }

fn sample_state() -> State {
  var sample = State { order: sketch("a:1 m:2 p:3") }
  sample.drafts.insert(("ann", "1"), draft_by("ann"))
  sample.submissions.insert("1", sent_by("ann", "Mama."))
  sample
}

// Returns whether the rules let `user_id` make this edit.
fn is_allowed(user_id: Str, role: Int = 0, make_edit: fn(edit State)) -> Bool {
  before = sample_state()
  var after = copy before, tx = saved_state.fake_tx(user_id, Moment.epoch(), role)
  make_edit(edit after)
  saved_state.run_rules(before, after, edit tx)
  tx.broken_rule is none  // It's an Error, whose text() is the rule's message, or else its name.
}

test "only the committee can set someone else's name" {
  expect is_allowed("ann", current => current.names.put("ann", "Ann"))
  expect not is_allowed("bo", current => current.names.put("ann", "Ann"))
  expect is_allowed("bo", Role.committee.rank(), current => current.names.put("ann", "Ann"))
}

test "only its teacher moves a class to another lesson" {
  expect is_allowed("ann", current => current.classes.put("ann", 4))
  expect not is_allowed("bo", Role.admin.rank(), current => current.classes.put("ann", 4))
}

test "only the committee changes the teaching order" {
  role = each(Role.teacher, Role.author, Role.committee)
  is_changed = is_allowed("ann", role.rank(), current => { current.order = sketch("a:7") })
  expect is_changed == (role is :committee)
}

fn draft_by(author: Str) -> Private<SavedDraft> {
  Private(author, SavedDraft {
    story: Story { title: "Mama" },
    target: 1,
    saved_at: Moment.epoch(),
  })
}

test "only its author writes or deletes a draft" {
  (author, admin) = (Role.author.rank(), Role.admin.rank())
  expect is_allowed("ann", author, current => current.drafts.put(("ann", "2"), draft_by("ann")))
  expect is_allowed("ann", author, current => current.drafts.remove(("ann", "1")))
  expect not is_allowed("bo", current => current.drafts.put(("bo", "2"), draft_by("bo")))
  expect not is_allowed("bo", admin, current => current.drafts.put(("bo", "2"), draft_by("ann")))
  expect not is_allowed("bo", admin, current => current.drafts.put(("ann", "1"), draft_by("bo")))
  expect not is_allowed("bo", admin, current => current.drafts.remove(("ann", "1")))
}

fn sent_by(author: Str, text: Str, note: Note? = none) -> Private<Submission> {
  Private(author, Submission {
    story: Story { title: "Mama", text },
    sent_at: Moment.epoch(),
    note,
  })
}

fn may_save(user_id: Str, role: Role, id: Str, sent: Private<Submission>) -> Bool {
  is_allowed(user_id, role.rank(), current => current.submissions.put(id, sent))
}

test "only its author sends a story, or changes what was sent" {
  expect may_save("ann", :author, each("1", "2"), sent_by("ann", "Papa."))
  expect not may_save("kila", :committee, each("1", "2"), sent_by("ann", "Papa."))
  expect not may_save("kila", :committee, "1", sent_by("kila", "Mama."))
  expect not may_save("ruth", :teacher, "2", sent_by("ruth", "Mama."))
  expect not is_allowed("bo", Role.author.rank(), current => current.submissions.remove("1"))

  returned = sent_by("ann", "Mama.", note: "It's too short.")
  expect may_save("kila", :committee, "1", returned)
  expect not may_save("bo", :author, "1", returned)
}
