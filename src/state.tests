// These tests break each rule in `State.rules` on purpose. The mutations never do, so nothing else
// would notice if a rule were weakened or removed.
import ../share/order { sketch }

fn sample_state() -> State {
  var sample = State {}
  force_order(edit sample, 1, sketch("a:1 m:2 p:3"))
  sample.classes.insert("ruth", Class { order_number: 1, lesson: 3 })
  sample.drafts.insert(("ann", "1"), draft_by("ann"))
  sample.submissions.insert("1", sent_by("ann", "Mama."))
  force_edition(edit sample, "9", 1, edition_of("Papa.", 3))
  sample
}

fn force_order(edit current: State, number: Int, order: Order) {
  current.orders.put(number, Adopted { order, at: Moment.epoch() })
}

// Returns whether the rules let `user_id` make this edit.
fn is_allowed(user_id: Str, role: Int = 0, make_edit: fn(edit State)) -> Bool {
  is_allowed_in(sample_state(), user_id, role, make_edit)
}

fn is_allowed_in(before: State, user_id: Str, role: Int, make_edit: fn(edit State)) -> Bool {
  var after = copy before, tx = saved_state.fake_tx(user_id, Moment.epoch(), role)
  make_edit(edit after)
  saved_state.run_rules(before, after, edit tx)
  tx.broken_rule is none  // It's an Error, whose text() is the rule's message, or else its name.
}

test "only the committee can set someone else's name" {
  expect is_allowed("ann", current => current.names.put("ann", "Ann"))
  expect not is_allowed("bo", current => current.names.put("ann", "Ann"))
  expect is_allowed("bo", Role.committee.rank(), current => current.names.put("ann", "Ann"))
}

test "only its teacher moves a class to another lesson" {
  // Nothing is taught after lesson 3, so only the lesson would change.
  (id, class) = (each("ann", "ruth"), Class { order_number: 1, lesson: 4 })
  expect is_allowed(id, current => current.classes.put(id, class))
  expect not is_allowed("bo", Role.admin.rank(), current => current.classes.put(id, class))
  expect not committee_may(current => current.classes.remove("ruth"))
  expect not committee_may(current => {
    force_order(edit current, 2, sketch("a:1 m:2 p:3"))
    current.classes.put("ruth", Class { order_number: 2, lesson: 4 })
  })
}

test "only its teacher changes what a class was taught" {
  next = each("a:1 m:2 p:3 k:4", "a:1 m:2 p:3 k:3", "a:1 m:2 p:4")
  is_saved = committee_may(current => {
    force_order(edit current, 2, sketch(next))
    current.classes.put("ruth", Class { order_number: 2, lesson: 3 })
  })

  expect is_saved == next.ends_with("k:4")
}

test "a class's order has been adopted" {
  class = Class { order_number: each(-1, 2), lesson: 1 }
  expect not is_allowed("ann", current => current.classes.put("ann", class))
}

test "only the committee changes the teaching order" {
  role = each(Role.teacher, Role.author, Role.committee)
  is_changed = is_allowed("ann", role.rank(), current => { current.plan = sketch("a:7") })
  expect is_changed == (role is :committee)
  is_adopted =
    is_allowed("ann", role.rank(), current => force_order(edit current, 2, sketch("a:7")))
  expect is_adopted == (role is :committee)
}

test "an upgrade may number the order that's in use, but no other" {
  (saved, numbered, planned) =
    (sketch("a:1"), sketch(each("a:1", "a:2")), sketch(each("a:1", "a:2")))
  is_saved = is_allowed_in(State { unnumbered_order: saved }, "", 0, current => {
    force_order(edit current, 1, numbered)
    current.plan = planned
  })

  expect is_saved == (numbered == saved and planned == saved)
}

test "an adopted order never changes" {
  expect not committee_may(current => force_order(edit current, 1, sketch("a:7")))
  expect not committee_may(current => { current.unnumbered_order = sketch("a:7") })
  expect not committee_may(current => current.orders.remove(1))
}

test "adopted orders are numbered from 1" {
  number = each(-1, 0, 2, 3)
  expect committee_may(current => force_order(edit current, number, sketch("a:7"))) == (number == 2)
}

test "a letter or whole word is listed once" {
  expect committee_may(current => { current.plan = sketch("a:1 n:2 na", words: "a:3 na") })
  for repeated in [sketch("a:1 n:2 a:3"), sketch("ng ng"), sketch("a", words: "na:1 an na")] {
    expect not committee_may(current => { current.plan = repeated })
    expect not committee_may(current => force_order(edit current, 2, repeated))
  }
}

fn draft_by(author: Str) -> Private<SavedDraft> {
  Private(author, SavedDraft {
    story: Story { title: "Mama" },
    target: 1,
    saved_at: Moment.epoch(),
  })
}

test "only its author writes or deletes a draft" {
  (author, admin) = (Role.author.rank(), Role.admin.rank())
  expect is_allowed("ann", author, current => current.drafts.put(("ann", "2"), draft_by("ann")))
  expect is_allowed("ann", author, current => current.drafts.remove(("ann", "1")))
  expect not is_allowed("bo", current => current.drafts.put(("bo", "2"), draft_by("bo")))
  expect not is_allowed("bo", admin, current => current.drafts.put(("bo", "2"), draft_by("ann")))
  expect not is_allowed("bo", admin, current => current.drafts.put(("ann", "1"), draft_by("bo")))
  expect not is_allowed("bo", admin, current => current.drafts.remove(("ann", "1")))
}

fn sent_by(author: Str, text: Str, note: Note? = none) -> Private<Submission> {
  Private(author, Submission {
    story: Story { title: "Mama", text },
    sent_at: Moment.epoch(),
    note,
  })
}

fn may_save(user_id: Str, role: Role, id: Str, sent: Private<Submission>) -> Bool {
  is_allowed(user_id, role.rank(), current => current.submissions.put(id, sent))
}

test "only its author sends a story, or changes what was sent" {
  expect may_save("ann", :author, each("1", "2"), sent_by("ann", "Papa."))
  expect not may_save("kila", :committee, each("1", "2"), sent_by("ann", "Papa."))
  expect not may_save("kila", :committee, "1", sent_by("kila", "Mama."))
  expect not may_save("ruth", :teacher, "2", sent_by("ruth", "Mama."))
  expect not is_allowed("bo", Role.author.rank(), current => current.submissions.remove("1"))

  returned = sent_by("ann", "Mama.", note: "It's too short.")
  expect may_save("kila", :committee, "1", returned)
  expect not may_save("bo", :author, "1", returned)
}

// ## Publishing

fn edition_of(text: Str, lesson: Lesson, letters: Str = "a:1 m:2 p:3") -> Edition {
  Edition {
    story: Story { title: "Mama", text },
    order: sketch(letters),
    lesson,
    author_id: "ann",
    approver_id: "kila",
    approved_at: Moment.epoch(),
  }
}

fn force_edition(edit current: State, id: Str, number: Int, edition: Edition) {
  current.editions.put((id, number), edition)
  current.books.put(id, Book { latest: number })
}

fn committee_may(make_edit: fn(edit State)) -> Bool {
  is_allowed("kila", Role.committee.rank(), make_edit)
}

fn may_publish(id: Str, number: Int, edition: Edition) -> Bool {
  committee_may(current => force_edition(edit current, id, number, edition))
}

test "a published story keeps its text and teaching order" {
  expect not may_publish("9", 1, edition_of("Mama.", 2))
  expect not committee_may(current => current.editions.remove(("9", 1)))

  number = each(1, 2)
  is_saved = committee_may(current => {
    force_order(edit current, 2, sketch("a:1 m:2 p:5"))
    force_edition(edit current, "9", number, edition_of("Papa.", 5, "a:1 m:2 p:5"))
  })

  expect is_saved == (number == 2)
}

test "a book never loses an edition" {
  expect not committee_may(current => current.books.remove("9"))
  expect not committee_may(current => current.books.put("9", Book { latest: each(0, 2) }))
}

test "only the committee publishes or withdraws a book" {
  (role, edition) = (each(Role.author, Role.committee), edition_of("Mama.", 2))
  withdrawn = Book { latest: 1, withdrawn_through: 1 }
  expect is_allowed("kila", role.rank(), current => current.editions.put(("1", 1), edition))
    == (role is :committee)
  expect is_allowed("kila", role.rank(), current => current.books.put("9", withdrawn))
    == (role is :committee)
  expect not may_publish("1", 1, Edition { ..edition, approver_id: "bo" })
}

test "a story is published for its earliest lesson" {
  expect may_publish("1", 1, edition_of("Mama.", 2))
  expect not may_publish("1", 1, edition_of("Mama.", each(1, 3)))
  expect not may_publish("1", 1, edition_of("Mama.", 1, "a:1 m:1"))
}

test "only what its author sent is published" {
  expect not may_publish("1", 1, edition_of("Papa.", 3))
  expect not may_publish("2", 1, edition_of("Mama.", 2))
  expect not may_publish("9", 2, edition_of("Mama.", 2))
  expect not may_publish("1", 1, Edition { ..edition_of("Mama.", 2), author_id: "bo" })
}

test "a book keeps its author" {
  author = each("ann", "bo")
  var before = sample_state()
  before.submissions.put("9", sent_by(author, "Mama."))
  correction = Edition { ..edition_of("Mama.", 2), author_id: author }
  is_saved = is_allowed_in(before, "kila", Role.committee.rank(), current => {
    force_edition(edit current, "9", 2, correction)
  })

  expect is_saved == (author == "ann")
}

test "of a book's withdrawn editions, only the latest can come back" {
  hidden = each(0, 1, 2, 3)
  var before = sample_state()
  before.books.put("9", Book { latest: 3, withdrawn_through: 3 })
  is_saved = is_allowed_in(before, "kila", Role.committee.rank(), current => {
    current.books.put("9", Book { latest: 3, withdrawn_through: hidden })
  })

  expect is_saved == (hidden >= 2)
}
