// The longer tests in `State.rules` and `State.invariants`. Each is about one change, from `before`
// to `after`.
part of state

fn is_author(tx: saved_state.Tx) -> Bool { tx.role >= Role.author.rank() }

fn is_committee(tx: saved_state.Tx) -> Bool { tx.role >= Role.committee.rank() }

// An upgrade may make order 1 of the order that's already in use, and start the plan from it.
fn keeps_teaching_order(before: State, after: State) -> Bool {
  is_upgrade = before.today_number() == 0 and not before.unnumbered_order.items.is_empty()
  (after.plan == before.plan or (is_upgrade and after.plan == before.unnumbered_order))
    and after.orders.all_changes(before.orders, (_, _, adopted) => {
      is_upgrade and adopted?.order == before.unnumbered_order
    })
}

// Someone else may take a class along to an order that they're adopting, if it counts just the same
// as taught there. A class that's left alone keeps its order, which never changes.
fn keeps_what_was_taught(before: State, after: State, tx: saved_state.Tx) -> Bool {
  after.classes.all_changes(before.classes, (id, old_class, new_class) => {
    if id == tx.user_id { return true }
    (some(was), some(class)) = (old_class, new_class) else return false
    own = before.order_numbered(was.order_number) else return false
    next = after.order_numbered(class.order_number) else return false
    class.order_number > before.today_number()
      and class.lesson == was.lesson
      and teach_the_same(own, next, was.lesson)
  })
}

fn teach_the_same(own: Order, next: Order, reached: Lesson) -> Bool {
  claim result == (is_taught_too(own, next, reached) and is_taught_too(next, own, reached))

  (had, has) = (Set.of(own.items), Set.of(next.items))
  own.items.all(item => has.has(item) or not item.is_taught_by(reached))
    and next.items.all(item => had.has(item) or not item.is_taught_by(reached))
}

spec fn is_taught_too(one: Order, other: Order, reached: Lesson) -> Bool {
  every item in one.items { other.items.has(item) or not has_come(item.lesson, reached) }
}

fn changes_only_own_drafts(before: State, after: State, tx: saved_state.Tx) -> Bool {
  after.drafts.all_changes(before.drafts, (key, _, draft) => {
    is_author(tx) and key.0 == tx.user_id and (draft is none or draft?.owner == tx.user_id)
  })
}

// The committee may add a note to a submission or remove it, but may not touch its story.
fn sends_only_own_words(before: State, after: State, tx: saved_state.Tx) -> Bool {
  after.submissions.all_changes(before.submissions, (_, old_row, new_row) => {
    sent = new_row else return is_committee(tx) or old_row?.owner == tx.user_id
    earlier = old_row else return is_author(tx) and sent.owner == tx.user_id
    reader = private_rows.read_as(sent.owner)
    is_same_story = earlier.read(reader)?.story == sent.read(reader)?.story
    earlier.owner == sent.owner
      and (sent.owner == tx.user_id or (is_committee(tx) and is_same_story))
  })
}

fn keeps_editions(before: State, after: State) -> Bool {
  after.books.all_changes(before.books, (id, old_book, new_book) => {
    book = new_book else return false
    latest = old_book?.latest else 0
    book.latest == latest or (book.latest > latest and after.editions.has((id, book.latest)))
  })
}

fn keeps_old_editions_hidden(before: State, after: State) -> Bool {
  after.books.all_changes(before.books, (_, old_book, new_book) => {
    (some(was), some(book)) = (old_book, new_book) else return true
    book.withdrawn_through >= min(was.withdrawn_through, book.latest - 1)
  })
}

// The other rules would let an author send a story under the id of someone else's book.
fn keeps_authors(before: State, after: State) -> Bool {
  after.editions.all_changes(before.editions, (key, _, edition) => {
    last = before.latest_edition(key.0) else return true
    edition?.author_id == last.author_id
  })
}

fn publishes_only_as_committee(before: State, after: State, tx: saved_state.Tx) -> Bool {
  is_signed = after.editions.all_changes(before.editions, (_, _, edition) => {
    is_committee(tx) and edition?.approver_id == tx.user_id
  })

  is_signed and after.books.all_changes(before.books, (_, _, _) => is_committee(tx))
}

fn publishes_for_earliest_lesson(before: State, after: State) -> Bool {
  after.editions.all_changes(before.editions, (_, _, edition) => {
    Edition { story, order, lesson, .. } = edition else return true
    order == after.today() and story.earliest_lesson(order) == lesson
  })
}

// A book's latest edition was sent once, so its text may be approved again.
fn publishes_only_what_was_sent(before: State, after: State) -> Bool {
  after.editions.all_changes(before.editions, (key, _, edition) => {
    Edition { story, author_id, .. } = edition else return true
    last = before.latest_edition(key.0)
    if last?.story == story and last?.author_id == author_id { return true }

    stored = before.submissions.get(key.0) else return false
    sent = stored.read(private_rows.read_as(author_id)) else return false
    sent.note is none and sent.story == story
  })
}

// If one were listed twice, the splitter would use the last and the committee would edit the first.
fn adds_no_repeat(before: State, after: State) -> Bool {
  (after.plan == before.plan or has_no_new_repeat(before, after.plan))
    and (after.unnumbered_order == before.unnumbered_order
      or after.unnumbered_order.lists_each_once())
    and after.orders.all_changes(before.orders, (_, _, adopted) => {
      has_no_new_repeat(before, adopted?.order else return true)
    })
}

// A proof starts from any orders at all, so this lets off a repeat that was already there. There's
// never one, since a server's start compares its orders with empty ones.
fn has_no_new_repeat(before: State, order: Order) -> Bool {
  order.lists_each_once() or not before.plan.lists_each_once() or order == before.today()
}
