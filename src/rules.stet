// The longer tests in `State.rules` and `State.invariants`. Each is about one change, from `before`
// to `after`.
part of state

fn is_author(tx: saved_state.Tx) -> Bool { tx.role >= Role.author.rank() }

fn is_committee(tx: saved_state.Tx) -> Bool { tx.role >= Role.committee.rank() }

fn changes_only_own_drafts(before: State, after: State, tx: saved_state.Tx) -> Bool {
  after.drafts.all_changes(before.drafts, (key, _, draft) => {
    is_author(tx) and key.0 == tx.user_id and (draft is none or draft?.owner == tx.user_id)
  })
}

// The committee may add a note to a submission or remove it, but may not touch its story.
fn sends_only_own_words(before: State, after: State, tx: saved_state.Tx) -> Bool {
  after.submissions.all_changes(before.submissions, (_, old_row, new_row) => {
    sent = new_row else return is_committee(tx) or old_row?.owner == tx.user_id
    earlier = old_row else return is_author(tx) and sent.owner == tx.user_id
    reader = private_rows.read_as(sent.owner)
    is_same_story = earlier.read(reader)?.story == sent.read(reader)?.story
    earlier.owner == sent.owner
      and (sent.owner == tx.user_id or (is_committee(tx) and is_same_story))
  })
}

fn keeps_editions(before: State, after: State) -> Bool {
  after.books.all_changes(before.books, (id, old_book, new_book) => {
    book = new_book else return false
    latest = old_book?.latest else 0
    book.latest == latest or (book.latest > latest and after.editions.has((id, book.latest)))
  })
}

fn keeps_old_editions_hidden(before: State, after: State) -> Bool {
  after.books.all_changes(before.books, (_, old_book, new_book) => {
    (some(was), some(book)) = (old_book, new_book) else return true
    book.withdrawn_through >= min(was.withdrawn_through, book.latest - 1)
  })
}

// The other rules would let an author send a story under the id of someone else's book.
fn keeps_authors(before: State, after: State) -> Bool {
  after.editions.all_changes(before.editions, (key, _, edition) => {
    last = before.latest_edition(key.0) else return true
    edition?.author_id == last.author_id
  })
}

fn publishes_only_as_committee(before: State, after: State, tx: saved_state.Tx) -> Bool {
  is_signed = after.editions.all_changes(before.editions, (_, _, edition) => {
    is_committee(tx) and edition?.approver_id == tx.user_id
  })

  is_signed and after.books.all_changes(before.books, (_, _, _) => is_committee(tx))
}

fn publishes_for_earliest_lesson(before: State, after: State) -> Bool {
  after.editions.all_changes(before.editions, (_, _, edition) => {
    Edition { story, order, lesson, .. } = edition else return true
    order == after.order and story.earliest_lesson(order) == lesson
  })
}

// A book's latest edition was sent once, so its text may be approved again.
fn publishes_only_what_was_sent(before: State, after: State) -> Bool {
  after.editions.all_changes(before.editions, (key, _, edition) => {
    Edition { story, author_id, .. } = edition else return true
    last = before.latest_edition(key.0)
    if last?.story == story and last?.author_id == author_id { return true }

    stored = before.submissions.get(key.0) else return false
    sent = stored.read(private_rows.read_as(author_id)) else return false
    sent.note is none and sent.story == story
  })
}

// If one were listed twice, the splitter would use the last and the committee would edit the first.
// A proof starts from any order at all, so this lets off one that already had a repeat. There's
// never such an order, since a server's start compares its own with an empty one.
fn adds_no_repeat(before: Order, after: Order) -> Bool {
  after == before or after.lists_each_once() or not before.lists_each_once()
}
