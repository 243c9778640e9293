// What the server saves, and the rules that it follows. Rows are held in memory, and each change is
// synced to a log on disk before the reply is sent.
part rules

import server/members
import server/private_rows { Private }
import server/saved_state
import server/store
import ../share/order { Lesson, Order }
import ../share/reading { has_come }
import ../share/story { Story }
import ./roles { Role }

// A form shows the message that follows each `where`.
pub type UserName = Text
  where not it.is_blank() and it.char_count() <= 100, "Enter a name of up to 100 characters."

// An author's working copy. `target` is the lesson that they're writing for.
pub data SavedDraft { story: Story, target: Lesson, saved_at: Moment }

pub type Note = Text
  where not it.is_blank() and it.char_count() <= 1_000,
    "Say what should change, in up to 1,000 characters."

// The copy of a story that its author sent. It's waiting until the committee returns it with a
// note, and is removed once it's published.
pub data Submission { story: Story, sent_at: Moment, note: Note? = none }

// A teaching order that the committee has adopted.
pub data Adopted { order: Order, at: Moment }

// A teacher's class is at a lesson of its own order, which needn't be today's.
pub data Class { order_number: Int, lesson: Lesson }

pub Class is store.Row {
  version = 2

  fn upgrade(take lesson: Lesson) -> Class { Class { order_number: 0, lesson } }
}

// A story as it was approved, with its own copy of the teaching order.
pub data Edition {
  story: Story,
  order: Order,
  lesson: Lesson,
  author_id: Text,
  approver_id: Text,
  approved_at: Moment,
}

// A published story. Its editions are numbered from 1 to `latest`, and only the committee sees
// those up to `withdrawn_through`. `revision` counts the changes to this row.
pub data Book { latest: Int = 0, withdrawn_through: Int = 0, revision: Int = 0 }

pub fn Book.is_withdrawn(self) -> Bool { @withdrawn_through >= @latest }

pub type State {
  // By user id. Show these to others, and not email addresses.
  pub names: store.Table<Text, UserName> = store.Table(),

  // By user id, the id of whoever last gave them their role. It isn't known for older accounts.
  pub role_givers: store.Table<Text, Text> = store.Table(),

  // By the teacher's id, once they've set a lesson.
  pub classes: store.Table<Text, Class> = store.Table(),

  // By number, from 1. The latest is today's.
  pub orders: store.Table<Int, Adopted> = store.Table(),

  // Order 0, which stands in until there's an order 1. It's empty, unless it was saved before
  // orders were numbered.
  pub unnumbered_order: Order = Order {},

  // Today's order, with the changes that the committee hasn't adopted yet.
  pub plan: Order = Order {},

  // By the author's id and the story's.
  pub drafts: store.Table<(Text, Text), Private<SavedDraft>> = store.Table(),

  // By the story's id. Each one's owner is its author.
  pub submissions: store.Table<Text, Private<Submission>> = store.Table(),

  pub books: store.Table<Text, Book> = store.Table(),               // By the story's id.
  pub editions: store.Table<(Text, Int), Edition> = store.Table(),  // By that id and a number.
}

pub State is store.Tables { unnumbered_order as "order" }

pub const database = saved_state.Database<State>.new()

// Users sign in with an email address that they've shown is theirs. Their session is in a cookie.
pub const store_options: saved_state.Options = saved_state.Options {
  members: members.Options {
    token_transport: :cookie,
    names: :confirmed_emails,
    // So that an admin who leaves can be removed by another. Any admin can then demote or disable
    // the rest, so say that in your README.
    top_role: Role.admin.rank(),
  },
}

pub State is saved_state.Stored {
  keeps_members = true
  keeps_jobs = true
  staff_role = Role.committee.rank()  // The lowest rank for an export that takes `Staff`.

  // This runs after every change, whichever mutation, job or sign-up made it. If a rule is broken,
  // nothing is saved. Each `proved require` has `stet prove` show that no change breaks that rule.
  fn rules(before: State, after: State, edit tx: saved_state.Tx) {
    State {
      names,
      role_givers: _,
      classes,
      orders,
      unnumbered_order,
      plan: _,
      drafts: _,
      submissions: _,
      books: _,
      editions,
    } = after

    only_own_name = names.all_changes(before.names, (member_id, _, _) => member_id == tx.user_id)
    tx.guard_rule(
      "only the committee can set someone else's name",
      only_own_name or is_committee(tx),
    )

    only_own_class = classes.all_changes(before.classes, (id, was, now) => {
      id == tx.user_id or was?.lesson == now?.lesson
    })

    kept_classes = tx.keeps_rule("only its teacher moves a class to another lesson", only_own_class)
    proved require kept_classes

    same_teaching = keeps_what_was_taught(before, after, tx)
    kept_taught = tx.keeps_rule("only its teacher changes what a class was taught", same_teaching)
    proved require kept_taught

    may_set_order = is_committee(tx) or keeps_teaching_order(before, after)
    kept_order = tx.keeps_rule("only the committee changes the teaching order", may_set_order)
    proved require kept_order

    stay_adopted =
      orders.all_old_rows(before.orders, _ => false) and unnumbered_order == before.unnumbered_order
    kept_adopted = tx.keeps_rule("an adopted order never changes", stay_adopted)
    proved require kept_adopted

    own_drafts = changes_only_own_drafts(before, after, tx)
    kept_drafts = tx.keeps_rule("only its author writes or deletes a draft", own_drafts)
    proved require kept_drafts

    own_words = sends_only_own_words(before, after, tx)
    kept_sent = tx.keeps_rule("only its author sends a story, or changes what was sent", own_words)
    proved require kept_sent

    is_fixed = editions.all_old_rows(before.editions, _ => false)
    kept_fixed = tx.keeps_rule("a published story keeps its text and teaching order", is_fixed)
    proved require kept_fixed

    kept_books = tx.keeps_rule("a book never loses an edition", keeps_editions(before, after))
    proved require kept_books

    stay_hidden = keeps_old_editions_hidden(before, after)
    kept_hidden = tx.keeps_rule("only a book's latest edition is ever put back", stay_hidden)
    proved require kept_hidden

    tx.guard_rule("a book keeps its author", keeps_authors(before, after))

    by_committee = publishes_only_as_committee(before, after, tx)
    kept_committee = tx.keeps_rule("only the committee publishes or withdraws a book", by_committee)
    proved require kept_committee

    is_readable = publishes_for_earliest_lesson(before, after)
    kept_readable = tx.keeps_rule("a story is published for its earliest lesson", is_readable)
    proved require kept_readable

    is_as_sent = publishes_only_what_was_sent(before, after)
    kept_as_sent = tx.keeps_rule("only what its author sent is published", is_as_sent)
    proved require kept_as_sent
  }

  // This also runs on all that's saved when a new release starts, with an empty `before`.
  fn invariants(before: State, after: State, edit checks: saved_state.Checks) {
    kept_once =
      checks.keeps_rule("a letter or whole word is listed once", adds_no_repeat(before, after))
    proved require kept_once

    in_turn =
      after.orders.all_changes(before.orders, (number, _, _) => 1 <= number <= after.today_number())
    kept_numbers = checks.keeps_rule("adopted orders are numbered from 1", in_turn)
    proved require kept_numbers

    have_orders = after.classes.all_new_values(
      before.classes,
      class => class.order_number,
      number => 0 <= number <= after.today_number(),
    )
    kept_orders = checks.keeps_rule("a class's order has been adopted", have_orders)
    proved require kept_orders
  }
}

pub fn State.order_numbered(self, number: Int) -> Order? {
  if number == 0 { @unnumbered_order } else { @orders.get(number)?.order }
}

// This is 0 until an order has been adopted.
pub fn State.today_number(self) -> Int { @orders.size() }

pub fn State.today(self) -> Order {
  @order_numbered(@today_number()) else panic("adopted orders are numbered from 1")
}

pub fn State.latest_edition(self, id: Str) -> Edition? {
  book = try @books.get(id)
  @editions.get((id, book.latest))
}
