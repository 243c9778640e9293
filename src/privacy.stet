// Proves that no query's reply depends on what its caller may not see. Each proof asks a query,
// changes one hidden row to anything at all, and asks again. Nothing calls this code.
//
// They don't ask access.stet who may see what, or a slip there would change the rule with the code.
import calls { CallError, Edit }
import error
import server/backend { Now, Staff, User }
import server/private_rows { Private }
import ../share/order { Order }
import ./account
import ./classes
import ./drafts { Sent, Writing }
import ./lesson_stories
import ./lessons
import ./library
import ./orders
import ./plan
import ./review
import ./roles { Role }
import ./shelf
import ./state { Edition, SavedDraft, State, Submission }

// A row or the plan, and what to put in its place. None removes a row.
pub type Secret =
  | draft(author_id: Text, id: Text, row: Private<SavedDraft>?)
  | submission(id: Text, row: Private<Submission>?)
  | edition(id: Text, number: Int, row: Edition?)
  | plan(Order)

fn is_hidden_from(user: User, db: State, secret: Secret) -> Bool {
  match secret {
    :draft(author_id, _, _) => author_id != user.id or user.role < Role.author.rank()
    :submission(id, _) => is_outsider(user, db, id)
    :edition(id, number, _) => is_outsider(user, db, id)
      and db.books.get(id) is some(book)
      and number <= book.withdrawn_through
    :plan(_) => user.role < Role.committee.rank()
  }
}

// They're a teacher, or an author whose story this isn't.
fn is_outsider(user: User, db: State, id: Str) -> Bool {
  user.role < Role.author.rank()
    or (user.role < Role.committee.rank() and not db.drafts.has((user.id, id)))
}

fn change(edit db: State, secret: Secret) {
  match secret {
    :draft(author_id, id, some(row)) => db.drafts.put((author_id, id), row)
    :draft(author_id, id, none) => db.drafts.remove((author_id, id))
    :submission(id, some(row)) => db.submissions.put(id, row)
    :submission(id, none) => db.submissions.remove(id)
    :edition(id, number, some(row)) => db.editions.put((id, number), row)
    :edition(id, number, none) => db.editions.remove((id, number))
    :plan(order) => db.plan = order
  }
}

type Outcome<T> = replied(T) | refused(CallError) | failed(error.Error)

fn outcome<T>(ask: fn() -> T fails CallError | error.Error) -> Outcome<T> {
  reply = ask() catch failure {
    return match failure {
      CallError(refusal) => :refused(refusal)
      error.Error(other) => :failed(other)
    }
  }

  :replied(reply)
}

fn makes_no_difference<T: Owned>(
  edit db: State,
  user: User,
  secret: Secret,
  ask: fn(State) -> T fails CallError | error.Error,
) -> ProofOnly<Bool> {
  if not is_hidden_from(user, db, secret) { return proof_only(true) }
  before = outcome(() => ask(db))
  change(edit db, secret)
  after = outcome(() => ask(db))
  proof_only(identical(before, after))
}

fn tell_the_same<T: Owned>(
  one: State,
  other: State,
  ask: fn(State) -> T fails CallError | error.Error,
) -> ProofOnly<Bool> {
  (first, second) = (outcome(() => ask(one)), outcome(() => ask(other)))
  proof_only(identical(first, second))
}

// A query that walks an author's own drafts needs this step. None of those is hidden from them, so
// the walk finds the same keys, and since they're sorted, it finds them in the same order.
proof fn own_drafts_are_found_alike(one: State, other: State, user: User) {
  spec is_author = user.role >= Role.author.rank()

  require if is_author {
    every id: Text {
      one.drafts.has((user.id, id)) == other.drafts.has((user.id, id))
    }
  }

  claim if is_author {
    one.drafts.keys_in(:under(user.id)) == other.drafts.keys_in(:under(user.id))
  }

  if is_author {
    (first, second) = (one.drafts.keys_in(:under(user.id)), other.drafts.keys_in(:under(user.id)))
    same_members_sorted(first, second, (a, b) => a < b)
  }
}

// ## The queries
// Add each new one that takes `db`. One that walks a table is quicker to prove by itself.

pub type Query =
  | me
  | own_class
  | order
  | open_order(number: Int?)
  | one_draft(id: Text)
  | open_book(id: Text, number: Int?)

pub fn no_simple_query_tells(
  edit db: State,
  user: User,
  secret: Secret,
  query: Query,
) -> ProofOnly<Bool> fails nothing {
  claim result

  match query {
    :me => makes_no_difference(edit db, user, secret, it => account.me(user, it))
    :own_class => makes_no_difference(edit db, user, secret, it => classes.mine(user, it))
    :order => makes_no_difference(edit db, user, secret, it => lessons.order(user, it))
    :open_order(number) =>
      makes_no_difference(edit db, user, secret, it => orders.open(user, it, number))
    :one_draft(id) => makes_no_difference(edit db, user, secret, it => drafts.one(user, it, id))
    :open_book(id, number) =>
      makes_no_difference(edit db, user, secret, it => library.open(user, it, id, number))
  }
}

pub fn the_library_does_not_tell(
  edit db: State,
  user: User,
  secret: Secret,
  order_number: Int?,
) -> ProofOnly<Bool> fails nothing {
  claim result

  makes_no_difference(edit db, user, secret, it => library.books(user, it, order_number))
}

pub fn the_holdings_do_not_tell(edit db: State, user: User, secret: Secret) -> ProofOnly<Bool>
    fails nothing {
  claim result

  makes_no_difference(edit db, user, secret, it => library.holdings(user, it))
}

pub fn the_words_to_use_do_not_tell(edit db: State, user: User, secret: Secret) -> ProofOnly<Bool>
    fails nothing {
  claim result

  makes_no_difference(edit db, user, secret, it => library.vocabulary(user, it))
}

pub fn my_stories_do_not_tell(edit db: State, user: User, secret: Secret) -> ProofOnly<Bool>
    fails nothing {
  claim result

  if not is_hidden_from(user, db, secret) { return proof_only(true) }
  original = copy db
  change(edit db, secret)
  proof own_drafts_are_found_alike(original, db, user)
  tell_the_same(original, db, it => drafts.mine(user, it))
}

pub type StoriesQuery = in_order(number: Int) | stamp

pub fn each_lessons_stories_do_not_tell(
  edit db: State,
  user: User,
  secret: Secret,
  query: StoriesQuery,
) -> ProofOnly<Bool> fails nothing {
  claim result

  if not is_hidden_from(user, db, secret) { return proof_only(true) }
  original = copy db
  change(edit db, secret)
  proof own_drafts_are_found_alike(original, db, user)
  match query {
    :in_order(number) =>
      tell_the_same(original, db, it => lesson_stories.in_order(user, it, number))
    :stamp => tell_the_same(original, db, it => lesson_stories.stamp(user, it))
  }
}

// Sending a story checks it, and a refusal names the word that doesn't fit.
pub fn sending_does_not_tell_of_the_plan(
  db: State,
  other_plan: Order,
  user: User,
  now: Now,
  id: Text,
  writing: Edit<Writing>,
  shown: Sent?,
) -> ProofOnly<Bool> fails nothing {
  claim result

  var first = copy db, second = copy db
  second.plan = other_plan

  // allow(lost-edit): only the replies are compared.
  before = outcome(() => drafts.send(user, edit first, now, id, writing, shown))

  // allow(lost-edit): only the replies are compared.
  after = outcome(() => drafts.send(user, edit second, now, id, writing, shown))
  proof_only(identical(before, after))
}

pub type CommitteeQuery =
  | waiting
  | waiting_count
  | proposal(id: Text)
  | shelf
  | plan
  | plan_has_changes

// Only drafts are hidden from the committee.
pub fn no_committee_query_tells(
  edit db: State,
  staff: Staff,
  secret: Secret,
  query: CommitteeQuery,
) -> ProofOnly<Bool> fails nothing {
  claim result

  if secret is not :draft(_, _, _) { return proof_only(true) }
  user = User.of_staff(staff)
  match query {
    :waiting => makes_no_difference(edit db, user, secret, it => review.waiting(staff, it))
    :waiting_count =>
      makes_no_difference(edit db, user, secret, it => review.waiting_count(staff, it))
    :proposal(id) =>
      makes_no_difference(edit db, user, secret, it => review.proposal(staff, it, id))
    :shelf => makes_no_difference(edit db, user, secret, it => shelf.books(staff, it))
    :plan => makes_no_difference(edit db, user, secret, it => plan.current(staff, it))
    :plan_has_changes =>
      makes_no_difference(edit db, user, secret, it => plan.has_changes(staff, it))
  }
}

pub fn the_effects_of_the_plan_do_not_tell(
  edit db: State,
  staff: Staff,
  secret: Secret,
) -> ProofOnly<Bool> fails nothing {
  claim result

  if secret is not :draft(_, _, _) { return proof_only(true) }
  makes_no_difference(edit db, User.of_staff(staff), secret, it => plan.effects(staff, it))
}

pub fn the_stories_in_the_plan_do_not_tell(
  edit db: State,
  staff: Staff,
  secret: Secret,
) -> ProofOnly<Bool> fails nothing {
  claim result

  if secret is not :draft(_, _, _) { return proof_only(true) }
  user = User.of_staff(staff)
  if not is_hidden_from(user, db, secret) { return proof_only(true) }
  original = copy db
  change(edit db, secret)
  proof own_drafts_are_found_alike(original, db, user)
  tell_the_same(original, db, it => lesson_stories.in_plan(staff, it))
}
