// Who may see and do what. Queries and mutations ask here, and don't test the user themselves.
import calls
import server/backend { User }
import server/private_rows { Private }
import ./roles { Role }
import ./state { SavedDraft, State }

pub fn is_author(user: User) -> Bool { user.role >= Role.author.rank() }

pub fn is_on_committee(user: User) -> Bool { user.role >= Role.committee.rank() }

// ## Drafts

pub fn check_is_author(user: User) {
  if not is_author(user) {
    fail calls.forbidden("Only authors write stories. Ask the committee to make you one.")
  }
}

// The key has the user's id in it, so someone else's draft looks just like one that doesn't exist.
pub fn draft(db: State, user: User, id: Str) -> SavedDraft {
  check_is_author(user)
  if db.drafts.get((user.id, id)) is some(stored) and open_draft(user, stored) is some(own) {
    return own
  }

  fail calls.not_found("You have no such story. It may have been deleted.")
}

pub fn draft_ids(db: State, user: User) -> List<Text> {
  check_is_author(user)
  db.drafts.all().under(user.id).keys().map(key => key.1)
}

pub fn open_draft(user: User, stored: Private<SavedDraft>) -> SavedDraft? {
  claim if result is not none { stored.owner == user.id }

  stored.read(private_rows.read_as(user.id))
}

// ## People

pub fn roles_to_give(rank: Int) -> List<Role> {
  match roles.with_rank(rank) {
    :admin => [:teacher, :author, :committee, :admin]
    :committee => [:teacher, :author]
    :teacher | :author => []
  }
}

pub fn check_may_give(rank: Int, role: Role) {
  if not roles_to_give(rank).has(role) { fail calls.forbidden("Only an admin can give that role.") }
}
