// Who may see and do what. Queries and mutations ask here, and don't test the user themselves.
import calls
import server/backend { User }
import ./roles { Role }

pub fn is_author(user: User) -> Bool { user.role >= Role.author.rank() }

pub fn is_on_committee(user: User) -> Bool { user.role >= Role.committee.rank() }

// ## People

pub fn roles_to_give(rank: Int) -> List<Role> {
  match roles.with_rank(rank) {
    :admin => [:teacher, :author, :committee, :admin]
    :committee => [:teacher, :author]
    :teacher | :author => []
  }
}

pub fn check_may_give(rank: Int, role: Role) {
  if not roles_to_give(rank).has(role) { fail calls.forbidden("Only an admin can give that role.") }
}
