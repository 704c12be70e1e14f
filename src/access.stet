// Who may see and do what. Queries and mutations get their rows from these functions, and don't
// test the user themselves.
import calls
import server/backend { User }
import ./roles

pub fn is_expert(user: User) -> Bool { roles.is_expert(user.role) }

pub fn experts_only(user: User) {
  if not is_expert(user) { fail calls.forbidden("Only the club's experts can do that.") }
}
