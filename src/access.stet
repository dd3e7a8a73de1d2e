// Who may see and do what. Queries and mutations ask these functions, and don't test the user
// themselves.
import calls
import server/backend { User }
import ./roles

pub fn is_staff(user: User) -> Bool { roles.is_staff(user.role) }

pub fn check_can_cut(user: User) {
  if not roles.can_cut(user.role) { fail calls.forbidden("Only a cutter can do that.") }
}
