// Who may see and do what. Queries and mutations ask these functions, and don't test the user
// themselves.
import server/backend { User }
import ./roles

pub fn is_staff(user: User) -> Bool { roles.is_staff(user.role) }
