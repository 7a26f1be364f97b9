// Who may see and do what. An export for the firm takes `Staff`, and any other asks this file.
import calls
import server/backend { User }
import ./roles
import ./rows/profile { Profile }
import ./state { State }

// A caller who is an independent lawyer. Only this file can make one, so an export can't skip the
// check, or ask as someone else.
pub check Lawyer { pub readonly id: Text }

pub fn lawyer(user: User) -> Lawyer {
  if roles.is_firm(user.role) { fail calls.forbidden("That's only for independent lawyers.") }
  Lawyer { id: user.id }
}

pub fn own_profile(db: State, lawyer: Lawyer) -> Profile? { db.profiles.get(lawyer.id) }
