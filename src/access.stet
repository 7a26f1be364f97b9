// Who may see and do what. An export for the firm takes `Staff`, and any other asks this file.
import calls
import server/backend { Staff, User }
import server/private_rows
import ./roles
import ./rows/conflict_list { ConflictList }
import ./rows/hearing { CaseFile, Hearing }
import ./rows/profile { Profile }
import ./state { State }

// A caller who is an independent lawyer. Only this file can make one, so an export can't skip the
// check, or ask as someone else.
pub check Lawyer { pub readonly id: Text }

pub fn lawyer(user: User) -> Lawyer {
  if roles.is_firm(user.role) { fail calls.forbidden("That's only for independent lawyers.") }
  Lawyer { id: user.id }
}

pub fn own_profile(db: State, lawyer: Lawyer) -> Profile? { db.profiles.get(lawyer.id) }

// This is the only way to see a conflict list, and the firm can't get a Lawyer to ask with.
pub fn own_conflicts(db: State, lawyer: Lawyer) -> ConflictList {
  stored = db.conflicts.get(lawyer.id) else return ConflictList {}
  stored.read(private_rows.read_as(lawyer.id)) else panic("a list is saved under its owner's id")
}

// ## The firm

pub fn hearing(db: State, _staff: Staff, id: Str) -> Hearing {
  db.hearings.get(id) else fail calls.not_found("There's no such hearing.")
}

// Only the server can make a Staff, and only for a coordinator or an admin.
pub fn file_for_firm(db: State, _staff: Staff, id: Str) -> CaseFile {
  stored = db.case_files.get(id) else fail calls.not_found("There's no such hearing.")
  stored.read(private_rows.read_as(id)) else panic("a file is saved under its hearing's id")
}
