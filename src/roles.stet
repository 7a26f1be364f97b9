// Each account has one role, which is saved as its rank (`user.role`). An export that takes `Staff`
// in place of `User` is for the firm, and refuses a lawyer.
import calls
import server/members { Members }

// Whoever joins is an independent lawyer. Coordinators and admins are the firm.
pub type Role = lawyer | coordinator | admin

// The gap is for roles that are added later, since a saved rank can't change its meaning.
pub table Role.rank(self) -> Int {
  :lawyer      => 0
  :coordinator => 1
  :admin       => 5
}

pub fn with_rank(rank: Int) -> Role {
  Role.all.filter(role => role.rank() <= rank).max_by(role => role.rank()) else :lawyer
}

pub fn is_firm(rank: Int) -> Bool {
  claim result == (rank >= 1)

  rank >= Role.coordinator.rank()
}

pub fn is_admin(rank: Int) -> Bool {
  claim result == (rank >= 5)

  rank >= Role.admin.rank()
}

pub fn is_disabled(members: Members, id: Str) -> Bool { members.get(id)?.disabled == true }

pub fn is_in_firm(members: Members, id: Str) -> Bool {
  // A rule and the code both rest on this, so only this claim would notice a slip in it.
  claim result == ((members.get(id)?.role else 0) >= 1)

  members.get(id) is some(member) and is_firm(member.role)
}

pub fn check_at_least(rank: Int, least: Role) {
  if rank < least.rank() { fail calls.forbidden("You aren't allowed to do that.") }
}
