// A lawyer's private list of the companies that they can't act for.
import calls
import server/backend { Now, User }
import server/private_rows { Private }
import ./access
import ./state { State }

// `added_since` has the names of the companies that have joined the directory since the list was
// last confirmed, apart from those that it already blocks.
pub data OwnConflicts { company_ids: List<Text>, confirmed_at: Moment?, added_since: List<Text> }

export query mine(user: User, db: State) -> OwnConflicts {
  list = access.own_conflicts(db, access.lawyer(user))
  blocked_groups = list.company_ids.filter_map(id => db.companies.get(id)?.group_id)
  added = db.companies.all_by(it => it.name).values().filter(company => {
    list.confirmed_at is some(confirmed)
      and company.added_at > confirmed
      and not blocked_groups.has(company.group_id)
  })

  OwnConflicts {
    company_ids: list.company_ids,
    confirmed_at: list.confirmed_at,
    added_since: added.map(company => company.name),
  }
}

export mutation add(user: User, edit db: State, company_id: Text) {
  lawyer = access.lawyer(user)
  if not db.companies.has(company_id) {
    fail calls.not_found("That company isn't in the directory.")
  }

  var list = access.own_conflicts(db, lawyer)
  if list.company_ids.has(company_id) { return }
  list.company_ids.push(company_id)
  db.conflicts.put(lawyer.id, Private(lawyer.id, list))
}

export mutation remove(user: User, edit db: State, company_id: Text) {
  lawyer = access.lawyer(user)
  var list = access.own_conflicts(db, lawyer)
  list.company_ids.retain(id => id != company_id)
  db.conflicts.put(lawyer.id, Private(lawyer.id, list))
}

export mutation confirm(user: User, edit db: State, now: Now) {
  lawyer = access.lawyer(user)
  var list = access.own_conflicts(db, lawyer)
  list.confirmed_at = now
  db.conflicts.put(lawyer.id, Private(lawyer.id, list))
}
