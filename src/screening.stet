// The conflict check.
import server/private_rows
import ./state { State }

// Whether a lawyer has listed a company from the group of any of these. Groups are looked up each
// time, so a company that's been bought brings its new group's conflicts with it.
pub fn has_conflict(db: State, lawyer_id: Str, parties: [Text]) -> Bool {
  claim result == (any declared in declared_by(db, lawyer_id) {
    any party in parties {
      db.companies.row(declared)?.group_id == db.companies.row(party)?.group_id
    }
  })

  stored = db.conflicts.get(lawyer_id) else return false
  list = stored.read(private_rows.read_as(stored.owner)) else panic("an owner can read their row")
  list.company_ids.any(
    declared => parties.any(party => group_of(db, declared) == group_of(db, party))
  )
}

fn group_of(db: State, company_id: Str) -> Text? { db.companies.get(company_id)?.group_id }

spec fn declared_by(db: State, lawyer_id: Str) -> [Text] {
  stored = db.conflicts.row(lawyer_id) else return []
  stored.read(private_rows.read_as(stored.owner))?.company_ids else []
}
