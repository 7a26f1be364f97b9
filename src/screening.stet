// The two checks that decide whether a lawyer may take a hearing: conflicts, and their diary.
import server/private_rows
import ./rows/hearing { Hearing }
import ./schedule { Span }
import ./state { State }

// Whether a lawyer has listed a company from the group of any of these. Groups are looked up each
// time, so a company that's been bought brings its new group's conflicts with it.
pub fn has_conflict(db: State, lawyer_id: Str, parties: [Text]) -> Bool {
  claim result == (any declared in declared_by(db, lawyer_id) {
    any party in parties {
      db.companies.row(declared)?.group_id == db.companies.row(party)?.group_id
    }
  })

  stored = db.conflicts.get(lawyer_id) else return false
  list = stored.read(private_rows.read_as(stored.owner)) else panic("an owner can read their row")
  list.company_ids.any(
    declared => parties.any(party => group_of(db, declared) == group_of(db, party))
  )
}

// A hearing that has begun stays with its lawyer, who may have earned the fee by then.
pub fn must_be_dropped(db: State, hearing: Hearing, now: Moment) -> Bool {
  hearing.stage is :hired(engagement)
    and not hearing.has_begun(now)
    and has_conflict(db, engagement.lawyer_id, hearing.parties)
}

fn group_of(db: State, company_id: Str) -> Text? { db.companies.get(company_id)?.group_id }

pub spec fn declared_by(db: State, lawyer_id: Str) -> [Text] {
  stored = db.conflicts.row(lawyer_id) else return []
  stored.read(private_rows.read_as(stored.owner))?.company_ids else []
}

// Whether a lawyer has no hearing during `span`, other than the one whose id is `apart_from`.
pub fn is_free(db: State, lawyer_id: Str, span: Span, apart_from: Str = "") -> Bool {
  claim result == (every id: Text {
    if id != apart_from
        and db.hearings.row(id) is some(other)
        and other.engagement()?.lawyer_id == lawyer_id {
      not other.span.overlaps(span)
    }
  })

  booked = db.hearings.all_with_key(it => it.lawyer, lawyer_id).to_list()
  booked.all(((id, other)) => id == apart_from or not other.span.overlaps(span))
}
