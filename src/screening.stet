// The two checks that decide whether a lawyer may take a hearing: conflicts, and their diary.
import server/private_rows
import server/store
import ./rows/company { Company, CompanyIndexes }
import ./rows/hearing { Hearing }
import ./schedule { Span }
import ./state { State }

// Whether a lawyer has listed a company from the group of any of these. Groups are looked up each
// time, so a company that's been bought brings its new group's conflicts with it.
pub fn has_conflict(db: State, lawyer_id: Str, parties: [Text]) -> Bool {
  claim result == shares_a_group(db.companies, declared_by(db, lawyer_id), parties)

  // Anyone can make their list long, and the firm's screens ask this of every quote. So the list
  // is neither copied nor walked.
  db.conflicts.read(lawyer_id, stored => {
    list = stored.read(private_rows.read_as(stored.owner)) else panic("an owner can read their row")
    parties.any(party => has_relative(db, list.company_ids, party))
  }) else false
}

fn has_relative(db: State, declared: Set<Text>, party: Str) -> Bool {
  claim result == (any id in declared {
    db.companies.row(id)?.group_id == db.companies.row(party)?.group_id
  })

  listed = db.companies.get(party) else panic("a company never leaves the directory")
  relatives = db.companies.all_with_key(it => it.group, listed.group_id).keys()
  relatives.any(id => declared.has(id))
}

// A hearing that has begun stays with its lawyer, who may have earned the fee by then.
pub fn must_be_dropped(db: State, hearing: Hearing, now: Moment) -> Bool {
  // The rules and the code both rest on this, so only this claim would notice a slip in it.
  claim result == is_hired_against_conflict(db, hearing, now)

  hearing.stage is :hired(engagement)
    and not hearing.has_begun(now)
    and has_conflict(db, engagement.lawyer_id, hearing.parties)
}

pub spec fn is_hired_against_conflict(db: State, hearing: Hearing?, now: Moment) -> Bool {
  hearing is some(saved)
    and saved.stage is :hired(engagement)
    and now < saved.span.starts
    and shares_a_group(db.companies, declared_by(db, engagement.lawyer_id), saved.parties)
}

// `key` is a quote's, so it has a hearing's id and a lawyer's.
pub fn is_quote_barred(db: State, key: (Text, Text)) -> Bool {
  // A rule and the code both rest on this, so only this claim would notice a slip in it.
  claim result
    == (db.hearings.row(key.0) is some(saved)
      and shares_a_group(db.companies, declared_by(db, key.1), saved.parties))

  db.hearings.get(key.0) is some(hearing) and has_conflict(db, key.1, hearing.parties)
}

// This is for the store's rules, and tells nothing of what's on the list.
pub fn lists_only_known_companies(db: State, lawyer_id: Str) -> Bool {
  claim result == (every id in declared_by(db, lawyer_id) { db.companies.row(id) is not none })

  stored = db.conflicts.get(lawyer_id) else return true
  list = stored.read(private_rows.read_as(stored.owner)) else panic("an owner can read their row")
  list.company_ids.all(id => db.companies.has(id))
}

type Companies = store.Table<Text, Company, store.InMemory, CompanyIndexes>

// Whether a company in one of these lists is in the same group as a company in the other.
spec fn shares_a_group(companies: Companies, declared: Set<Text>, parties: [Text]) -> Bool {
  opaque

  any one in declared {
    any other in parties {
      companies.row(one)?.group_id == companies.row(other)?.group_id
    }
  }
}

pub spec fn declared_by(db: State, lawyer_id: Str) -> Set<Text> {
  stored = db.conflicts.row(lawyer_id) else return Set()
  stored.read(private_rows.read_as(stored.owner))?.company_ids else Set()
}

// Whether a lawyer has no hearing during `span`, other than the one whose id is `apart_from`.
pub fn is_free(db: State, lawyer_id: Str, span: Span, apart_from: Str = "") -> Bool {
  claim result == (every id: Text {
    if id != apart_from
        and db.hearings.row(id) is some(other)
        and other.engagement()?.lawyer_id == lawyer_id {
      not other.span.overlaps(span)
    }
  })

  booked = db.hearings.all_with_key(it => it.lawyer, lawyer_id).to_list()
  booked.all(((id, other)) => id == apart_from or not other.span.overlaps(span))
}

// Whether an account has lost its OAB registration, which another may now be hired under.
pub fn is_freed(db: State, lawyer_id: Str) -> Bool {
  // The rules and the code both rest on this, so only this claim would notice a slip in it.
  claim result == (db.profiles.row(lawyer_id) is some(saved) and saved.is_freed)

  db.profiles.get(lawyer_id)?.is_freed == true
}

// Whether a lawyer has changed their registration since they were hired for the hearing that takes
// up `span`. They can't until it's over, and another account may then be hired under the old one.
pub fn has_reregistered_since(db: State, lawyer_id: Str, span: Span) -> Bool {
  // A rule and the code both rest on this, so only this claim would notice a slip in it.
  claim result == (db.profiles.row(lawyer_id)?.reregistered_at is some(at) and at >= span.ends)

  db.profiles.get(lawyer_id)?.reregistered_at is some(at) and at >= span.ends
}

// Whether a lawyer is hired for a hearing that isn't over.
pub fn is_still_booked(db: State, lawyer_id: Str, now: Moment) -> Bool {
  claim result == (any id: Text {
    db.hearings.row(id) is some(own)
      and own.engagement()?.lawyer_id == lawyer_id
      and now < own.span.ends
  })

  booked = db.hearings.all_with_key(it => it.lawyer, lawyer_id).to_list()
  booked.any(((_, own)) => now < own.span.ends)
}
