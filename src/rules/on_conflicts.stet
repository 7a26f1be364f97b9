// What keeps a lawyer off the hearings that they have a conflict with. The rules that a company
// stays in the directory, and a hired hearing's companies stay as they are, help too.
import server/saved_state
import ../rows/hearing { Hearing }
import ../screening
import ../screening { has_conflict, is_hired_against_conflict, is_quote_barred, must_be_dropped }
import ../state { State }

pub fn rules(before: State, after: State, edit tx: saved_state.Tx) {
  State { companies, conflicts, hearings, quotes, .. } = after

  only_own_conflicts = conflicts.all_changes(before.conflicts, (id, _, list) => {
    id == tx.user_id and list?.owner == id
  })

  kept_conflicts = tx.keeps_rule("only a lawyer changes their conflict list", only_own_conflicts)
  proved require kept_conflicts

  // A quote that came back would show the firm that it hadn't been withdrawn.
  barred_quotes_end = conflicts.all_changes(before.conflicts, (id, _, _) => {
    have_met_no_conflict(before, after, quotes.all_with_key(it => it.lawyer, id).keys())
  })
    and companies.all_changes(before.companies, (_, was, company) => {
      was is none
        or was?.group_id == company?.group_id
        or no_quote_has_met_a_conflict(before, after)
    })

  kept_barred = tx.keeps_rule("a quote that meets a conflict ends for good", barred_quotes_end)
  proved require kept_barred

  screened = hearings.all_changes(before.hearings, (_, was, hearing) => {
    is_hired_without_conflict(before, was, hearing)
  })

  kept_screened = tx.keeps_rule("nobody is hired against a conflict", screened)
  proved require kept_screened

  still_clear = conflicts.all_changes(
    before.conflicts,
    (id, _, _) => has_no_conflict_ahead(after, id, tx.now),
  )
    and companies.all_changes(before.companies, (_, was, company) => {
      was is none or was?.group_id == company?.group_id or nobody_has_conflict_ahead(after, tx.now)
    })

  kept_clear = tx.keeps_rule("nobody stays hired against a new conflict", still_clear)
  proved require kept_clear
}

pub fn invariants(before: State, after: State, edit checks: saved_state.Checks) {
  State { companies, conflicts, hearings, .. } = after

  are_listed = hearings.all_new_values(
    before.hearings,
    it => it.parties,
    ids => ids.all(id => companies.has(id)),
  )
    and conflicts.all_changes(
      before.conflicts,
      (id, _, _) => screening.lists_only_known_companies(after, id),
    )
  checks.guard_rule("hearings and conflict lists name only the directory's companies", are_listed)
}

// ## Quotes

// An earlier release kept such quotes, hidden, so one can have had its conflict before the change.
fn have_met_no_conflict(before: State, after: State, quote_keys: [(Text, Text)]) -> Bool {
  quote_keys.all(key => not is_quote_barred(before, key) and not is_quote_barred(after, key))
}

fn no_quote_has_met_a_conflict(before: State, after: State) -> Bool {
  claim result == (every key: (Text, Text) {
    if after.quotes.row(key) is not none {
      not is_quote_barred(before, key) and not is_quote_barred(after, key)
    }
  })

  have_met_no_conflict(before, after, after.quotes.all().keys())
}

// ## Hired lawyers

fn is_hired_without_conflict(before: State, was: Hearing?, hearing: Hearing?) -> Bool {
  hired = hearing else return true
  engagement = hired.engagement() else return true
  (was?.engagement() == engagement and was?.span == hired.span)
    or not has_conflict(before, engagement.lawyer_id, hired.parties)
}

fn has_no_conflict_ahead(after: State, lawyer_id: Str, now: Moment) -> Bool {
  claim result == (every id: Text {
    if after.hearings.row(id)?.engagement()?.lawyer_id == lawyer_id {
      not is_hired_against_conflict(after, after.hearings.row(id), now)
    }
  })

  own = after.hearings.all_with_key(it => it.lawyer, lawyer_id).to_list()
  own.all(((_, hearing)) => not must_be_dropped(after, hearing, now))
}

fn nobody_has_conflict_ahead(after: State, now: Moment) -> Bool {
  claim result == nobody_is_conflicted(after, now)

  all = after.hearings.all().to_list()
  prove every (id, hearing) in all { after.hearings.row(id) == hearing }
  all.all(((_, hearing)) => not must_be_dropped(after, hearing, now))
}

// The harm that these rules are there to prevent: a hearing that's still to come, whose lawyer has
// a conflict with it.
pub spec fn nobody_is_conflicted(db: State, now: Moment) -> Bool {
  every id: Text { not is_hired_against_conflict(db, db.hearings.row(id), now) }
}

pub proof fn a_new_server_has_no_conflict(now: Moment) {
  claim every_company_is_known(State {}) and nobody_is_conflicted(State {}, now)
}

// Between changes only the time moves, and that makes no conflict.
pub proof fn waiting_brings_no_conflict(db: State, now: Moment, later: Moment) {
  require now <= later

  claim if nobody_is_conflicted(db, now) { nobody_is_conflicted(db, later) }
}

// ## Unknown companies

// Without this, adding a company could bring a conflict that no rule looks for.
pub spec fn every_company_is_known(db: State) -> Bool {
  every id: Text {
    (every declared in screening.declared_by(db, id) { db.companies.row(declared) is not none })
      and if db.hearings.row(id) is some(hearing) {
        every party in hearing.parties { db.companies.row(party) is not none }
      }
  }
}

pub fn has_no_unknown_company(db: State) -> Bool {
  claim if result { every_company_is_known(db) }

  db.conflicts.all().to_list().all(((id, _)) => screening.lists_only_known_companies(db, id))
    and db.hearings.all()
      .to_list()
      .all(((_, hearing)) => { hearing.parties.all(id => db.companies.has(id)) })
}
