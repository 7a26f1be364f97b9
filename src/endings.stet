// The ways that an engagement ends early. Each closes the case notes to its lawyer.
import calls { Seen }
import server/backend { Staff, Tx, User }
import ./access
import ./cases { Assignment }
import ./dossier { Situation }
import ./history
import ./quotes
import ./rows/event { Happening }
import ./rows/hearing { Hearing }
import ./screening
import ./state { State }

// The firm may do this after the hearing too, as for a lawyer who didn't turn up.
export mutation release(staff: Staff, edit db: State, edit tx: Tx, seen: Seen<Situation>) {
  id = seen.value.hearing_id
  saved = access.hearing(db, staff, id)
  seen.check_unchanged(Situation(id, saved))
  if saved.stage is not :hired(_) { fail calls.invalid("This hearing has no lawyer to release.") }
  reopen(edit db, edit tx, id, saved, :released)
}

export mutation cancel(staff: Staff, edit db: State, edit tx: Tx, seen: Seen<Situation>) {
  id = seen.value.hearing_id
  saved = access.hearing(db, staff, id)
  seen.check_unchanged(Situation(id, saved))
  if saved.stage is not :open | :hired(_) { fail calls.invalid("This hearing is already closed.") }
  db.hearings.put(id, Hearing { ..saved, stage: :canceled })
  quotes.close_all(edit db, edit tx, id, saved)
  history.record(edit db, edit tx, id, saved, :canceled, tell: :hired_lawyer)
}

export mutation step_down(user: User, edit db: State, edit tx: Tx, seen: Seen<Assignment>) {
  id = seen.value.id
  saved = cases.find(db, access.lawyer(user), id)
  if saved.stage is not :hired(_) or saved.has_begun(tx.now) {
    fail calls.invalid(
      "This hearing has already begun. Tell the firm what happened in your report."
    )
  }

  seen.check_unchanged(Assignment(id, saved, tx.now))
  reopen(edit db, edit tx, id, saved, :stepped_down)
}

// Takes the lawyer off each of these hearings that's still to come, if they now have a conflict.
pub fn drop_conflicted(edit db: State, edit tx: Tx, ids: [Text]) {
  claim identical(db.conflicts, old db.conflicts) and identical(db.companies, old db.companies)
  claim identical(db.quotes, old db.quotes)
  claim if succeeds { are_dropped(old db, db, ids, tx.now) }

  for done, id in ids {
    invariant identical(db.conflicts, old db.conflicts)
      and identical(db.companies, old db.companies)
      and identical(db.quotes, old db.quotes)
      and tx.now == old tx.now
    invariant are_dropped(old db, db, ids[..done], tx.now)

    saved = db.hearings.get(id) else continue
    if screening.must_be_dropped(db, saved, tx.now) {
      reopen(edit db, edit tx, id, saved, :conflicted)
    }
  }
}

// Just the hearings among `ids` whose lawyers have a conflict are open again, and no other has
// changed.
spec fn are_dropped(before: State, after: State, ids: [Text], now: Moment) -> Bool {
  every id: Text {
    if ids.has(id)
        and before.hearings.row(id) is some(was)
        and screening.is_hired_against_conflict(before, was, now) {
      after.hearings.row(id) == Hearing { ..was, stage: :open }
    } else {
      after.hearings.row(id) == before.hearings.row(id)
    }
  }
}

// For a lawyer who is disabled, or joins the firm. The firm mustn't go on counting on them.
pub fn retire_lawyer(edit db: State, edit tx: Tx, lawyer_id: Str) {
  for key in db.quotes.all_with_key(it => it.lawyer, lawyer_id).keys() { db.quotes.remove(key) }
  for id in db.hearings.all_with_key(it => it.lawyer, lawyer_id).keys() {
    saved = db.hearings.get(id) else continue
    if saved.phase(tx.now) is :covered { reopen(edit db, edit tx, id, saved, :released) }
  }
}

pub fn reopen(edit db: State, edit tx: Tx, id: Str, hearing: Hearing, why: Happening) {
  db.hearings.put(id, Hearing { ..hearing, stage: :open })
  history.record(edit db, edit tx, id, hearing, why, tell: :hired_lawyer)
}
