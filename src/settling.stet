// After a hearing, its lawyer reports and the firm pays.
import calls { Seen }
import server/backend { Staff, Tx, User }
import ../share/report { Report }
import ./access
import ./cases
import ./documents
import ./dossier { Situation }
import ./history
import ./rows/hearing { Hearing, Work }
import ./state { State }

// This ends the engagement, so the case notes close. The fee is owed, unless they didn't attend.
export mutation report(user: User, edit db: State, edit tx: Tx, id: Text, report: Report) {
  saved = cases.find(db, access.lawyer(user), id)
  :hired(engagement) =
    saved.stage else fail calls.invalid("You've already reported on this hearing.")
  if not saved.has_begun(tx.now) { fail calls.invalid("This hearing hasn't begun yet.") }
  if report.outcome is :not_held {
    fail calls.invalid(
      "Reload the page, and choose between \"Not held\" and \"I couldn't attend\"."
    )
  }

  db.hearings.put(id, Hearing { ..saved, stage: :done(Work { engagement, report }) })
  history.record(edit db, edit tx, id, saved, :reported, tell: :hired_lawyer)
}

// No money moves here. The firm pays by Pix, and this records that it has. `saw_minutes` is whether
// the coordinator was shown some, and so wasn't warned that there are none.
export mutation record_payment(
  staff: Staff,
  edit db: State,
  edit tx: Tx,
  seen: Seen<Situation>,
  saw_minutes: Bool = false,
) {
  id = seen.value.hearing_id
  saved = access.hearing(db, staff, id)
  :done(work) =
    saved.stage else fail calls.invalid("Nothing is owed until the lawyer has reported.")
  if work.report.outcome is :not_attended {
    fail calls.invalid("Nothing is owed, since the lawyer didn't attend.")
  }

  if work.paid_at is not none {
    fail calls.invalid("That fee has already been marked as paid.")
  }

  seen.check_unchanged(Situation(id, saved))
  if saw_minutes and documents.lack(db, id, saved, tx.now) is some(:minutes) {
    fail calls.invalid("The minutes have just been removed. Press again to mark it paid anyway.")
  }

  db.hearings.put(id, Hearing { ..saved, stage: :done(Work { ..work, paid_at: tx.now }) })
  history.record(edit db, edit tx, id, saved, :paid, tell: :lawyer(work.engagement.lawyer_id))
}
