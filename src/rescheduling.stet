// The firm gives a hearing a new time, and keeps its lawyer. It's still the same hiring, so the
// delegation stays valid.
import calls { Seen }
import server/backend { Staff, Tx }
import server/members { Members }
import ../share/listing { Timing }
import ./access
import ./dossier { Situation }
import ./endings
import ./hearings { Terms }
import ./history
import ./roles
import ./rows/hearing { Engagement, Hearing }
import ./screening
import ./state { State }

export mutation save(
  staff: Staff,
  edit db: State,
  edit tx: Tx,
  seen: Seen<Situation>,
  timing: Timing,
) {
  id = seen.value.hearing_id
  saved = access.hearing(db, staff, id)
  lawyer_id = engagement_as_shown(saved, seen.value).lawyer_id
  listing = saved.listing.at(timing)
  if listing == saved.listing { return }
  if db.minutes.has((id, saved.hiring)) {
    fail calls.invalid(
      "The lawyer has sent minutes, so this can't be rescheduled until they remove them."
    )
  }

  check_can_go_on(db, tx.members, lawyer_id, saved)
  span = hearings.checked_span(db, Terms { listing, parties: saved.parties }, tx.now)
  if not screening.is_free(db, lawyer_id, span, apart_from: id) {
    fail calls.invalid("The lawyer is hired for another hearing at that time.")
  }

  moved = Hearing { ..saved, listing, span }
  db.hearings.put(id, moved)
  history.record(edit db, edit tx, id, moved, :rescheduled(saved.listing))

  // They may have gained a conflict since the old start. A refusal would tell the firm of it.
  if screening.must_be_dropped(db, moved, tx.now) {
    endings.reopen(edit db, edit tx, id, moved, :conflicted)
  }
}

fn engagement_as_shown(hearing: Hearing, shown: Situation) -> Engagement {
  engagement = match hearing.stage {
    :hired(agreed) => agreed
    :open => fail calls.invalid("This hearing has no lawyer now. Use Change to give it a new time.")
    :done(_) => fail calls.invalid("This hearing has been reported on, so it can't be rescheduled.")
    :canceled => fail calls.invalid("This hearing has been canceled, so it can't be rescheduled.")
  }

  again = "Close this form, and check it."
  if shown.stage != hearing.stage {
    fail calls.invalid("This hearing now has another lawyer or fee. {again}")
  }

  if shown.listing != hearing.listing {
    fail calls.invalid(
      "This hearing has been changed, and is now on {hearing.listing.day_and_hours()}. {again}"
    )
  }

  engagement
}

// A lawyer keeps a hearing that has begun through all of these, but mustn't have one that's to
// come.
fn check_can_go_on(db: State, members: Members, lawyer_id: Str, hearing: Hearing) {
  instead = "Release them, and then change the hearing."
  if roles.is_disabled(members, lawyer_id) or screening.is_freed(db, lawyer_id) {
    fail calls.invalid("The lawyer's account is disabled. {instead}")
  }

  if roles.is_in_firm(members, lawyer_id) {
    fail calls.invalid("The lawyer has joined the firm. {instead}")
  }

  if screening.has_reregistered_since(db, lawyer_id, hearing.span) {
    fail calls.invalid(
      "The lawyer has changed their OAB registration since they were hired. {instead}"
    )
  }
}
