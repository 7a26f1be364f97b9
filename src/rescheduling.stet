// The firm gives a hearing a new time, and keeps its lawyer. It's still the same hiring, so the
// delegation stays valid.
import calls { Seen }
import server/backend { Staff, Tx }
import server/members { Members }
import ../share/listing { Listing, Timing }
import ./access
import ./dossier { Situation }
import ./endings
import ./hearings { Terms }
import ./history
import ./roles
import ./rows/hearing { Engagement, Hearing }
import ./screening
import ./state { State }

export mutation save(
  staff: Staff,
  edit db: State,
  edit tx: Tx,
  seen: Seen<Situation>,
  timing: Timing,
) {
  // The hearing was as the coordinator saw it, and takes the time that they asked for. Its lawyer
  // keeps it, at the same fee and in the same hiring, unless they have a conflict.
  spec shown = seen.value
  claim if succeeds {
    (old db).hearings.row(shown.hearing_id) is some(was)
      and was.stage is :hired(agreed)
      and was.stage == shown.stage
      and was.listing == shown.listing
      and db.hearings.row(shown.hearing_id) is some(after)
      and after.listing
        == Listing { ..was.listing, day: timing.day, start: timing.start, minutes: timing.minutes }
      and after.parties == was.parties
      and after.hiring == was.hiring
      and if after.listing != was.listing
          and screening.has_conflict(db, agreed.lawyer_id, was.parties) {
            after.stage is :open
          } else {
            after.stage == was.stage
          }
  }

  // The notes, the files and every other hearing stay as they are.
  claim identical(db, State { ..old db, hearings: db.hearings, events: db.events })
  claim db.hearings.differs_only_at(old db.hearings, shown.hearing_id)

  // The same time again changes nothing, and gives nobody an update.
  claim if (shown.listing.day, shown.listing.start, shown.listing.minutes)
      == (timing.day, timing.start, timing.minutes) {
    identical(db, old db)
  }

  id = seen.value.hearing_id
  saved = access.hearing(db, staff, id)
  lawyer_id = engagement_as_shown(saved, seen.value).lawyer_id
  listing = saved.listing.at(timing)
  if listing == saved.listing { return }
  if db.minutes.has((id, saved.hiring)) {
    fail calls.invalid(
      "The lawyer has sent minutes, so this can't be rescheduled until they remove them."
    )
  }

  check_can_go_on(db, tx.members, lawyer_id, saved)
  span = hearings.checked_span(db, Terms { listing, parties: saved.parties }, tx.now)
  if not screening.is_free(db, lawyer_id, span, apart_from: id) {
    fail calls.invalid("The lawyer is hired for another hearing at that time.")
  }

  moved = Hearing { ..saved, listing, span }
  db.hearings.put(id, moved)
  history.record_new_time(edit db, edit tx, id, saved, listing)

  // They may have gained a conflict since the old start. A refusal would tell the firm of it.
  if screening.must_be_dropped(db, moved, tx.now) {
    endings.reopen(edit db, edit tx, id, moved, :conflicted)
  }
}

fn engagement_as_shown(hearing: Hearing, shown: Situation) -> Engagement {
  engagement = match hearing.stage {
    :hired(agreed) => agreed
    :open => fail calls.invalid("This hearing has no lawyer now. Use Change to give it a new time.")
    :done(_) => fail calls.invalid("This hearing has been reported on, so it can't be rescheduled.")
    :canceled => fail calls.invalid("This hearing has been canceled, so it can't be rescheduled.")
  }

  again = "Close this form, and check it."
  if shown.stage != hearing.stage {
    fail calls.invalid("This hearing now has another lawyer or fee. {again}")
  }

  if shown.listing != hearing.listing {
    fail calls.invalid(
      "This hearing has been changed, and is now on {hearing.listing.day_and_hours()}. {again}"
    )
  }

  engagement
}

// A lawyer keeps a hearing that has begun through all of these, but mustn't have one that's to
// come.
fn check_can_go_on(db: State, members: Members, lawyer_id: Str, hearing: Hearing) {
  instead = "Release them, and then change the hearing."
  if roles.is_disabled(members, lawyer_id) or screening.is_freed(db, lawyer_id) {
    fail calls.invalid("The lawyer's account is disabled. {instead}")
  }

  if roles.is_in_firm(members, lawyer_id) {
    fail calls.invalid("The lawyer has joined the firm. {instead}")
  }

  if screening.has_reregistered_since(db, lawyer_id, hearing.span) {
    fail calls.invalid(
      "The lawyer has changed their OAB registration since they were hired. {instead}"
    )
  }
}
