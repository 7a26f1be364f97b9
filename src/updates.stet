// What a lawyer is told about their quotes and hearings.
import server/backend { User }
import ../share/listing { Listing }
import ./access
import ./state { State }
import ./wording

// `case_id` is the hearing's id, while it's still the lawyer's own. `was` is its listing before it
// was rescheduled, if that's the news.
pub data Update {
  key id: Text,
  text: Text,
  listing: Listing,
  was: Listing?,
  case_id: Text?,
  at: Moment,
  is_new: Bool,
}

// The newest comes first. What a lawyer did themselves isn't new to them.
export query list(user: User, db: State) -> List<Update> {
  lawyer = access.lawyer(user)
  last_read = access.last_read(db, lawyer)
  access.own_events(db, lawyer).map(((id, event)) => Update {
    id,
    text: wording.for_lawyer(event.what).update,
    listing: event.listing,
    was: if event.what is :rescheduled(was) { some(was) } else { none },
    case_id: access.own_hearing(db, lawyer, event.hearing_id).map(_ => event.hearing_id),
    at: event.at,
    is_new: id > last_read and event.actor_id != lawyer.id,
  })
}

// This takes the newest update that was shown, so that one which has come since stays new.
export mutation mark_read(user: User, edit db: State, through: Text) {
  lawyer = access.lawyer(user)
  is_own = access.own_events(db, lawyer).any(((id, _)) => id == through)
  if is_own and through > access.last_read(db, lawyer) { db.last_read.put(lawyer.id, through) }
}
