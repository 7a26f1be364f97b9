// Recording what happens to a hearing, and telling it to the firm.
import server/backend { Staff, Tx }
import server/backend_uploads { SavedFile }
import server/private_rows { Private }
import ./access
import ./account
import ./news_mail
import ./rows/event { Event, Happening }
import ./rows/hearing { Hearing }
import ./state { State }

// The event concerns the lawyer that `hearing` has, if it has one.
pub fn record(edit db: State, edit tx: Tx, id: Str, hearing: Hearing, what: Happening) {
  record_for(edit db, edit tx, id, hearing, what, hearing.engagement()?.lawyer_id)
}

// For a change to the notes, the papers or the delegation. A lawyer who has reported can't read
// them any more, so isn't told. One who has a conflict is, or the firm could tell that from the
// mail that isn't sent. Call this before giving new files their ids, since an id counts those that
// were made before it, and they're sent the event's.
pub fn record_for_reader(
  edit db: State,
  edit tx: Tx,
  id: Str,
  hearing: Hearing,
  what: Happening,
  files: [SavedFile] = [],
) {
  reader_id = if hearing.stage is :hired(engagement) { some(engagement.lawyer_id) } else { none }
  record_for(edit db, edit tx, id, hearing, what, reader_id, files: files)
}

pub fn record_for(
  edit db: State,
  edit tx: Tx,
  id: Str,
  hearing: Hearing,
  what: Happening,
  lawyer_id: Text?,
  files: [SavedFile] = [],
) {
  event = Event {
    hearing_id: id,
    listing: hearing.listing,
    what,
    lawyer_id,
    actor_id: tx.user_id,
    at: tx.now,
    file_names: if files.is_empty() {
      none
    } else {
      some(Private(id, files.map(file => file.name)))
    },
  }

  event_id = tx.new_id()
  news_mail.queue(edit tx, event_id, event, hearing)
  db.events.insert(event_id, event)
}

pub data HistoryLine { text: Text, at: Moment }

// The newest comes first.
pub fn for_firm(db: State, staff: Staff, hearing_id: Str) -> List<HistoryLine> {
  access.events_of(db, staff, hearing_id).reversed().filter_map(event => {
    told_to_firm(db, staff, event).map(text => HistoryLine { text, at: event.at })
  })
}

fn told_to_firm(db: State, staff: Staff, event: Event) -> Text? {
  actor = account.name_of(db, event.actor_id)
  lawyer = account.name_of(db, event.lawyer_id else "")
  file_names = event.file_names.map(stored => access.names_for_firm(staff, stored)) else []
  names = file_names.map(name => "\"{name}\"")
  match event.what {
    :posted => "{actor} posted the hearing."
    :changed => "{actor} changed the hearing."
    :rescheduled(was) => "{actor} rescheduled the hearing from {was.day_and_hours()} to {event.listing.day_and_hours()}."
    :notes_edited => "{actor} edited the case notes."
    :hired => "{actor} hired {lawyer}."
    :released => "{actor} released {lawyer}."
    :stepped_down | :conflicted => "{lawyer} stepped down."
    :canceled => "{actor} canceled the hearing."
    :reported => "{lawyer} sent their report."
    :paid => "{actor} marked the fee as paid."
    :papers_added => "{actor} added {names.join(", ")} to the papers."
    :paper_removed => "{actor} removed {names.join(", ")} from the papers."
    :delegation_added => "{actor} added the delegation {names.join(", ")}."
    :delegation_replaced => "{actor} replaced the delegation {names.join(" with ")}."
    :delegation_removed => "{actor} removed the delegation {names.join(", ")}."
    :minutes_added => "{actor} added {names.join(", ")} to the minutes."
    :minutes_removed => "{actor} removed {names.join(", ")} from the minutes."
    :passed_over | :ended_by_move => none
  }
}
