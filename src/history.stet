// Recording what happens to a hearing, and telling it to the firm.
import server/backend { Staff, Tx }
import server/backend_uploads { SavedFile }
import server/private_rows { Private }
import ../share/listing { Listing }
import ./access
import ./account
import ./news_mail
import ./rows/event { Event, Happening }
import ./rows/hearing { Hearing }
import ./state { State }

// Which lawyer gets an update about an event, and any mail that goes with it. `hired_lawyer` is
// nobody if the hearing has none, or they have reported. One who has a conflict is still told, or
// the firm could tell that from the mail that isn't sent.
pub type Told = no_lawyer | hired_lawyer | lawyer(id: Text)

// `was` is always the hearing as the change found it, so a lawyer who loses it is still its
// `hired_lawyer`, and one who quoted isn't shown a listing that came later.
pub fn record(
  edit db: State,
  edit tx: Tx,
  id: Str,
  was: Hearing,
  what: Happening,
  tell: Told,
  files: [SavedFile] = [],
) {
  var event = new_event(tx, id, was, what, tell)
  if not files.is_empty() { event.file_names = Private(id, files.map(file => file.name)) }
  save(edit db, edit tx, was, event)
}

// The hired lawyer is told. This is the one event that has the listing from after its change.
pub fn record_new_time(edit db: State, edit tx: Tx, id: Str, was: Hearing, listing: Listing) {
  event = new_event(tx, id, was, :rescheduled(was.listing), :hired_lawyer)
  save(edit db, edit tx, was, Event { ..event, listing })
}

fn new_event(tx: Tx, id: Str, was: Hearing, what: Happening, tell: Told) -> Event {
  lawyer_id = match tell {
    :lawyer(lawyer_id) => some(lawyer_id)
    :hired_lawyer if was.stage is :hired(engagement) => some(engagement.lawyer_id)
    :hired_lawyer | :no_lawyer => none
  }

  Event { hearing_id: id, listing: was.listing, what, lawyer_id, actor_id: tx.user_id, at: tx.now }
}

fn save(edit db: State, edit tx: Tx, was: Hearing, take event: Event) {
  event_id = tx.new_id()
  news_mail.queue(edit tx, event_id, event, was)
  db.events.insert(event_id, event)
}

pub data HistoryLine { text: Text, at: Moment }

// The newest comes first.
pub fn for_firm(db: State, staff: Staff, hearing_id: Str) -> List<HistoryLine> {
  access.events_of(db, staff, hearing_id).reversed().filter_map(event => {
    told_to_firm(db, staff, event).map(text => HistoryLine { text, at: event.at })
  })
}

fn told_to_firm(db: State, staff: Staff, event: Event) -> Text? {
  actor = account.name_of(db, event.actor_id)
  lawyer = account.name_of(db, event.lawyer_id else "")
  file_names = event.file_names.map(stored => access.names_for_firm(staff, stored)) else []
  names = file_names.map(name => "\"{name}\"")
  match event.what {
    :posted => "{actor} posted the hearing."
    :changed => "{actor} changed the hearing."
    :rescheduled(was) => "{actor} rescheduled the hearing from {was.day_and_hours()} to {event.listing.day_and_hours()}."
    :notes_edited => "{actor} edited the case notes."
    :hired => "{actor} hired {lawyer}."
    :released => "{actor} released {lawyer}."
    :stepped_down | :conflicted => "{lawyer} stepped down."
    :canceled => "{actor} canceled the hearing."
    :reported => "{lawyer} sent their report."
    :paid => "{actor} marked the fee as paid."
    :papers_added => "{actor} added {names.join(", ")} to the papers."
    :paper_removed => "{actor} removed {names.join(", ")} from the papers."
    :delegation_added => "{actor} added the delegation {names.join(", ")}."
    :delegation_replaced => "{actor} replaced the delegation {names.join(" with ")}."
    :delegation_removed => "{actor} removed the delegation {names.join(", ")}."
    :minutes_added => "{actor} added {names.join(", ")} to the minutes."
    :minutes_removed => "{actor} removed {names.join(", ")} from the minutes."
    :passed_over | :ended_by_move => none
  }
}
