// Recording what happens to a hearing, and telling it to the firm.
import server/backend { Staff, Tx }
import server/backend_uploads { SavedFile }
import server/private_rows { Private }
import ../share/listing { Listing }
import ./access
import ./account
import ./news_mail
import ./rows/event { Event, Happening }
import ./rows/hearing { Hearing }
import ./state { State }

// Which lawyer gets an update about an event, and any mail that goes with it. `hired_lawyer` is
// nobody if the hearing has none, or they have reported. One who has a conflict is still told, or
// the firm could tell that from the mail that isn't sent.
pub type Told = no_lawyer | hired_lawyer | lawyer(id: Text)

// `was` is always the hearing as the change found it, so a lawyer who loses it is still its
// `hired_lawyer`, and one who quoted isn't shown a listing that came later.
pub fn record(
  edit db: State,
  edit tx: Tx,
  id: Str,
  was: Hearing,
  what: Happening,
  tell: Told,
  files: [SavedFile] = [],
) {
  event = Event {
    hearing_id: id,
    listing: was.listing,
    what,
    lawyer_id: lawyer_told(was, tell),
    actor_id: tx.user_id,
    at: tx.now,
    file_names: if files.is_empty() {
      none
    } else {
      some(Private(id, files.map(file => file.name)))
    },
  }

  event_id = tx.new_id()
  news_mail.queue(edit tx, event_id, event, was)
  db.events.insert(event_id, event)
}

// The hired lawyer is told. This is the one event that has the listing from after its change.
pub fn record_new_time(edit db: State, edit tx: Tx, id: Str, was: Hearing, listing: Listing) {
  what = Happening.rescheduled(was.listing)
  record(edit db, edit tx, id, Hearing { ..was, listing }, what, tell: :hired_lawyer)
}

fn lawyer_told(was: Hearing, tell: Told) -> Text? {
  match tell {
    :no_lawyer => none
    :hired_lawyer => if was.stage is :hired(engagement) { engagement.lawyer_id } else { none }
    :lawyer(id) => id
  }
}

pub data HistoryLine { text: Text, at: Moment }

// The newest comes first.
pub fn for_firm(db: State, staff: Staff, hearing_id: Str) -> List<HistoryLine> {
  access.events_of(db, staff, hearing_id).reversed().filter_map(event => {
    told_to_firm(db, staff, event).map(text => HistoryLine { text, at: event.at })
  })
}

fn told_to_firm(db: State, staff: Staff, event: Event) -> Text? {
  actor = account.name_of(db, event.actor_id)
  lawyer = account.name_of(db, event.lawyer_id else "")
  file_names = event.file_names.map(stored => access.names_for_firm(staff, stored)) else []
  names = file_names.map(name => "\"{name}\"")
  match event.what {
    :posted => "{actor} posted the hearing."
    :changed => "{actor} changed the hearing."
    :rescheduled(was) => "{actor} rescheduled the hearing from {was.day_and_hours()} to {event.listing.day_and_hours()}."
    :notes_edited => "{actor} edited the case notes."
    :hired => "{actor} hired {lawyer}."
    :released => "{actor} released {lawyer}."
    :stepped_down | :conflicted => "{lawyer} stepped down."
    :canceled => "{actor} canceled the hearing."
    :reported => "{lawyer} sent their report."
    :paid => "{actor} marked the fee as paid."
    :papers_added => "{actor} added {names.join(", ")} to the papers."
    :paper_removed => "{actor} removed {names.join(", ")} from the papers."
    :delegation_added => "{actor} added the delegation {names.join(", ")}."
    :delegation_replaced => "{actor} replaced the delegation {names.join(" with ")}."
    :delegation_removed => "{actor} removed the delegation {names.join(", ")}."
    :minutes_added => "{actor} added {names.join(", ")} to the minutes."
    :minutes_removed => "{actor} removed {names.join(", ")} from the minutes."
    :passed_over | :ended_by_move => none
  }
}
