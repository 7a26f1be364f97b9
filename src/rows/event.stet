// Something that happened to a hearing. The firm reads these as its history, and a lawyer reads
// their own as news.
import server/private_rows { Private }
import server/store
import ../../share/listing { Listing }

pub type Happening =
  | posted
  | changed
  | notes_edited
  | hired
  | passed_over  // The lawyer's quote ended without being accepted.
  | released
  | stepped_down
  | conflicted  // A new conflict took the lawyer off. The firm is told that they stepped down.
  | canceled
  | reported
  | paid
  | ended_by_move  // A move gave the lawyer a conflict, and ended their quote. The firm isn't told.
  | papers_added
  | paper_removed
  | delegation_added
  | delegation_replaced  // Its `file_names` has the old one, and then the new.
  | delegation_removed
  | minutes_added  // Neither this nor the next is news to a lawyer, so they have no `lawyer_id`.
  | minutes_removed
  | rescheduled(Listing)  // This is the old one, and the event's `listing` is the new.

// `listing` is as it was then, so a lawyer learns nothing of later changes. `lawyer_id` is whom it
// concerns, and `actor_id` is who did it. `file_names` is only for the firm's history.
pub data Event {
  hearing_id: Text,
  listing: Listing,
  what: Happening,
  lawyer_id: Text?,
  actor_id: Text,
  at: Moment,
  file_names: Private<List<Text>>? = none,
}

pub data EventIndexes { hearing: store.Index<Text>, lawyer: store.Index<Text> }

pub EventIndexes is store.Indexes<Text, Event> {
  fn add_keys(edit self, _id: Text, event: Event) {
    @hearing.add(event.hearing_id)
    if event.lawyer_id is some(id) { @lawyer.add(id) }
  }
}
