// The firm posts hearings, and keeps their details and case notes up to date.
import calls { Edit }
import server/backend { Staff, Tx }
import server/private_rows { Private }
import ../share/listing { Listing }
import ./access
import ./history
import ./quotes
import ./rows/hearing { DatedNotes, CaseNotes, Hearing, Parties }
import ./schedule { Span }
import ./state { State }

// What decides who may take a hearing, and for how much.
pub data Terms { listing: Listing, parties: Parties }

pub data NewHearing { terms: Terms, notes: CaseNotes }

export mutation post(staff: Staff, edit db: State, edit tx: Tx, new: NewHearing) -> Text {
  Terms { listing, parties } = new.terms
  span = checked_span(db, new.terms, tx.now)
  id = tx.new_id()
  hearing = Hearing { listing, span, parties, stage: :open, posted_by: staff.id }
  db.hearings.insert(id, hearing)
  db.case_notes.insert(id, Private(id, DatedNotes { notes: new.notes, updated_at: tx.now }))
  history.record(edit db, edit tx, id, hearing, :posted, tell: :no_lawyer)
  id
}

export mutation change_terms(
  staff: Staff,
  edit db: State,
  edit tx: Tx,
  id: Text,
  change: Edit<Terms>,
) -> Terms {
  saved = access.hearing(db, staff, id)
  terms = change.over(terms_of(saved))
  if terms == terms_of(saved) { return terms }
  if saved.stage is :hired(_) {
    fail calls.invalid("This hearing has been filled. Release its lawyer first.")
  }

  if saved.stage is not :open {
    fail calls.invalid("This hearing is closed, so it can't be changed.")
  }

  span = checked_span(db, terms, tx.now)
  db.hearings.put(id, Hearing { ..saved, listing: terms.listing, span, parties: terms.parties })
  quotes.close_all(edit db, edit tx, id, saved)
  history.record(edit db, edit tx, id, saved, :changed, tell: :no_lawyer)
  terms
}

export mutation change_notes(
  staff: Staff,
  edit db: State,
  edit tx: Tx,
  id: Text,
  change: Edit<CaseNotes>,
) -> CaseNotes {
  saved = access.notes_for_firm(db, staff, id).notes
  notes = change.over(saved)
  if notes == saved { return notes }
  db.case_notes.put(id, Private(id, DatedNotes { notes, updated_at: tx.now }))
  hearing = access.hearing(db, staff, id)
  history.record(edit db, edit tx, id, hearing, :notes_edited, tell: :hired_lawyer)
  notes
}

pub fn terms_of(hearing: Hearing) -> Terms {
  Terms { listing: hearing.listing, parties: hearing.parties }
}

// Two years. A date beyond that is a slip of the hand.
const longest_notice = 24h * 731

pub fn checked_span(db: State, terms: Terms, now: Moment) -> Span {
  if not terms.parties.all(id => db.companies.has(id)) {
    fail calls.invalid("Choose the companies from the directory.")
  }

  span = schedule.span_of(terms.listing)
  if span.starts <= now {
    fail calls.invalid("That time has already passed in {terms.listing.town}.")
  }

  if span.starts > now + longest_notice {
    fail calls.invalid("That's over two years away. Check the date.")
  }

  span
}
