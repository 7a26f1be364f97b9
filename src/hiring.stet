// Accepting a quote.
import calls { Seen }
import server/backend { Staff, Tx }
import ./access
import ./hearings { Terms }
import ./history
import ./quotes
import ./rows/hearing { Engagement, Hearing }
import ./rows/quote { Quote }
import ./screening { has_conflict, is_free, is_freed }
import ./state { State }

// All that a coordinator agrees to by accepting. If any of it has changed since they saw it,
// nobody is hired.
pub data Offer { hearing_id: Text, terms: Terms, lawyer_id: Text, registration: Text, fee: Int }

export mutation accept(staff: Staff, edit db: State, edit tx: Tx, seen: Seen<Offer>) {
  // The lawyer who is hired, the fee and the terms are those that the coordinator was shown.
  spec offer = seen.value
  claim if succeeds {
    db.hearings.row(offer.hearing_id) is some(filled)
      and filled.stage is :hired(agreed)
      and agreed.lawyer_id == offer.lawyer_id
      and agreed.fee == offer.fee
      and filled.listing == offer.terms.listing
      and filled.parties == offer.terms.parties
  }

  Offer { hearing_id, lawyer_id, .. } = seen.value
  saved = access.hearing(db, staff, hearing_id)
  quote = acceptable_quote(db, hearing_id, saved, lawyer_id, tx.now)
  seen.check_unchanged(Offer {
    hearing_id,
    terms: hearings.terms_of(saved),
    lawyer_id,
    registration: access.profile_for_firm(db, staff, lawyer_id).details.registration(),
    fee: quote.fee,
  })

  hired = Hearing {
    ..saved,
    stage: :hired(Engagement { lawyer_id, fee: quote.fee }),
    hiring: saved.hiring + 1,
  }

  db.hearings.put(hearing_id, hired)
  history.record(edit db, edit tx, hearing_id, saved, :hired, tell: :lawyer(lawyer_id))
  db.quotes.remove((hearing_id, lawyer_id))
  quotes.close_all(edit db, edit tx, hearing_id, saved)
}

fn acceptable_quote(db: State, id: Str, hearing: Hearing, lawyer_id: Str, now: Moment) -> Quote {
  // The store's rules would all hold if every quote were refused, so this says when one isn't.
  claim succeeds
    == (hearing.stage is :open
      and now < hearing.span.starts
      and db.quotes.row((id, lawyer_id)) is not none
      and not is_freed(db, lawyer_id)
      and not has_conflict(db, lawyer_id, hearing.parties)
      and is_free(db, lawyer_id, hearing.span, apart_from: id))

  if hearing.stage is not :open { fail calls.invalid("This hearing no longer needs a lawyer.") }
  if hearing.has_begun(now) { fail calls.invalid("This hearing has already begun.") }

  // A conflict gets the same answer as a withdrawal, since the lawyer's list is private.
  gone = "That quote no longer stands."
  quote = db.quotes.get((id, lawyer_id)) else fail calls.invalid(gone)
  if is_freed(db, lawyer_id) or has_conflict(db, lawyer_id, hearing.parties) {
    fail calls.invalid(gone)
  }

  if not is_free(db, lawyer_id, hearing.span, apart_from: id) {
    fail calls.invalid("That lawyer has been hired for another hearing at the same time.")
  }

  quote
}
