// A lawyer's quotes. Each has at most one for a hearing.
import calls { Seen }
import server/backend { Tx, User }
import ./access { Lawyer, Posting }
import ./history
import ./rows/hearing { Hearing }
import ./rows/quote { Fee, Message, Quote }
import ./screening
import ./state { State }

// This replaces any earlier quote. `seen` keeps a lawyer from quoting for a day that has changed.
export mutation send(
  user: User,
  edit db: State,
  edit tx: Tx,
  seen: Seen<Posting>,
  fee: Fee,
  message: Message,
) {
  // It's saved at the lawyer's own fee, and only for a hearing on their board, as they saw it.
  spec shown = seen.value
  claim if succeeds {
    db.quotes.row((shown.id, user.id))?.fee == fee
      and access.is_on_board(old db, user.id, shown.id, tx.now)
      and db.hearings.row(shown.id)?.listing == shown.listing
  }

  lawyer = access.lawyer(user)
  access.check_still_independent(lawyer, tx.members)
  id = seen.value.id
  check_not_accepted(db, lawyer, id)

  // A hearing that's hidden by a conflict gets the same answer as one that doesn't exist.
  posting = access.posting(db, lawyer, id, tx.now)
    else fail calls.not_found("That hearing is no longer on your board.")
  seen.check_unchanged(posting)
  if not access.is_free_for(db, lawyer, posting) {
    fail calls.invalid("You're hired for another hearing at that time.")
  }

  db.quotes.put((id, lawyer.id), Quote { fee, message, sent_at: tx.now })
}

export mutation withdraw(user: User, edit db: State, hearing_id: Text) {
  lawyer = access.lawyer(user)
  check_not_accepted(db, lawyer, hearing_id)
  db.quotes.remove((hearing_id, lawyer.id))
}

// A lawyer who is a moment too late mustn't go away thinking that they're free.
fn check_not_accepted(db: State, lawyer: Lawyer, hearing_id: Str) {
  if access.own_hearing(db, lawyer, hearing_id) is not none {
    fail calls.invalid("The firm has already accepted your quote. It's under My hearings.")
  }
}

// Ends a hearing's quotes, when it's filled, changed or canceled. A lawyer who has a conflict,
// and whose quote an earlier release kept, isn't told, as the hearing is hidden from them.
pub fn close_all(edit db: State, edit tx: Tx, id: Str, hearing: Hearing) {
  for (key, _) in db.quotes.remove_range(:under(id)) {
    if not screening.has_conflict(db, key.1, hearing.parties) {
      history.record(edit db, edit tx, id, hearing, :passed_over, tell: :lawyer(key.1))
    }
  }
}

// An earlier release only hid a quote that met a conflict. This ends any that are left among these,
// for a change that could lift their conflict and so bring them back.
pub fn end_hidden(edit db: State, keys: [(Text, Text)]) { end_barred(edit db, keys) }

// Ends each of these quotes whose lawyer has a conflict, and returns their keys.
pub fn end_barred(edit db: State, keys: [(Text, Text)]) -> ignorable List<(Text, Text)> {
  claim identical(db, State { ..old db, quotes: db.quotes })

  // No other quote is lost.
  claim every key: (Text, Text) {
    if keys.has(key) and screening.is_quote_barred(old db, key) {
      db.quotes.row(key) is none
    } else {
      db.quotes.row(key) == (old db).quotes.row(key)
    }
  }

  barred = keys.filter(key => screening.is_quote_barred(db, key))
  for key in barred { db.quotes.remove(key) }
  barred
}

// A move is the firm's doing, so each lawyer whose quote it ends is told.
pub fn tell_of_move(edit db: State, edit tx: Tx, ended: [(Text, Text)]) {
  claim identical(db, State { ..old db, events: db.events })
  claim every id: Text {
    if (old db).events.row(id) is some(event) { db.events.row(id) == event }
  }

  for (id, lawyer_id) in ended {
    hearing = db.hearings.get(id) else panic("a barred quote has a hearing")
    history.record(edit db, edit tx, id, hearing, :ended_by_move, tell: :lawyer(lawyer_id))
  }
}
