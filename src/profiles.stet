// A lawyer's own details.
import calls { Edit }
import server/backend { Tx, User }
import ./access
import ./rows/profile { Details, Profile }
import ./screening
import ./state { State }

// This is none until they've been filled in.
export query mine(user: User, db: State) -> Details? {
  access.own_profile(db, access.lawyer(user))?.details
}

export mutation save(user: User, edit db: State, edit tx: Tx, change: Edit<Details?>) -> Details? {
  lawyer = access.lawyer(user)
  saved = access.own_profile(db, lawyer)
  if saved?.is_freed == true { fail calls.forbidden("This account has been closed.") }
  details = change.over(saved?.details) else fail calls.invalid("Fill in your details.")
  is_reregistered = saved is some(was) and was.details.registration() != details.registration()
  if saved is some(was) and is_reregistered and screening.is_still_booked(db, lawyer.id, tx.now) {
    fail calls.invalid(
      "You're hired as {was.details.registration()}. You can change your state or number once your hearings are over.",
      field: "oab_number",
    )
  }

  holder = db.profiles.find(it => it.registration, details.registration())
  if holder is some((id, _)) and id != lawyer.id {
    fail calls.invalid(
      "Another account has that OAB number. If it's yours, tell the firm.",
      field: "oab_number",
    )
  }

  joined_at = saved?.joined_at else tx.now
  reregistered_at = if is_reregistered { some(tx.now) } else { saved?.reregistered_at }
  db.profiles.put(lawyer.id, Profile { details, joined_at, is_freed: false, reregistered_at })
  details
}
