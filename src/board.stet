// The hearings that a lawyer may quote for.
import server/backend { Now, User }
import ./access { Posting }
import ./state { State }

pub data Opening { posting: Posting }

// The soonest comes first.
export query list(user: User, db: State, now: Now) -> List<Opening> {
  access.postings(db, access.lawyer(user), now).map(posting => Opening { posting })
}
