// The hearings that a lawyer may quote for.
import server/backend { Now, User }
import ./access { Lawyer, Posting }
import ./state { State }

pub data OwnQuote { fee: Int, message: Text }
pub data Opening { posting: Posting, quote: OwnQuote?, is_free: Bool }

// The soonest comes first.
export query list(user: User, db: State, now: Now) -> List<Opening> {
  claim succeeds == (user.role < 1)

  // It has just the hearings that this lawyer may see, each as it's posted.
  claim if succeeds {
    every opening in result {
      access.is_on_board(db, user.id, opening.posting.id, now)
        and db.hearings.row(opening.posting.id)?.listing == opening.posting.listing
    }
  }

  claim if succeeds {
    every id: Text {
      if access.is_on_board(db, user.id, id, now) {
        any opening in result { opening.posting.id == id }
      }
    }
  }

  lawyer = access.lawyer(user)
  with_own_quotes(db, lawyer, access.postings(db, lawyer, now))
}

fn with_own_quotes(db: State, lawyer: Lawyer, postings: [Posting]) -> List<Opening> {
  postings.map(posting => Opening {
    posting,
    is_free: access.is_free_for(db, lawyer, posting),
    quote: access.own_quote(db, lawyer, posting.id)
      .map(it => OwnQuote { fee: it.fee, message: it.message }),
  })
}
