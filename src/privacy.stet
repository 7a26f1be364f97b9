// Proves that a lawyer's queries give away nobody else's secrets. Each proof asks a query, changes
// a secret and asks again. Nothing calls this code.
import calls { CallError }
import error
import server/backend { Now, User }
import server/http
import server/private_rows { Private }
import ./access
import ./account
import ./board
import ./cases
import ./conflicts
import ./directory
import ./profiles
import ./rows/conflict_list { ConflictList }
import ./rows/document { Document, Folder }
import ./rows/hearing { DatedNotes }
import ./rows/profile { Profile }
import ./rows/quote { Quote }
import ./screening { has_conflict }
import ./state { State }
import ./updates

// A refusal could give a secret away too, so it's compared like a reply.
type Outcome<T> = replied(T) | refused(CallError) | failed(error.Error)

fn outcome<T>(query: fn() -> T fails CallError | error.Error) -> Outcome<T> {
  :replied(query() catch failure {
    return match failure {
      CallError(refusal) => :refused(refusal)
      error.Error(fault) => :failed(fault)
    }
  })
}

// A row that's someone's secret, and what it might have been instead.
pub type Secret =
  | notes(hearing_id: Text, notes: DatedNotes)
  | conflict_list(lawyer_id: Text, list: ConflictList)
  | quote(hearing_id: Text, lawyer_id: Text, quote: Quote?)
  | details(lawyer_id: Text, profile: Profile)
  | papers(hearing_id: Text, folder: Private<Folder>?)
  | delegation(hearing_id: Text, hiring: Int, document: Private<Document>?)
  | minutes(hearing_id: Text, hiring: Int, folder: Private<Folder>?)

// This doesn't ask src/access.stet, or a slip there would change the rule along with the code.
fn may_know(db: State, user: User, secret: Secret) -> Bool {
  match secret {
    :notes(id, _) | :papers(id, _) => is_engaged(db, user, id)
    :delegation(id, hiring, _) => is_engaged(db, user, id) and is_own_hiring(db, user, id, hiring)
    :minutes(id, hiring, _) => is_own_hiring(db, user, id, hiring)
    :conflict_list(lawyer_id, _) | :quote(_, lawyer_id, _) | :details(lawyer_id, _) =>
      lawyer_id == user.id
  }
}

fn is_engaged(db: State, user: User, id: Str) -> Bool {
  db.hearings.get(id) is some(hearing)
    and hearing.stage is :hired(engagement)
    and engagement.lawyer_id == user.id
    and not has_conflict(db, user.id, hearing.parties)
}

// A hiring that has ended is nobody's, so that covers a void delegation.
fn is_own_hiring(db: State, user: User, id: Str, hiring: Int) -> Bool {
  db.hearings.get(id) is some(hearing)
    and hearing.engagement()?.lawyer_id == user.id
    and hiring <= hearing.hiring
    and not hearing.has_ended_hiring(hiring)
}

fn save(edit db: State, secret: Secret) {
  match secret {
    :notes(id, notes) => db.case_notes.put(id, Private(id, notes))
    :conflict_list(lawyer_id, list) => db.conflicts.put(lawyer_id, Private(lawyer_id, list))
    :quote(id, lawyer_id, some(quote)) => db.quotes.put((id, lawyer_id), quote)
    :quote(id, lawyer_id, none) => db.quotes.remove((id, lawyer_id))
    :details(lawyer_id, profile) => db.profiles.put(lawyer_id, profile)
    :papers(id, some(folder)) => db.papers.put(id, folder)
    :papers(id, none) => db.papers.remove(id)
    :delegation(id, hiring, some(document)) => db.delegations.put((id, hiring), document)
    :delegation(id, hiring, none) => db.delegations.remove((id, hiring))
    :minutes(id, hiring, some(folder)) => db.minutes.put((id, hiring), folder)
    :minutes(id, hiring, none) => db.minutes.remove((id, hiring))
  }
}

// Whether a query's answer stays the same when a secret that isn't the user's changes.
fn hides<T: Owned>(
  edit db: State,
  user: User,
  secret: Secret,
  query: fn(State) -> T fails CallError | error.Error,
) -> ProofOnly<Bool> {
  if may_know(db, user, secret) { return proof_only(true) }

  before = outcome(() => query(db))
  save(edit db, secret)
  after = outcome(() => query(db))
  proof_only(identical(before, after))
}

// ## One proof for each query that takes a `User`

pub fn account_me(edit db: State, user: User, secret: Secret) -> ProofOnly<Bool> fails nothing {
  claim result

  hides(edit db, user, secret, it => account.me(user, it))
}

pub fn board_list(edit db: State, user: User, now: Now, secret: Secret) -> ProofOnly<Bool>
    fails nothing {
  claim result

  // The proof only passes for one kind of secret at a time.
  match secret {
    :notes(_, _) => hides(edit db, user, secret, it => board.list(user, it, now))
    :conflict_list(_, _) => hides(edit db, user, secret, it => board.list(user, it, now))
    :quote(_, _, _) => hides(edit db, user, secret, it => board.list(user, it, now))
    :details(_, _) => hides(edit db, user, secret, it => board.list(user, it, now))
    else => hides(edit db, user, secret, it => board.list(user, it, now))
  }
}

pub fn cases_list(edit db: State, user: User, now: Now, secret: Secret) -> ProofOnly<Bool>
    fails nothing {
  claim result

  hides(edit db, user, secret, it => cases.list(user, it, now))
}

pub fn cases_get(edit db: State, user: User, now: Now, id: Text, secret: Secret) -> ProofOnly<Bool>
    fails nothing {
  claim result

  hides(edit db, user, secret, it => cases.get(user, it, now, id))
}

pub fn conflicts_mine(edit db: State, user: User, now: Now, secret: Secret) -> ProofOnly<Bool>
    fails nothing {
  claim result

  hides(edit db, user, secret, it => conflicts.mine(user, it, now))
}

pub fn directory_list(edit db: State, user: User, secret: Secret) -> ProofOnly<Bool> fails nothing {
  claim result

  hides(edit db, user, secret, it => directory.list(user, it))
}

pub fn profiles_mine(edit db: State, user: User, secret: Secret) -> ProofOnly<Bool> fails nothing {
  claim result

  hides(edit db, user, secret, it => profiles.mine(user, it))
}

pub fn updates_list(edit db: State, user: User, secret: Secret) -> ProofOnly<Bool> fails nothing {
  claim result

  hides(edit db, user, secret, it => updates.list(user, it))
}

// ## And one for a file's link

pub fn linked_file(
  edit db: State,
  user: User,
  caller: http.SignedIn<Text>,
  id: Text,
  file_id: Text,
  secret: Secret,
) -> ProofOnly<Bool> fails nothing {
  require caller.id == user.id and caller.role < 1

  claim result

  hides(edit db, user, secret, it => access.linked_file(it, caller, id, file_id))
}
