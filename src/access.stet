// Who may see and do what. An export for the firm takes `Staff`, and any other asks this file.
import calls
import server/backend { Staff, User }
import server/http
import server/members { Members }
import server/private_rows { Private }
import ../share/listing { Listing }
import ./roles
import ./rows/conflict_list { ConflictList }
import ./rows/document { Document, Folder }
import ./rows/event { Event }
import ./rows/hearing { DatedNotes, Hearing }
import ./rows/profile { Profile }
import ./rows/quote { Quote }
import ./screening { has_conflict }
import ./state { State }

// A caller who is an independent lawyer. Only this file can make one, so an export can't skip the
// check, or ask as someone else.
pub check Lawyer { pub readonly id: Text }

pub fn lawyer(user: User) -> Lawyer {
  claim succeeds == (user.role < 1)
  claim if succeeds { result.id == user.id }

  if roles.is_firm(user.role) { fail calls.forbidden(only_for_lawyers) }
  Lawyer { id: user.id }
}

// A User's role is from when their request began. This is for a change that a promotion since then
// would have undone.
pub fn check_still_independent(lawyer: Lawyer, members: Members) {
  if roles.is_in_firm(members, lawyer.id) { fail calls.forbidden(only_for_lawyers) }
}

const only_for_lawyers = "That's only for independent lawyers."

// What's in a private row. Only a claim can call this.
pub spec fn contents<T: Copy>(stored: Private<T>) -> T? {
  stored.read(private_rows.read_as(stored.owner))
}

pub fn own_profile(db: State, lawyer: Lawyer) -> Profile? { db.profiles.get(lawyer.id) }

// This is the only way to see a conflict list, and the firm can't get a Lawyer to ask with.
pub fn own_conflicts(db: State, lawyer: Lawyer) -> ConflictList {
  claim if db.conflicts.row(lawyer.id) is some(saved) {
    identical(some(result), contents(saved))
  } else {
    identical(result, ConflictList {})
  }

  stored = db.conflicts.get(lawyer.id) else return ConflictList {}
  stored.read(private_rows.read_as(lawyer.id)) else panic("a list is saved under its owner's id")
}

// ## The board

// A hearing as the board shows it, without its companies or its notes.
pub data Posting { id: Text, listing: Listing }

// What the claims hold the board to. It shares no helper with the code but `has_conflict`, which
// has a claim of its own.
pub spec fn is_on_board(db: State, lawyer_id: Str, id: Str, now: Moment) -> Bool {
  db.profiles.row(lawyer_id) is not none
    and db.conflicts.row(lawyer_id) is some(list)
    and contents(list)?.confirmed_at is not none
    and db.hearings.row(id) is some(saved)
    and saved.stage is :open
    and now < saved.span.starts
    and not has_conflict(db, lawyer_id, saved.parties)
}

// Returns none unless the lawyer may see this hearing on the board.
pub fn posting(db: State, lawyer: Lawyer, id: Str, now: Moment) -> Posting? {
  claim (result is not none) == is_on_board(db, lawyer.id, id, now)
  claim if result is some(shown) {
    shown.id == id and db.hearings.row(id)?.listing == shown.listing
  }

  if is_ready(db, lawyer) { offered(db, lawyer, id, now) } else { none }
}

fn offered(db: State, lawyer: Lawyer, id: Str, now: Moment) -> Posting? {
  found = try db.hearings.get(id)
  if found.stage is not :open or found.has_begun(now) { return none }
  if has_conflict(db, lawyer.id, found.parties) { return none }
  Posting { id, listing: found.listing }
}

pub fn postings(db: State, lawyer: Lawyer, now: Moment) -> List<Posting> {
  claim every shown in result {
    is_on_board(db, lawyer.id, shown.id, now)
      and db.hearings.row(shown.id)?.listing == shown.listing
  }

  claim every id: Text {
    if is_on_board(db, lawyer.id, id, now) {
      any shown in result { shown.id == id }
    }
  }

  if not is_ready(db, lawyer) { return [] }

  // The proofs in src/privacy.stet can follow `map` to a conflict list, but not `filter_map`.
  open_from(db, now).map(id => offered(db, lawyer, id, now)).filter_map(shown => shown)
}

fn open_from(db: State, now: Moment) -> List<Text> {
  db.hearings.all_by(it => it.open).from(now).keys()
}

pub fn own_quote(db: State, lawyer: Lawyer, hearing_id: Str) -> Quote? {
  db.quotes.get((hearing_id, lawyer.id))
}

pub fn is_free_for(db: State, lawyer: Lawyer, posted: Posting) -> Bool {
  db.hearings.get(posted.id) is some(found) and screening.is_free(db, lawyer.id, found.span)
}

// There's nothing to check a hearing against until a lawyer has confirmed their conflicts.
fn is_ready(db: State, lawyer: Lawyer) -> Bool {
  db.profiles.has(lawyer.id) and own_conflicts(db, lawyer).confirmed_at is not none
}

// ## A lawyer's own hearings

pub fn own_hearing(db: State, lawyer: Lawyer, id: Str) -> Hearing? {
  claim if db.hearings.row(id) is some(saved) and saved.engagement()?.lawyer_id == lawyer.id {
    result == saved
  } else {
    result is none
  }

  found = try db.hearings.get(id)
  if found.engagement()?.lawyer_id == lawyer.id { found } else { none }
}

pub fn own_hearings(db: State, lawyer: Lawyer) -> List<(Text, Hearing)> {
  claim every (id, own) in result {
    db.hearings.row(id) == own and own.engagement()?.lawyer_id == lawyer.id
  }

  db.hearings.all_with_key(it => it.lawyer, lawyer.id).to_list()
}

// Whom the claims let read a hearing's notes: its lawyer, until they report or have a conflict.
pub spec fn is_engaged(db: State, lawyer_id: Str, id: Str) -> Bool {
  db.hearings.row(id) is some(saved)
    and saved.stage is :hired(engagement)
    and engagement.lawyer_id == lawyer_id
    and not has_conflict(db, lawyer_id, saved.parties)
}

pub fn reads_notes(db: State, lawyer: Lawyer, id: Str) -> Bool {
  own = own_hearing(db, lawyer, id) else return false
  own.stage is :hired(_) and not has_conflict(db, lawyer.id, own.parties)
}

// This is the only way for a lawyer to see case notes.
pub fn notes_for_lawyer(db: State, lawyer: Lawyer, id: Str) -> DatedNotes? {
  claim (result is not none) == is_engaged(db, lawyer.id, id)
  claim if result is not none {
    db.case_notes.row(id) is some(saved) and result == contents(saved)
  }

  if not reads_notes(db, lawyer, id) { return none }
  stored = db.case_notes.get(id) else panic("a hearing is posted with its notes")
  stored.read(private_rows.read_as(id)) else panic("notes are saved under their hearing's id")
}

// The latest 100 events that concern a lawyer, newest first.
pub fn own_events(db: State, lawyer: Lawyer) -> List<(Text, Event)> {
  claim every (_, event) in result { event.lawyer_id == lawyer.id }

  db.events.all_with_key(it => it.lawyer, lawyer.id).reversed().limit(100).to_list()
}

pub fn last_read(db: State, lawyer: Lawyer) -> Text { db.last_read.get(lawyer.id) else "" }

// ## The firm

pub fn hearing(db: State, _staff: Staff, id: Str) -> Hearing {
  db.hearings.get(id) else fail calls.not_found("There's no such hearing.")
}

pub fn all_hearings(db: State, _staff: Staff) -> List<(Text, Hearing)> {
  db.hearings.all().to_list()
}

// Only the server can make a Staff, and only for a coordinator or an admin.
pub fn notes_for_firm(db: State, _staff: Staff, id: Str) -> DatedNotes {
  claim succeeds == (db.case_notes.row(id) is not none)
  claim if succeeds {
    db.case_notes.row(id) is some(saved) and result == contents(saved)
  }

  stored = db.case_notes.get(id) else fail calls.not_found("There's no such hearing.")
  stored.read(private_rows.read_as(id)) else panic("notes are saved under their hearing's id")
}

// The quotes for a hearing, with their lawyers' ids. One that an earlier release kept despite a
// conflict is left out, so that the firm can't tell it from one that was withdrawn.
pub fn standing_quotes(db: State, staff: Staff, hearing_id: Str) -> List<(Text, Quote)> {
  claim succeeds == (db.hearings.row(hearing_id) is not none)
  claim if succeeds and db.hearings.row(hearing_id) is some(saved) {
    every (lawyer_id, quote) in result {
      db.quotes.row((hearing_id, lawyer_id)) == quote
        and not has_conflict(db, lawyer_id, saved.parties)
    }
  }

  claim if succeeds and db.hearings.row(hearing_id) is some(saved) {
    every lawyer_id: Text {
      if db.quotes.row((hearing_id, lawyer_id)) is not none
          and not has_conflict(db, lawyer_id, saved.parties) {
        any listed in result { listed.0 == lawyer_id }
      }
    }
  }

  parties = hearing(db, staff, hearing_id).parties
  sent = db.quotes.all().under(hearing_id).to_list()
  prove every (key, quote) in sent { key.0 == hearing_id and db.quotes.row(key) == quote }
  prove every lawyer_id: Text {
    if db.quotes.row((hearing_id, lawyer_id)) is not none {
      any (key, _) in sent { key.1 == lawyer_id }
    }
  }

  sent
    .filter(((key, _)) => not has_conflict(db, key.1, parties))
    .map(((key, quote)) => (key.1, quote))
}

pub fn hearings_of(db: State, _staff: Staff, lawyer_id: Str) -> List<Hearing> {
  db.hearings.all_with_key(it => it.lawyer, lawyer_id).values()
}

pub fn profile_for_firm(db: State, _staff: Staff, lawyer_id: Str) -> Profile {
  db.profiles.get(lawyer_id) else panic("a lawyer gives their details before they quote")
}

// This is none for someone who has never given a lawyer's details.
pub fn registration_of(db: State, _staff: Staff, id: Str) -> Text? {
  db.profiles.get(id)?.details.registration()
}

pub fn events_of(db: State, _staff: Staff, hearing_id: Str) -> List<Event> {
  db.events.all_with_key(it => it.hearing, hearing_id).values()
}

// ## Files

// This checks nothing, so src/main.stet lets only the functions that it lists call it.
fn opened<T: Copy>(stored: Private<T>) -> T {
  stored.read(private_rows.read_as(stored.owner)) else panic("an owner can read their row")
}

// These aren't one generic function, since that would open a conflict list too.
pub fn folder_for_firm(_staff: Staff, stored: Private<Folder>) -> Folder {
  claim result == contents(stored)

  opened(stored)
}

pub fn document_for_firm(_staff: Staff, stored: Private<Document>) -> Document {
  claim result == contents(stored)

  opened(stored)
}

pub fn names_for_firm(_staff: Staff, stored: Private<List<Text>>) -> List<Text> {
  claim result == contents(stored)

  opened(stored)
}

// What the claims let a lawyer see of a hearing's files.
pub spec fn papers_due(db: State, lawyer_id: Str, id: Str) -> Folder {
  if not is_engaged(db, lawyer_id, id) { return [] }
  stored = db.papers.row(id) else return []
  contents(stored) else []
}

pub spec fn delegation_due(db: State, lawyer_id: Str, id: Str) -> Document? {
  if not is_engaged(db, lawyer_id, id) { return none }
  stored = try db.delegations.row((id, try db.hearings.row(id)?.hiring))
  if stored.owner == lawyer_id { contents(stored) } else { none }
}

pub spec fn minutes_due(db: State, lawyer_id: Str, id: Str) -> Folder {
  saved = db.hearings.row(id) else return []
  stored = db.minutes.row((id, saved.hiring)) else return []
  if saved.engagement()?.lawyer_id != lawyer_id or stored.owner != lawyer_id { return [] }
  contents(stored) else []
}

spec fn is_due(db: State, lawyer_id: Str, id: Str, document: Document) -> Bool {
  papers_due(db, lawyer_id, id).has(document)
    or delegation_due(db, lawyer_id, id) == document
    or minutes_due(db, lawyer_id, id).has(document)
}

// All that a lawyer may see of one hearing's files.
pub data LawyersFiles { papers: Folder = [], delegation: Document? = none, minutes: Folder = [] }

pub fn files_for_lawyer(db: State, lawyer: Lawyer, id: Str) -> LawyersFiles {
  claim result.papers == papers_due(db, lawyer.id, id)
  claim result.delegation == delegation_due(db, lawyer.id, id)
  claim result.minutes == minutes_due(db, lawyer.id, id)

  var files = LawyersFiles {}
  own = own_hearing(db, lawyer, id) else return files
  if reads_notes(db, lawyer, id) {
    if db.papers.get(id) is some(stored) { files.papers = opened(stored) }
    if db.delegations.get((id, own.hiring)) is some(stored) and stored.owner == lawyer.id {
      files.delegation = opened(stored)
    }
  }

  if db.minutes.get((id, own.hiring)) is some(stored) and stored.owner == lawyer.id {
    files.minutes = opened(stored)
  }

  files
}

// The file that a link names. One that the caller may not see is as good as none.
pub fn linked_file(db: State, caller: http.SignedIn<Text>, id: Str, file_id: Str) -> Document? {
  claim if result is some(found) {
    found.id == file_id and (caller.role >= 1 or is_due(db, caller.id, id, found))
  }

  claim every document: Document {
    if caller.role < 1 and document.id == file_id and is_due(db, caller.id, id, document) {
      result is not none
    }
  }

  var seen = Folder()
  if roles.is_firm(caller.role) {
    if db.papers.get(id) is some(stored) { seen.append(opened(stored)) }
    for row in db.delegations.all().under(id) { seen.push(opened(row.value())) }
    for row in db.minutes.all().under(id) { seen.append(opened(row.value())) }
  } else {
    LawyersFiles { papers, delegation, minutes } =
      files_for_lawyer(db, Lawyer { id: caller.id }, id)
    seen.extend(papers + minutes)
    if delegation is some(document) { seen.push(document) }
  }

  seen.first_where(it => it.id == file_id)
}
