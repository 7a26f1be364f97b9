// The firm gives a hearing's lawyer one delegation of powers (substabelecimento), in their name.
// It's kept under the hiring's number, so ending the hiring voids it with no change here.
import calls { Seen }
import server/backend { After, Staff, Tx }
import server/backend_uploads { SavedFile }
import server/private_rows { Private }
import ../share/file_limits { max_bytes }
import ./access
import ./account
import ./documents { ListedFile }
import ./history { Told }
import ./rows/event { Happening }
import ./rows/hearing { Hearing }
import ./state { State }

pub data ListedDelegation { file: ListedFile, lawyer: Text, is_void: Bool }

// The oldest comes first, so one that's valid comes last.
pub fn for_firm(db: State, staff: Staff, id: Str, hearing: Hearing) -> List<ListedDelegation> {
  db.delegations.all().under(id).to_list().map(((key, stored)) => ListedDelegation {
    file: documents.listed_for_firm(db, access.document_for_firm(staff, stored)),
    lawyer: account.name_of(db, stored.owner),
    is_void: hearing.has_ended_hiring(key.1),
  })
}

// Whom the coordinator's screen showed as the hearing's lawyer, if anyone.
pub data Addressee { hearing_id: Text, lawyer_id: Text? }

// This replaces any that the lawyer has.
export mutation send(
  _: Staff,
  seen: Seen<Addressee>,
  file: calls.Upload<max_bytes>,
) -> After<NewDelegation, ()> {
  run in background

  After(NewDelegation { shown: seen.value, file })
}

data NewDelegation { shown: Addressee, file: calls.Upload<max_bytes> }

NewDelegation is backend_uploads.Change {
  fn save(self, staff: Staff, edit db: State, edit tx: Tx, file: SavedFile) {
    // It's saved for the lawyer whom the coordinator was shown, and isn't void.
    claim if succeeds {
      db.hearings.row(@shown.hearing_id) is some(saved)
        and saved.engagement()?.lawyer_id == @shown.lawyer_id
        and db.delegations.row((@shown.hearing_id, saved.hiring)) is some(stored)
        and stored.owner == @shown.lawyer_id
        and access.contents(stored)?.saved == file
    }

    id = @shown.hearing_id
    hearing = access.hearing(db, staff, id)
    check_not_reported(hearing)
    :hired(engagement) =
      hearing.stage else fail calls.invalid("This hearing has no lawyer to delegate to.")
    if @shown.lawyer_id != engagement.lawyer_id {
      fail calls.invalid("This hearing now has another lawyer. Send a delegation in their name.")
    }

    key = (id, hearing.hiring)
    var what = Happening.delegation_added, files: List<SavedFile> = [copy file]
    if db.delegations.get(key) is some(replaced) {
      what = :delegation_replaced
      files.insert(0, access.document_for_firm(staff, replaced).saved)
    }

    // The event has to get its id before the file gets its own. An id counts those that were made
    // before it, so the event's would tell a lawyer who has a conflict that a file was added.
    history.record(edit db, edit tx, id, hearing, what, tell: :hired_lawyer, files: files)
    db.delegations.put(key, Private(engagement.lawyer_id, documents.receive(edit tx, file)))
  }
}

export mutation remove(staff: Staff, edit db: State, edit tx: Tx, hearing_id: Text, id: Text) {
  hearing = access.hearing(db, staff, hearing_id)
  check_not_reported(hearing)
  kept = db.delegations.all().under(hearing_id).to_list()
  (key, stored) = kept.first_where(((_, it)) => access.document_for_firm(staff, it).id == id)
    else fail documents.no_such_file()
  db.delegations.remove(key)

  // No lawyer may hear of a void one.
  told: Told = if hearing.has_ended_hiring(key.1) { :no_lawyer } else { :hired_lawyer }
  files = [access.document_for_firm(staff, stored).saved]
  what = Happening.delegation_removed
  history.record(edit db, edit tx, hearing_id, hearing, what, tell: told, files: files)
}

fn check_not_reported(hearing: Hearing) {
  if hearing.stage is :done(_) {
    fail calls.invalid("This hearing has been reported on, so its delegation can't be changed.")
  }
}
