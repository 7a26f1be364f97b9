// The hired lawyer sends the firm the court's minutes (ata). They're kept under the hiring's
// number, so they count for nothing in a later one.
import calls
import server/backend { After, Staff, Tx, User }
import server/backend_uploads { SavedFile }
import server/private_rows { Private }
import ../share/file_limits { max_minutes }
import ./access
import ./cases
import ./documents { ListedFile, Sending }
import ./history
import ./rows/event { Happening }
import ./rows/hearing { Hearing }
import ./state { State }

pub data ListedMinutes { file: ListedFile, is_from_ended_hiring: Bool }

pub fn for_firm(db: State, staff: Staff, id: Str, hearing: Hearing) -> List<ListedMinutes> {
  db.minutes.all().under(id).to_list().flat_map(((key, stored)) => {
    access.folder_for_firm(staff, stored).map(document => ListedMinutes {
      file: documents.listed_for_firm(db, document),
      is_from_ended_hiring: hearing.has_ended_hiring(key.1),
    })
  })
}

export mutation add(_: User, hearing_id: Text, files: Sending) -> After<NewMinutes, ()> {
  run in background

  After(NewMinutes { hearing_id, files })
}

data NewMinutes { hearing_id: Text, files: Sending }

NewMinutes is backend_uploads.Change {
  fn save(self, user: User, edit db: State, edit tx: Tx, files: [SavedFile]) {
    id = @hearing_id
    lawyer = access.lawyer(user)
    hearing = cases.find(db, lawyer, id)
    if not hearing.has_begun(tx.now) { fail calls.invalid("This hearing hasn't begun yet.") }
    if hearing.phase(tx.now) is :not_attended {
      fail calls.invalid("You reported that you couldn't attend, so you can't send minutes.")
    }

    kept = access.files_for_lawyer(db, lawyer, id).minutes
    if kept.size + files.size > max_minutes {
      fail calls.invalid(
        "The minutes can be up to {max_minutes} files, and you've sent {kept.size}."
      )
    }

    added = documents.receive_all(edit tx, files)
    db.minutes.put((id, hearing.hiring), Private(lawyer.id, kept + added))
    history.record(edit db, edit tx, id, hearing, :minutes_added, tell: :no_lawyer, files: files)
  }
}

export mutation remove(user: User, edit db: State, edit tx: Tx, hearing_id: Text, id: Text) {
  lawyer = access.lawyer(user)
  hearing = cases.find(db, lawyer, hearing_id)
  (removed, rest) = documents.take_out(access.files_for_lawyer(db, lawyer, hearing_id).minutes, id)
  if hearing.phase(tx.now) is :paid {
    fail calls.invalid("Your fee has been paid, so the minutes can't be removed.")
  }

  if rest.is_empty() {
    db.minutes.remove((hearing_id, hearing.hiring))
  } else {
    db.minutes.put((hearing_id, hearing.hiring), Private(lawyer.id, rest))
  }

  files = [removed.saved]
  what = Happening.minutes_removed
  history.record(edit db, edit tx, hearing_id, hearing, what, tell: :no_lawyer, files: files)
}
