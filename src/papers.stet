// The firm keeps a case's papers, such as the complaint and the defence, with its hearing.
import calls
import server/backend { After, Staff, Tx }
import server/backend_uploads { SavedFile }
import server/private_rows { Private }
import ../share/file_limits { max_papers }
import ./access
import ./documents { ListedFile, Sending }
import ./history
import ./rows/document { Folder }
import ./rows/event { Happening }
import ./state { State }

fn folder(db: State, staff: Staff, hearing_id: Str) -> Folder {
  db.papers.get(hearing_id).map(stored => access.folder_for_firm(staff, stored)) else []
}

pub fn for_firm(db: State, staff: Staff, hearing_id: Str) -> List<ListedFile> {
  folder(db, staff, hearing_id).map(it => documents.listed_for_firm(db, it))
}

export mutation add(_: Staff, hearing_id: Text, files: Sending) -> After<NewPapers, ()> {
  run in background

  After(NewPapers { hearing_id, files })
}

data NewPapers { hearing_id: Text, files: Sending }

NewPapers is backend_uploads.Change {
  fn save(self, staff: Staff, edit db: State, edit tx: Tx, files: [SavedFile]) {
    id = @hearing_id
    hearing = access.hearing(db, staff, id)
    if hearing.stage is not :open | :hired(_) {
      fail calls.invalid("This hearing is closed, so papers can't be added.")
    }

    kept = folder(db, staff, id)
    if kept.size + files.size > max_papers {
      fail calls.invalid("A hearing holds {max_papers} papers, and this one has {kept.size}.")
    }

    // The event has to get its id before the files get theirs. An id counts those that were made
    // before it, so the event's would tell a lawyer who has a conflict how many files there are.
    history.record(edit db, edit tx, id, hearing, :papers_added, tell: :hired_lawyer, files: files)
    added = documents.receive_all(edit tx, files)
    db.papers.put(id, Private(id, kept + added))
  }
}

export mutation remove(staff: Staff, edit db: State, edit tx: Tx, hearing_id: Text, id: Text) {
  hearing = access.hearing(db, staff, hearing_id)
  (removed, rest) = documents.take_out(folder(db, staff, hearing_id), id)
  db.papers.put(hearing_id, Private(hearing_id, rest))
  files = [removed.saved]
  what = Happening.paper_removed
  history.record(edit db, edit tx, hearing_id, hearing, what, tell: :hired_lawyer, files: files)
}
