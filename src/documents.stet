// What papers, delegations and minutes have in common: how they're taken in, listed and sent back.
import calls
import error
import server/attachments
import server/backend { Request, Tx }
import server/backend_uploads { SavedFile }
import server/http
import ../share/file_limits { max_at_once, max_bytes }
import ../share/lack { Lack }
import ./access
import ./account
import ./rows/document { Document, Folder }
import ./rows/hearing { Hearing }
import ./state { database, State }

pub type Sending = calls.Uploads<max_at_once, max_bytes>

pub fn receive(edit tx: Tx, file: SavedFile) -> Document {
  if file.file.blob.size == 0 { fail calls.invalid("\"{file.name}\" is empty.") }
  if file.media_type is not "application/pdf" | "image/jpeg" | "image/png" {
    fail calls.invalid("\"{file.name}\" isn't a PDF, JPEG or PNG.")
  }

  Document { id: tx.new_id(), saved: copy file, sender_id: tx.user_id, sent_at: tx.now }
}

// If one file is refused, they all are.
pub fn receive_all(edit tx: Tx, files: [SavedFile]) -> List<Document> {
  if files.is_empty() { fail calls.invalid("Choose a file.") }
  files.map(file => receive(edit tx, file))
}

pub fn no_such_file() -> calls.CallError { calls.not_found("There's no such file.") }

// Returns the file that has this id, and the rest of its folder.
pub fn take_out(folder: Folder, id: Str) -> (Document, Folder) {
  found = folder.first_where(it => it.id == id) else fail no_such_file()
  (found, folder.filter(it => it.id != id))
}

pub fn lack(db: State, id: Str, hearing: Hearing, now: Moment) -> Lack? {
  match hearing.phase(now) {
    :covered if not db.delegations.has((id, hearing.hiring)) => some(:delegation)
    :to_pay if not db.minutes.has((id, hearing.hiring)) => some(:minutes)
    else => none
  }
}

// Only the firm is told the `sender`.
pub data ListedFile { key id: Text, name: Text, size: Int, sent_at: Moment, sender: Text? }

pub fn listed(document: Document) -> ListedFile {
  ListedFile {
    id: document.id,
    name: document.saved.name,
    size: document.saved.file.blob.size,
    sent_at: document.sent_at,
    sender: none,
  }
}

pub fn listed_for_firm(db: State, document: Document) -> ListedFile {
  ListedFile { ..listed(document), sender: account.name_of(db, document.sender_id) }
}

// A picture is a download too, so that no cache outlasts the access.
pub fn download(
  caller: http.SignedIn<Text>,
  edit out: http.Stream,
  request: Request,
  hearing_id: Str,
  id: Str,
) {
  found = database.read(request, db => access.linked_file(db, caller, hearing_id, id))
    else fail error.not_found()
  SavedFile { file, name, media_type } = found.saved
  saved_as = download_name(name, media_type)
  attachments.send(request, database.upload_folder(), file, media_type, saved_as, edit out)
}

// A script can begin as a PDF does, and would be run if it kept a name such as ata.pdf.bat.
fn download_name(name: Str, media_type: Str) -> Text {
  lower = name.lower_ascii()
  ending = match media_type {
    "application/pdf" => ".pdf"
    "image/jpeg" => if lower.ends_with(".jpeg") { ".jpeg" } else { ".jpg" }
    "image/png" => ".png"
    else => panic("no other type is accepted")
  }

  if lower.ends_with(ending) { name } else { name + ending }
}
