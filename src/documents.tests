// Helpers for the scenes that have files, and the rules on any file.
import calls { ExportCall, Seen, Upload }
import test_tabs { BrowserTab, css }
import server/scenarios { Checkpoint, TestClient, wait }
import ./delegations { Addressee, ListedDelegation }
import ./main { play }
import ./people { id_of }
import ./world { hire, listing_at, open_firm, post, ready_lawyer }
import ./papers
import ./dossier
import ./updates
import ./minutes

with scenarios

pub fn file_of(name: Str, bytes: [u8]) -> Upload<max_bytes> {
  Upload { client_file_name: name, client_content_type: "application/pdf", bytes }
}

// Each name has bytes of its own, and they aren't all text.
pub fn pdf_bytes(name: Str) -> List<u8> { concat(["%PDF-1.7\r\n", [0, 255, 128], name]) }
pub fn jpeg_bytes(name: Str) -> List<u8> { concat([[0xff, 0xd8, 0xff, 0xe0, 0, 16], "JFIF", name]) }
pub fn png_bytes(name: Str) -> List<u8> { concat([[0x89], "PNG\r\n", [0x1a], "\n", name]) }

pub fn pdfs(names: [Str]) -> Sending {
  Sending { files: names.map(name => file_of(name, pdf_bytes(name))) }
}

pub fn adding_papers(id: Str, names: [Str]) -> ExportCall<()> { Server.papers.add(id, pdfs(names)) }

pub fn choose_pdf(tab: BrowserTab, button: Str, name: Str) {
  tab.add_file(name, "application/pdf", pdf_bytes(name))
  tab.type(button, name)
  wait(5s)
}

// Sends these together, from the card that has this class. It takes Chromium.
pub fn drop_pdfs(tab: BrowserTab, card: Str, names: [Str]) {
  for name in names { tab.add_file(name, "application/pdf", pdf_bytes(name)) }
  tab.drop_files(css(".{card} .drop-zone small"), names)
}

// Sends a delegation for whoever the firm's screen shows now.
pub fn delegating(firm: TestClient, id: Str, name: Str) -> ExportCall<()> {
  stage = firm.send(Server.dossier.get(id)).situation.stage
  lawyer_id = if stage is :hired(engagement) { some(engagement.lawyer_id) } else { none }
  Server.delegations.send(
    Seen.of(Addressee { hearing_id: id, lawyer_id }),
    file_of(name, pdf_bytes(name)),
  )
}

pub fn delegations_of(firm: TestClient, id: Str) -> List<ListedDelegation> {
  firm.send(Server.dossier.get(id)).delegations
}

pub fn adding_minutes(id: Str, names: [Str]) -> ExportCall<()> {
  Server.minutes.add(id, pdfs(names))
}

pub fn minutes_of(firm: TestClient, id: Str) -> List<ListedFile> {
  firm.send(Server.dossier.get(id)).minutes.map(listed => listed.file)
}

pub fn names_of(files: [ListedFile]) -> List<Text> { files.map(file => file.name) }

pub fn link_to(id: Str, file: ListedFile) -> Text { "/files/{id}/{file.id}" }

pub fn can_open(client: TestClient, id: Str, file: ListedFile) -> Bool {
  reply = client.get(link_to(id, file))
  if reply.status() == 200 {
    expect reply.bytes().ends_with(file.name) and reply.bytes().size == file.size
    return true
  }

  nothing = client.get("/files/{id}/no-such-file")
  expect reply.status() == 404 and (nothing.status(), nothing.body) == (404, reply.body)
  false
}

pub fn papers_of(firm: TestClient, id: Str) -> List<ListedFile> {
  firm.send(Server.dossier.get(id)).papers
}

// What a lawyer has been told of changes to the files: how many updates, and how many mails since
// `since`. It also checks that none of them has a file's name.
pub fn news_of_files(lawyer: TestClient, since: Checkpoint) -> (Int, Int) {
  wait(1m)
  listing = Server.updates.list()
  mails = since.outgoing_calls("MAIL {lawyer.name}@example.com")
  expect not lawyer.post_call(listing).contains(".pdf") and not mails.any(it => it.contains(".pdf"))
  (
    lawyer.send(listing).count(it => it.text == "The case files were updated."),
    mails.count(it => it.contains("The case files were updated.")),
  )
}

// The oldest comes first.
pub fn history_of_files(firm: TestClient, id: Str) -> List<Text> {
  firm.send(Server.dossier.get(id)).history.reversed().map(it => it.text).filter(it => it.has('"'))
}

// The ticket's case 2.
test "a file of 10,000,000 bytes is kept, and one with a byte more is refused" {
  play(() => {
    firm = open_firm()
    id = post(firm, listing_at(2, "09:00"))
    var bytes = pdf_bytes("")
    bytes.grow_by(10_000_000 - bytes.size, 7)
    firm.send(Server.papers.add(id, Sending { files: [file_of("big.pdf", bytes)] }))
    expect firm.get(link_to(id, papers_of(firm, id)[0])).bytes() == bytes

    bytes.push(7)
    too_big = Sending { files: [file_of("a.pdf", pdf_bytes("")), file_of("bigger.pdf", bytes)] }
    expect firm.send(Server.papers.add(id, too_big)) fails e
      and e.message == "That file is too large."
    expect papers_of(firm, id).map(it => it.size) == [10_000_000]
  })
}

test "if one file is empty or of another type, none is saved" {
  (contents, why) = each(
    ("", "is empty."),
    ("<!doctype html><script>alert('%PDF-1.7')</script>", "isn't a PDF, JPEG or PNG."),
    ("GIF89a and a picture", "isn't a PDF, JPEG or PNG."),
  )
  play(() => {
    firm = open_firm()
    id = post(firm, listing_at(2, "09:00"))
    files = [file_of("a.pdf", pdf_bytes("")), file_of("defesa.pdf", contents)]
    expect firm.send(Server.papers.add(id, Sending { files })) fails e
      and e.message == "\"defesa.pdf\" {why}"
    expect papers_of(firm, id).is_empty()
  })
}

test "from one to five files are sent at once" {
  play(() => {
    firm = open_firm()
    id = post(firm, listing_at(2, "09:00"))
    expect firm.send(adding_papers(id, [])) fails e and e.message == "Choose a file."
    expect firm.send(adding_papers(id, ["1", "2", "3", "4", "5", "6"])) fails e
      and e.message == "That's too many files."
    firm.send(adding_papers(id, ["5", "4", "3", "2", "1"]))
    expect names_of(papers_of(firm, id)) == ["5", "4", "3", "2", "1"]
  })
}

test "a file's type goes by its contents, and it comes back as a download of that type" {
  (name, bytes, media_type, download) = each(
    ("scan.png", pdf_bytes("a"), "application/pdf", "scan.png.pdf"),
    ("photo", jpeg_bytes("b"), "image/jpeg", "photo.jpg"),
    ("page.pdf", png_bytes("c"), "image/png", "page.pdf.png"),
  )
  play(() => {
    (firm, ana) = (open_firm(), ready_lawyer("ana", 1))
    id = post(firm, listing_at(2, "09:00"))
    hire(firm, ana, id)
    firm.send(Server.papers.add(id, Sending { files: [file_of(name, bytes)] }))
    reply = ana.get(link_to(id, papers_of(firm, id)[0]))
    expect reply.bytes() == bytes and reply.header("content-type") == media_type
    expect reply.header("content-disposition")
      == "attachment; filename=\"{download}\"; filename*=UTF-8''{download}"
    expect reply.header("cache-control").contains("no-store")
  })
}

// ## The name that a file downloads under

type Shelf = papers | delegation | minutes

// Saves a file with a hearing that has begun, and returns it as the firm's list has it.
fn shelve(
  shelf: Shelf,
  firm: TestClient,
  lawyer: TestClient,
  id: Str,
  file: Upload<max_bytes>,
) -> ListedFile {
  match shelf {
    :papers => {
      firm.send(Server.papers.add(id, Sending { files: [file] }))
      papers_of(firm, id)[0]
    }
    :delegation => {
      addressee = Addressee { hearing_id: id, lawyer_id: id_of(firm, lawyer.name) }
      firm.send(Server.delegations.send(Seen.of(addressee), file))
      delegations_of(firm, id)[0].file
    }
    :minutes => {
      lawyer.send(Server.minutes.add(id, Sending { files: [file] }))
      minutes_of(firm, id)[0]
    }
  }
}

fn with_hearing_begun() -> (TestClient, TestClient, Text) {
  (firm, ana) = (open_firm(), ready_lawyer("ana", 1))
  id = post(firm, listing_at(1, "06:10"))
  hire(firm, ana, id)
  wait(10m)
  (firm, ana, id)
}

test "a file is listed as it was named, and downloads with its type's ending" {
  shelf = each(Shelf.all)
  (name, bytes, download) = each(
    ("ata.pdf.bat", pdf_bytes("\r\ncalc.exe"), "ata.pdf.bat.pdf"),
    ("run.html", pdf_bytes("a"), "run.html.pdf"),
    ("ata", pdf_bytes("b"), "ata.pdf"),
    ("foto.png", jpeg_bytes("c"), "foto.png.jpg"),
    ("ATA.PDF", pdf_bytes("d"), "ATA.PDF"),
    ("foto.jpeg", jpeg_bytes("e"), "foto.jpeg"),
  )
  play(() => {
    (firm, ana, id) = with_hearing_begun()
    file = shelve(shelf, firm, ana, id, file_of(name, bytes))
    expect file.name == name
    for reader in [firm, ana] {
      reply = reader.get(link_to(id, file))
      expect reply.bytes() == bytes
      expect reply.header("content-disposition")
        == "attachment; filename=\"{download}\"; filename*=UTF-8''{download}"
    }
  })
}

table Format | media_type: Str   | endings: List<Text> {
  pdf        | "application/pdf" | [".pdf"]
  jpeg       | "image/jpeg"      | [".jpg", ".jpeg"]
  png        | "image/png"       | [".png"]
}

fn bytes_in(format: Format) -> List<u8> {
  match format {
    :pdf => pdf_bytes("")
    :jpeg => jpeg_bytes("")
    :png => png_bytes("")
  }
}

// What a name is made of. With `filler`, it's as long as a saved name can be.
table Piece | text: Text {
  pdf       | ".pdf"
  jpg       | ".jpg"
  jpeg      | ".JpEg"
  png       | ".PNG"
  script    | ".bat"
  no_dot    | "pdf"
  dot       | "."
  space     | " "
  accent    | "ã"
  quote     | "\"; x=\""
  filler    | "a".repeat(251)
}

type Pieces = List<Piece> where 1 <= it.size <= 4

test "whatever a file is called, the reply's name for it is that name, ending as its type does" (
  pieces: Pieces,
  format: Format,
  shelf: Shelf,
) {
  set_time_limit(2m)
  play(() => {
    (firm, ana, id) = with_hearing_begun()
    name = pieces.map(piece => piece.text).join("")
    file = shelve(shelf, firm, ana, id, file_of(name, bytes_in(format)))
    expect name.starts_with(file.name) and file.name.char_count() == min(name.char_count(), 255)
    reply = firm.get(link_to(id, file))
    expect reply.bytes() == bytes_in(format) and reply.header("content-type") == format.media_type

    is_kept = format.endings.any(ending => file.name.lower_ascii().ends_with(ending))
    header = reply.header("content-disposition")
    expect header.cut_text("; filename*=UTF-8''").1?.percent_decode()
      == if is_kept { file.name } else { file.name + format.endings[0] }
  })
}
