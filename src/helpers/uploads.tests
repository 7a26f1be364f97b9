// Sending papers, delegations and minutes, and seeing who can open them.
import calls { ExportCall, Seen, Upload }
import test_tabs { BrowserTab, css }
import server/scenarios { Checkpoint, TestClient, wait }
import ../../share/file_limits { max_bytes }
import ../delegations { Addressee, ListedDelegation }
import ../documents { ListedFile, Sending }
import ../dossier
import ../minutes
import ../papers
import ../updates

pub fn file_of(name: Str, bytes: [u8]) -> Upload<max_bytes> {
  Upload { client_file_name: name, client_content_type: "application/pdf", bytes }
}

// Each name has bytes of its own, and they aren't all text.
pub fn pdf_bytes(name: Str) -> List<u8> { concat(["%PDF-1.7\r\n", [0, 255, 128], name]) }
pub fn jpeg_bytes(name: Str) -> List<u8> { concat([[0xff, 0xd8, 0xff, 0xe0, 0, 16], "JFIF", name]) }
pub fn png_bytes(name: Str) -> List<u8> { concat([[0x89], "PNG\r\n", [0x1a], "\n", name]) }

pub fn pdfs(names: [Str]) -> Sending {
  Sending { files: names.map(name => file_of(name, pdf_bytes(name))) }
}

pub fn adding_papers(id: Str, names: [Str]) -> ExportCall<()> { Server.papers.add(id, pdfs(names)) }

pub fn choose_pdf(tab: BrowserTab, button: Str, name: Str) {
  tab.add_file(name, "application/pdf", pdf_bytes(name))
  tab.type(button, name)
  wait(5s)
}

// Sends these together, from the card that has this class. It takes Chromium.
pub fn drop_pdfs(tab: BrowserTab, card: Str, names: [Str]) {
  for name in names { tab.add_file(name, "application/pdf", pdf_bytes(name)) }
  tab.drop_files(css(".{card} .drop-zone small"), names)
}

// Sends a delegation for whoever the firm's screen shows now.
pub fn delegating(firm: TestClient, id: Str, name: Str) -> ExportCall<()> {
  stage = firm.send(Server.dossier.get(id)).situation.stage
  lawyer_id = if stage is :hired(engagement) { some(engagement.lawyer_id) } else { none }
  Server.delegations.send(
    Seen.of(Addressee { hearing_id: id, lawyer_id }),
    file_of(name, pdf_bytes(name)),
  )
}

pub fn delegations_of(firm: TestClient, id: Str) -> List<ListedDelegation> {
  firm.send(Server.dossier.get(id)).delegations
}

pub fn adding_minutes(id: Str, names: [Str]) -> ExportCall<()> {
  Server.minutes.add(id, pdfs(names))
}

pub fn minutes_of(firm: TestClient, id: Str) -> List<ListedFile> {
  firm.send(Server.dossier.get(id)).minutes.map(listed => listed.file)
}

pub fn names_of(files: [ListedFile]) -> List<Text> { files.map(file => file.name) }

pub fn link_to(id: Str, file: ListedFile) -> Text { "/files/{id}/{file.id}" }

pub fn can_open(client: TestClient, id: Str, file: ListedFile) -> Bool {
  reply = client.get(link_to(id, file))
  if reply.status() == 200 {
    expect reply.bytes().ends_with(file.name) and reply.bytes().size == file.size
    return true
  }

  nothing = client.get("/files/{id}/no-such-file")
  expect reply.status() == 404 and (nothing.status(), nothing.body) == (404, reply.body)
  false
}

pub fn papers_of(firm: TestClient, id: Str) -> List<ListedFile> {
  firm.send(Server.dossier.get(id)).papers
}

// What a lawyer has been told of changes to the files: how many updates, and how many mails since
// `since`. It also checks that none of them has a file's name.
pub fn news_of_files(lawyer: TestClient, since: Checkpoint) -> (Int, Int) {
  wait(1m)
  listing = Server.updates.list()
  mails = since.outgoing_calls("MAIL {lawyer.name}@example.com")
  expect not lawyer.post_call(listing).contains(".pdf") and not mails.any(it => it.contains(".pdf"))
  (
    lawyer.send(listing).count(it => it.text == "The case files were updated."),
    mails.count(it => it.contains("The case files were updated.")),
  )
}

// The oldest comes first.
pub fn history_of_files(firm: TestClient, id: Str) -> List<Text> {
  firm.send(Server.dossier.get(id)).history.reversed().map(it => it.text).filter(it => it.has('"'))
}
