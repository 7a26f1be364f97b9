// The rules on any file, whether it's a paper, a delegation or minutes.
import calls { Seen, Upload }
import server/scenarios { TestClient }
import ./delegations { Addressee }
import ./helpers/accounts { id_of }
import ./helpers/uploads {
  adding_papers, delegations_of, file_of, jpeg_bytes, link_to, minutes_of, names_of, papers_of,
  pdf_bytes, png_bytes,
}
import ./helpers/world { listing_at, open_firm, post, wait_until, with_ana_hired }
import ./main { play }
import ./minutes
import ./papers

with scenarios

test "a file of 10,000,000 bytes is kept, and one with a byte more is refused" {
  play(() => {
    firm = open_firm()
    id = post(firm, listing_at(2, "09:00"))
    var bytes = pdf_bytes("")
    bytes.grow_by(10_000_000 - bytes.size, 7)
    firm.send(Server.papers.add(id, Sending { files: [file_of("big.pdf", bytes)] }))
    expect firm.get(link_to(id, papers_of(firm, id)[0])).bytes() == bytes

    bytes.push(7)
    too_big = Sending { files: [file_of("a.pdf", pdf_bytes("")), file_of("bigger.pdf", bytes)] }
    expect firm.send(Server.papers.add(id, too_big)) fails e
      and e.message == "That file is too large."
    expect papers_of(firm, id).map(it => it.size) == [10_000_000]
  })
}

test "if one file is empty or of another type, none is saved" {
  (contents, why) = each(
    ("", "is empty."),
    ("<!doctype html><script>alert('%PDF-1.7')</script>", "isn't a PDF, JPEG or PNG."),
    ("GIF89a and a picture", "isn't a PDF, JPEG or PNG."),
  )
  play(() => {
    firm = open_firm()
    id = post(firm, listing_at(2, "09:00"))
    files = [file_of("a.pdf", pdf_bytes("")), file_of("defesa.pdf", contents)]
    expect firm.send(Server.papers.add(id, Sending { files })) fails e
      and e.message == "\"defesa.pdf\" {why}"
    expect papers_of(firm, id).is_empty()
  })
}

test "from one to five files are sent at once" {
  play(() => {
    firm = open_firm()
    id = post(firm, listing_at(2, "09:00"))
    expect firm.send(adding_papers(id, [])) fails e and e.message == "Choose a file."
    expect firm.send(adding_papers(id, ["1", "2", "3", "4", "5", "6"])) fails e
      and e.message == "That's too many files."
    firm.send(adding_papers(id, ["5", "4", "3", "2", "1"]))
    expect names_of(papers_of(firm, id)) == ["5", "4", "3", "2", "1"]
  })
}

test "a file's type goes by its contents, and it comes back as a download of that type" {
  (name, bytes, media_type, download) = each(
    ("scan.png", pdf_bytes("a"), "application/pdf", "scan.png.pdf"),
    ("photo", jpeg_bytes("b"), "image/jpeg", "photo.jpg"),
    ("page.pdf", png_bytes("c"), "image/png", "page.pdf.png"),
  )
  play(() => {
    (firm, ana, _, id) = with_ana_hired()
    firm.send(Server.papers.add(id, Sending { files: [file_of(name, bytes)] }))
    reply = ana.get(link_to(id, papers_of(firm, id)[0]))
    expect reply.bytes() == bytes and reply.header("content-type") == media_type
    expect reply.header("content-disposition")
      == "attachment; filename=\"{download}\"; filename*=UTF-8''{download}"
    expect reply.header("cache-control").contains("no-store")
  })
}

// ## The name that a file downloads under

type Shelf = papers | delegation | minutes

// Saves a file with a hearing that has begun, and returns it as the firm's list has it.
fn shelve(
  shelf: Shelf,
  firm: TestClient,
  lawyer: TestClient,
  id: Str,
  file: Upload<max_bytes>,
) -> ListedFile {
  match shelf {
    :papers => {
      firm.send(Server.papers.add(id, Sending { files: [file] }))
      papers_of(firm, id)[0]
    }
    :delegation => {
      addressee = Addressee { hearing_id: id, lawyer_id: id_of(firm, lawyer.name) }
      firm.send(Server.delegations.send(Seen.of(addressee), file))
      delegations_of(firm, id)[0].file
    }
    :minutes => {
      lawyer.send(Server.minutes.add(id, Sending { files: [file] }))
      minutes_of(firm, id)[0]
    }
  }
}

test "a file is listed as it was named, and downloads with its type's ending" {
  shelf = each(Shelf.all)
  (name, bytes, download) = each(
    ("ata.pdf.bat", pdf_bytes("\r\ncalc.exe"), "ata.pdf.bat.pdf"),
    ("run.html", pdf_bytes("a"), "run.html.pdf"),
    ("ata", pdf_bytes("b"), "ata.pdf"),
    ("foto.png", jpeg_bytes("c"), "foto.png.jpg"),
    ("ATA.PDF", pdf_bytes("d"), "ATA.PDF"),
    ("foto.jpeg", jpeg_bytes("e"), "foto.jpeg"),
  )
  play(() => {
    (firm, ana, _, id) = with_ana_hired(listing_at(1, "06:10"))
    wait_until(1, "06:10")
    file = shelve(shelf, firm, ana, id, file_of(name, bytes))
    expect file.name == name
    for reader in [firm, ana] {
      reply = reader.get(link_to(id, file))
      expect reply.bytes() == bytes
      expect reply.header("content-disposition")
        == "attachment; filename=\"{download}\"; filename*=UTF-8''{download}"
    }
  })
}

table Format | media_type: Str   | endings: List<Text> {
  pdf        | "application/pdf" | [".pdf"]
  jpeg       | "image/jpeg"      | [".jpg", ".jpeg"]
  png        | "image/png"       | [".png"]
}

fn bytes_in(format: Format) -> List<u8> {
  match format {
    :pdf => pdf_bytes("")
    :jpeg => jpeg_bytes("")
    :png => png_bytes("")
  }
}

// What a name is made of. With `filler`, it's as long as a saved name can be.
table Piece | text: Text {
  pdf       | ".pdf"
  jpg       | ".jpg"
  jpeg      | ".JpEg"
  png       | ".PNG"
  script    | ".bat"
  no_dot    | "pdf"
  dot       | "."
  space     | " "
  accent    | "ã"
  quote     | "\"; x=\""
  filler    | "a".repeat(251)
}

type Pieces = List<Piece> where 1 <= it.size <= 4

test "whatever a file is called, the reply's name for it is that name, ending as its type does" (
  pieces: Pieces,
  format: Format,
  shelf: Shelf,
) {
  set_time_limit(2m)
  play(() => {
    (firm, ana, _, id) = with_ana_hired(listing_at(1, "06:10"))
    wait_until(1, "06:10")
    name = pieces.map(piece => piece.text).join("")
    file = shelve(shelf, firm, ana, id, file_of(name, bytes_in(format)))
    expect name.starts_with(file.name) and file.name.char_count() == min(name.char_count(), 255)
    reply = firm.get(link_to(id, file))
    expect reply.bytes() == bytes_in(format) and reply.header("content-type") == format.media_type

    is_kept = format.endings.any(ending => file.name.lower_ascii().ends_with(ending))
    header = reply.header("content-disposition")
    expect header.cut_text("; filename*=UTF-8''").1?.percent_decode()
      == if is_kept { file.name } else { file.name + format.endings[0] }
  })
}
