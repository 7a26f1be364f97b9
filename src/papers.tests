import tasks
import test_tabs { css }
import server/scenarios { anonymous, checkpoint, kill, start, wait }
import ./board
import ./cases
import ./helpers/accounts { invited }
import ./helpers/inbox { mail_to }
import ./helpers/uploads {
  adding_papers, can_open, choose_pdf, delegating, drop_pdfs, history_of_files, link_to, names_of,
  news_of_files, papers_of, pdf_bytes,
}
import ./helpers/world {
  hire, listing_at, open_firm, open_with_lawyers, post, quoting, ready_lawyer, release, relist,
  usual_report, with_ana_hired,
}
import ./main { play }
import ./settling
import ./updates

with scenarios

test "papers open to the lawyer who is hired, until they report" {
  play(() => {
    (firm, ana, bia) = open_with_lawyers()
    id = post(firm, listing_at(2, "09:00"), "Voa Aérea")
    ana.send(quoting(firm, id, 200))
    bia.send(quoting(firm, id, 300))
    boards = [copy ana, copy bia].map(it => it.post_call(Server.board.list()).body)
    firm.send(adding_papers(id, ["Petição inicial.pdf", "Contestação.pdf"]))
    expect [copy ana, copy bia].map(it => it.post_call(Server.board.list()).body) == boards

    kept = papers_of(firm, id)
    expect kept.map(it => it.sender) == ["Admin", "Admin"]
    for paper in kept {
      expect anonymous().get(link_to(id, paper)).status() == 401
      expect not can_open(ana, id, paper) and not can_open(bia, id, paper)
    }

    hire(firm, ana, id, 200)
    expect ana.send(Server.cases.get(id)).briefing?.papers
      == kept.map(it => ListedFile { ..it, sender: none })
    for i, encoded in ["Peti%C3%A7%C3%A3o%20inicial.pdf", "Contesta%C3%A7%C3%A3o.pdf"] {
      reply = ana.get(link_to(id, kept[i]))
      expect reply.bytes() == pdf_bytes(kept[i].name)
      expect reply.header("content-disposition").ends_with("filename*=UTF-8''{encoded}")
      expect not can_open(bia, id, kept[i])
    }

    wait(28h)
    ana.send(Server.settling.report(id, usual_report))
    expect firm.send(adding_papers(id, ["Late.pdf"])) fails e
      and e.message == "This hearing is closed, so papers can't be added."
    kill()
    start([])
    for paper in kept {
      expect not can_open(ana, id, paper) and can_open(firm, id, paper)
    }
  })
}

test "a paper doesn't open by the link of another hearing" {
  play(() => {
    (firm, ana) = (open_firm(), ready_lawyer("ana", 1))
    (own, other) = (post(firm, listing_at(2, "09:00")), post(firm, listing_at(3, "09:00")))
    hire(firm, ana, own)
    firm.send(adding_papers(other, ["a.pdf"]))
    expect not can_open(ana, own, papers_of(firm, other)[0])
  })
}

test "a hearing holds 20 papers, even of one name, and only the firm adds them" {
  play(() => {
    (firm, ana, _, id) = with_ana_hired()
    expect ana.send(adding_papers(id, ["a.pdf"])) fails e and e.kind is :forbidden
    for _ in 0..19 { firm.send(adding_papers(id, ["a.pdf"])) }
    expect firm.send(adding_papers(id, ["b.pdf", "c.pdf"])) fails e
      and e.message == "A hearing holds 20 papers, and this one has 19."
    firm.send(adding_papers(id, ["d.pdf"]))
    expect names_of(papers_of(firm, id)) == List.filled(19, Text("a.pdf")) + ["d.pdf"]
    expect ana.send(Server.papers.remove(id, papers_of(firm, id)[0].id)) fails e
      and e.kind is :forbidden
  })
}

test "two coordinators race for the last places, and one's papers are all saved" {
  play(() => {
    firm = open_firm()
    coordinators = [copy firm, invited("carla", :coordinator).0]
    id = post(firm, listing_at(2, "09:00"))
    for _ in 0..3 { firm.send(adding_papers(id, ["1", "2", "3", "4", "5"])) }
    adding = adding_papers(id, ["a", "b", "c"])
    replies = simulate(only: [], () => tasks.map_index(2, i => coordinators[i].post_call(adding)))
    expect replies.count(reply => reply.status() == 200) == 1
    expect names_of(papers_of(firm, id))[15..] == ["a", "b", "c"]
  })
}

test "papers stay when the hearing and its lawyer change" {
  play(() => {
    (firm, ana, bia, id) = with_ana_hired()
    firm.send(adding_papers(id, ["a.pdf"]))
    release(firm, id)
    relist(firm, id, listing_at(9, "09:00"))
    hire(firm, bia, id)
    paper = papers_of(firm, id)[0]
    expect can_open(bia, id, paper) and not can_open(ana, id, paper)
  })
}

test "each sending or removal is in the history, and is told to the lawyer until they report" {
  play(() => {
    (firm, ana, (carla, _)) = (open_firm(), ready_lawyer("ana", 1), invited("carla", :coordinator))
    (id, since) = (post(firm, listing_at(1, "07:00")), checkpoint())
    ana.send(quoting(firm, id, 200))
    firm.send(adding_papers(id, ["a.pdf"]))
    hire(firm, ana, id)
    expect news_of_files(ana, since) == (0, 0)

    carla.send(adding_papers(id, ["b.pdf", "c.pdf"]))
    expect news_of_files(ana, since) == (1, 1)
    expect mail_to("ana", since) == [
      "The case files were updated.",
      "Campinas, SP",
      "2027-03-01, 07:00–08:00 local time",
      "https://app.example/updates",
    ]

    [a, b, c] = papers_of(firm, id) else panic("three were sent")
    firm.send(Server.papers.remove(id, b.id))
    expect firm.send(Server.papers.remove(id, b.id)) fails e and e.kind is :not_found
    expect news_of_files(ana, since) == (2, 2)
    expect not can_open(firm, id, b) and not can_open(ana, id, b) and can_open(ana, id, c)

    wait(1h)
    ana.send(Server.settling.report(id, usual_report))
    carla.send(Server.papers.remove(id, a.id))
    expect news_of_files(ana, since) == (2, 2)
    expect history_of_files(firm, id) == [
      `Admin added "a.pdf" to the papers.`,
      `carla added "b.pdf", "c.pdf" to the papers.`,
      `Admin removed "b.pdf" from the papers.`,
      `carla removed "a.pdf" from the papers.`,
    ]
  })
}

// An id begins with the millisecond and a count of the ids that were made in it.
test "an update's id doesn't give away how many files were sent" {
  play(() => {
    (firm, ana, _, id) = with_ana_hired()

    // A store makes one id of its own at its first upload, however many files that has.
    firm.send(adding_papers(post(firm, listing_at(3, "09:00")), ["first"]))
    changes = [
      adding_papers(id, ["1"]),
      adding_papers(id, ["1", "2", "3"]),
      delegating(firm, id, "1"),
      delegating(firm, id, "2"),
    ]
    for change in changes { firm.send(change) }
    firm.send(Server.papers.remove(id, papers_of(firm, id)[0].id))
    counts = ana.send(Server.updates.list())[..5]
      .map(it => (it.id[..14].parse_digits(16) else panic("it's hex")) % 1000)
    expect counts == [0, 0, 0, 0, 0]
  })
}

// ## Through the page

test "the firm sends and removes papers, and the lawyer's screen follows" with test_tabs {
  play(() => {
    (firm, ana, _, id) = with_ana_hired()
    (office, tab) = (firm.open_tab("/hearings/{id}"), ana.open_tab("/cases/{id}"))
    expect office.is_visible("There are no papers.")
    expect tab.is_visible("The firm hasn't added any papers.")

    drop_pdfs(office, "papers", ["Petição.pdf", "Defesa.pdf"])
    wait(5s)
    expect office.texts(css(".papers li :is(a, small)")) == [
      "Petição.pdf",
      "26 bytes · Mar 1, 2027, 9:00 AM · Admin",
      "Defesa.pdf",
      "23 bytes · Mar 1, 2027, 9:00 AM · Admin",
    ]
    expect tab.texts(css(".papers small"))
      == ["26 bytes · Mar 1, 2027, 9:00 AM", "23 bytes · Mar 1, 2027, 9:00 AM"]
    expect tab.attribute("Defesa.pdf", "href") == link_to(id, papers_of(firm, id)[1])
    expect tab.count(css(".papers button")) == 0
    tab.click("Defesa.pdf")
    expect tab.address() == "/cases/{id}"

    office.click("Remove Petição.pdf")
    office.click("Cancel")
    office.click("Remove Defesa.pdf")
    office.click("Remove")
    wait(5s)
    expect office.texts(css(".papers a")) == ["Petição.pdf"]
      and tab.texts(css(".papers a")) == ["Petição.pdf"]
  })
}

test "the page says why a sending was refused" with test_tabs {
  (names, why) = each(
    ("a.pdf big.pdf", `"big.pdf" is over 10,000,000 bytes.`),
    ("a.pdf defesa.pdf", `"defesa.pdf" isn't a PDF, JPEG or PNG.`),
    ("a.pdf empty.pdf", `"empty.pdf" is empty.`),
    ("a.pdf a.pdf a.pdf a.pdf a.pdf a.pdf", "Send no more than 5 files at once."),
  )
  play(() => {
    firm = open_firm()
    id = post(firm, listing_at(2, "09:00"))
    tab = firm.open_tab("/hearings/{id}")
    tab.add_file("a.pdf", "application/pdf", pdf_bytes(""))
    tab.add_file("big.pdf", "application/pdf", List.filled(10_000_001, u8(0)))
    tab.add_file("defesa.pdf", "application/pdf", "<html></html>")
    tab.add_file("empty.pdf", "application/pdf", "")
    tab.drop_files(css(".papers .drop-zone small"), names.words().list())
    wait(1s)
    expect tab.screen().contains(why) and papers_of(firm, id).is_empty()
  })
}

test "papers are saved and told once, though the reply is lost" with test_tabs {
  play(() => {
    (firm, ana) = (open_firm(), ready_lawyer("ana", 1))
    (id, since) = (post(firm, listing_at(2, "09:00")), checkpoint())
    hire(firm, ana, id)
    tab = firm.open_tab("/hearings/{id}")
    tab.set_network(:lost_reply(1))
    choose_pdf(tab, "Add papers", "a.pdf")
    expect news_of_files(ana, since) == (1, 1)
    expect tab.texts(css(".papers a")) == ["a.pdf"]
  })
}

test "a refusal is shown though the coordinator has gone on to another screen" with test_tabs {
  play(() => {
    firm = open_firm()
    tab = firm.open_tab("/hearings/{post(firm, listing_at(2, "09:00"))}")
    tab.add_file("defesa.pdf", "application/pdf", "<html></html>")
    tab.set_network(:late_request(5s), only: "papers/add")
    tab.type("Add papers", "defesa.pdf")
    tab.click("Directory")
    expect tab.address() == "/directory"
    wait(6s)
    expect tab.screen().contains(`"defesa.pdf" isn't a PDF, JPEG or PNG.`)
  })
}
