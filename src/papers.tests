import tasks
import server/scenarios { anonymous, checkpoint, kill, start, wait }
import ./documents {
  adding_papers, history_of_files, news_of_files, can_open, link_to, names_of, papers_of, pdf_bytes,
}
import ./main { play }
import ./news_mail { mail_to }
import ./people { invited }
import ./world {
  hire, listing_at, open_firm, post, quoting, ready_lawyer, relist, situation, usual_report,
}
import ./board
import ./cases
import ./settling
import ./endings

with scenarios

// The ticket's case 1.
test "papers open to the lawyer who is hired, until they report" {
  play(() => {
    (firm, ana, bia) = (open_firm(), ready_lawyer("ana", 1), ready_lawyer("bia", 2))
    id = post(firm, listing_at(2, "09:00"), "Voa Aérea")
    ana.send(quoting(firm, id, 200))
    bia.send(quoting(firm, id, 300))
    boards = [copy ana, copy bia].map(it => it.post_call(Server.board.list()).body)
    firm.send(adding_papers(id, ["Petição inicial.pdf", "Contestação.pdf"]))
    expect [copy ana, copy bia].map(it => it.post_call(Server.board.list()).body) == boards

    kept = papers_of(firm, id)
    expect kept.map(it => it.sender) == ["Admin", "Admin"]
    for paper in kept {
      expect anonymous().get(link_to(id, paper)).status() == 401
      expect not can_open(ana, id, paper) and not can_open(bia, id, paper)
    }

    hire(firm, ana, id, 200)
    expect ana.send(Server.cases.get(id)).file?.papers
      == kept.map(it => ListedFile { ..it, sender: none })
    for i, encoded in ["Peti%C3%A7%C3%A3o%20inicial.pdf", "Contesta%C3%A7%C3%A3o.pdf"] {
      reply = ana.get(link_to(id, kept[i]))
      expect reply.bytes() == pdf_bytes(kept[i].name)
      expect reply.header("content-disposition").ends_with("filename*=UTF-8''{encoded}")
      expect not can_open(bia, id, kept[i])
    }

    wait(28h)
    ana.send(Server.settling.report(id, usual_report))
    expect firm.send(adding_papers(id, ["Late.pdf"])) fails e
      and e.message == "This hearing is closed, so papers can't be added."
    kill()
    start([])
    for paper in kept {
      expect not can_open(ana, id, paper) and can_open(firm, id, paper)
    }
  })
}

test "a paper doesn't open by the link of another hearing" {
  play(() => {
    (firm, ana) = (open_firm(), ready_lawyer("ana", 1))
    (own, other) = (post(firm, listing_at(2, "09:00")), post(firm, listing_at(3, "09:00")))
    hire(firm, ana, own)
    firm.send(adding_papers(other, ["a.pdf"]))
    expect not can_open(ana, own, papers_of(firm, other)[0])
  })
}

// The ticket's case 2.
test "a hearing holds 20 papers, even of one name, and only the firm adds them" {
  play(() => {
    (firm, ana) = (open_firm(), ready_lawyer("ana", 1))
    id = post(firm, listing_at(2, "09:00"))
    hire(firm, ana, id)
    expect ana.send(adding_papers(id, ["a.pdf"])) fails e and e.kind is :forbidden
    for _ in 0..19 { firm.send(adding_papers(id, ["a.pdf"])) }
    expect firm.send(adding_papers(id, ["b.pdf", "c.pdf"])) fails e
      and e.message == "A hearing holds 20 papers, and this one has 19."
    firm.send(adding_papers(id, ["d.pdf"]))
    expect names_of(papers_of(firm, id)) == List.filled(19, Text("a.pdf")) + ["d.pdf"]
    expect ana.send(Server.papers.remove(id, papers_of(firm, id)[0].id)) fails e
      and e.kind is :forbidden
  })
}

test "two coordinators race for the last places, and one's papers are all saved" {
  play(() => {
    firm = open_firm()
    coordinators = [copy firm, invited("carla", :coordinator).0]
    id = post(firm, listing_at(2, "09:00"))
    for _ in 0..3 { firm.send(adding_papers(id, ["1", "2", "3", "4", "5"])) }
    adding = adding_papers(id, ["a", "b", "c"])
    replies = simulate(only: [], () => tasks.map_index(2, i => coordinators[i].post_call(adding)))
    expect replies.count(reply => reply.status() == 200) == 1
    expect names_of(papers_of(firm, id))[15..] == ["a", "b", "c"]
  })
}

test "papers stay when the hearing and its lawyer change" {
  play(() => {
    (firm, ana, bia) = (open_firm(), ready_lawyer("ana", 1), ready_lawyer("bia", 2))
    id = post(firm, listing_at(2, "09:00"))
    hire(firm, ana, id)
    firm.send(adding_papers(id, ["a.pdf"]))
    firm.send(Server.endings.release(situation(firm, id)))
    relist(firm, id, listing_at(9, "09:00"))
    hire(firm, bia, id)
    paper = papers_of(firm, id)[0]
    expect can_open(bia, id, paper) and not can_open(ana, id, paper)
  })
}

test "each sending or removal is in the history, and is told to the lawyer until they report" {
  play(() => {
    (firm, ana, (carla, _)) = (open_firm(), ready_lawyer("ana", 1), invited("carla", :coordinator))
    (id, since) = (post(firm, listing_at(1, "07:00")), checkpoint())
    ana.send(quoting(firm, id, 200))
    firm.send(adding_papers(id, ["a.pdf"]))
    hire(firm, ana, id)
    expect news_of_files(ana, since) == (0, 0)

    carla.send(adding_papers(id, ["b.pdf", "c.pdf"]))
    expect news_of_files(ana, since) == (1, 1)
    expect mail_to("ana", since) == [
      "The case files were updated.",
      "Campinas, SP",
      "2027-03-01, 07:00–08:00 local time",
      "https://app.example/updates",
    ]

    [a, b, c] = papers_of(firm, id) else panic("three were sent")
    firm.send(Server.papers.remove(id, b.id))
    expect firm.send(Server.papers.remove(id, b.id)) fails e and e.kind is :not_found
    expect news_of_files(ana, since) == (2, 2)
    expect not can_open(firm, id, b) and not can_open(ana, id, b) and can_open(ana, id, c)

    wait(1h)
    ana.send(Server.settling.report(id, usual_report))
    carla.send(Server.papers.remove(id, a.id))
    expect news_of_files(ana, since) == (2, 2)
    expect history_of_files(firm, id) == [
      `Admin added "a.pdf" to the papers.`,
      `carla added "b.pdf", "c.pdf" to the papers.`,
      `Admin removed "b.pdf" from the papers.`,
      `carla removed "a.pdf" from the papers.`,
    ]
  })
}
