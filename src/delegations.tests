import tasks
import test_tabs { css }
import server/scenarios { TestClient, checkpoint, wait }
import ./cases
import ./helpers/accounts { id_of, invited }
import ./helpers/uploads {
  adding_papers, can_open, choose_pdf, delegating, delegations_of, file_of, history_of_files,
  names_of, news_of_files, papers_of,
}
import ./helpers/world {
  Ending, bring_about, cancel, hire, listing_at, post, release, releasing, stepping_down,
  usual_report, with_ana_hired,
}
import ./main { play }
import ./papers
import ./settling

with scenarios

fn shown_to_firm(firm: TestClient, id: Str) -> List<Text> {
  delegations_of(firm, id)
    .map(it => "{it.file.name} {if it.is_void { "void" } else { "valid" }} {it.lawyer}")
}

fn shown_to(lawyer: TestClient, id: Str) -> Text? {
  lawyer.send(Server.cases.get(id)).briefing?.delegation?.name
}

test "a delegation is replaced, and then is void for good" {
  play(() => {
    ((firm, ana, bia, id), since) = (with_ana_hired(), checkpoint())
    firm.send(delegating(firm, id, "subs-A.pdf"))
    first = copy delegations_of(firm, id)[0].file
    expect news_of_files(ana, since) == (1, 1)
    expect shown_to(ana, id) == "subs-A.pdf"
      and can_open(ana, id, first)
      and not can_open(bia, id, first)

    firm.send(delegating(firm, id, "subs-A2.pdf"))
    second = copy delegations_of(firm, id)[0].file
    expect news_of_files(ana, since) == (2, 2) and can_open(ana, id, second)
    expect not can_open(firm, id, first) and not can_open(ana, id, first)

    firm.send(adding_papers(id, ["a.pdf"]))
    release(firm, id)
    hire(firm, bia, id, 200)
    expect bia.send(Server.cases.get(id)).briefing?.papers.size == 1 and shown_to(bia, id) is none
    expect shown_to_firm(firm, id) == ["subs-A2.pdf void ana"]
    expect can_open(firm, id, second) and not can_open(bia, id, second)

    release(firm, id)
    hire(firm, ana, id, 200)
    expect shown_to(ana, id) is none and not can_open(ana, id, second)
    firm.send(delegating(firm, id, "subs-A3.pdf"))
    expect shown_to_firm(firm, id) == ["subs-A2.pdf void ana", "subs-A3.pdf valid ana"]
    expect history_of_files(firm, id)[..2] == [
      `Admin added the delegation "subs-A.pdf".`,
      `Admin replaced the delegation "subs-A.pdf" with "subs-A2.pdf".`,
    ]
  })
}

test "however a hiring ends, its delegation is void" {
  ending = each(Ending.all)
  play(() => {
    (firm, ana, _, id) = with_ana_hired()
    firm.send(delegating(firm, id, "subs.pdf"))
    bring_about(ending, firm, ana, id)
    expect shown_to_firm(firm, id) == ["subs.pdf void ana"]
  })
}

test "a delegation is refused if its screen showed another lawyer, or there is none" {
  play(() => {
    ((firm, _, bia, id), (carla, _)) = (with_ana_hired(), invited("carla", :coordinator))
    for_ana = delegating(firm, id, "subs-A.pdf")
    release(carla, id)
    for sending in [copy for_ana, delegating(firm, id, "subs.pdf")] {
      expect firm.send(sending) fails e
        and e.message == "This hearing has no lawyer to delegate to."
    }

    hire(carla, bia, id, 200)
    expect firm.send(for_ana) fails e
      and e.message.starts_with("This hearing now has another lawyer.")
    expect delegations_of(firm, id).is_empty() and history_of_files(firm, id).is_empty()
  })
}

test "a delegation races with a change of lawyer, and never reaches the new one" {
  play(() => {
    ((firm, _, bia, id), (carla, _)) = (with_ana_hired(), invited("carla", :coordinator))
    for_ana = delegating(firm, id, "subs-A.pdf")
    are_saved = simulate(only: [], () => tasks.map_index(2, i => {
      if i == 0 { return firm.post_call(for_ana).status() == 200 }
      release(carla, id)
      hire(carla, bia, id, 200)
      true
    }))

    expect shown_to(bia, id) is none
    expect shown_to_firm(firm, id)
      == if are_saved[0] { List<Text>() + ["subs-A.pdf void ana"] } else { [] }
  })
}

test "a lawyer is told when their delegation is removed, and not when a void one is" {
  play(() => {
    (firm, ana, bia, id) = with_ana_hired()
    firm.send(delegating(firm, id, "subs-A.pdf"))
    release(firm, id)
    hire(firm, bia, id, 200)
    since = checkpoint()
    firm.send(delegating(firm, id, "subs-B.pdf"))
    [void, valid] = delegations_of(firm, id).map(it => it.file) else panic("two were sent")
    firm.send(Server.delegations.remove(id, void.id))
    expect news_of_files(bia, since) == (1, 1) and can_open(bia, id, valid)
    firm.send(Server.delegations.remove(id, valid.id))
    expect news_of_files(bia, since) == (2, 2) and news_of_files(ana, since) == (1, 0)
    expect not can_open(firm, id, void)
      and not can_open(firm, id, valid)
      and not can_open(bia, id, valid)
    expect history_of_files(firm, id).last() == `Admin removed the delegation "subs-B.pdf".`
  })
}

test "only the firm changes a delegation, to a PDF or a picture, and until the report" {
  play(() => {
    (firm, ana, _, id) = with_ana_hired()
    firm.send(delegating(firm, id, "subs.pdf"))
    file = copy delegations_of(firm, id)[0].file
    changes = [delegating(firm, id, "other.pdf"), Server.delegations.remove(id, file.id)]
    for change in changes { expect ana.send(change) fails e and e.kind is :forbidden }
    shown = Seen.of(Addressee { hearing_id: id, lawyer_id: id_of(firm, "ana") })
    expect firm.send(Server.delegations.send(shown, file_of("subs.pdf", "<html>"))) fails e
      and e.kind is :invalid

    wait(28h)
    ana.send(Server.settling.report(id, usual_report))
    for change in changes {
      expect firm.send(change) fails e and e.message.contains("reported on")
    }

    expect shown_to_firm(firm, id) == ["subs.pdf valid ana"]
    expect can_open(firm, id, file) and not can_open(ana, id, file)
  })
}

test "canceling voids the delegation, and leaves the papers with the firm" {
  play(() => {
    (firm, ana, _, id) = with_ana_hired()
    firm.send(adding_papers(id, ["a.pdf", "b.pdf"]))
    firm.send(delegating(firm, id, "subs.pdf"))
    cancel(firm, id)
    for file in papers_of(firm, id) + [delegations_of(firm, id)[0].file] {
      expect can_open(firm, id, file) and not can_open(ana, id, file)
    }

    expect shown_to_firm(firm, id) == ["subs.pdf void ana"]
    firm.send(Server.papers.remove(id, papers_of(firm, id)[0].id))
    expect firm.send(adding_papers(id, ["c.pdf"])) fails e and e.kind is :invalid
    expect names_of(papers_of(firm, id)) == ["b.pdf"]
  })
}

// ## Through the page

test "a coming hearing is marked, counted and listed until its lawyer has a delegation"
    with test_tabs {
  play(() => {
    (firm, ana, bia, id) = with_ana_hired()
    _ = post(firm, listing_at(3, "09:00"))
    (office, list) = (firm.open_tab("/hearings/{id}"), firm.open_tab("/hearings"))
    (tab, own_list) = (ana.open_tab("/cases/{id}"), ana.open_tab("/cases"))
    screens = [copy office, copy list, copy tab, copy own_list]
    list.click("Needs a delegation")
    for screen in screens { expect screen.texts(css(".lack")) == ["Needs a delegation"] }
    expect list.texts(css(".stats dd")) == ["1", "0", "1", "0", "R$ 0"]
      and list.count(css(".row-link")) == 1

    choose_pdf(office, "Add delegation", "subs-A.pdf")
    for screen in screens { expect screen.count(css(".lack")) == 0 }
    expect list.texts(css(".stats dd")) == ["1", "0", "0", "0", "R$ 0"]
      and list.count(css(".row-link")) == 0
    choose_pdf(office, "Replace delegation", "subs-A2.pdf")
    expect tab.texts(css(".delegation a")) == ["subs-A2.pdf"]
    expect office.texts(css(".delegation li :is(a, span)")) == ["subs-A2.pdf", "For ana"]

    for lawyer in [copy bia, copy ana] {
      release(firm, id)
      wait(5s)
      expect office.count(css(".lack")) == 0 and not office.is_visible("Add delegation")
      hire(firm, lawyer, id, 200)
      own = lawyer.open_tab("/cases/{id}")
      wait(5s)
      for screen in [copy office, copy list, copy own] {
        expect screen.texts(css(".lack")) == ["Needs a delegation"]
      }

      expect own.is_visible("The firm hasn't added your delegation.")
      expect office.texts(css(".delegation li :is(a, span)")) == ["subs-A2.pdf", "For ana", "Void"]
    }

    office.click("Remove subs-A2.pdf")
    office.click("Remove")
    expect delegations_of(firm, id).is_empty()
  })
}

test "a screen that has just changed its lawyer stops the next delegation" with test_tabs {
  play(() => {
    ((firm, _, bia, id), (carla, _)) = (with_ana_hired(), invited("carla", :coordinator))
    office = firm.open_tab("/hearings/{id}")
    release(carla, id)
    wait(each(0s, 5s))
    hire(carla, bia, id, 200)
    wait(5s)
    choose_pdf(office, "Add delegation", "subs-A.pdf")
    expect delegations_of(firm, id).is_empty()
    choose_pdf(office, "Add delegation", "subs-B.pdf")
    expect shown_to_firm(firm, id) == ["subs-B.pdf valid bia"]
  })
}

test "a delegation that arrives doesn't stop a release, or stepping down" {
  play(() => {
    (firm, ana, _, id) = with_ana_hired()
    (client, ending) = each((copy firm, releasing(firm, id)), (copy ana, stepping_down(ana, id)))
    firm.send(delegating(firm, id, "subs.pdf"))
    client.send(ending)
  })
}
