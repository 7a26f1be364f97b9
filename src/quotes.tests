import test_tabs { css }
import server/scenarios { TestClient, checkpoint, wait }
import ./board
import ./conflicts
import ./dossier
import ./helpers/accounts { joined }
import ./helpers/world {
  accepting, board_of, company_id, declare, fees_quoted, listing_at, move_company, open_firm,
  open_with_lawyers, post, quoting, ready_lawyer, relist,
}
import ./main { play }
import ./updates

with scenarios

test "nobody quotes for a hearing that isn't on their board" {
  play(() => {
    (firm, ana, bia) = open_with_lawyers()
    id = post(firm, listing_at(1, "07:00"))
    gone = "That hearing is no longer on your board."
    declare(ana, "Cartão Águia")
    expect ana.send(quoting(firm, id, 200)) fails e and e.message == gone
    expect joined("new").send(quoting(firm, id, 200)) fails e and e.message == gone
    expect firm.send(quoting(firm, id, 200)) fails e and e.kind is :forbidden
    wait(1h)
    expect bia.send(quoting(firm, id, 200)) fails e and e.message == gone
  })
}

test "moving a hearing ends its quotes, and refuses one for the old day" {
  play(() => {
    (firm, ana) = (open_firm(), ready_lawyer("ana", 1))
    (id, other) = (post(firm, listing_at(2, "09:00")), post(firm, listing_at(4, "09:00")))
    for_old_day = quoting(firm, id, 200)
    ana.send(for_old_day)
    ana.send(quoting(firm, other, 300))
    relist(firm, id, listing_at(2, "09:00"))
    expect fees_quoted(firm, id) == [200]

    relist(firm, id, listing_at(3, "09:00"))
    expect ana.send(for_old_day) fails e and e.code == "changed_elsewhere"
    expect fees_quoted(firm, id).is_empty() and fees_quoted(firm, other) == [300]
  })
}

test "a quote that a move ended doesn't come back with the company, and its lawyer is told" {
  play(() => {
    (firm, ana, bia) = open_with_lawyers()
    declare(ana, "Banco Águia S.A.")
    id = post(firm, listing_at(2, "09:00"), "Voa Aérea")
    ana.send(quoting(firm, id, 200))
    bia.send(quoting(firm, id, 300))
    (from_old_screen, since) = (accepting(firm, id), checkpoint())
    for group in ["Grupo Voa", "Grupo Águia"] { move_company(firm, "Banco Águia S.A.", group) }

    expect fees_quoted(firm, id) == [300]
    expect firm.send(from_old_screen) fails e and e.message == "That quote no longer stands."
    expect firm.send(Server.dossier.get(id)).history.map(line => line.text)
      == ["Admin posted the hearing."]
    for lawyer in [copy ana, copy bia] {
      expect lawyer.send(Server.conflicts.mine()).moved_since.map(it => it.to)
        == ["Grupo Voa", "Grupo Águia"]
    }

    expect ana.send(Server.updates.list()).map(it => (it.text, it.is_new))
      == [("A change to the directory ended your quote.", true)]
    expect bia.send(Server.updates.list()).is_empty()
    wait(1m)
    expect since.outgoing_calls("MAIL").is_empty()

    expect board_of(ana) == [id]
    ana.send(quoting(firm, id, 250))
    expect fees_quoted(firm, id) == [250, 300]
  })
}

test "listing a company and removing it again ends a quote, just as withdrawing does" {
  play(() => {
    (firm, _, bia) = open_with_lawyers()
    id = post(firm, listing_at(2, "09:00"), "Lojas Sol")
    unquoted = firm.send(Server.dossier.get(id))
    bia.send(quoting(firm, id, 300))
    if each(true, false) {
      declare(bia, "Lojas Sol")
      bia.send(Server.conflicts.remove(company_id(bia, "Lojas Sol")))
    } else {
      bia.send(Server.quotes.withdraw(id))
    }

    expect bia.send(Server.board.list()).map(it => (it.posting.id, it.quote)) == [(id, none)]
    expect bia.send(Server.updates.list()).is_empty()
    expect firm.send(Server.dossier.get(id)) == unquoted
  })
}

fn quoted_by(firm: TestClient, id: Str) -> List<Text> {
  firm.send(Server.dossier.get(id)).quotes.map(quote => quote.lawyer.name)
}

test "of two equal quotes the earlier comes first, and one that's sent again counts as later" {
  play(() => {
    ((firm, ana, bia), caio) = (open_with_lawyers(), ready_lawyer("caio", 3))
    id = post(firm, listing_at(2, "09:00"), "Voa Aérea")
    for (lawyer, fee) in [(copy bia, 200), (ana, 200), (caio, 150)] {
      lawyer.send(quoting(firm, id, Fee(fee)))
      wait(1m)
    }

    expect quoted_by(firm, id) == ["caio", "bia", "ana"]
    bia.send(quoting(firm, id, 200))
    expect quoted_by(firm, id) == ["caio", "ana", "bia"]
  })
}

// ## Through the page

test "a lawyer quotes, requotes and withdraws, and the firm sees the cheapest first"
    with test_tabs {
  play(() => {
    firm = open_firm()
    id = post(firm, listing_at(2, "09:00"))
    ready_lawyer("bia", 2).send(quoting(firm, id, 300))
    tab = ready_lawyer("ana", 1).open_tab("/board")
    tab.click("Quote for Campinas, Mar 2, 09:00–10:00")
    tab.type("Your fee, in whole reais", "1200")
    tab.type("Message (optional)", "I know this court.")
    tab.click("Send quote")
    expect tab.texts(css(".agenda .badge")) == ["You quoted R$ 1,200"]
    expect tab.texts(css("[role=tab] .badge")) == ["1", "1", "1"]

    office = firm.open_tab("/hearings/{id}")
    expect office.texts(css(".quotes :is(strong, .fee, q)"))
      == ["bia", "R$ 300", "ana", "R$ 1,200", "I know this court."]
    expect office.is_visible("OAB/SP 2 · Campinas")

    tab.click("Requote for Campinas, Mar 2, 09:00–10:00")
    tab.type("Your fee, in whole reais", "250")
    tab.click("Send quote")
    expect fees_quoted(firm, id) == [250, 300]
    tab.click("Withdraw from Campinas, Mar 2, 09:00–10:00")
    expect fees_quoted(firm, id) == [300]
    expect tab.texts(css("[role=tab] .badge")) == ["1", "1", "0"]
  })
}

test "a fee that isn't a whole number of reais is refused, and not misread" with test_tabs {
  play(() => {
    firm = open_firm()
    id = post(firm, listing_at(2, "09:00"))
    tab = ready_lawyer("ana", 1).open_tab("/board")
    tab.click("Quote for Campinas, Mar 2, 09:00–10:00")
    for typed in ["0", "1.200", "1.000", "250,50", "250,00", "50001"] {
      tab.type("Your fee, in whole reais", typed)
      tab.click("Send quote")
      expect fees_quoted(firm, id).is_empty()
    }

    expect tab.is_visible("Enter a fee of 1 to 50,000 whole reais.")
  })
}

test "a message of 301 letters is refused and stays in the form, and one of 300 is sent whole"
    with test_tabs {
  play(() => {
    (firm, _, bia) = open_with_lawyers()
    id = post(firm, listing_at(2, "09:00"), "Voa Aérea")
    tab = bia.open_tab("/board")
    tab.click("Quote for Campinas, Mar 2, 09:00–10:00")
    tab.type("Your fee, in whole reais", "200")
    tab.type("Message (optional)", "ã".repeat(301))
    tab.click("Send quote")
    expect tab.is_visible("Keep your message to 300 characters.")
    expect tab.value("Message (optional)") == "ã".repeat(301) and fees_quoted(firm, id).is_empty()

    tab.type("Message (optional)", "ã".repeat(300))
    tab.click("Send quote")
    expect firm.open_tab("/hearings/{id}").texts(css(".quotes :is(strong, .fee, q)"))
      == ["bia", "R$ 200", "ã".repeat(300)]
  })
}
