import test_tabs { css }
import server/scenarios { wait }
import ../share/listing { Listing }
import ./conflicts
import ./directory
import ./helpers/accounts { joined, signed_in }
import ./helpers/world {
  board_of, company_id, declare, listing_at, move_company, open_firm, open_with_lawyers, post,
  posting, ready_lawyer,
}
import ./main { play }

with scenarios

test "a conflict with one company hides every hearing that involves its group" {
  play(() => {
    (firm, ana, bia) = open_with_lawyers()
    bank = post(firm, listing_at(2, "09:00"), "Banco Águia S.A.")
    card = post(firm, listing_at(3, "09:00"), "Cartão Águia")
    airline = post(firm, listing_at(4, "09:00"), "Voa Aérea")
    both = firm.send(posting(firm, listing_at(5, "09:00"), ["Voa Aérea", "Banco Águia S.A."]))
    declare(ana, "Cartão Águia")
    expect board_of(ana) == [airline]
    expect board_of(bia) == [bank, card, airline, both]

    ana.send(Server.conflicts.remove(company_id(ana, "Cartão Águia")))
    expect board_of(ana) == board_of(bia)
  })
}

test "a conflict follows a company into the group that buys it" {
  play(() => {
    (firm, ana) = (open_firm(), ready_lawyer("ana", 1))
    bank = post(firm, listing_at(2, "09:00"), "Banco Águia S.A.")
    airline = post(firm, listing_at(3, "09:00"), "Voa Aérea")
    declare(ana, "Voa Milhas")
    expect board_of(ana) == [bank]
    move_company(firm, "Voa Milhas", "Grupo Águia")
    expect board_of(ana) == [airline]
  })
}

test "a hearing leaves the board when it begins" {
  play(() => {
    (firm, ana) = (open_firm(), ready_lawyer("ana", 1))
    id = post(firm, listing_at(1, "06:30"))
    wait(25m)
    expect board_of(ana) == [id]
    wait(5m)
    expect board_of(ana).is_empty()
  })
}

// ## Through the page

test "a new lawyer sees nothing until they've given their details and conflicts" with test_tabs {
  play(() => {
    _ = post(open_firm(), listing_at(2, "09:00"))
    ana = joined("ana")
    tab = ana.open_tab("/")
    tab.type("Town", "Campinas")
    tab.type("State", "São Paulo")
    tab.type("OAB number in that state", "4321")
    tab.type("Phone", "(19) 99876-5432")
    tab.type("Pix key", "ana@example.com")
    tab.click("Save details")
    declare(ana, "Voa Milhas")
    expect board_of(ana).is_empty()

    tab.reload()
    tab.click("My list is complete")
    expect tab.texts(css(".agenda strong")) == ["Campinas, SP"]
  })
}

test "the board goes day by day, and starts with the lawyer's own state" with test_tabs {
  play(() => {
    firm = open_firm()
    _ = post(firm, Listing { ..listing_at(3, "14:00"), town: "Jundiaí", kind: :trial, minutes: 90 })
    _ = post(firm, Listing { ..listing_at(3, "10:00"), town: "Recife", uf: :pe, subject: :flight })
    _ = post(firm, listing_at(2, "16:00"))

    tab = ready_lawyer("ana", 1).open_tab("/board")
    expect tab.texts(css("[role=tab] .badge")) == ["2", "3", "0"]
    expect tab.texts(css(".day h2")) == ["Tuesday, March 2, 2027", "Wednesday, March 3, 2027"]
    expect tab.texts(css(".agenda :is(.hours, strong, small)")) == [
      "16:00–17:00",
      "Campinas, SP",
      "Conciliation · Bank charges or loans",
      "14:00–15:30",
      "Jundiaí, SP",
      "Evidence and trial · Bank charges or loans",
    ]

    tab.click("All Brazil 3")
    expect tab.texts(css(".agenda strong")) == ["Campinas, SP", "Recife, PE", "Jundiaí, SP"]
    tab.type("Search", "flight")
    expect tab.texts(css(".agenda strong")) == ["Recife, PE"]
  })
}

test "an open board prompts about a new company until the list is confirmed, and keeps its hearings"
    with test_tabs {
  play(() => {
    firm = signed_in("admin")
    firm.send(Server.directory.add_group("Grupo Voa", "Voa Aérea"))
    _ = post(firm, listing_at(2, "09:00"), "Voa Aérea")
    tab = ready_lawyer("bia", 2).open_tab("/board")
    expect tab.count(css(".alert")) == 0 and tab.texts(css(".agenda strong")) == ["Campinas, SP"]

    firm.send(Server.directory.add_group("Grupo Sol", "Lojas Sol"))
    wait(5s)
    expect tab.texts(css(".alert")) == ["The directory has new companies. Check your conflicts"]
    expect tab.texts(css(".agenda strong")) == ["Campinas, SP"]

    for target in ["Check your conflicts", "I have no conflicts", "Board"] { tab.click(target) }
    expect tab.count(css(".alert")) == 0 and tab.texts(css(".agenda strong")) == ["Campinas, SP"]
  })
}
