import test_tabs { css, role }
import server/scenarios { wait }
import ./account { joined }
import ./main { play }
import ./world { company_id, declare, open_firm, ready_lawyer }
import ./directory

with scenarios

test "a lawyer lists a company, sees that its group is blocked, and removes it" with test_tabs {
  play(() => {
    _ = open_firm()
    tab = joined("ana").open_tab("/conflicts")
    tab.type("Add a company", "cartao")
    tab.click(role(:option))
    expect tab.texts(css(".group h2")) == ["Grupo Águia"]
    expect tab.texts(css(".group strong")) == ["Cartão Águia"]
    expect tab.texts(css(".group .muted span")) == ["Banco Águia"]

    tab.click("Remove Cartão Águia")
    tab.click("Yes, remove it")
    expect tab.is_visible("You haven't listed any conflicts.")
  })
}

test "a lawyer is shown the new companies that their list doesn't block" with test_tabs {
  play(() => {
    firm = open_firm()
    ana = ready_lawyer("ana", 1)
    declare(ana, "Banco Águia")
    wait(1h)
    firm.send(
      Server.directory.add_companies(firm.send(Server.directory.list())[0].id, "Águia Seguros")
    )
    firm.send(Server.directory.add_group("Grupo Fala", "Fala Móvel"))

    tab = ana.open_tab("/conflicts")
    expect tab.texts(css(".alert")) == ["New in the directory since you last checked: Fala Móvel."]
    tab.click("My list is complete")
    expect tab.count(css(".alert")) == 0
  })
}

test "confirming on an old screen doesn't pass over a company that it didn't show" with test_tabs {
  play(() => {
    (firm, ana) = (open_firm(), ready_lawyer("ana", 1))
    tab = ana.open_tab("/conflicts")
    tab.set_network(:offline)
    firm.send(Server.directory.add_group("Grupo Fala", "Fala Móvel"))
    tab.click("I have no conflicts")
    tab.set_network(:ok)
    wait(1m)
    expect tab.is_visible("New in the directory since you last checked: Fala Móvel.")

    tab.click("I have no conflicts")
    expect ana.send(Server.conflicts.mine()).added_since.is_empty()
  })
}

test "each lawyer has a list of their own, of companies in the directory" {
  play(() => {
    (firm, ana, bia) = (open_firm(), joined("ana"), joined("bia"))
    bank = company_id(firm, "Banco Águia")
    for _ in 0..2 { ana.send(Server.conflicts.add(bank)) }
    bia.send(Server.conflicts.remove(bank))
    expect ana.send(Server.conflicts.mine()).company_ids == [bank]
    expect bia.send(Server.conflicts.mine()).company_ids.is_empty()
    expect ana.send(Server.conflicts.add("made up")) fails e and e.kind is :not_found
    expect firm.send(Server.conflicts.mine()) fails e and e.kind is :forbidden
  })
}
