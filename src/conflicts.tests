import test_tabs { css }
import server/scenarios { move_clock, wait }
import ./directory
import ./helpers/accounts { joined }
import ./helpers/pickers { pick }
import ./helpers/world { company_id, confirming, declare, open_firm, ready_lawyer }
import ./main { play }

with scenarios

test "a lawyer lists a company, sees that its group is blocked, and removes it" with test_tabs {
  play(() => {
    _ = open_firm()
    tab = joined("ana").open_tab("/conflicts")
    pick(tab, "Add a company", "cartao")
    expect tab.texts(css(".group h2")) == ["Grupo Águia"]
    expect tab.texts(css(".group strong")) == ["Cartão Águia"]
    expect tab.texts(css(".group .muted span")) == ["Banco Águia S.A."]

    tab.click("Remove Cartão Águia")
    tab.click("Yes, remove it")
    expect tab.is_visible("You haven't listed any conflicts.")
  })
}

test "a lawyer is shown the new companies that their list doesn't block" with test_tabs {
  play(() => {
    firm = open_firm()
    ana = ready_lawyer("ana", 1)
    declare(ana, "Banco Águia S.A.")
    wait(1h)
    firm.send(
      Server.directory.add_companies(firm.send(Server.directory.list())[0].id, "Águia Seguros")
    )
    firm.send(Server.directory.add_group("Grupo Fala", "Fala Móvel"))

    tab = ana.open_tab("/conflicts")
    expect tab.texts(css(".alert")) == ["New in the directory since you last checked: Fala Móvel."]
    tab.click("My list is complete")
    expect tab.count(css(".alert")) == 0
  })
}

test "confirming on an old screen doesn't pass over a company that it didn't show" with test_tabs {
  play(() => {
    (firm, ana) = (open_firm(), ready_lawyer("ana", 1))
    tab = ana.open_tab("/conflicts")
    tab.set_network(:offline)
    firm.send(Server.directory.add_group("Grupo Fala", "Fala Móvel"))
    tab.click("I have no conflicts")
    tab.set_network(:ok)
    wait(1m)
    expect tab.is_visible("New in the directory since you last checked: Fala Móvel.")

    tab.click("I have no conflicts")
    expect ana.send(Server.conflicts.mine()).added_since.is_empty()
  })
}

type Step = add_company | draw_screen | confirm | set_clock_back
type Steps = List<Step> where it.size <= 8

test "a lawyer is prompted about every company that they hadn't been shown when they confirmed" (
  steps: Steps,
) {
  play(() => {
    (firm, ana) = (open_firm(), ready_lawyer("ana", 1))
    group_id = copy firm.send(Server.directory.list())[0].id
    var press = confirming(ana), added = 0, on_screen = 0, checked = 0
    for step in steps {
      match step {
        :add_company => {
          firm.send(Server.directory.add_companies(group_id, "Nova {added}"))
          added += 1
        }
        :draw_screen => (press, on_screen) = (confirming(ana), added)
        :confirm => {
          is_saved = ana.post_call(press).status() == 200
          expect is_saved or on_screen < added
          if is_saved { checked = on_screen }
        }
        :set_clock_back => move_clock(-5s)
      }

      prompted = ana.send(Server.conflicts.mine()).added_since
      for number in checked..added { expect prompted.has("Nova {number}") }
    }
  })
}

test "each lawyer has a list of their own, of companies in the directory" {
  play(() => {
    (firm, ana, bia) = (open_firm(), joined("ana"), joined("bia"))
    bank = company_id(firm, "Banco Águia S.A.")
    for _ in 0..2 { ana.send(Server.conflicts.add(bank)) }
    bia.send(Server.conflicts.remove(bank))
    expect ana.send(Server.conflicts.mine()).company_ids == [bank]
    expect bia.send(Server.conflicts.mine()).company_ids.is_empty()
    expect ana.send(Server.conflicts.add("made up")) fails e and e.kind is :not_found
    expect firm.send(Server.conflicts.mine()) fails e and e.kind is :forbidden
  })
}
