import test_tabs
import server/scenarios { wait }
import ./helpers/accounts { joined, signed_in }
import ./helpers/world { hire, in_campinas, listing_at, open_firm, post, ready_lawyer }
import ./main { play }

test "a lawyer fills in their details, and is told of a mistake" with scenarios, test_tabs {
  play(() => {
    ana = joined("ana")
    tab = ana.open_tab("/account")
    tab.type("Town", "Campinas")
    tab.type("State", "São Paulo")
    tab.type("OAB number in that state", "4321")
    tab.type("Phone", "5432")
    tab.type("Pix key", "pix-4321")
    tab.click("Save details")
    expect tab.is_visible("Enter a phone number with its area code.")
    tab.type("Phone", "(19) 99876-5432")
    tab.click("Save details")
    expect ana.send(Server.profiles.mine()) == in_campinas(4321)
  })
}

test "an OAB registration has one account, and the firm has none" with scenarios {
  play(() => {
    (ana, bia) = (joined("ana"), joined("bia"))
    saving = Server.profiles.save(Edit.of(none, some(in_campinas(1))))
    _ = ana.send(saving)
    expect bia.send(saving) fails e and e.message.starts_with("Another account has that OAB number")
    expect signed_in("admin").send(saving) fails e and e.kind is :forbidden
    _ = bia.send(Server.profiles.save(Edit.of(none, some(Details { ..in_campinas(1), uf: :mg }))))
  })
}

// The second account could otherwise be hired for the same hour, under the same registration.
test "a hired lawyer can't pass their registration to a second account until the hearing is over"
    with scenarios {
  play(() => {
    (firm, ana, twin) = (open_firm(), ready_lawyer("ana", 1), joined("twin"))
    hire(firm, ana, post(firm, listing_at(1, "07:00")))
    moved = Details { ..in_campinas(1), town: "Santos", pix_key: "new-key" }
    _ = ana.send(Server.profiles.save(Edit.of(some(in_campinas(1)), some(moved))))

    other = each(Details { ..moved, oab_number: 2 }, Details { ..moved, uf: :mg })
    giving_up = Server.profiles.save(Edit.of(some(moved), some(other)))
    taking = Server.profiles.save(Edit.of(none, some(in_campinas(1))))
    for time in [0m, 119m] {
      wait(time)
      expect ana.send(giving_up) fails e and e.kind is :invalid
      expect twin.send(taking) fails e and e.kind is :invalid
    }

    wait(1m)
    expect ana.send(giving_up) == other and twin.send(taking) == in_campinas(1)
  })
}
