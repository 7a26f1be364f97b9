import test_tabs
import server/scenarios
import ./account { joined, signed_in }
import ./main { play }
import ./rows/profile { OabNumber }

pub fn in_campinas(oab_number: OabNumber) -> Details {
  Details {
    town: "Campinas",
    uf: :sp,
    oab_number,
    phone: "(19) 99876-5432",
    pix_key: "pix-{oab_number}",
  }
}

test "a lawyer fills in their details, and is told of a mistake" with scenarios, test_tabs {
  play(() => {
    ana = joined("ana")
    tab = ana.open_tab("/account")
    tab.type("Town", "Campinas")
    tab.type("State", "São Paulo")
    tab.type("OAB number in that state", "4321")
    tab.type("Phone", "5432")
    tab.type("Pix key", "pix-4321")
    tab.click("Save details")
    expect tab.is_visible("Enter a phone number with its area code.")
    tab.type("Phone", "(19) 99876-5432")
    tab.click("Save details")
    expect ana.send(Server.profiles.mine()) == in_campinas(4321)
  })
}

test "an OAB registration has one account, and the firm has none" with scenarios {
  play(() => {
    (ana, bia) = (joined("ana"), joined("bia"))
    saving = Server.profiles.save(Edit.of(none, some(in_campinas(1))))
    _ = ana.send(saving)
    expect bia.send(saving) fails e and e.message.starts_with("Another account has that OAB number")
    expect signed_in("admin").send(saving) fails e and e.kind is :forbidden
    _ = bia.send(Server.profiles.save(Edit.of(none, some(Details { ..in_campinas(1), uf: :mg }))))
  })
}
