// Finding who has an OAB registration, and freeing it for its real holder.
import calls { Edit, ExportCall }
import test_tabs { BrowserTab, css }
import server/scenarios { TestClient, kill, start, wait }
import ./account { joined }
import ./main { play }
import ./people { id_of, invited }
import ./profiles { in_campinas }
import ./roles { Role }
import ./rows/profile { Details }
import ./world {
  hire, lawyer_for, listing_at, open_firm, post, ready_lawyer, situation, usual_report,
}
import ./settling
import ./dossier

with scenarios

fn taking_777() -> ExportCall<Details?> {
  Server.profiles.save(Edit.of(none, some(in_campinas(777))))
}

fn search_people(staff: TestClient, words: Str) -> BrowserTab {
  tab = staff.open_tab("/people")
  tab.type("Search", words)
  wait(1s)
  tab
}

fn menu_of(tab: BrowserTab, name: Str) -> List<Text> {
  tab.click("Change {name}@example.com")
  tab.texts(css("[role=menuitem]"))
}

test "an admin finds a stranger by their OAB number, disables them, and frees it" with test_tabs {
  play(() => {
    (firm, _, _, real) =
      (open_firm(), ready_lawyer("stranger", 777), ready_lawyer("ana", 1), joined("real"))
    (carla, _) = invited("carla", :coordinator)
    office = search_people(firm, "777")
    expect office.texts(css("td strong, .registration")) == ["stranger", "OAB/SP 777"]
    expect not menu_of(office, "stranger").has("Free registration")
    for target in ["Disable", "Yes, disable"] { office.click(target) }
    expect real.send(taking_777()) fails e and e.message.starts_with("Another account has")
    expect menu_of(search_people(carla, "777"), "stranger") == ["Enable"]

    for answer in ["Cancel", "Yes, free it"] {
      expect real.send(taking_777()) fails e and e.kind is :invalid
      for target in ["Change stranger@example.com", "Free registration", answer] {
        office.click(target)
      }
    }

    expect real.send(taking_777()) == in_campinas(777)
    expect search_people(firm, "777").texts(css(".registration"))
      == ["OAB/SP 777", "OAB/SP 777 Freed"]
    expect not menu_of(office, "stranger").any(it => it is "Enable" | "Free registration")
    enabling = Server.people.set_disabled(id_of(firm, "stranger"), false)
    for _ in 0..2 {
      expect firm.send(enabling) fails e and e.message.contains("can't be enabled")
      kill()
      start([])
    }
  })
}

// How far the holder has got with a hearing from 09:00 to 10:00, when they're disabled at 09:30.
type Progress = not_hired | hired | reported | paid

test "whoever has a registration, it can be freed just once their hearings are over"
    with test_tabs {
  (role, progress) = (each(Role.all), each(Progress.all))
  play(() => {
    (firm, bia, real) = (open_firm(), ready_lawyer("bia", 777), joined("real"))
    (id, bia_id) = (post(firm, listing_at(1, "09:00")), id_of(firm, "bia"))
    if progress is not :not_hired { hire(firm, bia, id, 300) }
    wait(200m)
    if progress is :reported | :paid { bia.send(Server.settling.report(id, usual_report)) }
    if progress is :paid {
      firm.send(Server.settling.record_payment(situation(firm, id)))
    }

    wait(10m)
    if role is not :lawyer { firm.send(Server.people.set_role(bia_id, role)) }
    firm.send(Server.people.set_disabled(bia_id, true))
    file = firm.send(Server.dossier.get(id))

    wait(29m)
    if progress is not :not_hired {
      expect free_by_page(firm).screen().contains("has a hearing that isn't over")
      expect real.send(taking_777()) fails e and e.kind is :invalid
      wait(1m)
    }

    _ = free_by_page(firm)
    expect real.send(taking_777()) == in_campinas(777)
    expect firm.send(Server.dossier.get(id)) == file
    if progress is :reported {
      office = firm.open_tab("/hearings/{id}")
      expect office.texts(css(".hired :is(strong, .fee, code)")) == ["bia", "R$ 300", "pix-777"]
      expect office.is_visible("OAB/SP 777 · Campinas")
      for target in ["Mark as paid", "Yes, it's paid"] { office.click(target) }
      expect office.texts(css("hgroup .badge")) == ["Paid"]
    }
  })
}

fn free_by_page(admin: TestClient) -> BrowserTab {
  tab = search_people(admin, "777")
  for target in ["Change bia@example.com", "Free registration", "Yes, free it"] {
    tab.click(target)
  }

  tab
}
