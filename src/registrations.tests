// Finding who has an OAB registration, and freeing it for its real holder.
import calls { Edit, ExportCall }
import test_tabs { BrowserTab, css }
import server/scenarios { TestClient, kill, start, wait }
import ./account { joined }
import ./main { play }
import ./people { id_of, invited }
import ./profiles { in_campinas }
import ./rows/profile { Details }
import ./world { open_firm, ready_lawyer }

with scenarios

fn taking_777() -> ExportCall<Details?> {
  Server.profiles.save(Edit.of(none, some(in_campinas(777))))
}

fn search_people(staff: TestClient, words: Str) -> BrowserTab {
  tab = staff.open_tab("/people")
  tab.type("Search", words)
  wait(1s)
  tab
}

fn menu_of(tab: BrowserTab, name: Str) -> List<Text> {
  tab.click("Change {name}@example.com")
  tab.texts(css("[role=menuitem]"))
}

test "an admin finds a stranger by their OAB number, disables them, and frees it" with test_tabs {
  play(() => {
    (firm, _, _, real) =
      (open_firm(), ready_lawyer("stranger", 777), ready_lawyer("ana", 1), joined("real"))
    (carla, _) = invited("carla", :coordinator)
    office = search_people(firm, "777")
    expect office.texts(css("td strong, .registration")) == ["stranger", "OAB/SP 777"]
    expect not menu_of(office, "stranger").has("Free registration")
    for target in ["Disable", "Yes, disable"] { office.click(target) }
    expect real.send(taking_777()) fails e and e.message.starts_with("Another account has")
    expect menu_of(search_people(carla, "777"), "stranger") == ["Enable"]

    for answer in ["Cancel", "Yes, free it"] {
      expect real.send(taking_777()) fails e and e.kind is :invalid
      for target in ["Change stranger@example.com", "Free registration", answer] {
        office.click(target)
      }
    }

    expect real.send(taking_777()) == in_campinas(777)
    expect search_people(firm, "777").texts(css(".registration"))
      == ["OAB/SP 777", "OAB/SP 777 Freed"]
    expect not menu_of(office, "stranger").any(it => it is "Enable" | "Free registration")
    enabling = Server.people.set_disabled(id_of(firm, "stranger"), false)
    for _ in 0..2 {
      expect firm.send(enabling) fails e and e.message.contains("can't be enabled")
      kill()
      start([])
    }
  })
}
