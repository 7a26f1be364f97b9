// Finding who has an OAB registration, and freeing it for its real holder.
import calls { Edit, ExportCall, Seen }
import tasks
import test_tabs { BrowserTab, css }
import server/scenarios { TestClient, kill, start, wait }
import ./dossier
import ./helpers/accounts { id_of, invited, joined }
import ./helpers/world {
  hire, in_campinas, listing_at, open_firm, pay, post, quoting, ready_lawyer, usual_report,
}
import ./main { play }
import ./people { Holder }
import ./profiles
import ./roles { Role }
import ./rows/profile { Details }
import ./settling

with scenarios

fn taking_777() -> ExportCall<Details?> {
  Server.profiles.save(Edit.of(none, some(in_campinas(777))))
}

fn search_people(staff: TestClient, words: Str) -> BrowserTab {
  tab = staff.open_tab("/people")
  tab.type("Search", words)
  wait(1s)
  tab
}

fn menu_of(tab: BrowserTab, name: Str) -> List<Text> {
  tab.click("Change {name}@example.com")
  tab.texts(css("[role=menuitem]"))
}

test "an admin finds a stranger by their OAB number, disables them, and frees it" with test_tabs {
  play(() => {
    (firm, _, _, real) =
      (open_firm(), ready_lawyer("stranger", 777), ready_lawyer("ana", 1), joined("real"))
    (carla, _) = invited("carla", :coordinator)
    office = search_people(firm, "777")
    expect office.texts(css("td strong, .registration")) == ["stranger", "OAB/SP 777"]
    expect not menu_of(office, "stranger").has("Free registration")
    for target in ["Disable", "Yes, disable"] { office.click(target) }
    expect real.send(taking_777()) fails e and e.message.starts_with("Another account has")
    expect menu_of(search_people(carla, "777"), "stranger") == ["Enable"]

    for answer in ["Cancel", "Yes, free it"] {
      expect real.send(taking_777()) fails e and e.kind is :invalid
      for target in ["Change stranger@example.com", "Free registration", answer] {
        office.click(target)
      }
    }

    expect real.send(taking_777()) == in_campinas(777)
    expect search_people(firm, "777").texts(css(".registration"))
      == ["OAB/SP 777", "OAB/SP 777 Freed"]
    expect not office.is_visible("Change stranger@example.com")
    enabling = Server.people.set_disabled(id_of(firm, "stranger"), false)
    for _ in 0..2 {
      expect firm.send(enabling) fails e and e.message.contains("can't be enabled")
      kill()
      start([])
    }
  })
}

// How far the holder has got with a hearing from 09:00 to 10:00, when they're disabled at 09:30.
type Progress = not_hired | hired | reported | paid

test "whoever has a registration, it can be freed just once their hearings are over"
    with test_tabs {
  (role, progress) = (each(Role.all), each(Progress.all))
  play(() => {
    (firm, bia, real) = (open_firm(), ready_lawyer("bia", 777), joined("real"))
    (id, bia_id) = (post(firm, listing_at(1, "09:00")), id_of(firm, "bia"))
    if progress is not :not_hired { hire(firm, bia, id, 300) }
    wait(200m)
    if progress is :reported | :paid { bia.send(Server.settling.report(id, usual_report)) }
    if progress is :paid { pay(firm, id) }

    wait(10m)
    if role is not :lawyer { firm.send(Server.people.set_role(bia_id, role)) }
    firm.send(Server.people.set_disabled(bia_id, true))
    dossier = firm.send(Server.dossier.get(id))

    wait(29m)
    if progress is not :not_hired {
      expect free_by_page(firm).screen().contains("has a hearing that isn't over")
      expect real.send(taking_777()) fails e and e.kind is :invalid
      wait(1m)
    }

    _ = free_by_page(firm)
    expect real.send(taking_777()) == in_campinas(777)
    expect firm.send(Server.dossier.get(id)) == dossier
    if progress is :reported {
      office = firm.open_tab("/hearings/{id}")
      expect office.texts(css(".hired :is(strong, .fee, code)")) == ["bia", "R$ 300", "pix-777"]
      expect office.is_visible("OAB/SP 777 · Campinas")
      for target in ["Mark as paid", "Yes, it's paid"] { office.click(target) }
      expect office.texts(css("hgroup .badge")) == ["Paid"]
    }
  })
}

fn free_by_page(admin: TestClient) -> BrowserTab {
  tab = search_people(admin, "777")
  for target in ["Change bia@example.com", "Free registration", "Yes, free it"] {
    tab.click(target)
  }

  tab
}

fn freeing_777(id: Str) -> ExportCall<()> {
  Server.people.free_registration(Seen.of(Holder { id, registration: "OAB/SP 777" }))
}

test "only an admin frees a registration: a disabled account's, as it was shown, and once" {
  play(() => {
    (firm, _, (carla, carla_id)) =
      (open_firm(), ready_lawyer("stranger", 777), invited("carla", :coordinator))
    id = id_of(firm, "stranger")
    expect firm.send(freeing_777(id)) fails e and e.message == "Disable that account first."
    expect firm.send(freeing_777(carla_id)) fails e and e.kind is :not_found
    carla.send(Server.people.set_disabled(id, true))
    expect carla.send(freeing_777(id)) fails e and e.kind is :forbidden
    as_778 = Seen.of(Holder { id, registration: "OAB/SP 778" })
    expect firm.send(Server.people.free_registration(as_778)) fails e
      and e.code == "changed_elsewhere"
    firm.send(freeing_777(id))
    expect firm.send(freeing_777(id)) fails e and e.message.contains("already been freed")
  })
}

test "freeing races with enabling and with taking the number, and one account has it" {
  play(() => {
    (firm, _, real) = (open_firm(), ready_lawyer("stranger", 777), joined("real"))
    ((carla, _), id) = (invited("carla", :coordinator), id_of(firm, "stranger"))
    firm.send(Server.people.set_disabled(id, true))
    statuses = simulate(only: [], () => tasks.map_index(3, i => match i {
      0 => firm.post_call(freeing_777(id)).status()
      1 => carla.post_call(Server.people.set_disabled(id, false)).status()
      else => real.post_call(taking_777()).status()
    }))

    expect statuses is [200, 400, 200] | [200, 400, 400] | [400, 200, 400]
  })
}

test "a request that's on its way when an account is freed gets it no registration and no work" {
  is_quote = each(true, false)
  play(() => {
    (firm, stranger) = (open_firm(), ready_lawyer("stranger", 777))
    (hearing_id, id) = (post(firm, listing_at(2, "09:00")), id_of(firm, "stranger"))
    slow = stranger.with_slow_body(3s)
    saving = Server.profiles.save(Edit.of(some(in_campinas(777)), some(in_campinas(777))))
    late = if is_quote {
      slow.new_call(quoting(firm, hearing_id, 200))
    } else {
      slow.new_call(saving)
    }

    statuses = tasks.map_index(2, i => {
      if i == 0 {
        _ = late.send()  // The store may ask for it to be sent again, as the page would.
        return late.send().status()
      }

      wait(1s)
      firm.send(Server.people.set_disabled(id, true))
      firm.post_call(freeing_777(id)).status()
    })

    expect statuses == [401, 200]
    expect firm.send(Server.dossier.get(hearing_id)).quotes.is_empty()
    expect joined("real").send(taking_777()) == in_campinas(777)
  })
}
