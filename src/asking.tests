// A lawyer is asked before a conflict takes her off a hearing, however she picks the company.
import test_tabs { BrowserTab, css, role }
import server/scenarios { TestClient, checkpoint, wait }
import ./cases
import ./conflicts
import ./directory
import ./helpers/world {
  company_id, hire, lawyer_for, listing_at, post, wait_until, with_ana_hired,
}
import ./main { play }

with scenarios, test_tabs

const field = "Add a company"
const agree = "List it and step down"
const march_20 = listing_at(20, "09:00")

// Measuring the field moves a test to Chromium, where a key does what it really does.
fn open_conflicts(lawyer: TestClient) -> BrowserTab {
  tab = lawyer.open_tab("/conflicts")
  _ = tab.bounding_box(field)
  tab
}

fn enter(tab: BrowserTab, text: Str) {
  tab.type(field, text)
  tab.press("enter")
}

fn is_asked(tab: BrowserTab, company: Str) -> Bool {
  tab.is_visible("You're hired for a hearing that involves {company} or its group.")
}

fn has_question(tab: BrowserTab) -> Bool { tab.count(css("dialog")) > 0 }

fn listed(lawyer: TestClient) -> List<Text> { lawyer.send(Server.conflicts.mine()).company_ids }

test "Enter asks a hired lawyer, and the question stays until she agrees to step down" {
  play(() => {
    (firm, ana, _, id) = with_ana_hired(march_20)
    tab = open_conflicts(ana)
    enter(tab, "Voa Aérea")
    expect is_asked(tab, "Voa Aérea")
    wait(1m)
    expect is_asked(tab, "Voa Aérea") and listed(ana).is_empty() and lawyer_for(firm, id) == "ana"

    tab.click(agree)
    expect tab.texts(css(".group strong")) == ["Voa Aérea"]
    expect tab.texts(css(".group header")) == ["Grupo Voa Blocked"]
    expect ana.send(Server.cases.get(id)) fails e and e.kind is :not_found
    hearing = firm.open_tab("/hearings/{id}")
    expect hearing.is_visible("Needs a lawyer")
    expect hearing.texts(css(".history span"))[0] == "ana stepped down."
  })
}

test "saying no changes nothing, and Enter then asks again" {
  is_by_escape = each(false, true)
  play(() => {
    (firm, ana, _, id) = with_ana_hired(march_20)
    (tab, since) = (open_conflicts(ana), checkpoint())
    enter(tab, "Voa Milhas")
    expect is_asked(tab, "Voa Milhas")
    if is_by_escape { tab.press("escape") } else { tab.click("Cancel") }
    wait(1m)
    expect not has_question(tab) and tab.value(field) == ""
    expect listed(ana).is_empty() and lawyer_for(firm, id) == "ana"
    expect since.outgoing_calls("MAIL").is_empty()

    enter(tab, "Voa Milhas")
    expect is_asked(tab, "Voa Milhas")
  })
}

test "Enter that's held down neither answers the question nor asks it twice" {
  is_by_arrow = each(false, true)
  play(() => {
    (firm, ana, _, id) = with_ana_hired(march_20)
    tab = open_conflicts(ana)
    tab.type(field, "Voa Milhas")
    if is_by_arrow { tab.press("down") }
    tab.key_down("enter")
    for pause in [500ms, 30ms, 30ms, 2s] {
      wait(pause)
      tab.key_repeat("enter")
      expect is_asked(tab, "Voa Milhas")
    }

    tab.key_up("enter")
    expect is_asked(tab, "Voa Milhas")
    tab.click("Cancel")
    wait(1m)
    expect not has_question(tab) and listed(ana).is_empty() and lawyer_for(firm, id) == "ana"
  })
}

test "Enter asks nothing about another group, or about several matches" {
  play(() => {
    (firm, ana, _, id) = with_ana_hired(march_20)
    tab = open_conflicts(ana)
    for (text, left) in [("Banco Águia S.A.", ""), ("Voa", "Voa")] {
      enter(tab, text)
      expect not has_question(tab) and tab.value(field) == left
      expect listed(ana) == [company_id(firm, "Banco Águia S.A.")] and lawyer_for(firm, id) == "ana"
    }
  })
}

test "Enter asks nothing once the hearing has begun, and its notes are closed" {
  play(() => {
    (firm, ana, _, id) = with_ana_hired(march_20)
    wait_until(20, "09:30")
    expect ana.send(Server.cases.get(id)).briefing is not none
    tab = open_conflicts(ana)
    enter(tab, "Voa Aérea")
    expect not has_question(tab) and listed(ana) == [company_id(firm, "Voa Aérea")]
    expect lawyer_for(firm, id) == "ana" and ana.send(Server.cases.get(id)).briefing is none
  })
}

// Picks a company from a group of its own, whose save is answered some 7 seconds later.
fn start_slow_save(tab: BrowserTab, firm: TestClient, company: Str) {
  firm.send(Server.directory.add_group(company, company))
  wait(5s)
  tab.set_network(:lost_request(3), only: "/_calls/conflicts/add")
  enter(tab, company)
}

test "the question doesn't wait for an earlier save, and so come while she's typing" {
  play(() => {
    (firm, ana, _, _) = with_ana_hired(march_20)
    tab = open_conflicts(ana)
    start_slow_save(tab, firm, "Fala Móvel")
    enter(tab, "Voa Milhas")
    expect is_asked(tab, "Voa Milhas") and listed(ana).is_empty()
    tab.click(agree)
    wait(1m)
    expect not has_question(tab) and tab.texts(css(".group strong")) == ["Fala Móvel", "Voa Milhas"]
  })
}

test "she's asked about a hearing that reaches her screen while the pick waits its turn" {
  play(() => {
    (firm, ana, _, _) = with_ana_hired(march_20)
    tab = open_conflicts(ana)
    start_slow_save(tab, firm, "Fala Móvel")
    enter(tab, "Banco Águia S.A.")
    id = post(firm, listing_at(21, "09:00"), "Cartão Águia")
    hire(firm, ana, id)
    wait(1m)
    expect lawyer_for(firm, id) == "ana" and is_asked(tab, "Banco Águia S.A.")
    expect listed(ana) == [company_id(firm, "Fala Móvel")]
  })
}

test "a confirmation that's waiting for a save also waits for her answer" {
  play(() => {
    (_, ana, _, _) = with_ana_hired(march_20)
    tab = open_conflicts(ana)
    confirmed_at = ana.send(Server.conflicts.mine()).confirmed_at
    tab.set_network(:late_request(10s))
    enter(tab, "Banco Águia S.A.")
    tab.click("I have no conflicts")
    enter(tab, "Voa Milhas")
    wait(1m)
    expect ana.send(Server.conflicts.mine()).confirmed_at == confirmed_at
    tab.click(agree)
    expect tab.is_visible("Your list is confirmed.") and listed(ana).size == 2
  })
}

test "picks that are waiting are still saved once she has gone on to another screen" {
  play(() => {
    (firm, ana, _, _) = with_ana_hired(march_20)
    tab = ana.open_tab("/conflicts")
    start_slow_save(tab, firm, "Fala Móvel")
    enter(tab, "Lojas Sol")
    tab.click("Directory")
    expect tab.address() == "/directory" and listed(ana).is_empty()
    wait(1m)
    expect listed(ana) == ["Fala Móvel", "Lojas Sol"].map(name => company_id(firm, name))
  })
}

// ## Any picks

table Company | title: Str         | group: Int {
  bank        | "Banco Águia S.A." | 1
  card        | "Cartão Águia"     | 1
  airline     | "Voa Aérea"        | 2
  miles       | "Voa Milhas"       | 2
}

type Way = click | enter(is_after_arrow: Bool, is_held: Bool)
type Answer = yes | cancel | escape

// What goes on around a pick. She's hired for a hearing of that company's, unless it's blocked.
type Setting = quiet | hired_first | slow_line | hired_while_it_waits | offline

data Pick { company: Company, way: Way, answer: Answer, setting: Setting }
type Picks = List<Pick> where 1 <= it.size <= 3

fn pick_by(tab: BrowserTab, company: Company, way: Way) {
  tab.type(field, company.title)
  match way {
    :click => tab.click(role(:option))
    :enter(is_after_arrow, is_held) => {
      if is_after_arrow { tab.press("down") }
      tab.key_down("enter")
      if is_held {
        for _ in 0..3 {
          wait(500ms)
          tab.key_repeat("enter")
        }
      }

      tab.key_up("enter")
    }
  }
}

fn reply(tab: BrowserTab, answer: Answer) {
  match answer {
    :yes => tab.click(agree)
    :cancel => tab.click("Cancel")
    :escape => tab.press("escape")
  }
}

fn hire_against(company: Company, day: Int, firm: TestClient, ana: TestClient) -> (Text, Company) {
  id = post(firm, listing_at(day, "09:00"), company.title)
  hire(firm, ana, id)
  (id, company)
}

test "any pick is listed, declined or said to have failed, and costs her no hearing unasked" (
  picks: Picks,
) {
  set_time_limit(5m)
  play(() => {
    (firm, ana, _, first_id) = with_ana_hired(march_20)
    tab = ana.open_tab("/conflicts")
    var hers: List<(Text, Company)> = [(first_id, :airline)], names = List<Text>()
    for turn, Pick { company, way, answer, setting } in picks {
      if names.has(company.title) { continue }
      is_blocked = Company.all.any(it => it.group == company.group and names.has(it.title))
      if setting is :hired_first and not is_blocked {
        hers.push(hire_against(company, 10 + turn, firm, ana))
        wait(5s)
      }

      if setting is :slow_line | :hired_while_it_waits {
        start_slow_save(tab, firm, "Loja {turn}")
        names.push("Loja {turn}")
      }

      if setting is :offline { tab.set_network(:offline, optional: true) }
      pick_by(tab, company, way)
      expect is_asked(tab, company.title) == hers.any(((_, party)) => party.group == company.group)
      if setting is :hired_while_it_waits and not is_blocked {
        hers.push(hire_against(company, 10 + turn, firm, ana))
      }

      wait(1m)
      needs_asking = hers.any(((_, party)) => party.group == company.group)
      expect is_asked(tab, company.title) == needs_asking
      if needs_asking {
        expect listed(ana).size == names.size
        reply(tab, answer)
        wait(1m)
      }

      is_wanted = not needs_asking or answer is :yes
      has_failed = is_wanted and setting is :offline
      if has_failed {
        expect tab.is_visible("The server can't be reached. Please try again.")
      } else if is_wanted {
        names.push(company.title)
        hers.retain(((_, party)) => party.group != company.group)
      }

      tab.set_network(:ok)
      wait(1m)
      expect not has_question(tab)
        and tab.value(field) == if has_failed { company.title } else { "" }
      expect listed(ana).sorted() == names.map(name => company_id(firm, name)).sorted()
      kept = ana.send(Server.cases.list()).map(it => it.assignment.id)
      expect kept.sorted() == hers.map(((id, _)) => id).sorted()
    }
  })
}
