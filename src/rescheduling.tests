import tasks
import test_tabs { BrowserTab, css }
import time
import server/scenarios { TestClient, checkpoint, kill, start, wait }
import ../share/listing { Minutes }
import ./board
import ./cases
import ./docket
import ./helpers/accounts { id_of, invited }
import ./helpers/inbox { mail_to }
import ./helpers/uploads {
  adding_minutes, adding_papers, can_open, delegating, delegations_of, minutes_of, papers_of,
}
import ./helpers/world {
  Ending, accepting, board_of, bring_about, cancel, hire, in_campinas, lawyer_for, listing_at, post,
  quoting, release, rescheduling_to, set_details, situation, step_down, time_of, usual_notes,
  usual_report, wait_until, with_ana_hired,
}
import ./main { play }
import ./minutes
import ./people { Holder }
import ./rows/profile { Details }
import ./settling
import ./updates

with scenarios

// Ana's hearing is tomorrow at 09:00. It has a paper and a delegation, and she's had those mails.
fn with_files() -> (TestClient, TestClient, TestClient, Text) {
  (firm, ana, bia, id) = with_ana_hired()
  firm.send(adding_papers(id, ["a.pdf"]))
  firm.send(delegating(firm, id, "subs.pdf"))
  wait(1m)
  (firm, ana, bia, id)
}

// Expects that `act` leaves a hearing's dossier as it was, and tells its lawyer nothing.
fn expect_no_change(firm: TestClient, lawyer: TestClient, id: Str, act: fn()) {
  wait(1m)
  (since, dossier, news) =
    (checkpoint(), firm.post_call(Server.dossier.get(id)).body, lawyer.send(Server.updates.list()))
  act()
  expect mail_to(lawyer.name, since).is_empty() and lawyer.send(Server.updates.list()) == news
  expect firm.post_call(Server.dossier.get(id)).body == dossier
}

test "a rescheduled hearing keeps its lawyer, fee and files, and she's told both times once" {
  play(() => {
    ((firm, ana, bia, id), (carla, _)) = (with_files(), invited("carla", :coordinator))
    links = papers_of(firm, id) + [delegations_of(firm, id)[0].file]
    (since, earlier_news) = (checkpoint(), ana.send(Server.updates.list()))
    carla.send(rescheduling_to(carla, id, 9, "14:00", 90))
    listing = Listing { ..listing_at(9, "14:00"), minutes: 90 }
    for _ in 0..2 {
      (dossier, case) = (firm.send(Server.dossier.get(id)), ana.send(Server.cases.get(id)))
      expect dossier.terms.listing == listing and case.assignment.listing == listing
      expect dossier.hired?.lawyer.name == "ana"
        and dossier.hired?.fee == 200
        and case.assignment.fee == 200
      expect case.briefing?.notes == usual_notes and links.all(link => can_open(ana, id, link))
      expect dossier.lack is none and case.lack is none
      expect dossier.history[0].text
        == "carla rescheduled the hearing from 2027-03-02, 09:00–10:00 to 2027-03-09, 14:00–15:30."

      news = ana.send(Server.updates.list())
      expect news[1..] == earlier_news and news[0].is_new
      expect news[0].listing == listing and news[0].was == listing_at(2, "09:00")
      expect not ana.post_call(Server.updates.list()).contains("Voa")
      expect mail_to("ana", since) == [
        "Rescheduled.",
        "Campinas, SP",
        "New time: 2027-03-09, 14:00–15:30 local time",
        "Old time: 2027-03-02, 09:00–10:00 local time",
        "https://app.example/updates",
      ]
      expect since.outgoing_calls("MAIL").size == 1
      expect bia.send(Server.board.list()).is_empty() and bia.send(Server.updates.list()).is_empty()
      kill()
      start([])
    }
  })
}

test "a report and minutes go by the new time, and the report ends rescheduling" {
  play(() => {
    (firm, ana, _, id) = with_files()
    firm.send(rescheduling_to(firm, id, 9, "14:00", 90))
    wait_until(2, "09:30")
    for call in [Server.settling.report(id, usual_report), adding_minutes(id, ["ata.pdf"])] {
      expect ana.send(call) fails e and e.message == "This hearing hasn't begun yet."
    }

    expect firm.send(Server.docket.figures()).reports_due == 0
    wait_until(9, "14:00")
    ana.send(Server.settling.report(id, usual_report))
    expect firm.send(Server.docket.figures()).owed == 200
    expect firm.send(rescheduling_to(firm, id, 16, "14:00")) fails e
      and e.message.contains("reported on")
  })
}

test "the lawyer can step down until the new start" {
  play(() => {
    (firm, ana, bia, id) = with_files()
    firm.send(rescheduling_to(firm, id, 9, "14:00", 90))
    wait_until(2, "11:00")
    step_down(ana, id)
    expect bia.send(Server.board.list()).map(it => it.posting.listing.day_and_hours())
      == ["2027-03-09, 14:00–15:30"]
    expect delegations_of(firm, id)[0].is_void and firm.send(Server.docket.figures()).owed == 0
  })
}

// The page's tests have the lengths, which don't fit the call's type.
test "the new time has the limits for posting, and the same time changes nothing" {
  play(() => {
    (firm, ana, _, id) = with_files()
    expect_no_change(firm, ana, id, () => {
      for (day, why) in [("2027-02-28", "already passed"), ("2030-03-02", "over two years away")] {
        timing = Timing {
          day: time.Date.parse(day) else panic("it's a date"),
          start: listing_at(2, "09:00").start,
          minutes: 60,
        }

        expect firm.send(Server.rescheduling.save(situation(firm, id), timing)) fails e
          and e.message.contains(why)
      }

      firm.send(rescheduling_to(firm, id, 2, "09:00"))
    })

    firm.send(rescheduling_to(firm, id, 2, "09:30"))
    expect time_of(firm, id) == "2027-03-02, 09:30–10:30"
    wait_until(2, "11:00")
    expect_no_change(firm, ana, id, () => firm.send(rescheduling_to(firm, id, 2, "09:30")))
  })
}

test "a hearing whose report is due is rescheduled, once its minutes are removed" {
  play(() => {
    (firm, ana, _, id) = with_files()
    wait_until(2, "11:00")
    ana.send(adding_minutes(id, ["ata.pdf"]))
    next_week = rescheduling_to(firm, id, 9, "09:00")
    expect_no_change(firm, ana, id, () => {
      expect firm.send(next_week) fails e and e.message.starts_with("The lawyer has sent minutes")
    })

    ana.send(Server.minutes.remove(id, minutes_of(firm, id)[0].id))
    expect firm.send(Server.docket.figures()).reports_due == 1
    firm.send(next_week)
    figures = firm.send(Server.docket.figures())
    expect firm.send(Server.dossier.get(id)).phase is :covered
      and figures.reports_due == 0
      and figures.owed == 0
  })
}

test "it's refused from a screen that showed another time or lawyer, and for any lawyer" {
  play(() => {
    ((firm, ana, bia, id), (carla, _)) = (with_files(), invited("carla", :coordinator))
    at_four = rescheduling_to(carla, id, 2, "16:00")
    firm.send(rescheduling_to(firm, id, 2, "15:00"))
    expect carla.send(at_four) fails e and e.message.contains("now on 2027-03-02, 15:00–16:00")

    with_ana = rescheduling_to(carla, id, 2, "16:00")
    for lawyer in [copy ana, copy bia] {
      expect lawyer.send(with_ana) fails e and e.kind is :forbidden
    }

    release(firm, id)
    expect carla.send(with_ana) fails e and e.message.contains("no lawyer now")
    hire(firm, bia, id, 200)
    expect carla.send(with_ana) fails e and e.message.contains("another lawyer")

    with_bia = rescheduling_to(carla, id, 2, "16:00")
    cancel(firm, id)
    expect carla.send(with_bia) fails e and e.message.contains("canceled")
    expect time_of(firm, id) == "2027-03-02, 15:00–16:00"
  })
}

test "the new time is by the court's clock" {
  play(() => {
    (firm, _, bia, _) = with_files()
    id = post(firm, Listing { ..listing_at(9, "09:00"), town: "Manaus", uf: :am })
    hire(firm, bia, id)
    wait_until(2, "09:30")
    expect firm.send(rescheduling_to(firm, id, 2, "08:00")) fails e
      and e.message == "That time has already passed in Manaus."
    firm.send(rescheduling_to(firm, id, 2, "09:00"))
    expect time_of(firm, id) == "2027-03-02, 09:00–10:00"
  })
}

test "the new time can't overlap the lawyer's other hearings, and the old one is free again" {
  play(() => {
    (firm, ana, _, id) = with_files()
    hire(firm, ana, post(firm, listing_at(2, "14:00")))
    expect_no_change(firm, ana, id, () => {
      for (start, minutes) in [("13:01", Minutes(60)), ("14:59", 10), ("09:00", 301)] {
        expect firm.send(rescheduling_to(firm, id, 2, start, minutes)) fails e
          and e.message == "The lawyer is hired for another hearing at that time."
      }
    })

    firm.send(rescheduling_to(firm, id, 2, each("13:00", "15:00")))
    hire(firm, ana, post(firm, listing_at(2, "09:00")))
  })
}

type Rival = rescheduling | hiring_elsewhere | sending_minutes | reporting

test "of a rescheduling and a change that rules it out, at the same time, just one is saved" {
  rival = each(Rival.all)
  play(() => {
    ((firm, ana, _, id), (carla, _)) = (with_files(), invited("carla", :coordinator))
    other = post(firm, listing_at(9, "09:30"))
    ana.send(quoting(firm, other, 200))
    wait_until(2, "11:00")
    calls = [
      firm.new_call(rescheduling_to(firm, id, 9, "09:00")),
      match rival {
        :rescheduling => carla.new_call(rescheduling_to(carla, id, 10, "09:00"))
        :hiring_elsewhere => carla.new_call(accepting(carla, other))
        :sending_minutes => ana.new_call(adding_minutes(id, ["ata.pdf"]))
        :reporting => ana.new_call(Server.settling.report(id, usual_report))
      },
    ]

    statuses = simulate(only: [], () => tasks.map_index(2, i => calls[i].send().status()))
    expect statuses.sorted() == [200, 400]
    expect (time_of(firm, id) == "2027-03-09, 09:00–10:00") == (statuses[0] == 200)
  })
}

// ## A lawyer who couldn't be hired now

test "a conflict since the old start takes the lawyer off, and reads to the firm as stepping down" {
  ending = each(Ending.stepped_down, :listed_conflict, :moved_company)
  play(() => {
    (firm, ana, bia, id) = with_files()
    paper = copy papers_of(firm, id)[0]
    wait_until(2, "11:00")
    if ending is not :stepped_down { bring_about(ending, firm, ana, id) }
    expect_no_change(firm, ana, id, () => {
      firm.send(rescheduling_to(firm, id, 2, "09:00"))
      expect firm.send(rescheduling_to(firm, id, 2, "10:00")) fails e
        and e.message.contains("already passed")
    })

    since = checkpoint()
    firm.send(rescheduling_to(firm, id, 9, "14:00"))
    if ending is :stepped_down { step_down(ana, id) }
    dossier = firm.send(Server.dossier.get(id))
    expect dossier.phase is :wanted and dossier.delegations[0].is_void and board_of(bia) == [id]
    expect dossier.history[..2].map(it => it.text) == [
      "ana stepped down.",
      "Admin rescheduled the hearing from 2027-03-02, 09:00–10:00 to 2027-03-09, 14:00–15:00.",
    ]
    expect not can_open(ana, id, paper)
      and board_of(ana).is_empty() == (ending is not :stepped_down)
    expect ana.send(Server.updates.list())[1].was == listing_at(2, "09:00")
    expect mail_to("ana", since)[0] == "You're no longer hired."
    expect mail_to("admin", since)[0] == "A lawyer stepped down."
  })
}

type Fate = disabled | freed | joined_firm

test "it's refused for a lawyer who has been disabled or has joined the firm, until that's undone" {
  fate = each(Fate.all)
  play(() => {
    (firm, _, _, id) = with_files()
    (ana_id, next_week) = (id_of(firm, "ana"), rescheduling_to(firm, id, 9, "09:00"))
    wait_until(2, "11:00")
    firm.send(
      if fate is :joined_firm {
        Server.people.set_role(ana_id, :coordinator)
      } else {
        Server.people.set_disabled(ana_id, true)
      }
    )
    if fate is :freed {
      firm.send(Server.people.free_registration(Seen.of(Holder {
        id: ana_id,
        registration: "OAB/SP 1",
      })))
    }

    expect firm.send(next_week) fails e
      and e.message.contains(if fate is :joined_firm { "joined the firm" } else { "is disabled" })
    expect time_of(firm, id) == "2027-03-02, 09:00–10:00" and lawyer_for(firm, id) == "ana"
    if fate is :freed { return }

    firm.send(
      if fate is :joined_firm {
        Server.people.set_role(ana_id, :lawyer)
      } else {
        Server.people.set_disabled(ana_id, false)
      }
    )
    firm.send(next_week)
    expect lawyer_for(firm, id) == "ana"
  })
}

test "it can't book one OAB registration twice, through an account that has given it up" {
  play(() => {
    (firm, ana, bia, id) = with_files()
    wait_until(2, "11:00")
    set_details(ana, in_campinas(3))
    set_details(ana, Details { ..in_campinas(3), pix_key: "another" })
    set_details(bia, in_campinas(1))
    bias = post(firm, listing_at(9, "09:00"))
    hire(firm, bia, bias)
    expect firm.send(rescheduling_to(firm, id, 9, "09:00")) fails e
      and e.message.contains("changed their OAB registration")

    // Bia changed hers before she was hired, and other details don't count.
    wait_until(9, "11:00")
    set_details(bia, Details { ..in_campinas(1), pix_key: "another" })
    firm.send(rescheduling_to(firm, bias, 10, "09:00"))
  })
}

// ## Through the page

fn open_form(staff: TestClient, id: Str) -> BrowserTab {
  tab = staff.open_tab("/hearings/{id}")
  tab.click("Reschedule")
  tab
}

fn filled_in(tab: BrowserTab) -> List<Text> {
  [tab.value("Date"), tab.value("Time at the court"), tab.value("Minutes to allow")]
}

test "a coordinator reschedules a hearing, and both sides see the new time" with test_tabs {
  play(() => {
    (firm, ana, _, id) = with_files()
    (office, case, news) =
      (open_form(firm, id), ana.open_tab("/cases/{id}"), ana.open_tab("/updates"))
    expect filled_in(office) == ["2027-03-02", "09:00", "60"]
    office.type("Date", "2027-03-09")
    office.type("Time at the court", "14:00")
    for minutes in ["9", "481"] {
      office.type("Minutes to allow", minutes)
      office.click("Save")
      expect office.is_visible("Allow from 10 to 480 minutes.")
    }

    office.type("Minutes to allow", "90")
    office.set_network(each(:ok, :lost_reply(1)))
    office.click("Save")
    wait(1m)
    for tab in [copy office, copy case] {
      expect tab.is_visible("Tuesday, March 9, 2027, 14:00–15:30 local time")
      expect tab.texts(css(".fee")) == ["R$ 200"] and tab.count(css(".lack")) == 0
    }

    expect office.texts(css(".history span")).filter(it => it.contains("rescheduled"))
      == ["Admin rescheduled the hearing from 2027-03-02, 09:00–10:00 to 2027-03-09, 14:00–15:30."]
    expect news.texts(css("li:first-child > div:first-child > *")) == [
      "This hearing was rescheduled.",
      "Campinas, SP · Mar 9, 2027, 14:00–15:30",
      "Was Mar 2, 2027, 09:00–10:00",
    ]
    office.click("Reschedule")
    expect filled_in(office) == ["2027-03-09", "14:00", "90"]
  })
}

type Meanwhile = rescheduled | another_lawyer | canceled

test "a form that was open when its hearing changed is refused, however often it's sent"
    with test_tabs {
  meanwhile = each(Meanwhile.all)
  play(() => {
    ((firm, _, bia, id), (carla, _)) = (with_files(), invited("carla", :coordinator))
    tab = open_form(carla, id)
    tab.type("Time at the court", "16:00")
    match meanwhile {
      :rescheduled => firm.send(rescheduling_to(firm, id, 2, "15:00"))
      :another_lawyer => {
        release(firm, id)
        wait(5s)
        hire(firm, bia, id, 200)
      }
      :canceled => cancel(firm, id)
    }

    (why, start) = match meanwhile {
      :rescheduled => ("is now on 2027-03-02, 15:00–16:00", "15:00")
      :another_lawyer => ("now has another lawyer", "09:00")
      :canceled => ("has been canceled", "09:00")
    }

    for _ in 0..2 {
      wait(5s)
      tab.click("Save")
      expect tab.screen().contains(why) and time_of(firm, id).starts_with("2027-03-02, {start}")
    }

    tab.click("Cancel")
    if meanwhile is :canceled { return }
    tab.click("Reschedule")
    expect filled_in(tab) == ["2027-03-02", start, "60"]
    tab.type("Time at the court", "16:00")
    tab.click("Save")
    expect time_of(firm, id) == "2027-03-02, 16:00–17:00"
  })
}

test "the firm has the button from the hiring until the report" with test_tabs {
  play(() => {
    (firm, ana, _, id) = with_files()
    unfilled = firm.open_tab("/hearings/{post(firm, listing_at(3, "09:00"))}")
    expect unfilled.is_visible("Change") and not unfilled.is_visible("Reschedule")
    unfilled.close()  // An open tab makes a long wait slow.
    wait_until(2, "11:00")
    office = firm.open_tab("/hearings/{id}")
    expect office.is_visible("Reschedule") and not office.is_visible("Change")
    expect not ana.open_tab("/cases/{id}").is_visible("Reschedule")
    ana.send(Server.settling.report(id, usual_report))
    wait(5s)
    expect not office.is_visible("Reschedule")
  })
}
