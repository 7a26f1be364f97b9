import tasks
import test_tabs { css }
import server/scenarios { checkpoint, wait }
import ../share/report { Report }
import ./helpers/accounts { invited }
import ./helpers/inbox { mail_to }
import ./helpers/world {
  cancel, hire, listing_at, open_firm, open_with_lawyers, pay, paying, post, ready_lawyer, release,
  releasing, usual_report, wait_until, with_ana_hired,
}
import ./main { play }
import ./updates

with scenarios

test "a hearing is reported once, by its lawyer, and then paid for once, by the firm" {
  play(() => {
    (firm, ana, bia, id) = with_ana_hired(listing_at(1, "07:00"))
    reporting = Server.settling.report(id, usual_report)
    expect ana.send(reporting) fails e and e.message == "This hearing hasn't begun yet."
    wait(1h)
    expect pay(firm, id) fails e and e.message == "Nothing is owed until the lawyer has reported."
    expect bia.send(reporting) fails e and e.kind is :not_found

    ana.send(reporting)
    expect ana.send(reporting) fails e and e.message == "You've already reported on this hearing."
    expect ana.send(Server.cases.get(id)).briefing is none
    expect cancel(firm, id) fails e and e.kind is :invalid
    expect release(firm, id) fails e and e.kind is :invalid

    payment = paying(firm, id)
    expect ana.send(payment) fails e and e.kind is :forbidden
    firm.send(payment)
    expect firm.send(payment) fails e and e.message == "That fee has already been marked as paid."
  })
}

test "a report races with a release, and the fee is owed just if the report was taken" {
  play(() => {
    (firm, ana, _, id) = with_ana_hired(listing_at(1, "06:10"))
    wait(10m)
    (reporting, letting_go) = (Server.settling.report(id, usual_report), releasing(firm, id))
    replies = simulate(only: [], () => tasks.map_index(2, i => {
      if i == 0 { ana.post_call(reporting) } else { firm.post_call(letting_go) }
    }))

    expect replies.count(reply => reply.status() == 200) == 1
    expect firm.send(Server.dossier.get(id)).phase
      == if replies[0].status() == 200 { :to_pay } else { :missed }
  })
}

test "two coordinators race to record one payment, and the second is told" {
  play(() => {
    (firm, ana) = (open_firm(), ready_lawyer("ana", 1))
    coordinators = [copy firm, invited("carla", :coordinator).0]
    id = post(firm, listing_at(1, "06:10"))
    hire(firm, ana, id)
    wait(10m)
    ana.send(Server.settling.report(id, usual_report))
    payment = paying(firm, id)
    replies = simulate(only: [], () => tasks.map_index(2, i => coordinators[i].post_call(payment)))
    expect replies.count(reply => reply.status() == 200) == 1
    expect replies.count(reply => reply.contains("already been marked as paid")) == 1
    expect firm.send(Server.dossier.get(id)).history.count(line => line.text.contains("as paid"))
      == 1
  })
}

test "an early report doesn't free the rest of the hearing's time" {
  play(() => {
    (firm, ana, _, id) = with_ana_hired(listing_at(1, "07:00"))
    wait(1h)
    ana.send(Server.settling.report(id, usual_report))
    expect hire(firm, ana, post(firm, listing_at(1, "07:30"))) fails e
      and e.message == "You're hired for another hearing at that time."
  })
}

test "a page from an earlier release can't send the outcome that stood for both" {
  play(() => {
    (_, ana, _, id) = with_ana_hired(listing_at(1, "06:10"))
    wait(10m)
    expect ana.send(Server.settling.report(id, Report {
      ..usual_report,
      outcome: :not_held,
    })) fails e and e.message.starts_with("Reload the page")
  })
}

test "a lawyer who is paid gets an update and a mail, and nobody else gets one" {
  play(() => {
    (firm, ana, _, id) = with_ana_hired()
    wait_until(2, "10:00")
    ana.send(Server.settling.report(id, usual_report))
    wait(1m)
    since = checkpoint()
    pay(firm, id)

    newest = copy ana.send(Server.updates.list())[0]
    expect newest.text == "The firm has paid your fee." and newest.is_new
    expect mail_to("ana", since) == [
      "Your fee was paid.",
      "Campinas, SP",
      "2027-03-02, 09:00–10:00 local time",
      "https://app.example/updates",
    ]
    expect since.outgoing_calls("MAIL").size == 1
  })
}

// ## Through the page

test "a lawyer reports, the firm pays, and the lawyer's totals follow" with test_tabs {
  play(() => {
    (firm, ana) = (open_firm(), ready_lawyer("ana", 1))
    ids = ["07:00", "08:00", "09:00", "15:00"].map(start => post(firm, listing_at(1, start)))
    for i, fee in [100, 200, 400, 800] { hire(firm, ana, ids[i], fee) }
    wait(4h)
    ana.send(Server.settling.report(ids[1], usual_report))

    tab = ana.open_tab("/cases/{ids[0]}")
    tab.type("Outcome", "Adjourned")
    tab.type("What happened", "The judge was ill.")
    tab.click("Send report")
    expect tab.is_visible("The case notes closed when you sent your report.")

    office = firm.open_tab("/hearings/{ids[0]}")
    expect office.texts(css(".hired code")) == ["pix-1"]
    office.click("Mark as paid")
    office.click("Yes, it's paid")
    expect office.texts(css(".report dd"))
      == ["Adjourned", "The judge was ill.", "Paid on Mar 1, 2027"]

    tab.click("My hearings")
    expect tab.texts(css(".stats dd")) == ["R$ 1,200", "R$ 200", "R$ 100"]
    expect tab.texts(css(".agenda .badge")) == ["Report due", "Lawyer hired", "Fee owed", "Paid"]
  })
}

test "a hearing that wasn't held is owed for, and one that its lawyer missed isn't" with test_tabs {
  play(() => {
    (firm, ana, bia) = open_with_lawyers()
    (missed, not_held) = (post(firm, listing_at(1, "07:00")), post(firm, listing_at(1, "07:30")))
    hire(firm, ana, missed, 200)
    hire(firm, bia, not_held, 300)
    wait(2h)

    (tab, bias) = (ana.open_tab("/cases/{missed}"), bia.open_tab("/cases/{not_held}"))
    expect tab.texts(css("option"))[4..]
      == ["The other side didn't come", "Not held", "I couldn't attend"]
    tab.type("Outcome", "I couldn't attend")
    bias.type("Outcome", "Not held")
    expect tab.texts(css("form .alert")) == ["No fee is owed for a hearing that you didn't attend."]
    expect not tab.has_text(css("form"), "falls due") and bias.has_text(css("form"), "falls due")
    for (form, summary) in [(copy tab, "My car broke down."), (bias, "The court was shut.")] {
      form.type("What happened", summary)
      form.click("Send report")
    }

    office = firm.open_tab("/hearings/{missed}")
    for screen in [copy tab, copy office] {
      expect screen.texts(css("hgroup .badge")) == ["Not attended"]
      expect screen.texts(css(".report dd"))
        == ["I couldn't attend", "My car broke down.", "None is owed"]
    }

    expect tab.is_visible("The case notes closed when you sent your report.")
    expect not office.is_visible("Mark as paid") and not office.is_visible("Release lawyer")
    expect ana.send(Server.settling.report(missed, usual_report)) fails e and e.kind is :invalid
    expect pay(firm, missed) fails e
      and e.message == "Nothing is owed, since the lawyer didn't attend."

    tab.click("My hearings")
    expect tab.texts(css(".stats dd")) == ["R$ 0", "R$ 0", "R$ 0"]
    expect tab.texts(css(".agenda :is(.badge, .fee)")) == ["Not attended", "No fee"]
    office.visit("/hearings?shelf=everything")
    expect office.texts(css(".stats dd")) == ["0", "0", "0", "0", "R$ 300"]
    expect office.texts(css("td .badge, tbody td:last-child"))
      == ["Fee owed", "R$ 300", "Not attended", "No fee"]
    office.click("To pay")
    expect office.texts(css("tbody td:last-child")) == ["R$ 300"]
  })
}
