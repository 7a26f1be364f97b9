import tasks
import test_tabs { css }
import server/scenarios { TestClient, checkpoint, wait }
import ../share/report { Report }
import ./docket
import ./dossier
import ./helpers/accounts { invited }
import ./helpers/inbox { count_mails, mail_to }
import ./helpers/uploads {
  adding_minutes, adding_papers, can_open, choose_pdf, delegating, delegations_of, file_of,
  history_of_files, jpeg_bytes, minutes_of, names_of, news_of_files, papers_of, png_bytes,
}
import ./helpers/world {
  declare, hire, listing_at, open_firm, pay, paying, post, ready_lawyer, release, relist,
  usual_report, with_ana_hired,
}
import ./main { play }
import ./papers
import ./people
import ./settling

with scenarios

fn own_minutes(lawyer: TestClient, id: Str) -> List<Text> {
  names_of(lawyer.send(Server.cases.get(id)).minutes)
}

test "a late conflict closes the papers and the delegation, and not the minutes" {
  has_conflict = each(true, false)
  play(() => {
    (firm, ana, _, id) = with_ana_hired()
    firm.send(delegating(firm, id, "subs.pdf"))
    firm.send(adding_papers(id, ["a.pdf"]))
    wait(27h + 30m)
    (since, shown) = (checkpoint(), firm.post_call(Server.dossier.get(id)).body)
    if has_conflict { declare(ana, "Voa Aérea") }
    expect firm.post_call(Server.dossier.get(id)).body == shown
      and not delegations_of(firm, id)[0].is_void
    expect ana.post_call(Server.cases.get(id)).contains(".pdf") != has_conflict

    firm.send(adding_papers(id, ["b.pdf"]))
    expect news_of_files(ana, since) == (3, 1)
    for file in papers_of(firm, id) + [delegations_of(firm, id)[0].file] {
      expect can_open(ana, id, file) != has_conflict
    }

    ana.send(adding_minutes(id, ["ata.pdf"]))
    expect own_minutes(ana, id) == ["ata.pdf"] and can_open(ana, id, minutes_of(firm, id)[0])
    ana.send(Server.settling.report(id, usual_report))
  })
}

test "minutes come once the hearing has begun, even late, and stay once the fee is paid" {
  play(() => {
    (firm, ana, bia, id) = with_ana_hired()
    wait(27h - 1m)
    expect ana.send(adding_minutes(id, ["ata.pdf"])) fails e
      and e.message == "This hearing hasn't begun yet."
    wait(41m)
    ana.send(Server.settling.report(id, usual_report))
    expect firm.send(Server.docket.figures()).owed == 200

    wait(48h)
    since = checkpoint()
    photos = [file_of("1.jpg", jpeg_bytes("1.jpg")), file_of("2.png", png_bytes("2.png"))]
    ana.send(Server.minutes.add(id, Sending { files: photos }))
    expect mail_to("admin", since) == [
      "Minutes have come in.",
      "Campinas, SP",
      "2027-03-02, 09:00–10:00 local time",
      "https://app.example/hearings/{id}",
    ]
    [first, second] = minutes_of(firm, id) else panic("two were sent")
    removing = Server.minutes.remove(id, first.id)
    expect firm.send(removing) fails e and e.kind is :forbidden
    expect firm.send(Server.papers.remove(id, first.id)) fails e and e.kind is :not_found
    expect firm.send(adding_minutes(id, ["ata.pdf"])) fails e and e.kind is :forbidden
    expect bia.send(removing) fails e and e.kind is :not_found
    ana.send(removing)
    expect not can_open(ana, id, first) and not can_open(firm, id, first)
    wait(1m)
    expect since.outgoing_calls("MAIL").size == 1

    pay(firm, id)
    expect ana.send(Server.minutes.remove(id, second.id)) fails e
      and e.message.starts_with("Your fee has been paid")
    expect can_open(ana, id, second)
      and can_open(firm, id, second)
      and not can_open(bia, id, second)
    ana.send(adding_minutes(id, ["3.pdf"]))
    expect own_minutes(ana, id) == ["2.png", "3.pdf"] and news_of_files(ana, since) == (0, 0)
    expect history_of_files(firm, id) == [
      `ana added "1.jpg", "2.png" to the minutes.`,
      `ana removed "1.jpg" from the minutes.`,
      `ana added "3.pdf" to the minutes.`,
    ]
  })
}

test "ten files from an earlier hiring stay with the firm, and count for nothing" {
  is_rehired = each(false, true)
  play(() => {
    (firm, ana, bia, id) = with_ana_hired()
    wait(27h + 10m)
    since = checkpoint()
    for _ in 0..2 { ana.send(adding_minutes(id, ["1", "2", "3", "4", "5"])) }
    expect ana.send(adding_minutes(id, ["11"])) fails e
      and e.message == "The minutes can be up to 10 files, and you've sent 10."
    expect mail_to("admin", since).is_empty()

    release(firm, id)
    relist(firm, id, listing_at(9, "09:00"))
    next = if is_rehired { copy ana } else { copy bia }
    hire(firm, next, id, 200)
    expect own_minutes(next, id).is_empty() and minutes_of(firm, id).size == 10
    for listed in firm.send(Server.dossier.get(id)).minutes {
      file = listed.file
      expect listed.is_from_ended_hiring and file.sender == "ana" and can_open(firm, id, file)
      expect not can_open(ana, id, file) and not can_open(bia, id, file)
      expect ana.send(Server.minutes.remove(id, file.id)) fails e and e.kind is :not_found
    }

    wait(24h * 7)
    next.send(Server.settling.report(id, Report { ..usual_report, outcome: :adjourned }))
    expect firm.send(Server.dossier.get(id)).lack == :minutes
      and next.send(Server.cases.get(id)).lack == :minutes
    pay(firm, id)
    next.send(adding_minutes(id, ["ata.pdf"]))
    expect own_minutes(next, id) == ["ata.pdf"] and minutes_of(firm, id).size == 11
  })
}

test "a lawyer who couldn't attend sends no minutes" {
  play(() => {
    (firm, ana, _, id) = with_ana_hired()
    wait(28h)
    ana.send(Server.settling.report(id, Report { ..usual_report, outcome: :not_attended }))
    expect ana.send(adding_minutes(id, ["ata.pdf"])) fails e
      and e.message.contains("couldn't attend")
    expect firm.send(Server.dossier.get(id)).lack is none
      and ana.send(Server.cases.get(id)).lack is none
  })
}

test "the admins hear of late minutes if the poster has left" {
  play(() => {
    (firm, ana, (carla, carla_id)) =
      (open_firm(), ready_lawyer("ana", 1), invited("carla", :coordinator))
    id = post(carla, listing_at(1, "06:10"))
    hire(carla, ana, id)
    wait(10m)
    ana.send(Server.settling.report(id, usual_report))
    since = checkpoint()
    ana.send(adding_minutes(id, ["a.pdf"]))
    wait(1m)
    firm.send(Server.people.set_disabled(carla_id, true))
    for name in ["b.pdf", "c.pdf"] { ana.send(adding_minutes(id, [name])) }
    wait(1h)
    expect ["carla", "admin"].map(it => count_mails(it, "Minutes have come in", since)) == [1, 2]
    expect not since.outgoing_calls("MAIL").any(it => it.contains(".pdf"))
  })
}

test "a removal races with the payment, and no file goes after the fee is paid" {
  play(() => {
    (firm, ana, _, id) = with_ana_hired()
    wait(28h)
    ana.send(adding_minutes(id, ["ata.pdf"]))
    ana.send(Server.settling.report(id, usual_report))
    (removing, payment) = (Server.minutes.remove(id, minutes_of(firm, id)[0].id), paying(firm, id))
    replies = simulate(only: [], () => tasks.map_index(2, i => {
      if i == 0 { ana.post_call(removing) } else { firm.post_call(payment) }
    }))

    expect firm.send(Server.dossier.get(id)).history[0].text == "Admin marked the fee as paid."
    expect minutes_of(firm, id).is_empty() == (replies[0].status() == 200)
  })
}

// ## Through the page

test "a fee that's owed with no minutes is marked on both sides, and paying it warns"
    with test_tabs {
  play(() => {
    (firm, ana, _, id) = with_ana_hired()
    early = ana.open_tab("/cases/{id}")
    expect not early.is_visible("Add minutes")
    early.close()  // An open tab makes a long wait slow.
    wait(28h)
    (office, list) = (firm.open_tab("/hearings/{id}"), firm.open_tab("/hearings?shelf=everything"))
    (tab, own_list) = (ana.open_tab("/cases/{id}"), ana.open_tab("/cases"))
    screens = [copy office, copy list, copy tab, copy own_list]
    for screen in screens { expect screen.count(css(".lack")) == 0 }
    ana.send(Server.settling.report(id, usual_report))
    wait(5s)
    for screen in screens { expect screen.texts(css(".lack")) == ["No minutes"] }

    choose_pdf(tab, "Add minutes", "ata.pdf")
    for screen in screens { expect screen.count(css(".lack")) == 0 }
    expect office.texts(css(".minutes li :is(a, small, button)"))
      == ["ata.pdf", "20 bytes · Mar 2, 2027, 1:00 PM · ana"]

    // The file goes while the coordinator is being asked.
    office.click("Mark as paid")
    expect not office.has_text(css("dialog"), "No minutes")
    tab.click("Remove ata.pdf")
    tab.click("Remove")
    wait(5s)
    office.click("Yes, it's paid")
    expect office.screen().contains("The minutes have just been removed.")
    for screen in screens { expect screen.texts(css(".lack")) == ["No minutes"] }

    office.click("Mark as paid")
    expect office.has_text(css("dialog"), "No minutes have been sent for this hearing.")
    office.click("Yes, it's paid")
    wait(5s)
    for screen in screens {
      expect screen.count(css(".lack")) == 0 and screen.is_visible("Paid")
    }

    choose_pdf(tab, "Add minutes", "late.pdf")
    expect tab.texts(css(".minutes li :is(a, button)")) == ["late.pdf"]
  })
}

test "the firm's screen tells an earlier hiring's minutes from this one's" with test_tabs {
  play(() => {
    (firm, ana, bia, id) = with_ana_hired()
    wait(28h)
    ana.send(adding_minutes(id, ["a.pdf"]))
    release(firm, id)
    relist(firm, id, listing_at(2, "11:00"))
    hire(firm, bia, id)
    wait(1h)
    bia.send(adding_minutes(id, ["b.pdf"]))
    expect firm.open_tab("/hearings/{id}").texts(css(".minutes li :is(a, span)"))
      == ["a.pdf", "Earlier hiring", "b.pdf"]
    expect bia.open_tab("/cases/{id}").texts(css(".minutes a")) == ["b.pdf"]
  })
}
