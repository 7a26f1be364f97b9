import test_tabs { css }
import server/scenarios { TestClient, wait }
import ./helpers/world {
  cancel, declare, edit_notes, hire, listing_at, move_company, open_firm, post, quoting,
  ready_lawyer, release, usual_report, with_ana_hired,
}
import ./main { play }
import ./settling

with scenarios

fn news_for(lawyer: TestClient) -> List<Text> {
  lawyer.send(Server.updates.list()).filter(it => it.is_new).map(it => it.text)
}

test "each lawyer who quoted hears the answer, unless the hearing is now hidden from them" {
  play(() => {
    (firm, ana, bia, caio) =
      (open_firm(), ready_lawyer("ana", 1), ready_lawyer("bia", 2), ready_lawyer("caio", 3))
    id = post(firm, listing_at(2, "09:00"))
    for lawyer in [copy bia, copy caio] { lawyer.send(quoting(firm, id, 900)) }
    declare(caio, "Banco Águia S.A.")
    declare(ana, "Voa Aérea")
    hire(firm, ana, id)
    move_company(firm, "Banco Águia S.A.", "Grupo Voa")

    expect news_for(ana) == [
      "You were taken off this hearing, because of a conflict on your list.",
      "Your quote was accepted.",
    ]
    expect news_for(bia) == ["Your quote was closed without being accepted."]
    expect news_for(caio).is_empty()
  })
}

test "a lawyer hears of changes to the notes only until they've reported" {
  play(() => {
    (firm, ana, _, id) = with_ana_hired(listing_at(1, "07:00"))
    edit_notes(firm, id)
    wait(1h)
    ana.send(Server.settling.report(id, usual_report))
    edit_notes(firm, id)
    expect news_for(ana) == ["The case notes were updated.", "Your quote was accepted."]
  })
}

test "an update that comes after the list was shown stays new" {
  play(() => {
    (firm, ana, _, id) = with_ana_hired()
    shown = ana.send(Server.updates.list())
    cancel(firm, id)
    for through in [shown[0].id, "~made up"] { ana.send(Server.updates.mark_read(through)) }
    expect news_for(ana) == ["This hearing was canceled."]
  })
}

test "a lawyer has their latest 100 updates" {
  play(() => {
    (firm, ana, _, id) = with_ana_hired()
    for (edits, oldest) in [(99, "Your quote was accepted."), (1, "The case notes were updated.")] {
      for _ in 0..edits { edit_notes(firm, id) }
      shown = ana.send(Server.updates.list())
      expect shown.size == 100 and shown[99].text == oldest
    }
  })
}

test "the menu counts new updates until they're marked as read" with test_tabs {
  play(() => {
    (firm, ana) = (open_firm(), ready_lawyer("ana", 1))
    (kept, lost) = (post(firm, listing_at(2, "09:00")), post(firm, listing_at(3, "09:00")))
    for id in [kept, copy lost] { hire(firm, ana, id) }
    release(firm, lost)

    tab = ana.open_tab("/updates")
    expect tab.texts(css("nav .count")) == ["3"] and tab.count("Open") == 1
    expect tab.texts(css(".agenda li:first-child div:first-child > *"))
      == ["The firm released you from this hearing.", "Campinas, SP · Mar 3, 2027, 09:00–10:00"]
    tab.click("Mark all as read")
    expect tab.count(css(".badge")) == 0
  })
}
