import test_tabs { css }
import server/scenarios { becomes_true }
import ./helpers/accounts { id_of, sign_in_by_form }
import ./helpers/world {
  hire, listing_at, open_firm, open_with_lawyers, post, quoting, ready_lawyer, usual_notes,
  wait_until, with_ana_hired,
}
import ./main { play }
import ./people

with scenarios

test "accepting a quote opens the case notes to that lawyer, and to no other" {
  play(() => {
    (firm, ana, bia) = open_with_lawyers()
    id = post(firm, listing_at(2, "09:00"))
    for lawyer in [copy ana, copy bia] { lawyer.send(quoting(firm, id, 300)) }
    expect ana.send(Server.cases.get(id)) fails e and e.kind is :not_found

    hire(firm, ana, id, 250)
    expect ana.send(Server.cases.get(id)).briefing?.notes == usual_notes
    expect bia.send(Server.cases.get(id)) fails e and e.kind is :not_found
    expect bia.send(Server.cases.list()).is_empty()
  })
}

// ## Through the page

test "a lawyer's hearings are listed by date, and each opens its notes" with test_tabs {
  play(() => {
    (firm, ana) = (open_firm(), ready_lawyer("ana", 1))
    tab = ana.open_tab("/cases")
    expect tab.count(css(".empty")) == 1
    hire(firm, ana, post(firm, listing_at(9, "09:00")), 400)
    hire(firm, ana, post(firm, listing_at(2, "15:00"), "Voa Aérea"), 250)

    tab.reload()
    expect tab.texts(css(".agenda :is(.hours, .fee)"))
      == ["Mar 2, 2027", "R$ 250", "Mar 9, 2027", "R$ 400"]
    tab.click(css(".agenda a", showing: "R$ 250"))
    expect tab.texts(css(".case :is(dd, p)")) == [
      "Voa Aérea Grupo Voa",
      "1002345-67.2026.8.26.0114",
      "2nd Small Claims Court",
      "Settle for up to R$ 3,000.",
    ]
  })
}

test "a disabled lawyer's open screen hides the notes, and keeps her report for when she's back"
    with test_tabs {
  play(() => {
    (firm, ana, _, id) = with_ana_hired()
    wait_until(2, "09:30")
    tab = ana.open_tab("/cases/{id}")
    tab.type("What happened", "The judge was late.")
    expect tab.is_visible(usual_notes.instructions)

    ana_id = id_of(firm, "ana")
    firm.send(Server.people.set_disabled(ana_id, true))
    expect becomes_true(1m, () => tab.is_visible("Your session has ended."))
    expect not tab.is_visible(usual_notes.instructions)

    firm.send(Server.people.set_disabled(ana_id, false))
    sign_in_by_form(tab, "ana", "a-password")
    expect tab.is_visible(usual_notes.instructions)
    expect tab.value("What happened") == "The judge was late."
  })
}
