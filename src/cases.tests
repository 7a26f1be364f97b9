import test_tabs { css }
import server/scenarios
import ./helpers/world {
  hire, listing_at, open_firm, open_with_lawyers, post, quoting, ready_lawyer, usual_notes,
}
import ./main { play }

with scenarios

test "accepting a quote opens the case notes to that lawyer, and to no other" {
  play(() => {
    (firm, ana, bia) = open_with_lawyers()
    id = post(firm, listing_at(2, "09:00"))
    for lawyer in [copy ana, copy bia] { lawyer.send(quoting(firm, id, 300)) }
    expect ana.send(Server.cases.get(id)) fails e and e.kind is :not_found

    hire(firm, ana, id, 250)
    expect ana.send(Server.cases.get(id)).file?.notes == usual_notes
    expect bia.send(Server.cases.get(id)) fails e and e.kind is :not_found
    expect bia.send(Server.cases.list()).is_empty()
  })
}

// ## Through the page

test "a lawyer's hearings are listed by date, and each opens its notes" with test_tabs {
  play(() => {
    (firm, ana) = (open_firm(), ready_lawyer("ana", 1))
    tab = ana.open_tab("/cases")
    expect tab.count(css(".empty")) == 1
    hire(firm, ana, post(firm, listing_at(9, "09:00")), 400)
    hire(firm, ana, post(firm, listing_at(2, "15:00"), "Voa Aérea"), 250)

    tab.reload()
    expect tab.texts(css(".agenda :is(.hours, .fee)"))
      == ["Mar 2, 2027", "R$ 250", "Mar 9, 2027", "R$ 400"]
    tab.click(css(".agenda a", showing: "R$ 250"))
    expect tab.texts(css(".case :is(dd, p)")) == [
      "Voa Aérea Grupo Voa",
      "1002345-67.2026.8.26.0114",
      "2nd Small Claims Court",
      "Settle for up to R$ 3,000.",
    ]
  })
}
