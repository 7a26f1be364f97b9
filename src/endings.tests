import test_tabs { css }
import server/scenarios { becomes_true, wait }
import ./main { play }
import ./world {
  assignment, board_of, hire, lawyer_for, listing_at, open_firm, post, ready_lawyer, situation,
  usual_notes,
}

with scenarios

test "when a lawyer is replaced, the notes pass to the new one, and the old one is free" {
  play(() => {
    (firm, ana, bia) = (open_firm(), ready_lawyer("ana", 1), ready_lawyer("bia", 2))
    id = post(firm, listing_at(2, "09:00"))
    hire(firm, ana, id)
    firm.send(Server.endings.release(situation(firm, id)))
    hire(firm, bia, id)
    expect ana.send(Server.cases.get(id)) fails e and e.kind is :not_found
    expect bia.send(Server.cases.get(id)).file?.notes == usual_notes
    hire(firm, ana, post(firm, listing_at(2, "09:00")))
  })
}

test "an old screen can't release a lawyer, or cancel on one, that it doesn't show" {
  play(() => {
    (firm, ana, bia) = (open_firm(), ready_lawyer("ana", 1), ready_lawyer("bia", 2))
    id = post(firm, listing_at(2, "09:00"))
    while_open = situation(firm, id)
    hire(firm, ana, id)
    (with_ana, anas_own) = (situation(firm, id), assignment(ana, id))
    ana.send(Server.endings.step_down(anas_own))
    hire(firm, bia, id)

    expect firm.send(Server.endings.cancel(while_open)) fails e and e.code == "changed_elsewhere"
    expect firm.send(Server.endings.release(with_ana)) fails e and e.code == "changed_elsewhere"
    expect ana.send(Server.endings.step_down(anas_own)) fails e and e.kind is :not_found
    expect bia.send(Server.endings.cancel(situation(firm, id))) fails e and e.kind is :forbidden
    expect lawyer_for(firm, id) == "bia"
  })
}

test "once a hearing has begun, only the firm can take its lawyer off it" {
  play(() => {
    (firm, ana) = (open_firm(), ready_lawyer("ana", 1))
    id = post(firm, listing_at(1, "07:00"))
    hire(firm, ana, id)
    wait(1h)
    expect ana.send(Server.endings.step_down(assignment(ana, id))) fails e
      and e.message.starts_with("This hearing has already begun.")
    firm.send(Server.endings.release(situation(firm, id)))
    expect firm.send(Server.dossier.get(id)).phase is :missed
  })
}

// ## Through the page

test "the notes leave a lawyer's open screen when the firm releases them or cancels"
    with test_tabs {
  play(() => {
    (firm, ana) = (open_firm(), ready_lawyer("ana", 1))
    id = post(firm, listing_at(2, "09:00"))
    hire(firm, ana, id)
    (tab, office) = (ana.open_tab("/cases/{id}"), firm.open_tab("/hearings/{id}"))
    expect tab.is_visible(usual_notes.instructions)

    (button, answer, phase) = each(
      ("Release lawyer", "Release", "Needs a lawyer"),
      ("Cancel hearing", "Yes, cancel it", "Canceled"),
    )
    office.click(button)
    office.click(answer)
    expect office.texts(css("hgroup .badge")) == [phase]
    expect becomes_true(15s, () => tab.is_visible("You aren't the lawyer for that hearing."))
    expect not tab.is_visible(usual_notes.instructions)
  })
}

test "a lawyer steps down, and the hearing goes back on the board" with test_tabs {
  play(() => {
    (firm, ana) = (open_firm(), ready_lawyer("ana", 1))
    id = post(firm, listing_at(2, "09:00"))
    hire(firm, ana, id)
    tab = ana.open_tab("/cases/{id}")
    tab.click("Step down")
    tab.click("Yes, step down")
    expect tab.address() == "/cases" and tab.count(css(".empty")) == 1
    expect board_of(ana) == [id]
  })
}
