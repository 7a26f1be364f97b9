import tasks
import test_tabs { css }
import server/scenarios { becomes_true, wait }
import ./helpers/accounts { id_of }
import ./helpers/pickers { pick }
import ./helpers/world {
  Ending, accepting, board_of, bring_about, canceling, declare, fees_quoted, hire, lawyer_for,
  listing_at, move_company, open_firm, open_with_lawyers, post, quoting, ready_lawyer, release,
  releasing, step_down, stepping_down, usual_notes, with_ana_hired,
}
import ./main { play }
import ./people

with scenarios

test "when a lawyer is replaced, the notes pass to the new one, and the old one is free" {
  play(() => {
    (firm, ana, bia, id) = with_ana_hired()
    release(firm, id)
    hire(firm, bia, id)
    expect ana.send(Server.cases.get(id)) fails e and e.kind is :not_found
    expect bia.send(Server.cases.get(id)).briefing?.notes == usual_notes
    hire(firm, ana, post(firm, listing_at(2, "09:00")))
  })
}

test "an old screen can't release a lawyer, or cancel on one, that it doesn't show" {
  play(() => {
    (firm, ana, bia) = open_with_lawyers()
    id = post(firm, listing_at(2, "09:00"))
    while_open = canceling(firm, id)
    hire(firm, ana, id)
    (with_ana, anas_own) = (releasing(firm, id), stepping_down(ana, id))
    ana.send(anas_own)
    hire(firm, bia, id)

    expect firm.send(while_open) fails e and e.code == "changed_elsewhere"
    expect firm.send(with_ana) fails e and e.code == "changed_elsewhere"
    expect ana.send(anas_own) fails e and e.kind is :not_found
    expect bia.send(canceling(firm, id)) fails e and e.kind is :forbidden
    expect lawyer_for(firm, id) == "bia"
  })
}

test "once a hearing has begun, only the firm can take its lawyer off it" {
  play(() => {
    (firm, ana, _, id) = with_ana_hired(listing_at(1, "07:00"))
    wait(1h)
    expect step_down(ana, id) fails e and e.message.starts_with("This hearing has already begun.")
    release(firm, id)
    expect firm.send(Server.dossier.get(id)).phase is :missed
  })
}

test "a new conflict takes a lawyer off just the coming hearings that it touches" {
  play(() => {
    (firm, ana, bia) = open_with_lawyers()
    (begun, coming, bias) = (
      post(firm, listing_at(1, "07:00")),
      post(firm, listing_at(2, "09:00")),
      post(firm, listing_at(3, "09:00")),
    )
    unrelated = post(firm, listing_at(4, "09:00"), "Lojas Sol")
    declare(ana, "Voa Milhas")
    for id in [copy begun, copy coming, copy unrelated] { hire(firm, ana, id) }
    hire(firm, bia, bias)
    wait(1h)

    if each(true, false) {
      declare(ana, "Cartão Águia")
    } else {
      move_company(firm, "Banco Águia S.A.", "Grupo Voa")
    }

    expect [copy begun, coming, bias, unrelated].map(id => lawyer_for(firm, id))
      == ["ana", "", "bia", "ana"]
    expect ana.send(Server.cases.get(begun)).briefing is none
  })
}

test "a lawyer who is disabled or joins the firm loses their quotes and coming hearings" {
  play(() => {
    (firm, ana) = (open_firm(), ready_lawyer("ana", 1))
    (hired, quoted) =
      (post(firm, listing_at(2, "09:00"), "Voa Aérea"), post(firm, listing_at(3, "09:00")))
    hire(firm, ana, hired)
    ana.send(quoting(firm, quoted, 200))
    from_old_screen = accepting(firm, quoted)

    bring_about(each(Ending.disabled, :joined_firm), firm, ana, hired)
    expect lawyer_for(firm, hired) == ""
    expect firm.send(from_old_screen) fails e and e.message == "That quote no longer stands."
  })
}

test "a quote that's on its way when its lawyer joins the firm isn't saved" {
  play(() => {
    (firm, ana) = (open_firm(), ready_lawyer("ana", 1))
    id = post(firm, listing_at(2, "09:00"))
    slow_quote = ana.with_slow_body(3s).new_call(quoting(firm, id, 200))
    promotion = firm.new_call(Server.people.set_role(id_of(firm, "ana"), :coordinator))
    statuses = tasks.map_index(2, i => {
      wait(1s * i)
      if i == 0 { slow_quote.send().status() } else { promotion.send().status() }
    })

    expect fees_quoted(firm, id).is_empty()
    expect statuses == [403, 200]
  })
}

// ## Through the page

test "a lawyer is warned before a conflict takes them off a hearing" with test_tabs {
  play(() => {
    (firm, ana) = (open_firm(), ready_lawyer("ana", 1))
    id = post(firm, listing_at(2, "09:00"))
    hire(firm, ana, id)
    tab = ana.open_tab("/conflicts")
    for (answer, lawyer) in [("Cancel", "ana"), ("List it and step down", "")] {
      pick(tab, "Add a company", "cartao")
      tab.click(answer)
      expect lawyer_for(firm, id) == lawyer
    }
  })
}

test "the notes leave a lawyer's open screen when the firm releases them or cancels"
    with test_tabs {
  play(() => {
    (firm, ana, _, id) = with_ana_hired()
    (tab, office) = (ana.open_tab("/cases/{id}"), firm.open_tab("/hearings/{id}"))
    expect tab.is_visible(usual_notes.instructions)

    (button, answer, phase) = each(
      ("Release lawyer", "Release", "Needs a lawyer"),
      ("Cancel hearing", "Yes, cancel it", "Canceled"),
    )
    office.click(button)
    office.click(answer)
    expect office.texts(css("hgroup .badge")) == [phase]
    expect becomes_true(15s, () => tab.is_visible("You aren't the lawyer for that hearing."))
    expect not tab.is_visible(usual_notes.instructions)
  })
}

test "a lawyer steps down, and the hearing goes back on the board" with test_tabs {
  play(() => {
    (_, ana, _, id) = with_ana_hired()
    tab = ana.open_tab("/cases/{id}")
    tab.click("Step down")
    tab.click("Yes, step down")
    expect tab.address() == "/cases" and tab.count(css(".empty")) == 1
    expect board_of(ana) == [id]
  })
}
