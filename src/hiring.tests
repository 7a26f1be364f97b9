import tasks
import test_tabs { css }
import server/scenarios { wait }
import ../share/listing { Listing }
import ./cases
import ./conflicts
import ./dossier
import ./helpers/accounts { invited }
import ./helpers/world {
  accepting, board_of, company_id, declare, hire, in_campinas, lawyer_for, listing_at, move_company,
  moving, open_firm, open_with_lawyers, post, quoting, ready_lawyer, relist, set_details,
}
import ./main { play }

with scenarios

test "a quote that was fine when it was sent is checked again at acceptance" {
  play(() => {
    (firm, ana) = (open_firm(), ready_lawyer("ana", 1))
    id = post(firm, listing_at(2, "09:00"), "Banco Águia S.A.")
    declare(ana, "Voa Milhas")
    ana.send(quoting(firm, id, 250))
    from_old_screen = accepting(firm, id)
    match each("declared", "bought", "withdrawn") {
      "declared" => declare(ana, "Cartão Águia")
      "bought" => move_company(firm, "Voa Milhas", "Grupo Águia")
      else => ana.send(Server.quotes.withdraw(id))
    }

    expect firm.send(from_old_screen) fails e and e.message == "That quote no longer stands."
    expect lawyer_for(firm, id) == ""
  })
}

test "a quote isn't accepted at a fee that has changed, by a lawyer, or too late" {
  play(() => {
    (firm, ana) = (open_firm(), ready_lawyer("ana", 1))
    id = post(firm, listing_at(1, "07:00"))
    ana.send(quoting(firm, id, 80))
    at_80 = accepting(firm, id)
    ana.send(quoting(firm, id, 8000))
    expect firm.send(at_80) fails e and e.code == "changed_elsewhere"
    expect ana.send(accepting(firm, id)) fails e and e.kind is :forbidden
    wait(1h)
    expect firm.send(accepting(firm, id)) fails e and e.message == "This hearing has already begun."
  })
}

test "a quote isn't accepted if its lawyer has changed their OAB number since it was checked" {
  play(() => {
    (firm, ana) = (open_firm(), ready_lawyer("ana", 1))
    id = post(firm, listing_at(2, "09:00"))
    ana.send(quoting(firm, id, 250))
    as_checked = accepting(firm, id)
    set_details(ana, in_campinas(2))
    expect firm.send(as_checked) fails e and e.code == "changed_elsewhere"
  })
}

test "a hearing is filled once, even if the server crashes or its disk fails" {
  play(() => {
    (firm, ana) = (open_firm(), ready_lawyer("ana", 1))
    id = post(firm, listing_at(20, "09:00"))
    ana.send(quoting(firm, id, 250))
    (same_call, press) = (firm.with_header("idempotency-key", "first"), accepting(firm, id))
    _ = simulate(() => same_call.post_call(press))
    same_call.send(press)
    expect firm.send(Server.dossier.get(id)).history.map(line => line.text)
      == ["Admin hired ana.", "Admin posted the hearing."]
  })
}

test "hearings overlap by the real time, and not by what their courts' clocks show" {
  play(() => {
    (firm, ana) = (open_firm(), ready_lawyer("ana", 1))
    hire(firm, ana, post(firm, listing_at(2, "09:00")))
    at_eight = post(firm, Listing { ..listing_at(2, "08:00"), town: "Cuiabá", uf: :mt })
    at_nine = post(firm, Listing { ..listing_at(2, "09:00"), town: "Cuiabá", uf: :mt })
    expect hire(firm, ana, at_eight) fails e
      and e.message == "You're hired for another hearing at that time."
    hire(firm, ana, at_nine)
  })
}

test "a hearing that's moved is in the way at its new time, and no longer at its old one" {
  play(() => {
    (firm, ana) = (open_firm(), ready_lawyer("ana", 1))
    id = post(firm, listing_at(2, "09:00"))
    relist(firm, id, Listing { ..listing_at(3, "14:00"), minutes: 120 })
    hire(firm, ana, id)
    expect hire(firm, ana, post(firm, listing_at(3, "15:59"))) fails e
      and e.message == "You're hired for another hearing at that time."
    hire(firm, ana, post(firm, listing_at(2, "09:00")))
  })
}

test "two coordinators race to hire one lawyer for overlapping hearings, and one wins" {
  play(() => {
    simulate(only: [], () => {
      (firm, ana) = (open_firm(), ready_lawyer("ana", 1))
      coordinators = [copy firm, invited("carla", :coordinator).0]
      ids = ["09:00", "09:30"].map(start => post(firm, listing_at(2, start)))
      for id in ids { ana.send(quoting(firm, id, 250)) }
      presses = ids.map(id => accepting(firm, id))
      replies = tasks.map_index(2, i => coordinators[i].post_call(presses[i]))
      expect replies.count(reply => reply.status() == 200) == 1
      expect replies.count(reply => reply.contains("another hearing at the same time")) == 1
      expect ids.count(id => lawyer_for(firm, id) == "ana") == 1
    })
  })
}

test "two coordinators race to fill one hearing, and only the winner's lawyer gets the notes" {
  play(() => {
    (firm, lawyers) = (open_firm(), [ready_lawyer("ana", 1), ready_lawyer("bia", 2)])
    coordinators = [copy firm, invited("carla", :coordinator).0]
    id = post(firm, listing_at(2, "09:00"))

    // Bia's quote is the cheapest once it's in, so each press is for another lawyer.
    presses = [0, 1].map(i => {
      lawyers[i].send(quoting(firm, id, if i == 0 { 300 } else { 200 }))
      accepting(firm, id)
    })

    replies =
      simulate(only: [], () => tasks.map_index(2, i => coordinators[i].post_call(presses[i])))
    winner = replies.find_where(reply => reply.status() == 200) else panic("neither was accepted")
    expect replies[1 - winner].contains("This hearing no longer needs a lawyer.")
    expect lawyers[winner].send(Server.cases.get(id)).briefing is not none
    expect lawyers[1 - winner].send(Server.cases.get(id)) fails e and e.kind is :not_found
  })
}

test "a conflict that races with the acceptance leaves nobody hired, whichever is first" {
  is_declared = each(true, false)
  play(() => {
    (firm, ana, (carla, _)) = (open_firm(), ready_lawyer("ana", 1), invited("carla", :coordinator))
    id = post(firm, listing_at(2, "09:00"), "Banco Águia S.A.")
    declare(ana, "Voa Milhas")
    ana.send(quoting(firm, id, 250))
    (press, listing_it, buying_it) = (
      accepting(firm, id),
      Server.conflicts.add(company_id(ana, "Cartão Águia")),
      moving(carla, "Voa Milhas", "Grupo Águia"),
    )
    replies = simulate(only: [], () => tasks.map_index(2, i => {
      if i == 0 {
        firm.post_call(press)
      } else if is_declared {
        ana.post_call(listing_it)
      } else {
        carla.post_call(buying_it)
      }
    }))

    expect replies[0].status() == 200 or replies[0].contains("That quote no longer stands.")
    expect replies[1].status() == 200
    expect lawyer_for(firm, id) == ""
    expect ana.send(Server.cases.get(id)) fails e and e.kind is :not_found
  })
}

test "a hearing that has a lawyer leaves the board, and can't be filled again or moved" {
  play(() => {
    (firm, ana, bia) = open_with_lawyers()
    id = post(firm, listing_at(2, "09:00"))
    bia.send(quoting(firm, id, 300))
    accepting_bia = accepting(firm, id)
    hire(firm, ana, id, 250)

    expect board_of(bia).is_empty()
    expect firm.send(accepting_bia) fails e
      and e.message == "This hearing no longer needs a lawyer."
    expect relist(firm, id, listing_at(3, "09:00")) fails e
      and e.message.contains("Release its lawyer first")
    expect ana.send(Server.quotes.withdraw(id)) fails e and e.message.contains("already accepted")
    expect lawyer_for(firm, id) == "ana"
  })
}

// ## Through the page

test "a coordinator sees each lawyer's day, and hires one, though the reply is lost"
    with test_tabs {
  play(() => {
    (firm, ana, bia) = open_with_lawyers()
    id = post(firm, listing_at(2, "09:00"))
    ana.send(quoting(firm, id, 200))
    bia.send(quoting(firm, id, 300))
    for start in ["09:30", "15:00"] { hire(firm, ana, post(firm, listing_at(2, start))) }
    hire(firm, bia, post(firm, Listing { ..listing_at(2, "10:00"), town: "Santos" }))
    hire(firm, bia, post(firm, listing_at(3, "09:00")))
    expect ana.open_tab("/board").is_visible("You're hired at that time")

    tab = firm.open_tab("/hearings/{id}")
    expect tab.texts(css(".quotes .alert")) == [
      "Already hired at that time: Campinas 09:30–10:30",
      "Also hired that day: Santos 10:00–11:00",
    ]
    expect tab.is_disabled("Accept ana's quote")
    tab.click("Accept bia's quote")
    tab.set_network(:lost_reply(1))
    tab.click("Hire")
    wait(45s)
    expect tab.texts(css(".hired :is(strong, .fee)")) == ["bia", "R$ 300"]
    expect not tab.has_text(css("body"), "no longer needs")
  })
}
