import test_tabs { css }
import server/scenarios { wait }
import ./helpers/world {
  declare, edit_notes, hire, listing_at, open_with_lawyers, pay, post, quoting, release, relist,
  step_down, usual_report,
}
import ./main { play }
import ./settling

test "the history says who has had the case, and a conflict reads as stepping down"
    with scenarios, test_tabs {
  play(() => {
    (firm, ana, bia) = open_with_lawyers()
    id = post(firm, listing_at(2, "09:00"))
    relist(firm, id, listing_at(1, "07:00"))
    bia.send(quoting(firm, id, 900))
    hire(firm, ana, id)
    step_down(ana, id)
    hire(firm, ana, id)
    declare(ana, "Banco Águia S.A.")
    hire(firm, bia, id)
    release(firm, id)
    hire(firm, bia, id)
    edit_notes(firm, id)

    wait(1h)
    bia.send(Server.settling.report(id, usual_report))
    pay(firm, id)

    expect firm.open_tab("/hearings/{id}").texts(css(".history span")).reversed() == [
      "Admin posted the hearing.", "Admin changed the hearing.",
      "Admin hired ana.", "ana stepped down.", "Admin hired ana.", "ana stepped down.",
      "Admin hired bia.", "Admin released bia.", "Admin hired bia.", "Admin edited the case notes.",
      "bia sent their report.", "Admin marked the fee as paid.",
    ]
  })
}
