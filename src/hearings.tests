import test_tabs { css }
import time
import server/scenarios { kill, start }
import ./dossier
import ./helpers/accounts { invited, joined }
import ./helpers/pickers { pick }
import ./helpers/world {
  board_of, declare, listing_at, open_firm, post, posting, ready_lawyer, relist, usual_notes,
}
import ./main { play }
import ./people

with scenarios

test "a hearing is posted once, even if it's sent again after the server is killed" {
  play(() => {
    firm = open_firm()
    call = posting(firm, listing_at(2, "09:00"), ["Voa Milhas", "Banco Águia S.A."])
    same_call = firm.with_header("idempotency-key", "first")
    id = same_call.send(call)
    kill()
    start([])
    expect same_call.send(call) == id

    saved = firm.send(Server.dossier.get(id))
    expect saved.parties.map(it => it.group) == ["Grupo Voa", "Grupo Águia"]
    expect saved.terms.listing == listing_at(2, "09:00") and saved.notes == usual_notes
  })
}

test "a hearing has to be ahead by its court's clock, but not absurdly" {
  play(() => {
    firm = open_firm()
    expect post(firm, listing_at(1, "05:30")) fails e
      and e.message == "That time has already passed in Campinas."
    id = post(firm, Listing { ..listing_at(1, "05:30"), town: "Manaus", uf: :am })
    far_off = Listing {
      ..listing_at(1, "09:00"),
      day: time.Date { year: 9999, month: 12, day: 31 },
    }

    expect relist(firm, id, far_off) fails e and e.message.contains("over two years away")
  })
}

test "a hearing's companies come from the directory" {
  play(() => {
    terms = Terms { listing: listing_at(2, "09:00"), parties: ["made up"] }
    expect open_firm().send(Server.hearings.post(NewHearing { terms, notes: usual_notes })) fails e
      and e.message == "Choose the companies from the directory."
  })
}

test "a lawyer can't post a hearing, or open or change the firm's dossier on one" {
  play(() => {
    (firm, ana) = (open_firm(), joined("ana"))
    id = post(firm, listing_at(2, "09:00"))
    expect post(ana, listing_at(2, "09:00")) fails e and e.kind is :forbidden
    expect ana.send(Server.dossier.get(id)) fails e and e.kind is :forbidden
    expect ana.send(Server.hearings.change_notes(id, Edit.of(usual_notes, usual_notes))) fails e
      and e.kind is :forbidden
  })
}

test "a coordinator who is demoted can't get the notes back by repeating a call" {
  play(() => {
    (firm, (carla, carla_id)) = (open_firm(), invited("carla", :coordinator))
    saving = Server.hearings.change_notes(
      post(firm, listing_at(2, "09:00")),
      Edit.of(usual_notes, usual_notes),
    )
    same_call = carla.with_header("idempotency-key", "first")
    expect same_call.send(saving) == usual_notes
    firm.send(Server.people.set_role(carla_id, :lawyer))
    expect not same_call.post_call(saving).contains(usual_notes.instructions)
  })
}

// ## Through the page

test "a company that's added to a hearing brings its conflicts with it" with test_tabs {
  play(() => {
    (firm, ana) = (open_firm(), ready_lawyer("ana", 1))
    id = post(firm, listing_at(2, "09:00"), "Banco Águia S.A.")
    declare(ana, "Voa Aérea")
    expect board_of(ana) == [id]

    tab = firm.open_tab("/hearings/{id}")
    tab.click("Change")
    pick(tab, "Companies involved", "milhas")
    tab.click("Save")
    expect tab.texts(css(".case dd div"))
      == ["Banco Águia S.A. Grupo Águia", "Voa Milhas Grupo Voa"]
    expect board_of(ana).is_empty()
  })
}

test "a coordinator posts a hearing, moves it and edits its notes" with test_tabs {
  play(() => {
    tab = open_firm().open_tab("/hearings/new")
    tab.type("Town", "Manaus")
    tab.type("State", "Amazonas")
    tab.type("Date", "2027-03-04")
    tab.type("Time at the court", "14:30")
    tab.type("Minutes to allow", "45")
    tab.type("Subject", "Flights and baggage")
    tab.type("Case number", "0001-23")
    tab.type("Court and address", "1st Court")
    tab.click("Post hearing")
    expect tab.is_visible("Choose from 1 to 20 companies.")
    pick(tab, "Companies involved", "milhas")
    tab.click("Post hearing")
    expect tab.texts(css("hgroup :is(h1, p)")) == [
      "Manaus, AM",
      "Thursday, March 4, 2027, 14:30–15:15 local time",
      "Conciliation · Flights and baggage",
    ]

    tab.click("Change")
    tab.type("Date", "2027-02-05")
    tab.click("Save")
    expect tab.is_visible("That time has already passed in Manaus.")
    tab.type("Date", "2027-03-05")
    tab.click("Save")
    expect tab.is_visible("Friday, March 5, 2027, 14:30–15:15 local time")

    tab.click("Edit notes")
    tab.type("Instructions", "Don't settle.")
    tab.click("Save")
    expect tab.texts(css(".case :is(dd, p)"))
      == ["Voa Milhas Grupo Voa", "0001-23", "1st Court", "Don't settle."]
  })
}

test "Escape doesn't throw away an edit to the notes without asking" with test_tabs {
  play(() => {
    firm = open_firm()
    tab = firm.open_tab("/hearings/{post(firm, listing_at(2, "09:00"))}")
    tab.click("Edit notes")
    tab.type("Instructions", "Don't settle.")
    tab.press("escape")
    expect tab.is_visible("Discard what you've typed?")
    tab.click("Keep editing")
    tab.click("Save")
    expect tab.texts(css(".case p")) == ["Don't settle."]
  })
}
