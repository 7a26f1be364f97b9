import calls { Edit, ExportCall, Seen }
import time
import server/access_test { Customer }
import server/scenarios { TestClient, anonymous, wait }
import server/two_worlds
import ../share/listing { Listing }
import ../share/report { Report }
import ./board
import ./conflicts
import ./delegations
import ./directory
import ./documents { Sending }
import ./hearings
import ./helpers/accounts { id_of, invited, joined, signed_in }
import ./helpers/uploads {
  adding_minutes, adding_papers, delegating, delegations_of, file_of, link_to, minutes_of,
  papers_of,
}
import ./helpers/world {
  accepting, company_id, confirming, declare, hire, in_campinas, listing_at, move_company,
  open_firm, pay, post, quoting, ready_lawyer, release, releasing, relist, rescheduling_to,
  set_details, step_down, stepping_down, usual_notes, usual_report,
}
import ./main { play }
import ./minutes
import ./papers
import ./people
import ./quotes
import ./rows/hearing { CaseNotes, Prose }
import ./rows/profile { Details }
import ./settling

// This fails if a user can see or change what's another's, or use what's only for staff. It finds
// each export by itself. What the app is meant to share is listed here.
test "each route keeps users apart" with scenarios {
  set_time_limit(5m)
  access_test.run(play, set_up_users, [
    :shared("/_calls/account/join"),
    :shared("/_calls/reset/*"),
    :shared("/_calls/directory/list"),
    :shared_reply("/_calls/board/list"),
    :shared_input("/_calls/conflicts/*", "company_id"),
    :shared_input("/_calls/quotes/send", "id"),  // Every lawyer may quote for an open hearing.
  ])
}

// Each of the next tests plays a scene twice, changing only a secret, and fails if any route then
// sends an outsider something different.
test "only the firm can tell what a lawyer's email address is" with scenarios {
  set_time_limit(5m)
  two_worlds.run(play, worlds => {
    (admin, bo) = (open_office(), ready_lawyer("bo", 1))
    _ = post(admin, listing_at(2, "09:00"))
    _ = worlds.secretly_either(
      owner: admin,
      outsiders: [bo, anonymous()],
      () => admin.post_call(Server.people.invite("Ann", "ann@example.com", :lawyer)),
      () => admin.post_call(Server.people.invite("Ann", "amy@example.com", :lawyer)),
    )
  })
}

test "no lawyer but the one who is hired learns anything of the case notes" with scenarios {
  set_time_limit(5m)
  two_worlds.run(play, worlds => {
    (firm, ana, bia, caio) =
      (open_office(), ready_lawyer("ana", 1), ready_lawyer("bia", 2), ready_lawyer("caio", 3))
    id = post(firm, listing_at(2, "09:00"))
    hire(firm, ana, id)
    release(firm, id)
    bia.send(quoting(firm, id, 900))
    hire(firm, caio, id)
    _ = worlds.secretly_either(
      owner: firm,
      outsiders: [ana, bia, anonymous()],
      () => firm.post_call(instructing(id, "Settle.")),
      () => firm.post_call(instructing(id, "Fight on.")),
    )
  })
}

test "a lawyer who has reported can't tell that the notes change" with scenarios {
  set_time_limit(5m)
  two_worlds.run(play, worlds => {
    (firm, ana) = (open_office(), ready_lawyer("ana", 1))
    id = post(firm, listing_at(1, "06:10"))
    hire(firm, ana, id)
    wait(10m)
    ana.send(Server.settling.report(id, usual_report))
    _ = worlds.secretly(
      owner: firm,
      outsiders: [ana],
      () => firm.post_call(instructing(id, "Fight on.")),
    )
  })
}

test "a lawyer who was taken off by a conflict can't tell that the notes change" with scenarios {
  set_time_limit(5m)
  is_declared = each(true, false)
  two_worlds.run(play, worlds => {
    (firm, ana) = (open_office(), ready_lawyer("ana", 1))
    id = post(firm, listing_at(2, "09:00"), "Banco Águia S.A.")
    declare(ana, "Voa Milhas")
    hire(firm, ana, id)
    if is_declared {
      declare(ana, "Cartão Águia")
    } else {
      move_company(firm, "Voa Milhas", "Grupo Águia")
    }

    _ = worlds.secretly(
      owner: firm,
      outsiders: [ana],
      () => firm.post_call(instructing(id, "Fight on.")),
    )
  })
}

// They're still its lawyer, and are told that there was an edit. NOTES.md says why. Taking the
// conflict off their list is left out, since that rightly opens the notes again.
test "a lawyer with a conflict can't tell what the notes of a hearing that has begun say"
    with scenarios {
  set_time_limit(5m)
  two_worlds.run(
    play,
    worlds => {
      (firm, ana) = (open_office(), ready_lawyer("ana", 1))
      id = post(firm, listing_at(1, "06:10"), "Banco Águia S.A.")
      hire(firm, ana, id)
      wait(10m)
      declare(ana, "Cartão Águia")
      _ = worlds.secretly_either(
        owner: firm,
        outsiders: [ana],
        () => firm.post_call(instructing(id, "Settle.")),
        () => firm.post_call(instructing(id, "Fight on.")),
      )
    },
    except: ["POST /_calls/conflicts/remove"],
  )
}

test "no lawyer but the one who is hired can tell that a hearing has papers or a delegation"
    with scenarios {
  set_time_limit(5m)
  two_worlds.run(play, worlds => {
    (firm, ana, bia, caio) =
      (open_office(), ready_lawyer("ana", 1), ready_lawyer("bia", 2), ready_lawyer("caio", 3))
    id = post(firm, listing_at(2, "09:00"))
    hire(firm, ana, id)
    release(firm, id)
    bia.send(quoting(firm, id, 900))
    hire(firm, caio, id)
    subs = delegating(firm, id, "subs.pdf")
    _ = worlds.secretly(owner: firm, outsiders: [ana, bia, anonymous()], () => {
      firm.send(adding_papers(id, ["a.pdf"]))
      firm.post_call(subs)
    })
  })
}

// Each world saves one file, since more would take longer and so move the scene's clock.
// src/papers.tests checks that an update doesn't count them.
test "a lawyer with a conflict can't tell which files changed" with scenarios {
  set_time_limit(5m)
  two_worlds.run(
    play,
    worlds => {
      (firm, ana) = (open_office(), ready_lawyer("ana", 1))
      id = post(firm, listing_at(1, "06:10"), "Banco Águia S.A.")
      hire(firm, ana, id)
      wait(10m)
      declare(ana, "Cartão Águia")
      subs = delegating(firm, id, "subs.pdf")
      _ = worlds.secretly_either(
        owner: firm,
        outsiders: [ana],
        () => firm.post_call(adding_papers(id, ["a.pdf"])),
        () => firm.post_call(subs),
      )
    },
    except: ["POST /_calls/conflicts/remove"],
  )
}

test "the next lawyer can't tell that an earlier one sent minutes or had a delegation"
    with scenarios {
  set_time_limit(5m)
  two_worlds.run(play, worlds => {
    (firm, ana, bia) = (open_office(), ready_lawyer("ana", 1), ready_lawyer("bia", 2))
    id = post(firm, listing_at(1, "06:10"))
    hire(firm, ana, id)
    wait(10m)
    subs = delegating(firm, id, "subs.pdf")
    _ = worlds.secretly(owner: firm, outsiders: [bia], () => {
      ana.send(adding_minutes(id, ["ata.pdf"]))
      firm.post_call(subs)
    })

    release(firm, id)
    relist(firm, id, listing_at(1, "06:30"))
    hire(firm, bia, id)
    wait(20m)
    bia.send(Server.settling.report(id, usual_report))
  })
}

// two_worlds only tries a route that it has seen work, so this takes a bystander through those
// that it can't find its own way to. That takes five minutes.
fn open_office() -> TestClient {
  (firm, (lawyer, _)) = (open_firm(), invited("bystander"))
  set_details(lawyer, in_campinas(99))
  lawyer.send(confirming(lawyer))
  id = post(firm, listing_at(1, "06:05"))
  firm.send(adding_papers(id, ["Bystander.pdf"]))
  hire(firm, lawyer, id)
  step_down(lawyer, id)
  hire(firm, lawyer, id)
  release(firm, id)
  hire(firm, lawyer, id)
  firm.send(rescheduling_to(firm, id, 1, "06:05"))  // A new time would add too many values to try.
  firm.send(delegating(firm, id, "Bystander.pdf"))
  firm.send(Server.delegations.remove(id, delegations_of(firm, id)[0].file.id))
  firm.send(Server.papers.remove(id, papers_of(firm, id)[0].id))
  wait(5m)
  lawyer.send(adding_minutes(id, ["Bystander.pdf"]))
  lawyer.send(Server.minutes.remove(id, minutes_of(firm, id)[0].id))
  lawyer.send(Server.settling.report(id, usual_report))
  pay(firm, id)
  firm.send(Server.people.invite("Unwanted", "unwanted@example.com", :lawyer))
  firm.send(Server.people.withdraw(id_of(firm, "unwanted")))
  firm
}

test "the firm can't tell a conflict from a hired lawyer who steps down" with scenarios {
  set_time_limit(5m)
  two_worlds.run(play, worlds => {
    (firm, ana, bia) = (open_office(), ready_lawyer("ana", 1), ready_lawyer("bia", 2))
    (id, card) = (post(firm, listing_at(2, "09:00")), company_id(firm, "Cartão Águia"))
    hire(firm, ana, id)
    firm.send(delegating(firm, id, "subs.pdf"))
    (as_hired, leaving) = (releasing(firm, id), stepping_down(ana, id))
    _ = worlds.secretly_either(
      owner: ana,
      outsiders: [firm, bia],
      () => ana.post_call(Server.conflicts.add(card)),
      () => ana.post_call(leaving),
    )
    _ = firm.post_call(as_hired)
  })
}

fn instructing(id: Str, instructions: Prose) -> ExportCall<CaseNotes> {
  Server.hearings.change_notes(id, Edit.of(usual_notes, CaseNotes { ..usual_notes, instructions }))
}

// Adding a conflict is left out, since the hearing then leaves the board, as README.md explains.
test "the board doesn't tell which company a hearing involves" with scenarios {
  set_time_limit(5m)
  two_worlds.run(
    play,
    worlds => {
      (firm, ana) = (open_office(), ready_lawyer("ana", 1))
      (for_bank, for_airline) = (
        world.posting(firm, listing_at(2, "09:00"), ["Banco Águia S.A."]),
        world.posting(firm, listing_at(2, "09:00"), ["Voa Aérea"]),
      )
      _ = worlds.secretly_either(
        owner: firm,
        outsiders: [ana],
        () => firm.post_call(for_bank),
        () => firm.post_call(for_airline),
      )
      ana.send(Server.quotes.send(Seen.of(ana.send(Server.board.list())[0].posting), 250, ""))
    },
    except: ["POST /_calls/conflicts/add"],
  )
}

test "the firm can't tell a conflict from a withdrawn quote" with scenarios {
  set_time_limit(5m)
  two_worlds.run(play, worlds => {
    (firm, ana, bia) = (open_office(), ready_lawyer("ana", 1), ready_lawyer("bia", 2))
    (id, card) = (post(firm, listing_at(2, "09:00")), company_id(firm, "Cartão Águia"))
    ana.send(quoting(firm, id, 250))
    press = accepting(firm, id)
    _ = worlds.secretly_either(
      owner: ana,
      outsiders: [firm, bia],
      () => ana.post_call(Server.conflicts.add(card)),
      () => ana.post_call(Server.quotes.withdraw(id)),
    )
    _ = firm.post_call(press)
  })
}

test "nobody else can tell that a lawyer has listed a conflict, even with a hearing under way"
    with scenarios {
  set_time_limit(5m)
  two_worlds.run(play, worlds => {
    (firm, ana, bia) = (open_office(), ready_lawyer("ana", 1), ready_lawyer("bia", 2))
    (begun, card) = (post(firm, listing_at(1, "06:10")), company_id(firm, "Cartão Águia"))
    hire(firm, ana, begun)
    firm.send(delegating(firm, begun, "subs.pdf"))
    _ = post(firm, listing_at(2, "09:00"))
    wait(10m)
    _ = worlds.secretly(
      owner: ana,
      outsiders: [firm, bia],
      () => ana.post_call(Server.conflicts.add(card)),
    )
    _ = firm.post_call(instructing(begun, "Fight on."))
    _ = firm.post_call(adding_papers(begun, ["a.pdf"]))
    _ = firm.post_call(delegating(firm, begun, "subs2.pdf"))
    _ = ana.post_call(adding_minutes(begun, ["ata.pdf"]))
  })
}

test "a lawyer can't tell what a rival has quoted, or whether they have" with scenarios {
  set_time_limit(5m)
  two_worlds.run(play, worlds => {
    (firm, ana, bia) = (open_office(), ready_lawyer("ana", 1), ready_lawyer("bia", 2))
    id = post(firm, listing_at(2, "09:00"))
    (low, high) = (quoting(firm, id, 200), quoting(firm, id, 300))
    _ = worlds.secretly(owner: ana, outsiders: [bia], () => ana.post_call(low))
    bia.send(high)
  })
}

// List what a lower role may use after `except`, so that a route that's added later is refused too.
const only_for_admins = """
  /_calls/people/* except /_calls/people/list /_calls/people/invite /_calls/people/withdraw
  /_calls/people/set_disabled
  """

// This is called for each of two lawyers, on one server.
fn set_up_users(name: Str) -> Customer {
  (user, signed_out, admin) = (joined(name), joined("old-{name}"), signed_in("admin"))
  expect signed_out.post("/_calls/sign_out", "").status() == 204
  ((clerk, _), (leaver, leaver_id)) =
    (invited("clerk-{name}", :coordinator), invited("left-{name}", :coordinator))
  set_details(user, Details { ..in_campinas(name.size), pix_key: "pix-{name}" })
  admin.send(Server.directory.add_group("Group {name.size}", "Company {name.size}"))
  declare(user, "Company {name.size}")
  give_work(admin, user, name)
  Customer {
    people: [user],
    staff: [copy admin, copy clerk],  // They may see every user's data.
    staff_only: [
      "/_calls/people/*",
      "/_calls/directory/* except /_calls/directory/list",
      "/_calls/hearings/*",
      "/_calls/papers/*",
      "/_calls/delegations/*",
      "/_calls/dossier/*",
      "/_calls/docket/*",
      "/_calls/hiring/*",
      "/_calls/rescheduling/*",
      "/_calls/settling/record_payment",
      "/_calls/endings/* except /_calls/endings/step_down",
    ],
    refused: [(signed_out, "/_calls/account/me"), (clerk, only_for_admins)],
    leavers: [(leaver, admin.new_call(Server.people.set_disabled(leaver_id, true)))],
  }
}

// Leaves a lawyer with a hearing that they've reported on, one to come, and a quote.
fn give_work(firm: TestClient, lawyer: TestClient, name: Str) {
  company: Text = "Client {name.size}"
  firm.send(Server.directory.add_group("Clients {name.size}", company))
  lawyer.send(confirming(lawyer))
  notes = CaseNotes { ..usual_notes, instructions: "Only for {name}." }
  soon = Listing { ..listing_at(1, "06:00"), start: time.time_of_day(Clock.now() - 3h + 2m) }
  ids = [listing_at(20, "09:00"), soon, listing_at(21, "09:00"), listing_at(22, "09:00")].map(
    listing => { firm.send(world.posting(firm, listing, [company], notes)) }
  )

  for id in ids[..3] { hire(firm, lawyer, id) }
  firm.send(delegating(firm, ids[0], "To {name}.pdf"))
  paper = file_of("For {name}.pdf", "%PDF-1.7 Only for {name}.")
  firm.send(Server.papers.add(ids[0], Sending { files: [paper] }))
  expect lawyer.get(link_to(ids[0], papers_of(firm, ids[0])[0])).status() == 200
  step_down(lawyer, ids[2])
  lawyer.send(quoting(firm, ids[3], 250))
  wait(3m)
  firm.send(rescheduling_to(firm, ids[0], 20, "09:00"))  // The same time, so it can be sent again.
  lawyer.send(Server.settling.report(ids[1], Report { outcome: :settled, summary: "By {name}." }))
  lawyer.send(adding_minutes(ids[1], ["By {name}.pdf"]))
  hire(firm, lawyer, ids[2])
  release(firm, ids[2])
}
