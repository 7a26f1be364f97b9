import calls { Edit }
import server/scenarios { Checkpoint, checkpoint, kill, last_as_reply, set_peer, start, wait }
import ./main { play }
import ./people { invited }
import ./world {
  assignment, declare, hire, listing_at, open_firm, post, ready_lawyer, situation, usual_notes,
}
import ./endings
import ./hearings
import ./rows/hearing { CaseNotes }

with scenarios

// The lines of the newest mail to someone, if they've had one.
fn mail_to(name: Str, since: Checkpoint) -> List<Text> {
  wait(1m)
  sent = since.outgoing_calls("MAIL {name}@example.com")
  if sent.is_empty() { return [] }
  last_as_reply(sent).body.lines().filter(line => not line.is_blank()).map(line => Text(line))
}

test "a lawyer is mailed that they're hired, with nothing of the case, despite a restart" {
  play(() => {
    (firm, ana) = (open_firm(), ready_lawyer("ana", 1))
    since = checkpoint()
    hire(firm, ana, post(firm, listing_at(2, "09:00")))
    kill()
    start([])
    expect mail_to("ana", since) == [
      "You're hired.",
      "Campinas, SP",
      "2027-03-02, 09:00–10:00 local time",
      "https://app.example/updates",
    ]
  })
}

test "a conflict is mailed just as stepping down is" {
  play(() => {
    (firm, ana) = (open_firm(), ready_lawyer("ana", 1))
    id = post(firm, listing_at(2, "09:00"))
    hire(firm, ana, id)
    since = checkpoint()
    if each(true, false) {
      declare(ana, "Banco Águia")
    } else {
      ana.send(Server.endings.step_down(assignment(ana, id)))
    }

    expect mail_to("ana", since)[0] == "You're no longer hired."
    expect mail_to("admin", since) == [
      "A lawyer stepped down.",
      "Campinas, SP",
      "2027-03-02, 09:00–10:00 local time",
      "https://app.example/hearings/{id}",
    ]
  })
}

// If this mail stopped, the firm could tell the conflict from its own mail relay.
test "an edit to the notes of a hearing that has begun is mailed alike, conflict or not" {
  play(() => {
    (firm, ana) = (open_firm(), ready_lawyer("ana", 1))
    id = post(firm, listing_at(1, "07:00"))
    hire(firm, ana, id)
    wait(1h)
    since = checkpoint()
    if each(true, false) { declare(ana, "Banco Águia") }
    edited = CaseNotes { ..usual_notes, instructions: "Fight on." }
    _ = firm.send(Server.hearings.change_notes(id, Edit.of(usual_notes, edited)))
    expect mail_to("ana", since) == [
      "The case notes were updated.",
      "Campinas, SP",
      "2027-03-01, 07:00–08:00 local time",
      "https://app.example/updates",
    ]
    expect mail_to("admin", since).is_empty()
  })
}

test "a coordinator who has left the firm isn't mailed about the hearings that they posted" {
  play(() => {
    (firm, ana, (carla, carla_id)) =
      (open_firm(), ready_lawyer("ana", 1), invited("carla", :coordinator))
    hire(firm, ana, post(carla, listing_at(2, "09:00")))
    firm.send(Server.people.set_role(carla_id, :lawyer))
    since = checkpoint()
    declare(ana, "Banco Águia")
    expect mail_to("carla", since).is_empty()
  })
}

test "a lawyer who is released after an outage of the mail isn't then told that they're hired" {
  play(() => {
    (firm, ana) = (open_firm(), ready_lawyer("ana", 1))
    (id, since) = (post(firm, listing_at(2, "09:00")), checkpoint())
    set_peer("smtp", :down)
    hire(firm, ana, id)
    wait(20m)
    set_peer("smtp", :ok)
    firm.send(Server.endings.release(situation(firm, id)))
    wait(30m)
    expect mail_to("ana", since)[0] == "You're no longer hired."
  })
}
