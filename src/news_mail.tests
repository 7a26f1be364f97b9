import calls { Edit }
import server/scenarios {
  Checkpoint, PeerResponse, TestClient, checkpoint, kill, last_as_reply, set_peer, start, wait,
}
import ./main { play }
import ./people { invited }
import ./world {
  assignment, declare, hire, listing_at, open_firm, post, ready_lawyer, situation, usual_notes,
}
import ./endings
import ./hearings
import ./rows/hearing { CaseNotes }
import ./dossier

with scenarios

// The lines of the newest mail to someone, if they've had one.
fn mail_to(name: Str, since: Checkpoint) -> List<Text> {
  wait(1m)
  sent = since.outgoing_calls("MAIL {name}@example.com")
  if sent.is_empty() { return [] }
  last_as_reply(sent).body.lines().filter(line => not line.is_blank()).map(line => Text(line))
}

test "a lawyer is mailed that they're hired, with nothing of the case, despite a restart" {
  play(() => {
    (firm, ana) = (open_firm(), ready_lawyer("ana", 1))
    since = checkpoint()
    hire(firm, ana, post(firm, listing_at(2, "09:00")))
    kill()
    start([])
    expect mail_to("ana", since) == [
      "You're hired.",
      "Campinas, SP",
      "2027-03-02, 09:00–10:00 local time",
      "https://app.example/updates",
    ]
  })
}

test "a conflict is mailed just as stepping down is" {
  play(() => {
    (firm, ana) = (open_firm(), ready_lawyer("ana", 1))
    id = post(firm, listing_at(2, "09:00"))
    hire(firm, ana, id)
    since = checkpoint()
    if each(true, false) {
      declare(ana, "Banco Águia")
    } else {
      ana.send(Server.endings.step_down(assignment(ana, id)))
    }

    expect mail_to("ana", since)[0] == "You're no longer hired."
    expect mail_to("admin", since) == [
      "A lawyer stepped down.",
      "Campinas, SP",
      "2027-03-02, 09:00–10:00 local time",
      "https://app.example/hearings/{id}",
    ]
  })
}

// If this mail stopped, the firm could tell the conflict from its own mail relay.
test "an edit to the notes of a hearing that has begun is mailed alike, conflict or not" {
  play(() => {
    (firm, ana) = (open_firm(), ready_lawyer("ana", 1))
    id = post(firm, listing_at(1, "07:00"))
    hire(firm, ana, id)
    wait(1h)
    since = checkpoint()
    if each(true, false) { declare(ana, "Banco Águia") }
    edited = CaseNotes { ..usual_notes, instructions: "Fight on." }
    _ = firm.send(Server.hearings.change_notes(id, Edit.of(usual_notes, edited)))
    expect mail_to("ana", since) == [
      "The case notes were updated.",
      "Campinas, SP",
      "2027-03-01, 07:00–08:00 local time",
      "https://app.example/updates",
    ]
    expect mail_to("admin", since).is_empty()
  })
}

test "a coordinator who has left the firm isn't mailed about the hearings that they posted" {
  play(() => {
    (firm, ana, (carla, carla_id)) =
      (open_firm(), ready_lawyer("ana", 1), invited("carla", :coordinator))
    hire(firm, ana, post(carla, listing_at(2, "09:00")))
    firm.send(Server.people.set_role(carla_id, :lawyer))
    since = checkpoint()
    declare(ana, "Banco Águia")
    expect mail_to("carla", since).is_empty()
  })
}

fn count_mails(name: Str, headline: Str, since: Checkpoint) -> Int {
  since.outgoing_calls("MAIL {name}@example.com").count(it => it.contains(headline))
}

test "each enabled admin hears that a lawyer stepped down, just if the poster is disabled" {
  is_disabled = each(true, false)
  play(() => {
    (firm, bia, (carla, carla_id)) =
      (open_firm(), ready_lawyer("bia", 2), invited("carla", :coordinator))
    _ = invited("dora", :admin)
    firm.send(Server.people.set_disabled(invited("edu", :admin).1, true))
    id = post(carla, listing_at(2, "09:00"))
    hire(carla, bia, id)
    if is_disabled { firm.send(Server.people.set_disabled(carla_id, true)) }
    since = checkpoint()
    bia.send(Server.endings.step_down(assignment(bia, id)))
    wait(1h)
    counts =
      ["admin", "dora", "edu", "carla"].map(it => count_mails(it, "A lawyer stepped down", since))
    expect counts == if is_disabled { [1, 1, 0, 0] } else { [0, 0, 0, 1] }
  })
}

test "a lawyer who is released after an outage of the mail isn't then told that they're hired" {
  play(() => {
    (firm, ana) = (open_firm(), ready_lawyer("ana", 1))
    (id, since) = (post(firm, listing_at(2, "09:00")), checkpoint())
    set_peer("smtp", :down)
    hire(firm, ana, id)
    wait(20m)
    set_peer("smtp", :ok)
    firm.send(Server.endings.release(situation(firm, id)))
    wait(30m)
    expect mail_to("ana", since)[0] == "You're no longer hired."
  })
}

test "a mail doesn't set out while the relay is still taking that lawyer's last" {
  play(() => {
    (firm, ana) = (open_firm(), ready_lawyer("ana", 1))
    (id, since) = (post(firm, listing_at(2, "09:00")), checkpoint())
    set_peer("smtp", :slow(10s))
    hire(firm, ana, id)
    wait(1s)
    set_peer("smtp", :ok)
    firm.send(Server.endings.release(situation(firm, id)))
    wait(5s)
    expect not since.outgoing_calls("MAIL ana").any(it => it.contains("no longer hired"))
    expect mail_to("ana", since)[0] == "You're no longer hired."
  })
}

// A hearing that has no lawyer is filled, whichever of these is drawn.
type Move = release | step_down | edit_notes | cancel
type Relay = working | down | slow
type Pause = Int where 0 <= it <= 20  // in minutes
type Moves = List<(Move, Relay, Pause)> where 2 <= it.size <= 6

test "whatever the relay does, a lawyer's last mail is right about whether they're hired" (
  moves: Moves,
) {
  set_time_limit(5m)
  play(() => {
    (firm, ana) = (open_firm(), ready_lawyer("ana", 1))
    (id, since) = (post(firm, listing_at(2, "09:00")), checkpoint())
    var is_hired = false
    for (move, relay, pause) in moves {
      set_peer("smtp", response_of(relay), optional: true)
      if is_hired { make(move, firm, ana, id) } else { hire(firm, ana, id) }
      is_hired = not is_hired or move is :edit_notes
      if firm.send(Server.dossier.get(id)).phase is :canceled { break }
      wait(1m * pause)
    }

    set_peer("smtp", :ok, optional: true)
    wait(30m)
    last = copy mail_to("ana", since)[0]
    expect (last is "You're hired." | "The case notes were updated.") == is_hired
  })
}

fn response_of(relay: Relay) -> PeerResponse {
  match relay {
    :working => :ok
    :down => :down
    :slow => :slow(10s)
  }
}

fn make(move: Move, firm: TestClient, lawyer: TestClient, id: Str) {
  match move {
    :release => firm.send(Server.endings.release(situation(firm, id)))
    :step_down => lawyer.send(Server.endings.step_down(assignment(lawyer, id)))
    :cancel => firm.send(Server.endings.cancel(situation(firm, id)))
    :edit_notes => {
      notes = firm.send(Server.dossier.get(id)).notes
      edited = CaseNotes { ..notes, court: if notes.court == "1st" { "2nd" } else { "1st" } }
      _ = firm.send(Server.hearings.change_notes(id, Edit.of(notes, edited)))
    }
  }
}
