import server/scenarios {
  Behavior, PeerResponse, TestClient, checkpoint, kill, last_as_reply, set_peer, set_peer_behavior,
  start, wait,
}
import ../share/listing { Minutes }
import ./conflicts
import ./dossier
import ./helpers/accounts { id_of, invited, signed_in }
import ./helpers/inbox { count_mails, mail_to }
import ./helpers/uploads { adding_papers }
import ./helpers/world {
  Ending, bring_about, cancel, company_id, declare, edit_notes, hire, listing_at, open_firm,
  open_with_lawyers, post, ready_lawyer, release, rescheduling_to, step_down, time_of, usual_report,
  wait_until, with_ana_hired,
}
import ./main { play }
import ./people
import ./rows/profile { OabNumber }
import ./settling
import ./updates

with scenarios

test "a lawyer is mailed that they're hired, with nothing of the case, despite a restart" {
  play(() => {
    (firm, ana) = (open_firm(), ready_lawyer("ana", 1))
    since = checkpoint()
    hire(firm, ana, post(firm, listing_at(2, "09:00")))
    kill()
    start([])
    expect mail_to("ana", since) == [
      "You're hired.",
      "Campinas, SP",
      "2027-03-02, 09:00–10:00 local time",
      "https://app.example/updates",
    ]
  })
}

test "a conflict is mailed just as stepping down is" {
  play(() => {
    ((firm, ana, _, id), since) = (with_ana_hired(), checkpoint())
    bring_about(each(Ending.listed_conflict, :stepped_down), firm, ana, id)
    expect mail_to("ana", since)[0] == "You're no longer hired."
    expect mail_to("admin", since) == [
      "A lawyer stepped down.",
      "Campinas, SP",
      "2027-03-02, 09:00–10:00 local time",
      "https://app.example/hearings/{id}",
    ]
  })
}

// If this mail stopped, the firm could tell the conflict from its own mail relay.
test "an edit to the notes of a hearing that has begun is mailed alike, conflict or not" {
  play(() => {
    (firm, ana) = (open_firm(), ready_lawyer("ana", 1))
    id = post(firm, listing_at(1, "07:00"))
    hire(firm, ana, id)
    wait(1h)
    since = checkpoint()
    if each(true, false) { declare(ana, "Banco Águia S.A.") }
    edit_notes(firm, id)
    expect mail_to("ana", since) == [
      "The case notes were updated.",
      "Campinas, SP",
      "2027-03-01, 07:00–08:00 local time",
      "https://app.example/updates",
    ]
    expect mail_to("admin", since).is_empty()
  })
}

test "a coordinator who has left the firm isn't mailed about the hearings that they posted" {
  play(() => {
    (firm, ana, (carla, carla_id)) =
      (open_firm(), ready_lawyer("ana", 1), invited("carla", :coordinator))
    hire(firm, ana, post(carla, listing_at(2, "09:00")))
    firm.send(Server.people.set_role(carla_id, :lawyer))
    since = checkpoint()
    declare(ana, "Banco Águia S.A.")
    expect mail_to("carla", since).is_empty()
  })
}

test "each enabled admin hears that a lawyer stepped down, just if the poster is disabled" {
  is_disabled = each(true, false)
  play(() => {
    (firm, bia, (carla, carla_id)) =
      (open_firm(), ready_lawyer("bia", 2), invited("carla", :coordinator))
    _ = invited("dora", :admin)
    firm.send(Server.people.set_disabled(invited("edu", :admin).1, true))
    id = post(carla, listing_at(2, "09:00"))
    hire(carla, bia, id)
    if is_disabled { firm.send(Server.people.set_disabled(carla_id, true)) }
    since = checkpoint()
    step_down(bia, id)
    wait(1h)
    counts =
      ["admin", "dora", "edu", "carla"].map(it => count_mails(it, "A lawyer stepped down", since))
    expect counts == if is_disabled { [1, 1, 0, 0] } else { [0, 0, 0, 1] }
  })
}

type News = stepped_down | listed_conflict | reported
type Fate = stays | disabled | demoted
data Leaving { fate: Fate, is_before_news: Bool }

fn leave(firm: TestClient, id: Str, fate: Fate) {
  match fate {
    :stays => {}
    :disabled => firm.send(Server.people.set_disabled(id, true))
    :demoted => firm.send(Server.people.set_role(id, :lawyer))
  }
}

// The relay is down when the news comes, so people can also leave while their mail is waiting.
test "whoever leaves, the firm's mail reaches the poster or else each admin, once" (
  news: News,
  poster: Leaving,
  is_poster_admin: Bool,
  other_admin: Leaving,
  has_crash: Bool,
) {
  set_time_limit(5m)
  play(() => {
    (firm, ana) = (open_firm(), ready_lawyer("ana", 1))
    (carla, carla_id) = invited("carla", if is_poster_admin { :admin } else { :coordinator })
    leavers = [(carla_id, poster), (invited("dora", :admin).1, other_admin)]
    _ = invited("edu", :coordinator)
    id = post(carla, listing_at(1, "07:00"))
    hire(carla, ana, id)
    wait(if news is :reported { 1h } else { 1m })

    set_peer("smtp", :down)
    for (who, leaving) in leavers.filter(it => it.1.is_before_news) {
      leave(firm, who, leaving.fate)
    }

    match news {
      :stepped_down => step_down(ana, id)
      :listed_conflict => declare(ana, "Banco Águia S.A.")
      :reported => ana.send(Server.settling.report(id, usual_report))
    }

    wait(5m)
    for (who, leaving) in leavers.filter(it => not it.1.is_before_news) {
      leave(firm, who, leaving.fate)
    }

    if has_crash {
      kill()
      start([])
    }

    since = checkpoint()
    set_peer("smtp", :ok)
    wait(1h)
    headline = if news is :reported { "A report has come in" } else { "A lawyer stepped down" }
    expect ["carla", "admin", "dora", "edu"].map(it => count_mails(it, headline, since))
      == match (poster.fate, other_admin.fate) {
        (:stays, _) => [1, 0, 0, 0]
        (_, :stays) => [0, 1, 1, 0]
        else => [0, 1, 0, 0]
      }
  })
}

test "a mail that's waiting for the only admin goes to the one who replaces them" {
  play(() => {
    (firm, ana, (carla, carla_id), (_, dora_id)) = (
      open_firm(),
      ready_lawyer("ana", 1),
      invited("carla", :coordinator),
      invited("dora", :coordinator),
    )
    id = post(carla, listing_at(2, "09:00"))
    hire(carla, ana, id)
    leave(firm, carla_id, :disabled)
    wait(1m)
    set_peer("smtp", :down)
    step_down(ana, id)
    wait(20m)
    firm.send(Server.people.set_role(dora_id, :admin))
    leave(signed_in("dora"), id_of(firm, "admin"), :disabled)

    since = checkpoint()
    set_peer("smtp", :ok)
    wait(1h)
    expect ["admin", "dora"].map(it => count_mails(it, "A lawyer stepped down", since)) == [0, 1]
  })
}

test "a lawyer who is released after an outage of the mail isn't then told that they're hired" {
  play(() => {
    (firm, ana) = (open_firm(), ready_lawyer("ana", 1))
    (id, since) = (post(firm, listing_at(2, "09:00")), checkpoint())
    set_peer("smtp", :down)
    hire(firm, ana, id)
    wait(20m)
    set_peer("smtp", :ok)
    release(firm, id)
    wait(30m)
    expect mail_to("ana", since)[0] == "You're no longer hired."
  })
}

test "a mail doesn't set out while the relay is still taking that lawyer's last" {
  play(() => {
    (firm, ana) = (open_firm(), ready_lawyer("ana", 1))
    (id, since) = (post(firm, listing_at(2, "09:00")), checkpoint())
    set_peer("smtp", :slow(10s))
    hire(firm, ana, id)
    wait(1s)
    set_peer("smtp", :ok)
    release(firm, id)
    wait(5s)
    expect not since.outgoing_calls("MAIL ana").any(it => it.contains("no longer hired"))
    expect mail_to("ana", since)[0] == "You're no longer hired."
  })
}

// After a pause, the first mail's next try comes after the second's.
test "every mail that was waiting gives a rescheduled hearing's newest time" {
  pause = each(0m, 20m)
  play(() => {
    (firm, ana, _, id) = with_ana_hired()
    set_peer("smtp", :down)
    edit_notes(firm, id)
    firm.send(rescheduling_to(firm, id, 2, "15:00"))
    wait(pause)
    firm.send(rescheduling_to(firm, id, 2, "16:00"))
    expect ana.send(Server.updates.list())[..2]
        .map(it => "{it.was?.hours() else ""} {it.listing.hours()}")
      == ["15:00–16:00 16:00–17:00", "09:00–10:00 15:00–16:00"]

    since = checkpoint()
    set_peer("smtp", :ok)
    wait(1h)
    mails = since.outgoing_calls("MAIL ana").map(it => last_as_reply([it]).body)
    expect mails
        .map(it => it.lines().filter(line => line.contains("local time")).join(" / "))
        .sorted()
      == [
        "2027-03-02, 16:00–17:00 local time",
        "New time: 2027-03-02, 16:00–17:00 local time / Old time: 2027-03-02, 09:00–10:00 local time",
        "New time: 2027-03-02, 16:00–17:00 local time / Old time: 2027-03-02, 15:00–16:00 local time",
      ]
  })
}

test "a waiting mail isn't sent to say that a hearing has moved to the time that it had" {
  play(() => {
    (firm, _, _, id) = with_ana_hired()
    set_peer("smtp", :down)
    for start in ["15:00", "09:00"] { firm.send(rescheduling_to(firm, id, 2, start)) }
    wait(1m)
    since = checkpoint()
    set_peer("smtp", :ok)
    wait(1h)
    expect count_mails("ana", "Rescheduled", since) == 1
    expect mail_to("ana", since)[2] == "New time: 2027-03-02, 09:00–10:00 local time"
  })
}

test "a waiting mail tells a lawyer who was released nothing of the next one's new time" {
  play(() => {
    (firm, _, bia, id) = with_ana_hired()
    set_peer("smtp", :down)
    release(firm, id)
    hire(firm, bia, id)
    firm.send(rescheduling_to(firm, id, 9, "14:00"))
    since = checkpoint()
    set_peer("smtp", :ok)
    wait(1h)
    expect mail_to("ana", since)[..3]
      == ["You're no longer hired.", "Campinas, SP", "2027-03-02, 09:00–10:00 local time"]
  })
}

// The endings that leave the lawyer's account and the directory as they were.
type PlainEnding = Ending where it is :released | :canceled | :stepped_down | :listed_conflict

// A conflict is taken off the list again, so that the lawyer can be hired afresh.
fn end_hiring(ending: PlainEnding, firm: TestClient, lawyer: TestClient, id: Str) {
  bring_about(ending, firm, lawyer, id)
  if ending is :listed_conflict {
    lawyer.send(Server.conflicts.remove(company_id(lawyer, "Voa Milhas")))
  }
}

type Change = edit_notes | postpone | bring_forward

// A hearing that has no lawyer is filled, whichever of these is drawn.
type Step = end(PlainEnding) | change(Change)
type Relay = working | down | slow
type Pause = Int where 0 <= it <= 20  // in minutes
type Steps = List<(Step, Relay, Pause)> where 2 <= it.size <= 6

test "whatever the relay does, a lawyer's last mail is right about whether and when they're hired" (
  steps: Steps,
) {
  set_time_limit(5m)
  play(() => {
    (firm, ana) = (open_firm(), ready_lawyer("ana", 1))
    (id, since) = (post(firm, listing_at(2, "09:00"), "Voa Aérea"), checkpoint())
    var is_hired = false
    for (step, relay, pause) in steps {
      set_peer("smtp", response_of(relay), optional: true)
      match step {
        _ if not is_hired => hire(firm, ana, id)
        :end(ending) => end_hiring(ending, firm, ana, id)
        :change(change) => make(change, firm, id)
      }

      is_hired = not is_hired or step is :change(_)
      if firm.send(Server.dossier.get(id)).phase is :canceled { break }
      wait(1m * pause)
    }

    set_peer("smtp", :ok, optional: true)
    wait(30m)
    last = mail_to("ana", since)
    expect (last[0] is "You're hired." | "The case notes were updated." | "Rescheduled.")
      == is_hired
    expect last[2].contains(firm.send(Server.dossier.get(id)).terms.listing.day_and_hours())
  })
}

fn response_of(relay: Relay) -> PeerResponse {
  match relay {
    :working => :ok
    :down => :down
    :slow => :slow(10s)
  }
}

fn make(change: Change, firm: TestClient, id: Str) {
  if change is :edit_notes { return edit_notes(firm, id) }
  day = firm.send(Server.dossier.get(id)).terms.listing.day.day
  firm.send(rescheduling_to(firm, id, if change is :postpone { day + 1 } else { 2 }, "09:00"))
}

// ## A relay that refuses a mail

// The relay gives this answer to one address, until it's set to `:ok`.
fn refuse(name: Str, code: Int) {
  set_peer_behavior("smtp", Behavior { response: :status(code), path: "{name}@example.com" })
}

test "a new time reaches a mailbox that was full for two days, and holds up nobody else's mail" {
  (code, has_restart) = (each(552, 550), each(false, true))
  play(() => {
    (firm, _, bia, id) = with_ana_hired(listing_at(20, "09:00"))
    since = checkpoint()
    refuse("ana", code)
    firm.send(rescheduling_to(firm, id, 15, "15:00"))
    wait(24h)
    hire(firm, bia, post(firm, listing_at(21, "09:00")))
    wait(1s)
    expect count_mails("bia", "You're hired", since) == 1
    if has_restart {
      kill()
      start([])
    }

    wait(24h)
    expect mail_to("ana", since).is_empty()
    set_peer("smtp", :ok)
    wait(1h)
    expect since.outgoing_calls("MAIL ana").size == 1
    expect mail_to("ana", since) == [
      "Rescheduled.",
      "Campinas, SP",
      "New time: 2027-03-15, 15:00–16:00 local time",
      "Old time: 2027-03-20, 09:00–10:00 local time",
      "https://app.example/updates",
    ]
  })
}

table Notice   | reader: Str | headline: Str {
  hired        | "ana"       | "You're hired"
  rescheduled  | "ana"       | "Rescheduled"
  notes_edited | "ana"       | "The case notes were updated"
  papers_added | "ana"       | "The case files were updated"
  released     | "ana"       | "You're no longer hired"
  canceled     | "ana"       | "Canceled"
  stepped_down | "admin"     | "A lawyer stepped down"
}

fn give(notice: Notice, firm: TestClient, ana: TestClient, id: Str) {
  match notice {
    :hired => hire(firm, ana, post(firm, listing_at(10, "09:00")))
    :rescheduled => make(:postpone, firm, id)
    :notes_edited => edit_notes(firm, id)
    :papers_added => firm.send(adding_papers(id, ["a.pdf"]))
    :released => release(firm, id)
    :canceled => cancel(firm, id)
    :stepped_down => step_down(ana, id)
  }
}

// A relay's usual ways to say "not now", "not you" and "not that address".
const usual_refusals = [421, 450, 452, 530, 535, 550, 551, 552, 553, 554]

type Refusal = Int where 400 <= it <= 599
type Hours = Int where 0 <= it <= 71

// Bia's mail sets out just after the first refusal, when a pause for everyone would have begun.
fn expect_mail_to_survive(notice: Notice, code: Int, refused_for: Duration, has_restart: Bool) {
  play(() => {
    (firm, ana, bia, id) = with_ana_hired(listing_at(20, "09:00"))
    since = checkpoint()
    refuse(notice.reader, code)
    give(notice, firm, ana, id)
    wait(1s)
    hire(firm, bia, post(firm, listing_at(21, "09:00")))
    wait(1s)
    expect count_mails("bia", "You're hired", since) == 1
    if has_restart {
      kill()
      start([])
    }

    wait(refused_for)
    expect count_mails(notice.reader, notice.headline, since) == 0
    set_peer("smtp", :ok)
    wait(1h)
    expect count_mails(notice.reader, notice.headline, since) == 1
  })
}

test "whatever the relay answers, any mail arrives once it's taken, and nobody else's waits" (
  notice: Notice,
  code: Refusal,
  hours: Hours,
  has_restart: Bool,
) {
  set_time_limit(5m)
  expect_mail_to_survive(notice, code, 1h * hours, has_restart)
}

test "a mail outlasts each usual refusal, until the last minute of the third day" {
  set_time_limit(5m)
  expect_mail_to_survive(:rescheduled, each(usual_refusals), 72h - 1m, false)
}

test "many mails that are being refused hold up nobody else's" {
  code = each(421, 530, 552)
  play(() => {
    (firm, bia) = (open_firm(), ready_lawyer("bia", 1))
    for day in 2..14 {
      lawyer = ready_lawyer("lawyer{day}", OabNumber(day))
      refuse(lawyer.name, code)
      hire(firm, lawyer, post(firm, listing_at(day, "09:00")))
    }

    since = checkpoint()
    hire(firm, bia, post(firm, listing_at(20, "09:00")))
    wait(1s)
    expect since.outgoing_calls("MAIL").size == 1 and count_mails("bia", "You're hired", since) == 1
  })
}

test "a mail that has been refused for over three days is given up, and that's logged" {
  play(() => {
    (firm, _, _, id) = with_ana_hired(listing_at(20, "09:00"))
    since = checkpoint()
    refuse("ana", 552)
    firm.send(rescheduling_to(firm, id, 15, "15:00"))
    wait(71h)
    expect not since.was_logged("gave up on")
    wait(2h)
    expect since.was_logged("gave up on")
    set_peer("smtp", :ok)
    wait(1h)
    expect mail_to("ana", since).is_empty()
  })
}

// ## The mail that ends a hiring

test "a lawyer who is released is given each time that the hiring had, and the next lawyer isn't" {
  play(() => {
    (firm, _, bia, id) = with_ana_hired(listing_at(20, "09:00"))
    set_peer("smtp", :down)
    for day in [22, 20, 25] { firm.send(rescheduling_to(firm, id, day, "09:00")) }
    release(firm, id)
    wait(1m)
    since = checkpoint()
    set_peer("smtp", :ok)
    wait(1h)
    expect since.outgoing_calls("MAIL ana").size == 1
    expect mail_to("ana", since) == [
      "You're no longer hired.",
      "Campinas, SP",
      "2027-03-25, 09:00–10:00 local time",
      "Old time: 2027-03-20, 09:00–10:00 local time",
      "Old time: 2027-03-22, 09:00–10:00 local time",
      "https://app.example/updates",
    ]

    hire(firm, bia, id)
    cancel(firm, id)
    expect mail_to("bia", since) == [
      "Canceled.",
      "Campinas, SP",
      "2027-03-25, 09:00–10:00 local time",
      "https://app.example/updates",
    ]
  })
}

test "being taken off at a rescheduling is mailed with both times, just as stepping down is" {
  has_conflict = each(true, false)
  play(() => {
    (firm, ana, _, id) = with_ana_hired(listing_at(1, "09:00"))
    wait_until(1, "09:30")
    if has_conflict { declare(ana, "Voa Aérea") }
    since = checkpoint()
    firm.send(rescheduling_to(firm, id, 18, "14:00"))
    if not has_conflict { step_down(ana, id) }
    expect mail_to("ana", since) == [
      "You're no longer hired.",
      "Campinas, SP",
      "2027-03-18, 14:00–15:00 local time",
      "Old time: 2027-03-01, 09:00–10:00 local time",
      "https://app.example/updates",
    ]
    expect since.outgoing_calls("MAIL ana").last()?.header("subject")
      == "You're no longer hired: the hearing on 2027-03-18"
    expect mail_to("admin", since) == [
      "A lawyer stepped down.",
      "Campinas, SP",
      "2027-03-18, 14:00–15:00 local time",
      "https://app.example/hearings/{id}",
    ]
  })
}

// There are few of these, so that a hearing often comes back to one.
table Slot | day: Int | start: Str | minutes: Minutes {
  posted   | 20       | "09:00"    | 60
  longer   | 20       | "09:00"    | 90
  later    | 25       | "09:00"    | 60
  earlier  | 15       | "15:00"    | 60
}

type Slots = List<Slot> where it.size <= 5
data Hiring { is_anas: Bool, relay: Relay, slots: Slots, ending: PlainEnding }
type Hirings = List<Hiring> where 1 <= it.size <= 3

test "however a hiring ends, its last mail has every time that it had, once, and no other" (
  hirings: Hirings,
) {
  set_time_limit(5m)
  play(() => {
    (firm, ana, bia) = open_with_lawyers()
    (id, since) = (post(firm, listing_at(20, "09:00"), "Voa Aérea"), checkpoint())
    var expected = Map<Text, List<Text>>()  // by lawyer
    for hiring in hirings {
      lawyer = if hiring.is_anas { copy ana } else { copy bia }
      set_peer("smtp", response_of(hiring.relay), optional: true)
      hire(firm, lawyer, id)
      var times = Set.of([time_of(firm, id)])
      for slot in hiring.slots {
        firm.send(rescheduling_to(firm, id, slot.day, slot.start, slot.minutes))
        times.add(time_of(firm, id))
      }

      end_hiring(hiring.ending, firm, lawyer, id)
      last = time_of(firm, id)
      headline = if hiring.ending is :canceled { "Canceled." } else { "You're no longer hired." }
      var lines: List<Text> = [headline, "Campinas, SP", "{last} local time"]
      for time in times {
        if time != last { lines.push("Old time: {time} local time") }
      }

      lines.push("https://app.example/updates")
      expected[lawyer.name] = lines
      if hiring.ending is :canceled { break }
    }

    set_peer("smtp", :ok, optional: true)
    wait(30m)
    for name, lines in expected { expect mail_to(name, since) == lines }
  })
}
