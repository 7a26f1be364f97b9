// The mail that tells someone of an event that they mustn't miss. It has no more about a hearing
// than the board does, since the firm can't take a mail back.
import error
import json { Json }
import smtp
import server/backend { Tx }
import server/jobs
import server/mail
import server/members { Member }
import ../share/listing { Listing }
import ./mail_settings { Mailer }
import ./roles
import ./rows/event { Event, Happening }
import ./rows/hearing { Hearing }
import ./state { database, State }

type Audience = lawyer | coordinator
Audience is Json { is_saved = true }

// `admin_ids` has the admins that it's been passed on to, so that none is sent it again.
data Letter { event_id: Text, to_id: Text, audience: Audience, admin_ids: List<Text> = [] }
Letter is Json { is_saved = true }

data Letters {}

Letters is jobs.Queue {
  name = "letters"
  Value = Letter
}

const files_updated = "The case files were updated"

// The firm runs the mail relay, so a conflict is mailed just as stepping down is.
table subject(audience: Audience, what: Happening) -> Str? {
  :lawyer      | :hired                                    => "You're hired"
  :lawyer      | :rescheduled(_)                           => "Rescheduled"
  :lawyer      | :notes_edited                             => "The case notes were updated"
  :lawyer      | :papers_added or :paper_removed           => files_updated
  :lawyer      | :delegation_added or :delegation_replaced => files_updated
  :lawyer      | :delegation_removed                       => files_updated
  :lawyer      | :released or :stepped_down or :conflicted => "You're no longer hired"
  :lawyer      | :canceled                                 => "Canceled"
  :lawyer      | :paid                                     => "Your fee was paid"
  :coordinator | :stepped_down or :conflicted              => "A lawyer stepped down"
  :coordinator | :reported                                 => "A report has come in"
  :coordinator | :minutes_added                            => "Minutes have come in"
  _            | _                                         => none
}

// The coordinator who hears is the one who posted the hearing, unless they have left. They hear of
// minutes only if those come after the report.
pub fn queue(edit tx: Tx, event_id: Str, event: Event, hearing: Hearing) {
  if event.what is :minutes_added and hearing.stage is not :done(_) { return }
  if event.lawyer_id is some(lawyer_id) and subject(:lawyer, event.what) is not none {
    Letters {}.add(edit tx, lawyer_id, Letter { event_id, to_id: lawyer_id, audience: :lawyer })
  }

  if subject(:coordinator, event.what) is not none {
    Letters {}.add(edit tx, hearing.posted_by, Letter {
      event_id,
      to_id: hearing.posted_by,
      audience: :coordinator,
    })
  }
}

// Sends the mail until the server stops. account_mail logs what's wrong with the settings.
pub fn send_queued() {
  (mailer, site_url) = (mail_settings.mailer(), mail_settings.site_url()) catch _ { return }

  // Each person's go one at a time, so that a slow one isn't overtaken once it's on its way.
  options = jobs.Options { give_up: :after(72h), max_concurrent_per_owner: 1 }
  Letters {}.run(
    database,
    :exact,  // Under `:one_peer`, the relay's answer to one letter can pause them all.
    job => deliver(mailer, site_url, job.value),
    (_, tx, letter, delivery) => {
      if delivery is :reader_has_left { pass_to_admins(edit tx, letter) }
    },
    options: options,
  )
}

type Delivery = done | reader_has_left

// Someone who has left the firm hears no more of its hearings. That's asked at each try, since they
// may leave while a letter waits.
fn deliver(mailer: Mailer, site_url: Href, letter: Letter) -> Delivery {
  member = database.members().get(letter.to_id)
  is_at_work = member is some(reader) and not reader.disabled and roles.is_firm(reader.role)
  if letter.audience is :coordinator and not is_at_work { return :reader_has_left }
  if member is some(reader) { send(mailer, site_url, letter, reader) }
  :done
}

fn pass_to_admins(edit tx: Tx, letter: Letter) {
  admins = tx.members.list().items.filter(it => roles.is_admin(it.role) and not it.disabled)
  new_ids = admins.map(admin => admin.id).filter(id => not letter.admin_ids.has(id))
  admin_ids = letter.admin_ids + new_ids
  for id in new_ids {
    Letters {}.add(edit tx, id, Letter { ..letter, to_id: id, admin_ids: copy admin_ids })
  }
}

fn send(mailer: Mailer, site_url: Href, letter: Letter, member: Member) {
  event = database.state().events.get(letter.event_id) else panic("history is never rewritten")
  listing = match letter.audience {
    :lawyer => listing_for_lawyer(database.state(), letter.event_id, event) else return
    :coordinator => event.listing
  }

  headline = subject(letter.audience, event.what) else return
  address =
    smtp.Address.parse_international(member.name) else fail jobs.give_up(error.other("bad address"))
  link: Href = match letter.audience {
    :lawyer => "{site_url}/updates"
    :coordinator => "{site_url}/hearings/{event.hearing_id}"
  }

  var times: Text = "{listing.day_and_hours()} local time"
  if event.what is :rescheduled(was) {
    times = "New time: {times}\nOld time: {was.day_and_hours()} local time"
  } else if letter.audience is :lawyer and ends_hiring(event.what) {
    for time in old_times(database.state(), letter.event_id, event) {
      times.add("\nOld time: {time} local time")
    }
  }

  message = smtp.Mail {
    sender: smtp.Mailbox { name: "Stand-In", address: mailer.sender },
    to: [smtp.Mailbox { name: "", address }],
    subject: "{headline}: the hearing on {listing.day}",
    text: "{headline}.\n\n{listing.place()}\n{times}\n\n{link}\n",
  }

  with mail.Transport = mailer.relay { require_taken(mail.try_send("", message)) }
}

// A relay words a full mailbox as it does a bad address, at which `require_sent` would give up.
fn require_taken(verdict: error.Verdict<Text>) {
  if verdict is :give_up(refusal, _) { fail error.other("{refusal}") }
  jobs.require_sent(verdict)
}

// Letters are retried in any order, so any one could be the last that a lawyer reads. This gives
// the hearing at the newest time that they've been told of, or none if the letter is out of date.
fn listing_for_lawyer(db: State, event_id: Str, event: Event) -> Listing? {
  since = db.events.all_with_key(it => it.hearing, event.hearing_id).after(event_id).values()
  own = since.filter(later => later.lawyer_id == event.lawyer_id)
  if own.any(later => later.what is :hired or ends_hiring(later.what)) { return none }

  listing = own.last_where(later => later.what is :rescheduled(_))?.listing else event.listing
  if event.what == :rescheduled(listing) { none } else { some(listing) }
}

fn ends_hiring(what: Happening) -> Bool {
  what is :released | :stepped_down | :conflicted | :canceled
}

// The other times that a hearing had during the hiring that has ended, in the order that it first
// had them. The letters about those may have been dropped, so its lawyer could know it by any one.
fn old_times(db: State, ending_id: Str, ending: Event) -> List<Text> {
  events = db.events.all_with_key(it => it.hearing, ending.hearing_id).before(ending_id).values()
  start = events.find_last_where(it => it.what is :hired) else panic("every hiring is recorded")
  timed = events[start..].filter(it => it.what is :hired | :rescheduled(_))
  times = Set.of(timed.map(it => it.listing.day_and_hours()))
  times.keys().filter(time => time != ending.listing.day_and_hours())
}
