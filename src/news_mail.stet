// The mail that tells someone of an event that they mustn't miss: who gets it, and how it's sent.
// src/mail_text.stet has what it says.
import error
import json { Json }
import smtp
import server/backend { Tx }
import server/jobs
import server/mail
import server/members { Member }
import ./mail_settings { Mailer }
import ./mail_text { MailText }
import ./roles
import ./rows/event { Event }
import ./rows/hearing { Hearing }
import ./state { database, State }
import ./wording

type Audience = lawyer | coordinator
Audience is Json { is_saved = true }

// `admin_ids` has the admins that it's been passed on to, so that none is sent it again.
data Letter { event_id: Text, to_id: Text, audience: Audience, admin_ids: List<Text> = [] }
Letter is Json { is_saved = true }

data Letters {}

Letters is jobs.Queue {
  name = "letters"
  Value = Letter
}

// The coordinator who hears is the one who posted the hearing, unless they have left. They hear of
// minutes only if those come after the report.
pub fn queue(edit tx: Tx, event_id: Str, event: Event, hearing: Hearing) {
  if event.what is :minutes_added and hearing.stage is not :done(_) { return }
  if event.lawyer_id is some(lawyer_id) and wording.for_lawyer(event.what).headline is not none {
    Letters {}.add(edit tx, lawyer_id, Letter { event_id, to_id: lawyer_id, audience: :lawyer })
  }

  if wording.headline_for_coordinator(event.what) is not none {
    Letters {}.add(edit tx, hearing.posted_by, Letter {
      event_id,
      to_id: hearing.posted_by,
      audience: :coordinator,
    })
  }
}

// Sends the mail until the server stops. account_mail logs what's wrong with the settings.
pub fn send_queued() {
  (mailer, site_url) = (mail_settings.mailer(), mail_settings.site_url()) catch _ { return }

  // Each person's go one at a time, so that a slow one isn't overtaken once it's on its way.
  options = jobs.Options { give_up: :after(72h), max_concurrent_per_owner: 1 }
  Letters {}.run(
    database,
    :exact,  // Under `:one_peer`, the relay's answer to one letter can pause them all.
    job => deliver(mailer, site_url, job.value),
    (_, tx, letter, delivery) => {
      if delivery is :reader_has_left { pass_to_admins(edit tx, letter) }
    },
    options: options,
  )
}

type Delivery = done | reader_has_left

// Someone who has left the firm hears no more of its hearings. That's asked at each try, since they
// may leave while a letter waits.
fn deliver(mailer: Mailer, site_url: Href, letter: Letter) -> Delivery {
  member = database.members().get(letter.to_id)
  is_at_work = member is some(reader) and not reader.disabled and roles.is_firm(reader.role)
  if letter.audience is :coordinator and not is_at_work { return :reader_has_left }
  addressee = member else return :done
  text = write(database.state(), site_url, letter) else return :done
  send(mailer, addressee, text)
  :done
}

// A letter is written afresh at each try. This is none if it's out of date by then.
fn write(db: State, site_url: Href, letter: Letter) -> MailText? {
  event = db.events.get(letter.event_id) else panic("history is never rewritten")
  match letter.audience {
    :lawyer => mail_text.for_lawyer(db, site_url, letter.event_id, event)
    :coordinator => mail_text.for_coordinator(site_url, event)
  }
}

fn pass_to_admins(edit tx: Tx, letter: Letter) {
  admins = tx.members.list().items.filter(it => roles.is_admin(it.role) and not it.disabled)
  new_ids = admins.map(admin => admin.id).filter(id => not letter.admin_ids.has(id))
  admin_ids = letter.admin_ids + new_ids
  for id in new_ids {
    Letters {}.add(edit tx, id, Letter { ..letter, to_id: id, admin_ids: copy admin_ids })
  }
}

fn send(mailer: Mailer, member: Member, text: MailText) {
  address =
    smtp.Address.parse_international(member.name) else fail jobs.give_up(error.other("bad address"))
  message = smtp.Mail {
    sender: smtp.Mailbox { name: "Stand-In", address: mailer.sender },
    to: [smtp.Mailbox { name: "", address }],
    subject: text.subject,
    text: text.body,
  }

  with mail.Transport = mailer.relay { require_taken(mail.try_send("", message)) }
}

// A relay words a full mailbox as it does a bad address, at which `require_sent` would give up.
fn require_taken(verdict: error.Verdict<Text>) {
  if verdict is :give_up(refusal, _) { fail error.other("{refusal}") }
  jobs.require_sent(verdict)
}
