// These tests break each rule on purpose. The mutations never do, so nothing else would notice if
// a rule were weakened or removed.
import server/attachments
import server/backend
import server/backend_uploads { SavedFile }
import ../share/listing { Listing }
import ../share/report { Outcome, Report }
import ./conflicts
import ./helpers/world { in_campinas, listing_at, usual_notes, usual_report }
import ./rows/hearing { Engagement, Stage, Work }
import ./rows/move { MovedGroup }
import ./rows/quote { Fee }
import ./schedule

// The bank and the card are in one group, and the airline is in another. Ana has quoted for
// the morning's hearing, which involves the bank.
fn sample() -> State {
  var db = State {}
  for id in ["finance", "travel"] { db.groups.put(id, Group { name: "A {id} group" }) }
  list_company(edit db, "bank", "finance")
  list_company(edit db, "card", "finance")
  list_company(edit db, "airline", "travel")
  db.hearings.put("morning", hearing_at("09:00"))
  add_quote(edit db, "morning", "ana", 250)
  db
}

fn list_company(edit db: State, id: Str, group_id: Str) {
  db.companies.put(id, Company { name: "The {id}", group_id, added_at: Moment.epoch() })
}

fn move_of(company_id: Str, from_id: Str, to_id: Str, at: Moment = Moment.epoch()) -> Move {
  Move {
    company_id,
    company_name: "A company",
    from: MovedGroup { id: from_id, name: "A group" },
    to: MovedGroup { id: to_id, name: "Another group" },
    at,
  }
}

// This records the move, as the mutation does.
fn move_company(edit db: State, id: Str, group_id: Str) {
  from_id = db.companies.get(id)?.group_id else panic("not listed")
  db.moves.put(db.moves.size(), move_of(id, from_id, group_id))
  list_company(edit db, id, group_id)
}

fn hearing_at(start: Str) -> Hearing {
  listing = listing_at(2, start)
  Hearing {
    listing,
    span: schedule.span_of(listing),
    parties: ["bank"],
    stage: :open,
    posted_by: "firm",
  }
}

fn add_quote(edit db: State, hearing_id: Str, lawyer_id: Str, fee: Fee) {
  db.quotes.put((hearing_id, lawyer_id), Quote { fee, message: "", sent_at: Moment.epoch() })
}

fn declare(edit db: State, lawyer_id: Str, company_id: Str) {
  db.conflicts.put(lawyer_id, Private(lawyer_id, ConflictList {
    company_ids: Set.of([Text(company_id)]),
  }))
}

// This ends the hearing's quotes and numbers a hiring, as the mutations do.
fn set_stage(edit db: State, id: Str, stage: Stage) {
  _ = db.quotes.remove_range(:under(id))
  _ = db.hearings.update(id, hearing => {
    if hearing.stage is :open and stage is :hired(_) { hearing.hiring += 1 }
    hearing.stage = stage
  })
}

fn document() -> Document {
  saved = SavedFile { file: attachments.fake_file(), name: "a.pdf", media_type: "application/pdf" }
  Document { id: "1", saved, sender_id: "firm", sent_at: Moment.epoch() }
}

fn folder_of(owner: Str) -> Private<Folder> { Private(owner, [document()]) }

const ana_at_250 = Engagement { lawyer_id: "ana", fee: 250 }
const anas_work = Work { engagement: ana_at_250, report: usual_report }

fn with_ana_hired() -> State {
  var db = sample()
  set_stage(edit db, "morning", :hired(ana_at_250))
  db
}

// Returns the name of the rule that this edit breaks, or "" if it's allowed. The user "firm" is a
// coordinator, "admin" is an admin, and any other is a lawyer.
fn broken_by(
  user_id: Str,
  before: State = sample(),
  now: Moment = Moment.epoch(),
  make_edit: fn(edit State),
) -> Text {
  role: Role = match user_id {
    "firm" => :coordinator
    "admin" => :admin
    else => :lawyer
  }

  var after = copy before, tx = saved_state.fake_tx(user_id, now, role.rank())
  make_edit(edit after)
  saved_state.run_rules(before, after, edit tx)
  if tx.broken_rule is some(rule) { "{rule.text()}" } else { "" }
}

test "only the firm sets someone else's name" {
  expect broken_by(each("ana", "firm"), db => db.names.put("ana", "Ana")) == ""
  expect broken_by("bia", db => db.names.put("ana", "Ana"))
    == "only the firm sets someone else's name"
}

test "only the firm changes the directory" {
  rule = "only the firm changes the directory"
  expect broken_by("firm", db => move_company(edit db, "card", "travel")) == ""
  expect broken_by("ana", db => list_company(edit db, "card", "travel")) == rule
  expect broken_by("ana", db => db.groups.put("new", Group { name: "New" })) == rule
  expect broken_by("ana", db => db.moves.put(0, move_of("card", "finance", "travel"))) == rule
}

test "a company never leaves the directory" {
  expect broken_by("firm", db => db.companies.remove("card"))
    == "a company never leaves the directory"
}

test "no company changes group unrecorded" {
  rule = "no company changes group unrecorded"
  var before = sample()
  before.moves.put(0, move_of("card", "finance", "travel"))
  expect broken_by("firm", before, db => list_company(edit db, "card", "travel")) == rule

  untrue = each(
    move_of("bank", "finance", "travel"),
    move_of("card", "travel", "travel"),
    move_of("card", "finance", "finance"),
    move_of("card", "finance", "travel", Moment.epoch() + 24h),
  )
  expect broken_by("firm", before, db => {
    list_company(edit db, "card", "travel")
    db.moves.put(1, untrue)
  }) == rule
}

test "moves are numbered in turn, and never rewritten" {
  (rule, back) =
    ("moves are numbered in turn, and never rewritten", move_of("card", "travel", "finance"))
  var before = sample()
  move_company(edit before, "card", "travel")
  expect broken_by("firm", before, db => db.moves.put(1, back)) == ""
  expect broken_by("firm", before, db => db.moves.put(each(-1, 0, 2), back)) == rule
  expect broken_by("firm", before, db => db.moves.remove(0)) == rule
}

test "every company is in a group" {
  expect broken_by("firm", db => db.groups.remove("travel")) == "every company is in a group"
  expect broken_by("firm", db => move_company(edit db, "card", "gone"))
    == "every company is in a group"
}

test "hearings and conflict lists name only the directory's companies" {
  rule = "hearings and conflict lists name only the directory's companies"
  unlisted = Hearing { ..hearing_at("09:00"), parties: ["bank", "made up"] }
  expect broken_by("firm", db => db.hearings.put("new", unlisted)) == rule
  expect broken_by("ana", db => declare(edit db, "ana", "made up")) == rule
}

test "only a lawyer changes their details" {
  profile = Profile { details: in_campinas(1), joined_at: Moment.epoch() }
  expect broken_by("ana", db => db.profiles.put("ana", profile)) == ""
  expect broken_by(each("bia", "firm"), db => db.profiles.put("ana", profile))
    == "only a lawyer changes their details"
  expect broken_by("bia", db => db.last_read.put("ana", "1"))
    == "only a lawyer changes their details"
}

test "a lawyer keeps the registration that they're hired under" {
  rule = "a lawyer keeps the registration that they're hired under"
  (ends, was) =
    (hearing_at("09:00").span.ends, Profile { details: in_campinas(1), joined_at: Moment.epoch() })
  var before = sample()
  set_stage(edit before, "morning", each(Stage.hired(ana_at_250), Stage.done(anas_work)))
  before.profiles.put("ana", was)
  other = Profile { ..was, details: in_campinas(2), reregistered_at: ends }
  early = Profile { ..other, reregistered_at: ends - 1ms }
  expect broken_by("ana", before, ends - 1ms, db => db.profiles.put("ana", early)) == rule
  expect broken_by("ana", before, ends - 1ms, db => db.profiles.remove("ana")) == rule
  expect broken_by("ana", before, ends, db => db.profiles.put("ana", other)) == ""

  unrecorded = Profile { ..other, reregistered_at: none }
  expect broken_by("ana", before, ends, db => db.profiles.put("ana", unrecorded)) == rule
  before.profiles.put("ana", other)
  expect broken_by("ana", before, ends, db => db.profiles.put("ana", unrecorded)) == rule
}

const anas_profile = Profile { details: in_campinas(1), joined_at: Moment.epoch() }
const freed_profile = Profile { ..anas_profile, is_freed: true }

test "an admin frees a registration for good, once its hearings are over" {
  rule = "an admin frees a registration for good, once its hearings are over"
  ends = hearing_at("09:00").span.ends
  var before = with_ana_hired()
  before.profiles.put("ana", anas_profile)
  expect broken_by(each("firm", "ana"), before, ends, db => db.profiles.put("ana", freed_profile))
    == rule
  expect broken_by("admin", before, ends - 1ms, db => db.profiles.put("ana", freed_profile)) == rule
  expect broken_by("admin", before, ends, db => db.profiles.put("ana", Profile {
    ..freed_profile,
    details: in_campinas(2),
  })) == "only a lawyer changes their details"

  before.profiles.put("ana", freed_profile)
  expect broken_by("ana", before, ends, db => db.profiles.put("ana", anas_profile)) == rule
}

test "a freed account is disabled, and is never hired" {
  (is_disabled, is_hired) = (each(true, false), each(true, false))
  was_hired = each(true, false)
  var tx = saved_state.fake_tx("firm", Moment.epoch(), Role.coordinator.rank())
  ana = members.add_account(edit tx, "ana@example.com", members.no_password(), database)
  if is_disabled {
    members.disable(edit tx, ana.id, members.allowed_by_app(), database)
  }

  var before = sample()
  before.profiles.put(ana.id, freed_profile)
  add_quote(edit before, "morning", ana.id, 250)
  hired = Stage.hired(Engagement { lawyer_id: ana.id, fee: 250 })
  if was_hired { set_stage(edit before, "morning", hired) }
  var after = copy before
  if is_hired {
    if was_hired { reschedule(edit after) } else { set_stage(edit after, "morning", hired) }
  }

  saved_state.run_rules(before, after, edit tx)
  expect (tx.broken_rule.map(rule => Text("{rule.text()}")) else "")
    == match (is_disabled, is_hired) {
      (false, _) => "an account whose registration is freed is disabled"
      (true, true) => "nobody is hired once their registration is freed"
      (true, false) => ""
    }
}

test "only a lawyer changes their conflict list" {
  rule = "only a lawyer changes their conflict list"
  expect broken_by("ana", db => declare(edit db, "ana", "airline")) == ""
  expect broken_by(each("bia", "firm"), db => declare(edit db, "ana", "bank")) == rule
  expect broken_by("ana", db => db.conflicts.put("ana", Private("bia", ConflictList {}))) == rule
}

test "only the firm writes up a case" {
  rule = "only the firm writes up a case"
  notes = Private("morning", DatedNotes { notes: usual_notes, updated_at: Moment.epoch() })
  expect broken_by("firm", db => db.case_notes.put("morning", notes)) == ""
  expect broken_by("ana", db => db.case_notes.put("morning", notes)) == rule
  expect broken_by("firm", db => db.papers.put("morning", folder_of("morning"))) == ""
  expect broken_by("ana", db => db.papers.put("morning", folder_of("morning"))) == rule
  expect broken_by("firm", db => db.hearings.put("new", hearing_at("09:00"))) == ""
  expect broken_by("ana", db => db.hearings.put("new", hearing_at("09:00"))) == rule
}

test "nobody quotes in someone else's name" {
  rule = "nobody quotes in someone else's name"
  expect broken_by("ana", db => add_quote(edit db, "morning", "ana", 100)) == ""
  expect broken_by(each("bia", "firm"), db => add_quote(edit db, "morning", "ana", 100)) == rule
  expect broken_by("bia", db => db.quotes.remove(("morning", "ana"))) == rule
}

test "nobody who works for the firm quotes" {
  // Their request began while they were a lawyer, and this is the role that they have now.
  role = each(Role.all)
  var setting_up = saved_state.fake_tx("admin", Moment.epoch())
  ana = members.add_account(edit setting_up, "ana@example.com", members.no_password(), database)
  members.set_role(edit setting_up, ana.id, role.rank(), members.allowed_by_app(), database)

  var after = sample(), tx = saved_state.fake_tx(ana.id, Moment.epoch(), Role.lawyer.rank())
  tx.members = copy setting_up.members
  add_quote(edit after, "morning", ana.id, 100)
  saved_state.run_rules(sample(), after, edit tx)
  expect tx.broken_rule.map(rule => Text("{rule.text()}"))
    == if role is :lawyer { none } else { some(Text("nobody who works for the firm quotes")) }
}

test "filling, changing or canceling a hearing ends its quotes" {
  was = hearing_at("09:00")
  changed = each(
    hearing_at("11:00"),
    Hearing { ..was, parties: ["airline"] },
    Hearing { ..was, stage: :hired(ana_at_250), hiring: 1 },
    Hearing { ..was, stage: :canceled },
  )
  expect broken_by("firm", db => db.hearings.put("morning", changed))
    == "filling, changing or canceling a hearing ends its quotes"
  expect broken_by("firm", db => {
    db.hearings.put("morning", changed)
    db.quotes.remove(("morning", "ana"))
  }) == ""
}

test "a quote that meets a conflict ends for good" {
  rule = "a quote that meets a conflict ends for good"

  // With the card on her list, Ana's quote is one that an earlier release had hidden.
  (listed, next, group_id) = each(("airline", "card", "finance"), ("card", "airline", "travel"))
  var before = sample()
  declare(edit before, "ana", listed)
  expect broken_by("ana", before, db => declare(edit db, "ana", next)) == rule
  expect broken_by("firm", before, db => move_company(edit db, listed, group_id)) == rule
  expect broken_by("firm", before, db => {
    move_company(edit db, listed, group_id)
    db.quotes.remove(("morning", "ana"))
  }) == ""
}

test "a quote that an earlier release had hidden doesn't come back when its conflict is removed" {
  var db = sample(), tx = saved_state.fake_tx("ana", Moment.epoch())
  declare(edit db, "ana", "card")
  conflicts.remove(backend.fake_user("ana"), edit db, edit tx, "card")
  expect db.quotes.size() == 0 and db.events.size() == 0
}

test "an open hearing is filled in time, at the quoted fee" {
  rule = "an open hearing is filled in time, at the quoted fee"
  expect broken_by("firm", db => set_stage(edit db, "morning", :hired(ana_at_250))) == ""
  unquoted =
    each(Engagement { lawyer_id: "ana", fee: 249 }, Engagement { lawyer_id: "bia", fee: 250 })
  expect broken_by("firm", db => set_stage(edit db, "morning", :hired(unquoted))) == rule

  var taken = with_ana_hired()
  add_quote(edit taken, "morning", unquoted.lawyer_id, unquoted.fee)
  expect broken_by("firm", taken, db => set_stage(edit db, "morning", :hired(unquoted))) == rule
  expect broken_by(
    "firm",
    now: hearing_at("09:00").span.starts,
    db => set_stage(edit db, "morning", :hired(ana_at_250)),
  ) == rule
}

test "nobody is hired against a conflict" {
  (company, rule) = each(("airline", ""), ("card", "nobody is hired against a conflict"))
  var before = sample()
  declare(edit before, "ana", company)
  expect broken_by("firm", before, db => set_stage(edit db, "morning", :hired(ana_at_250))) == rule
}

test "a hearing takes up the time that's listed" {
  (was, rule) = (hearing_at("09:00"), "a hearing takes up the time that's listed")
  listing = each(
    listing_at(3, "09:00"),
    listing_at(2, "09:01"),
    Listing { ..was.listing, minutes: 61 },
    Listing { ..was.listing, uf: :am },
  )
  (id, span) = (each("morning", "new"), schedule.span_of(listing))
  var before = sample()
  before.quotes.remove(("morning", "ana"))
  expect broken_by("firm", before, db => db.hearings.put(id, Hearing { ..was, listing, span }))
    == ""
  expect broken_by("firm", before, db => db.hearings.put(id, Hearing { ..was, listing })) == rule
  expect broken_by("firm", before, db => db.hearings.put(id, Hearing { ..was, span })) == rule
}

test "a hearing that was timed by older time zones can still be filled" {
  var before = sample()
  _ = before.hearings.update("morning", hearing => { hearing.span = hearing_at("10:00").span })
  expect broken_by("firm", before, db => set_stage(edit db, "morning", :hired(ana_at_250))) == ""
}

fn retime(edit db: State, listing: Listing) {
  _ = db.hearings.update("morning", hearing => {
    hearing.listing = listing
    hearing.span = schedule.span_of(listing)
  })
}

fn news_of(listing: Listing) -> Event {
  Event {
    hearing_id: "morning",
    listing,
    what: :rescheduled(listing_at(2, "09:00")),
    lawyer_id: "ana",
    actor_id: "firm",
    at: Moment.epoch(),
  }
}

// This tells Ana, as the mutation does.
fn reschedule(edit db: State, listing: Listing = listing_at(2, "11:00")) {
  retime(edit db, listing)
  db.events.put("news", news_of(listing))
}

test "only a hearing's time changes under its lawyer, and only the firm changes that" {
  (rule, hired, was) =
    ("only a hearing's time changes under its lawyer", with_ana_hired(), listing_at(2, "09:00"))
  expect broken_by("firm", hired, db => reschedule(edit db)) == ""
  expect broken_by("ana", hired, db => reschedule(edit db)) == "only the firm writes up a case"
  expect broken_by("firm", hired, db => {
    _ = db.hearings.update("morning", hearing => { hearing.parties = ["airline"] })
  }) == rule

  changed = each(
    Listing { ..was, town: "Santos" },
    Listing { ..was, uf: :rj },
    Listing { ..was, kind: :trial },
    Listing { ..was, subject: :flight },
  )
  expect broken_by("firm", hired, db => reschedule(edit db, changed)) == rule
}

test "a hearing is rescheduled for a time to come, before any report or minutes" {
  rule = "a hearing is rescheduled for a time to come, before any report or minutes"
  (hired, start) = (with_ana_hired(), hearing_at("11:00").span.starts)
  expect broken_by("firm", hired, start - 1ms, db => reschedule(edit db)) == ""
  expect broken_by("firm", hired, start, db => reschedule(edit db)) == rule
  expect broken_by("firm", db => {
    set_stage(edit db, "morning", :hired(ana_at_250))
    reschedule(edit db)
  }) == rule

  var reported = copy hired, with_minutes = copy hired
  set_stage(edit reported, "morning", :done(anas_work))
  expect broken_by("firm", reported, db => reschedule(edit db)) == rule
  with_minutes.minutes.put(("morning", 0), folder_of("ana"))
  expect broken_by("firm", with_minutes, db => reschedule(edit db)) == ""
  with_minutes.minutes.put(("morning", 1), folder_of("ana"))
  expect broken_by("firm", with_minutes, db => reschedule(edit db)) == rule
}

test "a rescheduled hearing doesn't keep a lawyer who has a conflict" {
  var before = with_ana_hired()
  declare(edit before, "ana", "card")
  start = hearing_at("09:00").span.starts
  expect broken_by("firm", before, start, db => reschedule(edit db))
    == "nobody is hired against a conflict"
  expect broken_by("firm", before, start, db => {
    reschedule(edit db)
    set_stage(edit db, "morning", :open)
  }) == ""
}

test "a hearing isn't rescheduled under another registration than it was filled under" {
  ends = hearing_at("09:00").span.ends
  (reregistered_at, rule) =
    each((ends - 24h, ""), (ends, "a lawyer keeps the registration that they're hired under"))
  var before = with_ana_hired()
  before.profiles.put("ana", Profile { ..anas_profile, reregistered_at })
  expect broken_by("firm", before, ends, db => reschedule(edit db)) == rule
}

test "a lawyer is told of their hearing's new time" {
  (rule, later) = ("a lawyer is told of their hearing's new time", listing_at(2, "11:00"))
  var before = with_ana_hired()
  before.events.put("earlier", news_of(later))
  expect broken_by("firm", before, db => retime(edit db, later)) == rule

  untrue = each(
    news_of(listing_at(2, "12:00")),
    Event { ..news_of(later), what: :rescheduled(later) },
    Event { ..news_of(later), lawyer_id: "bia" },
    Event { ..news_of(later), hearing_id: "other" },
  )
  expect broken_by("firm", before, db => {
    retime(edit db, later)
    db.events.put("news", untrue)
  }) == rule
}

test "nobody is hired for hearings that overlap" {
  start = each("08:00", "08:01", "09:00", "09:59", "10:00")
  var before = with_ana_hired()
  before.hearings.put("second", hearing_at(start))
  add_quote(edit before, "second", "ana", 250)
  expect broken_by("firm", before, db => set_stage(edit db, "second", :hired(ana_at_250)))
    == if start is "08:00" | "10:00" { "" } else { "nobody is hired for hearings that overlap" }
}

test "a lawyer steps down only from their own hearing, and before it begins" {
  (rule, hired) = ("only the firm writes up a case", with_ana_hired())
  expect broken_by("ana", hired, db => set_stage(edit db, "morning", :open)) == ""
  expect broken_by("bia", hired, db => set_stage(edit db, "morning", :open)) == rule
  expect broken_by("ana", hired, db => set_stage(edit db, "morning", :canceled)) == rule
  expect broken_by("ana", hired, db => db.hearings.put("morning", hearing_at("11:00"))) == rule
  expect broken_by(
    "ana",
    hired,
    hearing_at("09:00").span.starts,
    db => set_stage(edit db, "morning", :open),
  ) == rule
  expect broken_by("ana", db => set_stage(edit db, "morning", :hired(ana_at_250))) == rule
}

test "nobody stays hired against a new conflict" {
  rule = "nobody stays hired against a new conflict"
  var before = with_ana_hired()
  declare(edit before, "ana", "airline")
  expect broken_by("ana", before, db => declare(edit db, "ana", "card")) == rule
  expect broken_by("firm", before, db => move_company(edit db, "airline", "finance")) == rule
  expect broken_by("firm", before, db => move_company(edit db, "bank", "travel")) == rule
  expect broken_by("bia", before, db => declare(edit db, "bia", "card")) == ""

  start = hearing_at("09:00").span.starts
  expect broken_by("ana", before, start - 1ms, db => declare(edit db, "ana", "card")) == rule
  expect broken_by("ana", before, start, db => declare(edit db, "ana", "card")) == ""
}

test "a fee stays owed until it's paid, once" {
  rule = "a fee stays owed until it's paid, once"
  (owed, paid) = (anas_work, Work { ..anas_work, paid_at: Moment.epoch() })
  var before = sample()
  set_stage(edit before, "morning", :done(owed))
  expect broken_by("firm", before, db => set_stage(edit db, "morning", :done(paid))) == ""
  expect broken_by("firm", before, db => set_stage(edit db, "morning", :canceled)) == rule

  set_stage(edit before, "morning", :done(paid))
  again = each(owed, Work { ..paid, paid_at: Moment.epoch() + 1h })
  expect broken_by("firm", before, db => set_stage(edit db, "morning", :done(again))) == rule
}

test "a lawyer reports only once their hearing has begun, and can't say that they were paid" {
  (rule, hired, start) =
    ("only the firm writes up a case", with_ana_hired(), hearing_at("09:00").span.starts)
  paid = Work { ..anas_work, paid_at: start }
  expect broken_by("ana", hired, start, db => set_stage(edit db, "morning", :done(anas_work))) == ""
  expect broken_by("ana", hired, start - 1s, db => set_stage(edit db, "morning", :done(anas_work)))
    == rule
  expect broken_by("ana", hired, start, db => set_stage(edit db, "morning", :done(paid))) == rule
}

test "a lawyer who didn't attend is never owed or paid" {
  (rule, outcome) = ("a lawyer who didn't attend is never owed or paid", each(Outcome.all))
  work = Work { ..anas_work, report: Report { ..usual_report, outcome } }
  var db = with_ana_hired()
  start = hearing_at("09:00").span.starts
  expect broken_by("ana", db, start, it => set_stage(edit it, "morning", :done(work)))
    == if outcome is :not_held { rule } else { "" }

  set_stage(edit db, "morning", :done(work))
  paid = Work { ..work, paid_at: start }
  expect broken_by("firm", db, start, it => set_stage(edit it, "morning", :done(paid)))
    == if outcome is :not_attended { rule } else { "" }
}

test "only its lawyer reports on a hearing" {
  (before, now) =
    each((sample(), Moment.epoch()), (with_ana_hired(), hearing_at("09:00").span.ends))
  expect broken_by("firm", before, now, db => set_stage(edit db, "morning", :done(anas_work)))
    == "only its lawyer reports on a hearing"
}

test "each hiring takes the next number" {
  rule = "each hiring takes the next number"
  filled = Hearing { ..hearing_at("09:00"), stage: :hired(ana_at_250), hiring: each(0, 2) }
  expect broken_by("firm", db => {
    db.hearings.put("morning", filled)
    db.quotes.remove(("morning", "ana"))
  }) == rule

  expect broken_by("firm", with_ana_hired(), db => db.hearings.put("morning", filled)) == rule
}

fn delegate(edit db: State, hiring: Int, lawyer_id: Str) {
  db.delegations.put(("morning", hiring), Private(lawyer_id, document()))
}

test "the firm delegates to the lawyer who is hired, until they report" {
  rule = "the firm delegates to the lawyer who is hired, until they report"
  var before = with_ana_hired()
  expect broken_by("firm", before, db => delegate(edit db, 1, "ana")) == ""
  expect broken_by("ana", before, db => delegate(edit db, 1, "ana")) == rule
  expect broken_by("firm", before, db => delegate(edit db, 1, "bia")) == rule
  expect broken_by("firm", before, db => delegate(edit db, each(0, 2), "ana")) == rule
  expect broken_by("firm", db => delegate(edit db, 0, "ana")) == rule

  delegate(edit before, 1, "ana")
  expect broken_by("firm", before, db => db.delegations.remove(("morning", 1))) == ""
  expect broken_by("ana", before, db => db.delegations.remove(("morning", 1))) == rule
  set_stage(edit before, "morning", :done(anas_work))
  expect broken_by("firm", before, db => db.delegations.remove(("morning", 1))) == rule
}

test "only the lawyer who is hired changes the minutes" {
  rule = "only the lawyer who is hired changes the minutes"
  first = (Text("morning"), 1)
  anas = folder_of("ana")
  var before = with_ana_hired()
  expect broken_by("ana", before, db => db.minutes.put(first, anas)) == ""
  expect broken_by(each("bia", "firm"), before, db => db.minutes.put(first, anas)) == rule
  expect broken_by("ana", before, db => db.minutes.put(first, folder_of("bia"))) == rule
  expect broken_by("ana", before, db => db.minutes.put(("morning", 0), anas)) == rule

  before.minutes.put(first, anas)
  expect broken_by("ana", before, db => db.minutes.remove(first)) == ""
  expect broken_by("firm", before, db => db.minutes.remove(first)) == rule
  set_stage(edit before, "morning", :open)
  expect broken_by("ana", before, db => db.minutes.remove(first)) == rule
}

test "no file changes who is hired or what's owed" {
  kind = each("paper", "delegation", "minutes")
  expect broken_by(if kind == "minutes" { "ana" } else { "firm" }, with_ana_hired(), db => {
    set_stage(edit db, "morning", :open)
    match kind {
      "paper" => db.papers.put("morning", folder_of("morning"))
      "delegation" => delegate(edit db, 1, "ana")
      else => db.minutes.put(("morning", 1), folder_of("ana"))
    }
  }) == "no file changes who is hired or what's owed"
}

test "history is never rewritten" {
  event = Event {
    hearing_id: "morning",
    listing: listing_at(2, "09:00"),
    what: :posted,
    lawyer_id: none,
    actor_id: "firm",
    at: Moment.epoch(),
  }

  var before = sample()
  before.events.put("1", event)
  expect broken_by("firm", before, db => db.events.put("2", event)) == ""
  expect broken_by("firm", before, db => db.events.remove("1")) == "history is never rewritten"
}
