// The longer of the rules that every change has to keep. src/state.stet applies them. `was` is
// a row before the change, which is none for a new one.
import ./rows/company { Company }
import ./rows/hearing { Hearing, Work }
import ./schedule
import ./screening
import ./screening {
  has_conflict, is_free, is_hired_against_conflict, is_quote_barred, must_be_dropped,
}
import ./state { State }

pub fn is_move_recorded(
  before: State,
  after: State,
  id: Str,
  was: Company?,
  company: Company?,
  now: Moment,
) -> Bool {
  (some(earlier), some(later)) = (was, company) else return true
  earlier.group_id == later.group_id
    or after.moves.all().from(before.moves.size()).values().any(move => {
      move.company_id == id
        and move.from.id == earlier.group_id
        and move.to.id == later.group_id
        and move.at == now
    })
}

// All that a lawyer can do to a hearing is step down from their own before it begins, or report on
// it afterward.
pub fn is_lawyers_own_step(lawyer_id: Str, was: Hearing?, hearing: Hearing?, now: Moment) -> Bool {
  (some(earlier), some(later)) = (was, hearing) else return false
  :hired(engagement) = earlier.stage else return false
  is_in_turn = match later.stage {
    :open => now < earlier.span.starts
    :done(work) =>
      now >= earlier.span.starts and work.engagement == engagement and work.paid_at is none
    else => false
  }

  engagement.lawyer_id == lawyer_id
    and later == Hearing { ..earlier, stage: later.stage }
    and is_in_turn
}

pub fn is_hired_as_quoted(
  before: State,
  id: Str,
  was: Hearing?,
  hearing: Hearing?,
  now: Moment,
) -> Bool {
  hired = hearing else return true
  engagement = hired.engagement() else return true
  if was?.engagement() == engagement { return true }

  was?.stage is some(:open)
    and now < hired.span.starts
    and before.quotes.get((id, engagement.lawyer_id))?.fee == engagement.fee
}

pub fn is_hiring_numbered(was: Hearing?, hearing: Hearing?) -> Bool {
  (some(earlier), some(later)) = (was, hearing) else return true
  is_filled = earlier.engagement() is none and later.engagement() is not none
  later.hiring == earlier.hiring + if is_filled { 1 } else { 0 }
}

// The harm that `is_hiring_numbered` is there to prevent: a void delegation that's valid again.
pub spec fn no_hiring_comes_back(before: State, after: State) -> Bool {
  every id: Text {
    every number: Int {
      if before.hearings.row(id) is some(was) and was.has_ended_hiring(number) {
        after.hearings.row(id) is some(hearing) and hearing.has_ended_hiring(number)
      }
    }
  }
}

// `lawyer_id` is whom the delegation is now for, which is none if it's being removed.
pub fn may_change_delegation(hearing: Hearing?, hiring: Int, lawyer_id: Text?) -> Bool {
  hearing?.stage is not some(:done(_))
    and if lawyer_id is some(id) { is_hiring_of(hearing, hiring, id) } else { true }
}

// Whether that hiring still stands, and is this lawyer's.
pub fn is_hiring_of(hearing: Hearing?, hiring: Int, lawyer_id: Str) -> Bool {
  hearing?.hiring == hiring and hearing?.engagement()?.lawyer_id == lawyer_id
}

// A hearing that wasn't open has no quotes to end.
pub fn may_keep_quotes(was: Hearing?, hearing: Hearing?) -> Bool {
  earlier = was else return true
  earlier.stage is not :open
    or (hearing is some(later)
      and later.stage is :open
      and later.listing == earlier.listing
      and later.parties == earlier.parties)
}

// An earlier release kept such quotes, hidden, so one can have had its conflict before the change.
pub fn have_met_no_conflict(before: State, after: State, quote_keys: [(Text, Text)]) -> Bool {
  quote_keys.all(key => not is_quote_barred(before, key) and not is_quote_barred(after, key))
}

pub fn no_quote_has_met_a_conflict(before: State, after: State) -> Bool {
  claim result == (every key: (Text, Text) {
    if after.quotes.row(key) is not none {
      not is_quote_barred(before, key) and not is_quote_barred(after, key)
    }
  })

  have_met_no_conflict(before, after, after.quotes.all().keys())
}

pub fn is_hired_without_conflict(before: State, was: Hearing?, hearing: Hearing?) -> Bool {
  hired = hearing else return true
  engagement = hired.engagement() else return true
  (was?.engagement() == engagement and was?.span == hired.span)
    or not has_conflict(before, engagement.lawyer_id, hired.parties)
}

pub fn is_hired_while_registered(after: State, was: Hearing?, hearing: Hearing?) -> Bool {
  engagement = hearing?.engagement() else return true
  (was?.engagement() == engagement and was?.span == hearing?.span)
    or not screening.is_freed(after, engagement.lawyer_id)
}

pub fn is_rescheduled_as_registered(after: State, was: Hearing?, hearing: Hearing?) -> Bool {
  (some(earlier), some(later)) = (was, hearing) else return true
  engagement = later.engagement() else return true
  not is_retimed(earlier, later)
    or not screening.has_reregistered_since(after, engagement.lawyer_id, earlier.span)
}

// A hearing is filled before it begins. So whoever takes a freed registration can't be hired for
// one that overlaps any of these.
pub spec fn freed_hearings_are_over(db: State, now: Moment) -> Bool {
  every id: Text {
    if db.hearings.row(id) is some(saved)
        and saved.engagement() is some(agreed)
        and db.profiles.row(agreed.lawyer_id)?.is_freed == true {
      saved.span.ends <= now
    }
  }
}

pub fn has_no_conflict_ahead(after: State, lawyer_id: Str, now: Moment) -> Bool {
  claim result == (every id: Text {
    if after.hearings.row(id)?.engagement()?.lawyer_id == lawyer_id {
      not is_hired_against_conflict(after, after.hearings.row(id), now)
    }
  })

  own = after.hearings.all_with_key(it => it.lawyer, lawyer_id).to_list()
  own.all(((_, hearing)) => not must_be_dropped(after, hearing, now))
}

pub fn nobody_has_conflict_ahead(after: State, now: Moment) -> Bool {
  claim result == nobody_is_conflicted(after, now)

  all = after.hearings.all().to_list()
  prove every (id, hearing) in all { after.hearings.row(id) == hearing }
  all.all(((_, hearing)) => not must_be_dropped(after, hearing, now))
}

// No hearing that's still to come has a lawyer who has a conflict with it.
pub spec fn nobody_is_conflicted(db: State, now: Moment) -> Bool {
  every id: Text { not is_hired_against_conflict(db, db.hearings.row(id), now) }
}

// Without this, adding a company could bring a conflict that no rule looks for.
pub spec fn every_company_is_known(db: State) -> Bool {
  every id: Text {
    (every declared in screening.declared_by(db, id) { db.companies.row(declared) is not none })
      and if db.hearings.row(id) is some(hearing) {
        every party in hearing.parties { db.companies.row(party) is not none }
      }
  }
}

pub fn has_no_unknown_company(db: State) -> Bool {
  claim if result { every_company_is_known(db) }

  db.conflicts.all().to_list().all(((id, _)) => screening.lists_only_known_companies(db, id))
    and db.hearings.all()
      .to_list()
      .all(((_, hearing)) => { hearing.parties.all(id => db.companies.has(id)) })
}

// Overlaps are judged by `span`, but people go by `listing`, so neither may change by itself.
pub fn is_timed_as_listed(was: Hearing?, hearing: Hearing?) -> Bool {
  saved = hearing else return true
  (was?.listing == saved.listing and was?.span == saved.span)
    or saved.span == schedule.span_of(saved.listing)
}

pub fn keeps_terms(was: Hearing?, hearing: Hearing?) -> Bool {
  (some(earlier), some(later)) = (was, hearing) else return was is none
  later.engagement() is none
    or (later.parties == earlier.parties
      and later.listing.town == earlier.listing.town
      and later.listing.uf == earlier.listing.uf
      and later.listing.kind == earlier.listing.kind
      and later.listing.subject == earlier.listing.subject)
}

fn is_retimed(earlier: Hearing, later: Hearing) -> Bool {
  later.listing != earlier.listing or later.span != earlier.span
}

// The time can't change as a hearing is filled or reported on, or once its minutes say when it was.
pub fn is_rescheduled_in_turn(
  before: State,
  id: Str,
  was: Hearing?,
  hearing: Hearing?,
  now: Moment,
) -> Bool {
  (some(earlier), some(later)) = (was, hearing) else return true
  later.engagement() is none
    or not is_retimed(earlier, later)
    or (earlier.stage is :hired(_)
      and later.stage == earlier.stage
      and now < later.span.starts
      and not before.minutes.has((id, earlier.hiring)))
}

// The event has to be a new one, since a hearing may have made the same move before.
pub fn is_new_time_told(
  before: State,
  after: State,
  id: Str,
  was: Hearing?,
  hearing: Hearing?,
) -> Bool {
  (some(earlier), some(later)) = (was, hearing) else return true
  engagement = earlier.engagement() else return true
  not is_retimed(earlier, later)
    or after.events.all_with_key(it => it.hearing, id).to_list().any(((event_id, event)) => {
      not before.events.has(event_id)
        and event.lawyer_id == engagement.lawyer_id
        and event.what == :rescheduled(earlier.listing)
        and event.listing == later.listing
    })
}

// Once a lawyer has reported, the only change left is to record the payment.
pub fn keeps_debt(was: Hearing?, hearing: Hearing?) -> Bool {
  some(:done(owed)) = was?.stage else return true
  some(:done(work)) = hearing?.stage else return false
  work == owed or (owed.paid_at is none and work == Work { ..owed, paid_at: work.paid_at })
}

// A new report has to say whether its lawyer attended, which `not_held` leaves open.
pub fn pays_no_absentee(was: Hearing?, hearing: Hearing?) -> Bool {
  some(:done(work)) = hearing?.stage else return true
  match work.report.outcome {
    :not_attended => work.paid_at is none
    :not_held => was?.stage is some(:done(_))
    else => true
  }
}

pub fn is_booked_once(after: State, id: Str, was: Hearing?, hearing: Hearing?) -> Bool {
  hired = hearing else return true
  engagement = hired.engagement() else return true
  (was?.engagement() == engagement and was?.span == hired.span)
    or is_free(after, engagement.lawyer_id, hired.span, apart_from: id)
}

// The harm that `is_booked_once` is there to prevent, said of all the hearings at once.
pub spec fn nobody_is_double_booked(db: State) -> Bool {
  every first_id: Text {
    every second_id: Text {
      if first_id != second_id
          and db.hearings.row(first_id) is some(first)
          and db.hearings.row(second_id) is some(second)
          and first.engagement() is some(one)
          and second.engagement()?.lawyer_id == one.lawyer_id {
        first.span.ends <= second.span.starts or second.span.ends <= first.span.starts
      }
    }
  }
}

// This reads every hearing, so it's only for a start, when the stored rows are tested.
pub fn has_no_double_booking(db: State) -> Bool {
  claim if result { nobody_is_double_booked(db) }

  db.hearings.all().to_list().all(((id, hearing)) => is_booked_once(db, id, none, hearing))
}

pub proof fn a_new_server_has_no_double_booking() { claim nobody_is_double_booked(State {}) }

pub proof fn a_new_server_has_no_conflict(now: Moment) {
  claim every_company_is_known(State {}) and nobody_is_conflicted(State {}, now)
}

// Between changes only the time moves, and that makes no conflict.
pub proof fn waiting_brings_no_conflict(db: State, now: Moment, later: Moment) {
  require now <= later

  claim if nobody_is_conflicted(db, now) { nobody_is_conflicted(db, later) }
}

pub proof fn a_new_server_has_freed_nothing(now: Moment) {
  claim freed_hearings_are_over(State {}, now)
}

pub proof fn a_hearing_stays_over(db: State, now: Moment, later: Moment) {
  require now <= later

  claim if freed_hearings_are_over(db, now) { freed_hearings_are_over(db, later) }
}
