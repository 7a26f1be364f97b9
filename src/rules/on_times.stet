// When a hearing is, how it's rescheduled, and that no lawyer has two at once.
import server/saved_state
import ../../share/listing { Listing }
import ../rows/hearing { Hearing }
import ../schedule
import ../screening { is_free }
import ../state { State }

pub fn rules(before: State, after: State, edit tx: saved_state.Tx) {
  State { hearings, .. } = after

  // This isn't an invariant, since a release with newer time zones could then refuse to start.
  timed_as_listed =
    hearings.all_changes(before.hearings, (_, was, hearing) => is_timed_as_listed(was, hearing))
  kept_times = tx.keeps_rule("a hearing takes up the time that's listed", timed_as_listed)
  proved require kept_times

  rescheduled_in_turn = hearings.all_changes(before.hearings, (id, was, hearing) => {
    is_rescheduled_in_turn(before, id, was, hearing, tx.now)
  })

  kept_turn = tx.keeps_rule(
    "a hearing is rescheduled for a time to come, before any report or minutes",
    rescheduled_in_turn,
  )
  proved require kept_turn

  new_times_told = hearings.all_changes(before.hearings, (id, was, hearing) => {
    is_new_time_told(before, after, id, was, hearing)
  })

  kept_told = tx.keeps_rule("a lawyer is told of their hearing's new time", new_times_told)
  proved require kept_told
}

pub fn invariants(before: State, after: State, edit checks: saved_state.Checks) {
  State { hearings, .. } = after

  booked_once = hearings.all_changes(before.hearings, (id, was, hearing) => {
    is_booked_once(after, id, was, hearing)
  })

  kept_booked_once = checks.keeps_rule("nobody is hired for hearings that overlap", booked_once)
  proved require kept_booked_once
}

// ## A new time

// Overlaps are judged by `span`, but people go by `listing`, so neither may change by itself.
fn is_timed_as_listed(was: Hearing?, hearing: Hearing?) -> Bool {
  saved = hearing else return true
  (was?.listing == saved.listing and was?.span == saved.span)
    or saved.span == schedule.span_of(saved.listing)
}

pub fn is_retimed(earlier: Hearing, later: Hearing) -> Bool {
  later.listing != earlier.listing or later.span != earlier.span
}

// The time can't change as a hearing is filled or reported on, or once its minutes say when it was.
fn is_rescheduled_in_turn(
  before: State,
  id: Str,
  was: Hearing?,
  hearing: Hearing?,
  now: Moment,
) -> Bool {
  (some(earlier), some(later)) = (was, hearing) else return true
  later.engagement() is none
    or not is_retimed(earlier, later)
    or (earlier.stage is :hired(_)
      and later.stage == earlier.stage
      and now < later.span.starts
      and not before.minutes.has((id, earlier.hiring)))
}

// The event has to be a new one, since a hearing may have made the same move before.
fn is_new_time_told(
  before: State,
  after: State,
  id: Str,
  was: Hearing?,
  hearing: Hearing?,
) -> Bool {
  (some(earlier), some(later)) = (was, hearing) else return true
  engagement = earlier.engagement() else return true
  not is_retimed(earlier, later)
    or has_new_event(before, after, id, engagement.lawyer_id, earlier.listing, later.listing)
}

fn has_new_event(
  before: State,
  after: State,
  id: Str,
  lawyer_id: Str,
  from: Listing,
  to: Listing,
) -> Bool {
  claim result == (any event_id: Text {
    before.events.row(event_id) is none
      and after.events.row(event_id) is some(event)
      and event.hearing_id == id
      and event.lawyer_id == lawyer_id
      and event.what == :rescheduled(from)
      and event.listing == to
  })

  after.events.all_with_key(it => it.hearing, id).to_list().any(((event_id, event)) => {
    not before.events.has(event_id)
      and event.lawyer_id == lawyer_id
      and event.what == :rescheduled(from)
      and event.listing == to
  })
}

// ## Overlaps

fn is_booked_once(after: State, id: Str, was: Hearing?, hearing: Hearing?) -> Bool {
  hired = hearing else return true
  engagement = hired.engagement() else return true
  (was?.engagement() == engagement and was?.span == hired.span)
    or is_free(after, engagement.lawyer_id, hired.span, apart_from: id)
}

// The harm that `is_booked_once` is there to prevent, said of all the hearings at once.
pub spec fn nobody_is_double_booked(db: State) -> Bool {
  every first_id: Text {
    every second_id: Text {
      if first_id != second_id
          and db.hearings.row(first_id) is some(first)
          and db.hearings.row(second_id) is some(second)
          and first.engagement() is some(one)
          and second.engagement()?.lawyer_id == one.lawyer_id {
        first.span.ends <= second.span.starts or second.span.ends <= first.span.starts
      }
    }
  }
}

// This reads every hearing, so it's only for a start, when the stored rows are tested.
pub fn has_no_double_booking(db: State) -> Bool {
  claim if result { nobody_is_double_booked(db) }

  db.hearings.all().to_list().all(((id, hearing)) => is_booked_once(db, id, none, hearing))
}

pub proof fn a_new_server_has_no_double_booking() { claim nobody_is_double_booked(State {}) }
