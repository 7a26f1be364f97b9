// What keeps one OAB registration from being hired twice at once, under two accounts. An index in
// src/rows/profile.stet also keeps each registration to one account.
import server/saved_state
import ../roles
import ../rows/hearing { Hearing }
import ../screening
import ../state { State }
import ./on_times { is_retimed }

pub fn rules(before: State, after: State, edit tx: saved_state.Tx) {
  State { profiles, hearings, .. } = after

  // Overlaps are judged by account, so a registration mustn't move to another in the meantime.
  same_registration = profiles.all_changes(before.profiles, (id, was, profile) => {
    was is none
      or (was?.details.registration() == profile?.details.registration()
        and was?.reregistered_at == profile?.reregistered_at)
      or (not screening.is_still_booked(after, id, tx.now)
        and (profile is none or profile?.reregistered_at == tx.now))
  })
    and hearings.all_changes(before.hearings, (_, was, hearing) => {
      is_rescheduled_as_registered(after, was, hearing)
    })

  kept_registration =
    tx.keeps_rule("a lawyer keeps the registration that they're hired under", same_registration)
  proved require kept_registration

  freed_in_turn = profiles.all_changes(before.profiles, (id, was, profile) => {
    was?.is_freed != true
      and (profile?.is_freed != true
        or (roles.is_admin(tx.role) and not screening.is_still_booked(after, id, tx.now)))
  })

  kept_freeing = tx.keeps_rule(
    "an admin frees a registration for good, once its hearings are over",
    freed_in_turn,
  )
  proved require kept_freeing

  // Nothing says which accounts a change has enabled, so this looks at each one that's freed.
  stay_disabled =
    profiles.all_by(it => it.freed).keys().all(id => roles.is_disabled(tx.members, id))
  tx.guard_rule("an account whose registration is freed is disabled", stay_disabled)

  registered = hearings.all_changes(before.hearings, (_, was, hearing) => {
    is_hired_while_registered(after, was, hearing)
  })

  kept_registered = tx.keeps_rule("nobody is hired once their registration is freed", registered)
  proved require kept_registered
}

fn is_rescheduled_as_registered(after: State, was: Hearing?, hearing: Hearing?) -> Bool {
  (some(earlier), some(later)) = (was, hearing) else return true
  engagement = later.engagement() else return true
  not is_retimed(earlier, later)
    or not screening.has_reregistered_since(after, engagement.lawyer_id, earlier.span)
}

fn is_hired_while_registered(after: State, was: Hearing?, hearing: Hearing?) -> Bool {
  engagement = hearing?.engagement() else return true
  (was?.engagement() == engagement and was?.span == hearing?.span)
    or not screening.is_freed(after, engagement.lawyer_id)
}

// A hearing is filled before it begins. So whoever takes a freed registration can't be hired for
// one that overlaps any of these.
pub spec fn freed_hearings_are_over(db: State, now: Moment) -> Bool {
  every id: Text {
    if db.hearings.row(id) is some(saved)
        and saved.engagement() is some(agreed)
        and db.profiles.row(agreed.lawyer_id)?.is_freed == true {
      saved.span.ends <= now
    }
  }
}

pub proof fn a_new_server_has_freed_nothing(now: Moment) {
  claim freed_hearings_are_over(State {}, now)
}

pub proof fn a_hearing_stays_over(db: State, now: Moment, later: Moment) {
  require now <= later

  claim if freed_hearings_are_over(db, now) { freed_hearings_are_over(db, later) }
}
