// When a fee is owed, and that it's paid once.
import server/saved_state
import ../rows/hearing { Hearing, Work }
import ../state { State }

pub fn rules(before: State, after: State, edit tx: saved_state.Tx) {
  State { hearings, .. } = after

  debts_stand = hearings.all_changes(before.hearings, (_, was, hearing) => keeps_debt(was, hearing))
  kept_debts = tx.keeps_rule("a fee stays owed until it's paid, once", debts_stand)
  proved require kept_debts

  no_show_unpaid =
    hearings.all_changes(before.hearings, (_, was, hearing) => { pays_no_absentee(was, hearing) })

  kept_unpaid = tx.keeps_rule("a lawyer who didn't attend is never owed or paid", no_show_unpaid)
  proved require kept_unpaid
}

// Once a lawyer has reported, the only change left is to record the payment.
fn keeps_debt(was: Hearing?, hearing: Hearing?) -> Bool {
  some(:done(owed)) = was?.stage else return true
  some(:done(work)) = hearing?.stage else return false
  work == owed or (owed.paid_at is none and work == Work { ..owed, paid_at: work.paid_at })
}

// A new report has to say whether its lawyer attended, which `not_held` leaves open.
fn pays_no_absentee(was: Hearing?, hearing: Hearing?) -> Bool {
  some(:done(work)) = hearing?.stage else return true
  match work.report.outcome {
    :not_attended => work.paid_at is none
    :not_held => was?.stage is some(:done(_))
    else => true
  }
}
