// Who writes up a case, what its lawyer may do to it, and its history.
import server/saved_state
import ../roles
import ../rows/hearing { Hearing }
import ../state { State }

pub fn rules(before: State, after: State, edit tx: saved_state.Tx) {
  State { hearings, case_notes, papers, events, .. } = after
  is_firm = roles.is_firm(tx.role)

  firm_writes_cases = case_notes.all_changes(before.case_notes, (_, _, _) => is_firm)
    and papers.all_changes(before.papers, (_, _, _) => is_firm)
    and hearings.all_changes(before.hearings, (_, was, hearing) => {
      is_firm or is_lawyers_own_step(tx.user_id, was, hearing, tx.now)
    })

  kept_cases = tx.keeps_rule("only the firm writes up a case", firm_writes_cases)
  proved require kept_cases

  own_reports = hearings.all_changes(before.hearings, (_, was, hearing) => {
    hearing?.stage is not some(:done(_))
      or was?.stage is some(:done(_))
      or is_lawyers_own_step(tx.user_id, was, hearing, tx.now)
  })

  kept_reports = tx.keeps_rule("only its lawyer reports on a hearing", own_reports)
  proved require kept_reports

  kept_history =
    tx.keeps_rule("history is never rewritten", events.all_old_rows(before.events, _ => false))
  proved require kept_history
}

// All that a lawyer can do to a hearing is step down from their own before it begins, or report on
// it afterward.
fn is_lawyers_own_step(lawyer_id: Str, was: Hearing?, hearing: Hearing?, now: Moment) -> Bool {
  (some(earlier), some(later)) = (was, hearing) else return false
  :hired(engagement) = earlier.stage else return false
  is_in_turn = match later.stage {
    :open => now < earlier.span.starts
    :done(work) =>
      now >= earlier.span.starts and work.engagement == engagement and work.paid_at is none
    else => false
  }

  engagement.lawyer_id == lawyer_id
    and later == Hearing { ..earlier, stage: later.stage }
    and is_in_turn
}
