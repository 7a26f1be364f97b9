// Who changes a delegation or minutes, and that no file changes anything else.
import server/saved_state
import ../roles
import ../rows/hearing { Hearing }
import ../state { State }

pub fn rules(before: State, after: State, edit tx: saved_state.Tx) {
  State { hearings, papers, delegations, minutes, quotes, .. } = after
  is_firm = roles.is_firm(tx.role)

  delegated_in_turn = delegations.all_changes(before.delegations, (key, _, delegation) => {
    is_firm and may_change_delegation(before.hearings.get(key.0), key.1, delegation?.owner)
  })

  kept_delegations = tx.keeps_rule(
    "the firm delegates to the lawyer who is hired, until they report",
    delegated_in_turn,
  )
  proved require kept_delegations

  only_own_minutes = minutes.all_changes(before.minutes, (key, _, folder) => {
    not is_firm
      and is_hiring_of(before.hearings.get(key.0), key.1, tx.user_id)
      and (folder is none or folder?.owner == tx.user_id)
  })

  kept_minutes = tx.keeps_rule("only the lawyer who is hired changes the minutes", only_own_minutes)
  proved require kept_minutes

  files_stay = papers.all_changes(before.papers, (_, _, _) => false)
    and delegations.all_changes(before.delegations, (_, _, _) => false)
    and minutes.all_changes(before.minutes, (_, _, _) => false)
  work_stays = hearings.all_changes(before.hearings, (_, _, _) => false)
    and quotes.all_changes(before.quotes, (_, _, _) => false)
  kept_apart =
    tx.keeps_rule("no file changes who is hired or what's owed", files_stay or work_stays)
  proved require kept_apart
}

// `lawyer_id` is whom the delegation is now for, which is none if it's being removed.
fn may_change_delegation(hearing: Hearing?, hiring: Int, lawyer_id: Text?) -> Bool {
  hearing?.stage is not some(:done(_))
    and if lawyer_id is some(id) { is_hiring_of(hearing, hiring, id) } else { true }
}

// Whether that hiring still stands, and is this lawyer's.
fn is_hiring_of(hearing: Hearing?, hiring: Int, lawyer_id: Str) -> Bool {
  hearing?.hiring == hiring and hearing?.engagement()?.lawyer_id == lawyer_id
}
