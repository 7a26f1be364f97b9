// Who changes a person's name and a lawyer's details.
import server/saved_state
import ../roles
import ../rows/profile { Profile }
import ../state { State }

pub fn rules(before: State, after: State, edit tx: saved_state.Tx) {
  State { names, profiles, last_read, .. } = after
  is_firm = roles.is_firm(tx.role)

  only_own_name = names.all_changes(before.names, (id, _, _) => id == tx.user_id or is_firm)
  tx.guard_rule("only the firm sets someone else's name", only_own_name)

  only_own_details = profiles.all_changes(before.profiles, (id, was, profile) => {
    id == tx.user_id or (was is some(held) and profile == Profile { ..held, is_freed: true })
  }) and last_read.all_changes(before.last_read, (id, _, _) => id == tx.user_id)

  kept_details = tx.keeps_rule("only a lawyer changes their details", only_own_details)
  proved require kept_details
}
