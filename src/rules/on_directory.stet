// Who changes the directory, and what it never loses.
import server/saved_state
import ../roles
import ../rows/company { Company }
import ../state { State }

pub fn rules(before: State, after: State, edit tx: saved_state.Tx) {
  State { groups, companies, moves, .. } = after
  is_firm = roles.is_firm(tx.role)

  firm_keeps_directory = groups.all_changes(before.groups, (_, _, _) => is_firm)
    and companies.all_changes(before.companies, (_, _, _) => is_firm)
    and moves.all_changes(before.moves, (_, _, _) => is_firm)
  kept_directory = tx.keeps_rule("only the firm changes the directory", firm_keeps_directory)
  proved require kept_directory

  companies_stay = companies.all_changes(before.companies, (_, _, company) => company is not none)
  kept_companies = tx.keeps_rule("a company never leaves the directory", companies_stay)
  proved require kept_companies

  moves_recorded = companies.all_changes(before.companies, (id, was, company) => {
    is_move_recorded(before, after, id, was, company, tx.now)
  })

  kept_record = tx.keeps_rule("no company changes group unrecorded", moves_recorded)
  proved require kept_record

  // A lawyer is shown the moves from some number on, so a new one has to come after the rest.
  moves_stay = moves.all_changes(before.moves, (number, was, _) => {
    was is none and before.moves.size() <= number < moves.size()
  })

  kept_moves = tx.keeps_rule("moves are numbered in turn, and never rewritten", moves_stay)
  proved require kept_moves
}

pub fn invariants(before: State, after: State, edit checks: saved_state.Checks) {
  State { groups, companies, .. } = after

  groups_exist = companies.all_new_values(before.companies, it => it.group_id, id => groups.has(id))
    and groups.all_changes(before.groups, (id, _, _) => {
      groups.has(id) or companies.count_by(it => it.group, id) == 0
    })

  kept_groups = checks.keeps_rule("every company is in a group", groups_exist)
  proved require kept_groups
}

fn is_move_recorded(
  before: State,
  after: State,
  id: Str,
  was: Company?,
  company: Company?,
  now: Moment,
) -> Bool {
  (some(earlier), some(later)) = (was, company) else return true
  earlier.group_id == later.group_id
    or after.moves.all().from(before.moves.size()).values().any(move => {
      move.company_id == id
        and move.from.id == earlier.group_id
        and move.to.id == later.group_id
        and move.at == now
    })
}
