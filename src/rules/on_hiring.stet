// Who quotes, how a hearing is filled, and the terms that then hold.
import server/saved_state
import ../roles
import ../rows/hearing { Hearing }
import ../state { State }

pub fn rules(before: State, after: State, edit tx: saved_state.Tx) {
  State { hearings, quotes, .. } = after
  is_firm = roles.is_firm(tx.role)

  // The firm can end a quote, but never write one.
  only_own_quotes = quotes.all_changes(before.quotes, ((_, lawyer_id), _, quote) => {
    if is_firm { quote is none } else { lawyer_id == tx.user_id }
  })

  kept_quotes = tx.keeps_rule("nobody quotes in someone else's name", only_own_quotes)
  proved require kept_quotes

  // `tx.role` is from when the request began, and they may have joined the firm since.
  outsiders_quote = quotes.all_changes(before.quotes, ((_, lawyer_id), _, quote) => {
    quote is none or not roles.is_in_firm(tx.members, lawyer_id)
  })

  kept_outsiders = tx.keeps_rule("nobody who works for the firm quotes", outsiders_quote)
  proved require kept_outsiders

  // Otherwise a lawyer could be hired for another day than the one that they quoted for.
  quotes_end = hearings.all_changes(before.hearings, (id, was, hearing) => {
    may_keep_quotes(was, hearing) or quotes.count_under(id) == 0
  })

  kept_quotes_end =
    tx.keeps_rule("filling, changing or canceling a hearing ends its quotes", quotes_end)
  proved require kept_quotes_end

  as_quoted = hearings.all_changes(before.hearings, (id, was, hearing) => {
    is_hired_as_quoted(before, id, was, hearing, tx.now)
  })

  kept_as_quoted = tx.keeps_rule("an open hearing is filled in time, at the quoted fee", as_quoted)
  proved require kept_as_quoted

  same_terms = hearings.all_changes(before.hearings, (_, was, hearing) => keeps_terms(was, hearing))
  kept_terms = tx.keeps_rule("only a hearing's time changes under its lawyer", same_terms)
  proved require kept_terms

  hirings_numbered =
    hearings.all_changes(before.hearings, (_, was, hearing) => is_hiring_numbered(was, hearing))
  kept_numbers = tx.keeps_rule("each hiring takes the next number", hirings_numbered)
  proved require kept_numbers
}

// A hearing that wasn't open has no quotes to end.
fn may_keep_quotes(was: Hearing?, hearing: Hearing?) -> Bool {
  earlier = was else return true
  earlier.stage is not :open
    or (hearing is some(later)
      and later.stage is :open
      and later.listing == earlier.listing
      and later.parties == earlier.parties)
}

fn is_hired_as_quoted(
  before: State,
  id: Str,
  was: Hearing?,
  hearing: Hearing?,
  now: Moment,
) -> Bool {
  hired = hearing else return true
  engagement = hired.engagement() else return true
  if was?.engagement() == engagement { return true }

  was?.stage is some(:open)
    and now < hired.span.starts
    and before.quotes.get((id, engagement.lawyer_id))?.fee == engagement.fee
}

fn keeps_terms(was: Hearing?, hearing: Hearing?) -> Bool {
  (some(earlier), some(later)) = (was, hearing) else return was is none
  later.engagement() is none
    or (later.parties == earlier.parties
      and later.listing.town == earlier.listing.town
      and later.listing.uf == earlier.listing.uf
      and later.listing.kind == earlier.listing.kind
      and later.listing.subject == earlier.listing.subject)
}

fn is_hiring_numbered(was: Hearing?, hearing: Hearing?) -> Bool {
  (some(earlier), some(later)) = (was, hearing) else return true
  is_filled = earlier.engagement() is none and later.engagement() is not none
  later.hiring == earlier.hiring + if is_filled { 1 } else { 0 }
}

// The harm that `is_hiring_numbered` is there to prevent: a void delegation that's valid again.
pub spec fn no_hiring_comes_back(before: State, after: State) -> Bool {
  every id: Text {
    every number: Int {
      if before.hearings.row(id) is some(was) and was.has_ended_hiring(number) {
        after.hearings.row(id) is some(hearing) and hearing.has_ended_hiring(number)
      }
    }
  }
}
