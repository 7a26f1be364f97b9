// The firm's list of hearings, a page at a time, and the figures above it.
import fields
import text_search
import extra/data_table { Query, ServerPage }
import server/backend { Now, Staff }
import ../share/lack { Lack }
import ../share/listing { Listing }
import ../share/names { name_key }
import ../share/phase { Phase }
import ./access
import ./account
import ./directory
import ./documents
import ./rows/hearing { Hearing }
import ./screening
import ./state { State }

pub type Shelf = unfilled | hired | undelegated | to_pay | everything

table is_on(shelf: Shelf, phase: Phase, lack: Lack?) -> Bool {
  :unfilled    | :wanted or :missed      | _                 => true
  :hired       | :covered or :report_due | _                 => true
  :undelegated | _                       | some(:delegation) => true
  :to_pay      | :to_pay                 | _                 => true
  :everything  | _                       | _                 => true
  _            | _                       | _                 => false
}

// `fee` is the one that was agreed, or else the lowest that's quoted.
pub data Entry {
  id: Text,
  listing: Listing,
  phase: Phase,
  lack: Lack?,
  case_number: Text,
  companies: List<Text>,
  lawyer: Text?,
  quote_count: Int,
  fee: Int?,
}

pub Entry is fields.Fields

export query page(
  staff: Staff,
  db: State,
  now: Now,
  shelf: Shelf,
  query: Query,
) -> ServerPage<Entry> {
  words = query.search_words()
  var found = access.all_hearings(db, staff).filter(((id, hearing)) => {
    is_on(shelf, hearing.phase(now), documents.lack(db, id, hearing, now))
      and has_words(db, staff, id, hearing, words)
  })

  order = query.order(if shelf is :everything { "-when" } else { "when" })
  found.sort_by(((_, hearing)) => hearing.span.starts)
  if order.field == "where" {
    found.sort_by(((_, hearing)) => name_key(hearing.listing.town))
  }

  if order.is_descending { found.reverse() }

  shown = query.page_of(found)
  entries = shown.rows.map(((id, hearing)) => entry(db, staff, id, hearing, now))
  ServerPage { rows: entries, total: shown.total, query: shown.query }
}

fn has_words(db: State, staff: Staff, id: Str, hearing: Hearing, words: [Text]) -> Bool {
  if words.is_empty() { return true }
  companies = directory.parties(db, hearing.parties).map(party => "{party.name} {party.group}")
  text = text_search.fold(
    [
      hearing.listing.place(),
      access.notes_for_firm(db, staff, id).notes.case_number,
      companies.join(" "),
      lawyer_name(db, hearing) else "",
    ].join(" ")
  )

  words.all(word => text.contains(word))
}

fn entry(db: State, staff: Staff, id: Str, hearing: Hearing, now: Moment) -> Entry {
  fees = fees_quoted(db, staff, id, hearing, now)
  Entry {
    id,
    listing: hearing.listing,
    phase: hearing.phase(now),
    lack: documents.lack(db, id, hearing, now),
    case_number: access.notes_for_firm(db, staff, id).notes.case_number,
    companies: directory.parties(db, hearing.parties).map(party => party.name),
    lawyer: lawyer_name(db, hearing),
    quote_count: fees.size,
    fee: if hearing.engagement() is some(agreed) { some(agreed.fee) } else { fees.min() },
  }
}

fn lawyer_name(db: State, hearing: Hearing) -> Text? {
  hearing.engagement().map(engagement => account.name_of(db, engagement.lawyer_id))
}

// This counts only the quotes that could be accepted now.
fn fees_quoted(db: State, staff: Staff, id: Str, hearing: Hearing, now: Moment) -> List<Int> {
  if hearing.phase(now) is not :wanted { return [] }
  access.standing_quotes(db, staff, id)
    .filter(((lawyer_id, _)) => screening.is_free(db, lawyer_id, hearing.span))
    .map(((_, quote)) => Int(quote.fee))
}

// `urgent` and `quoted` are among those that are `wanted`.
pub data Figures {
  wanted: Int = 0,
  urgent: Int = 0,
  quoted: Int = 0,
  missed: Int = 0,
  undelegated: Int = 0,
  reports_due: Int = 0,
  owed: Int = 0,
}

const urgent_within = 48h

export query figures(staff: Staff, db: State, now: Now) -> Figures {
  var sums = Figures {}
  for (id, hearing) in access.all_hearings(db, staff) {
    match hearing.phase(now) {
      :wanted => {
        sums.wanted += 1
        if hearing.span.starts <= now + urgent_within { sums.urgent += 1 }
        if not fees_quoted(db, staff, id, hearing, now).is_empty() { sums.quoted += 1 }
      }
      :missed => sums.missed += 1
      :covered => if documents.lack(db, id, hearing, now) is some(:delegation) {
        sums.undelegated += 1
      }
      :report_due => sums.reports_due += 1
      :to_pay => sums.owed += hearing.engagement()?.fee else panic("work has a fee")
      :paid | :not_attended | :canceled => {}
    }
  }

  sums
}
