// All that the firm knows about one hearing.
import server/backend { Staff }
import ./access
import ./account
import ./directory { Party }
import ./hearings { Terms }
import ./rows/hearing { CaseNotes }
import ./state { State }

pub data LawyerCard { name: Text, registration: Text, town: Text, phone: Text, joined_at: Moment }
pub data ListedQuote { key lawyer_id: Text, lawyer: LawyerCard, fee: Int, message: Text }

pub data Dossier {
  id: Text,
  terms: Terms,
  parties: List<Party>,
  notes: CaseNotes,
  quotes: List<ListedQuote>,
}

export query get(staff: Staff, db: State, id: Text) -> Dossier {
  hearing = access.hearing(db, staff, id)
  Dossier {
    id,
    terms: hearings.terms_of(hearing),
    parties: directory.parties(db, hearing.parties),
    notes: access.file_for_firm(db, staff, id).notes,
    quotes: listed_quotes(db, staff, id),
  }
}

// The cheapest comes first, and of two that are equal, the earlier.
fn listed_quotes(db: State, staff: Staff, id: Str) -> List<ListedQuote> {
  standing =
    access.standing_quotes(db, staff, id).sorted_by(((_, quote)) => (quote.fee, quote.sent_at))
  standing.map(((lawyer_id, quote)) => ListedQuote {
    lawyer_id,
    lawyer: lawyer_card(db, staff, lawyer_id),
    fee: quote.fee,
    message: quote.message,
  })
}

fn lawyer_card(db: State, staff: Staff, lawyer_id: Str) -> LawyerCard {
  profile = access.profile_for_firm(db, staff, lawyer_id)
  LawyerCard {
    name: account.name_of(db, lawyer_id),
    registration: profile.details.registration(),
    town: profile.details.town,
    phone: profile.details.phone,
    joined_at: profile.joined_at,
  }
}
