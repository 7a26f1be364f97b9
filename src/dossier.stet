// All that the firm knows about one hearing.
import server/backend { Now, Staff }
import ../share/lack { Lack }
import ../share/listing { Listing }
import ../share/phase { Phase }
import ./access
import ./account
import ./delegations { ListedDelegation }
import ./directory { Party }
import ./documents { ListedFile }
import ./hearings { Terms }
import ./history { HistoryLine }
import ./minutes { ListedMinutes }
import ./papers
import ./rows/hearing { CaseNotes, Engagement, Hearing, Stage }
import ./screening
import ./state { State }

pub data LawyerCard { name: Text, registration: Text, town: Text, phone: Text, joined_at: Moment }

// `other_hearings` has those that are in the way, if the lawyer isn't free. Otherwise it has the
// rest of their day, so that a coordinator can allow for travel.
pub data ListedQuote {
  key lawyer_id: Text,
  lawyer: LawyerCard,
  fee: Int,
  message: Text,
  is_free: Bool,
  other_hearings: List<Listing>,
}

pub data HiredLawyer { lawyer: LawyerCard, fee: Int, pix_key: Text }

// What a coordinator is going by when they release a lawyer, cancel a hearing or record a fee.
pub data Situation { hearing_id: Text, listing: Listing, stage: Stage }

pub fn Situation.new(id: Str, hearing: Hearing) -> Situation {
  Situation { hearing_id: id, listing: hearing.listing, stage: hearing.stage }
}

pub data Dossier {
  id: Text,
  phase: Phase,
  lack: Lack?,
  situation: Situation,
  terms: Terms,
  parties: List<Party>,
  notes: CaseNotes,
  papers: List<ListedFile>,
  delegations: List<ListedDelegation>,
  minutes: List<ListedMinutes>,
  quotes: List<ListedQuote>,
  hired: HiredLawyer?,
  history: List<HistoryLine>,
}

export query get(staff: Staff, db: State, now: Now, id: Text) -> Dossier {
  // The firm is shown just the quotes of the lawyers who have no conflict, each at its own fee.
  claim if succeeds and db.hearings.row(id) is some(saved) {
    every listed in result.quotes {
      db.quotes.row((id, listed.lawyer_id))?.fee == listed.fee
        and not screening.has_conflict(db, listed.lawyer_id, saved.parties)
    }
  }

  claim if succeeds and db.hearings.row(id) is some(saved) {
    every lawyer_id: Text {
      if db.quotes.row((id, lawyer_id)) is not none
          and not screening.has_conflict(db, lawyer_id, saved.parties) {
        any listed in result.quotes { listed.lawyer_id == lawyer_id }
      }
    }
  }

  hearing = access.hearing(db, staff, id)
  Dossier {
    id,
    phase: hearing.phase(now),
    lack: documents.lack(db, id, hearing, now),
    situation: Situation(id, hearing),
    terms: hearings.terms_of(hearing),
    parties: directory.parties(db, hearing.parties),
    notes: access.notes_for_firm(db, staff, id).notes,
    papers: papers.for_firm(db, staff, id),
    delegations: delegations.for_firm(db, staff, id, hearing),
    minutes: minutes.for_firm(db, staff, id, hearing),
    quotes: listed_quotes(db, staff, id, hearing),
    hired: hearing.engagement().map(engagement => hired_lawyer(db, staff, engagement)),
    history: history.for_firm(db, staff, id),
  }
}

// The cheapest comes first, and of two that are equal, the earlier.
fn listed_quotes(db: State, staff: Staff, id: Str, hearing: Hearing) -> List<ListedQuote> {
  standing =
    access.standing_quotes(db, staff, id).sorted_by(((_, quote)) => (quote.fee, quote.sent_at))
  standing.map(((lawyer_id, quote)) => ListedQuote {
    lawyer_id,
    lawyer: lawyer_card(db, staff, lawyer_id),
    fee: quote.fee,
    message: quote.message,
    is_free: screening.is_free(db, lawyer_id, hearing.span),
    other_hearings: other_hearings(db, staff, lawyer_id, hearing),
  })
}

fn other_hearings(db: State, staff: Staff, lawyer_id: Str, hearing: Hearing) -> List<Listing> {
  others = access.hearings_of(db, staff, lawyer_id).sorted_by(other => other.span.starts)
  clashes = others.filter(other => other.span.overlaps(hearing.span))
  if not clashes.is_empty() { return clashes.map(other => other.listing) }
  others.map(other => other.listing).filter(other => other.day == hearing.listing.day)
}

fn hired_lawyer(db: State, staff: Staff, engagement: Engagement) -> HiredLawyer {
  HiredLawyer {
    lawyer: lawyer_card(db, staff, engagement.lawyer_id),
    fee: engagement.fee,
    pix_key: access.profile_for_firm(db, staff, engagement.lawyer_id).details.pix_key,
  }
}

fn lawyer_card(db: State, staff: Staff, lawyer_id: Str) -> LawyerCard {
  profile = access.profile_for_firm(db, staff, lawyer_id)
  LawyerCard {
    name: account.name_of(db, lawyer_id),
    registration: profile.details.registration(),
    town: profile.details.town,
    phone: profile.details.phone,
    joined_at: profile.joined_at,
  }
}
