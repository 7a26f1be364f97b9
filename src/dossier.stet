// All that the firm knows about one hearing.
import server/backend { Staff }
import ./access
import ./directory { Party }
import ./hearings { Terms }
import ./rows/hearing { CaseNotes }
import ./state { State }

pub data Dossier { id: Text, terms: Terms, parties: List<Party>, notes: CaseNotes }

export query get(staff: Staff, db: State, id: Text) -> Dossier {
  hearing = access.hearing(db, staff, id)
  Dossier {
    id,
    terms: hearings.terms_of(hearing),
    parties: directory.parties(db, hearing.parties),
    notes: access.file_for_firm(db, staff, id).notes,
  }
}
