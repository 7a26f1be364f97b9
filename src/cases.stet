// The hearings that a lawyer has been hired for.
import calls
import json { Json }
import server/backend { Now, User }
import ../share/lack { Lack }
import ../share/listing { Listing }
import ../share/phase { Phase }
import ./access { Lawyer }
import ./directory { Party }
import ./documents { ListedFile }
import ./rows/hearing { CaseNotes, Hearing, Work }
import ./state { State }

pub data Assignment { key id: Text, listing: Listing, fee: Int, phase: Phase }

// `lack` is outside the Assignment, so that a file which arrives doesn't stop a lawyer stepping
// down.
pub data ListedCase { assignment: Assignment, lack: Lack? }

// What a lawyer is given to prepare with. It opens and closes as a whole.
pub data Briefing {
  parties: List<Party>,
  notes: CaseNotes,
  updated_at: Moment,
  papers: List<ListedFile>,
  delegation: ListedFile?,
}

// `briefing` is none once the lawyer may no longer read it.
pub data Case {
  assignment: Assignment,
  lack: Lack?,
  briefing: Briefing?,
  work: Work?,
  minutes: List<ListedFile>,
}

// Pages that are already open know it by this name.
pub Case is Json { briefing as "file" }

// The earliest comes first.
export query list(user: User, db: State, now: Now) -> List<ListedCase> {
  lawyer = access.lawyer(user)
  own = access.own_hearings(db, lawyer).sorted_by(((_, hearing)) => hearing.span.starts)
  own.map(((id, hearing)) => ListedCase {
    assignment: Assignment(id, hearing, now),
    lack: own_lack(db, lawyer, id, hearing, now),
  })
}

export query get(user: User, db: State, now: Now, id: Text) -> Case {
  // The notes are sent exactly to the lawyer who is engaged, and they're this hearing's own.
  claim (succeeds and result.briefing is not none)
    == (user.role < 1 and access.is_engaged(db, user.id, id))
  claim if succeeds and result.briefing is some(sent) {
    db.case_notes.row(id) is some(saved) and access.contents(saved)?.notes == sent.notes
  }

  // It lists just the files that they may see.
  claim if succeeds and result.briefing is some(sent) {
    sent.papers == access.papers_due(db, user.id, id).map(documents.listed)
      and sent.delegation == access.delegation_due(db, user.id, id).map(documents.listed)
  }

  claim if succeeds {
    result.minutes == access.minutes_due(db, user.id, id).map(documents.listed)
  }

  lawyer = access.lawyer(user)
  hearing = find(db, lawyer, id)
  files = access.files_for_lawyer(db, lawyer, id)
  briefing = access.notes_for_lawyer(db, lawyer, id).map(saved => Briefing {
    parties: directory.parties(db, hearing.parties),
    notes: saved.notes,
    updated_at: saved.updated_at,
    papers: files.papers.map(documents.listed),
    delegation: files.delegation.map(documents.listed),
  })

  Case {
    assignment: Assignment(id, hearing, now),
    lack: own_lack(db, lawyer, id, hearing, now),
    briefing,
    work: if hearing.stage is :done(work) { some(work) } else { none },
    minutes: files.minutes.map(documents.listed),
  }
}

// The mark says whether there's a delegation, so it closes with the notes.
fn own_lack(db: State, lawyer: Lawyer, id: Str, hearing: Hearing, now: Moment) -> Lack? {
  lack = try documents.lack(db, id, hearing, now)
  if lack is :delegation and not access.reads_notes(db, lawyer, id) { none } else { some(lack) }
}

pub fn find(db: State, lawyer: Lawyer, id: Str) -> Hearing {
  access.own_hearing(db, lawyer, id)
    else fail calls.not_found("You aren't the lawyer for that hearing.")
}

pub fn Assignment.new(id: Str, hearing: Hearing, now: Moment) -> Assignment {
  fee = hearing.engagement()?.fee else panic("a lawyer's own hearing has a fee")
  Assignment { id, listing: hearing.listing, fee, phase: hearing.phase(now) }
}
