// How each event is put to the lawyer whom it concerns, and to the coordinator.
import ./rows/event { Happening }

// `update` is its line in their Updates. It's also mailed if it has a `headline`.
pub data Wording { update: Str, headline: Str? = none }

// Every change to the files reads alike, since a lawyer who has a conflict is told of it too.
const files_updated = Wording {
  update: "The case files were updated.",
  headline: "The case files were updated",
}

// The firm runs the mail relay, so a conflict is mailed just as stepping down is.
const no_longer_hired = "You're no longer hired"

pub fn for_lawyer(what: Happening) -> Wording {
  match what {
    :hired => Wording { update: "Your quote was accepted.", headline: "You're hired" }
    :passed_over => Wording { update: "Your quote was closed without being accepted." }
    :ended_by_move => Wording { update: "A change to the directory ended your quote." }
    :rescheduled(_) => Wording { update: "This hearing was rescheduled.", headline: "Rescheduled" }
    :notes_edited => Wording {
      update: "The case notes were updated.",
      headline: "The case notes were updated",
    }
    :papers_added | :paper_removed => files_updated
    :delegation_added | :delegation_replaced | :delegation_removed => files_updated
    :released => Wording {
      update: "The firm released you from this hearing.",
      headline: no_longer_hired,
    }
    :stepped_down => Wording { update: "You stepped down.", headline: no_longer_hired }
    :conflicted => Wording {
      update: "You were taken off this hearing, because of a conflict on your list.",
      headline: no_longer_hired,
    }
    :canceled => Wording { update: "This hearing was canceled.", headline: "Canceled" }
    :reported => Wording { update: "You sent your report." }
    :paid => Wording { update: "The firm has paid your fee.", headline: "Your fee was paid" }

    // No lawyer is told of these today.
    :minutes_added | :minutes_removed => Wording { update: files_updated.update }
    :posted | :changed => Wording { update: "This hearing was listed." }
  }
}

// This is none for an event that they aren't mailed about.
pub table headline_for_coordinator(what: Happening) -> Str? {
  :stepped_down or :conflicted => "A lawyer stepped down"
  :reported                    => "A report has come in"
  :minutes_added               => "Minutes have come in"
  _                            => none
}
