// What a lawyer tells the firm after a hearing.

// `not_held` is only in reports that an earlier release saved, whose fees are owed.
pub table Outcome | title: Str {
  settled         | "Settled"
  unsettled       | "No agreement"
  adjourned       | "Adjourned"
  absent          | "The other side didn't come"
  not_held        | "Not held, or I couldn't attend"
  called_off      | "Not held"
  not_attended    | "I couldn't attend"
}

pub type Summary = Text
  where not it.is_blank() and it.char_count() <= 5_000,
    "Say what happened, in up to 5,000 characters."

pub data Report { outcome: Outcome, summary: Summary }
