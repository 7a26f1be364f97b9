// What a lawyer tells the firm after a hearing.

pub table Outcome | title: Str {
  settled         | "Settled"
  unsettled       | "No agreement"
  adjourned       | "Adjourned"
  absent          | "The other side didn't come"
  not_held        | "Not held, or I couldn't attend"
}

pub type Summary = Text
  where not it.is_blank() and it.char_count() <= 5_000,
    "Say what happened, in up to 5,000 characters."

pub data Report { outcome: Outcome, summary: Summary }
