// Typing and picking companies on the page.
import test_tabs { BrowserTab, css }

// Picks the only company that matches.
pub fn pick(tab: BrowserTab, field: Str, company: Str) {
  tab.type(field, company)
  tab.click(css("[role=option]"))
}

pub const hearing_form: List<(Text, Text)> = [
  ("Town", "Campinas"),
  ("State", "São Paulo"),
  ("Date", "2027-03-20"),
  ("Time at the court", "09:00"),
  ("Subject", "Flights and baggage"),
  ("Case number", "0001-23"),
  ("Court and address", "1st Court"),
]

// Fills in a new hearing's form, and picks Voa Aérea.
pub fn fill_in_hearing(tab: BrowserTab) {
  for (field, text) in hearing_form { tab.type(field, text) }
  pick(tab, "Companies involved", "Voa Aérea")
}

// Each of these is a space, is typed as punctuation, or doesn't show at all.
pub table Gap  | text: Str {
  space        | " "
  tab          | "\t"
  no_break     | "\u{a0}"
  narrow       | "\u{202f}"
  zero_width   | "\u{200b}"
  joiner       | "\u{2060}"
  soft_hyphen  | "\u{ad}"
  direction    | "\u{200e}"
  byte_order   | "\u{feff}"
  period       | "."
  comma        | ","
  slash        | "/"
  hyphen       | "-"
  underscore   | "_"
  ampersand    | "&"
  opening      | "("
  closing      | ")"
  apostrophe   | "'"
  bar          | "|"
  backtick     | "`"
  acute        | "\u{b4}"
  guillemet    | "\u{ab}"
  curly_quote  | "\u{2019}"
  raised_comma | "\u{2bc}"
  en_dash      | "\u{2013}"
  minus        | "\u{2212}"
  fraction     | "\u{2044}"
  ellipsis     | "\u{2026}"
}
