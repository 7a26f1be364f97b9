// When a hearing really is. Brazil has four time zones, and each court goes by its own clock.
import text_search
import tzdata
import unicode
import zone
import ../share/listing { Listing }
import ../share/places { Uf }

// A hearing is under way at `starts`, and over at `ends`.
pub data Span { starts: Moment, ends: Moment } where starts < ends

pub fn Span.overlaps(self, other: Span) -> Bool {
  // Two hearings overlap just if there's a moment at which both are under way.
  claim result == (any moment: Moment {
    @starts <= moment < @ends and other.starts <= moment < other.ends
  })

  @starts < other.ends and other.starts < @ends
}

pub fn span_of(listing: Listing) -> Span {
  claim result.ends == result.starts + 1m * listing.minutes

  clock = tzdata.load(zone_name(listing.town, listing.uf)) else panic("tzdata has all of Brazil")
  starts = match clock.to_moment(zone.LocalTime { date: listing.day, time: listing.start }) {
    :unique(moment) | :ambiguous(moment, _) | :skipped(_, moment) => moment
  }

  Span { starts, ends: starts + 1m * listing.minutes }
}

// A town is typed freely, as in "Comarca de Tabatinga/AM", so this looks for a name inside it.
fn zone_name(town: Str, uf: Uf) -> Text {
  folded = text_search.fold(town)
  words = unicode.split_where(folded, c => not unicode.is_letter(c))
  if uf is :am and words.any(word => western_amazonas.has(word)) { return "America/Eirunepe" }
  if uf is :pe and words.has("noronha") { return "America/Noronha" }
  uf.zone
}

// A word from the name of each town that keeps Acre's time, which no other town in Amazonas has.
const western_amazonas: List<Text> = [
  "atalaia", "constant", "boca", "eirunepe", "envira", "guajara", "ipixuna", "itamarati", "jutai",
  "labrea", "pauini", "olivenca", "tabatinga",
]
