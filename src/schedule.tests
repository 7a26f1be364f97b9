import time
import ../share/places { Town }
import ./world { listing_at }

// The hour in UTC of a hearing at noon.
fn utc_hour(town: Town, uf: Uf) -> Int {
  time.time_of_day(span_of(Listing { ..listing_at(2, "12:00"), town, uf }).starts).hour
}

test "a hearing goes by its court's clock" {
  uf = each(Uf.all)
  expect utc_hour("Capital", uf) == match uf {
    :ac => 17
    :am | :mt | :ms | :ro | :rr => 16
    else => 15
  }
}

expect utc_hour("Eirunepé ", :am) == 17 and utc_hour("Tabatinga", :sp) == 15
expect utc_hour("Fernando de Noronha", :pe) == 14
expect span_of(listing_at(2, "23:30")).ends == time.parse("2027-03-03T03:30:00Z")
