import time
import unicode
import server/scenarios
import ../share/listing { Minutes }
import ../share/places { Town }
import ./helpers/world { hire, listing_at, open_firm, post, quoting, ready_lawyer }
import ./main { play }

// The hour in UTC of a hearing at noon.
fn utc_hour(town: Town, uf: Uf) -> Int {
  time.time_of_day(span_of(Listing { ..listing_at(2, "12:00"), town, uf }).starts).hour
}

table hours_behind_utc(uf: Uf) -> Int {
  :ac                             => 5
  :am or :mt or :ms or :ro or :rr => 4
  _                               => 3
}

test "a hearing goes by its court's clock" {
  uf = each(Uf.all)
  expect utc_hour("Capital", uf) == 12 + hours_behind_utc(uf)
}

const on_acres_time: List<Text> = [
  "Atalaia do Norte", "Benjamin Constant", "Boca do Acre", "Eirunepé", "Envira", "Guajará",
  "Ipixuna", "Itamarati", "Jutaí", "Lábrea", "Pauini", "São Paulo de Olivença", "Tabatinga",
]

const rest_of_amazonas: List<Text> = [
  "Alvarães", "Amaturá", "Anamã", "Anori", "Apuí", "Autazes", "Barcelos", "Barreirinha", "Beruri",
  "Boa Vista do Ramos", "Borba", "Caapiranga", "Canutama", "Carauari", "Careiro",
  "Careiro da Várzea", "Coari", "Codajás", "Fonte Boa", "Humaitá", "Iranduba", "Itacoatiara",
  "Itapiranga", "Japurá", "Juruá", "Manacapuru", "Manaquiri", "Manaus", "Manicoré", "Maraã",
  "Maués", "Nhamundá", "Nova Olinda do Norte", "Novo Airão", "Novo Aripuanã", "Parintins",
  "Presidente Figueiredo", "Rio Preto da Eva", "Santa Isabel do Rio Negro",
  "Santo Antônio do Içá", "São Gabriel da Cachoeira", "São Sebastião do Uatumã", "Silves", "Tapauá",
  "Tefé", "Tonantins", "Uarini", "Urucará", "Urucurituba",
]

// This tries the ways that court papers write a town.
fn expect_noon_at(hour: Int, name: Str, uf: Uf) {
  state = uf.code()
  written: List<Text> = [
    name,
    "{name}/{state}",
    "{name} - {state}",
    "{name}, {state}",
    "{name} ({state})",
    "Comarca de {name}",
    unicode.upper("{name}-{state}"),
    name.replace("São ", "S. "),
    name.replace("Fernando ", "F. "),
  ]

  for town in written.map(it => Town.of(it) else panic("it's short")) {
    expect (town, utc_hour(town, uf)) == (town, hour)
  }
}

test "a town keeps its own clock, however it's written" {
  for name in on_acres_time { expect_noon_at(17, name, :am) }
  for name in rest_of_amazonas { expect_noon_at(16, name, :am) }
  expect_noon_at(16, "Manaus, Av. Constantino Nery", :am)
  expect_noon_at(14, "Fernando de Noronha", :pe)
  expect_noon_at(15, "Recife", :pe)
  expect_noon_at(15, "Tabatinga", :sp)
}

type DaysAhead = Int where 0 <= it <= 731

// Brazil has had no summer time since 2019. If this fails after an upgrade, that has changed, and
// the hearings that are already posted need their spans worked out again.
test "on any day, a hearing takes up just the minutes that are listed" (
  uf: Uf,
  days: DaysAhead,
  start: time.TimeOfDay,
  minutes: Minutes,
) {
  day = listing_at(1, "09:00").day.plus_days(days) else panic("within two years")
  span = span_of(Listing { ..listing_at(1, "09:00"), uf, day, start, minutes })
  on_courts_clock = span.starts - 1h * hours_behind_utc(uf)
  expect (time.date(on_courts_clock), time.time_of_day(on_courts_clock)) == (day, start)
  expect span.ends - span.starts == 1m * minutes
}

expect utc_hour("Eirunepé ", :am) == 17 and utc_hour("Tabatinga", :sp) == 15
expect utc_hour("Fernando de Noronha", :pe) == 14
expect span_of(listing_at(2, "23:30")).ends == time.parse("2027-03-03T03:30:00Z")

test "two hearings at one time in Tabatinga overlap, however the town is written" with scenarios {
  play(() => {
    (firm, ana) = (open_firm(), ready_lawyer("ana", 1))
    listing = Listing { ..listing_at(2, "09:00"), town: "Tabatinga", uf: :am }
    hire(firm, ana, post(firm, listing))
    second = post(firm, Listing { ..listing, town: "Tabatinga/AM" })
    expect ana.send(quoting(firm, second, 250)) fails e
      and e.message == "You're hired for another hearing at that time."
  })
}
