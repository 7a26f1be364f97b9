// All that the board shows of a hearing: its town, its time and its subject.
import time
import ./places { Town, Uf }

// The subject is chosen and not typed, so that nobody can give a company's name away in it.
pub table Subject | title: Str {
  banking         | "Bank charges or loans"
  credit          | "Wrongful credit listing"
  flight          | "Flights and baggage"
  health          | "Health plan cover"
  insurance       | "Insurance claim"
  product         | "Faulty product"
  delivery        | "Order not delivered"
  telecom         | "Phone or internet service"
  utility         | "Power or water supply"
  other           | "Other consumer claim"
}

pub table Kind | title: Str {
  conciliation | "Conciliation"
  trial        | "Evidence and trial"
}

pub type Minutes = Int where 10 <= it <= 480, "Allow from 10 to 480 minutes."

// `day` and `start` are by the court's own clock.
pub data Listing {
  town: Town,
  uf: Uf,
  day: time.Date,
  start: time.TimeOfDay,
  minutes: Minutes = 60,
  kind: Kind = :conciliation,
  subject: Subject,
}

// The part of a listing that can be rescheduled.
pub data Timing { day: time.Date, start: time.TimeOfDay, minutes: Minutes }

pub fn Listing.at(self, timing: Timing) -> Listing {
  Listing { ..self, day: timing.day, start: timing.start, minutes: timing.minutes }
}

pub fn Listing.place(self) -> Text { "{@town}, {@uf.code()}" }

pub fn Listing.hours(self) -> Text {
  "{clock_text(@start)}–{clock_text(@start.plus(1m * @minutes))}"
}

pub fn Listing.day_and_hours(self) -> Text { "{@day}, {@hours()}" }

fn clock_text(of_day: time.TimeOfDay) -> Text {
  "{of_day.hour.zero_pad(2)}:{of_day.minute.zero_pad(2)}"
}
