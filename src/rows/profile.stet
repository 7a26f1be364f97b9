// What a lawyer tells the firm about themselves.
import server/store
import ../../share/places { Town, Uf }

pub type OabNumber = Int where 1 <= it <= 999_999, "Enter your OAB number, in digits alone."

pub type Phone = Text
  where 10 <= it.bytes.count(c => c.is_digit()) <= 15 and it.size <= 30,
    "Enter a phone number with its area code."

pub type PixKey = Text
  where not it.is_blank() and it.char_count() <= 77, "Enter a Pix key of up to 77 characters."

// The OAB is the bar, which numbers its lawyers in each state.
pub data Details { town: Town, uf: Uf, oab_number: OabNumber, phone: Phone, pix_key: PixKey }

pub fn Details.registration(self) -> Text { "OAB/{@uf.code()} {@oab_number}" }

// Once its registration is freed, another account may take it. The details stay, for past hearings.
// `reregistered_at` is when the lawyer last changed their registration.
pub data Profile {
  details: Details,
  joined_at: Moment,
  is_freed: Bool = false,
  reregistered_at: Moment? = none,
}

// With two accounts, a lawyer could be hired for two hearings at once.
pub data ProfileIndexes { registration: store.Index<Text>, freed: store.Index<Text> }

pub ProfileIndexes is store.Indexes<Text, Profile> {
  fn add_keys(edit self, _id: Text, profile: Profile) {
    if profile.is_freed {
      @freed.add(profile.details.registration())
    } else {
      @registration.add_unique(profile.details.registration())
    }
  }
}
