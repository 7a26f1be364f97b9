// Anyone may join and list every company, so a long list mustn't make anyone's screens slow. A
// test's CPU time is counted and not measured, so these give the same answer on any machine.
import tasks
import server/backend
import server/private_rows { Private }
import ./board
import ./conflicts
import ./helpers/world { in_campinas, listing_at }
import ./rows/company { BusinessName }
import ./rows/conflict_list { ConflictList }
import ./rows/hearing { Parties }
import ./rows/profile { Profile }
import ./schedule

const directory_size = 2_000

// Companies are numbered, with five to a group. Ana has listed those from `first_listed` on.
fn big_directory(first_listed: Int) -> State {
  var db = State {}, list = ConflictList { confirmed_at: Moment.epoch() + 1s }
  for number in 0..directory_size {
    name = BusinessName.of("Company {number}") else panic("it's short")
    company = Company { name, group_id: "{number / 5}", added_at: Moment.epoch() }
    db.companies.put("{number}", company)
    if number >= first_listed { list.company_ids.extend(["{number}"]) }
  }

  db.conflicts.put("ana", Private("ana", list))
  db
}

const quick = tasks.Limits { cpu: :total(100ms) }

// The firm's list of hearings asks this of every quote.
test "a thousand quotes are screened quickly against a long list" {
  db = big_directory(first_listed: 200)
  parties: List<Text> = ["0", "50", "100"]
  expect tasks.isolated(limits: quick, () => {
    var found = 0
    for _ in 0..1_000 {
      if has_conflict(db, "ana", parties) { found += 1 }
    }

    found
  }) == 0
}

type CompanyNumber = Int where 0 <= it < directory_size
type Involved = List<CompanyNumber> where 1 <= it.size <= 20

test "whatever a lawyer lists, their screens are right and take no longer to work out" (
  involved: Involved,
) {
  set_time_limit(2m)
  first_listed = each(0, 203, 1_000, directory_size)
  var db = big_directory(first_listed)
  db.profiles.put("ana", Profile { details: in_campinas(1), joined_at: Moment.epoch() })
  parties = Parties.of(involved.map(number => Text("{number}"))) else panic("there are 1 to 20")
  listing = listing_at(2, "09:00")
  span = schedule.span_of(listing)
  for id in 0..500 {
    db.hearings.put("{id}", Hearing { listing, span, parties, stage: :open, posted_by: "firm" })
  }

  (ana, now) = (backend.fake_user("ana"), Moment.epoch())
  (shown, listed) = tasks.isolated(limits: quick, () => {
    (board.list(ana, db, now).size, conflicts.mine(ana, db, now).company_ids.size)
  })

  is_blocked = involved.any(number => number / 5 >= first_listed / 5)
  expect shown == if is_blocked { 0 } else { 500 }
  expect listed == directory_size - first_listed
}
