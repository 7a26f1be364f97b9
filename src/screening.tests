// Anyone may join and list every company, so a long list mustn't make anyone's screens slow. A
// test's CPU time is counted and not measured, so these give the same answer on any machine.
import tasks
import server/private_rows { Private }
import ./rows/company { BusinessName }
import ./rows/conflict_list { ConflictList }

const directory_size = 2_000

// Companies are numbered, with five to a group. Ana has listed those from `first_listed` on.
fn big_directory(first_listed: Int) -> State {
  var db = State {}, list = ConflictList { confirmed_at: Moment.epoch() + 1s }
  for number in 0..directory_size {
    name = BusinessName.of("Company {number}") else panic("it's short")
    company = Company { name, group_id: "{number / 5}", added_at: Moment.epoch() }
    db.companies.put("{number}", company)
    if number >= first_listed { list.company_ids.extend(["{number}"]) }
  }

  db.conflicts.put("ana", Private("ana", list))
  db
}

const quick = tasks.Limits { cpu: :total(100ms) }

// The firm's list of hearings asks this of every quote.
test "a thousand quotes are screened quickly against a long list" {
  db = big_directory(first_listed: 200)
  parties: List<Text> = ["0", "50", "100"]
  expect tasks.isolated(limits: quick, () => {
    var conflicts = 0
    for _ in 0..1_000 {
      if has_conflict(db, "ana", parties) { conflicts += 1 }
    }

    conflicts
  }) == 0
}
