// The record of the companies that have changed group, which lawyers check their conflicts against.
import ./directory
import ./rows/company { Company }
import ./rows/move { Move, MovedGroup }
import ./state { State }

// `company` is as it was before the move.
pub fn record(edit db: State, id: Str, company: Company, to_id: Str, now: Moment) {
  db.moves.insert(db.moves.size(), Move {
    company_id: id,
    company_name: company.name,
    from: MovedGroup { id: company.group_id, name: directory.group_name(db, company.group_id) },
    to: MovedGroup { id: to_id, name: directory.group_name(db, to_id) },
    at: now,
  })
}

// The names are today's, so a rename for the time of a move can't disguise it. A lawyer may know
// the company by the name that it had until then, which is `former_name` if it's another.
pub data ListedMove {
  key number: Int,
  company: Text,
  former_name: Text?,
  from: Text,
  to: Text,
  at: Moment,
}

// The oldest comes first.
pub fn listed_from(db: State, first: Int) -> List<ListedMove> {
  claim every number: Int {
    if number >= first and db.moves.row(number) is not none {
      any listed in result { listed.number == number }
    }
  }

  db.moves.all().from(first).to_list().map(((number, move)) => listed_move(db, number, move))
}

fn listed_move(db: State, number: Int, move: Move) -> ListedMove {
  name = db.companies.get(move.company_id)?.name else panic("a company never leaves the directory")
  ListedMove {
    number,
    company: name,
    former_name: if move.company_name == name { none } else { some(Text(move.company_name)) },
    from: db.groups.get(move.from.id)?.name else move.from.name,
    to: db.groups.get(move.to.id)?.name else move.to.name,
    at: move.at,
  }
}
