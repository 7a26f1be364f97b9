// A lawyer's private list of the companies that they can't act for.
import calls { Seen }
import server/backend { Now, Tx, User }
import server/private_rows { Private }
import ./access { Lawyer }
import ./endings
import ./moves { ListedMove }
import ./quotes
import ./rows/conflict_list { ConflictList }
import ./screening { declared_by }
import ./state { State }

// `added_since` has the names of the companies that have joined the directory since the list was
// last confirmed, apart from those that it already blocks. `moved_since` has every move since then,
// and `move_count` counts the earlier ones too. `groups_in_hand` has the ids of the groups in the
// lawyer's coming hearings, so that the page can warn before one is blocked.
pub data OwnConflicts {
  company_ids: List<Text>,
  confirmed_at: Moment?,
  added_since: List<Text>,
  moved_since: List<ListedMove>,
  move_count: Int,
  groups_in_hand: List<Text>,
}

export query mine(user: User, db: State, now: Now) -> OwnConflicts {
  // The list that's sent is the caller's own, and the firm is sent none.
  claim succeeds == (user.role < 1)
  claim if succeeds { result.company_ids == declared_by(db, user.id).keys() }

  // A lawyer who has confirmed their list is sent every move that they haven't checked.
  claim if succeeds and moves_checked_by(db, user.id) is some(checked) {
    every number: Int {
      if number >= checked and db.moves.row(number) is not none {
        any listed in result.moved_since { listed.number == number }
      }
    }
  }

  lawyer = access.lawyer(user)
  describe(db, lawyer, access.own_conflicts(db, lawyer), now)
}

// This is none until the lawyer has confirmed their list.
spec fn moves_checked_by(db: State, lawyer_id: Str) -> Int? {
  list = try access.contents(try db.conflicts.row(lawyer_id))
  if list.confirmed_at is none { none } else { some(list.moves_checked) }
}

fn describe(db: State, lawyer: Lawyer, list: ConflictList, now: Moment) -> OwnConflicts {
  blocked_groups = Set.of(groups_of(db, list.company_ids.keys()))
  coming = access.own_hearings(db, lawyer).filter(((_, hearing)) => hearing.phase(now) is :covered)
  added = db.companies.all_by(it => it.name).values().filter(company => {
    list.confirmed_at is some(confirmed)
      and company.added_at >= confirmed  // On a tie, either may have come first.
      and not blocked_groups.has(company.group_id)
  })

  OwnConflicts {
    company_ids: list.company_ids.keys(),
    confirmed_at: list.confirmed_at,
    added_since: added.map(company => company.name),
    moved_since: if list.confirmed_at is none {
      []
    } else {
      moves.listed_from(db, list.moves_checked)
    },
    move_count: db.moves.size(),
    groups_in_hand: coming.flat_map(((_, hearing)) => groups_of(db, hearing.parties)),
  }
}

fn groups_of(db: State, company_ids: [Text]) -> List<Text> {
  company_ids.filter_map(id => db.companies.get(id)?.group_id)
}

export mutation add(user: User, edit db: State, edit tx: Tx, company_id: Text) {
  // The rules on conflicts would all hold if one were never saved, or were lost later.
  claim if succeeds {
    every id: Text {
      declared_by(db, user.id).has(id) == (id == company_id or declared_by(old db, user.id).has(id))
    }
  }

  claim if succeeds {
    moves_checked_by(db, user.id) == moves_checked_by(old db, user.id)
  }

  lawyer = access.lawyer(user)
  if not db.companies.has(company_id) {
    fail calls.not_found("That company isn't in the directory.")
  }

  var list = access.own_conflicts(db, lawyer)
  if list.company_ids.has(company_id) { return }
  list.company_ids.add(company_id)
  save(edit db, edit tx, lawyer, list)
}

export mutation remove(user: User, edit db: State, edit tx: Tx, company_id: Text) {
  claim if succeeds {
    every id: Text {
      declared_by(db, user.id).has(id)
        == (id != company_id and declared_by(old db, user.id).has(id))
    }
  }

  claim if succeeds {
    moves_checked_by(db, user.id) == moves_checked_by(old db, user.id)
  }

  lawyer = access.lawyer(user)
  var list = access.own_conflicts(db, lawyer)
  list.company_ids.swap_remove(company_id)
  save(edit db, edit tx, lawyer, list)
}

// No company or move is ever removed, so these tell whether the lawyer has been shown them all.
pub data DirectorySize { companies: Int, moves: Int }

export mutation confirm(user: User, edit db: State, edit tx: Tx, seen: Seen<DirectorySize>) {
  claim if succeeds { declared_by(db, user.id) == declared_by(old db, user.id) }

  // Only the moves that were on the lawyer's screen count as checked, and there are no others.
  claim if succeeds {
    moves_checked_by(db, user.id) == seen.value.moves and seen.value.moves == (old db).moves.size()
  }

  lawyer = access.lawyer(user)
  seen.check_unchanged(
    DirectorySize { companies: db.companies.size(), moves: db.moves.size() },
    message: "The directory has just changed. Check it, and then confirm your list.",
  )
  var list = access.own_conflicts(db, lawyer)
  list.confirmed_at = tx.now
  list.moves_checked = db.moves.size()
  save(edit db, edit tx, lawyer, list)
}

fn save(edit db: State, edit tx: Tx, lawyer: Lawyer, take list: ConflictList) {
  claim if succeeds { declared_by(db, lawyer.id) == (old list).company_ids }
  claim if succeeds {
    db.conflicts.row(lawyer.id) is some(saved) and identical(access.contents(saved), some(old list))
  }

  // A quote ends if the old list barred it, or the new one does.
  own_quotes = db.quotes.all_with_key(it => it.lawyer, lawyer.id).keys()
  quotes.end_hidden(edit db, own_quotes)
  db.conflicts.put(lawyer.id, Private(lawyer.id, list))
  quotes.end_barred(edit db, own_quotes)
  endings.drop_conflicted(
    edit db,
    edit tx,
    db.hearings.all_with_key(it => it.lawyer, lawyer.id).keys(),
  )
}
