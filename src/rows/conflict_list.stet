// The companies that a lawyer can't act for.
import server/store

// `confirmed_at` is when they last said that the list is complete, which is none until they have.
// `moves_checked` is how many moves the directory had had by then.
pub data ConflictList {
  company_ids: Set<Text> = Set(),
  confirmed_at: Moment? = none,
  moves_checked: Int = 0,
}

pub ConflictList is store.Row {
  version = 2

  fn upgrade(take old: ConflictListV1) -> ConflictList {
    ConflictList { company_ids: Set.of(old.company_ids), confirmed_at: old.confirmed_at }
  }
}

data ConflictListV1 { company_ids: List<Text> = [], confirmed_at: Moment? = none }
pub ConflictListV1 is store.Row

test "a list that the first release saved keeps its companies and its confirmation" {
  saved = ConflictListV1 { company_ids: ["bank", "airline"], confirmed_at: Moment.epoch() }
  list = ConflictList.upgrade(saved)
  expect list.company_ids.keys() == ["bank", "airline"] and list.confirmed_at == Moment.epoch()
}
