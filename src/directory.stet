// The shared directory of corporate groups. Everyone reads it, and the firm keeps it.
import calls { Edit }
import unicode
import server/backend { Staff, Tx, User }
import ../share/names { likeness, name_key }
import ./endings
import ./moves
import ./quotes
import ./rows/company { Company, Group }
import ./state { State }

pub type BusinessName = company.BusinessName

pub data ListedCompany { key id: Text, name: BusinessName, added_at: Moment }
pub data ListedGroup { key id: Text, name: BusinessName, companies: List<ListedCompany> }

// Groups, and the companies in each, are in the order of their names.
export query list(_: User, db: State) -> List<ListedGroup> {
  db.groups.all_by(it => it.name).map(row => ListedGroup {
    id: row.key(),
    name: row.value().name,
    companies: companies_in(db, row.key()),
  })
}

fn companies_in(db: State, group_id: Str) -> List<ListedCompany> {
  listed = db.companies.all_with_key(it => it.group, group_id).map(row => {
    ListedCompany { id: row.key(), name: row.value().name, added_at: row.value().added_at }
  })

  listed.sorted_by(it => name_key(it.name))
}

// `companies` has a name on each line.
export mutation add_group(
  _: Staff,
  edit db: State,
  edit tx: Tx,
  name: BusinessName,
  companies: Text,
) {
  check_group_name(db, name)
  id = tx.new_id()
  db.groups.insert(id, Group { name })
  insert_companies(edit db, edit tx, id, companies)
}

export mutation rename_group(
  _: Staff,
  edit db: State,
  id: Text,
  name: Edit<BusinessName>,
) -> BusinessName {
  saved = find_group(db, id)
  new_name = name.over(saved.name)
  if is_respelled(saved.name, new_name) { check_group_name(db, new_name, apart_from: id) }
  db.groups.put(id, Group { name: new_name })
  new_name
}

export mutation remove_group(_: Staff, edit db: State, id: Text) {
  if db.companies.count_by(it => it.group, id) > 0 {
    fail calls.invalid("That group still has companies. Move them to another first.")
  }

  db.groups.remove(id)
}

export mutation add_companies(
  _: Staff,
  edit db: State,
  edit tx: Tx,
  group_id: Text,
  companies: Text,
) {
  _ = find_group(db, group_id)
  insert_companies(edit db, edit tx, group_id, companies)
}

pub data CompanyDetails { name: BusinessName, group_id: Text }

// Renames a company, or moves it to the group that has bought it.
export mutation update_company(
  _: Staff,
  edit db: State,
  edit tx: Tx,
  id: Text,
  change: Edit<CompanyDetails>,
) -> CompanyDetails {
  saved = db.companies.get(id) else fail calls.not_found()
  details = change.over(CompanyDetails { name: saved.name, group_id: saved.group_id })
  _ = find_group(db, details.group_id)
  if is_respelled(saved.name, details.name)
      and listed_elsewhere(db, details.name, apart_from: id) is some(reason) {
    fail calls.invalid(reason, field: "name")
  }

  // A quote ends if it was barred before the move, or is after it. Only the second kind is news.
  is_move = details.group_id != saved.group_id
  if is_move { quotes.end_hidden(edit db, db.quotes.all().keys()) }
  db.companies.put(id, Company { ..saved, name: details.name, group_id: details.group_id })
  if is_move {
    moves.record(edit db, id, saved, details.group_id, tx.now)
    endings.drop_conflicted(edit db, edit tx, db.hearings.all().keys())
    ended = quotes.end_barred(edit db, db.quotes.all().keys())
    quotes.tell_of_move(edit db, edit tx, ended)
  }

  details
}

fn find_group(db: State, id: Str) -> Group {
  db.groups.get(id) else fail calls.not_found("That group has been removed.")
}

// A name that stays isn't checked, so one of a pair that an earlier release took can be moved.
fn is_respelled(name: Str, new_name: Str) -> Bool { name_key(name) != name_key(new_name) }

fn check_group_name(db: State, name: Str, apart_from: Str = "") {
  if db.groups.all_with_key(it => it.likeness, likeness(name)).keys().any(id => id != apart_from) {
    fail calls.invalid("The directory already has a group with that name.", field: "name")
  }
}

fn insert_companies(edit db: State, edit tx: Tx, group_id: Str, lines: Str) {
  for name in read_names(lines) {
    invariant every id: Text {
      if (old db).companies.row(id) is some(listed) { db.companies.row(id) == listed }
    }

    if listed_elsewhere(db, name) is some(reason) { fail calls.invalid(reason, field: "companies") }
    db.companies.insert(tx.new_id(), Company { name, group_id, added_at: tx.now })
  }
}

fn read_names(lines: Str) -> List<BusinessName> {
  var names = List<BusinessName>()
  for line in lines.lines() {
    trimmed = unicode.trim(line)
    if trimmed.is_empty() { continue }
    name = BusinessName.of(trimmed)
      else fail calls.invalid("Keep each name to 120 characters.", field: "companies")
    names.push(name)
  }

  if names.is_empty() {
    fail calls.invalid("Enter at least one company.", field: "companies")
  }

  names
}

fn listed_elsewhere(db: State, name: Str, apart_from: Str = "") -> Text? {
  alike = db.companies.all_with_key(it => it.likeness, likeness(name)).to_list()
  (_, listed) = try alike.first_where(((id, _)) => id != apart_from)
  "{listed.name} is already listed, under {group_name(db, listed.group_id)}."
}

pub data Party { key id: Text, name: Text, group: Text }

pub fn parties(db: State, company_ids: [Text]) -> List<Party> {
  company_ids.map(id => {
    listed = db.companies.get(id) else panic("a company never leaves the directory")
    Party { id, name: listed.name, group: group_name(db, listed.group_id) }
  })
}

pub fn group_name(db: State, group_id: Str) -> BusinessName {
  db.groups.get(group_id)?.name else panic("a group that has companies isn't removed")
}
