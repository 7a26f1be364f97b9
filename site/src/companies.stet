// Finding a company in the directory by typing.
import text_search
import unicode
import widgets/combobox { Option }
import ../../share/names { likeness }
import ../../src/directory { ListedGroup }

// This ignores whatever the directory does when it calls two names the same. Nothing would be left
// of a mark alone, such as "&", so that's looked for as it is.
pub fn name_has(name: Str, typed: Str) -> Bool {
  wanted = likeness(typed)
  if wanted.is_empty() { return text_search.contains(name, unicode.trim(typed)) }
  likeness(name).contains(wanted)
}

// The companies whose name or group has what was typed.
pub fn matching(groups: [ListedGroup], typed: Str) -> List<Option> {
  groups.flat_map(group => {
    group.companies
      .filter(company => name_has("{company.name} {group.name}", typed))
      .map(company => Option { value: company.id, label: company.name })
  })
}

// Why a form can't be sent while its picker has this text, if it can't. The text may be a company
// that its user thinks is included.
pub fn unpicked_problem(typed: Str) -> Text? {
  if unicode.trim(typed).is_empty() { return none }
  "Pick this company from the list, or clear what you've typed."
}

pub fn group_of(groups: [ListedGroup], company_id: Str) -> ListedGroup? {
  groups.first_where(group => group.companies.any(company => company.id == company_id))
}

pub view CompanyOption(option: Option, groups: [ListedGroup]) {
  <span class="company-option">
    {option.label}
    <small>{group_of(groups, option.value)?.name else ""}</small>
  </span>
}
