// Finding a company in the directory by typing.
import text_search
import widgets/combobox { Option }
import ../../src/directory { ListedGroup }

// The companies whose name or group has what was typed.
pub fn matching(groups: [ListedGroup], typed: Str) -> List<Option> {
  groups.flat_map(group => {
    group.companies
      .filter(company => text_search.contains("{company.name} {group.name}", typed))
      .map(company => Option { value: company.id, label: company.name })
  })
}

pub fn group_of(groups: [ListedGroup], company_id: Str) -> ListedGroup? {
  groups.first_where(group => group.companies.any(company => company.id == company_id))
}

pub view CompanyOption(option: Option, groups: [ListedGroup]) {
  <span class="company-option">
    {option.label}
    <small>{group_of(groups, option.value)?.name else ""}</small>
  </span>
}
