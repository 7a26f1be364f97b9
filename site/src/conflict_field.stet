// The field in which a lawyer types a company to list.
import widgets/combobox { Combobox, Option }
import ../../src/conflicts { OwnConflicts }
import ../../src/directory { ListedGroup }
import ./companies { CompanyOption }

pub helper company_field() {
  pub var typed = ""
  pub var problem: Text? = none

  pub fn set(text: Str) {
    @typed = text
    @problem = none
  }

  // For a company that couldn't be saved. Either it or what's been typed since is then in the
  // field, so the list isn't confirmed without a word.
  pub fn put_back(company: Option) {
    if companies.unpicked_problem(@typed) is none { set(company.label) }
  }

  // If there's text in the field, this says so beside it.
  pub fn check_empty() -> Bool {
    @problem = companies.unpicked_problem(@typed)
    if @problem is not none { Window.focus("company") }
    @problem is none
  }
}

pub view CompanyPicker(
  field: company_field,
  mine: OwnConflicts,
  groups: [ListedGroup],
  on.pick: Option,
) {
  live options =
    companies.matching(groups, field.typed).filter(it => not mine.company_ids.has(it.value))

  // Enter doesn't guess among several, since a conflict ends quotes for good. Unless it's
  // prevented, the same press goes on to a button of the question that it opens.
  <div
    on.keydown.enter.prevent={
      if @options is [only] and not field.typed.is_blank() { on.pick(only) }
    }
  >
    <Combobox
      id="company"
      aria-label="Add a company"
      aria-invalid={field.problem is not none}
      aria-describedby={if field.problem is not none { "company-problem" }}
      placeholder="Add a company, by its name or its group's"
      text={field.typed}
      options={@options}
      no_options="The directory has no other company with that name."
      on.input={field.set(value)}
      on.pick={on.pick(value)}
    >
      view row(option) { <CompanyOption option={option} groups={groups}/> }
    </Combobox>
    if field.problem is some(message) {
      <small id="company-problem" class="field-error" role="alert">{message}</small>
    }
  </div>
}
