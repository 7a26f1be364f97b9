// A long text is never thrown away without a question. Add each new form that has a textarea.
import test_tabs { BrowserTab }
import server/scenarios { wait }
import ./helpers/world { listing_at, with_ana_hired }
import ./main { play }

with scenarios, test_tabs

table LongForm  | field: Str                    | is_dialog: Bool {
  new_hearing   | "Instructions"                | false
  notes         | "Instructions"                | true
  report        | "What happened"               | false
  new_group     | "Companies, one on each line" | true
  add_companies | "Companies, one on each line" | true
}

fn open_form(form: LongForm) -> BrowserTab {
  (firm, ana, _, id) = with_ana_hired(listing_at(1, "06:10"))
  wait(10m)
  if form is :report { return ana.open_tab("/cases/{id}") }
  if form is :new_hearing { return firm.open_tab("/hearings/new") }

  tab = firm.open_tab(if form is :notes { "/hearings/{id}" } else { "/directory" })
  if form is :notes { tab.click("Edit notes") }
  if form is :new_group { tab.click("New group") }
  if form is :add_companies {
    tab.click("Change Grupo Voa")
    tab.click("Add companies")
  }

  tab
}

test "the browser asks before a reload, just if something has been typed" {
  (form, has_typed) = (each(LongForm.all), each(true, false))
  play(() => {
    tab = open_form(form)
    if has_typed { tab.type(form.field, "A long text") }
    tab.reload()
    expect tab.browser_messages().has("Leave site?") == has_typed
  })
}

test "a dialog asks before Escape closes it, just if something has been typed" {
  (form, has_typed) = (each(LongForm.all.filter(it => it.is_dialog)), each(true, false))
  play(() => {
    tab = open_form(form)
    if has_typed {
      tab.type(form.field, "A long text")
      tab.press("escape")
      expect tab.is_visible("Discard what you've typed?")
      tab.click("Keep editing")
      expect tab.value(form.field) == "A long text"
    }

    tab.press_in(form.field, "escape")
    if has_typed { tab.click("Discard") }
    expect not tab.is_visible(form.field)
  })
}
