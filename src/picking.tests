// A company that's typed and not picked is never dropped. Add each new form that has a picker.
import test_tabs { BrowserTab, css }
import server/scenarios { TestClient, wait }
import ./board
import ./conflicts
import ./dossier
import ./helpers/pickers { fill_in_hearing, hearing_form, pick }
import ./helpers/world {
  board_of, declare, fees_quoted, listing_at, new_lawyer, open_firm, open_with_lawyers, post,
  quoting, time_of,
}
import ./main { play }

with scenarios, test_tabs

const unpicked = "Pick this company from the list, or clear what you've typed."
const bank = "Banco Águia S.A."

fn open_filled_form(firm: TestClient) -> BrowserTab {
  tab = firm.open_tab("/hearings/new")
  fill_in_hearing(tab)
  tab
}

fn type_and_leave(tab: BrowserTab, field: Str, text: Str) {
  tab.type(field, text)
  tab.press("tab")
}

fn parties_of(firm: TestClient, id: Str) -> List<Text> {
  firm.send(Server.dossier.get(id)).parties.map(party => party.name).sorted()
}

test "a hearing isn't posted until the company that's typed is picked" {
  play(() => {
    (firm, ana, bia) = open_with_lawyers()
    declare(ana, bank)
    tab = open_filled_form(firm)
    type_and_leave(tab, "Companies involved", bank)
    entries = hearing_form.map(((field, _)) => tab.value(field))
    tab.click("Post hearing")
    expect board_of(bia).is_empty() and tab.texts(css(".field .field-error")) == [unpicked]
    expect tab.value("Companies involved") == bank
    expect hearing_form.map(((field, _)) => tab.value(field)) == entries

    pick(tab, "Companies involved", bank)
    expect not tab.is_visible(unpicked)
    tab.click("Post hearing")
    expect parties_of(firm, board_of(bia)[0]) == [bank, "Voa Aérea"] and board_of(ana).is_empty()
  })
}

test "spaces alone don't stop a hearing from being posted" {
  play(() => {
    (firm, _, bia) = open_with_lawyers()
    tab = open_filled_form(firm)
    type_and_leave(tab, "Companies involved", each(" ", "  \u{a0}"))
    tab.click("Post hearing")
    expect parties_of(firm, board_of(bia)[0]) == ["Voa Aérea"]
  })
}

test "a change isn't saved until text that matches no company is cleared" {
  play(() => {
    (firm, _, bia) = open_with_lawyers()
    id = post(firm, listing_at(20, "09:00"), "Voa Aérea")
    bia.send(quoting(firm, id, 200))
    tab = firm.open_tab("/hearings/{id}")
    tab.click("Change")
    tab.type("Companies involved", "Banco Novo")
    tab.type("Time at the court", "11:00")
    tab.click("Save")
    expect time_of(firm, id) == "2027-03-20, 09:00–10:00" and fees_quoted(firm, id) == [200]
    expect tab.is_visible(unpicked) and tab.value("Companies involved") == "Banco Novo"

    type_and_leave(tab, "Companies involved", "")
    tab.click("Save")
    expect time_of(firm, id) == "2027-03-20, 11:00–12:00" and parties_of(firm, id) == ["Voa Aérea"]
  })
}

test "Enter lists the only match, and a list isn't confirmed while there's other text" {
  play(() => {
    (_, _, bia) = open_with_lawyers()
    confirmed_at = bia.send(Server.conflicts.mine()).confirmed_at
    tab = bia.open_tab("/conflicts")
    tab.type("Add a company", bank)
    tab.press("enter")
    expect tab.texts(css(".group strong")) == [bank] and tab.value("Add a company") == ""

    type_and_leave(tab, "Add a company", "Lojas")
    tab.click("My list is complete")
    expect tab.is_visible(unpicked) and tab.value("Add a company") == "Lojas"
    expect not tab.is_visible("Your list is confirmed.")
    expect bia.send(Server.conflicts.mine()).confirmed_at == confirmed_at
  })
}

test "Enter lists nothing unless just one company matches, and never confirms" {
  typed = each("Águia", "Banco Novo", " ")
  play(() => {
    (_, cida) = (open_firm(), new_lawyer("cida", 3))
    tab = cida.open_tab("/conflicts")
    tab.type("Add a company", typed)
    tab.press("enter")
    list = cida.send(Server.conflicts.mine())
    expect list.company_ids.is_empty() and list.confirmed_at is none
    expect tab.value("Add a company") == typed
  })
}

test "on a slow line, each pick is saved before the list is confirmed, and later typing stays" {
  later = each("", "Voa")
  play(() => {
    (_, cida) = (open_firm(), new_lawyer("cida", 3))
    tab = cida.open_tab("/conflicts")
    tab.set_network(:late_request(10s))
    for company in [bank, "Lojas Sol"] { pick(tab, "Add a company", company) }
    type_and_leave(tab, "Add a company", later)
    tab.click("I have no conflicts")
    wait(1m)
    list = cida.send(Server.conflicts.mine())
    expect list.company_ids.size == 2 and (list.confirmed_at is none) == (later == "Voa")
    expect tab.value("Add a company") == later
  })
}

test "a new lawyer who leaves text in the field still has no board" {
  play(() => {
    (firm, cida) = (open_firm(), new_lawyer("cida", 3))
    id = post(firm, listing_at(20, "09:00"), "Voa Aérea")
    tab = cida.open_tab("/board")
    type_and_leave(tab, "Add a company", "Lojas")
    tab.click("I have no conflicts")
    expect board_of(cida).is_empty()
    expect tab.is_visible(unpicked) and tab.value("Add a company") == "Lojas"

    pick(tab, "Add a company", "Lojas")
    tab.click("My list is complete")
    expect board_of(cida) == [id]
  })
}

table Form   | field: Str           | button: Str {
  posting    | "Companies involved" | "Post hearing"
  changing   | "Companies involved" | "Save"
  conflicts  | "Add a company"      | "My list is complete"
  first_list | "Add a company"      | "My list is complete"
}

table Words | text: Str {
  whole     | "Banco Águia S.A."
  part      | "Lojas"
  several   | " Águia "
  picked    | "Voa Aérea"
  unknown   | "Banco Novo"
  mark      | "?"
  spaces    | "  "
  nothing   | ""
}

type Step = type(Words) | type_and_escape(Words) | pick_card | remove_card | refresh | send
type Steps = List<Step> where it.size <= 6

const card = "Cartão Águia"

// Opens a form that has Voa Aérea in it, and is ready to be sent. A hearing is then on March 20.
fn open_form(form: Form, firm: TestClient, lawyer: TestClient) -> BrowserTab {
  if form is :posting { return open_filled_form(firm) }
  if form is :changing {
    tab = firm.open_tab("/hearings/{post(firm, listing_at(19, "09:00"), "Voa Aérea")}")
    tab.click("Change")
    tab.type("Date", "2027-03-20")
    return tab
  }

  declare(lawyer, "Voa Aérea")
  lawyer.open_tab(if form is :conflicts { "/conflicts" } else { "/board" })
}

// How many companies the form has saved or confirmed, or none if it hasn't been sent.
fn companies_saved(form: Form, firm: TestClient, cida: TestClient, bia: TestClient) -> Int? {
  if form is :conflicts | :first_list {
    list = cida.send(Server.conflicts.mine())
    return list.confirmed_at.map(_ => Int(list.company_ids.size))
  }

  opening = try bia.send(Server.board.list()).first_where(it => it.posting.listing.day.day == 20)
  parties_of(firm, opening.posting.id).size
}

test "whatever is done in a form, typed text stays, and it's sent just when there's none" (
  form: Form,
  steps: Steps,
) {
  set_time_limit(5m)
  play(() => {
    ((firm, _, bia), cida) = (open_with_lawyers(), new_lawyer("cida", 3))
    tab = open_form(form, firm, cida)
    var typed = "", has_card = false
    for step in steps + [:send] {
      match step {
        :type(words) | :type_and_escape(words) => {
          typed = words.text
          tab.type(form.field, typed)
          is_list_open = tab.attribute(form.field, "aria-expanded") == "true"
          tab.press(if step is :type_and_escape(_) and is_list_open { "escape" } else { "tab" })
        }
        :pick_card => if not has_card {
          pick(tab, form.field, card)
          tab.press("tab")
          (typed, has_card) = ("", true)
        }
        :remove_card => if has_card {
          if form is :posting | :changing {
            tab.click("Remove: {card}")
          } else {
            tab.click("Remove {card}")
            tab.click("Yes, remove it")
          }

          has_card = false
        }
        :refresh => {
          _ = post(firm, listing_at(5, "09:00"), "Lojas Sol")
          wait(5s)
        }
        :send => {
          tab.click(form.button)
          saved = companies_saved(form, firm, cida, bia)
          if typed.is_blank() {
            expect saved == if has_card { 2 } else { 1 }
            return
          }

          expect saved is none and tab.is_visible(unpicked)
        }
      }

      expect tab.value(form.field) == typed
    }
  })
}

test "a list isn't confirmed without a company that was picked and couldn't be saved" {
  play(() => {
    (_, cida) = (open_firm(), new_lawyer("cida", 3))
    tab = cida.open_tab("/conflicts")
    tab.set_network(:lost_request(1000), only: "/_calls/conflicts/add")
    pick(tab, "Add a company", "Lojas")
    tab.click("I have no conflicts")
    wait(5m)
    expect cida.send(Server.conflicts.mine()).confirmed_at is none
    expect tab.value("Add a company") == "Lojas Sol" and tab.is_visible(unpicked)
  })
}
