// Finding a company by typing. Add each new field that searches the directory.
import test_tabs { BrowserTab, css }
import server/scenarios { TestClient }
import ./directory
import ./helpers/pickers { Gap, pick }
import ./helpers/world { listing_at, open_firm, open_with_lawyers, post }
import ./main { play }

with scenarios, test_tabs

table Search | address: Str    | field: Str {
  conflicts  | "/conflicts"    | "Add a company"
  hearing    | "/hearings/new" | "Companies involved"
  directory  | "/directory"    | "Search"
}

fn open_search(search: Search, firm: TestClient, lawyer: TestClient) -> BrowserTab {
  if search is :hearing { firm.open_tab(search.address) } else { lawyer.open_tab(search.address) }
}

fn finds(search: Search, tab: BrowserTab, typed: Str, company: Str) -> Bool {
  tab.type(search.field, typed)
  shown = if search is :directory { css(".group li") } else { css("[role=option]") }
  tab.texts(shown).any(text => text.starts_with(company))
}

test "each search finds a company under any name that the directory calls the same" {
  search = each(Search.all)
  play(() => {
    (firm, _, bia) = open_with_lawyers()
    tab = open_search(search, firm, bia)
    for typed in [
      "Banco Águia S/A",
      "Banco Aguia SA",
      "bancoaguia",
      "Banco  Águia",
      " Banco Águia",
      "aguia",
    ] {
      expect finds(search, tab, typed, "Banco Águia S.A.")
      expect not finds(search, tab, typed, "Voa Aérea")
    }

    tab.type(search.field, "Bco. Águia")
    expect tab.count(css("[role=option]")) == 0 and tab.count(css(".group")) == 0
  })
}

const company_name = "D'Ávila & Cia. S/A"
const group_name = "Três-Rios (Sul)"

type Place = Int where 0 <= it <= 20
type Gaps = List<(Place, Gap)> where it.size <= 3

// A name as someone might type it, with or without its own marks, and with some others put in.
data Typing { is_group: Bool, is_bare: Bool, gaps: Gaps }
type Typings = List<Typing> where 1 <= it.size <= 6

fn text_of(typing: Typing) -> Text {
  name = match (typing.is_group, typing.is_bare) {
    (false, false) => company_name
    (false, true) => "DAVILACIASA"
    (true, false) => group_name
    (true, true) => "tresriossul"
  }

  var letters = List<Text>()
  for letter in name.chars { letters.push("{letter}") }
  for (place, gap) in typing.gaps { letters.insert(min(place, letters.size), gap.text) }
  letters.join("")
}

fn open_with_marks(search: Search) -> BrowserTab {
  (firm, _, bia) = open_with_lawyers()
  firm.send(Server.directory.add_group(group_name, company_name))
  open_search(search, firm, bia)
}

test "however a company's name or its group's is spaced and punctuated, a search finds just it" (
  search: Search,
  typings: Typings,
) {
  set_time_limit(5m)
  play(() => {
    tab = open_with_marks(search)
    for typing in typings {
      expect finds(search, tab, text_of(typing), company_name)
      expect tab.count(if search is :directory { css(".group") } else { css("[role=option]") }) == 1
    }
  })
}

test "a search finds any part of a name as it's written, even a mark alone" {
  search = each(Search.all)
  play(() => {
    tab = open_with_marks(search)
    for typed in ["'", "&", " & ", "-", "cia. s/", "ios (s"] {
      expect finds(search, tab, typed, company_name) and not finds(search, tab, typed, "Lojas Sol")
    }

    if search is not :directory { expect finds(search, tab, "S/A Três", company_name) }
  })
}

// ## When a hearing's form has nothing to offer

const none_left = "The directory has no other company with that name. Add a new one there first."

type Form = post | change

fn open_with_airline(form: Form) -> BrowserTab {
  firm = open_firm()
  if form is :post {
    tab = firm.open_tab("/hearings/new")
    pick(tab, "Companies involved", "Voa Aérea")
    return tab
  }

  tab = firm.open_tab("/hearings/{post(firm, listing_at(20, "09:00"), "Voa Aérea")}")
  tab.click("Change")
  tab
}

test "a hearing's form doesn't say that a company which it already has doesn't exist" {
  form = each(Form.all)
  play(() => {
    tab = open_with_airline(form)
    for typed in ["Voa Aérea", "Banco Novo"] {
      tab.type("Companies involved", typed)
      expect tab.is_visible(none_left) and tab.count(css("[role=option]")) == 0
    }

    tab.type("Companies involved", "Voa")
    expect tab.texts(css("[role=option]")) == ["Voa Milhas Grupo Voa"]
    expect not tab.is_visible(none_left)
  })
}

// Each text, with the companies of `open_firm` that it matches.
const matches: List<(Text, List<Text>)> = [
  ("Voa Aérea", ["Voa Aérea"]),
  ("milhas", ["Voa Milhas"]),
  ("Grupo Voa", ["Voa Aérea", "Voa Milhas"]),
  ("aguia", ["Banco Águia S.A.", "Cartão Águia"]),
  ("Grupo", ["Banco Águia S.A.", "Cartão Águia", "Lojas Sol", "Voa Aérea", "Voa Milhas"]),
  ("Banco Novo", []),
]

test "whatever a hearing has, its form offers the other matches, or says that there's no other" {
  set_time_limit(2m)
  form = each(Form.all)
  others = ["Voa Milhas", "Banco Águia S.A.", "Cartão Águia", "Lojas Sol"]
  picked = each(0..=others.size)
  play(() => {
    tab = open_with_airline(form)
    for company in others[..picked] { pick(tab, "Companies involved", company) }
    for (typed, companies) in matches {
      left = companies.filter(it => others[picked..].has(it))
      tab.type("Companies involved", typed)
      expect tab.texts(css("[role=option]")).map(it => Text(it.cut_text(" Grupo").0)) == left
      expect tab.is_visible(none_left) == left.is_empty()
    }
  })
}
