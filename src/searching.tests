// Finding a company by typing. Add each new field that searches the directory.
import test_tabs { BrowserTab, css, role }
import server/scenarios { TestClient }
import ./main { play }
import ./world { open_with_lawyers }

with scenarios, test_tabs

table Search | address: Str    | field: Str {
  conflicts  | "/conflicts"    | "Add a company"
  hearing    | "/hearings/new" | "Companies involved"
  directory  | "/directory"    | "Search"
}

fn open_search(search: Search, firm: TestClient, lawyer: TestClient) -> BrowserTab {
  if search is :hearing { firm.open_tab(search.address) } else { lawyer.open_tab(search.address) }
}

fn finds(search: Search, tab: BrowserTab, typed: Str, company: Str) -> Bool {
  tab.type(search.field, typed)
  shown = if search is :directory { css(".group li") } else { role(:option) }
  tab.texts(shown).any(text => text.starts_with(company))
}

test "each search finds a company under any name that the directory calls the same" {
  search = each(Search.all)
  play(() => {
    (firm, _, bia) = open_with_lawyers()
    tab = open_search(search, firm, bia)
    for typed in [
      "Banco Águia S/A",
      "Banco Aguia SA",
      "bancoaguia",
      "Banco  Águia",
      " Banco Águia",
      "aguia",
    ] {
      expect finds(search, tab, typed, "Banco Águia S.A.")
      expect not finds(search, tab, typed, "Voa Aérea")
    }

    tab.type(search.field, "Bco. Águia")
    expect tab.count(role(:option)) == 0 and tab.count(css(".group")) == 0
  })
}
