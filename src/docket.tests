import test_tabs { BrowserTab, css }
import server/scenarios { TestClient, wait }
import ../share/listing { Listing }
import ../share/places { Town }
import ./helpers/world {
  cancel, declare, hire, listing_at, open_firm, pay, post, quoting, ready_lawyer, usual_report,
}
import ./main { play }
import ./rows/quote { Fee }
import ./settling

with scenarios

fn post_in(
  firm: TestClient,
  town: Town,
  day: Int,
  start: Str,
  company: Str = "Banco Águia S.A.",
) -> Text {
  post(firm, Listing { ..listing_at(day, start), town }, company)
}

// Leaves a hearing in every phase, at noon on the 1st.
fn busy_firm() -> TestClient {
  (firm, ana, bia, caio) =
    (open_firm(), ready_lawyer("ana", 1), ready_lawyer("bia", 2), ready_lawyer("caio", 3))
  _ = post_in(firm, "Itu", 1, "07:00")
  done = [("Bauru", "07:00", 100), ("Jaú", "08:00", 200), ("Lins", "09:00", 400)].map(
    ((town, start, fee)) => {
      id = post_in(firm, town, 1, start)
      hire(firm, ana, id, Fee(fee))
      id
    }
  )
  hire(firm, ana, post_in(firm, "Marília", 1, "10:00"), 800)
  cancel(firm, post_in(firm, "Poá", 8, "09:00"))

  // Of Santos's quotes, Ana's and Bia's stand. Caio has a conflict, and Ana is busy for Franca's.
  (santos, franca) =
    (post_in(firm, "Santos", 3, "11:00"), post_in(firm, "Franca", 3, "13:00", "Voa Aérea"))
  for (lawyer, fee) in [(copy ana, 350), (bia, 300), (copy caio, 90)] {
    lawyer.send(quoting(firm, santos, Fee(fee)))
  }

  declare(caio, "Cartão Águia")
  ana.send(quoting(firm, franca, 500))
  hire(firm, ana, post_in(firm, "Águas", 3, "13:30"), 150)

  wait(6h)
  for id in done { ana.send(Server.settling.report(id, usual_report)) }
  pay(firm, done[0])
  firm
}

fn towns(tab: BrowserTab) -> List<Text> {
  tab.texts(css(".row-link")).map(place => Text(place.cut(',').0))
}

test "the figures and each tab show just the hearings that they name" with test_tabs {
  play(() => {
    tab = busy_firm().open_tab("/")
    expect tab.texts(css(".stats dd"))
      == ["2", "1 within 48 hours", "1 passed uncovered", "1", "1", "1", "R$ 600"]
    expect towns(tab) == ["Itu", "Santos", "Franca"]
    expect tab.texts(css("td strong, td .muted")) == ["2 quotes", "from R$ 300", "No quotes yet"]
    tab.click("Hired")
    expect towns(tab) == ["Marília", "Águas"]
    expect tab.texts(css("td .badge")) == ["Report due", "Lawyer hired"]
    tab.click("Needs a delegation")
    expect towns(tab) == ["Águas"]
    tab.click("To pay")
    expect towns(tab) == ["Jaú", "Lins"]
    expect tab.texts(css("tbody td:last-child")) == ["R$ 200", "R$ 400"]
    tab.click("All")
    expect towns(tab)
      == ["Poá", "Águas", "Franca", "Santos", "Marília", "Lins", "Jaú", "Bauru", "Itu"]
  })
}

test "the list is searched, sorted and paged" with test_tabs {
  play(() => {
    tab = busy_firm().open_tab("/hearings?shelf=everything&sort=where&page_size=4&page=2")
    expect towns(tab) == ["Jaú", "Lins", "Marília", "Poá"]
    tab.type("Search", "grupo voa")
    wait(1s)
    expect towns(tab) == ["Franca"]
    tab.type("Search", "ana marilia 1002345-67")
    wait(1s)
    expect towns(tab) == ["Marília"]
  })
}

test "a firm with no hearings is told so" with test_tabs {
  play(() => {
    tab = open_firm().open_tab("/hearings")
    expect tab.texts(css(".stats dd")) == ["0", "0", "0", "0", "R$ 0"]
    expect tab.is_visible("There are no hearings here.")
  })
}
