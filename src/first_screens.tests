// The server only draws a screen under `stet test --browser`. The gate has test/first_screens.mjs,
// which can't wait for a hearing to begin.
import test_tabs { browser_only, css }
import server/scenarios { checkpoint, wait }
import ./helpers/pickers { fill_in_hearing }
import ./helpers/world { open_firm, pay, usual_report, with_ana_hired }
import ./main { play }
import ./settling

with scenarios, test_tabs

test "a hearing is posted from a form that was loaded and reloaded, with no panic" {
  browser_only()
  play(() => {
    (firm, since) = (open_firm(), checkpoint())
    tab = firm.open_tab("/hearings/new")
    tab.reload()
    fill_in_hearing(tab)
    tab.click("Post hearing")
    expect tab.texts(css(".history span")) == ["Admin posted the hearing."]
    expect not since.was_logged("Panic")
  })
}

test "no screen logs a panic as it's loaded, from a hearing's start to its payment" {
  browser_only()
  set_time_limit(5m)
  play(() => {
    (firm, ana, _, id) = with_ana_hired()
    (since, firms_tab, anas_tab) = (checkpoint(), firm.open_tab("/"), ana.open_tab("/"))
    wait(28h)
    for step in 0..3 {
      if step == 1 { ana.send(Server.settling.report(id, usual_report)) }
      if step == 2 { pay(firm, id) }

      for address in ["/hearings?shelf=everything", "/hearings/{id}"] { firms_tab.visit(address) }
      for address in ["/board", "/cases", "/cases/{id}", "/updates"] { anas_tab.visit(address) }
    }

    expect not since.was_logged("Panic")
  })
}
