import calls { Edit }
import tasks
import test_tabs { BrowserTab, css }
import server/scenarios { kill, move_clock, start, wait }
import ./conflicts
import ./directory { CompanyDetails }
import ./helpers/accounts { joined }
import ./helpers/world {
  board_of, company_id, confirming, declare, id_of_group, listing_at, move_company, moving,
  open_firm, open_with_lawyers, post,
}
import ./main { play }

with scenarios

fn moves_on(tab: BrowserTab) -> List<Text> { tab.texts(css(".moves li")) }

test "a move prompts each lawyer until they confirm on a screen that shows it" with test_tabs {
  play(() => {
    (firm, ana, bia) = open_with_lawyers()
    declare(ana, "Banco Águia S.A.")
    id = post(firm, listing_at(2, "09:00"), "Cartão Águia")
    tab = bia.open_tab("/conflicts")
    tab.set_network(:offline)
    move_company(firm, "Cartão Águia", "Grupo Sol")
    expect board_of(ana) == [id]

    board = ana.open_tab("/board")
    expect board.texts(css(".alert")) == ["A company has changed group. Check your conflicts"]
    expect board.texts(css(".agenda strong")) == ["Campinas, SP"]

    moved: List<Text> = ["Cartão Águia went from Grupo Águia to Grupo Sol on Mar 1, 2027."]
    tab.click("I have no conflicts")
    tab.set_network(:ok)
    wait(1m)
    expect moves_on(tab) == moved

    tab.click("I have no conflicts")
    expect tab.count(css(".alert")) == 0
    tab.click("Board")
    expect tab.count(css(".alert")) == 0
    board.click("Check your conflicts")
    expect moves_on(board) == moved
  })
}

test "a rename doesn't prompt, and neither it nor removing a group hides a move" with test_tabs {
  play(() => {
    (firm, ana, _) = open_with_lawyers()
    id = company_id(firm, "Lojas Sol")
    (sol, voa) = (id_of_group(firm, "Grupo Sol"), id_of_group(firm, "Grupo Voa"))
    saved = CompanyDetails { name: "Lojas Sol", group_id: sol }
    renamed = CompanyDetails { ..saved, name: "Sol Varejo" }
    _ = firm.send(Server.directory.update_company(id, Edit.of(saved, renamed)))
    _ = firm.send(Server.directory.rename_group(sol, Edit.of("Grupo Sol", "Rede Sol")))
    expect ana.open_tab("/conflicts").count(css(".alert")) == 0

    sold = CompanyDetails { name: "Voa Lojas", group_id: voa }
    _ = firm.send(Server.directory.update_company(id, Edit.of(renamed, sold)))
    firm.send(Server.directory.remove_group(sol))
    _ = firm.send(Server.directory.rename_group(voa, Edit.of("Grupo Voa", "Rede Voa")))
    wait(48h)
    expect moves_on(ana.open_tab("/conflicts"))
      == ["Voa Lojas (formerly Sol Varejo) went from Rede Sol to Rede Voa on Mar 1, 2027."]
  })
}

test "a new lawyer is shown no earlier moves, but can't confirm past one on an old screen" {
  play(() => {
    (firm, caio) = (open_firm(), joined("caio"))
    press = confirming(caio)
    move_company(firm, "Cartão Águia", "Grupo Sol")
    expect caio.send(Server.conflicts.mine()).moved_since.is_empty()
    expect caio.send(press) fails e and e.code == "changed_elsewhere"
    caio.send(confirming(caio))
    expect caio.send(Server.conflicts.mine()).moved_since.is_empty()
  })
}

test "moves that race with a confirmation are all listed afterward" {
  play(() => {
    (firm, ana, _) = open_with_lawyers()
    (press, sales) = (
      confirming(ana),
      [moving(firm, "Cartão Águia", "Grupo Sol"), moving(firm, "Voa Aérea", "Grupo Sol")],
    )
    _ = simulate(only: [], () => tasks.map_index(3, i => {
      if i == 2 { ana.post_call(press) } else { firm.post_call(sales[i]) }
    }))

    expect ana.send(Server.conflicts.mine()).moved_since.map(it => it.company).sorted()
      == ["Cartão Águia", "Voa Aérea"]
  })
}

type Step = move_card | edit_list | draw_screen | confirm | set_clock_back | crash
type Steps = List<Step> where it.size <= 10

test "a lawyer is shown just the moves that weren't on the screen that they last confirmed" (
  steps: Steps,
) {
  set_time_limit(2m)
  play(() => {
    (firm, ana, _) = open_with_lawyers()
    declare(ana, "Banco Águia S.A.")
    var press = confirming(ana), made = List<(Text, Text)>(), on_screen = 0, checked = 0
    for step in steps {
      match step {
        :move_card => {
          (from, to) = if made.size % 2 == 0 {
            ("Grupo Águia", "Grupo Sol")
          } else {
            ("Grupo Sol", "Grupo Águia")
          }

          move_company(firm, "Cartão Águia", to)
          made.push((from, to))
        }
        :edit_list => {
          declare(ana, "Lojas Sol")
          ana.send(Server.conflicts.remove(company_id(ana, "Banco Águia S.A.")))
        }
        :draw_screen => (press, on_screen) = (confirming(ana), made.size)
        :confirm => {
          is_saved = ana.post_call(press).status() == 200
          expect is_saved == (on_screen == made.size)
          if is_saved { checked = on_screen }
        }
        :set_clock_back => move_clock(-5m)
        :crash => {
          kill()
          start([])
        }
      }

      expect ana.send(Server.conflicts.mine()).moved_since.map(it => (it.from, it.to))
        == made[checked..]
    }
  })
}
