import test_tabs { BrowserTab, css }
import server/scenarios { wait }
import ./main { play }
import ./world { board_of, listing_at, move_company, open_with_lawyers, post }

with scenarios

fn moves_on(tab: BrowserTab) -> List<Text> { tab.texts(css(".moves li")) }

test "a move prompts each lawyer until they confirm on a screen that shows it" with test_tabs {
  play(() => {
    (firm, ana, bia) = open_with_lawyers()
    id = post(firm, listing_at(2, "09:00"), "Cartão Águia")
    tab = bia.open_tab("/conflicts")
    tab.set_network(:offline)
    move_company(firm, "Cartão Águia", "Sol")
    expect board_of(ana) == [id]

    board = ana.open_tab("/board")
    expect board.texts(css(".alert")) == ["A company has changed group. Check your conflicts"]
    expect board.texts(css(".agenda strong")) == ["Campinas, SP"]

    moved: List<Text> = ["Cartão Águia went from Águia to Sol on Mar 1, 2027."]
    tab.click("I have no conflicts")
    tab.set_network(:ok)
    wait(1m)
    expect moves_on(tab) == moved

    tab.click("I have no conflicts")
    expect tab.count(css(".alert")) == 0
    tab.click("Board")
    expect tab.count(css(".alert")) == 0
    board.click("Check your conflicts")
    expect moves_on(board) == moved
  })
}
