// Scenes run the real main on a simulated network, disk and clock.
import test_tabs { css, open_tab }
import server/scenarios { wait }
import ./helpers/accounts { join_by_form, joined, sign_in_by_form }  // stet eval has these too
import ./helpers/pickers { fill_in_hearing }

// Starts the server and runs a scene.
pub fn play(scene: fn()) {
  settings: [Str] = [
    "ADMIN_EMAIL=admin@example.com",
    "ADMIN_PASSWORD=a-password",
    "SMTP={scenarios.mail_relay_address("smtp")}",
    "MAIL_FROM=app@example.com",
    "SITE_URL=https://app.example",
  ]

  scenarios.run(main, settings: settings, scene)
}

test "the steps in README.md lead to a first hired lawyer" with scenarios, test_tabs {
  play(() => {
    office = open_tab("/")
    sign_in_by_form(office, "admin", "a-password")
    for target in ["Directory", "New group"] { office.click(target) }
    office.type("Group's name", "Grupo Voa")
    office.type("Companies, one on each line", "Voa Aérea")
    for target in ["Add group", "Hearings", "Post a hearing"] { office.click(target) }
    fill_in_hearing(office)
    office.click("Post hearing")

    tab = open_tab("/", browser: "private")
    join_by_form(tab, "ana")
    tab.type("Town", "Campinas")
    tab.type("State", "São Paulo")
    tab.type("OAB number in that state", "4321")
    tab.type("Phone", "(19) 99876-5432")
    tab.type("Pix key", "ana@example.com")
    for target in ["Save details", "I have no conflicts"] { tab.click(target) }
    tab.click(css("button", text: "Quote"))
    tab.type("Your fee, in whole reais", "200")
    tab.click("Send quote")

    wait(5s)
    office.click(css("button", text: "Accept"))
    office.click("Hire")
    tab.click("My hearings")
    tab.click(css(".agenda a"))
    expect tab.is_visible("1st Court") and tab.texts(css(".fee")) == ["R$ 200"]
  })
}
