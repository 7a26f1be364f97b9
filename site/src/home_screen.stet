// The first address leads to each person's main screen.
import router
import ../../src/account
import ./layout { Shell }

view Home() at "/" in Shell {
  live me = await Server.account.me()

  task go_on {
    if @me.role is :lawyer { router.replace("/board") } else { router.replace("/hearings") }
  }

  <p class="muted">"Welcome, {@me.name}."</p>
}
