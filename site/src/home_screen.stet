// The first screen.
import ./layout { Shell }

view Home() at "/" in Shell {
  <h1>"Hearings"</h1><a href="/hearings/new">"Post a hearing"</a>
}
