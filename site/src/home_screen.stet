// The first screen.
import ./layout { Shell }

view Home() at "/" in Shell { <h1>"Hearings"</h1> }
