// The first screen.
import ./layout { Shell }

view Home() at "/" in Shell {
  <h1>"Standings"</h1>
  <p class="empty">"No shifts have been accepted yet."</p>
}
