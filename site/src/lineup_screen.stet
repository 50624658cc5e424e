// The first screen, which has the order of work in the suite.
import ./layout { Shell }

view LineupScreen() at "/" in Shell {
  <title>"Lineup"</title>
  <h1>"Lineup"</h1>
  <p class="empty">"The suite is closed."</p>
}
