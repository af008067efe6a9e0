// The first screen, which lists the repairs that can be claimed.
import ./layout { Shell }

view BenchScreen() at "/" in Shell {
  <title>"Bench list"</title>
  <h1>"Bench list"</h1>
  <p class="empty">"There's nothing to repair yet."</p>
}
