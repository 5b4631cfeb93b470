// The first screen.
import ./layout { Shell }

view OverviewScreen() at "/" in Shell {
  <h1>"Overview"</h1>
}
