// The first screen.
import ../../src/plots
import ./layout { Shell }

view HomeScreen() at "/" in Shell {
  live listed = await Server.plots.list()

  <h1>"Plots"</h1>
  <ul class="list">
    for plot in @listed { <li>{plot.details.name}</li> }
  </ul>
}
