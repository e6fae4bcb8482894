// The first screen, which has every grid in the shop.
import ../../src/grids
import ./layout { Shell }

view HomeScreen() at "/" in Shell {
  live all_grids = await Server.grids.list()

  <title>"Grids"</title>
  <main class="flow">
    <h1>"Grids"</h1>
    if @all_grids.is_empty() {
      <div class="empty"><h2>"No grids yet"</h2></div>
    }
    <ul class="list">
      for grid in @all_grids { <li>"{grid.tool} in {grid.metal}"</li> }
    </ul>
  </main>
}
