// The first screen, which has every grid in the shop.
import icons { Icon }
import ../../src/account
import ../../src/grids
import ./layout { Shell }
import ./words { grid_title }

view HomeScreen() at "/" in Shell {
  live all_grids = await Server.grids.list()
  live is_foreman = await Server.account.is_foreman()

  <title>"Grids"</title>
  <main class="flow">
    <header>
      <h1>"Grids"</h1>
      if @is_foreman {
        <a class="button primary" href="/new-grid"><Icon name={icons.plus}/>"New grid"</a>
      }
    </header>
    if @all_grids.is_empty() {
      <div class="empty"><h2>"No grids yet"</h2></div>
    }
    <ul class="list">
      for board in @all_grids key board.name.id {
        <li><a href="/grids/{board.name.id}">{grid_title(board.name)}</a></li>
      }
    </ul>
  </main>
}
