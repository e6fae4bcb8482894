// One tool in one metal.
import ../../src/grids
import ./layout { Shell }
import ./matrix { Matrix }
import ./recommendation { Recommendation }
import ./words { grid_title }

view GridScreen(id: Text) at "/grids/{id}" in Shell {
  live board = await Server.grids.one(id)

  <title>{grid_title(@board.name)}</title>
  <main class="flow">
    <header>
      <hgroup>
        <h1>{grid_title(@board.name)}</h1>
        if not @board.notes.is_blank() { <p class="notes">{@board.notes}</p> }
      </hgroup>
    </header>
    <div class="workbench">
      <Recommendation board={@board}/>
      <div class="plot"><Matrix board={@board}/></div>
    </div>
  </main>
}
