// Reading the shop's grids. Everyone who is signed in sees them all.
import text_search
import server/backend { User }
import ./state { Grid, State }

pub data GridName { key id: Text, tool: Text, metal: Text }

pub fn name_of(id: Str, grid: Grid) -> GridName {
  GridName { id, tool: grid.tool, metal: grid.metal }
}

pub data ListedGrid { key id: Text, tool: Text, metal: Text }

// Lists the grids by metal, and then by tool.
export query list(_: User, db: State) -> List<ListedGrid> {
  listed = db.grids.all()
    .to_list()
    .map(((id, grid)) => ListedGrid { id, tool: grid.tool, metal: grid.metal })

  listed.sorted_by(grid => (text_search.fold(grid.metal), text_search.fold(grid.tool)))
}
