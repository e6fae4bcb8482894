// Reading the shop's grids. Everyone who is signed in sees them all.
import text_search
import server/backend { User }
import ./access
import ./board { Board, board_of }
import ./state { State }
import ./summary { Summary, summary_of }

// Lists the grids by metal, and then by tool.
export query list(_: User, db: State) -> List<Summary> {
  summaries = db.grids.all()
    .to_list()
    .map(((id, grid)) => { summary_of(board_of(id, grid, db.ratings_of(id))) })

  summaries.sorted_by(it => (text_search.fold(it.name.metal), text_search.fold(it.name.tool)))
}

export query one(_: User, db: State, id: Text) -> Board {
  board_of(id, access.grid(db, id), db.ratings_of(id))
}
