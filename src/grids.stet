// Reading the shop's grids. Everyone who is signed in sees them all.
import text_search
import server/backend { User }
import ./access
import ./board { Board, board_of }
import ./promises { is_safe_to_recommend, is_safe_to_try }
import ./state { State }
import ./summary { Summary, summary_of }
import ./warnings { ratings_for }

// Lists the grids by metal, and then by tool.
export query list(_: User, db: State) -> List<Summary> {
  // Every grid is listed once, and is summed up from the ratings that count on it.
  claim succeeds and result.size == db.grids.size()
  claim succeeds and every (id, grid) in db.grids.entries() {
    result.has(summary_of(board_of(id, grid, ratings_for(db, id, grid))))
  }

  claim succeeds and every summary in result {
    db.grids.row(summary.name.id) is some(grid)
      and summary
        == summary_of(board_of(summary.name.id, grid, ratings_for(db, summary.name.id, grid)))
  }

  claim succeeds and every summary in result {
    (if summary.recommended is some(best) { is_safe_to_recommend(db, summary.name.id, best) })
      and (if summary.first_lead is some(lead) { is_safe_to_try(db, summary.name.id, lead) })
  }

  summaries = db.grids.all()
    .to_list()
    .map(((id, grid)) => { summary_of(board_of(id, grid, ratings_for(db, id, grid))) })

  summaries.sorted_by(it => (text_search.fold(it.name.metal), text_search.fold(it.name.tool)))
}

export query one(_: User, db: State, id: Text) -> Board {
  claim succeeds == db.grids.has(id)
  claim if succeeds {
    db.grids.row(id) is some(grid) and result == board_of(id, grid, ratings_for(db, id, grid))
  }

  claim if succeeds and result.recommended is some(best) { is_safe_to_recommend(db, id, best) }
  claim if succeeds {
    every lead in result.leads { is_safe_to_try(db, id, lead) }
  }

  grid = access.grid(db, id)
  board_of(id, grid, ratings_for(db, id, grid))
}
