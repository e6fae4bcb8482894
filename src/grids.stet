// Reading the shop's grids. Everyone who is signed in sees them all.
part proofs/grids

import text_search
import server/backend { User }
import ../share/axes { Setting }
import ./access
import ./board { Board, board_of }
import ./leads { Lead }
import ./promises { is_lead_to, is_safe_to_recommend, is_safe_to_try, qualifies }
import ./state { Grid, Rating, State }
import ./summary { Summary, summary_of }
import ./warnings { ratings_for }

// Lists the grids by metal, and then by tool.
export query list(_: User, db: State) -> List<Summary> {
  // Every grid is listed once, and is summed up from the ratings that count on it.
  claim succeeds and result.size == db.grids.size()
  claim succeeds and every (id, grid) in db.grids.entries() {
    result.has(summary_of(board_of(id, grid, ratings_for(db, id, grid))))
  }

  claim succeeds and every summary in result {
    db.grids.row(summary.name.id) is some(grid)
      and summary
        == summary_of(board_of(summary.name.id, grid, ratings_for(db, summary.name.id, grid)))
  }

  claim succeeds and every summary in result {
    (if summary.recommended is some(best) { is_safe_to_recommend(db, summary.name.id, best) })
      and (if summary.first_lead is some(lead) { is_safe_to_try(db, summary.name.id, lead) })
  }

  summaries = db.grids.all().to_list().map(((id, grid)) => summary_of(board_for(db, id, grid)))
  summaries.sorted_by(it => (text_search.fold(it.name.metal), text_search.fold(it.name.tool)))
}

export query one(_: User, db: State, id: Text) -> Board {
  claim succeeds == db.grids.has(id)
  claim if succeeds {
    db.grids.row(id) is some(grid) and result == board_of(id, grid, ratings_for(db, id, grid))
  }

  claim if succeeds and result.recommended is some(best) { is_safe_to_recommend(db, id, best) }
  claim if succeeds {
    every lead in result.leads { is_safe_to_try(db, id, lead) }
  }

  board_for(db, id, access.grid(db, id))
}

fn board_for(db: State, id: Str, grid: Grid) -> Board {
  proved require db.grids.row(id) == grid
  claim result == board_of(id, grid, ratings_for(db, id, grid))
  claim if result.recommended is some(best) { is_safe_to_recommend(db, id, best) }
  claim every lead in result.leads { is_safe_to_try(db, id, lead) }

  ratings = ratings_for(db, id, grid)
  proof advice_is_safe(db, id, grid, ratings)
  board_of(id, grid, ratings)
}
