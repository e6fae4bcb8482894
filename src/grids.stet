// Reading the shop's grids. Everyone who is signed in sees them all.
part proofs/grids

import text_search
import server/backend { Now, User }
import ../share/axes { Setting }
import ../share/reach { Choice }
import ./access
import ./board { Board, board_of }
import ./leads { Lead }
import ./machines
import ./promises {
  can_run, is_choice_of, is_lead_to, is_safe_to_recommend, is_safe_to_try, qualifies,
}
import ./state { Grid, Rating, State }
import ./summary { Summary, summary_of }
import ./trouble { ratings_for }

// The choice comes with the advice, so that a screen can't head one machine's with another's name.
pub data Listing { choice: Choice, grids: List<Summary> }

// Lists the grids by metal, and then by tool. With no machine, the advice is the whole shop's.
export query list(_: User, db: State, machine_id: Text? = none) -> Listing {
  claim succeeds and is_choice_of(result.choice, db, machine_id)

  // Every grid is listed once, and is summed up from the ratings that count on it.
  claim succeeds and result.grids.size == db.grids.size()
  claim succeeds and every (id, grid) in db.grids.entries() {
    result.grids.has(summary_of(board_of(id, grid, ratings_for(db, id, grid), result.choice)))
  }

  claim succeeds and every summary in result.grids {
    db.grids.row(summary.name.id) is some(grid)
      and summary == summary_of(
        board_of(summary.name.id, grid, ratings_for(db, summary.name.id, grid), result.choice)
      )
  }

  claim succeeds and every summary in result.grids {
    (if summary.recommended is some(best) { is_safe_to_recommend(db, summary.name.id, best) })
      and (if summary.first_lead is some(lead) { is_safe_to_try(db, summary.name.id, lead) })
  }

  // No card or wall chart gives a machine a setting that it can't run.
  claim succeeds and every summary in result.grids {
    if machine_id is some(picked) and summary.recommended is some(best) {
      can_run(db, picked, best)
    }
  }

  choice = machines.choice_of(db, machine_id)
  summaries =
    db.grids.all().to_list().map(((id, grid)) => summary_of(board_for(db, id, grid, choice)))
  grids =
    summaries.sorted_by(it => (text_search.fold(it.name.metal), text_search.fold(it.name.tool)))
  Listing { choice, grids }
}

pub data DatedListing { listing: Listing, as_of: Moment }

// `now` is read just before the data, so no change comes between the advice and its time. Don't
// show this as a live query: it would run every 2 seconds, as any does that takes `now`.
export query dated_list(user: User, db: State, now: Now, machine_id: Text? = none) -> DatedListing {
  DatedListing { listing: list(user, db, machine_id), as_of: now }
}

export query one(_: User, db: State, id: Text, machine_id: Text? = none) -> Board {
  claim succeeds == db.grids.has(id)
  claim if succeeds { is_choice_of(result.choice, db, machine_id) }
  claim if succeeds {
    db.grids.row(id) is some(grid)
      and result == board_of(id, grid, ratings_for(db, id, grid), result.choice)
  }

  claim if succeeds and result.recommended is some(best) { is_safe_to_recommend(db, id, best) }
  claim if succeeds {
    every lead in result.leads { is_safe_to_try(db, id, lead) }
  }

  // Nobody is told to run a setting that their machine can't.
  claim if succeeds and machine_id is some(picked) {
    (if result.recommended is some(best) { can_run(db, picked, best) })
      and every lead in result.leads {
        can_run(db, picked, lead.target)
          and every setting in lead.to_try { can_run(db, picked, setting) }
      }
  }

  board_for(db, id, access.grid(db, id), machines.choice_of(db, machine_id))
}

fn board_for(db: State, id: Str, grid: Grid, choice: Choice) -> Board {
  proved require db.grids.row(id) == grid
  claim result == board_of(id, grid, ratings_for(db, id, grid), choice)
  claim if result.recommended is some(best) { is_safe_to_recommend(db, id, best) }
  claim every lead in result.leads { is_safe_to_try(db, id, lead) }

  ratings = ratings_for(db, id, grid)
  proof advice_is_safe(db, id, grid, ratings)
  board_of(id, grid, ratings, choice)
}
