// A warning is a standing rough or damaging rating. It counts on every grid for its tool and metal.
import ./promises { carries_over }
import ./state { Grid, Rating, State }

// Returns the warnings that were given on the other grids for this tool and metal, with their ids.
// This grid may lack the speed or the feed of some.
pub fn carried_to(db: State, grid_id: Str, grid: Grid) -> List<(Text, Rating)> {
  claim every id: Text {
    if db.ratings.row(id) is some(rating) and carries_over(db, rating, grid_id, grid) {
      result.has((id, rating))
    }
  }

  claim every (id, rating) in result {
    db.ratings.row(id) == rating and carries_over(db, rating, grid_id, grid)
  }

  // None is counted twice.
  claim every later in 0..result.size {
    every earlier in 0..later { result[earlier].0 != result[later].0 }
  }

  var found = List<(Text, Rating)>()
  for other_id in db.grids.all_with_key(it => it.every_pairing, grid.pairing()).keys() {
    if other_id == grid_id { continue }
    found.append(db.ratings.all_with_key(it => it.warning, other_id).to_list())
  }

  found
}

// A grid's colors and advice come from its own ratings, and the warnings that carry over to it.
pub fn ratings_for(db: State, grid_id: Str, grid: Grid) -> List<Rating> {
  db.ratings_of(grid_id) + carried_to(db, grid_id, grid).map(((_, rating)) => rating)
}
