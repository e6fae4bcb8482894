// Trouble is a standing rough or damaging rating. It counts on every grid for its tool and metal.
import ./promises { carries_over }
import ./state { Grid, Rating, State }

// Returns the trouble from the other grids for this tool and metal, with each rating's id.
// This grid may lack the speed or the feed of some.
pub fn carried_to(db: State, grid_id: Str, grid: Grid) -> List<(Text, Rating)> {
  claim every id: Text {
    if db.ratings.row(id) is some(rating) and carries_over(db, rating, grid_id, grid) {
      result.has((id, rating))
    }
  }

  claim every (id, rating) in result {
    db.ratings.row(id) == rating and carries_over(db, rating, grid_id, grid)
  }

  // None is counted twice.
  claim every later in 0..result.size {
    every earlier in 0..later { result[earlier].0 != result[later].0 }
  }

  grid_ids = db.grids.all_with_key(it => it.every_pairing, grid.pairing()).keys()
  var found = List<(Text, Rating)>()
  for done, other_id in grid_ids {
    invariant every id: Text {
      if db.ratings.row(id) is some(rating)
          and carries_over(db, rating, grid_id, grid)
          and grid_ids[..done].has(rating.grid_id) {
        found.has((id, rating))
      }
    }

    invariant every (id, rating) in found {
      db.ratings.row(id) == rating
        and carries_over(db, rating, grid_id, grid)
        and grid_ids[..done].has(rating.grid_id)
    }

    invariant every later in 0..found.size {
      every earlier in 0..later { found[earlier].0 != found[later].0 }
    }

    if other_id == grid_id { continue }
    found.append(db.ratings.all_with_key(it => it.trouble, other_id).to_list())
  }

  found
}

// A grid's colors and advice come from its own ratings, and the trouble that carries over to it.
pub fn ratings_for(db: State, grid_id: Str, grid: Grid) -> List<Rating> {
  claim every id: Text {
    if db.ratings.row(id) is some(rating)
        and (rating.grid_id == grid_id or carries_over(db, rating, grid_id, grid)) {
      result.has(rating)
    }
  }

  claim every rating in result {
    (rating.grid_id == grid_id or carries_over(db, rating, grid_id, grid))
      and any id: Text { db.ratings.row(id) == rating }
  }

  claim result.size == db.ratings_of(grid_id).size + carried_to(db, grid_id, grid).size

  db.ratings_of(grid_id) + carried_to(db, grid_id, grid).map(((_, rating)) => rating)
}
