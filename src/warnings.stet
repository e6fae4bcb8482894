// A warning is a standing rough or damaging rating. It counts on every grid for its tool and metal.
import ./promises { carries_over, overtakes }
import ./state { Grid, Rating, State }

// Returns the warnings that were given on the other grids for this tool and metal, with their ids.
// This grid may lack the speed or the feed of some.
pub fn carried_to(db: State, grid_id: Str, grid: Grid) -> List<(Text, Rating)> {
  claim every id: Text {
    if db.ratings.row(id) is some(rating) and carries_over(db, rating, grid_id, grid) {
      result.has((id, rating))
    }
  }

  claim every (id, rating) in result {
    db.ratings.row(id) == rating and carries_over(db, rating, grid_id, grid)
  }

  // None is counted twice.
  claim every later in 0..result.size {
    every earlier in 0..later { result[earlier].0 != result[later].0 }
  }

  var found = List<(Text, Rating)>()
  for other_id in db.grids.all_with_key(it => it.every_pairing, grid.pairing()).keys() {
    if other_id == grid_id { continue }
    found.append(db.ratings.all_with_key(it => it.warning, other_id).to_list())
  }

  found
}

// A grid's colors and advice come from its own ratings, and the warnings that carry over to it.
pub fn ratings_for(db: State, grid_id: Str, grid: Grid) -> List<Rating> {
  db.ratings_of(grid_id) + carried_to(db, grid_id, grid).map(((_, rating)) => rating)
}

// Finds a rating which says that a setting has been rough or damaging since it ran clean here.
pub fn missed_by(db: State, id: Str, grid: Grid) -> Rating? {
  // The store's rule and the mutation both call this, so they'd share a slip in it.
  claim if result is none {
    every (other_id, other) in db.grids.entries() {
      if other_id != id and other.pairing() == grid.pairing() {
        every warning in db.ratings_of(other_id) {
          every run in db.ratings_of(id) { not overtakes(warning, run) }
        }
      }
    }
  }

  first_overtaking(ratings_elsewhere(db, id, grid), db.ratings_of(id))
}

fn ratings_elsewhere(db: State, id: Str, grid: Grid) -> List<Rating> {
  claim every (other_id, other) in db.grids.entries() {
    if other_id != id and other.pairing() == grid.pairing() {
      every rating in db.ratings_of(other_id) { result.has(rating) }
    }
  }

  others = db.grids.all()
    .to_list()
    .filter(((other_id, other)) => other_id != id and other.pairing() == grid.pairing())
  others.flat_map(((other_id, _)) => db.ratings_of(other_id))
}

fn first_overtaking(others: [Rating], own: [Rating]) -> Rating? {
  claim (result is none) == every warning in others {
    every run in own { not overtakes(warning, run) }
  }

  clean_runs = own.filter(it => it.is_standing() and it.verdict is :clean)
  warnings = others.filter(it => it.is_standing() and it.verdict is not :clean)
  warnings.first_where(warning => {
    clean_runs.any(run => run.setting == warning.setting and run.rated_at <= warning.rated_at)
  })
}
