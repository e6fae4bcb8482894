// What a retired grid has missed, while other grids took the ratings for its tool and metal.
import ./promises { overtakes }
import ./state { Grid, Rating, State }

// Finds a rating which says that a setting has been rough or damaging since it ran clean here.
pub fn missed_by(db: State, id: Str, grid: Grid) -> Rating? {
  // The store's rule and the mutation both call this, so they'd share a slip in it.
  claim if result is none {
    every (other_id, other) in db.grids.entries() {
      if other_id != id and other.pairing() == grid.pairing() {
        every warning in db.ratings_of(other_id) {
          every run in db.ratings_of(id) { not overtakes(warning, run) }
        }
      }
    }
  }

  first_overtaking(ratings_elsewhere(db, id, grid), db.ratings_of(id))
}

fn ratings_elsewhere(db: State, id: Str, grid: Grid) -> List<Rating> {
  claim every (other_id, other) in db.grids.entries() {
    if other_id != id and other.pairing() == grid.pairing() {
      every rating in db.ratings_of(other_id) { result.has(rating) }
    }
  }

  others = db.grids.all()
    .to_list()
    .filter(((other_id, other)) => other_id != id and other.pairing() == grid.pairing())
  others.flat_map(((other_id, _)) => db.ratings_of(other_id))
}

fn first_overtaking(others: [Rating], own: [Rating]) -> Rating? {
  claim (result is none) == every warning in others {
    every run in own { not overtakes(warning, run) }
  }

  clean_runs = own.filter(it => it.is_standing() and it.verdict is :clean)
  warnings = others.filter(it => it.is_standing() and it.verdict is not :clean)
  warnings.first_where(warning => {
    clean_runs.any(run => run.setting == warning.setting and run.rated_at <= warning.rated_at)
  })
}
