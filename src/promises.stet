// The brief's rules, in terms of the saved ratings alone. board.stet claims that what it sends to
// the page follows them. They share no code with what they check.
import ../share/axes { Axes, Feed, Setting, Speed }
import ../share/reach { Choice, Limits }
import ../share/verdicts { Verdict }
import ./leads { Lead }
import ./state { Grid, Rating, State }

pub spec fn stands_at(rating: Rating, speed: Speed, feed: Feed) -> Bool {
  rating.withdrawn_at is none and rating.setting.speed == speed and rating.setting.feed == feed
}

pub spec fn count_standing(ratings: [Rating], setting: Setting) -> Int {
  ratings.count(rating => stands_at(rating, setting.speed, setting.feed))
}

pub spec fn is_worst(shown: Verdict?, ratings: [Rating], speed: Speed, feed: Feed) -> Bool {
  shown
    == if stands_as(:damaging, ratings, speed, feed) {
      some(Verdict.damaging)
    } else if stands_as(:rough, ratings, speed, feed) {
      some(Verdict.rough)
    } else if stands_as(:clean, ratings, speed, feed) {
      some(Verdict.clean)
    } else {
      none
    }
}

spec fn stands_as(verdict: Verdict, ratings: [Rating], speed: Speed, feed: Feed) -> Bool {
  any rating in ratings { stands_at(rating, speed, feed) and rating.verdict == verdict }
}

// Someone has tried this setting, and nobody says that it's worse than clean.
pub spec fn runs_clean(ratings: [Rating], speed: Speed, feed: Feed) -> Bool {
  (any rating in ratings { stands_at(rating, speed, feed) }) and every rating in ratings {
    if stands_at(rating, speed, feed) { rating.verdict is :clean }
  }
}

pub spec fn qualifies(axes: Axes, ratings: [Rating], column: Int, row: Int) -> Bool {
  opaque
  0 < column < axes.speeds.size - 1
    and 0 < row < axes.feeds.size - 1
    and runs_clean(ratings, axes.speeds[column], axes.feeds[row])
    and runs_clean(ratings, axes.speeds[column - 1], axes.feeds[row])
    and runs_clean(ratings, axes.speeds[column + 1], axes.feeds[row])
    and runs_clean(ratings, axes.speeds[column], axes.feeds[row - 1])
    and runs_clean(ratings, axes.speeds[column], axes.feeds[row + 1])
}

// ## Leads

pub spec fn is_untried(ratings: [Rating], speed: Speed, feed: Feed) -> Bool {
  every rating in ratings { not stands_at(rating, speed, feed) }
}

spec fn has_trouble(ratings: [Rating], speed: Speed, feed: Feed) -> Bool {
  any rating in ratings {
    stands_at(rating, speed, feed) and rating.verdict is not :clean
  }
}

// This square and its four neighbors include a clean one, and nothing worse.
pub spec fn is_promising(axes: Axes, ratings: [Rating], column: Int, row: Int) -> Bool {
  opaque
  0 < column < axes.speeds.size - 1
    and 0 < row < axes.feeds.size - 1
    and (runs_clean(ratings, axes.speeds[column], axes.feeds[row])
      or runs_clean(ratings, axes.speeds[column - 1], axes.feeds[row])
      or runs_clean(ratings, axes.speeds[column + 1], axes.feeds[row])
      or runs_clean(ratings, axes.speeds[column], axes.feeds[row - 1])
      or runs_clean(ratings, axes.speeds[column], axes.feeds[row + 1]))
    and not has_trouble(ratings, axes.speeds[column], axes.feeds[row])
    and not has_trouble(ratings, axes.speeds[column - 1], axes.feeds[row])
    and not has_trouble(ratings, axes.speeds[column + 1], axes.feeds[row])
    and not has_trouble(ratings, axes.speeds[column], axes.feeds[row - 1])
    and not has_trouble(ratings, axes.speeds[column], axes.feeds[row + 1])
}

spec fn is_at_or_beside(setting: Setting, axes: Axes, column: Int, row: Int) -> Bool {
  (speed, feed) = (setting.speed, setting.feed)
  (speed == axes.speeds[column] and feed == axes.feeds[row])
    or (speed == axes.speeds[column - 1] and feed == axes.feeds[row])
    or (speed == axes.speeds[column + 1] and feed == axes.feeds[row])
    or (speed == axes.speeds[column] and feed == axes.feeds[row - 1])
    or (speed == axes.speeds[column] and feed == axes.feeds[row + 1])
}

// The lead aims at this square, and its tries are the untried ones among it and its neighbors.
pub spec fn is_lead_to(lead: Lead, axes: Axes, ratings: [Rating], column: Int, row: Int) -> Bool {
  opaque
  is_promising(axes, ratings, column, row)
    and lead.target.speed == axes.speeds[column]
    and lead.target.feed == axes.feeds[row]
    and every setting: Setting {
      lead.to_try.has(setting)
        == (is_at_or_beside(setting, axes, column, row)
          and is_untried(ratings, setting.speed, setting.feed))
    }
}

// The fewest tries come first, then the fastest feed, and then the lowest spindle speed.
pub spec fn may_precede(first: Lead, second: Lead) -> Bool {
  if first.to_try.size != second.to_try.size { return first.to_try.size < second.to_try.size }
  if first.target.feed != second.target.feed { return first.target.feed > second.target.feed }
  first.target.speed <= second.target.speed
}

// ## Other grids for the same tool and metal

// The rating was given on another grid for this tool and metal, stands, and is worse than clean.
pub spec fn carries_over(db: State, rating: Rating, grid_id: Str, grid: Grid) -> Bool {
  rating.grid_id != grid_id
    and db.grids.row(rating.grid_id) is some(rated)
    and rated.pairing() == grid.pairing()
    and rating.withdrawn_at is none
    and rating.verdict is :rough | :damaging
}

// No saved rating, on any grid for this tool and metal, still says that the setting is rough or
// damaging.
pub spec fn is_free_of_trouble(db: State, grid: Grid, speed: Speed, feed: Feed) -> Bool {
  every id: Text {
    if db.ratings.row(id) is some(rating)
        and db.grids.row(rating.grid_id) is some(rated)
        and rated.pairing() == grid.pairing()
        and stands_at(rating, speed, feed) {
      rating.verdict is :clean
    }
  }
}

// The setting ran clean on this very grid, and has no trouble on any.
pub spec fn is_trusted(db: State, grid_id: Str, grid: Grid, speed: Speed, feed: Feed) -> Bool {
  is_free_of_trouble(db, grid, speed, feed) and any id: Text {
    db.ratings.row(id) is some(run)
      and run.grid_id == grid_id
      and run.verdict is :clean
      and stands_at(run, speed, feed)
  }
}

pub spec fn is_safe_to_recommend(db: State, grid_id: Str, best: Setting) -> Bool {
  opaque
  db.grids.row(grid_id) is some(grid) and any column in 1..grid.axes.speeds.size - 1 {
    any row in 1..grid.axes.feeds.size - 1 {
      grid.axes.speeds[column] == best.speed
        and grid.axes.feeds[row] == best.feed
        and is_trusted(db, grid_id, grid, best.speed, best.feed)
        and is_trusted(db, grid_id, grid, grid.axes.speeds[column - 1], best.feed)
        and is_trusted(db, grid_id, grid, grid.axes.speeds[column + 1], best.feed)
        and is_trusted(db, grid_id, grid, best.speed, grid.axes.feeds[row - 1])
        and is_trusted(db, grid_id, grid, best.speed, grid.axes.feeds[row + 1])
    }
  }
}

pub spec fn is_safe_to_try(db: State, grid_id: Str, lead: Lead) -> Bool {
  opaque
  db.grids.row(grid_id) is some(grid)
    and is_free_of_trouble(db, grid, lead.target.speed, lead.target.feed)
    and every setting in lead.to_try { is_free_of_trouble(db, grid, setting.speed, setting.feed) }
}

// ## Machines

pub spec fn is_within(limits: Limits, speed: Speed, feed: Feed) -> Bool {
  not (speed < limits.lowest_speed or speed > limits.top_speed or feed > limits.top_feed)
}

// The machine is in use, and the setting is within its reach.
pub spec fn can_run(db: State, machine_id: Str, setting: Setting) -> Bool {
  db.machines.row(machine_id) is some(machine)
    and not machine.is_retired
    and is_within(machine.limits, setting.speed, setting.feed)
}

// The choice describes the machine that was picked, as it's saved now.
pub spec fn is_choice_of(choice: Choice, db: State, machine_id: Text?) -> Bool {
  match choice {
    :whole_shop => machine_id is none
    :deleted => machine_id is some(id) and db.machines.row(id) is none
    :retired(name) => machine_id is some(id)
      and db.machines.row(id) is some(saved)
      and saved.is_retired
      and saved.name == name
    :machine(shown) => machine_id == shown.id
      and db.machines.row(shown.id) is some(saved)
      and not saved.is_retired
      and saved.name == shown.name
      and saved.limits == shown.limits
  }
}

// Whoever made this choice may be sent to the setting.
pub spec fn may_advise(choice: Choice, speed: Speed, feed: Feed) -> Bool {
  choice is :whole_shop or (choice is :machine(machine) and is_within(machine.limits, speed, feed))
}

// They may be sent to this square, and to each of its neighbors that's untried.
pub spec fn may_pursue(
  choice: Choice,
  axes: Axes,
  ratings: [Rating],
  column: Int,
  row: Int,
) -> Bool {
  opaque
  may_advise(choice, axes.speeds[column], axes.feeds[row]) and every setting: Setting {
    if is_at_or_beside(setting, axes, column, row)
        and is_untried(ratings, setting.speed, setting.feed) {
      may_advise(choice, setting.speed, setting.feed)
    }
  }
}

pub spec fn is_clean_run_on(
  rating: Rating,
  machine_id: Str,
  grid_id: Str,
  setting: Setting,
) -> Bool {
  stands_at(rating, setting.speed, setting.feed)
    and rating.verdict is :clean
    and rating.grid_id == grid_id
    and rating.machine_id == machine_id
}
