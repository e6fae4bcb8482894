// Carries facts about the ratings that count on a grid over to all of the saved ones.
part of grids

proof fn advice_is_safe(db: State, id: Str, grid: Grid, ratings: [Rating]) {
  require db.grids.row(id) == grid and ratings == ratings_for(db, id, grid)

  spec speeds = grid.axes.speeds
  spec feeds = grid.axes.feeds
  claim every column in 0..speeds.size {
    every row in 0..feeds.size {
      if qualifies(grid.axes, ratings, column, row) {
        is_safe_to_recommend(db, id, Setting { speed: speeds[column], feed: feeds[row] })
      }
    }
  }

  claim every lead: Lead {
    every column in 0..speeds.size {
      every row in 0..feeds.size {
        if is_lead_to(lead, grid.axes, ratings, column, row) { is_safe_to_try(db, id, lead) }
      }
    }
  }

  prove every speed: axes.Speed {
    every feed: axes.Feed {
      if promises.runs_clean(ratings, speed, feed) {
        promises.is_trusted(db, id, grid, speed, feed)
      }
    }
  }
}
