// A grid as the page draws it.
import ../share/axes { Feed, Setting, Speed }
import ../share/verdicts { Verdict }
import ./chart { Chart }
import ./state { Grid, Rating }

pub data GridName { key id: Text, tool: Text, metal: Text }

// An untried square has no verdict.
pub data Square { setting: Setting, verdict: Verdict?, standing_ratings: Int }

pub data Row { feed: Feed, squares: List<Square> }

// The rows run from the fastest feed down, as they're drawn.
pub data Board { name: GridName, notes: Text, speeds: List<Speed>, rows: List<Row> }

pub fn name_of(id: Str, grid: Grid) -> GridName {
  GridName { id, tool: grid.tool, metal: grid.metal }
}

pub fn board_of(id: Str, grid: Grid, ratings: [Rating]) -> Board {
  chart = Chart.of(grid.axes, ratings)
  counts = standing_counts(ratings)
  rows = grid.axes.feeds.reversed().map(feed => {
    squares = grid.axes.speeds.map(speed => {
      setting = Setting { speed, feed }
      Square {
        setting,
        verdict: chart.verdicts.get(setting),
        standing_ratings: counts.get(setting) else 0,
      }
    })

    Row { feed, squares }
  })

  Board { name: name_of(id, grid), notes: grid.notes, speeds: grid.axes.speeds, rows }
}

fn standing_counts(ratings: [Rating]) -> Map<Setting, Int> {
  var counts = Map<Setting, Int>()
  for rating in ratings {
    if rating.is_standing() { counts.get_or_insert(rating.setting, 0) += 1 }
  }

  counts
}
