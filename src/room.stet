// Which squares have room for error, and which of those to recommend.
import ../share/axes { Axes, Setting }
import ../share/reach { Choice }
import ./coloring { Coloring }

// A square that isn't on an edge, and its four neighbors.
pub data Cross {
  center: Setting,
  lower_speed: Setting,
  higher_speed: Setting,
  lower_feed: Setting,
  higher_feed: Setting,
}

pub fn Cross.squares(self) -> [Setting; 5] {
  [@center, @lower_speed, @higher_speed, @lower_feed, @higher_feed]
}

pub fn cross_at(axes: Axes, column: Int, row: Int) -> Cross {
  require 1 <= column < axes.speeds.size - 1 and 1 <= row < axes.feeds.size - 1

  (speed, feed) = (axes.speeds[column], axes.feeds[row])
  Cross {
    center: Setting { speed, feed },
    lower_speed: Setting { speed: axes.speeds[column - 1], feed },
    higher_speed: Setting { speed: axes.speeds[column + 1], feed },
    lower_feed: Setting { speed, feed: axes.feeds[row - 1] },
    higher_feed: Setting { speed, feed: axes.feeds[row + 1] },
  }
}

pub fn crosses(axes: Axes) -> List<Cross> {
  claim every cross in result {
    any column in 1..axes.speeds.size - 1 {
      any row in 1..axes.feeds.size - 1 { cross == cross_at(axes, column, row) }
    }
  }

  claim every column in 1..axes.speeds.size - 1 {
    every row in 1..axes.feeds.size - 1 { result.has(cross_at(axes, column, row)) }
  }

  var found = List<Cross>()
  for row in 1..axes.feeds.size - 1 {
    for column in 1..axes.speeds.size - 1 { found.push(cross_at(axes, column, row)) }
  }

  found
}

pub fn is_all_clean(coloring: Coloring, cross: Cross) -> Bool {
  cross.squares().all(setting => coloring.verdicts.get(setting) == :clean)
}

// Returns the settings that are clean and have four clean neighbors.
pub fn with_room(coloring: Coloring) -> List<Setting> {
  claim every setting in result {
    any column in 1..coloring.axes.speeds.size - 1 {
      any row in 1..coloring.axes.feeds.size - 1 {
        setting == cross_at(coloring.axes, column, row).center
          and is_all_clean(coloring, cross_at(coloring.axes, column, row))
      }
    }
  }

  claim every column in 1..coloring.axes.speeds.size - 1 {
    every row in 1..coloring.axes.feeds.size - 1 {
      if is_all_clean(coloring, cross_at(coloring.axes, column, row)) {
        result.has(cross_at(coloring.axes, column, row).center)
      }
    }
  }

  crosses(coloring.axes).filter(cross => is_all_clean(coloring, cross)).map(cross => cross.center)
}

// Returns the setting within reach that has the fastest feed. Among equals, the lowest spindle
// speed runs coolest.
pub fn fastest(settings: [Setting], choice: Choice) -> Setting? {
  claim if result is some(best) { settings.has(best) and not choice.rules_out(best) }
  claim every other in settings {
    if not choice.rules_out(other) {
      result is some(best)
        and (other.feed < best.feed or (other.feed == best.feed and other.speed >= best.speed))
    }
  }

  within_reach = settings.filter(setting => not choice.rules_out(setting))
  within_reach.max_by(setting => (setting.feed.units, -setting.speed))
}
