// The two sides of a grid: its spindle speeds and its feed rates.

// In revolutions per minute.
pub type Speed = Int where 1 <= it <= 200_000

// In inches per minute.
pub type Rate = Decimal(3)
pub type Feed = Rate where 0.001 <= it <= 10_000

// With fewer than three, no square would have a neighbor on both sides.
pub const min_steps = 3
pub const max_steps = 15

pub type Speeds = List<Speed> where min_steps <= it.size <= max_steps and is_rising(it)
pub type Feeds = List<Feed> where min_steps <= it.size <= max_steps and is_rising(it)

pub data Axes { speeds: Speeds, feeds: Feeds }

// Ratings are saved under their real speed and feed, so they stay put when a grid gains a row.
pub data Setting { speed: Speed, feed: Feed }

pub fn Axes.has(self, setting: Setting) -> Bool {
  // The store's rules and the mutations both call this, so they'd share a slip in it.
  claim result == any speed in @speeds {
    any feed in @feeds { setting == Setting { speed, feed } }
  }

  @speeds.has(setting.speed) and @feeds.has(setting.feed)
}

// No speed or feed is on a grid twice, so a setting names just one square.
pub proof fn steps_are_in_order(axes: Axes) {
  claim every high in 0..axes.speeds.size {
    every low in 0..high { axes.speeds[low] < axes.speeds[high] }
  }

  claim every high in 0..axes.feeds.size {
    every low in 0..high { axes.feeds[low] < axes.feeds[high] }
  }
}

pub fn is_rising<T: Ordered>(steps: [T]) -> Bool {
  for i in 1..steps.size {
    if steps[i - 1] >= steps[i] { return false }
  }

  true
}

// Writes a rate without trailing zeros, as in 12.5 or 30.
pub fn rate_text(rate: Rate) -> Text {
  var text = "{rate}"
  while text.ends_with("0") { text.truncate(text.size - 1) }
  Text(text.strip_suffix(".") else text)
}
