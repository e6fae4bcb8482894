// How the screens word things.
import ../../share/axes { Feed, Setting, Speed, rate_text }
import ../../share/reach { Limits }
import ../../src/board { GridName }

pub fn grid_title(name: GridName) -> Text { "{name.tool} in {name.metal}" }
pub fn speed_text(speed: Speed) -> Text { "{speed.with_commas()} RPM" }
pub fn feed_text(feed: Feed) -> Text { "{rate_text(feed)} in/min" }

pub fn setting_text(setting: Setting) -> Text {
  "{feed_text(setting.feed)} at {speed_text(setting.speed)}"
}

pub fn speeds_text(limits: Limits) -> Text {
  "{limits.lowest_speed.with_commas()} to {speed_text(limits.top_speed)}"
}

pub fn limits_text(limits: Limits) -> Text {
  "{speeds_text(limits)}, up to {feed_text(limits.top_feed)}"
}

// Rounds down, so that a lead never promises more than it gives.
pub fn gain_text(current: Feed, faster: Feed) -> Text {
  percent = (faster.units - current.units) * 100 / current.units
  if percent == 0 { "Under 1% faster" } else { "{percent.with_commas()}% faster" }
}
