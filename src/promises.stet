// The brief's rules, in terms of the saved ratings alone. board.stet claims that what it sends to
// the page follows them. They share no code with what they check.
import ../share/axes { Axes, Feed, Setting, Speed }
import ../share/verdicts { Verdict }
import ./state { Rating }

pub spec fn stands_at(rating: Rating, speed: Speed, feed: Feed) -> Bool {
  rating.withdrawn_at is none and rating.setting.speed == speed and rating.setting.feed == feed
}

pub spec fn count_standing(ratings: [Rating], setting: Setting) -> Int {
  ratings.count(rating => stands_at(rating, setting.speed, setting.feed))
}

pub spec fn is_worst(shown: Verdict?, ratings: [Rating], speed: Speed, feed: Feed) -> Bool {
  shown
    == if stands_as(:damaging, ratings, speed, feed) {
      some(Verdict.damaging)
    } else if stands_as(:rough, ratings, speed, feed) {
      some(Verdict.rough)
    } else if stands_as(:clean, ratings, speed, feed) {
      some(Verdict.clean)
    } else {
      none
    }
}

spec fn stands_as(verdict: Verdict, ratings: [Rating], speed: Speed, feed: Feed) -> Bool {
  any rating in ratings { stands_at(rating, speed, feed) and rating.verdict == verdict }
}

// Someone has tried this setting, and nobody says that it's worse than clean.
pub spec fn runs_clean(ratings: [Rating], speed: Speed, feed: Feed) -> Bool {
  (any rating in ratings { stands_at(rating, speed, feed) }) and every rating in ratings {
    if stands_at(rating, speed, feed) { rating.verdict is :clean }
  }
}

pub spec fn qualifies(axes: Axes, ratings: [Rating], column: Int, row: Int) -> Bool {
  0 < column < axes.speeds.size - 1
    and 0 < row < axes.feeds.size - 1
    and runs_clean(ratings, axes.speeds[column], axes.feeds[row])
    and runs_clean(ratings, axes.speeds[column - 1], axes.feeds[row])
    and runs_clean(ratings, axes.speeds[column + 1], axes.feeds[row])
    and runs_clean(ratings, axes.speeds[column], axes.feeds[row - 1])
    and runs_clean(ratings, axes.speeds[column], axes.feeds[row + 1])
}
