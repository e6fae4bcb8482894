// What a grid's ratings add up to: one verdict for each square that has been tried.
import ../share/axes { Axes, Setting }
import ../share/verdicts { Verdict }
import ./state { Rating }

pub data Coloring { axes: Axes, verdicts: Map<Setting, Verdict> }

pub fn Coloring.of(axes: Axes, ratings: [Rating]) -> Coloring {
  claim result.axes == axes

  // No standing rating is worse than what its square shows.
  claim every rating in ratings {
    if rating.withdrawn_at is none {
      result.verdicts.get(rating.setting) is some(shown) and not rating.verdict.is_worse_than(shown)
    }
  }

  // What a square shows is a standing rating of that square.
  claim every setting, shown in result.verdicts {
    any rating in ratings {
      rating.withdrawn_at is none and rating.setting == setting and rating.verdict == shown
    }
  }

  var verdicts = Map<Setting, Verdict>()
  for rating in ratings {
    if not rating.is_standing() { continue }
    if verdicts.get(rating.setting) is some(worst) and worst.is_worse_than(rating.verdict) {
      continue
    }

    verdicts[rating.setting] = rating.verdict
  }

  Coloring { axes, verdicts }
}
