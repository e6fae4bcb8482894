// The untried squares that could justify a faster feed.
import ../share/axes { Setting }
import ../share/reach { Choice }
import ./chart { Chart }
import ./promises { may_precede }
import ./room { Cross }

// If every setting in `to_try` ran clean, `target` would have room for error.
pub data Lead { target: Setting, to_try: List<Setting> }

pub fn Lead.is_within_reach(self, choice: Choice) -> Bool {
  not choice.rules_out(@target) and not @to_try.any(setting => choice.rules_out(setting))
}

// Keeps the leads that are within reach. Those that take the fewest tries come first, then the
// fastest, and then the lowest spindle speed.
pub fn ranked(found: [Lead], choice: Choice) -> List<Lead> {
  claim every lead in result { found.has(lead) and lead.is_within_reach(choice) }
  claim every lead in found {
    if lead.is_within_reach(choice) { result.has(lead) }
  }

  claim every i in 1..result.size { may_precede(result[i - 1], result[i]) }

  var kept = found.filter(lead => lead.is_within_reach(choice))
  kept.sort_by(lead => (lead.to_try.size, -lead.target.feed.units, lead.target.speed))
  kept
}

// Returns the leads that would beat `best`, whether or not a machine can reach them.
pub fn find(chart: Chart, best: Setting?) -> List<Lead> {
  // Nobody is sent to a square that has been rated, or after a feed that's no faster.
  claim every lead in result {
    (every setting in lead.to_try { not chart.verdicts.has(setting) })
      and (if best is some(current) { lead.target.feed > current.feed })
  }

  claim every lead in result {
    any column in 1..chart.axes.speeds.size - 1 {
      any row in 1..chart.axes.feeds.size - 1 {
        completes(lead, chart, room.cross_at(chart.axes, column, row))
      }
    }
  }

  claim every column in 1..chart.axes.speeds.size - 1 {
    every row in 1..chart.axes.feeds.size - 1 {
      if is_open(chart, room.cross_at(chart.axes, column, row))
          and (if best is some(current) { chart.axes.feeds[row] > current.feed }) {
        any lead in result {
          completes(lead, chart, room.cross_at(chart.axes, column, row))
        }
      }
    }
  }

  crosses = room.crosses(chart.axes)
  var found = List<Lead>()
  for done, cross in crosses {
    invariant every earlier in crosses[..done] {
      if is_open(chart, earlier)
          and (if best is some(current) { earlier.center.feed > current.feed }) {
        any lead in found { completes(lead, chart, earlier) }
      }
    }

    if best is some(current) and cross.center.feed <= current.feed { continue }
    if lead_at(chart, cross) is some(lead) { found.push(lead) }
  }

  found
}

// A cross needs a clean square to start from, or the whole of a new grid would be pointed out.
fn lead_at(chart: Chart, cross: Cross) -> Lead? {
  // The tries are all that the target lacks.
  claim if result is some(lead) {
    lead.target == cross.center and every setting in cross.squares() {
      lead.to_try.has(setting) or chart.verdicts.get(setting) == :clean
    }
  }

  claim (result is not none) == is_open(chart, cross)
  claim if result is some(lead) { completes(lead, chart, cross) }

  squares = cross.squares()
  verdicts = squares.filter_map(setting => chart.verdicts.get(setting))
  if verdicts.is_empty() or verdicts.any(verdict => verdict is not :clean) { return none }
  Lead { target: cross.center, to_try: squares.filter(setting => not chart.verdicts.has(setting)) }
}

// The cross has a clean square, and nothing worse.
pub spec fn is_open(chart: Chart, cross: Cross) -> Bool {
  opaque
  (any setting in cross.squares() { chart.verdicts.has(setting) })
    and every setting in cross.squares() { chart.verdicts.get(setting) is none | some(:clean) }
}

pub spec fn completes(lead: Lead, chart: Chart, cross: Cross) -> Bool {
  opaque
  is_open(chart, cross) and lead.target == cross.center and every setting: Setting {
    lead.to_try.has(setting) == (cross.squares().has(setting) and not chart.verdicts.has(setting))
  }
}
