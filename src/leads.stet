// The untried squares that could justify a faster feed.
import ../share/axes { Setting }
import ../share/reach { Choice }
import ./coloring { Coloring }
import ./promises { may_precede }
import ./room { Cross }

// If every setting in `to_try` ran clean, `target` would have room for error.
pub data Lead { target: Setting, to_try: List<Setting> }

pub fn Lead.is_within_reach(self, choice: Choice) -> Bool {
  not choice.rules_out(@target) and not @to_try.any(setting => choice.rules_out(setting))
}

// Keeps the leads that are within reach. Those that take the fewest tries come first, then the
// fastest, and then the lowest spindle speed.
pub fn ranked(found: [Lead], choice: Choice) -> List<Lead> {
  claim every lead in result { found.has(lead) and lead.is_within_reach(choice) }
  claim every lead in found {
    if lead.is_within_reach(choice) { result.has(lead) }
  }

  claim every i in 1..result.size { may_precede(result[i - 1], result[i]) }

  var kept = found.filter(lead => lead.is_within_reach(choice))
  kept.sort_by(lead => (lead.to_try.size, -lead.target.feed.units, lead.target.speed))
  kept
}

// Returns the leads that would beat `best`, whether or not a machine can reach them.
pub fn find(coloring: Coloring, best: Setting?) -> List<Lead> {
  claim every lead in result {
    if best is some(current) { lead.target.feed > current.feed }
  }

  claim every lead in result {
    any column in 1..coloring.axes.speeds.size - 1 {
      any row in 1..coloring.axes.feeds.size - 1 {
        completes(lead, coloring, room.cross_at(coloring.axes, column, row))
      }
    }
  }

  claim every column in 1..coloring.axes.speeds.size - 1 {
    every row in 1..coloring.axes.feeds.size - 1 {
      if is_open(coloring, room.cross_at(coloring.axes, column, row))
          and (if best is some(current) { coloring.axes.feeds[row] > current.feed }) {
        any lead in result {
          completes(lead, coloring, room.cross_at(coloring.axes, column, row))
        }
      }
    }
  }

  crosses = room.crosses(coloring.axes)
  var found = List<Lead>()
  for done, cross in crosses {
    invariant every earlier in crosses[..done] {
      if is_open(coloring, earlier)
          and (if best is some(current) { earlier.center.feed > current.feed }) {
        any lead in found { completes(lead, coloring, earlier) }
      }
    }

    if best is some(current) and cross.center.feed <= current.feed { continue }
    if lead_at(coloring, cross) is some(lead) { found.push(lead) }
  }

  found
}

// A cross needs a clean square to start from, or the whole of a new grid would be pointed out.
fn lead_at(coloring: Coloring, cross: Cross) -> Lead? {
  claim (result is not none) == is_open(coloring, cross)
  claim if result is some(lead) { completes(lead, coloring, cross) }

  squares = cross.squares()
  verdicts = squares.filter_map(setting => coloring.verdicts.get(setting))
  if verdicts.is_empty() or verdicts.any(verdict => verdict is not :clean) { return none }
  Lead {
    target: cross.center,
    to_try: squares.filter(setting => not coloring.verdicts.has(setting)),
  }
}

// The cross has a clean square, and nothing worse.
pub spec fn is_open(coloring: Coloring, cross: Cross) -> Bool {
  opaque
  (any setting in cross.squares() { coloring.verdicts.has(setting) })
    and every setting in cross.squares() { coloring.verdicts.get(setting) is none | some(:clean) }
}

pub spec fn completes(lead: Lead, coloring: Coloring, cross: Cross) -> Bool {
  opaque
  is_open(coloring, cross) and lead.target == cross.center and every setting: Setting {
    lead.to_try.has(setting)
      == (cross.squares().has(setting) and not coloring.verdicts.has(setting))
  }
}
