// The untried squares that could justify a faster feed.
import ../share/axes { Setting }
import ./chart { Chart }
import ./room { Cross }

// If every setting in `to_try` ran clean, `target` would have room for error.
pub data Lead { target: Setting, to_try: List<Setting> }

// Returns the leads that would beat `best`. Those that take the fewest tries come first, then the
// fastest, and then the lowest spindle speed.
pub fn find(chart: Chart, best: Setting?) -> List<Lead> {
  // Nobody is sent to a square that has been rated, or after a feed that's no faster.
  claim every lead in result {
    (every setting in lead.to_try { not chart.verdicts.has(setting) })
      and (if best is some(current) { lead.target.feed > current.feed })
  }

  var found = List<Lead>()
  for cross in room.crosses(chart.axes) {
    if best is some(current) and cross.center.feed <= current.feed { continue }
    if lead_at(chart, cross) is some(lead) { found.push(lead) }
  }

  found.sort_by(lead => (lead.to_try.size, -lead.target.feed.units, lead.target.speed))
  found
}

// A cross needs a clean square to start from, or the whole of a new grid would be pointed out.
fn lead_at(chart: Chart, cross: Cross) -> Lead? {
  // The tries are all that the target lacks.
  claim if result is some(lead) {
    lead.target == cross.center and every setting in cross.squares() {
      lead.to_try.has(setting) or chart.verdicts.get(setting) == :clean
    }
  }

  squares = cross.squares()
  verdicts = squares.filter_map(setting => chart.verdicts.get(setting))
  if verdicts.is_empty() or verdicts.any(verdict => verdict is not :clean) { return none }
  Lead { target: cross.center, to_try: squares.filter(setting => not chart.verdicts.has(setting)) }
}
