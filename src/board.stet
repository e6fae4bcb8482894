// A grid as the page draws it.
part proofs/board

import ../share/axes { Feed, Setting, Speed }
import ../share/reach { Choice }
import ../share/verdicts { Verdict }
import ./coloring { Coloring }
import ./leads { Lead }
import ./promises {
  count_standing, is_clean_run_on, is_lead_to, is_promising, is_worst, may_advise, may_precede,
  may_pursue, qualifies, stands_at,
}
import ./room
import ./state { Grid, Rating }

pub data GridName { key id: Text, tool: Text, metal: Text }

// An untried square has no verdict.
pub data Square { setting: Setting, verdict: Verdict?, standing_ratings: Int, has_room: Bool }

pub data Row { feed: Feed, squares: List<Square> }

// The rows run from the fastest feed down, as they're drawn.
pub data Board {
  name: GridName,
  notes: Text,
  is_retired: Bool,
  speeds: List<Speed>,
  rows: List<Row>,
  choice: Choice,  // whom the advice is for
  recommended: Setting?,
  is_not_yet_run: Bool,  // The recommendation hasn't run clean on the picked machine.
  leads: List<Lead>,
  has_more_out_of_reach: Bool,  // Its limits rule out a lead, or a faster square with room.
}

pub fn name_of(id: Str, grid: Grid) -> GridName {
  GridName { id, tool: grid.tool, metal: grid.metal }
}

pub fn board_of(id: Str, grid: Grid, ratings: [Rating], choice: Choice) -> Board {
  spec speeds = grid.axes.speeds
  spec feeds = grid.axes.feeds

  // The advice is given for this tool and this metal, and for the machine that was picked.
  claim result.name == GridName { id, tool: grid.tool, metal: grid.metal }
  claim result.notes == grid.notes and result.is_retired == grid.is_retired
  claim result.choice == choice

  // Every square of the grid is there, once and in its place.
  claim result.speeds == speeds and result.rows.size == feeds.size
  claim every from_top, row in result.rows {
    row.feed == feeds[feeds.size - 1 - from_top]
      and row.squares.size == speeds.size
      and every column, square in row.squares {
        square.setting == Setting { speed: speeds[column], feed: row.feed }
      }
  }

  // Each square shows its worst standing rating, and how many it has.
  claim every row in result.rows {
    every square in row.squares {
      is_worst(square.verdict, ratings, square.setting.speed, square.setting.feed)
        and square.standing_ratings == count_standing(ratings, square.setting)
    }
  }

  // A square is marked as having room for error just if it qualifies, on a grid that's in use.
  // A machine's reach makes no difference, but one that's gone gets no such marks.
  claim every from_top, row in result.rows {
    every column, square in row.squares {
      square.has_room
        == (not grid.is_retired
          and choice is :whole_shop | :machine(_)
          and qualifies(grid.axes, ratings, column, feeds.size - 1 - from_top))
    }
  }

  // The recommended square is clean, and so are all four of its neighbors.
  claim if result.recommended is some(best) {
    any column in 0..speeds.size {
      any row in 0..feeds.size {
        speeds[column] == best.speed
          and feeds[row] == best.feed
          and qualifies(grid.axes, ratings, column, row)
      }
    }
  }

  // If any square within reach qualifies on a grid in use, one is recommended, and its feed is at
  // least as fast. A tie goes to the lowest spindle speed.
  claim every column in 0..speeds.size {
    every row in 0..feeds.size {
      if not grid.is_retired
          and qualifies(grid.axes, ratings, column, row)
          and may_advise(choice, speeds[column], feeds[row]) {
        result.recommended is some(best)
          and best.feed >= feeds[row]
          and (if best.feed == feeds[row] { best.speed <= speeds[column] })
      }
    }
  }

  // Nobody is sent beyond their machine's reach, or anywhere at all if it's retired or deleted.
  claim if result.recommended is some(best) { may_advise(choice, best.speed, best.feed) }
  claim every lead in result.leads {
    may_advise(choice, lead.target.speed, lead.target.feed)
      and every setting in lead.to_try { may_advise(choice, setting.speed, setting.feed) }
  }

  // A machine's recommendation is marked, unless it has run clean on that machine and this grid.
  claim result.is_not_yet_run
    == (choice is :machine(machine)
      and result.recommended is some(best)
      and every rating in ratings { not is_clean_run_on(rating, machine.id, id, best) })

  // Each lead aims at a promising square, and asks for just the tries that it lacks.
  claim every lead in result.leads {
    any column in 0..speeds.size {
      any row in 0..feeds.size { is_lead_to(lead, grid.axes, ratings, column, row) }
    }
  }

  // It lacks at least one, and would beat the recommendation.
  claim every lead in result.leads { not lead.to_try.is_empty() }
  claim every lead in result.leads {
    if result.recommended is some(best) { lead.target.feed > best.feed }
  }

  // No promising square that would beat the recommendation is left out, if it and its tries are
  // within reach.
  claim every column in 0..speeds.size {
    every row in 0..feeds.size {
      if not grid.is_retired
          and is_promising(grid.axes, ratings, column, row)
          and may_pursue(choice, grid.axes, ratings, column, row)
          and (if result.recommended is some(best) { feeds[row] > best.feed }) {
        any lead in result.leads { is_lead_to(lead, grid.axes, ratings, column, row) }
      }
    }
  }

  claim every i in 1..result.leads.size { may_precede(result.leads[i - 1], result.leads[i]) }

  // Nobody could report new damage on a retired grid, so it gives no advice.
  claim if grid.is_retired { result.recommended is none and result.leads.is_empty() }

  coloring = Coloring.of(grid.axes, ratings)
  proof axes.steps_are_in_order(grid.axes)
  proof coloring_follows_the_promises(coloring, ratings, choice)

  gives_advice = not grid.is_retired and not choice.is_gone()
  roomy: List<Setting> = if gives_advice { room.with_room(coloring) } else { [] }
  recommended = room.fastest(roomy, choice)
  found: List<Lead> = if gives_advice { leads.find(coloring, recommended) } else { [] }
  Board {
    name: name_of(id, grid),
    notes: grid.notes,
    is_retired: grid.is_retired,
    speeds: grid.axes.speeds,
    rows: rows_of(coloring, standing_counts(ratings), roomy),
    choice,
    recommended,
    is_not_yet_run: choice is :machine(machine)
      and recommended is some(best)
      and not has_run_clean(ratings, machine.id, id, best),
    leads: leads.ranked(found, choice),
    has_more_out_of_reach: found.any(lead => not lead.is_within_reach(choice)),
  }
}

fn has_run_clean(ratings: [Rating], machine_id: Str, grid_id: Str, setting: Setting) -> Bool {
  ratings.any(rating => {
    is_here = rating.setting == setting and rating.grid_id == grid_id
    is_here
      and rating.machine_id == machine_id
      and rating.is_standing()
      and rating.verdict is :clean
  })
}

// Once each of a lead's tries has run clean, and nothing worse has been reported, the grid
// recommends at least the lead's feed. That's faster than what it recommended before.
pub proof fn running_a_lead_clean_pays_off(
  id: Str,
  grid: Grid,
  before: [Rating],
  after: [Rating],
  lead: Lead,
  choice: Choice,
) {
  require board_of(id, grid, before, choice).leads.has(lead)
  require every rating in before { after.has(rating) }
  require every rating in after { before.has(rating) or rating.verdict is :clean }
  require every setting in lead.to_try {
    any rating in after { stands_at(rating, setting.speed, setting.feed) }
  }

  claim board_of(id, grid, after, choice).recommended is some(best)
    and best.feed >= lead.target.feed
    and (if board_of(id, grid, before, choice).recommended is some(earlier) {
      best.feed > earlier.feed
    })

  prove every column in 0..grid.axes.speeds.size {
    every row in 0..grid.axes.feeds.size {
      if is_lead_to(lead, grid.axes, before, column, row) {
        qualifies(grid.axes, after, column, row) and lead.target.feed == grid.axes.feeds[row]
      }
    }
  } by {
    clean_tries_qualify_the_target(lead, grid.axes, before, after, column, row)
  }
}

fn rows_of(coloring: Coloring, counts: Map<Setting, Int>, roomy: [Setting]) -> List<Row> {
  coloring.axes.feeds.reversed().map(feed => {
    squares = coloring.axes.speeds.map(speed => {
      setting = Setting { speed, feed }
      Square {
        setting,
        verdict: coloring.verdicts.get(setting),
        standing_ratings: counts.get(setting) else 0,
        has_room: roomy.has(setting),
      }
    })

    Row { feed, squares }
  })
}

fn standing_counts(ratings: [Rating]) -> Map<Setting, Int> {
  claim every setting: Setting {
    (result.get(setting) else 0) == count_standing(ratings, setting)
  }

  var counts = Map<Setting, Int>()
  for rating in ratings {
    if rating.is_standing() { counts.get_or_insert(rating.setting, 0) += 1 }
  }

  counts
}
