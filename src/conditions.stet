// The conditions behind `State.rules`. Each compares the State before a change with the one after.
import server/saved_state { Tx }
import ./roles { Role }
import ./state { Grid, Rating, State }
import ./trouble

pub fn only_foremen_rename_others(before: State, after: State, tx: Tx) -> Bool {
  tx.role >= Role.foreman.rank()
    or after.names.all_changes(before.names, (id, _, _) => id == tx.user_id)
}

// A name is all that the screens show of a rating's author. A foreman may still invite a namesake.
pub fn nobody_takes_anothers_name(before: State, after: State, tx: Tx) -> Bool {
  after.names.all_changes(before.names, (id, _, new_name) => {
    name = new_name else return true
    id != tx.user_id or before.is_name_free(id, name)
  })
}

pub fn only_foremen_change_grids(before: State, after: State, tx: Tx) -> Bool {
  tx.role >= Role.foreman.rank() or after.grids.all_changes(before.grids, (_, _, _) => false)
}

pub fn new_ratings_are_honest(before: State, after: State, tx: Tx) -> Bool {
  after.ratings.all_changes(before.ratings, (_, old_rating, new_rating) => {
    added = new_rating else return true
    old_rating is not none or (added.author_id == tx.user_id and added.rated_at == tx.now)
  })
}

pub fn only_authors_change_ratings(before: State, after: State, tx: Tx) -> Bool {
  after.ratings.all_old_rows(before.ratings, rating => rating.author_id == tx.user_id)
}

pub fn ratings_are_only_withdrawn(before: State, after: State, tx: Tx) -> Bool {
  after.ratings.all_changes(before.ratings, (_, old_rating, new_rating) => {
    previous = old_rating else return true
    previous.withdrawn_at is none and new_rating == Rating { ..previous, withdrawn_at: tx.now }
  })
}

pub fn new_ratings_are_on_squares(before: State, after: State) -> Bool {
  after.ratings.all_new_values(
    before.ratings,
    rating => (rating.grid_id, rating.setting),
    ((id, setting)) => after.grids.get(id) is some(grid)
      and not grid.is_retired
      and grid.axes.has(setting),
  )
}

// Without this, a foreman could be rid of a rating by changing the grid under it. A grid that was
// never rated itself recommends nothing, so it's free to change.
pub fn grids_keep_their_ratings(before: State, after: State) -> Bool {
  after.grids.all_changes(before.grids, (id, old_grid, new_grid) => {
    previous = old_grid else return true
    if after.ratings_of(id).is_empty() { return true }
    grid = new_grid else return false
    trouble.ratings_for(after, id, previous).all(rating => survives(rating, previous, grid))
  })
}

fn survives(rating: Rating, previous: Grid, grid: Grid) -> Bool {
  loses_its_square = previous.axes.has(rating.setting) and not grid.axes.has(rating.setting)
  grid.tool == previous.tool
    and grid.metal == previous.metal
    and not (rating.withdrawn_at is none and loses_its_square)
}

// The grid has to find itself, so this can't be met by an index that leaves grids out.
pub fn grids_have_no_twins(before: State, after: State) -> Bool {
  after.grids.all_changes(before.grids, (_, _, new_grid) => {
    grid = new_grid else return true
    grid.is_retired or after.grids.count_by(it => it.pairing, grid.pairing()) == 1
  })
}

pub fn only_foremen_change_machines(before: State, after: State, tx: Tx) -> Bool {
  tx.role >= Role.foreman.rank() or after.machines.all_changes(before.machines, (_, _, _) => false)
}

pub fn machines_have_no_namesakes(before: State, after: State) -> Bool {
  after.machines.all_new_values(
    before.machines,
    machine => machine.plain_name(),
    name => after.machines.count_by(it => it.name, name) == 1,
  )
}

pub fn new_ratings_fit_their_machines(before: State, after: State) -> Bool {
  after.ratings.all_new_values(
    before.ratings,
    rating => (rating.machine_id, rating.setting),
    ((machine_id, setting)) => {
      id = machine_id else return true
      after.machines.get(id) is some(machine)
        and not machine.is_retired
        and machine.limits.reaches(setting)
    },
  )
}

pub fn named_machines_stay(before: State, after: State) -> Bool {
  after.machines.all_changes(before.machines, (id, _, new_machine) => {
    new_machine is not none or not after.has_rating_naming(id)
  })
}
