// How a foreman sets up, changes and retires grids. Each export takes `Staff`, so a machinist is
// refused.
import calls { Edit, Seen }
import text_search
import unicode
import server/backend { Staff, Tx }
import ../share/axes { Axes, rate_text }
import ../share/refusals
import ../share/typed_steps
import ./access
import ./board { GridName }
import ./state { Grid, Metal, Rating, SetupNotes, State, Tool }
import ./trouble

// A grid as the foreman's form has it, with the speeds and feeds as they were typed.
pub data Setup { tool: Tool, metal: Metal, notes: SetupNotes, speeds: Text, feeds: Text }

// The names that are already in use, for the form to offer.
pub data KnownNames { tools: List<Text>, metals: List<Text> }

export query known_names(_: Staff, db: State) -> KnownNames {
  grids = db.grids.all().values()
  KnownNames {
    tools: each_once(grids.map(grid => Text(grid.tool))),
    metals: each_once(grids.map(grid => Text(grid.metal))),
  }
}

fn each_once(names: [Text]) -> List<Text> {
  Map.of(names, name => (name, ())).keys().sorted_by(name => text_search.fold(name))
}

// Returns the new grid's id.
export mutation add(_: Staff, edit db: State, edit tx: Tx, setup: Setup) -> Text {
  (id, grid) = (tx.new_id(), grid_from(setup))
  check_no_twin(db, id, grid)
  db.grids.insert(id, grid)
  id
}

// What the form starts from. Once a grid has been rated, its tool and metal are fixed.
pub data SavedSetup { setup: Setup, has_been_rated: Bool, is_retired: Bool }

export query saved(_: Staff, db: State, id: Text) -> SavedSetup {
  grid = access.grid(db, id)
  SavedSetup {
    setup: setup_of(grid),
    is_retired: grid.is_retired,
    has_been_rated: not db.ratings_of(id).is_empty(),
  }
}

// `is_confirmed` says that the foreman has agreed to keep the clean ratings under new notes. It's
// the server that decides whether to ask, since a first clean rating may overtake the form.
export mutation update(
  _: Staff,
  edit db: State,
  id: Text,
  is_confirmed: Bool,
  change: Edit<Setup>,
) -> Setup {
  // Unless they've agreed, a standing clean rating stays under the notes that it had.
  claim every rating_id: Text {
    if succeeds
        and not is_confirmed
        and db.ratings.row(rating_id) is some(run)
        and run.withdrawn_at is none
        and run.verdict is :clean {
      db.grids.row(run.grid_id)?.notes == (old db).grids.row(run.grid_id)?.notes
    }
  }

  previous = access.grid(db, id)
  grid = Grid { ..grid_from(change.over(setup_of(previous))), is_retired: previous.is_retired }
  if not db.ratings_of(id).is_empty() {
    check_ratings_fit(trouble.ratings_for(db, id, previous), previous, grid)
  }

  check_no_twin(db, id, grid)

  // This comes last, so that nobody is asked about a change that would be refused anyway.
  if grid.notes != previous.notes and not is_confirmed { check_no_clean_rating(db.ratings_of(id)) }
  db.grids.put(id, grid)
  setup_of(grid)
}

export mutation set_retired(_: Staff, edit db: State, id: Text, is_retired: Bool) {
  grid = Grid { ..access.grid(db, id), is_retired }
  check_no_twin(db, id, grid)
  db.grids.put(id, grid)
}

// This is for a grid that was set up by mistake.
export mutation delete(_: Staff, edit db: State, seen: Seen<GridName>) {
  id = seen.value.id
  grid = db.grids.get(id) else return
  seen.check_unchanged(board.name_of(id, grid))
  if not db.ratings_of(id).is_empty() {
    fail calls.invalid("This grid has been rated, so it can't be deleted. Retire it instead.")
  }

  db.grids.remove(id)
}

fn check_ratings_fit(ratings: [Rating], previous: Grid, grid: Grid) {
  if grid.tool != previous.tool or grid.metal != previous.metal {
    fail calls.invalid("This grid has been rated, so its tool and metal can't change.")
  }

  on_squares = ratings.filter(it => it.is_standing() and previous.axes.has(it.setting))
  stranded = on_squares.first_where(it => not grid.axes.has(it.setting)) else return
  (speed, feed) = (stranded.setting.speed, stranded.setting.feed)
  if not grid.axes.speeds.has(speed) {
    fail calls.invalid(
      "Keep {speed.with_commas()} RPM, since it has a standing rating.",
      field: "speeds",
    )
  }

  fail calls.invalid(
    "Keep {rate_text(feed)} in/min, since it has a standing rating.",
    field: "feeds",
  )
}

fn check_no_clean_rating(ratings: [Rating]) {
  if ratings.any(it => it.is_standing() and it.verdict is :clean) {
    fail calls.invalid("This grid has clean ratings, so new notes have to be confirmed.")
      .with_code(refusals.new_notes_need_consent)
  }
}

fn setup_of(grid: Grid) -> Setup {
  Setup {
    tool: grid.tool,
    metal: grid.metal,
    notes: grid.notes,
    speeds: typed_steps.write_speeds(grid.axes.speeds),
    feeds: typed_steps.write_feeds(grid.axes.feeds),
  }
}

fn grid_from(setup: Setup) -> Grid {
  tool = Tool.of(unicode.trim(setup.tool)) else fail calls.invalid("Name the tool.", field: "tool")
  metal =
    Metal.of(unicode.trim(setup.metal)) else fail calls.invalid("Name the metal.", field: "metal")
  speeds = typed_steps.read_speeds(setup.speeds) catch mistake {
    fail calls.invalid(mistake.message, field: "speeds")
  }

  feeds = typed_steps.read_feeds(setup.feeds) catch mistake {
    fail calls.invalid(mistake.message, field: "feeds")
  }

  Grid { tool, metal, notes: setup.notes, axes: Axes { speeds, feeds } }
}

// Two grids for one job would split its clean runs, and could recommend two settings.
fn check_no_twin(db: State, id: Str, grid: Grid) {
  if grid.is_retired { return }
  if db.grids.find(it => it.pairing, grid.pairing()) is some((other_id, other)) and other_id != id {
    fail calls.invalid("There's already a grid for {other.tool} in {other.metal}.")
  }
}
