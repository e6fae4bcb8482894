// Rating a square, withdrawing a rating, and listing a grid's ratings.
import calls { Seen }
import server/backend { Tx, User }
import ../share/axes { Setting }
import ../share/verdicts { Verdict }
import ./access
import ./account
import ./board { GridName }
import ./machines
import ./promises { can_run }
import ./state { Rating, RatingNote, State }
import ./trouble

pub data ShownRating {
  key id: Text,
  grid_id: Text,  // where it was given
  setting: Setting,
  verdict: Verdict,
  note: Text,
  author: Text,
  machine: Text?,  // its current name
  rated_at: Moment,
  is_standing: Bool,
  may_withdraw: Bool,
}

pub fn shown(db: State, user: User, id: Str, rating: Rating) -> ShownRating {
  // The lists offer to withdraw just the caller's own standing ratings.
  claim result.may_withdraw == (rating.withdrawn_at is none and rating.author_id == user.id)

  ShownRating {
    id,
    grid_id: rating.grid_id,
    setting: rating.setting,
    verdict: rating.verdict,
    note: rating.note,
    author: account.name_of(db, rating.author_id),
    machine: machines.named_by(db, rating),
    rated_at: rating.rated_at,
    is_standing: rating.is_standing(),
    may_withdraw: rating.is_standing() and access.may_withdraw(user, rating),
  }
}

// Lists the ratings that were given on this square, and those that count here from other grids.
export query at_square(
  user: User,
  db: State,
  grid_id: Text,
  setting: Setting,
) -> List<ShownRating> {
  grid = db.grids.get(grid_id) else return []
  own = db.ratings.all_with_key(it => it.grid, grid_id).to_list()
  all = own + trouble.carried_to(db, grid_id, grid)
  worst_first(db, user, all.filter(((_, rating)) => rating.setting == setting))
}

// Lists the trouble from other grids that colors nothing here, since this grid lacks its speed or
// its feed.
export query without_square(user: User, db: State, grid_id: Text) -> List<ShownRating> {
  grid = access.grid(db, grid_id)
  carried = trouble.carried_to(db, grid_id, grid)
  worst_first(db, user, carried.filter(((_, rating)) => not grid.axes.has(rating.setting)))
}

// The standing ratings come first, from the worst, so the top one is what a square shows. Among
// equals the newest is first.
fn worst_first(db: State, user: User, ratings: [(Text, Rating)]) -> List<ShownRating> {
  listed = ratings.map(((id, rating)) => shown(db, user, id, rating))
  newest_first = listed.sorted_by(rating => rating.id[..]).reversed()
  newest_first.sorted_by(rating => if rating.is_standing { -Int(rating.verdict) } else { 1 })
}

// This takes the tool and the metal that the machinist saw, so that a rating can't land on a grid
// that has just been given another metal. Returns the rating's id.
export mutation add(
  _: User,
  edit db: State,
  edit tx: Tx,
  seen: Seen<GridName>,
  setting: Setting,
  verdict: Verdict,
  note: RatingNote,
  machine_id: Text? = none,
) -> Text {
  // Refusing everything would keep the store's rules too, so this says just when it's accepted.
  claim succeeds
    == ((old db).grids.row(seen.value.id) is some(rated)
      and rated.tool == seen.value.tool
      and rated.metal == seen.value.metal
      and not rated.is_retired
      and rated.axes.speeds.has(setting.speed)
      and rated.axes.feeds.has(setting.feed)
      and (if machine_id is some(named) { can_run(old db, named, setting) }))

  // It's saved as it was sent, it stands, and no other rating is touched.
  claim if succeeds {
    (old db).ratings.row(result) is none
      and db.ratings.differs_only_at(old db.ratings, result)
      and db.ratings.row(result) is some(saved)
      and saved.grid_id == seen.value.id
      and saved.setting == setting
      and saved.verdict == verdict
      and saved.note == note
      and saved.machine_id == machine_id
      and saved.withdrawn_at is none
  }

  grid_id = seen.value.id
  grid = access.grid(db, grid_id)
  seen.check_unchanged(board.name_of(grid_id, grid))
  if grid.is_retired {
    fail calls.invalid("This grid has been retired, so it takes no new ratings.")
  }

  if not grid.axes.has(setting) {
    fail calls.invalid("That speed and feed aren't on this grid. The foreman may have changed it.")
  }

  if machine_id is some(named) { check_can_run(db, named, setting) }

  id = tx.new_id()
  rating = Rating {
    grid_id,
    setting,
    verdict,
    note,
    author_id: tx.user_id,
    rated_at: tx.now,
    machine_id,
  }

  db.ratings.insert(id, rating)
  id
}

fn check_can_run(db: State, machine_id: Str, setting: Setting) {
  machine = db.machines.get(machine_id)
    else fail calls.invalid("That machine has been deleted.", field: "machine_id")
  if machine.is_retired {
    fail calls.invalid(
      "{machine.name} has been retired, so a new rating can't name it.",
      field: "machine_id",
    )
  }

  if not machine.limits.reaches(setting) {
    fail calls.invalid(
      "That speed and feed are out of reach for {machine.name}.",
      field: "machine_id",
    )
  }
}

// Withdrawing it again, as from a second tab, changes nothing.
export mutation withdraw(user: User, edit db: State, edit tx: Tx, id: Text) {
  // Its author can always withdraw it, even from a retired grid, and nobody else can.
  claim succeeds == ((old db).ratings.row(id) is some(given) and given.author_id == user.id)
  claim if succeeds {
    db.ratings.row(id) is some(saved) and saved.withdrawn_at is not none
  }

  claim db.ratings.differs_only_at(old db.ratings, id)

  rating = access.rating_to_withdraw(db, user, id)
  if rating.is_standing() {
    db.ratings.put(id, Rating { ..rating, withdrawn_at: tx.now })
  }
}
