// Rating a square, withdrawing a rating, and listing a square's ratings.
import calls { Seen }
import server/backend { Tx, User }
import ../share/axes { Setting }
import ../share/verdicts { Verdict }
import ./access
import ./account
import ./board { GridName }
import ./state { Rating, RatingNote, State }

pub data ShownRating {
  key id: Text,
  setting: Setting,
  verdict: Verdict,
  note: Text,
  author: Text,
  rated_at: Moment,
  is_standing: Bool,
  may_withdraw: Bool,
}

pub fn shown(db: State, user: User, id: Str, rating: Rating) -> ShownRating {
  ShownRating {
    id,
    setting: rating.setting,
    verdict: rating.verdict,
    note: rating.note,
    author: account.name_of(db, rating.author_id),
    rated_at: rating.rated_at,
    is_standing: rating.is_standing(),
    may_withdraw: rating.is_standing() and access.may_withdraw(user, rating),
  }
}

// The standing ratings come first, from the worst, so the top one is what the square shows. Among
// equals the newest is first.
export query at_square(
  user: User,
  db: State,
  grid_id: Text,
  setting: Setting,
) -> List<ShownRating> {
  newest_first = db.ratings.all_with_key(it => it.grid, grid_id).reversed().to_list()
  here = newest_first.filter(((_, rating)) => rating.setting == setting)
  listed = here.map(((id, rating)) => shown(db, user, id, rating))
  listed.sorted_by(rating => if rating.is_standing { -Int(rating.verdict) } else { 1 })
}

// This takes the tool and the metal that the machinist saw, so that a rating can't land on a grid
// that has just been given another metal. Returns the rating's id.
export mutation add(
  _: User,
  edit db: State,
  edit tx: Tx,
  seen: Seen<GridName>,
  setting: Setting,
  verdict: Verdict,
  note: RatingNote,
) -> Text {
  grid_id = seen.value.id
  grid = access.grid(db, grid_id)
  seen.check_unchanged(board.name_of(grid_id, grid))
  if grid.is_retired {
    fail calls.invalid("This grid has been retired, so it takes no new ratings.")
  }

  if not grid.axes.has(setting) {
    fail calls.invalid("That speed and feed aren't on this grid. The foreman may have changed it.")
  }

  id = tx.new_id()
  rating = Rating { grid_id, setting, verdict, note, author_id: tx.user_id, rated_at: tx.now }
  db.ratings.insert(id, rating)
  id
}

// Withdrawing it again, as from a second tab, changes nothing.
export mutation withdraw(user: User, edit db: State, edit tx: Tx, id: Text) {
  rating = access.rating_to_withdraw(db, user, id)
  if rating.is_standing() {
    db.ratings.put(id, Rating { ..rating, withdrawn_at: tx.now })
  }
}
