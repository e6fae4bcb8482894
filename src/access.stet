// Who may do what. Everyone who is signed in may read every grid, machine and rating, and a
// foreman's exports take `Staff`. What's left is decided here.
import calls
import server/backend { User }
import ./state { Grid, Machine, Rating, State }

pub fn grid(db: State, id: Str) -> Grid {
  db.grids.get(id) else fail calls.not_found("There's no such grid. It may have been deleted.")
}

pub fn machine(db: State, id: Str) -> Machine {
  db.machines.get(id)
    else fail calls.not_found("There's no such machine. It may have been deleted.")
}

// A role makes no difference here. The lists ask this too, so that they offer only what's allowed.
pub fn may_withdraw(user: User, rating: Rating) -> Bool { rating.author_id == user.id }

pub fn rating_to_withdraw(db: State, user: User, id: Str) -> Rating {
  rating = db.ratings.get(id) else fail calls.not_found("There's no such rating.")
  if not may_withdraw(user, rating) {
    fail calls.forbidden("Only the person who gave a rating can withdraw it.")
  }

  rating
}
