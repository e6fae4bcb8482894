// What the server saves, and the rules that it follows. Rows are held in memory, and each change is
// synced to a log on disk before the reply is sent.
import unicode
import server/members
import server/saved_state
import server/store
import ../share/axes { Axes, Setting }
import ../share/verdicts { Verdict }
import ./roles { Role }

// A form shows the message that follows each `where`.
pub type UserName = Text
  where not it.is_blank() and it.char_count() <= 100, "Enter a name of up to 100 characters."

pub type Tool = Text
  where not it.is_blank() and it.char_count() <= 80, "Name the tool, in up to 80 characters."

pub type Metal = Text
  where not it.is_blank() and it.char_count() <= 60, "Name the metal, in up to 60 characters."

pub type SetupNotes = Text where it.char_count() <= 1_000, "Keep the notes to 1,000 characters."

pub data Grid { tool: Tool, metal: Metal, notes: SetupNotes, axes: Axes, is_retired: Bool = false }

// Two grids with the same key are for the same tool and metal.
pub fn Grid.pairing(self) -> (Text, Text) { (name_key(@tool), name_key(@metal)) }

fn name_key(name: Str) -> Text { unicode.name_key(name).words().list().join(" ") }

pub data GridIndexes { pairing: store.Index<(Text, Text)> }

pub GridIndexes is store.Indexes<Text, Grid> {
  fn add_keys(edit self, _id: Text, grid: Grid) {
    if not grid.is_retired { @pairing.add_unique(grid.pairing()) }
  }
}

pub type RatingNote = Text where it.char_count() <= 300, "Keep the note to 300 characters."

pub data Rating {
  grid_id: Text,
  setting: Setting,
  verdict: Verdict,
  note: RatingNote,
  author_id: Text,
  rated_at: Moment,
  withdrawn_at: Moment? = none,
}

pub fn Rating.is_standing(self) -> Bool { @withdrawn_at is none }

pub data RatingIndexes { grid: store.Index<Text> }

pub RatingIndexes is store.Indexes<Text, Rating> {
  fn add_keys(edit self, _id: Text, rating: Rating) { @grid.add(rating.grid_id) }
}

// Everyone in the shop may see all of these rows.
pub type State {
  // By user id. Show these to others, and not email addresses.
  pub names: store.Table<Text, UserName> = store.Table(),
  pub grids: store.Table<Text, Grid, store.InMemory, GridIndexes> = store.Table(),  // by id

  // By id, which puts them in the order that they were given.
  pub ratings: store.Table<Text, Rating, store.InMemory, RatingIndexes> = store.Table(),
}

pub State is store.Tables

// Returns all of a grid's ratings, including those that were withdrawn.
pub fn State.ratings_of(self, grid_id: Str) -> List<Rating> {
  @ratings.all_with_key(it => it.grid, grid_id).values()
}

pub const database = saved_state.Database<State>.new()

// Users sign in with an email address that they've shown is theirs. Their session is in a cookie.
pub const store_options: saved_state.Options = saved_state.Options {
  members: members.Options {
    token_transport: :cookie,
    names: :confirmed_emails,
    // So that an admin who leaves can be removed by another. Any admin can then demote or disable
    // the rest, so say that in your README.
    top_role: Role.admin.rank(),
  },
}

pub State is saved_state.Stored {
  keeps_members = true
  keeps_jobs = true
  staff_role = Role.foreman.rank()  // The lowest rank for an export that takes `Staff`.

  // This runs after every change, whichever mutation, job or sign-up made it. If a rule is broken,
  // nothing is saved. state.tests breaks each one on purpose.
  fn rules(before: State, after: State, edit tx: saved_state.Tx) {
    State { names, grids, ratings } = after

    only_own_name = names.all_changes(before.names, (member_id, _, _) => member_id == tx.user_id)
    tx.guard_rule(
      "only a foreman can set someone else's name",
      only_own_name or tx.role >= Role.foreman.rank(),
    )

    is_foreman_or_no_change =
      tx.role >= Role.foreman.rank() or grids.all_changes(before.grids, (_, _, _) => false)
    kept_is_foreman_or_no_change =
      tx.keeps_rule("only a foreman sets up or changes a grid", is_foreman_or_no_change)
    proved require kept_is_foreman_or_no_change

    is_signed_honestly = ratings.all_changes(before.ratings, (_, old_rating, new_rating) => {
      added = new_rating else return true
      old_rating is not none or (added.author_id == tx.user_id and added.rated_at == tx.now)
    })

    kept_is_signed_honestly = tx.keeps_rule(
      "nobody rates in someone else's name, or backdates a rating",
      is_signed_honestly,
    )
    proved require kept_is_signed_honestly

    only_own_ratings =
      ratings.all_old_rows(before.ratings, rating => rating.author_id == tx.user_id)
    kept_only_own_ratings =
      tx.keeps_rule("only the person who gave a rating can withdraw it", only_own_ratings)
    proved require kept_only_own_ratings

    only_withdrawals = ratings.all_changes(before.ratings, (_, old_rating, new_rating) => {
      previous = old_rating else return true
      previous.withdrawn_at is none and new_rating == Rating { ..previous, withdrawn_at: tx.now }
    })

    kept_only_withdrawals = tx.keeps_rule("a rating is never edited or erased", only_withdrawals)
    proved require kept_only_withdrawals

    is_on_a_square = ratings.all_new_values(
      before.ratings,
      rating => (rating.grid_id, rating.setting),
      ((grid_id, setting)) => grids.get(grid_id) is some(grid)
        and not grid.is_retired
        and grid.axes.has(setting),
    )
    kept_is_on_a_square =
      tx.keeps_rule("a new rating is for a square of a grid that's in use", is_on_a_square)
    proved require kept_is_on_a_square

    // Without this, a foreman could be rid of a rating by changing the grid under it.
    keeps_its_ratings = grids.all_changes(before.grids, (id, old_grid, new_grid) => {
      previous = old_grid else return true
      after.ratings_of(id).all(rating => {
        new_grid is some(grid)
          and grid.tool == previous.tool
          and grid.metal == previous.metal
          and (rating.withdrawn_at is not none
            or not previous.axes.has(rating.setting)
            or grid.axes.has(rating.setting))
      })
    })

    kept_keeps_its_ratings =
      tx.keeps_rule("no change to a grid gets rid of a rating", keeps_its_ratings)
    proved require kept_keeps_its_ratings
  }
}
