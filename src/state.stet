// What the server saves, and the rules that it follows. Rows are held in memory, and each change is
// synced to a log on disk before the reply is sent.
import unicode
import server/members
import server/saved_state
import server/store
import ../share/axes { Axes, Setting }
import ../share/reach { Limits }
import ../share/verdicts { Verdict }
import ./conditions
import ./roles { Role }

// A form shows the message that follows each `where`.
pub type UserName = Text
  where not it.is_blank() and it.char_count() <= 100, "Enter a name of up to 100 characters."

pub type Tool = Text
  where not it.is_blank() and it.char_count() <= 80, "Name the tool, in up to 80 characters."

pub type Metal = Text
  where not it.is_blank() and it.char_count() <= 60, "Name the metal, in up to 60 characters."

pub type SetupNotes = Text where it.char_count() <= 1_000, "Keep the notes to 1,000 characters."

pub data Grid { tool: Tool, metal: Metal, notes: SetupNotes, axes: Axes, is_retired: Bool = false }

// Two grids with the same key are for the same tool and metal.
pub fn Grid.pairing(self) -> (Text, Text) { (name_key(@tool), name_key(@metal)) }

// Names that read the same have the same key. A tablet curls the mark in 1/2", and a name that's
// pasted from a catalog may have other dashes and spaces, or characters that can't be seen.
fn name_key(name: Str) -> Text {
  var plain = ""
  for letter in name.chars {
    if plain_form(letter) is some(form) { plain.push_char(form) }
  }

  unicode.name_key(plain).words().list().join(" ")
}

// Returns none if the character can't be seen.
fn plain_form(letter: Char) -> Char? {
  if letter.is_space() { return ' ' }
  if unicode.is_default_ignorable(letter) or letter.is_unsafe_to_print() { return none }
  match letter {
    '“' | '”' | '\u{2033}' => '"'
    '‘' | '’' | '\u{2032}' => '\''
    '\u{2010}'..='\u{2015}' | '\u{2212}' => '-'
    else => letter
  }
}

pub data GridIndexes {
  pairing: store.Index<(Text, Text)>,  // only the grids in use
  every_pairing: store.Index<(Text, Text)>,
}

pub GridIndexes is store.Indexes<Text, Grid> {
  fn add_keys(edit self, _id: Text, grid: Grid) {
    if not grid.is_retired { @pairing.add_unique(grid.pairing()) }
    @every_pairing.add(grid.pairing())
  }
}

pub type MachineName = Text where not it.is_blank(), "Name the machine."

pub data Machine { name: MachineName, limits: Limits, is_retired: Bool = false }

// Two machines with the same key have the same name.
pub fn Machine.plain_name(self) -> Text { name_key(@name) }

pub data MachineIndexes { name: store.Index<Text> }

pub MachineIndexes is store.Indexes<Text, Machine> {
  fn add_keys(edit self, _id: Text, machine: Machine) { @name.add_unique(machine.plain_name()) }
}

pub type RatingNote = Text where it.char_count() <= 300, "Keep the note to 300 characters."

pub data Rating {
  grid_id: Text,
  setting: Setting,
  verdict: Verdict,
  note: RatingNote,
  author_id: Text,
  rated_at: Moment,
  withdrawn_at: Moment? = none,
  machine_id: Text? = none,  // what it ran on, if the machinist said
}

pub fn Rating.is_standing(self) -> Bool { @withdrawn_at is none }

pub fn Rating.is_trouble(self) -> Bool { @is_standing() and @verdict is not :clean }

// The first two are by the id of the grid where a rating was given.
pub data RatingIndexes {
  grid: store.Index<Text>,
  trouble: store.Index<Text>,
  machine: store.Index<Text>,
}

pub RatingIndexes is store.Indexes<Text, Rating> {
  fn add_keys(edit self, _id: Text, rating: Rating) {
    @grid.add(rating.grid_id)
    if rating.is_trouble() { @trouble.add(rating.grid_id) }
    if rating.machine_id is some(machine_id) { @machine.add(machine_id) }
  }
}

// Everyone in the shop may see all of these rows.
pub type State {
  // By user id. Show these to others, and not email addresses.
  pub names: store.Table<Text, UserName> = store.Table(),
  pub grids: store.Table<Text, Grid, store.InMemory, GridIndexes> = store.Table(),  // by id

  // By id.
  pub machines: store.Table<Text, Machine, store.InMemory, MachineIndexes> = store.Table(),

  // By id, which puts them in the order that they were given.
  pub ratings: store.Table<Text, Rating, store.InMemory, RatingIndexes> = store.Table(),
}

pub State is store.Tables

// Returns all of a grid's ratings, including those that were withdrawn.
pub fn State.ratings_of(self, grid_id: Str) -> List<Rating> {
  claim every id: Text {
    if @ratings.row(id) is some(rating) and rating.grid_id == grid_id { result.has(rating) }
  }

  claim every rating in result {
    rating.grid_id == grid_id and any id: Text { @ratings.row(id) == rating }
  }

  claim result.size == @ratings.rows_with(it => it.grid, grid_id).size()

  @ratings.all_with_key(it => it.grid, grid_id).values()
}

// A withdrawn rating still names its machine.
pub fn State.has_rating_naming(self, machine_id: Str) -> Bool {
  claim result == any id: Text {
    @ratings.row(id) is some(rating) and rating.machine_id == machine_id
  }

  @ratings.count_by(it => it.machine, machine_id) > 0
}

// A user may have a name that's theirs already, or nobody's. People who have left keep theirs.
pub fn State.is_name_free(self, user_id: Str, name: Str) -> Bool {
  key = name_key(name)
  holders = @names.all().to_list().filter(((_, held)) => name_key(held) == key)
  holders.is_empty() or holders.any(((id, _)) => id == user_id)
}

pub const database = saved_state.Database<State>.new()

// Users sign in with an email address that they've shown is theirs. Their session is in a cookie.
pub const store_options: saved_state.Options = saved_state.Options {
  members: members.Options {
    token_transport: :cookie,
    names: :confirmed_emails,
    // Any admin can demote or disable the rest, so that one who leaves can be removed.
    top_role: Role.admin.rank(),
  },
}

pub State is saved_state.Stored {
  keeps_members = true
  keeps_jobs = true
  staff_role = Role.foreman.rank()  // The lowest rank for an export that takes `Staff`.

  // This runs after every change, whichever mutation or job made it. If a rule is broken,
  // nothing is saved. state.tests breaks each one on purpose.
  fn rules(before: State, after: State, edit tx: saved_state.Tx) {
    // A new table won't compile until it's listed here, as a reminder to give it rules.
    State { names: _, grids: _, machines: _, ratings: _ } = after

    tx.guard_rule(
      "only a foreman can set someone else's name",
      conditions.only_foremen_rename_others(before, after, tx),
    )

    tx.guard_rule(
      "nobody takes someone else's name",
      conditions.nobody_takes_anothers_name(before, after, tx),
    )

    // No mutation breaks these. `stet prove` shows it.
    kept_by_foreman = tx.keeps_rule(
      "only a foreman sets up or changes a grid",
      conditions.only_foremen_change_grids(before, after, tx),
    )
    proved require kept_by_foreman

    kept_honest = tx.keeps_rule(
      "nobody rates in someone else's name, or backdates a rating",
      conditions.new_ratings_are_honest(before, after, tx),
    )
    proved require kept_honest

    kept_by_author = tx.keeps_rule(
      "only the person who gave a rating can withdraw it",
      conditions.only_authors_change_ratings(before, after, tx),
    )
    proved require kept_by_author

    kept_on_record = tx.keeps_rule(
      "a rating is never edited or erased",
      conditions.ratings_are_only_withdrawn(before, after, tx),
    )
    proved require kept_on_record

    kept_on_square = tx.keeps_rule(
      "a new rating is for a square of a grid that's in use",
      conditions.new_ratings_are_on_squares(before, after),
    )
    proved require kept_on_square

    kept_in_place = tx.keeps_rule(
      "no change to a grid gets rid of a rating",
      conditions.grids_keep_their_ratings(before, after),
    )
    proved require kept_in_place

    kept_single = tx.keeps_rule(
      "a tool and a metal have only one grid in use",
      conditions.grids_have_no_twins(before, after),
    )
    proved require kept_single

    kept_machines_by_foreman = tx.keeps_rule(
      "only a foreman adds or changes a machine",
      conditions.only_foremen_change_machines(before, after, tx),
    )
    proved require kept_machines_by_foreman

    kept_names_apart = tx.keeps_rule(
      "no two machines share a name",
      conditions.machines_have_no_namesakes(before, after),
    )
    proved require kept_names_apart

    kept_in_reach = tx.keeps_rule(
      "a new rating only names a machine in use that can run it",
      conditions.new_ratings_fit_their_machines(before, after),
    )
    proved require kept_in_reach

    kept_named = tx.keeps_rule(
      "a machine that a rating names isn't deleted",
      conditions.named_machines_stay(before, after),
    )
    proved require kept_named
  }
}
