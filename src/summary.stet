// A grid in brief, for the screens that list them all.
import ../share/axes { Feed, Setting, Speed }
import ./board { Board, GridName, Square }
import ./leads { Lead }

pub type Tile = untried | clean | rough | damaging | recommended

pub data Summary {
  name: GridName,
  notes: Text,
  is_retired: Bool,
  recommended: Setting?,
  is_not_yet_run: Bool,
  first_lead: Lead?,
  speeds: List<Speed>,
  feeds: List<Feed>,        // from the fastest down
  tiles: List<List<Tile>>,  // a row for each of those feeds
}

pub fn summary_of(board: Board) -> Summary {
  claim result.name == board.name and result.notes == board.notes
  claim result.is_retired == board.is_retired
  claim result.recommended == board.recommended and result.is_not_yet_run == board.is_not_yet_run
  claim result.first_lead == board.leads.first()
  claim result.speeds == board.speeds and result.feeds == board.rows.map(row => row.feed)

  // Each square has a tile in the same place, which shows its verdict unless it's recommended.
  claim result.tiles.size == board.rows.size and every y, row in board.rows {
    result.tiles[y].size == row.squares.size
      and every x, square in row.squares { pictures(result.tiles[y][x], square, board.recommended) }
  }

  Summary {
    name: board.name,
    notes: board.notes,
    is_retired: board.is_retired,
    recommended: board.recommended,
    is_not_yet_run: board.is_not_yet_run,
    first_lead: board.leads.first(),
    speeds: board.speeds,
    feeds: board.rows.map(row => row.feed),
    tiles: board.rows.map(row => row.squares.map(square => tile_for(board, square))),
  }
}

pub spec fn pictures(tile: Tile, square: Square, recommended: Setting?) -> Bool {
  (tile is :recommended) == (recommended == square.setting) and match tile {
    :untried => square.verdict is none
    :clean => square.verdict == :clean
    :rough => square.verdict == :rough
    :damaging => square.verdict == :damaging
    :recommended => true
  }
}

fn tile_for(board: Board, square: Square) -> Tile {
  if board.recommended == square.setting { return :recommended }
  match square.verdict {
    none => :untried
    some(:clean) => :clean
    some(:rough) => :rough
    some(:damaging) => :damaging
  }
}
