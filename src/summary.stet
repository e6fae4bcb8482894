// A grid in brief, for the screens that list them all.
import ../share/axes { Setting }
import ./board { Board, GridName, Square }
import ./leads { Lead }

pub type Tile = untried | clean | rough | damaging | recommended

pub data Summary {
  name: GridName,
  notes: Text,
  is_retired: Bool,
  recommended: Setting?,
  first_lead: Lead?,
  tiles: List<List<Tile>>,  // from the fastest feed down
}

pub fn summary_of(board: Board) -> Summary {
  claim result.recommended == board.recommended

  Summary {
    name: board.name,
    notes: board.notes,
    is_retired: board.is_retired,
    recommended: board.recommended,
    first_lead: board.leads.first(),
    tiles: board.rows.map(row => row.squares.map(square => tile_for(board, square))),
  }
}

fn tile_for(board: Board, square: Square) -> Tile {
  if board.recommended == square.setting { return :recommended }
  match square.verdict {
    none => :untried
    some(:clean) => :clean
    some(:rough) => :rough
    some(:damaging) => :damaging
  }
}
