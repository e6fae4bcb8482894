// The selected square of a grid, and what becomes of a rating that's half filled in there.
import drafts
import ../../share/axes { Feed, Setting, Speed }
import ../../share/reach { ShownMachine }
import ../../src/board { Board, Square }
import ./half_filled
import ./square_panel { SquarePanel }
import ./squares { square_at }

// The speed and the feed come from the address, so the grid may have no such square.
pub helper square_selection(board: Board, speed: Speed?, feed: Feed?, on.change: Setting?) {
  pub live square = find_square(board, speed, feed)
  pub live setting = @square?.setting

  // A half-filled rating has no form to come back to, if its square or its grid has gone.
  pub live has_lost_form = speed is not none and (@square is none or board.is_retired)

  // Leaving a square gives up its half-filled rating. Selecting the same square again keeps that.
  pub fn discard_and_select(next: Setting?) {
    if next != @setting { half_filled.discard() }
    on.change(next)
  }
}

fn find_square(board: Board, speed: Speed?, feed: Feed?) -> Square? {
  square_at(board, Setting { speed: try speed, feed: try feed })
}

// The selected square's panel, or else a hint to select one of the squares that are drawn.
pub view SelectedSquare(
  selection: square_selection,
  board: Board,
  all_machines: List<ShownMachine>,
  has_squares: Bool,
  on.close: Setting,
) {
  if selection.square is some(square) {
    <SquarePanel
      key={square.setting}
      board={board}
      square={square}
      all_machines={all_machines}
      on.close={on.close(square.setting)}
    />
  } else if has_squares and board.is_retired {
    <p class="muted">"Pick a square to see who rated it."</p>
  } else if has_squares {
    <p class="muted">"Pick a square to rate it, or to see who has."</p>
  }
  if selection.has_lost_form { <drafts.UnsavedDrafts/> }
}
