// Finding squares on a board.
import ../../share/axes { Setting }
import ../../src/board { Board, Square }
import ../../src/leads { Lead }

pub table Direction | columns: Int | rows: Int {
  up                | 0            | -1
  left              | -1           | 0
  right             | 1            | 0
  down              | 0            | 1
}

pub fn square_at(board: Board, setting: Setting) -> Square? {
  row = try board.rows.first_where(it => it.feed == setting.feed)
  row.squares.first_where(it => it.setting == setting)
}

// Returns none at the edge.
pub fn beside(board: Board, setting: Setting, direction: Direction) -> Square? {
  row = try board.rows.find_where(it => it.feed == setting.feed)
  column = try board.speeds.find(setting.speed)
  (try board.rows.get(row + direction.rows)).squares.get(column + direction.columns)
}

pub fn neighbors(board: Board, setting: Setting) -> List<Square> {
  Direction.all.filter_map(direction => beside(board, setting, direction))
}

// Returns the squares that the picked machine could ever be recommended.
pub fn candidates(board: Board) -> List<Square> {
  inner = board.rows[1..board.rows.size - 1].flat_map(row => row.squares[1..row.squares.size - 1])
  inner.filter(square => not board.choice.rules_out(square.setting))
}

// The id of the square's button.
pub fn square_id(setting: Setting) -> HtmlName { "square-{setting.speed}-{setting.feed.units}" }

pub fn is_beside_damage(board: Board, setting: Setting) -> Bool {
  neighbors(board, setting).any(square => square.verdict == :damaging)
}

// Returns the first lead that needs this square tried, which is the shortest.
pub fn lead_through(board: Board, setting: Setting) -> Lead? {
  board.leads.first_where(lead => lead.to_try.has(setting))
}
