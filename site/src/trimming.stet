// The part of a grid that the picked machine can run.
import ../../share/axes { Feed, Setting, Speed }
import ../../share/reach { Choice, Limits }
import ../../src/board { Board, Row, Square }

// Leaves out each speed and each feed that's beyond the picked machine's limits, which may be all.
pub fn trim(board: Board) -> Board {
  // The recommendation, the leads and all else but the squares stay as they are.
  claim result == Board { ..board, speeds: result.speeds, rows: result.rows }
  claim if board.choice is not :machine(_) { result == board }

  // Just the speeds and the feeds within the limits are kept, in their usual order.
  claim result.speeds == board.speeds.filter(speed => can_spin(board.choice, speed))
  claim result.rows.map(row => row.feed)
    == board.rows.filter(row => can_feed(board.choice, row.feed)).map(row => row.feed)

  // Every square within reach is kept as it was, and each is under its own speed and feed.
  claim if is_lined_up(board) { is_lined_up(result) }
  claim if is_lined_up(board) {
    every row in board.rows {
      every square in row.squares {
        is_in_reach(board.choice, square.setting) == has_square(result, square)
      }
    }
  }

  :machine(machine) = board.choice else return board
  limits = machine.limits
  Board {
    ..board,
    speeds: board.speeds.filter(speed => limits.allows_speed(speed)),
    rows: board.rows.filter(row => limits.allows_feed(row.feed)).map(row => trim_row(row, limits)),
  }
}

fn trim_row(row: Row, limits: Limits) -> Row {
  claim result.squares == row.squares.filter(square => limits.allows_speed(square.setting.speed))
  claim speeds_of(result.squares)
    == speeds_of(row.squares).filter(speed => limits.allows_speed(speed))

  var squares = List<Square>()
  for square in row.squares {
    if limits.allows_speed(square.setting.speed) { squares.push(square) }
  }

  Row { feed: row.feed, squares }
}

// Picking a machine never hides trouble, so a trimmed screen lists these.
pub fn trouble_left_out(board: Board) -> List<Square> {
  claim every square: Square {
    result.has(square)
      == (has_square(board, square)
        and shows_trouble(square)
        and not is_in_reach(board.choice, square.setting))
  }

  found = board.rows.flat_map(row => row.squares).filter(square => {
    square.verdict is some(:rough) | some(:damaging) and board.choice.rules_out(square.setting)
  })

  found.sorted_by(it => (it.verdict != :damaging, it.setting.feed, it.setting.speed))
}

// Whatever the machine, a rough or damaging square is either in the trimmed grid or in the list.
pub proof fn trimming_hides_no_trouble(board: Board, square: Square) {
  require is_lined_up(board) and has_square(board, square) and shows_trouble(square)
  claim has_square(trim(board), square) or trouble_left_out(board).has(square)
}

// ## The claims' terms, which share no code with what they check

spec fn can_spin(choice: Choice, speed: Speed) -> Bool {
  not (choice is :machine(machine)
    and (speed < machine.limits.lowest_speed or speed > machine.limits.top_speed))
}

spec fn can_feed(choice: Choice, feed: Feed) -> Bool {
  not (choice is :machine(machine) and feed > machine.limits.top_feed)
}

spec fn is_in_reach(choice: Choice, setting: Setting) -> Bool {
  can_spin(choice, setting.speed) and can_feed(choice, setting.feed)
}

spec fn shows_trouble(square: Square) -> Bool {
  square.verdict is some(verdict) and verdict is not :clean
}

spec fn has_square(board: Board, square: Square) -> Bool {
  any row in board.rows { row.squares.has(square) }
}

spec fn speeds_of(squares: [Square]) -> [Speed] { squares.map(square => square.setting.speed) }

// Each square is in its feed's row and its speed's column, as board_of claims of what it sends.
spec fn is_lined_up(board: Board) -> Bool {
  every row in board.rows {
    speeds_of(row.squares) == board.speeds
      and every square in row.squares { square.setting.feed == row.feed }
  }
}
