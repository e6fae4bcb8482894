// The part of a grid that the picked machine can run.
import ../../src/board { Board, Row, Square }

// Leaves out each speed and each feed that's beyond the picked machine's limits, which may be all.
pub fn trim(board: Board) -> Board {
  var trimmed = copy board
  if board.choice is :machine(machine) {
    trimmed.speeds.retain(speed => machine.limits.allows_speed(speed))
    trimmed.rows = board.rows.filter(row => machine.limits.allows_feed(row.feed)).map(row => Row {
      feed: row.feed,
      squares: row.squares.filter(square => machine.limits.allows_speed(square.setting.speed)),
    })
  }

  trimmed
}

// Picking a machine never hides a rough or damaging rating, so a trimmed screen lists these.
pub fn trouble_left_out(board: Board) -> List<Square> {
  found = board.rows.flat_map(row => row.squares).filter(square => {
    square.verdict is some(:rough) | some(:damaging) and board.choice.rules_out(square.setting)
  })

  found.sorted_by(it => (it.verdict != :damaging, it.setting.feed, it.setting.speed))
}
