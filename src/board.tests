import ../share/axes { Axes }
import ./shop { verdict_for }

// Returns the board for a picture, whose speeds are 1000, 2000… and whose feeds are 1, 2… from the
// bottom up.
pub fn board_from(picture: [Text]) -> Board {
  speeds = List.filled_by(picture[0].size, column => Speed((column + 1) * 1000))
  feeds = List.filled_by(picture.size, row => Feed(row + 1))
  var ratings = List<Rating>()
  for row, line in picture.reversed() {
    for column, letter in line.bytes {
      verdict = verdict_for(letter) else continue
      setting = Setting { speed: speeds[column], feed: feeds[row] }
      ratings.push(Rating {
        grid_id: "",
        setting,
        verdict,
        note: "",
        author_id: "",
        rated_at: Moment.epoch(),
      })
    }
  }

  board_of(
    "",
    Grid { tool: "Drill", metal: "Brass", notes: "", axes: Axes { speeds, feeds } },
    ratings,
    :whole_shop,
  )
}

pub fn at(speed: Speed, feed: Feed) -> Setting { Setting { speed, feed } }

test "a clean cross is enough, whatever is on its diagonals" {
  expect board_from(["dcr", "ccc", ".cd"]).recommended == at(2000, 2)
}

test "any one of the five that isn't clean rules a square out" {
  (row, column) = each((0, 1), (1, 0), (1, 1), (1, 2), (2, 1))
  var picture: List<Text> = ["ccc", "ccc", "ccc"]
  picture[row] = "{"c".repeat(column)}{each(".", "r", "d")}{"c".repeat(2 - column)}"
  expect board_from(picture).recommended is none
}

test "an edge is never recommended, and a tie goes to the lowest spindle speed" {
  board = board_from(["ccccc", "ccccc", "ccccc", "ccccc"])
  expect board.recommended == at(2000, 3)
  expect board.rows.map(row => row.squares.count(square => square.has_room)) == [0, 3, 3, 0]
}

test "a faster feed beats a lower spindle speed" {
  expect board_from(["...c.", ".cccc", "cccc.", ".c..."]).recommended == at(4000, 3)
}

test "a grid with no ratings recommends nothing" {
  expect board_from(["...", "...", "..."]).recommended is none
}
