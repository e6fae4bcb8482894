import ./board { Board, at, board_from }

test "one missing neighbor is the first lead, ahead of faster ones that take more tries" {
  board = board_from(["....", "....", "ccc.", "ccc.", ".c.."])
  expect board.recommended == at(2000, 2)
  expect board.leads == [
    Lead { target: at(2000, 3), to_try: [at(2000, 4)] },
    Lead { target: at(3000, 3), to_try: [at(4000, 3), at(3000, 4)] },
    Lead { target: at(2000, 4), to_try: [at(2000, 4), at(1000, 4), at(3000, 4), at(2000, 5)] },
    Lead { target: at(3000, 4), to_try: [at(3000, 4), at(2000, 4), at(4000, 4), at(3000, 5)] },
  ]
}

test "among equally short leads, the fastest is first" {
  board = board_from(["...", "ccc", "ccc", "..."])
  expect board.leads.map(lead => lead.target) == [at(2000, 3), at(2000, 2)]
}

test "a square isn't pointed out if trouble would spoil it anyway" {
  expect board_from(["...", "{each("r", "d")}cc", "ccc", ".c."]).leads.is_empty()
}

test "nothing is pointed out on an untried grid, or for a feed that's no faster" {
  expect board_from(["....", "....", "...."]).leads.is_empty()
  expect board_from([".cc.", "ccc.", ".cc."]).leads.is_empty()
}

// Mostly clean, so that crosses are common.
type Die = Int where 0 <= it <= 9

fn picture_of(rolls: [Die; 20]) -> List<Text> {
  rolls.chunks(4).map(row => row.map(roll => Text("ccccc...rd"[roll..roll + 1])).join(""))
}

fn after_clean_runs(picture: [Text], settings: [Setting]) -> Board {
  var tried: List<Text> = copy picture
  for setting in settings {
    (row, column) = (picture.size - setting.feed.to_int(:down), setting.speed / 1000 - 1)
    tried[row] = "{tried[row][..column]}c{tried[row][column + 1..]}"
  }

  board_from(tried)
}

fn top_feed(board: Board) -> Int { board.recommended?.feed.units else 0 }

test "running a lead's squares clean gives the feed that it promised" (rolls: [Die; 20]) {
  picture = picture_of(rolls)
  board = board_from(picture)
  for lead in board.leads {
    expect not lead.to_try.is_empty() and lead.target.feed.units > top_feed(board)
    expect top_feed(after_clean_runs(picture, lead.to_try)) >= lead.target.feed.units
  }
}

test "a one-try lead is exactly a square whose clean run would be enough" (rolls: [Die; 20]) {
  picture = picture_of(rolls)
  board = board_from(picture)
  for square in board.rows.flat_map(row => row.squares) {
    if square.verdict is not none { continue }
    is_enough = top_feed(after_clean_runs(picture, [square.setting])) > top_feed(board)
    expect is_enough == board.leads.any(lead => lead.to_try == [square.setting])
  }
}
