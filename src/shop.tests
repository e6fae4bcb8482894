// The shop that most scenes start from.
import calls { Seen }
import test_tabs { BrowserTab, css }
import server/scenarios { TestClient }
import ../share/axes { Feed, Setting, Speed }
import ../share/verdicts { Verdict }
import ./account { joined }
import ./board { GridName }
import ./main { play }
import ./people { invited }
import ./ratings { ShownRating }
import ./setup { Setup }

// Dale is a foreman, and Ann and Bo are machinists.
pub data Shop { dale: TestClient, ann: TestClient, bo: TestClient, grid_id: Text }

// Its sides differ in length, so that a test notices if they're swapped.
pub const end_mill = Setup {
  tool: "End mill",
  metal: "Brass",
  notes: "Flood coolant",
  speeds: "1000, 2000, 3000, 4000, 5000",
  feeds: "5, 7.5, 10, 15, 20, 25",
}

// Runs a scene in a shop that has one grid, with no ratings.
pub fn in_shop(scene: fn(Shop)) {
  play(() => {
    (dale, _) = invited("dale", :foreman)
    grid_id = dale.send(Server.setup.add(end_mill))
    scene(Shop { dale, ann: joined("ann"), bo: joined("bo"), grid_id })
  })
}

pub fn Shop.grid_name(self) -> GridName {
  GridName { id: @grid_id, tool: "End mill", metal: "Brass" }
}

// Returns the rating's id.
pub fn Shop.rate(
  self,
  who: TestClient,
  speed: Speed,
  feed: Feed,
  verdict: Verdict,
  note: Str = "",
) -> Text {
  who.send(Server.ratings.add(Seen.of(@grid_name()), Setting { speed, feed }, verdict, note))
}

pub fn Shop.ratings_at(self, speed: Speed, feed: Feed) -> List<ShownRating> {
  @ann.send(Server.ratings.at_square(@grid_id, Setting { speed, feed }))
}

pub fn Shop.open_grid(self, who: TestClient) -> BrowserTab { who.open_tab("/grids/{@grid_id}") }

// In a picture of a grid, the fastest feed is on top. A square is c, r or d for its verdict, or a
// dot if it's untried.
pub table verdict_for(letter: u8) -> Verdict? {
  'c'  => :clean
  'r'  => :rough
  'd'  => :damaging
  else => none
}

// Rates the shop's grid as in the picture.
pub fn Shop.paint(self, who: TestClient, picture: [Str]) {
  feeds: [Feed] = [25, 20, 15, 10, 7.5, 5]
  for row, line in picture {
    for column, letter in line.bytes {
      if verdict_for(letter) is some(verdict) {
        _ = @rate(who, (column + 1) * 1000, feeds[row], verdict)
      }
    }
  }
}

// Reads a picture back from the colors that the page has given its squares.
pub fn picture_on(tab: BrowserTab) -> List<Text> {
  var picture = List<Text>()
  for row in 1..=tab.count(css(".matrix tbody tr")) {
    var line = ""
    for column in 1..=tab.count(css(".matrix tfoot th")) {
      square = css(".matrix tbody tr:nth-child({row}) td:nth-child({column + 1}) button")
      line.add(letter_for(tab.attribute(square, "class") else ""))
    }

    picture.push(line)
  }

  picture
}

fn letter_for(classes: Str) -> Str {
  if classes.contains("is-clean") { return "c" }
  if classes.contains("is-rough") { return "r" }
  if classes.contains("is-damaging") { return "d" }
  "."
}
