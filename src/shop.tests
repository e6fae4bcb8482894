// The shop that most scenes start from.
import calls { Seen }
import server/scenarios { TestClient }
import ../share/axes { Feed, Setting, Speed }
import ../share/verdicts { Verdict }
import ./account { joined }
import ./grids { GridName }
import ./main { play }
import ./people { invited }
import ./ratings { ShownRating }
import ./setup { Setup }

// Dale is a foreman, and Ann and Bo are machinists.
pub data Shop { dale: TestClient, ann: TestClient, bo: TestClient, grid_id: Text }

// Its sides differ in length, so that a test notices if they're swapped.
pub const end_mill = Setup {
  tool: "End mill",
  metal: "Brass",
  notes: "Flood coolant",
  speeds: "1000, 2000, 3000, 4000, 5000",
  feeds: "5, 7.5, 10, 15, 20, 25",
}

// Runs a scene in a shop that has one grid, with no ratings.
pub fn in_shop(scene: fn(Shop)) {
  play(() => {
    (dale, _) = invited("dale", :foreman)
    grid_id = dale.send(Server.setup.add(end_mill))
    scene(Shop { dale, ann: joined("ann"), bo: joined("bo"), grid_id })
  })
}

pub fn Shop.grid_name(self) -> GridName {
  GridName { id: @grid_id, tool: "End mill", metal: "Brass" }
}

// Returns the rating's id.
pub fn Shop.rate(
  self,
  who: TestClient,
  speed: Speed,
  feed: Feed,
  verdict: Verdict,
  note: Str = "",
) -> Text {
  who.send(Server.ratings.add(Seen.of(@grid_name()), Setting { speed, feed }, verdict, note))
}

pub fn Shop.ratings_at(self, speed: Speed, feed: Feed) -> List<ShownRating> {
  @ann.send(Server.ratings.at_square(@grid_id, Setting { speed, feed }))
}
