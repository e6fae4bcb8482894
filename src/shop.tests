// The shop that most scenes start from.
import server/scenarios { TestClient }
import ./account { joined }
import ./main { play }
import ./people { invited }
import ./setup { Setup }

// Dale is a foreman, and Ann and Bo are machinists.
pub data Shop { dale: TestClient, ann: TestClient, bo: TestClient, grid_id: Text }

// Its sides differ in length, so that a test notices if they're swapped.
pub const end_mill = Setup {
  tool: "End mill",
  metal: "Brass",
  notes: "Flood coolant",
  speeds: "1000, 2000, 3000, 4000, 5000",
  feeds: "5, 7.5, 10, 15, 20, 25",
}

// Runs a scene in a shop that has one grid, with no ratings.
pub fn in_shop(scene: fn(Shop)) {
  play(() => {
    (dale, _) = invited("dale", :foreman)
    grid_id = dale.send(Server.setup.add(end_mill))
    scene(Shop { dale, ann: joined("ann"), bo: joined("bo"), grid_id })
  })
}
