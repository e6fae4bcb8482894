// The shop that most scenes start from.
import calls { Edit, Seen }
import test_tabs { BrowserTab, css }
import server/scenarios { TestClient }
import ../share/axes { Feed, Setting, Speed, rate_text }
import ../share/reach { ShownMachine }
import ../share/verdicts { Verdict }
import ./account { joined }
import ./board { Board, GridName }
import ./grids
import ./machine_setup { MachineSetup }
import ./machines
import ./main { play }
import ./people { invited }
import ./ratings { ShownRating }
import ./setup { Setup }

// Dale is a foreman, and Ann and Bo are machinists. The methods act on the grid at `grid_id`,
// which began as `setup`.
pub data Shop { dale: TestClient, ann: TestClient, bo: TestClient, grid_id: Text, setup: Setup }

// Its sides differ in length, so that a test notices if they're swapped.
pub const end_mill = Setup {
  tool: "End mill",
  metal: "Brass",
  notes: "Flood coolant",
  speeds: "1000, 2000, 3000, 4000, 5000",
  feeds: "5, 7.5, 10, 15, 20, 25",
}

// Only its middle square, 20 in/min at 2,000 RPM, can be recommended.
pub const three_by_three = Setup {
  tool: "1/2 end mill",
  metal: "4140",
  notes: "Flood coolant",
  speeds: "1000, 2000, 3000",
  feeds: "10, 20, 30",
}

pub const five_by_five = Setup { ..end_mill, feeds: "10, 20, 30, 40, 50" }

// Runs a scene in a shop that has one grid, with no ratings.
pub fn in_shop(scene: fn(Shop)) { in_shop_with(end_mill, scene) }

pub fn in_shop_with(setup: Setup, scene: fn(Shop)) {
  play(() => {
    (dale, _) = invited("dale", :foreman)
    grid_id = dale.send(Server.setup.add(setup))
    scene(Shop { dale, ann: joined("ann"), bo: joined("bo"), grid_id, setup })
  })
}

// `is_confirmed` says that the foreman has agreed to new notes.
pub fn Shop.change_grid(self, setup: Setup, is_confirmed: Bool = false) {
  saved = @dale.send(Server.setup.saved(@grid_id))
  _ = @dale.send(Server.setup.update(@grid_id, is_confirmed, Edit.of(saved.setup, setup)))
}

// Returns the same shop, acting on the new grid.
pub fn Shop.add_grid(self, setup: Setup) -> Shop {
  Shop { ..self, grid_id: @dale.send(Server.setup.add(setup)), setup }
}

// Retires the grid first.
pub fn Shop.replace_grid(self, setup: Setup) -> Shop {
  @dale.send(Server.setup.set_retired(@grid_id, true))
  @add_grid(setup)
}

pub fn Shop.grid_name(self) -> GridName {
  GridName { id: @grid_id, tool: @setup.tool, metal: @setup.metal }
}

// Returns the rating's id.
pub fn Shop.rate(
  self,
  who: TestClient,
  speed: Speed,
  feed: Feed,
  verdict: Verdict,
  note: Str = "",
  machine_id: Text? = none,
) -> Text {
  who.send(
    Server.ratings.add(Seen.of(@grid_name()), Setting { speed, feed }, verdict, note, machine_id)
  )
}

// Rates a square clean, and its four neighbors.
pub fn Shop.rate_five_clean(
  self,
  who: TestClient,
  speed: Speed,
  feed: Feed,
  machine_id: Text? = none,
) {
  board = @board_for(none)
  column = board.speeds.find(speed) else panic("the grid has that speed")
  row = board.rows.find_where(it => it.feed == feed) else panic("the grid has that feed")
  for (across, down) in [(0, 0), (-1, 0), (1, 0), (0, 1), (0, -1)] {
    setting = board.rows[row + down].squares[column + across].setting
    _ = @rate(who, setting.speed, setting.feed, :clean, machine_id: machine_id)
  }
}

pub fn Shop.ratings_at(self, speed: Speed, feed: Feed) -> List<ShownRating> {
  @ann.send(Server.ratings.at_square(@grid_id, Setting { speed, feed }))
}

// Follows a link to the grid, which may pick a machine and select a square.
pub fn Shop.open_grid(
  self,
  who: TestClient,
  machine_id: Text? = none,
  selected: Setting? = none,
) -> BrowserTab {
  who.open_tab(@address(machine_id, selected))
}

pub fn Shop.address(self, machine_id: Text? = none, selected: Setting? = none) -> Text {
  var pairs = List<Text>()
  if selected is some(setting) {
    pairs.push("speed={setting.speed}&feed={rate_text(setting.feed)}")
  }

  if machine_id is some(id) { pairs.push("machine={id}") }
  if pairs.is_empty() { "/grids/{@grid_id}" } else { "/grids/{@grid_id}?{pairs.join("&")}" }
}

// The target for a square's button, whatever its label says of it.
pub fn square_at(speed: Speed, feed: Feed) -> Text { css("#square-{speed}-{feed.units}") }

// In a picture of a grid, the fastest feed is on top. A square is c, r or d for its verdict, or a
// dot if it's untried.
pub table verdict_for(letter: u8) -> Verdict? {
  'c'  => :clean
  'r'  => :rough
  'd'  => :damaging
  else => none
}

// Rates the shop's grid as in the picture.
pub fn Shop.paint(self, who: TestClient, picture: [Str]) {
  feeds: [Feed] = [25, 20, 15, 10, 7.5, 5]
  for row, line in picture {
    for column, letter in line.bytes {
      if verdict_for(letter) is some(verdict) {
        _ = @rate(who, (column + 1) * 1000, feeds[row], verdict)
      }
    }
  }
}

// Reads a picture back from the colors that the page has given its squares.
pub fn picture_on(tab: BrowserTab) -> List<Text> {
  var picture = List<Text>()
  for row in 1..=tab.count(css(".matrix tbody tr")) {
    var line = ""
    for column in 1..=tab.count(css(".matrix tfoot th")) {
      square = css(".matrix tbody tr:nth-child({row}) td:nth-child({column + 1}) button")
      line.add(letter_for(tab.attribute(square, "class") else ""))
    }

    picture.push(line)
  }

  picture
}

fn letter_for(classes: Str) -> Str {
  if classes.contains("is-clean") { return "c" }
  if classes.contains("is-rough") { return "r" }
  if classes.contains("is-damaging") { return "d" }
  "."
}

// ## Machines

pub const knee_mill = MachineSetup {
  name: "Knee mill",
  lowest_speed: "60",
  top_speed: "3,000",
  top_feed: "40",
}

pub const vmc = MachineSetup {
  name: "VMC",
  lowest_speed: "100",
  top_speed: "10,000",
  top_feed: "400",
}

pub const router = MachineSetup {
  name: "Router",
  lowest_speed: "4,000",
  top_speed: "24,000",
  top_feed: "200",
}

// Returns the machine's id.
pub fn Shop.add_machine(self, setup: MachineSetup) -> Text {
  @dale.send(Server.machine_setup.add(setup))
}

pub fn Shop.change_machine(self, id: Str, setup: MachineSetup) {
  saved = @dale.send(Server.machine_setup.saved(id))
  _ = @dale.send(Server.machine_setup.update(id, Edit.of(saved.setup, setup)))
}

pub fn Shop.retire_machine(self, id: Str) { @dale.send(Server.machine_setup.set_retired(id, true)) }

pub fn Shop.delete_machine(self, id: Str) {
  saved = @dale.send(Server.machine_setup.saved(id))
  @dale.send(Server.machine_setup.delete(Seen.of(saved.machine)))
}

pub fn Shop.all_machines(self) -> List<ShownMachine> { @ann.send(Server.machines.list()) }

pub fn Shop.board_for(self, machine_id: Text?) -> Board {
  @ann.send(Server.grids.one(@grid_id, machine_id))
}

pub data MachineIds { knee_mill: Text, vmc: Text, router: Text }

// Runs a scene on the five-by-five grid, in a shop with all three machines. Two squares and their
// neighbors have run clean on the VMC: 40 in/min at 4,000 RPM, and 20 in/min at 2,000 RPM.
pub fn in_shop_with_machines(scene: fn(Shop, MachineIds)) {
  in_shop_with(five_by_five, shop => {
    ids = MachineIds {
      knee_mill: shop.add_machine(knee_mill),
      vmc: shop.add_machine(vmc),
      router: shop.add_machine(router),
    }

    shop.rate_five_clean(shop.bo, 2000, 20, ids.vmc)
    shop.rate_five_clean(shop.bo, 4000, 40, ids.vmc)
    scene(shop, ids)
  })
}
