// The wall chart's rows, how it prints, and its time.
import calls { Seen }
import test_server { every_time }
import test_tabs { BoundingBox, BrowserTab, css, wait }
import server/scenarios
import ./grids
import ./machine_setup { MachineSetup }
import ./ratings
import ./setup { Setup }
import ./shop { Shop, end_mill, in_shop, in_shop_with_machines }
import ./state { Metal, SetupNotes, Tool }

test "the wall chart has each recommendation, and drops one that's lost" with scenarios, test_tabs {
  in_shop(shop => {
    _ = shop.dale.send(Server.setup.add(Setup { ..end_mill, tool: "Drill" }))
    retired = shop.dale.send(Server.setup.add(Setup { ..end_mill, tool: "Tap" }))
    shop.dale.send(Server.setup.set_retired(retired, true))
    shop.paint(shop.ann, [".....", ".....", ".....", "..c..", ".ccc.", "..c.."])

    tab = shop.bo.open_tab("/wall-chart")
    expect tab.texts(css("tbody a, tbody strong, .setup-notes"))
      == ["End mill", "7.5 in/min", "3,000 RPM", "Flood coolant"]
    expect tab.is_visible("Not listed: 1 grid with no recommendation yet.")

    wait(2h)
    before = tab.texts(css("hgroup p"))
    _ = shop.rate(shop.ann, 4000, 7.5, :rough)
    wait(2s)
    expect tab.is_visible("No grid has a recommendation yet.")
    expect tab.texts(css("hgroup p")) != before
  })
}

fn are_figures_level(tab: BrowserTab) -> Bool {
  tab.bounding_boxes(css("tbody strong")) is [feed, speed] and (feed.y - speed.y).abs() < 0.5
}

test "a feed that's not yet run is level with its speed, on any screen and in print"
    with scenarios, test_tabs {
  set_time_limit(120s)
  in_shop_with_machines((shop, ids) => {
    tab = shop.ann.open_tab("/wall-chart?machine={ids.knee_mill}")
    for (width, is_printing) in [
      (1280, false), (768, false), (390, false), (320, false), (720, true),
    ] {
      tab.resize(width, 800)
      tab.set_printing(is_printing)
      expect tab.texts(css("tbody strong, tbody .not-yet-run"))
        == ["20 in/min", "Not yet run on this machine", "2,000 RPM"]
      expect are_figures_level(tab) and not tab.overflows_horizontally(css("html"))
    }
  })
}

test "no name pushes the feed and the speed off the printed chart" with scenarios, test_tabs {
  pasted = "1/2 in 4-flute carbide end mill, TiAlN coated, 0.030 in corner radius"
  (tool, metal, notes) = each(
    (Tool(pasted.replace(" ", "\u{a0}")), Metal("17-4 PH stainless"), SetupNotes("Flood coolant")),
    (Tool("W".repeat(80)), Metal("W".repeat(60)), SetupNotes("W".repeat(1_000))),
  )
  in_shop(shop => {
    setup = Setup { tool, metal, notes, speeds: "186000 193000 200000", feeds: "1 9999.999 10000" }
    board = shop.ann.send(Server.grids.one(shop.dale.send(Server.setup.add(setup))))
    for square in board.rows.flat_map(row => row.squares) {
      _ = shop.ann.send(Server.ratings.add(Seen.of(board.name), square.setting, :clean, ""))
    }

    fastest = MachineSetup {
      name: "W".repeat(80),
      lowest_speed: "1",
      top_speed: "200000",
      top_feed: "10000",
    }

    query = if each(false, true) { "?machine={shop.add_machine(fastest)}" } else { "" }
    tab = shop.bo.open_tab("/wall-chart{query}")
    tab.set_printing(true)
    tab.resize(720, 960)  // Letter paper, less its margins
    expect tab.texts(css("tbody strong")) == ["9999.999 in/min", "193,000 RPM"]
    expect tab.bounding_boxes(css("h1, tbody td")).all(cell => cell.x + cell.width <= 720.0)
    expect are_figures_level(tab)
  })
}

// ## The lines of the setup notes

// Changes the grid's notes, and returns where the tab then draws them.
fn box_of_notes(shop: Shop, tab: BrowserTab, notes: SetupNotes) -> BoundingBox {
  shop.change_grid(Setup { ..shop.setup, notes }, is_confirmed: true)
  wait(2s)
  tab.bounding_box(css(".setup-notes, .notes"))
}

// A desk, a phone, and letter paper less its margins. Each has its width, and whether it's printed.
const media = [(1280, false), (390, false), (720, true)]

test "the wall chart doesn't join two lines of notes into a deeper cut" with scenarios, test_tabs {
  set_time_limit(120s)
  in_shop_with_machines((shop, _) => {
    tab = shop.ann.open_tab("/wall-chart")
    for (width, is_printing) in media {
      tab.resize(width, 800)
      tab.set_printing(is_printing)
      one_line = box_of_notes(shop, tab, "1/2 stepover")
      two_lines = box_of_notes(shop, tab, "Depth 1\n1/2 stepover")
      expect (two_lines.width - one_line.width).abs() < 1.0
      expect two_lines.height >= 2.0 * one_line.height
      expect tab.texts(css("tbody strong")) == ["40 in/min", "4,000 RPM"] and are_figures_level(tab)
    }
  })
}

test "wherever notes are shown, they take as many lines as were typed" with scenarios, test_tabs {
  set_time_limit(120s)
  (is_chart, line_end) = (each(true, false), each("\n", "\r\n"))
  in_shop_with_machines((shop, _) => {
    tab = shop.ann.open_tab(if is_chart { "/wall-chart" } else { shop.address() })
    for (width, is_printing) in media {
      tab.resize(width, 800)
      tab.set_printing(is_printing)
      first_line = box_of_notes(shop, tab, "Dry").height
      each_further = box_of_notes(shop, tab, "Dry{line_end}Dry").height - first_line
      expect each_further >= first_line
      for notes in ["1\n2\n3", "Dry\n\n \n1/2", "Dry\n".repeat(30) + "Dry"] {
        height = box_of_notes(shop, tab, notes.replace("\n", line_end)).height
        expect ((height - first_line) / each_further).round() == F64(notes.lines().size - 1)
      }
    }
  })
}

// ## Its time, and what it says when it can't be brought up to date

const before_damage: List<Text> = ["40 in/min", "4,000 RPM"]
const after_damage: List<Text> = ["20 in/min", "2,000 RPM"]

// `time` is a time of day, such as "9:41 AM".
data Sheet { advice: List<Text>, time: Text?, has_warning: Bool }

// The chart has to read the same on the screen and in print.
fn sheet_on(tab: BrowserTab) -> Sheet {
  on_screen = read_sheet(tab)
  expect print_sheet(tab) == on_screen
  on_screen
}

fn print_sheet(tab: BrowserTab) -> Sheet {
  tab.set_printing(true)
  printed = read_sheet(tab)
  tab.set_printing(false)
  printed
}

fn read_sheet(tab: BrowserTab) -> Sheet {
  words = tab.texts(css("main")).join(" ")
  Sheet {
    advice: tab.texts(css("tbody strong")),
    time: words.cut_text("as of Mar 1, 2027, ").1.map(rest => Text(rest.cut('.').0)),
    has_warning: words.contains("may be out of date"),
  }
}

test "a chart that's opened offline has a warning and no time, until it catches up"
    with scenarios, test_tabs {
  set_time_limit(120s)
  in_shop_with_machines((shop, _) => {
    tab = shop.ann.open_tab("/")
    wait(1m)
    tab.set_network(:offline)
    wait(10m)
    _ = shop.rate(shop.bo, 4000, 40, :damaging)
    wait(30m)
    tab.click("Wall chart")
    wait(1m)
    expect sheet_on(tab) == Sheet { advice: before_damage, time: none, has_warning: true }

    tab.set_network(:ok)
    wait(20s)
    expect sheet_on(tab) == Sheet { advice: after_damage, time: "9:42 AM", has_warning: false }
  })
}

test "going Back to the chart while offline doesn't give old advice a new time"
    with scenarios, test_tabs {
  set_time_limit(120s)
  in_shop_with_machines((shop, _) => {
    tab = shop.ann.open_tab("/wall-chart")
    tab.click("Logbook")
    wait(2m)
    _ = shop.rate(shop.bo, 4000, 40, :damaging)
    wait(1s)
    tab.set_network(:offline)
    wait(1m)
    tab.back()
    expect sheet_on(tab) == Sheet { advice: before_damage, time: none, has_warning: true }

    tab.close()
    wait(38m)
    online = shop.dale.open_tab("/wall-chart")
    expect online.texts(css("hgroup p"))
      == ["Recommended settings as of Mar 1, 2027, 9:41 AM. A new rating can change them."]
    expect sheet_on(online) == Sheet { advice: after_damage, time: "9:41 AM", has_warning: false }
  })
}

test "an open chart that's cut off keeps its time, and a warning that can't be dismissed"
    with scenarios, test_tabs {
  set_time_limit(120s)
  in_shop_with_machines((shop, _) => {
    tab = shop.ann.open_tab("/wall-chart")
    wait(1m)
    scenarios.kill()
    wait(1m)
    tab.click("Dismiss")
    expect sheet_on(tab) == Sheet { advice: before_damage, time: "9:00 AM", has_warning: true }

    scenarios.start([])
    wait(40s)
    expect sheet_on(tab) == Sheet { advice: before_damage, time: "9:02 AM", has_warning: false }
  })
}

// ## Any run of ratings, outages and moves between screens

type Connection = working | offline | loses_news | loses_advice
type Move = stay | to_list | to_chart | back

// What happens at the start of one minute, in this order.
data Minute { changes_advice: Bool, connection: Connection, move: Move }

test "the chart's time is one at which its advice was current, and stale advice has a warning" (
  minutes: [Minute; 3],
) with scenarios, test_tabs {
  set_time_limit(5m)
  in_shop_with_machines((shop, _) => {
    tab = shop.ann.open_tab("/wall-chart")
    tab.click("Grids")
    var damage: Text? = none, links_followed = 1
    var advice_at = Map<Text, List<Text>>()
    advice_at["9:00 AM"] = before_damage
    wait(1m)
    for index, minute in minutes {
      if minute.changes_advice and damage.take() is some(id) {
        shop.bo.send(Server.ratings.withdraw(id))
      } else if minute.changes_advice {
        damage = shop.rate(shop.bo, 4000, 40, :damaging)
      }

      current = if damage is none { before_damage } else { after_damage }
      advice_at["9:0{index + 1} AM"] = current
      connect(tab, minute.connection)
      is_on_chart = tab.address() == "/wall-chart"
      match minute.move {
        :to_list if is_on_chart => {
          tab.click("Grids")
          links_followed += 1
        }
        :to_chart if not is_on_chart => {
          tab.click("Wall chart")
          links_followed += 1
        }
        :back if links_followed > 0 => {
          tab.back()
          links_followed -= 1
        }
        else => {}
      }

      // The page may not have heard from the server yet, but a printed sheet is there to stay.
      (at_once, printed) = (read_sheet(tab), print_sheet(tab))
      if not printed.advice.is_empty() { expect printed.time is not none or printed.has_warning }
      wait(1m)
      later = sheet_on(tab)
      for sheet in [at_once, printed, copy later] {
        if sheet.time is some(time) { expect advice_at.get(time) == sheet.advice }
      }

      if tab.title() != "Wall chart" { continue }
      expect later.advice == current or later.has_warning
      if minute.connection is :offline { expect later.has_warning }
      if minute.connection is :working { expect later.time is not none and not later.has_warning }
    }
  })
}

fn connect(tab: BrowserTab, connection: Connection) {
  tab.set_network(:ok)
  match connection {
    :working => {}
    :offline => tab.set_network(:offline)
    :loses_news => tab.set_network(:lost_request(every_time), only: "/_calls/live", optional: true)
    :loses_advice => {
      tab.set_network(:lost_request(every_time), only: "/_calls/grids/", optional: true)
    }
  }
}
