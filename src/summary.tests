import calls { Seen }
import test_tabs { BoundingBox, BrowserTab, css, wait }
import server/scenarios
import ./machine_setup { MachineSetup }
import ./setup { Setup }
import ./shop { Shop, end_mill, in_shop, in_shop_with_machines }
import ./state { Metal, SetupNotes, Tool }
import ./grids
import ./ratings

test "each card has its grid's picture, recommendation and first lead" with scenarios, test_tabs {
  in_shop(shop => {
    _ = shop.dale.send(Server.setup.add(Setup { ..end_mill, tool: "Tap", metal: "aluminum" }))
    shop.paint(shop.ann, ["....r", "d....", "cc...", "ccc..", ".c...", "....."])
    shop.ann.send(Server.ratings.withdraw(shop.rate(shop.ann, 5000, 5, :rough)))

    tab = shop.bo.open_tab("/")
    expect tab.texts(css(".names h2")) == ["Tap", "End mill"]
    expect tab.texts(css(".names small")) == ["0 of 30 squares tried", "8 of 30 squares tried"]
    expect tab.texts(css(".advice p")) == [
      "No recommendation yet",
      "10 in/min at 2,000 RPM",
      "2 more clean runs would allow 15 in/min",
    ]
    for (tile, x, y) in [("recommended", 10, 30), ("damaging", 0, 10), ("rough", 40, 0)] {
      expect tab.attribute(css("rect.is-{tile}"), "x") == "{x}"
      expect tab.attribute(css("rect.is-{tile}"), "y") == "{y}"
    }
  })
}

test "a search looks at tools and metals, and retired grids are set apart"
    with scenarios, test_tabs {
  in_shop(shop => {
    _ = shop.dale.send(Server.setup.add(Setup { ..end_mill, tool: "Drill" }))
    _ = shop.dale.send(Server.setup.add(Setup { ..end_mill, tool: "Drill", metal: "Steel" }))
    shop.dale.send(Server.setup.set_retired(shop.grid_id, true))

    tab = shop.bo.open_tab("/")
    in_use = css("main > .cards .names p")
    expect tab.texts(in_use) == ["Brass", "Steel"] and tab.is_visible("1 retired grid")
    tab.type("Find a tool or a metal", "steel DRI")
    expect tab.texts(in_use) == ["Steel"] and not tab.is_visible("1 retired grid")
    tab.type("Find a tool or a metal", "mill")
    expect tab.is_visible("No grid in use matches.") and tab.is_visible("1 retired grid")
  })
}

test "the wall chart has each recommendation, and drops one that's lost" with scenarios, test_tabs {
  in_shop(shop => {
    _ = shop.dale.send(Server.setup.add(Setup { ..end_mill, tool: "Drill" }))
    retired = shop.dale.send(Server.setup.add(Setup { ..end_mill, tool: "Tap" }))
    shop.dale.send(Server.setup.set_retired(retired, true))
    shop.paint(shop.ann, [".....", ".....", ".....", "..c..", ".ccc.", "..c.."])

    tab = shop.bo.open_tab("/wall-chart")
    expect tab.texts(css("tbody a, tbody strong, .setup-notes"))
      == ["End mill", "7.5 in/min", "3,000 RPM", "Flood coolant"]
    expect tab.is_visible("Not listed: 1 grid with no recommendation yet.")

    wait(2h)
    before = tab.texts(css("hgroup p"))
    _ = shop.rate(shop.ann, 4000, 7.5, :rough)
    wait(2s)
    expect tab.is_visible("No grid has a recommendation yet.")
    expect tab.texts(css("hgroup p")) != before
  })
}

fn are_figures_level(tab: BrowserTab) -> Bool {
  tab.bounding_boxes(css("tbody strong")) is [feed, speed] and (feed.y - speed.y).abs() < 0.5
}

test "a feed that's not yet run is level with its speed, on any screen and in print"
    with scenarios, test_tabs {
  set_time_limit(120s)
  in_shop_with_machines((shop, ids) => {
    tab = shop.ann.open_tab("/wall-chart?machine={ids.knee_mill}")
    for (width, is_printing) in [
      (1280, false), (768, false), (390, false), (320, false), (720, true),
    ] {
      tab.resize(width, 800)
      tab.set_printing(is_printing)
      expect tab.texts(css("tbody strong, tbody .not-yet-run"))
        == ["20 in/min", "Not yet run on this machine", "2,000 RPM"]
      expect are_figures_level(tab) and not tab.overflows_horizontally(css("html"))
    }
  })
}

test "no name pushes the feed and the speed off the printed chart" with scenarios, test_tabs {
  pasted = "1/2 in 4-flute carbide end mill, TiAlN coated, 0.030 in corner radius"
  (tool, metal, notes) = each(
    (Tool(pasted.replace(" ", "\u{a0}")), Metal("17-4 PH stainless"), SetupNotes("Flood coolant")),
    (Tool("W".repeat(80)), Metal("W".repeat(60)), SetupNotes("W".repeat(1_000))),
  )
  in_shop(shop => {
    setup = Setup { tool, metal, notes, speeds: "186000 193000 200000", feeds: "1 9999.999 10000" }
    board = shop.ann.send(Server.grids.one(shop.dale.send(Server.setup.add(setup))))
    for square in board.rows.flat_map(row => row.squares) {
      _ = shop.ann.send(Server.ratings.add(Seen.of(board.name), square.setting, :clean, ""))
    }

    fastest = MachineSetup {
      name: "W".repeat(80),
      lowest_speed: "1",
      top_speed: "200000",
      top_feed: "10000",
    }

    query = if each(false, true) { "?machine={shop.add_machine(fastest)}" } else { "" }
    tab = shop.bo.open_tab("/wall-chart{query}")
    tab.set_printing(true)
    tab.resize(720, 960)  // Letter paper, less its margins
    expect tab.texts(css("tbody strong")) == ["9999.999 in/min", "193,000 RPM"]
    expect tab.bounding_boxes(css("h1, tbody td")).all(cell => cell.x + cell.width <= 720.0)
    expect are_figures_level(tab)
  })
}

// ## The lines of the setup notes

// Changes the grid's notes, and returns where the tab then draws them.
fn box_of_notes(shop: Shop, tab: BrowserTab, notes: SetupNotes) -> BoundingBox {
  shop.change_grid(Setup { ..shop.setup, notes }, is_confirmed: true)
  wait(2s)
  tab.bounding_box(css(".setup-notes, .notes"))
}

// A desk, a phone, and letter paper less its margins. Each has its width, and whether it's printed.
const media = [(1280, false), (390, false), (720, true)]

test "the wall chart doesn't join two lines of notes into a deeper cut" with scenarios, test_tabs {
  set_time_limit(120s)
  in_shop_with_machines((shop, _) => {
    tab = shop.ann.open_tab("/wall-chart")
    for (width, is_printing) in media {
      tab.resize(width, 800)
      tab.set_printing(is_printing)
      one_line = box_of_notes(shop, tab, "1/2 stepover")
      two_lines = box_of_notes(shop, tab, "Depth 1\n1/2 stepover")
      expect (two_lines.width - one_line.width).abs() < 1.0
      expect two_lines.height >= 2.0 * one_line.height
      expect tab.texts(css("tbody strong")) == ["40 in/min", "4,000 RPM"] and are_figures_level(tab)
    }
  })
}

test "wherever notes are shown, they take as many lines as were typed" with scenarios, test_tabs {
  set_time_limit(120s)
  (is_chart, line_end) = (each(true, false), each("\n", "\r\n"))
  in_shop_with_machines((shop, _) => {
    tab = shop.ann.open_tab(if is_chart { "/wall-chart" } else { shop.address() })
    for (width, is_printing) in media {
      tab.resize(width, 800)
      tab.set_printing(is_printing)
      first_line = box_of_notes(shop, tab, "Dry").height
      each_further = box_of_notes(shop, tab, "Dry{line_end}Dry").height - first_line
      expect each_further >= first_line
      for notes in ["1\n2\n3", "Dry\n\n \n1/2", "Dry\n".repeat(30) + "Dry"] {
        height = box_of_notes(shop, tab, notes.replace("\n", line_end)).height
        expect ((height - first_line) / each_further).round() == F64(notes.lines().size - 1)
      }
    }
  })
}
