// The list of grids, which has a card for each.
import test_tabs { css }
import server/scenarios
import ./ratings
import ./setup { Setup }
import ./shop { end_mill, in_shop }

test "each card has its grid's picture, recommendation and first lead" with scenarios, test_tabs {
  in_shop(shop => {
    _ = shop.dale.send(Server.setup.add(Setup { ..end_mill, tool: "Tap", metal: "aluminum" }))
    shop.paint(shop.ann, ["....r", "d....", "cc...", "ccc..", ".c...", "....."])
    shop.ann.send(Server.ratings.withdraw(shop.rate(shop.ann, 5000, 5, :rough)))

    tab = shop.bo.open_tab("/")
    expect tab.texts(css(".names h2")) == ["Tap", "End mill"]
    expect tab.texts(css(".names small")) == ["0 of 30 squares tried", "8 of 30 squares tried"]
    expect tab.texts(css(".advice p")) == [
      "No recommendation yet",
      "10 in/min at 2,000 RPM",
      "2 more clean runs would allow 15 in/min",
    ]
    for (tile, x, y) in [("recommended", 10, 30), ("damaging", 0, 10), ("rough", 40, 0)] {
      expect tab.attribute(css("rect.is-{tile}"), "x") == "{x}"
      expect tab.attribute(css("rect.is-{tile}"), "y") == "{y}"
    }
  })
}

test "a search looks at tools and metals, and retired grids are set apart"
    with scenarios, test_tabs {
  in_shop(shop => {
    _ = shop.dale.send(Server.setup.add(Setup { ..end_mill, tool: "Drill" }))
    _ = shop.dale.send(Server.setup.add(Setup { ..end_mill, tool: "Drill", metal: "Steel" }))
    shop.dale.send(Server.setup.set_retired(shop.grid_id, true))

    tab = shop.bo.open_tab("/")
    in_use = css("main > .cards .names p")
    expect tab.texts(in_use) == ["Brass", "Steel"] and tab.is_visible("1 retired grid")
    tab.type("Find a tool or a metal", "steel DRI")
    expect tab.texts(in_use) == ["Steel"] and not tab.is_visible("1 retired grid")
    tab.type("Find a tool or a metal", "mill")
    expect tab.is_visible("No grid in use matches.") and tab.is_visible("1 retired grid")
  })
}
