import test_tabs { css }
import server/scenarios
import ./shop { end_mill, in_shop }
import ./grids

test "a foreman previews a grid and creates it" with scenarios, test_tabs {
  in_shop(shop => {
    tab = shop.dale.open_tab("/")
    tab.click("New grid")
    tab.type("Tool", " Drill ")
    tab.type("Metal", "Aluminum")
    tab.type("Spindle speeds (RPM)", "900 to 1,800 by 300")
    tab.type("Feed rates (in/min)", "2, 4")
    tab.click("Create grid")
    expect tab.texts(css(".field-error"))
      == ["List at least 3, so that one has a neighbor on each side."]

    tab.type("Feed rates (in/min)", "2, 4, 2.5")
    expect tab.texts(css(".preview th")) == ["4", "2.5", "2", "900", "1,200", "1,500", "1,800"]
    expect tab.is_visible("12 squares, of which 2 could be recommended")
    tab.click("Create grid")
    expect tab.texts(css("h1")) == ["Drill in Aluminum"]
    expect shop.ann.send(Server.grids.list()).map(grid => grid.name.tool) == ["Drill", "End mill"]
  })
}

test "a tool and a metal have one grid, however they're typed" with scenarios {
  in_shop(shop => {
    twin = Setup { ..end_mill, tool: " END  mill", metal: "brass" }
    expect shop.dale.send(Server.setup.add(twin)) fails e
      and e.message == "There's already a grid for End mill in Brass."
    _ = shop.dale.send(Server.setup.add(Setup { ..end_mill, metal: "Bronze" }))
    known = shop.dale.send(Server.setup.known_names())
    expect known == KnownNames { tools: ["End mill"], metals: ["Brass", "Bronze"] }
  })
}

test "a machinist can't set up a grid" with scenarios, test_tabs {
  in_shop(shop => {
    tab = shop.ann.open_tab("/")
    expect not tab.is_visible("New grid")
    tab.visit("/new-grid")
    expect not tab.is_visible("Create grid")
    expect shop.ann.send(Server.setup.add(Setup { ..end_mill, metal: "Bronze" })) fails e
      and e.kind is :forbidden
  })
}
