import test_tabs { css, wait }
import server/scenarios
import ../share/verdicts { Verdict }
import ./board { at }
import ./shop { Shop, end_mill, in_shop, in_shop_with, picture_on, three_by_three }
import ./grids
import ./ratings

test "a foreman previews a grid and creates it" with scenarios, test_tabs {
  in_shop(shop => {
    tab = shop.dale.open_tab("/")
    tab.click("New grid")
    tab.type("Tool", " Drill ")
    tab.type("Metal", "Aluminum")
    tab.type("Spindle speeds (RPM)", "900 to 1,800 by 300")
    tab.type("Feed rates (in/min)", "2, 4")
    tab.click("Create grid")
    expect tab.texts(css(".field-error"))
      == ["List at least 3, so that one has a neighbor on each side."]

    tab.type("Feed rates (in/min)", "2, 4, 2.5")
    expect tab.texts(css(".preview th")) == ["4", "2.5", "2", "900", "1,200", "1,500", "1,800"]
    expect tab.is_visible("12 squares, of which 2 could be recommended")
    tab.click("Create grid")
    expect tab.texts(css("h1")) == ["Drill in Aluminum"]
    expect shop.ann.send(Server.grids.list()).grids.map(grid => grid.name.tool)
      == ["Drill", "End mill"]
  })
}

test "a tool and a metal have one grid, however they're typed" with scenarios {
  in_shop(shop => {
    twin = Setup { ..end_mill, tool: " END  mill", metal: "brass" }
    expect shop.dale.send(Server.setup.add(twin)) fails e
      and e.message == "There's already a grid for End mill in Brass."
    _ = shop.dale.send(Server.setup.add(Setup { ..end_mill, metal: "Bronze" }))
    known = shop.dale.send(Server.setup.known_names())
    expect known == KnownNames { tools: ["End mill"], metals: ["Brass", "Bronze"] }
  })
}

test "a name that's pasted with another kind of space doesn't make a second grid" with scenarios {
  in_shop(shop => {
    for space in ["\u{a0}", "\u{2009}", " \u{3000} ", "\t"] {
      expect shop.dale.send(Server.setup.add(Setup { ..end_mill, tool: "End{space}mill" })) fails e
        and e.message == "There's already a grid for End mill in Brass."
    }

    // A space that's missing altogether can change a size.
    _ = shop.dale.send(Server.setup.add(Setup { ..end_mill, tool: "1 1/16 drill" }))
    _ = shop.dale.send(Server.setup.add(Setup { ..end_mill, tool: "11/16 drill" }))
  })
}

test "a curly inch mark or an invisible character doesn't make a second grid" with scenarios {
  tool: Text = each(
    "1/2” T-slot cutter",
    "1/2\" T–slot cutter",
    "1/2\" T-slot cut\u{ad}ter",
    "1/2\" T-slot cutter\u{200b}",
  )
  in_shop(shop => {
    _ = shop.dale.send(Server.setup.add(Setup { ..end_mill, tool: "1/2\" T-slot cutter" }))
    expect shop.dale.send(Server.setup.add(Setup { ..end_mill, tool })) fails e
      and e.message == "There's already a grid for 1/2\" T-slot cutter in Brass."
  })
}

test "a machinist can't set up a grid" with scenarios, test_tabs {
  in_shop(shop => {
    tab = shop.ann.open_tab("/")
    expect not tab.is_visible("New grid")
    tab.visit("/new-grid")
    expect not tab.is_visible("Create grid")
    expect shop.ann.send(Server.setup.add(Setup { ..end_mill, metal: "Bronze" })) fails e
      and e.kind is :forbidden
  })
}

// ## Changing a grid

test "ratings keep their speed and feed when the grid changes around them"
    with scenarios, test_tabs {
  in_shop(shop => {
    shop.paint(shop.ann, [".....", ".....", ".c...", "cccd.", ".c...", "....."])
    tab = shop.open_grid(shop.dale)
    expect tab.texts(css(".figures")) == ["10 in/min at 2,000 RPM"]
    tab.click("Edit grid")
    expect tab.attribute("Metal", "readonly") is not none
    tab.type("Spindle speeds (RPM)", "500, 1000, 2000, 3000, 4000")
    tab.type("Feed rates (in/min)", "7.5, 10, 12, 15")
    tab.click("Save grid")
    expect picture_on(tab) == ["..c..", ".....", ".cccd", "..c.."]
    expect tab.is_visible("No recommendation yet")
  })
}

test "a speed or a feed can only go once its ratings are withdrawn" with scenarios {
  in_shop(shop => {
    id = shop.rate(shop.ann, 2000, 7.5, :damaging)
    expect shop.change_grid(Setup { ..end_mill, speeds: "1000, 3000, 4000" }) fails e
      and e.message == "Keep 2,000 RPM, since it has a standing rating."
    expect shop.change_grid(Setup { ..end_mill, feeds: "5, 10, 15" }) fails e
      and e.message == "Keep 7.5 in/min, since it has a standing rating."
    shop.ann.send(Server.ratings.withdraw(id))
    shop.change_grid(Setup { ..end_mill, feeds: "5, 10, 15" })
    expect shop.rate(shop.bo, 2000, 7.5, :clean) fails e
      and e.message.contains("aren't on this grid")
  })
}

test "a rated grid keeps its tool and metal" with scenarios {
  in_shop(shop => {
    _ = shop.rate(shop.ann, 2000, 10, :clean)
    for renamed in [Setup { ..end_mill, metal: "Titanium" }, Setup { ..end_mill, tool: "Drill" }] {
      expect shop.change_grid(renamed) fails e
        and e.message == "This grid has been rated, so its tool and metal can't change."
    }
  })
}

test "a rating meant for brass isn't saved once the grid is for titanium" with scenarios {
  in_shop(shop => {
    shop.change_grid(Setup { ..end_mill, metal: "Titanium" })
    expect shop.rate(shop.ann, 2000, 10, :clean) fails e and e.message.contains("changed since")
    expect shop.ratings_at(2000, 10).is_empty()
  })
}

test "an edit can't make a twin, undo another edit, or come from a machinist"
    with scenarios, test_tabs {
  in_shop(shop => {
    _ = shop.dale.send(Server.setup.add(Setup { ..end_mill, metal: "Bronze" }))
    expect shop.change_grid(Setup { ..end_mill, metal: "bronze" }) fails e
      and e.message.contains("already a grid")

    dry = Edit.of(end_mill, Setup { ..end_mill, notes: "Dry" })
    expect not shop.open_grid(shop.ann).is_visible("Edit grid")
    expect shop.ann.send(Server.setup.update(shop.grid_id, true, dry)) fails e
      and e.kind is :forbidden

    shop.change_grid(Setup { ..end_mill, notes: "Mist" })
    expect shop.dale.send(Server.setup.update(shop.grid_id, true, dry)) fails _
    expect shop.ann.send(Server.grids.one(shop.grid_id)).notes == "Mist"
  })
}

// ## Changing the notes

const question = "Change the setup notes?"

fn saved_notes(shop: Shop) -> Text { shop.ann.send(Server.grids.one(shop.grid_id)).notes }

test "the page asks before new notes inherit clean ratings" with scenarios, test_tabs {
  in_shop_with(three_by_three, shop => {
    shop.rate_five_clean(shop.ann, 2000, 20)
    tab = shop.dale.open_tab("/grids/{shop.grid_id}/edit")
    tab.type("Setup notes", "Dry")
    tab.click("Save grid")
    expect tab.is_visible(question) and saved_notes(shop) == "Flood coolant"
    expect tab.has_text(css("dialog"), "were given under the old notes, and will still count")
    expect tab.has_text(css("dialog"), "retire this grid and start a fresh one")
    tab.click("Keep editing")
    expect saved_notes(shop) == "Flood coolant" and tab.value("Setup notes") == "Dry"
    expect tab.count(css(".form-error, .field-error")) == 0

    tab.click("Save grid")
    tab.click("Change notes")
    expect tab.texts(css("hgroup .notes")) == ["Dry"]
    expect tab.texts(css(".figures")) == ["20 in/min at 2,000 RPM"]
  })
}

test "it asks nothing about a new feed, or the notes of a grid with no clean rating"
    with scenarios, test_tabs {
  in_shop_with(three_by_three, shop => {
    _ = shop.rate(shop.ann, 3000, 30, :rough)
    tab = shop.dale.open_tab("/grids/{shop.grid_id}/edit")
    tab.type("Setup notes", "Dry")
    tab.click("Save grid")
    expect tab.texts(css("hgroup .notes")) == ["Dry"]

    shop.rate_five_clean(shop.ann, 2000, 20)
    tab.click("Edit grid")
    tab.type("Feed rates (in/min)", "10, 20, 30, 40")
    tab.click("Save grid")
    expect picture_on(tab) == ["...", ".cr", "ccc", ".c."]
  })
}

type Timing = on_an_older_grid | before_the_edit | during_the_edit | while_it_is_sent
data Run { verdict: Verdict, timing: Timing, is_withdrawn: Bool }

fn Run.report_if(self, timing: Timing, shop: Shop) {
  if @timing != timing { return }
  id = shop.rate(shop.ann, 2000, 10, @verdict)
  if @is_withdrawn { shop.ann.send(Server.ratings.withdraw(id)) }
}

test "notes change under a standing clean rating just if the foreman agrees, whenever it came"
    with scenarios, test_tabs {
  set_time_limit(5m)
  run = Run {
    verdict: each(Verdict.all),
    timing: each(Timing.all),
    is_withdrawn: each(false, true),
  }

  notes: Text = each("Flood coolant", "flood coolant ", "")
  must_ask = notes != end_mill.notes
    and run.verdict is :clean
    and not run.is_withdrawn
    and run.timing != :on_an_older_grid
  declines = must_ask and each(false, true)
  in_shop(older => {
    run.report_if(:on_an_older_grid, older)
    shop = older.replace_grid(end_mill)
    run.report_if(:before_the_edit, shop)
    tab = shop.dale.open_tab("/grids/{shop.grid_id}/edit")
    tab.type("Setup notes", notes)
    tab.type("Spindle speeds (RPM)", "1000, 2000, 3000")
    run.report_if(:during_the_edit, shop)
    tab.set_network(:late_request(5s), only: "/_calls/setup/update")
    tab.click("Save grid")
    run.report_if(:while_it_is_sent, shop)
    wait(6s)

    expect tab.is_visible(question) == must_ask
    if must_ask {
      tab.click(if declines { "Keep editing" } else { "Change notes" })
    }

    wait(6s)

    board = shop.ann.send(Server.grids.one(shop.grid_id))
    if declines {
      expect board.notes == end_mill.notes and board.speeds.size == 5
      expect tab.value("Setup notes") == notes
    } else {
      expect board.notes == notes and board.speeds.size == 3
    }
  })
}

// ## Retiring and deleting

test "a retired grid keeps its colors, and gives no advice until it's back"
    with scenarios, test_tabs {
  in_shop(shop => {
    picture: List<Text> = [".....", ".....", ".c...", "cccd.", ".c...", "....."]
    shop.paint(shop.ann, picture)
    tab = shop.open_grid(shop.dale)
    tab.click("Edit grid")
    expect not tab.is_visible("Delete grid")
    tab.click("Retire grid")
    expect tab.is_visible("Retired") and picture_on(tab) == picture
    expect tab.count(css(".is-recommended.square, .is-lead.square, .figures")) == 0
    tab.click("10 in/min at 2,000 RPM: clean")
    expect not tab.is_visible("Save rating")
    expect shop.rate(shop.bo, 2000, 10, :rough) fails e and e.message.contains("has been retired")

    shop.change_grid(Setup { ..end_mill, notes: "Editing leaves it retired." }, is_confirmed: true)
    tab.click("Put back in use")
    expect tab.texts(css(".figures")) == ["10 in/min at 2,000 RPM"]
  })
}

test "a retired grid can be replaced, and its ratings withdrawn" with scenarios {
  in_shop(shop => {
    id = shop.rate(shop.ann, 2000, 10, :rough)
    shop.dale.send(Server.setup.set_retired(shop.grid_id, true))
    _ = shop.dale.send(Server.setup.add(end_mill))
    expect shop.dale.send(Server.setup.set_retired(shop.grid_id, false)) fails e
      and e.message == "There's already a grid for End mill in Brass."
    shop.ann.send(Server.ratings.withdraw(id))
  })
}

test "an old grid that's put back doesn't recommend a setting that has since done damage"
    with scenarios, test_tabs {
  in_shop(shop => {
    shop.paint(shop.ann, [".....", ".....", ".c...", "ccc..", ".c...", "....."])
    shop.dale.send(Server.setup.set_retired(shop.grid_id, true))
    id = shop.dale.send(Server.setup.add(Setup { ..end_mill, metal: "brass" }))
    fresh = Seen.of(GridName { id, tool: "End mill", metal: "brass" })
    damage = shop.bo.send(Server.ratings.add(fresh, at(2000, 10), :damaging, ""))
    shop.dale.send(Server.setup.set_retired(id, true))

    tab = shop.open_grid(shop.dale)
    tab.click("Put back in use")
    expect tab.is_visible("No recommendation yet") and picture_on(tab)[3] == "cdc.."

    shop.bo.send(Server.ratings.withdraw(damage))
    wait(2s)
    expect tab.texts(css(".figures")) == ["10 in/min at 2,000 RPM"]
  })
}

test "a foreman deletes a grid that nobody has rated" with scenarios, test_tabs {
  in_shop(shop => {
    tab = shop.dale.open_tab("/grids/{shop.grid_id}/edit")
    tab.click("Delete grid")
    tab.click("Delete")
    expect tab.is_visible("No grids yet")
    expect shop.rate(shop.ann, 2000, 10, :clean) fails e and e.kind is :not_found
  })
}

test "a grid that has ever been rated isn't deleted" with scenarios {
  in_shop(shop => {
    shop.ann.send(Server.ratings.withdraw(shop.rate(shop.ann, 2000, 10, :clean)))
    expect shop.dale.send(Server.setup.delete(Seen.of(shop.grid_name()))) fails e
      and e.message.contains("Retire it instead.")
  })
}

test "a machinist can't retire or delete a grid" with scenarios {
  in_shop(shop => {
    expect shop.ann.send(Server.setup.set_retired(shop.grid_id, true)) fails e
      and e.kind is :forbidden
    expect shop.ann.send(Server.setup.delete(Seen.of(shop.grid_name()))) fails e
      and e.kind is :forbidden
  })
}
