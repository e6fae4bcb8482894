// Picking a machine, and what the screens then show.
import test_tabs { BrowserTab, css, wait }
import server/scenarios
import ./board { at }
import ./machine_setup { MachineSetup }
import ./setup { Setup }
import ./shop { in_shop, in_shop_with_machines, knee_mill, picture_on }

const mills_best = "20 in/min at 2,000 RPM"
const shops_best = "40 in/min at 4,000 RPM"
const mark = "Not yet run on this machine"

// Returns it with its mark, from a grid's screen or the list of grids.
fn recommendation_on(tab: BrowserTab) -> List<Text> {
  tab.texts(css(".figures, .best, .not-yet-run"))
}

fn wall_chart_on(tab: BrowserTab) -> List<Text> {
  tab.texts(css("h1, .limits, tbody strong, .not-yet-run"))
}

test "a shop with no machines has nothing to pick" with scenarios, test_tabs {
  in_shop(shop => {
    for address in ["/", shop.address(selected: at(2000, 10)), "/wall-chart"] {
      tab = shop.ann.open_tab(address)
      expect tab.count(css(".machine-picker, .panel select")) == 0
    }
  })
}

test "the choice lasts, goes with a link, and affects nobody else" with scenarios, test_tabs {
  set_time_limit(120s)
  in_shop_with_machines((shop, _) => {
    tab = shop.ann.open_tab("/")
    expect tab.texts(css("option")) == ["Whole shop", "Knee mill", "Router", "VMC"]
    expect recommendation_on(tab) == [shops_best]
    tab.type("Advice for", "Knee mill")
    expect recommendation_on(tab) == [mills_best, mark]
    cards_link = tab.attribute("End mill in Brass", "href") else panic("a card has a link")
    tab.click("End mill in Brass")
    expect recommendation_on(tab) == [mills_best, mark]
    tab.reload()
    expect recommendation_on(tab) == [mills_best, mark]
    expect tab.count(css(".leads li")) == 2 and tab.count(css(".square.is-lead")) == 3

    expect recommendation_on(shop.open_grid(shop.bo)) == [shops_best]
    for copied in [tab.address(), cards_link] {
      expect recommendation_on(shop.bo.open_tab(copied)) == [mills_best, mark]
    }

    tab.click("Logbook")
    tab.click("Only mine")
    tab.reload()
    tab.click("Wall chart")
    tab.set_printing(true)
    expect wall_chart_on(tab) == [
      "Wall chart for Knee mill",
      "60 to 3,000 RPM, up to 40 in/min",
      "20 in/min",
      mark,
      "2,000 RPM",
    ]
    expect tab.is_visible(css("h1")) and tab.is_visible(css(".limits")) and tab.is_visible(mark)
    expect not tab.is_visible("Advice for")
    tab.set_printing(false)
    tab.type("Advice for", "Whole shop")
    expect wall_chart_on(tab) == ["Wall chart", "40 in/min", "4,000 RPM"]
    expect tab.address() == "/wall-chart"
  })
}

test "the latest choice outlasts Back, Forward and an edit of the grid" with scenarios, test_tabs {
  in_shop_with_machines((shop, _) => {
    tab = shop.dale.open_tab("/?search=end+mill")
    if each(false, true) { tab.type("Advice for", "VMC") }
    tab.click("End mill in Brass")
    expect recommendation_on(tab) == [shops_best]
    tab.type("Advice for", "Knee mill")
    tab.back()
    wait(2s)
    expect recommendation_on(tab) == [mills_best, mark]
      and tab.value("Find a tool or a metal") == "end mill"
    tab.type("Advice for", "Router")
    tab.forward()
    wait(2s)
    expect recommendation_on(tab) == [shops_best, mark]
    tab.click("Edit grid")
    tab.click("Save grid")
    tab.click("Show whole grid")
    tab.click("10 in/min at 1,000 RPM: untried, out of reach")
    tab.reload()
    expect recommendation_on(tab) == [shops_best, mark] and tab.count(css(".panel")) == 1
  })
}

test "the picker doesn't name a machine until its advice has come" with scenarios, test_tabs {
  in_shop_with_machines((shop, ids) => {
    tab = shop.open_grid(shop.ann)
    tab.set_network(:late_request(5s), only: "grids/one")
    tab.type("Advice for", "Knee mill")
    expect tab.value("Advice for") == "" and recommendation_on(tab) == [shops_best]
    wait(20s)
    expect tab.value("Advice for") == ids.knee_mill and recommendation_on(tab) == [mills_best, mark]
  })
}

test "a picked machine that's retired or deleted gets no advice" with scenarios, test_tabs {
  set_time_limit(120s)
  (is_deleted, news) = each((false, "Knee mill has been retired."), (true, "has been deleted."))
  in_shop_with_machines((shop, ids) => {
    paths = ["/", shop.address(), "/wall-chart"]
    tabs = paths.map(path => shop.ann.open_tab("{path}?machine={ids.knee_mill}"))
    if is_deleted { shop.delete_machine(ids.knee_mill) } else { shop.retire_machine(ids.knee_mill) }
    wait(3s)
    advice = ".figures, .best, .lead, .leads, tbody strong, rect.is-recommended"
    marked_squares = ".square.is-recommended, .square.is-lead, .square.has-room"
    for tab in tabs {
      expect tab.has_text(css(".gone"), news)
      expect tab.count(css(advice)) == 0 and tab.count(css(marked_squares)) == 0
    }

    expect picture_on(tabs[1]) == ["...c.", "..ccc", ".c.c.", "ccc..", ".c..."]
    if is_deleted {
      tabs[1].type("Advice for", "Whole shop")
      expect recommendation_on(tabs[1]) == [shops_best]
    } else {
      shop.dale.send(Server.machine_setup.set_retired(ids.knee_mill, false))
      wait(3s)
      for tab in tabs[..2] { expect recommendation_on(tab) == [mills_best, mark] }
    }
  })
}

test "the whole shop can still be picked once the only machine is deleted"
    with scenarios, test_tabs {
  in_shop(shop => {
    id = shop.add_machine(knee_mill)
    shop.delete_machine(id)
    tab = shop.ann.open_tab("/?machine={each(copy id, "a%26b%2F%3F%23%20")}")
    tab.click("End mill in Brass")
    expect tab.count(css(".gone")) == 1
    tab.type("Advice for", "Whole shop")
    expect tab.count(css(".gone, select")) == 0 and tab.is_visible("No recommendation yet")
  })
}

test "a link that picks a retired machine says only what a square is" with scenarios, test_tabs {
  in_shop_with_machines((shop, ids) => {
    shop.retire_machine(ids.knee_mill)
    tab = shop.open_grid(shop.ann, machine_id: ids.knee_mill, selected: at(2000, 20))
    expect tab.count(css(".square")) == 25
    expect tab.texts(css(".recommendation > *"))
      == ["No advice", "The machine that was picked is no longer in use."]
    expect tab.texts(css(".standing")) == ["It's clean."]
    expect tab.value("Machine (optional)") == ids.knee_mill
    expect tab.texts(css(".panel option")) == ["None", "Router", "VMC", "Knee mill (retired)"]
  })
}

test "a rating's links open its square on a retired grid, and keep the picked machine"
    with scenarios, test_tabs {
  in_shop_with_machines((shop, ids) => {
    reamer = Setup { ..shop.setup, tool: "Reamer", feeds: "5, 7.5, 10" }
    first = shop.add_grid(reamer)
    _ = first.rate(shop.bo, 2000, 7.5, :damaging)
    fresh = first.replace_grid(reamer)
    tab = fresh.open_grid(shop.ann, machine_id: ids.knee_mill, selected: at(2000, 7.5))
    if each(false, true) {
      tab.click("From another grid")
    } else {
      tab.click("Logbook")
      tab.click("7.5 in/min at 2,000 RPM")
    }

    expect tab.address().starts_with(first.address()) and tab.is_visible("Retired")
    expect tab.texts(css(".panel h2")) == ["7.5 in/min at 2,000 RPM"]
    expect tab.value("Advice for") == ids.knee_mill and tab.count(css(".square")) == 9
  })
}

test "the rating form starts with the picked machine" with scenarios, test_tabs {
  in_shop_with_machines((shop, ids) => {
    tab = shop.open_grid(shop.ann, selected: at(3000, 30))
    expect tab.value("Machine (optional)") == ""
    tab.click("Clean")
    tab.type("Advice for", "Knee mill")
    tab.click("Save rating")
    expect recommendation_on(tab) == ["30 in/min at 3,000 RPM"]

    tab.click("Clean")
    tab.type("Machine (optional)", "None")
    tab.click("Save rating")
    expect tab.value("Machine (optional)") == ids.knee_mill

    shop.retire_machine(ids.knee_mill)
    wait(2s)
    tab.click("Clean")
    tab.click("Save rating")
    expect tab.has_text(css(".field-error"), "Knee mill has been retired")
    expect shop.ratings_at(3000, 30).map(it => it.machine) == [none, some("Knee mill")]
  })
}

// ## What's out of reach

test "a square out of reach is marked, and keeps its color and its ratings"
    with scenarios, test_tabs {
  in_shop_with_machines((shop, ids) => {
    _ = shop.rate(shop.ann, 4000, 30, :rough, machine_id: ids.router)
    tab = shop.open_grid(shop.bo)
    whole_shop = picture_on(tab)
    expect tab.count(css(".out-of-reach")) == 0
    tab.type("Advice for", "Knee mill")
    tab.click("Show whole grid")
    expect picture_on(tab) == whole_shop and tab.texts(css(".matrix .count")) == ["2"]
    expect tab.count(css(".square.out-of-reach")) == 13
    tab.click("30 in/min at 4,000 RPM: rough, out of reach")
    expect tab.is_visible("Out of reach for this machine.")
    expect tab.texts(css(".history .machine")) == ["on Router", "on VMC"]

    tab.click("Grids")
    expect tab.count(css(".thumbnail .out-of-reach")) == 13
    expect tab.count(css(".thumbnail rect.is-rough + .out-of-reach")) == 1
    expect tab.count(css(".thumbnail rect[y='0'] + .out-of-reach")) == 5
  })
}

test "the screen says when a machine's limits leave it no lead or no recommendation"
    with scenarios, test_tabs {
  in_shop_with_machines((shop, ids) => {
    _ = shop.rate(shop.ann, 3000, 30, :clean, machine_id: ids.knee_mill)
    tab = shop.open_grid(shop.bo)
    tab.type("Advice for", "Knee mill")
    expect tab.texts(css(".leads p"))
      == ["There's no lead because of this machine's limits: 60 to 3,000 RPM, up to 40 in/min."]

    _ = shop.rate(shop.ann, 4000, 30, :rough, machine_id: ids.router)
    tab.type("Advice for", "Router")
    expect tab.is_visible("Its limits rule out every square that has room for error.")
    expect tab.has_text(css(".leads"), "because of this machine's limits")
    tab.click("Grids")
    expect tab.texts(css(".advice p")) == ["No recommendation for this machine"]
    tab.click("Wall chart")
    expect tab.is_visible("No grid has a recommendation for this machine.")
  })
}

test "a machine that's too slow for any recommendation is told why" with scenarios, test_tabs {
  in_shop_with_machines((shop, _) => {
    drill = shop.add_grid(Setup { ..shop.setup, tool: "Drill" })
    press = shop.add_machine(MachineSetup { ..knee_mill, name: "Drill press", top_speed: "1,500" })
    for (grid, lacking) in [(copy shop, "room for error"), (drill, "four neighbors")] {
      tab = grid.open_grid(shop.ann, machine_id: press)
      expect tab.count(css(".square")) == 4
      expect tab.texts(css(".recommendation > *, .leads p")) == [
        "No recommendation for this machine",
        "Its limits rule out every square that has {lacking}.",
        "There's no lead because of this machine's limits: 60 to 1,500 RPM, up to 40 in/min.",
      ]
    }
  })
}

test "the limits are blamed just when they're in the way" with scenarios, test_tabs {
  untried: List<Str> = []
  at_the_ceiling: List<Str> = [".c...", "ccc..", ".c..."]
  under_chatter: List<Str> = [".....", "rrrrr", ".c...", "ccc..", ".c..."]
  only_fast_spindles: List<Str> = [".....", ".....", "....c"]
  (picture, top_speed, top_feed, heading, why) = each(
    (at_the_ceiling, "5000", "26", "Recommended", "A foreman can add faster feeds."),
    (at_the_ceiling, "5000", "25", "Recommended", "this machine's limits"),
    (at_the_ceiling, "5000", "20", "Recommended", "this machine's limits"),
    (under_chatter, "5000", "15", "Recommended", "Nothing untried near the clean squares"),
    (under_chatter, "5000", "14", "Recommended", "this machine's limits"),
    (only_fast_spindles, "3000", "25", "No recommendation yet", "this machine's limits"),
    (untried, "2000", "25", "No recommendation yet", "Start near the tool maker's setting."),
    (untried, "1999", "25", "No recommendation for this machine", "this machine's limits"),
  )
  in_shop(shop => {
    shop.paint(shop.ann, picture)
    id = shop.add_machine(MachineSetup { ..knee_mill, top_speed, top_feed })
    tab = shop.open_grid(shop.bo, machine_id: id)
    expect tab.texts(css(".recommendation h2")) == [heading] and tab.has_text(css(".leads"), why)
  })
}

// ## Small screens

test "the top bar still fits on a tablet, and the rating form on a phone"
    with scenarios, test_tabs {
  set_time_limit(120s)
  in_shop_with_machines((shop, ids) => {
    tab = shop.open_grid(shop.dale, machine_id: ids.knee_mill)
    tab.resize(768, 1024)
    sign_out = tab.bounding_box("Sign out")
    expect sign_out.x + sign_out.width <= 768.0
    expect not tab.bounding_box("People").overlaps(tab.bounding_box("Your account"))

    tab.resize(390, 800)
    tab.click("Show whole grid")
    tab.click("40 in/min at 4,000 RPM: clean, with room for error, out of reach")
    wait(1s)
    save = tab.bounding_box("Save rating")
    expect save.y + save.height <= tab.bounding_box(css("nav")).y
  })
}
