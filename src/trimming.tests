// A grid's screen, trimmed to the picked machine.
import test_tabs { BrowserTab, css, wait }
import server/scenarios
import ./board { at }
import ./machine_setup { MachineSetup }
import ./setup { Setup }
import ./shop { in_shop_with_machines, knee_mill, picture_on, square_at, vmc }

const mills_advice: List<Text> = [
  "20 in/min at 2,000 RPM",
  "30 in/min at 3,000 RPM",
  "30 in/min at 2,000 RPM",
]

// Returns how many squares are drawn, and how many of those are hatched.
fn squares_on(tab: BrowserTab) -> (Int, Int) {
  (tab.count(css(".square")), tab.count(css(".square.out-of-reach")))
}

// Returns the speeds from left to right, and the feeds from the top.
fn labels_on(tab: BrowserTab) -> (Text, Text) {
  (tab.texts(css(".matrix tfoot th")).join(" "), tab.texts(css(".matrix tbody th")).join(" "))
}

fn bar_on(tab: BrowserTab) -> List<Text> { tab.texts(css(".trim-bar > *")) }

// Returns the recommendation, and then each lead's target without its badge.
fn advice_on(tab: BrowserTab) -> List<Text> {
  tab.texts(css(".figures, .leads h3")).map(text => "{text.cut_text(" RPM").0} RPM")
}

test "each machine sees the part that it can run" with scenarios, test_tabs {
  in_shop_with_machines((shop, ids) => {
    tab = shop.open_grid(shop.ann, machine_id: ids.knee_mill)
    expect squares_on(tab) == (12, 0) and not tab.is_visible("Out of reach")
    expect labels_on(tab) == ("1,000 2,000 3,000", "40 30 20 10")
    expect picture_on(tab) == ["..c", ".c.", "ccc", ".c."]
    expect bar_on(tab) == ["2 speeds and 1 feed are left out.", "Show whole grid"]
    expect advice_on(tab) == mills_advice

    tab.type("Advice for", "Router")
    expect squares_on(tab) == (10, 0) and labels_on(tab) == ("4,000 5,000", "50 40 30 20 10")
    expect picture_on(tab) == ["c.", "cc", "c.", "..", ".."]
    expect bar_on(tab) == ["3 speeds are left out.", "Show whole grid"]
    expect advice_on(tab) == ["40 in/min at 4,000 RPM"]

    for choice in ["VMC", "Whole shop"] {
      tab.type("Advice for", choice)
      expect squares_on(tab) == (25, 0) and bar_on(tab).is_empty()
    }
  })
}

test "the whole grid has the same advice, and lasts until another machine is picked"
    with scenarios, test_tabs {
  in_shop_with_machines((shop, ids) => {
    tab = shop.open_grid(shop.ann, machine_id: ids.knee_mill)
    tab.click("Show whole grid")
    expect squares_on(tab) == (25, 13) and tab.is_visible("Out of reach")
    expect bar_on(tab) == ["2 speeds and 1 feed are out of reach.", "Trim to this machine"]
    expect advice_on(tab) == mills_advice
    tab.click("Trim to this machine")
    expect squares_on(tab) == (12, 0)

    tab.click("Show whole grid")
    tab.click("10 in/min at 1,000 RPM: untried")
    shop.change_machine(ids.knee_mill, MachineSetup { ..knee_mill, top_feed: "50" })
    wait(3s)
    expect squares_on(tab) == (25, 10)
    tab.click("Close")
    tab.type("Advice for", "Router")
    expect squares_on(tab) == (10, 0)
    tab.type("Advice for", "Knee mill")
    expect squares_on(tab) == (15, 0)
  })
}

test "a square in the last column that's drawn can be recommended" with scenarios, test_tabs {
  in_shop_with_machines((shop, ids) => {
    tab = shop.open_grid(shop.ann, machine_id: ids.knee_mill)
    for (square, verdict) in [(square_at(1000, 10), "Rough"), (square_at(3000, 30), "Clean")] {
      tab.click(square)
      tab.click(verdict)
      tab.click("Save rating")
    }

    expect picture_on(tab) == ["..c", ".cc", "ccc", "rc."]
    expect advice_on(tab) == ["30 in/min at 3,000 RPM"]
    expect tab.name_of(css(".square.is-recommended"))
      == "30 in/min at 3,000 RPM: clean, recommended"

    // A square's neighbors are the whole grid's, so this one isn't on an edge.
    tab.click("20 in/min at 3,000 RPM: clean")
    expect tab.texts(css(".standing li"))
      == ["20 in/min at 4,000 RPM is untried", "10 in/min at 3,000 RPM is untried"]
  })
}

test "a link to a square out of reach opens the whole grid" with scenarios, test_tabs {
  in_shop_with_machines((shop, ids) => {
    selected = css(".square[aria-pressed=true]")
    tab = shop.open_grid(shop.ann, machine_id: ids.knee_mill, selected: at(4000, 40))
    expect squares_on(tab) == (25, 13) and tab.attribute(selected, "id") == "square-4000-40000"
    expect tab.texts(css(".history .machine")) == ["on VMC"]
    tab.click(each("Trim to this machine", "Close"))
    expect squares_on(tab) == (12, 0) and tab.count(css(".panel")) == 0
    expect tab.is_focused("Show whole grid") and not tab.address().contains("speed")

    tab.visit(shop.address(machine_id: ids.knee_mill, selected: at(2000, 20)))
    expect squares_on(tab) == (12, 0) and tab.attribute(selected, "id") == "square-2000-20000"
    tab.click("Show whole grid")
    tab.click("Trim to this machine")
    expect squares_on(tab) == (12, 0) and tab.count(css(".panel")) == 1

    // The router can't reach the square that's still selected.
    tab.type("Advice for", "Router")
    expect squares_on(tab) == (25, 15) and tab.count(css(".panel")) == 1
  })
}

test "trimming hides no rough or damaging rating" with scenarios, test_tabs {
  in_shop_with_machines((shop, ids) => {
    tab = shop.open_grid(shop.ann, machine_id: ids.knee_mill)
    expect tab.count(css(".left-out, .trouble-count")) == 0
    _ = shop.rate(shop.bo, 1000, 10, :rough)
    _ = shop.rate(shop.bo, 1000, 50, :rough)
    _ = shop.rate(shop.bo, 4000, 30, :rough)
    _ = shop.rate(shop.bo, 5000, 50, :damaging, note: "Snapped")
    wait(3s)
    expect picture_on(tab) == ["..c", ".c.", "ccc", "rc."]
    expect tab.is_visible("That includes 3 rough or damaging squares, listed below.")
    expect tab.texts(css(".left-out li > *")) == [
      "50 in/min at 5,000 RPM", "Damaging",
      "30 in/min at 4,000 RPM", "Rough",
      "50 in/min at 1,000 RPM", "Rough",
    ]

    tab.click("50 in/min at 5,000 RPM")
    expect picture_on(tab) == ["r..cd", "..ccc", ".c.r.", "ccc..", "rc..."]
    expect tab.texts(css(".history .note")) == ["Snapped"]
    expect tab.count(css(".left-out, .trouble-count")) == 0
  })
}

test "Tab reaches a trimmed grid, and the arrow keys stop at its last square"
    with scenarios, test_tabs {
  in_shop_with_machines((shop, ids) => {
    tab = shop.open_grid(shop.ann, machine_id: ids.knee_mill)
    tab.press_in(square_at(2000, 20), "right")
    expect tab.is_focused("20 in/min at 3,000 RPM: clean")
    tab.press("right")
    expect tab.is_focused("20 in/min at 3,000 RPM: clean")
    for _ in 0..3 { tab.press("up") }
    expect tab.is_focused("40 in/min at 3,000 RPM: clean")

    // With no recommendation, Tab stops at the first square that's drawn.
    _ = shop.rate(shop.bo, 4000, 40, :rough)
    tab.type("Advice for", "Router")
    tab.press_in("Show whole grid", "tab")
    expect tab.is_focused("50 in/min at 4,000 RPM: clean")
    tab.press("left")
    expect tab.is_focused("50 in/min at 4,000 RPM: clean")
  })
}

test "a trimmed screen follows a change to the machine" with scenarios, test_tabs {
  in_shop_with_machines((shop, ids) => {
    tab = shop.open_grid(shop.ann, machine_id: ids.knee_mill)
    shop.change_machine(ids.knee_mill, MachineSetup { ..knee_mill, top_speed: "4,000" })
    wait(3s)
    expect squares_on(tab) == (16, 0) and bar_on(tab)[0] == "1 speed and 1 feed are left out."
    expect advice_on(tab) == ["40 in/min at 4,000 RPM"]

    (too_slow, line) = each(
      (MachineSetup { ..knee_mill, top_speed: "900" }, "5 speeds and 1 feed are left out."),
      (MachineSetup { ..knee_mill, top_feed: "9.999" }, "2 speeds and 5 feeds are left out."),
      (
        MachineSetup { ..vmc, name: "Knee mill", lowest_speed: "2,001", top_speed: "2,999" },
        "5 speeds are left out.",
      ),
    )
    shop.change_machine(ids.knee_mill, too_slow)
    wait(3s)
    expect tab.count(css(".matrix")) == 0 and bar_on(tab) == [line, "Show whole grid"]
    expect tab.is_visible("No square is within this machine's reach.")
    tab.click("Show whole grid")
    expect squares_on(tab) == (25, 25)

    tab.click("Trim to this machine")
    shop.retire_machine(ids.knee_mill)
    wait(3s)
    expect squares_on(tab) == (25, 0) and bar_on(tab).is_empty() and advice_on(tab).is_empty()
  })
}

test "a trimmed screen follows a change to the grid, and its retirement" with scenarios, test_tabs {
  in_shop_with_machines((shop, ids) => {
    tab = shop.open_grid(shop.ann, machine_id: ids.vmc)
    faster = Setup { ..shop.setup, feeds: "10, 20, 30, 40, 50, 400, 400.001" }
    shop.change_grid(faster)
    wait(3s)
    expect labels_on(tab) == ("1,000 2,000 3,000 4,000 5,000", "400 50 40 30 20 10")
    expect bar_on(tab) == ["1 feed is left out.", "Show whole grid"]

    // Damage on the grid's replacement still counts here.
    fresh = shop.replace_grid(faster)
    _ = fresh.rate(shop.bo, 1000, 400.001, :damaging)
    wait(3s)
    expect tab.is_visible("Retired") and squares_on(tab) == (30, 0)
    expect tab.texts(css(".left-out li > *")) == ["400.001 in/min at 1,000 RPM", "Damaging"]
  })
}

test "a machine whose advice comes late still opens trimmed" with scenarios, test_tabs {
  in_shop_with_machines((shop, ids) => {
    tab = shop.open_grid(shop.ann, machine_id: ids.knee_mill)
    tab.set_network(:late_request(5s), only: "grids/one")
    tab.type("Advice for", "Router")
    tab.click("Show whole grid")
    expect squares_on(tab) == (25, 13)
    wait(20s)
    expect squares_on(tab) == (10, 0)
  })
}
