// The wall chart's time, and what the chart says when it can't be brought up to date.
import test_tabs { BrowserTab, css, wait }
import server/scenarios
import ./shop { in_shop_with_machines }

const before_damage: List<Text> = ["40 in/min", "4,000 RPM"]
const after_damage: List<Text> = ["20 in/min", "2,000 RPM"]

// `time` is a time of day, such as "9:41 AM".
data Sheet { advice: List<Text>, time: Text?, has_warning: Bool }

// The chart has to read the same on the screen and in print.
fn sheet_on(tab: BrowserTab) -> Sheet {
  on_screen = read_sheet(tab)
  expect print_sheet(tab) == on_screen
  on_screen
}

fn print_sheet(tab: BrowserTab) -> Sheet {
  tab.set_printing(true)
  printed = read_sheet(tab)
  tab.set_printing(false)
  printed
}

fn read_sheet(tab: BrowserTab) -> Sheet {
  words = tab.texts(css("main")).join(" ")
  Sheet {
    advice: tab.texts(css("tbody strong")),
    time: words.cut_text("as of Mar 1, 2027, ").1.map(rest => Text(rest.cut('.').0)),
    has_warning: words.contains("may be out of date"),
  }
}

test "a chart that's opened offline has a warning and no time, until it catches up"
    with scenarios, test_tabs {
  set_time_limit(120s)
  in_shop_with_machines((shop, _) => {
    tab = shop.ann.open_tab("/")
    wait(1m)
    tab.set_network(:offline)
    wait(10m)
    _ = shop.rate(shop.bo, 4000, 40, :damaging)
    wait(30m)
    tab.click("Wall chart")
    wait(1m)
    expect sheet_on(tab) == Sheet { advice: before_damage, time: none, has_warning: true }

    tab.set_network(:ok)
    wait(20s)
    expect sheet_on(tab) == Sheet { advice: after_damage, time: "9:42 AM", has_warning: false }
  })
}

test "going Back to the chart while offline doesn't give old advice a new time"
    with scenarios, test_tabs {
  set_time_limit(120s)
  in_shop_with_machines((shop, _) => {
    tab = shop.ann.open_tab("/wall-chart")
    tab.click("Logbook")
    wait(2m)
    _ = shop.rate(shop.bo, 4000, 40, :damaging)
    wait(1s)
    tab.set_network(:offline)
    wait(1m)
    tab.back()
    expect sheet_on(tab) == Sheet { advice: before_damage, time: none, has_warning: true }

    tab.close()
    wait(38m)
    online = shop.dale.open_tab("/wall-chart")
    expect online.texts(css("hgroup p"))
      == ["Recommended settings as of Mar 1, 2027, 9:41 AM. A new rating can change them."]
    expect sheet_on(online) == Sheet { advice: after_damage, time: "9:41 AM", has_warning: false }
  })
}

test "an open chart that's cut off keeps its time, and a warning that can't be dismissed"
    with scenarios, test_tabs {
  set_time_limit(120s)
  in_shop_with_machines((shop, _) => {
    tab = shop.ann.open_tab("/wall-chart")
    wait(1m)
    scenarios.kill()
    wait(1m)
    tab.click("Dismiss")
    expect sheet_on(tab) == Sheet { advice: before_damage, time: "9:00 AM", has_warning: true }

    scenarios.start([])
    wait(40s)
    expect sheet_on(tab) == Sheet { advice: before_damage, time: "9:02 AM", has_warning: false }
  })
}
