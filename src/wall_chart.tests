// The wall chart's time, and what the chart says when it can't be brought up to date.
import test_server { every_time }
import test_tabs { BrowserTab, css, wait }
import server/scenarios
import ./ratings
import ./shop { in_shop_with_machines }

const before_damage: List<Text> = ["40 in/min", "4,000 RPM"]
const after_damage: List<Text> = ["20 in/min", "2,000 RPM"]

// `time` is a time of day, such as "9:41 AM".
data Sheet { advice: List<Text>, time: Text?, has_warning: Bool }

// The chart has to read the same on the screen and in print.
fn sheet_on(tab: BrowserTab) -> Sheet {
  on_screen = read_sheet(tab)
  expect print_sheet(tab) == on_screen
  on_screen
}

fn print_sheet(tab: BrowserTab) -> Sheet {
  tab.set_printing(true)
  printed = read_sheet(tab)
  tab.set_printing(false)
  printed
}

fn read_sheet(tab: BrowserTab) -> Sheet {
  words = tab.texts(css("main")).join(" ")
  Sheet {
    advice: tab.texts(css("tbody strong")),
    time: words.cut_text("as of Mar 1, 2027, ").1.map(rest => Text(rest.cut('.').0)),
    has_warning: words.contains("may be out of date"),
  }
}

test "a chart that's opened offline has a warning and no time, until it catches up"
    with scenarios, test_tabs {
  set_time_limit(120s)
  in_shop_with_machines((shop, _) => {
    tab = shop.ann.open_tab("/")
    wait(1m)
    tab.set_network(:offline)
    wait(10m)
    _ = shop.rate(shop.bo, 4000, 40, :damaging)
    wait(30m)
    tab.click("Wall chart")
    wait(1m)
    expect sheet_on(tab) == Sheet { advice: before_damage, time: none, has_warning: true }

    tab.set_network(:ok)
    wait(20s)
    expect sheet_on(tab) == Sheet { advice: after_damage, time: "9:42 AM", has_warning: false }
  })
}

test "going Back to the chart while offline doesn't give old advice a new time"
    with scenarios, test_tabs {
  set_time_limit(120s)
  in_shop_with_machines((shop, _) => {
    tab = shop.ann.open_tab("/wall-chart")
    tab.click("Logbook")
    wait(2m)
    _ = shop.rate(shop.bo, 4000, 40, :damaging)
    wait(1s)
    tab.set_network(:offline)
    wait(1m)
    tab.back()
    expect sheet_on(tab) == Sheet { advice: before_damage, time: none, has_warning: true }

    tab.close()
    wait(38m)
    online = shop.dale.open_tab("/wall-chart")
    expect online.texts(css("hgroup p"))
      == ["Recommended settings as of Mar 1, 2027, 9:41 AM. A new rating can change them."]
    expect sheet_on(online) == Sheet { advice: after_damage, time: "9:41 AM", has_warning: false }
  })
}

test "an open chart that's cut off keeps its time, and a warning that can't be dismissed"
    with scenarios, test_tabs {
  set_time_limit(120s)
  in_shop_with_machines((shop, _) => {
    tab = shop.ann.open_tab("/wall-chart")
    wait(1m)
    scenarios.kill()
    wait(1m)
    tab.click("Dismiss")
    expect sheet_on(tab) == Sheet { advice: before_damage, time: "9:00 AM", has_warning: true }

    scenarios.start([])
    wait(40s)
    expect sheet_on(tab) == Sheet { advice: before_damage, time: "9:02 AM", has_warning: false }
  })
}

// ## Any run of ratings, outages and moves between screens

type Connection = working | offline | loses_news | loses_advice
type Move = stay | to_list | to_chart | back

// What happens at the start of one minute, in this order.
data Minute { changes_advice: Bool, connection: Connection, move: Move }

test "the chart's time is one at which its advice was current, and stale advice has a warning" (
  minutes: [Minute; 3],
) with scenarios, test_tabs {
  set_time_limit(5m)
  in_shop_with_machines((shop, _) => {
    tab = shop.ann.open_tab("/wall-chart")
    tab.click("Grids")
    var damage: Text? = none, links_followed = 1
    var advice_at = Map<Text, List<Text>>()
    advice_at["9:00 AM"] = before_damage
    wait(1m)
    for index, minute in minutes {
      if minute.changes_advice and damage.take() is some(id) {
        shop.bo.send(Server.ratings.withdraw(id))
      } else if minute.changes_advice {
        damage = shop.rate(shop.bo, 4000, 40, :damaging)
      }

      current = if damage is none { before_damage } else { after_damage }
      advice_at["9:0{index + 1} AM"] = current
      connect(tab, minute.connection)
      is_on_chart = tab.address() == "/wall-chart"
      match minute.move {
        :to_list if is_on_chart => {
          tab.click("Grids")
          links_followed += 1
        }
        :to_chart if not is_on_chart => {
          tab.click("Wall chart")
          links_followed += 1
        }
        :back if links_followed > 0 => {
          tab.back()
          links_followed -= 1
        }
        else => {}
      }

      // The page may not have heard from the server yet, but a printed sheet is there to stay.
      (at_once, printed) = (read_sheet(tab), print_sheet(tab))
      if not printed.advice.is_empty() { expect printed.time is not none or printed.has_warning }
      wait(1m)
      later = sheet_on(tab)
      for sheet in [at_once, printed, copy later] {
        if sheet.time is some(time) { expect advice_at.get(time) == sheet.advice }
      }

      if tab.title() != "Wall chart" { continue }
      expect later.advice == current or later.has_warning
      if minute.connection is :offline { expect later.has_warning }
      if minute.connection is :working { expect later.time is not none and not later.has_warning }
    }
  })
}

fn connect(tab: BrowserTab, connection: Connection) {
  tab.set_network(:ok)
  match connection {
    :working => {}
    :offline => tab.set_network(:offline)
    :loses_news => tab.set_network(:lost_request(every_time), only: "/_calls/live", optional: true)
    :loses_advice => {
      tab.set_network(:lost_request(every_time), only: "/_calls/grids/", optional: true)
    }
  }
}
