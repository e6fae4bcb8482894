// A grid that's too wide for its window, on a phone or at a desk. These tests need Chromium.
import test_tabs { BrowserTab, css, wait }
import server/scenarios
import ../share/axes { Feed }
import ./machine_setup { MachineSetup }
import ./setup { Setup }
import ./shop { Shop, end_mill, in_shop, in_shop_with, knee_mill, router, square_at }

const largest = Setup { ..end_mill, speeds: "1000 to 15000 by 1000", feeds: "5 to 75 by 5" }

// ## On a phone

// A foreman's screen has the most above the grid.
fn open_on_phone(shop: Shop, query: Str = "") -> BrowserTab {
  tab = shop.dale.open_tab("/{query}")
  tab.resize(390, 800)
  tab.click("End mill in Brass")
  wait(1s)
  tab
}

// The square and its two labels are on the screen and in line, and nothing covers them.
fn is_in_view(tab: BrowserTab, speed: Int, feed: Int) -> Bool {
  square = tab.bounding_box(square_at(speed, Feed(feed)))
  feed_label = tab.bounding_box(css(".matrix tbody th", text: "{feed}"))
  speed_label = tab.bounding_box(css(".matrix tfoot th", text: speed.with_commas()))
  0.0 <= feed_label.x
    and feed_label.x + feed_label.width <= square.x
    and square.x + square.width <= 390.0
    and tab.bounding_box(css(".shell > header")).height <= square.y
    and square.y + square.height <= speed_label.y
    and speed_label.y + speed_label.height <= tab.bounding_box(css("nav")).y
    and (speed_label.x - square.x).abs() < 2.0
    and (feed_label.y - square.y).abs() < 2.0
}

test "a wide grid opens at its recommendation, with both labels in view" with scenarios, test_tabs {
  set_time_limit(120s)
  in_shop_with(largest, shop => {
    shop.rate_five_clean(shop.ann, 12_000, 60)
    (query, slowest) = if each(false, true) {
      ("?machine={shop.add_machine(router)}", 4000)
    } else {
      ("", 1000)
    }

    tab = open_on_phone(shop, query)
    expect is_in_view(tab, 12_000, 60) and not is_in_view(tab, slowest, 60)
    expect tab.bounding_box(css(".more-columns")).height > 10.0
    expect not tab.overflows_horizontally(css("html"))
    tab.reload()
    wait(1s)
    expect is_in_view(tab, 12_000, 60)
  })
}

test "the labels follow a scroll, which a new rating doesn't undo" with scenarios, test_tabs {
  set_time_limit(120s)
  in_shop_with(largest, shop => {
    shop.rate_five_clean(shop.ann, 12_000, 60)
    tab = open_on_phone(shop)
    tab.scroll_by(css(".square.is-recommended"), -1000.0, 0.0)
    tab.scroll_by(css(".recommendation"), 0.0, 150.0)
    shop.rate_five_clean(shop.ann, 13_000, 70)
    wait(2s)
    expect is_in_view(tab, 1000, 30)
  })
}

test "picking a machine scrolls to its recommendation" with scenarios, test_tabs {
  set_time_limit(120s)
  in_shop_with(largest, shop => {
    shop.rate_five_clean(shop.ann, 12_000, 65)
    shop.rate_five_clean(shop.ann, 2000, 60)
    _ = shop.add_machine(MachineSetup { ..knee_mill, top_feed: "75" })
    tab = open_on_phone(shop)
    tab.type("Advice for", "Knee mill")
    wait(1s)
    expect is_in_view(tab, 2000, 60)
  })
}

test "with no recommendation, a wide grid opens at its ratings" with scenarios, test_tabs {
  set_time_limit(120s)
  in_shop_with(largest, shop => {
    _ = shop.rate(shop.ann, 14_000, 70, each(:clean, :damaging))
    expect is_in_view(open_on_phone(shop), 14_000, 70)
  })
}

test "a grid that fits doesn't say that it scrolls" with scenarios, test_tabs {
  set_time_limit(120s)
  in_shop(shop => {
    tab = open_on_phone(shop)
    expect tab.bounding_boxes(css(".more-columns")).all(box => box.height == 0.0)
    expect not tab.overflows_horizontally(css(".matrix tbody"))
  })
}

test "a grid that's trimmed to fit has its top row in view, and doesn't scroll"
    with scenarios, test_tabs {
  set_time_limit(120s)
  in_shop_with(largest, shop => {
    shop.rate_five_clean(shop.ann, 2000, 20)
    tab = open_on_phone(shop, "?machine={shop.add_machine(knee_mill)}")
    expect tab.count(css(".matrix tfoot th")) == 3 and tab.count(css(".matrix tbody tr")) == 8
    expect [1000, 2000, 3000].all(speed => is_in_view(tab, speed, 40))
    expect tab.is_visible("12 speeds and 7 feeds are left out.")
    expect not tab.overflows_horizontally(css("html"))
    expect not tab.overflows_horizontally(css(".matrix tbody"))
    expect tab.bounding_boxes(css(".more-columns")).all(box => box.height == 0.0)

    tab.click("Show whole grid")
    expect tab.bounding_box(css(".more-columns")).height > 10.0
    expect not tab.overflows_horizontally(css("html"))
  })
}

test "showing the whole grid, or trimming it, scrolls to the recommendation"
    with scenarios, test_tabs {
  set_time_limit(120s)
  in_shop_with(largest, shop => {
    shop.rate_five_clean(shop.ann, 10_000, 65)
    fast_spindle = MachineSetup { ..router, lowest_speed: each("4,000", "9,000") }
    tab = open_on_phone(shop, "?machine={shop.add_machine(fast_spindle)}")
    for button in ["Show whole grid", "Trim to this machine"] {
      tab.scroll_by(css(".square.is-recommended"), -1000.0, 0.0)
      tab.click(button)
      wait(1s)
      expect is_in_view(tab, 10_000, 65)
    }
  })
}

// ## Squares and their speeds, in any window

// Whether the square is straight above the label of its speed, even if both are out of sight.
fn is_in_line(tab: BrowserTab, square: Str, speed: Int) -> Bool {
  label = tab.bounding_box(css(".matrix tfoot th", text: speed.with_commas()))
  (tab.bounding_box(css(square)).x - label.x).abs() < 2.0
}

test "finding a speed's label doesn't slide the labels away from their squares"
    with scenarios, test_tabs {
  set_time_limit(120s)
  in_shop_with(largest, shop => {
    shop.rate_five_clean(shop.ann, 2000, 60)
    _ = shop.rate(shop.bo, 7000, 60, :damaging)
    (width, height) = each((1024, 768), (390, 800))
    tab = shop.ann.open_tab("/")
    tab.resize(width, height)
    tab.click("End mill in Brass")
    tab.visit("{shop.address()}#:~:text=15%2C000")
    wait(2s)
    expect is_in_line(tab, ".square.is-recommended", 2000)
    expect is_in_line(tab, ".square.is-damaging", 7000)
  })
}

type Column = Int where 1 <= it <= 15
type Width = Int where 320 <= it <= 1400

type Nudge =
  | wheel(pixels: i16)
  | find_label(Column)
  | point_at_square(Column)
  | focus_square(Column)
  | resize(Width)
  | trim_or_show_whole

// Each square's id has its speed and feed, so this doesn't depend on the order that they're in.
fn expect_all_in_line(tab: BrowserTab) {
  speeds = tab.texts(css(".matrix tfoot th")).map(it => it.replace(",", ""))
  for index, label in tab.bounding_boxes(css(".matrix tfoot th")) {
    squares = tab.bounding_boxes(css(".square[id^='square-{speeds[index]}-']"))
    expect squares.size == 3 and squares.all(square => (square.x - label.x).abs() < 2.0)
  }

  // Chromium scrolls the whole page a frame after it's set to print, so a label and its squares
  // have to be measured at once.
  feeds = tab.texts(css(".matrix tbody th"))
  for feed in [10, 20, 30] {
    row = feeds.find("{feed}") else panic("each feed has a label")
    label = ".matrix tbody tr:nth-child({row + 1}) th"
    boxes = tab.bounding_boxes(css("{label}, .square[id$='-{feed * 1000}']"))
    expect boxes.size == 1 + speeds.size and boxes.all(box => (box.y - boxes[0].y).abs() < 2.0)
  }
}

test "whatever scrolls a grid, each square is in line with its own speed and feed" (
  nudges: [Nudge; 3],
) with scenarios, test_tabs {
  set_time_limit(120s)
  in_shop_with(Setup { ..largest, feeds: "10 20 30" }, shop => {
    address = shop.address(machine_id: shop.add_machine(router))
    tab = shop.ann.open_tab(address)
    tab.resize(390, 800)
    for nudge in nudges {
      slowest = 16 - tab.count(css(".matrix tfoot th"))
      match nudge {
        :wheel(pixels) => tab.scroll_by(css(".matrix tbody"), F64(pixels), 0.0)
        :find_label(column) => tab.visit("{address}#:~:text={column}%2C000")
        :point_at_square(column) => tab.hover(square_at(max(column, slowest) * 1000, 20))
        :focus_square(column) => tab.focus(square_at(max(column, slowest) * 1000, 20))
        :resize(width) => tab.resize(width, 800)
        :trim_or_show_whole => {
          tab.click(if slowest == 1 { "Trim to this machine" } else { "Show whole grid" })
        }
      }

      wait(1s)
      expect_all_in_line(tab)
    }

    tab.set_printing(true)
    expect_all_in_line(tab)
  })
}
