import test_tabs { css, wait }
import server/scenarios { anonymous }
import ./account { joined }
import ./main { play }
import ./setup { Setup }
import ./shop { end_mill, in_shop, in_shop_with, picture_on }
import ./ratings

test "a new shop has no grids, and signing out clears every tab" with scenarios, test_tabs {
  play(() => {
    ann = joined("ann")
    tab = ann.open_tab("/")
    expect tab.is_visible("No grids yet")
    ann.open_tab("/account").click("Sign out")
    expect tab.is_visible("Sign in") and not tab.is_visible("No grids yet")
    expect anonymous().send(Server.grids.list()) fails e and e.kind is :signed_out
  })
}

test "each square shows its worst standing rating, whichever came first" with scenarios, test_tabs {
  in_shop(shop => {
    shop.paint(shop.ann, [".....", ".....", ".....", "d....", "ccrd.", "c...r"])
    shop.paint(shop.bo, [".....", ".....", ".....", "r....", "crcc.", "....d"])
    shop.paint(shop.dale, [".....", ".....", ".....", ".....", "c..c.", "....."])
    shop.bo.send(Server.ratings.withdraw(shop.rate(shop.bo, 1000, 5, :damaging)))
    shop.bo.send(Server.ratings.withdraw(shop.rate(shop.bo, 5000, 25, :clean)))

    tab = shop.ann.open_tab("/")
    tab.click("End mill in Brass")
    expect picture_on(tab) == [".....", ".....", ".....", "d....", "crrd.", "c...d"]
    expect tab.texts(css(".matrix tbody th")) == ["25", "20", "15", "10", "7.5", "5"]
    expect tab.texts(css(".matrix tfoot th")) == ["1,000", "2,000", "3,000", "4,000", "5,000"]
    expect tab.texts(css(".matrix .count")) == ["2", "3", "2", "2", "3", "2"]
    expect tab.is_visible("7.5 in/min at 4,000 RPM: damaging") and tab.is_visible("Flood coolant")
  })
}

test "a rating doesn't show on another metal's grid" with scenarios, test_tabs {
  in_shop(shop => {
    other = shop.dale.send(Server.setup.add(Setup { ..end_mill, metal: "Bronze" }))
    _ = shop.rate(shop.ann, 2000, 10, :damaging)
    tab = shop.ann.open_tab("/grids/{other}")
    expect tab.count(css(".square.is-untried")) == 30
    tab.click("10 in/min at 2,000 RPM: untried")
    expect tab.is_visible("Untried. It has no standing rating.")
      and tab.count(css(".history li")) == 0
    tab.visit("/grids/nothing")
    expect tab.is_visible("There's no such grid. It may have been deleted.")
  })
}

test "the recommendation follows the ratings while the page is open" with scenarios, test_tabs {
  in_shop(shop => {
    tab = shop.open_grid(shop.dale)
    expect tab.is_visible("No recommendation yet")
    shop.paint(shop.ann, [".....", "...c.", ".cccc", "cccc.", ".c...", "....."])
    wait(2s)
    expect tab.texts(css(".figures")) == ["15 in/min at 4,000 RPM"]
    expect tab.name_of(css(".square.is-recommended"))
      == "15 in/min at 4,000 RPM: clean, recommended"
    expect tab.count(css(".square.has-room")) == 2

    chatter = shop.rate(shop.bo, 4000, 20, :rough)
    wait(2s)
    expect tab.texts(css(".figures")) == ["10 in/min at 2,000 RPM"]
    shop.bo.send(Server.ratings.withdraw(chatter))
    wait(2s)
    expect tab.texts(css(".figures")) == ["15 in/min at 4,000 RPM"]
  })
}

test "the page points out what to try, and a clean run there pays off" with scenarios, test_tabs {
  in_shop(shop => {
    shop.paint(shop.ann, [".....", "d....", "ccc..", "ccc..", ".c...", "....."])
    tab = shop.open_grid(shop.bo)
    expect tab.texts(css(".leads .badge")) == ["50% faster", "50% faster", "100% faster"]
    expect tab.texts(css(".tries button")) == [
      "20 in/min at 2,000 RPM",
      "15 in/min at 4,000 RPM",
      "20 in/min at 3,000 RPM",
      "20 in/min at 3,000 RPM",
      "20 in/min at 2,000 RPM",
      "20 in/min at 4,000 RPM",
      "25 in/min at 3,000 RPM",
    ]
    expect tab.count(css(".square.is-lead")) == 7 and tab.count(css(".tries .danger")) == 2
    expect tab.name_of(css(".square.is-next")) == "20 in/min at 2,000 RPM: untried, worth trying"

    tab.click("15 in/min at 4,000 RPM: untried, worth trying")
    expect tab.texts(css(".standing p"))
      == ["Untried. Clean runs here and on 1 more would qualify 15 in/min at 3,000 RPM."]
    tab.click(css(".leads li:first-child button"))
    expect tab.is_visible("Untried. A clean run here would qualify 15 in/min at 2,000 RPM.")
    expect tab.is_visible("Take care: a setting next to this one has done damage.")
    tab.click("Clean")
    tab.click("Save rating")
    expect tab.texts(css(".figures")) == ["15 in/min at 2,000 RPM"]
  })
}

test "a lead's gain is rounded down, and a tiny one is still shown" with scenarios, test_tabs {
  tap = Setup { ..end_mill, tool: "Tap", speeds: "1000 2000 3000", feeds: "100 150 151 250 300" }
  in_shop_with(tap, shop => {
    shop.rate_five_clean(shop.ann, 2000, 150)
    _ = shop.rate(shop.ann, 2000, 300, :clean)
    tab = shop.open_grid(shop.bo)
    expect tab.texts(css(".figures")) == ["150 in/min at 2,000 RPM"]
    expect tab.texts(css(".leads h3")).map(it => Text(it.cut_text(" RPM").0))
      == ["250 in/min at 2,000", "151 in/min at 2,000"]
    expect tab.texts(css(".leads .badge")) == ["66% faster", "Under 1% faster"]
    expect [1, 2].all(place => tab.count(css(".leads li:nth-child({place}) .tries button")) == 3)
  })
}

test "a long list of leads is folded" with scenarios, test_tabs {
  in_shop(shop => {
    _ = shop.rate(shop.ann, 3000, 10, :clean)
    tab = shop.open_grid(shop.bo)
    expect tab.count(css(".leads li")) == 3
    tab.click("Show all 5 leads")
    expect tab.count(css(".leads li")) == 5
  })
}

test "a grid with no leads says why" with scenarios, test_tabs {
  in_shop(shop => {
    tab = shop.open_grid(shop.bo)
    expect tab.has_text(css(".leads"), "Start near the tool maker's setting.")
    _ = shop.rate(shop.ann, 1000, 5, :clean)
    wait(2s)
    expect tab.has_text(css(".leads"), "Nothing untried near the clean squares")
    shop.paint(shop.ann, [".c...", "ccc..", ".c...", ".....", ".....", "....."])
    wait(2s)
    expect tab.has_text(css(".leads"), "This grid can't recommend more than 20 in/min.")
  })
}
