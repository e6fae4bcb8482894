import test_tabs { BrowserTab, css }
import server/scenarios { anonymous }
import ./account { signed_in }
import ./shop { in_shop, picture_on }

test "a square lists its own ratings, with the worst standing one first" with scenarios {
  in_shop(shop => {
    _ = shop.rate(shop.ann, 2000, 10, :clean, "first")
    _ = shop.rate(shop.bo, 2000, 10, :rough, "second")
    mistake = shop.rate(shop.ann, 2000, 10, :damaging, "third")
    _ = shop.rate(shop.dale, 2000, 10, :clean, "fourth")
    _ = shop.rate(shop.ann, 2000, 15, :damaging, "another feed")
    _ = shop.rate(shop.ann, 3000, 10, :damaging, "another speed")
    shop.ann.send(Server.ratings.withdraw(mistake))

    listed = shop.ratings_at(2000, 10)
    expect listed.map(it => it.note) == ["second", "fourth", "first", "third"]
    expect listed.map(it => it.author) == ["bo", "dale", "ann", "ann"]
    expect listed.map(it => it.is_standing) == [true, true, true, false]
    expect listed.map(it => it.may_withdraw) == [false, false, true, false]
  })
}

test "not even a foreman or an admin can withdraw someone else's rating" with scenarios {
  in_shop(shop => {
    id = shop.rate(shop.ann, 2000, 10, :damaging)
    for other in [copy shop.bo, copy shop.dale, signed_in("admin")] {
      expect other.send(Server.ratings.withdraw(id)) fails e
        and e.message == "Only the person who gave a rating can withdraw it."
    }

    expect anonymous().send(Server.ratings.withdraw(id)) fails e and e.kind is :signed_out
    expect shop.ratings_at(2000, 10)[0].is_standing
  })
}

test "withdrawing a rating twice is harmless" with scenarios {
  in_shop(shop => {
    id = shop.rate(shop.ann, 2000, 10, :damaging)
    for _ in 0..2 { shop.ann.send(Server.ratings.withdraw(id)) }
    expect shop.ratings_at(2000, 10).map(it => it.is_standing) == [false]
    expect shop.ann.send(Server.ratings.withdraw("nothing")) fails e and e.kind is :not_found
  })
}

test "a visitor can't rate, and nobody can rate off the grid" with scenarios {
  in_shop(shop => {
    expect shop.rate(anonymous(), 2000, 10, :clean) fails e and e.kind is :signed_out
    expect shop.rate(shop.ann, 2500, 10, :clean) fails e
      and e.message.contains("aren't on this grid")
    expect shop.rate(shop.ann, 2000, 11, :clean) fails e
      and e.message.contains("aren't on this grid")
  })
}

// ## Through the page

test "a machinist rates a square, and then withdraws the rating" with scenarios, test_tabs {
  in_shop(shop => {
    _ = shop.rate(shop.bo, 2000, 7.5, :clean)
    tab = shop.open_grid(shop.ann)
    tab.click("7.5 in/min at 2,000 RPM: clean")
    tab.click("Save rating")
    expect tab.count(css(".field-error")) == 1

    tab.click("Damaging")
    tab.type("Note (optional)", "Chipped a flute")
    tab.click("Save rating")
    expect picture_on(tab)[4] == ".d..." and tab.value("Note (optional)") == ""
    expect tab.texts(css(".history .verdict")) == ["Damaging", "Clean"]
    expect tab.texts(css(".history .author")) == ["ann", "bo"]
    expect tab.texts(css(".history .note")) == ["Chipped a flute"]
    expect tab.count(css(".history button")) == 1

    tab.click("Withdraw your damaging rating of 7.5 in/min at 2,000 RPM")
    tab.click("Cancel")
    expect picture_on(tab)[4] == ".d..."
    tab.click("Withdraw your damaging rating of 7.5 in/min at 2,000 RPM")
    tab.click("Withdraw rating")
    expect picture_on(tab)[4] == ".c..."
    expect tab.texts(css(".history .verdict")) == ["Clean", "Damaging, withdrawn"]
  })
}

test "a half-written rating doesn't follow someone to another square" with scenarios, test_tabs {
  in_shop(shop => {
    tab = shop.open_grid(shop.ann)
    tab.click("10 in/min at 2,000 RPM: untried")
    tab.click("Damaging")
    tab.type("Note (optional)", "Snapped")
    tab.click("15 in/min at 2,000 RPM: untried")
    expect not tab.is_checked("Damaging") and tab.value("Note (optional)") == ""
  })
}

fn explanation(tab: BrowserTab, square: Str) -> List<Text> {
  tab.click(square)
  tab.texts(css(".standing p, .standing li"))
}

test "a square explains why it's recommended, or isn't" with scenarios, test_tabs {
  in_shop(shop => {
    shop.paint(shop.ann, [".....", ".c...", "cccr.", "ccc..", ".c...", "....."])
    tab = shop.open_grid(shop.bo)
    expect explanation(tab, "15 in/min at 2,000 RPM: clean, recommended")
      == ["This is the recommended setting."]
    expect explanation(tab, "10 in/min at 2,000 RPM: clean, with room for error")
      == ["It has room for error, since all four neighbors are clean."]
    expect explanation(tab, "10 in/min at 1,000 RPM: clean")
      == ["It's clean, but an edge square is never recommended."]
    expect explanation(tab, "15 in/min at 3,000 RPM: clean") == [
      "It's clean, but has no room for error:",
      "20 in/min at 3,000 RPM is untried",
      "15 in/min at 4,000 RPM is rough",
    ]
  })
}

test "the keys move among the squares, and a reload keeps the selected one"
    with scenarios, test_tabs {
  in_shop(shop => {
    tab = shop.open_grid(shop.ann)
    tab.focus("5 in/min at 1,000 RPM: untried")
    for key in ["left", "up", "right", "right", "enter"] { tab.press(key) }
    tab.reload()
    expect tab.texts(css(".panel h2")) == ["7.5 in/min at 3,000 RPM"]
    tab.press_in(css(".panel h2"), "escape")
    expect tab.count(css(".panel")) == 0 and tab.is_focused("7.5 in/min at 3,000 RPM: untried")
  })
}
