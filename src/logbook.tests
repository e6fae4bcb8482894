import test_tabs { BrowserTab, css, wait }
import server/scenarios
import ./ratings
import ./shop { in_shop }

fn notes_on(tab: BrowserTab) -> List<Text> {
  wait(1s)
  tab.texts(css("td .note"))
}

test "the logbook lists ratings newest first, and narrows them" with scenarios, test_tabs {
  in_shop(shop => {
    tab = shop.ann.open_tab("/")
    tab.click("Logbook")
    expect tab.is_visible("Nobody has rated a setting yet.")
    _ = shop.rate(shop.ann, 2000, 7.5, :rough, "Squeal")
    _ = shop.rate(shop.bo, 3000, 20, :damaging, "Snapped")
    shop.ann.send(Server.ratings.withdraw(shop.rate(shop.ann, 1000, 5, :clean, "Wrong square")))

    expect notes_on(tab) == ["Wrong square", "Snapped", "Squeal"]
    expect tab.texts(css("td .verdict")) == ["Clean, withdrawn", "Damaging", "Rough"]
    expect tab.texts(css("td .author")) == ["ann", "bo", "ann"]
    tab.click("Only mine")
    expect notes_on(tab) == ["Wrong square", "Squeal"]
    tab.visit("/logbook?search=brass+bo")
    expect notes_on(tab) == ["Snapped"]
    tab.visit("/logbook?filter=verdict:rough")
    expect notes_on(tab) == ["Squeal"]
  })
}

test "a machinist withdraws from the logbook, and follows it to the square"
    with scenarios, test_tabs {
  in_shop(shop => {
    _ = shop.rate(shop.ann, 2000, 7.5, :rough)
    _ = shop.rate(shop.bo, 3000, 20, :damaging)
    tab = shop.ann.open_tab("/logbook")
    expect tab.count(css("td button")) == 1
    tab.click("Withdraw your rough rating of 7.5 in/min at 2,000 RPM")
    tab.click("Withdraw rating")
    tab.click("7.5 in/min at 2,000 RPM")
    expect tab.texts(css(".panel h2")) == ["7.5 in/min at 2,000 RPM"]
    expect tab.texts(css(".history .verdict")) == ["Rough, withdrawn"]
  })
}

test "the second page starts where the first one ends" with scenarios {
  in_shop(shop => {
    for number in 1..=27 { _ = shop.rate(shop.ann, 2000, 10, :clean, "{number}") }
    second = shop.bo.send(Server.logbook.page(Query { page: 2, page_size: 25 }))
    expect second.total == 27 and second.rows.map(entry => entry.rating.note) == ["2", "1"]
  })
}
