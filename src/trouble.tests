import test_tabs { BrowserTab, css, wait }
import extra/data_table { Query }
import server/scenarios
import ./grids
import ./logbook
import ./ratings
import ./setup { Setup }
import ./shop { in_shop_with, picture_on, three_by_three }

fn gives_no_advice(tab: BrowserTab) -> Bool {
  tab.is_visible("No recommendation yet") and tab.count(css(".leads li, .square.is-lead")) == 0
}

test "damage on a retired grid counts on its replacement" with scenarios, test_tabs {
  in_shop_with(three_by_three, first => {
    _ = first.rate(first.ann, 2000, 20, :damaging)
    fresh = first.replace_grid(three_by_three)
    tab = fresh.open_grid(fresh.bo)
    expect picture_on(tab) == ["...", ".d.", "..."]
    expect fresh.bo.send(Server.grids.one(fresh.grid_id)).rows[1].squares[1].standing_ratings == 1

    fresh.rate_five_clean(fresh.bo, 2000, 20)
    tab.reload()
    expect picture_on(tab) == [".c.", "cdc", ".c."] and tab.texts(css(".matrix .count")) == ["2"]
    expect gives_no_advice(tab)
    tab.click("Wall chart")
    expect tab.is_visible("No grid has a recommendation yet.")
    tab.click("Grids")
    expect tab.texts(css("main > .cards .advice p")) == ["No recommendation yet"]
    expect tab.count(css("main > .cards rect.is-damaging")) == 1
  })
}

test "only rough and damaging ratings carry over, and only to that tool and metal"
    with scenarios, test_tabs {
  in_shop_with(three_by_three, first => {
    first.rate_five_clean(first.ann, 2000, 20)
    _ = first.rate(first.ann, 3000, 30, :rough)
    fresh = first.replace_grid(Setup { ..three_by_three, tool: "1/2 END MILL" })
    tab = fresh.open_grid(fresh.dale)
    expect picture_on(tab) == ["..r", "...", "..."] and gives_no_advice(tab)

    for other in [
      Setup { ..three_by_three, metal: "6061" },
      Setup { ..three_by_three, tool: "Tap" },
    ] {
      id = fresh.dale.send(Server.setup.add(other))
      expect picture_on(fresh.bo.open_tab("/grids/{id}")) == ["...", "...", "..."]
    }

    // Nobody has rated the new grid itself, so it can still lose that square, or be deleted.
    tab.click("Edit grid")
    tab.type("Feed rates (in/min)", "10, 20, 25")
    tab.click("Save grid")
    expect picture_on(tab) == ["...", "...", "..."]
    tab.click("Edit grid")
    tab.click("Delete grid")
    tab.click("Delete")
    expect fresh.bo.send(Server.grids.one(fresh.grid_id)) fails e and e.kind is :not_found
  })
}

test "a square lists damage from another grid, which only its author can withdraw"
    with scenarios, test_tabs {
  in_shop_with(three_by_three, first => {
    damage = first.rate(first.ann, 2000, 20, :damaging)
    fresh = first.replace_grid(three_by_three)
    fresh.rate_five_clean(fresh.bo, 2000, 20)
    withdraw = "Withdraw your damaging rating of 20 in/min at 2,000 RPM"
    for other in [copy fresh.bo, copy fresh.dale] {
      theirs = fresh.open_grid(other)
      theirs.click("20 in/min at 2,000 RPM: damaging")
      expect theirs.texts(css(".history .verdict")) == ["Damaging", "Clean"]
      expect theirs.texts(css(".history .author")) == ["ann", "bo"]
      expect theirs.texts(css(".history li:first-child a")) == ["From another grid"]
      expect theirs.count(css(".history a")) == 1 and not theirs.is_visible(withdraw)
      expect other.send(Server.ratings.withdraw(damage)) fails e and e.kind is :forbidden
    }

    tab = fresh.open_grid(fresh.ann)
    tab.click("20 in/min at 2,000 RPM: damaging")
    tab.click(withdraw)
    tab.click("Withdraw rating")
    expect tab.texts(css(".figures")) == ["20 in/min at 2,000 RPM"]
    expect tab.texts(css(".history .verdict")) == ["Clean"]
      and tab.count(css(".matrix .count")) == 0
    expect picture_on(first.open_grid(first.ann)) == ["...", "...", "..."]

    logged = fresh.bo.send(Server.logbook.page(Query {}))
    expect logged.total == 6 and logged.rows.count(entry => not entry.rating.is_standing) == 1
  })
}

test "a square keeps ratings from several grids in order, and links to where each was given"
    with scenarios, test_tabs {
  in_shop_with(three_by_three, first => {
    _ = first.rate(first.ann, 2000, 20, :rough, "oldest")
    _ = first.rate(first.ann, 2000, 20, :clean, "stays behind")
    second = first.replace_grid(three_by_three)
    _ = second.rate(second.ann, 2000, 20, :rough, "own")
    third = second.replace_grid(three_by_three)
    _ = third.rate(third.ann, 2000, 20, :rough, "newest")
    _ = third.rate(third.ann, 2000, 30, :damaging, "another feed")

    tab = second.open_grid(second.bo)
    tab.click("20 in/min at 2,000 RPM: rough")
    expect tab.texts(css(".history .note")) == ["newest", "own", "oldest"]
    tab.click(css(".history li:last-child a"))
    expect tab.texts(css(".history .note")) == ["newest", "own", "oldest", "stays behind"]
  })
}

test "an old grid can be put back, and shows a newer grid's rough rating"
    with scenarios, test_tabs {
  in_shop_with(three_by_three, first => {
    first.rate_five_clean(first.ann, 2000, 20)
    fresh = first.replace_grid(three_by_three)
    chatter = fresh.rate(fresh.bo, 2000, 30, :rough)
    tab = first.open_grid(first.dale)
    tab.click("Put back in use")
    expect tab.has_text(css("body"), "There's already a grid for 1/2 end mill in 4140.")
    expect tab.is_visible("Retired") and picture_on(tab) == [".r.", "ccc", ".c."]

    fresh.dale.send(Server.setup.set_retired(fresh.grid_id, true))
    tab.click("Put back in use")
    expect picture_on(tab) == [".r.", "ccc", ".c."] and tab.texts(css(".matrix .count")) == ["2"]
    expect gives_no_advice(tab)

    fresh.bo.send(Server.ratings.withdraw(chatter))
    wait(2s)
    expect tab.texts(css(".figures")) == ["20 in/min at 2,000 RPM"]
  })
}

// ## A grid that lacks the speed or the feed

test "damage between two feeds is listed, until the grid gains its square"
    with scenarios, test_tabs {
  in_shop_with(three_by_three, first => {
    damage = first.rate(first.ann, 2000, 20, :damaging)
    fresh = first.replace_grid(Setup { ..three_by_three, feeds: "10, 15, 30" })
    fresh.rate_five_clean(fresh.bo, 2000, 15)
    tab = fresh.open_grid(fresh.dale)
    expect tab.texts(css(".figures")) == ["15 in/min at 2,000 RPM"]
    expect tab.texts(css(".off-grid .setting, .off-grid .verdict, .off-grid .author"))
      == ["20 in/min at 2,000 RPM", "Damaging", "ann"]
    expect tab.count(css(".off-grid button")) == 0

    tab.click("Edit grid")
    tab.type("Feed rates (in/min)", "10, 15, 20, 30")
    tab.click("Save grid")
    expect picture_on(tab) == [".c.", ".d.", "ccc", ".c."]
    expect tab.count(css(".off-grid")) == 0 and gives_no_advice(tab)

    tab.click("Edit grid")
    tab.type("Feed rates (in/min)", "10, 15, 30")
    tab.click("Save grid")
    expect tab.texts(css(".field-error")) == ["Keep 20 in/min, since it has a standing rating."]
    fresh.ann.send(Server.ratings.withdraw(damage))
    tab.click("Save grid")
    expect tab.texts(css(".figures")) == ["15 in/min at 2,000 RPM"]
    expect tab.count(css(".off-grid")) == 0
  })
}

test "a rating with no square here is withdrawn from the list, on a retired grid too"
    with scenarios, test_tabs {
  is_retired = each(false, true)
  in_shop_with(three_by_three, first => {
    _ = first.rate(first.ann, 2000, 20, :damaging)
    _ = first.rate(first.bo, 3000, 10, :rough)
    _ = first.rate(first.ann, 1000, 10, :rough)
    first.rate_five_clean(first.bo, 2000, 20)
    fresh =
      first.replace_grid(Setup { ..three_by_three, speeds: "1000 2000 2500", feeds: "10 15 30" })
    fresh.dale.send(Server.setup.set_retired(fresh.grid_id, is_retired))

    tab = fresh.open_grid(fresh.ann)
    expect picture_on(tab) == ["...", "...", "r.."]
    expect tab.texts(css(".off-grid .setting"))
      == ["20 in/min at 2,000 RPM", "10 in/min at 3,000 RPM"]
    tab.click("Withdraw your damaging rating of 20 in/min at 2,000 RPM")
    tab.click("Withdraw rating")
    expect tab.texts(css(".off-grid .setting")) == ["10 in/min at 3,000 RPM"]
    expect picture_on(first.open_grid(first.ann)) == [".c.", "ccc", "rcr"]
  })
}
