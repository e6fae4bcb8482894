// What happens between people: calls that cross, screens that are out of date, and restarts.
import calls { Edit, Seen }
import test_tabs { css, wait }
import server/scenarios { kill, power_loss, start }
import ./account { signed_in }
import ./board { at }
import ./grids
import ./people { invited }
import ./ratings
import ./setup { Setup }
import ./shop { end_mill, in_shop, picture_on }

test "two ratings that cross both count, and the worse one shows" with scenarios, test_tabs {
  (anns_delay, bos_delay) = each((3s, 5s), (5s, 3s), (4s, 4s))
  in_shop(shop => {
    ann = shop.open_grid(shop.ann, selected: at(2000, 10))
    bo = shop.open_grid(shop.bo, selected: at(2000, 10))
    ann.click("Clean")
    bo.click("Damaging")
    ann.set_network(:late_request(anns_delay), only: "/_calls/ratings/add")
    bo.set_network(:late_request(bos_delay), only: "/_calls/ratings/add")
    ann.click("Save rating")
    bo.click("Save rating")
    wait(1m)
    for tab in [ann, bo] {
      expect picture_on(tab)[3] == ".d..."
      expect tab.texts(css(".history .author")) == ["bo", "ann"]
    }
  })
}

test "a rating whose reply is lost is saved once" with scenarios, test_tabs {
  in_shop(shop => {
    tab = shop.open_grid(shop.ann, selected: at(2000, 10))
    tab.click("Rough")
    tab.set_network(:lost_reply(1), only: "/_calls/ratings/add")
    tab.click("Save rating")
    wait(1m)
    expect tab.texts(css(".history .verdict")) == ["Rough"]
  })
}

test "a rating that's overtaken by the foreman is refused, with the reason"
    with scenarios, test_tabs {
  in_shop(shop => {
    tab = shop.open_grid(shop.ann, selected: at(2000, 10))
    tab.click("Damaging")
    tab.set_network(:late_request(5s), only: "/_calls/ratings/add")
    tab.click("Save rating")
    shop.dale.send(Server.setup.set_retired(shop.grid_id, true))
    wait(6s)
    expect shop.ratings_at(2000, 10).is_empty()
    expect tab.has_text(css("body"), "This grid has been retired, so it takes no new ratings.")
  })
}

test "an edit that's overtaken by a rating can't take its square away" with scenarios, test_tabs {
  in_shop(shop => {
    tab = shop.dale.open_tab("/grids/{shop.grid_id}/edit")
    tab.type("Feed rates (in/min)", "5, 15, 20")
    tab.set_network(:late_request(5s), only: "/_calls/setup/update")
    tab.click("Save grid")
    _ = shop.rate(shop.ann, 2000, 10, :damaging)
    wait(6s)
    expect tab.is_visible("Keep 10 in/min, since it has a standing rating.")
  })
}

test "a first rating that overtakes an edit keeps an older grid's damage on its square"
    with scenarios, test_tabs {
  in_shop(first => {
    _ = first.rate(first.ann, 2000, 10, :damaging)
    fresh = first.replace_grid(end_mill)
    tab = fresh.dale.open_tab("/grids/{fresh.grid_id}/edit")
    tab.type("Spindle speeds (RPM)", "1000, 3000, 4000")
    tab.set_network(:late_request(5s), only: "/_calls/setup/update")
    tab.click("Save grid")
    _ = fresh.rate(fresh.bo, 1000, 5, :clean)
    wait(6s)
    expect tab.is_visible("Keep 2,000 RPM, since it has a standing rating.")
  })
}

test "a new name that's overtaken by a first rating can be undone, to save the rest"
    with scenarios, test_tabs {
  (field, saved) = each(("Tool", "End mill"), ("Metal", "Brass"))
  in_shop(shop => {
    tab = shop.dale.open_tab("/grids/{shop.grid_id}/edit")
    tab.type(field, "Something else")
    tab.type("Setup notes", "Mist")
    _ = shop.rate(shop.ann, 2000, 10, :clean)
    wait(2s)
    tab.click("Save grid")
    expect tab.is_visible("This grid has been rated, so its tool and metal can't change.")

    expect tab.attribute(field, "readonly") is none
    expect tab.is_visible("This grid has been rated, so it has to stay End mill in Brass.")
    tab.type(field, saved)
    tab.click("Save grid")
    tab.click("Change notes")
    expect tab.texts(css("hgroup .notes")) == ["Mist"]
  })
}

test "agreeing to new notes doesn't undo another foreman's edit" with scenarios, test_tabs {
  in_shop(shop => {
    _ = shop.rate(shop.ann, 2000, 10, :clean)
    tab = shop.dale.open_tab("/grids/{shop.grid_id}/edit")
    tab.type("Setup notes", "Dry")
    tab.click("Save grid")
    mist = Edit.of(end_mill, Setup { ..end_mill, notes: "Mist" })
    _ = signed_in("admin").send(Server.setup.update(shop.grid_id, true, mist))
    wait(each(0s, 2s))
    tab.click("Change notes")
    wait(2s)
    expect shop.ann.send(Server.grids.one(shop.grid_id)).notes == "Mist"
    expect tab.value("Setup notes") == "Dry"
  })
}

test "someone else's rating doesn't disturb one that's being written" with scenarios, test_tabs {
  in_shop(shop => {
    tab = shop.open_grid(shop.ann, selected: at(2000, 10))
    tab.click("Rough")
    tab.type("Note (optional)", "Squeal")
    _ = shop.rate(shop.bo, 2000, 10, :clean)
    wait(2s)
    tab.click("Save rating")
    expect shop.ratings_at(2000, 10).map(it => (it.verdict, it.note))
      == [(:rough, "Squeal"), (:clean, "")]
  })
}

test "ratings and withdrawals outlast a power cut, and a resent one isn't doubled" with scenarios {
  in_shop(shop => {
    shop.paint(shop.ann, [".....", ".....", ".c...", "ccc..", ".c...", "....."])
    shop.bo.send(Server.ratings.withdraw(shop.rate(shop.bo, 2000, 10, :damaging)))
    same_call = shop.bo.with_header("idempotency-key", "k1")
    _ = shop.rate(same_call, 5000, 25, :rough)
    before = shop.ann.send(Server.grids.one(shop.grid_id))
    power_loss()
    start([])
    _ = shop.rate(same_call, 5000, 25, :rough)
    expect shop.ann.send(Server.grids.one(shop.grid_id)) == before
    expect before.recommended == at(2000, 10)
  })
}

test "a rating still stands a year after its author has left" with scenarios {
  in_shop(shop => {
    (cy, cy_id) = invited("cy")
    id = shop.rate(cy, 2000, 10, :damaging)
    shop.dale.send(Server.people.set_disabled(cy_id, true))
    expect cy.send(Server.ratings.withdraw(id)) fails e and e.kind is :signed_out
    scenarios.wait(365 * scenarios.day)
    board = signed_in("ann").send(Server.grids.one(shop.grid_id))
    expect board.rows[3].squares[1].verdict == :damaging
  })
}
