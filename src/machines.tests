// Ratings that name a machine.
import test_tabs { css, wait }
import extra/data_table { Query }
import server/scenarios
import ./board { at }
import ./logbook
import ./machine_setup { MachineSetup }
import ./ratings
import ./setup { Setup }
import ./shop { five_by_five, in_shop_with, knee_mill, router, vmc }

test "a rating is refused if its machine can't reach it, or is retired or deleted" with scenarios {
  in_shop_with(five_by_five, shop => {
    (mill, fast) = (shop.add_machine(knee_mill), shop.add_machine(router))
    expect shop.rate(shop.ann, 4000, 20, :clean, machine_id: mill) fails e
      and e.message == "That speed and feed are out of reach for Knee mill."
    expect shop.rate(shop.ann, 2000, 50, :clean, machine_id: mill) fails e and e.kind is :invalid
    expect shop.rate(shop.ann, 1000, 10, :clean, machine_id: fast) fails e and e.kind is :invalid

    shop.retire_machine(mill)
    shop.delete_machine(fast)
    expect shop.rate(shop.ann, 2000, 20, :clean, machine_id: mill) fails e and e.kind is :invalid
    expect shop.rate(shop.ann, 4000, 20, :clean, machine_id: fast) fails e and e.kind is :invalid
    expect shop.bo.send(Server.logbook.page(Query {})).total == 0

    _ = shop.rate(shop.ann, 4000, 20, :clean)
    expect shop.ratings_at(4000, 20) is [saved] and saved.machine is none
  })
}

test "a machine can't be deleted once a rating names it, even a withdrawn one"
    with scenarios, test_tabs {
  in_shop_with(five_by_five, shop => {
    id = shop.add_machine(vmc)
    run = shop.rate(shop.ann, 4000, 40, :clean, machine_id: id)
    if each(false, true) { shop.ann.send(Server.ratings.withdraw(run)) }
    expect shop.delete_machine(id) fails e
      and e.message == "A rating names this machine, so it can't be deleted. Retire it instead."
    tab = shop.dale.open_tab("/machines/{id}/edit")
    expect tab.is_visible("Retire machine") and not tab.is_visible("Delete machine")
  })
}

test "every list of ratings has the machine's current name" with scenarios, test_tabs {
  in_shop_with(five_by_five, shop => {
    tab = shop.open_grid(shop.ann)
    tab.click("40 in/min at 3,000 RPM: untried")
    expect tab.count(css("select")) == 0
    mill = shop.add_machine(knee_mill)
    shop.retire_machine(shop.add_machine(vmc))
    _ = shop.rate(shop.bo, 3000, 40, :clean)
    wait(2s)
    expect tab.texts(css(".panel option")) == ["None", "Knee mill"]
    tab.click("Rough")
    tab.type("Machine (optional)", "Knee mill")
    tab.click("Save rating")
    who_and_where = css(".author, .machine")
    expect tab.texts(who_and_where) == ["ann", "on Knee mill", "bo"]

    shop.change_machine(mill, MachineSetup { ..knee_mill, name: "Old Bridgeport" })
    fresh = shop.replace_grid(Setup { ..five_by_five, feeds: "10 20 30" })
    expect fresh.open_grid(shop.bo).texts(who_and_where) == ["ann", "on Old Bridgeport"]
    tab.click("Logbook")
    expect tab.texts(who_and_where) == ["ann", "on Old Bridgeport", "bo"]
    tab.visit("/logbook?search=bridge")
    expect tab.texts(who_and_where) == ["ann", "on Old Bridgeport"]
  })
}

test "a form's machine that's retired or deleted isn't quietly dropped" with scenarios, test_tabs {
  (is_deleted, why) = each(
    (false, "Knee mill has been retired, so a new rating can't name it."),
    (true, "That machine has been deleted."),
  )
  is_on_its_way = each(false, true)
  in_shop_with(five_by_five, shop => {
    mill = shop.add_machine(knee_mill)
    tab = shop.open_grid(shop.ann, selected: at(2000, 20))
    tab.click("Damaging")
    tab.type("Machine (optional)", "Knee mill")
    tab.set_network(:late_request(5s), only: "/_calls/ratings/add")
    if is_on_its_way { tab.click("Save rating") }
    if is_deleted { shop.delete_machine(mill) } else { shop.retire_machine(mill) }
    wait(2s)
    if not is_on_its_way { tab.click("Save rating") }
    wait(6s)
    expect tab.texts(css(".field-error")) == [why] and shop.ratings_at(2000, 20).is_empty()
    expect tab.is_focused("Machine (optional)")
    expect tab.attribute("Machine (optional)", "aria-invalid") == "true"

    tab.type("Machine (optional)", "None")
    tab.click("Save rating")
    wait(6s)
    expect shop.ratings_at(2000, 20).map(it => (it.verdict, it.machine)) == [(:damaging, none)]
  })
}

test "a delete that's overtaken by a rating is refused" with scenarios, test_tabs {
  in_shop_with(five_by_five, shop => {
    id = shop.add_machine(vmc)
    tab = shop.dale.open_tab("/machines/{id}/edit")
    tab.set_network(:late_request(5s), only: "/_calls/machine_setup/delete")
    tab.click("Delete machine")
    tab.click("Delete")
    _ = shop.rate(shop.ann, 2000, 20, :rough, machine_id: id)
    wait(6s)
    expect tab.has_text(css("body"), "A rating names this machine")
    expect shop.ratings_at(2000, 20)[0].machine == "VMC"
  })
}
