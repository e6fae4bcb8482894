import test_tabs { css, wait }
import server/scenarios { anonymous }
import ./account { signed_in }
import ./shop { in_shop, knee_mill, router, vmc }

test "a foreman or an admin adds machines, and a machinist sees them by name" with scenarios {
  in_shop(shop => {
    _ = shop.add_machine(vmc)
    _ = signed_in("admin")
      .send(Server.machine_setup.add(MachineSetup { ..knee_mill, name: " knee mill " }))
    expect shop.all_machines().map(it => (it.name, it.limits)) == [
      ("knee mill", Limits { lowest_speed: 60, top_speed: 3000, top_feed: 40 }),
      ("VMC", Limits { lowest_speed: 100, top_speed: 10_000, top_feed: 400 }),
    ]
    expect anonymous().send(Server.machines.list()) fails e and e.kind is :signed_out
  })
}

test "no two machines share a name, even if one is retired" with scenarios {
  in_shop(shop => {
    (mill, other) = (shop.add_machine(knee_mill), shop.add_machine(vmc))
    if each(false, true) { shop.retire_machine(mill) }
    before = shop.all_machines()
    namesake = MachineSetup { ..vmc, name: each("KNEE  mill", "Knee\u{a0}mi\u{200b}ll") }
    expect shop.add_machine(namesake) fails e and e.message.contains("machine called Knee mill.")
    expect shop.change_machine(other, namesake) fails e
      and e.message.contains("machine called Knee mill.")
    expect shop.all_machines() == before

    // A machine can respell its own name, and doing so doesn't put it back in use.
    shop.change_machine(mill, namesake)
    respelled = shop.all_machines()[0]
    expect respelled.name == namesake.name and respelled.is_retired == before[0].is_retired
  })
}

test "a machine's name has up to 80 characters" with scenarios {
  in_shop(shop => {
    letter = each("W", "語")
    id = shop.add_machine(router)
    _ = shop.add_machine(MachineSetup { ..vmc, name: letter.repeat(80) })
    before = shop.all_machines()
    too_long = MachineSetup { ..router, name: letter.repeat(81) }
    why = "Name the machine, in up to 80 characters."
    expect shop.add_machine(too_long) fails e and e.message == why
    expect shop.change_machine(id, too_long) fails e and e.message == why
    expect before.size == 2 and shop.all_machines() == before
  })
}

test "a machine that was saved with a longer name keeps it when its limits change" {
  earlier = machine_from(MachineSetup { ..knee_mill, name: "W".repeat(200) })
  setup = setup_of(earlier)
  slower = edited(earlier, MachineSetup { ..setup, top_feed: "30" })
  expect slower.name == "W".repeat(200) and slower.limits.top_feed == 30

  expect edited(earlier, MachineSetup { ..setup, name: "W".repeat(81) }) fails e
    and e.message.contains("80 characters")
  expect edited(earlier, knee_mill).name == "Knee mill"
}

test "limits are refused as a grid's numbers are, or if they're upside down" with scenarios {
  in_shop(shop => {
    for (lowest_speed, top_speed, top_feed, why) in [
      ("3,001", "3,000", "40", "The lowest speed can't be above the top speed."),
      ("0", "3000", "40", "Each number has to be more than zero."),
      ("60.5", "3000", "40", "A speed has to be a whole number."),
      ("60", "200,001", "40", "A speed can't be over 200,000."),
      ("60", "3000", "10000.001", "A feed can't be over 10,000."),
      ("60", "3000", "1.0005", "“1.0005” isn't a number with up to three decimals."),
    ] {
      setup = MachineSetup { name: "Lathe", lowest_speed, top_speed, top_feed }
      expect shop.add_machine(setup) fails e and e.message == why
    }

    expect shop.all_machines().is_empty()
    _ = shop.add_machine(MachineSetup { ..knee_mill, lowest_speed: "3000" })
  })
}

test "a machinist can't add, change, retire or delete a machine" with scenarios {
  in_shop(shop => {
    id = shop.add_machine(router)
    SavedMachine { machine, setup, .. } = shop.dale.send(Server.machine_setup.saved(id))
    expect shop.ann.send(Server.machine_setup.add(vmc)) fails e and e.kind is :forbidden
    expect shop.ann.send(Server.machine_setup.update(id, Edit.of(setup, vmc))) fails e
      and e.kind is :forbidden
    expect shop.ann.send(Server.machine_setup.set_retired(id, true)) fails e
      and e.kind is :forbidden
    expect shop.ann.send(Server.machine_setup.delete(Seen.of(machine))) fails e
      and e.kind is :forbidden
    expect shop.all_machines() == [machine]

    shop.delete_machine(id)
    expect shop.all_machines().is_empty()
  })
}

// ## Through the page

test "a foreman adds a machine, and a machinist can then look it up" with scenarios, test_tabs {
  in_shop(shop => {
    (tab, anns) = (shop.dale.open_tab("/"), shop.ann.open_tab("/"))
    expect not anns.is_visible("Machines")
    tab.click("Machines")
    expect tab.is_visible("No machines yet.")
    tab.click("New machine")
    tab.type("Name", "Knee mill")
    tab.type("Lowest speed (RPM)", "3,001")
    tab.type("Top speed (RPM)", "3,000")
    tab.type("Top feed (in/min)", "37.5")
    tab.click("Add machine")
    expect tab.texts(css(".field-error")) == ["The lowest speed can't be above the top speed."]
    tab.type("Lowest speed (RPM)", "60")
    tab.click("Add machine")
    expect tab.texts(css("tbody td")) == ["Knee mill", "60 to 3,000 RPM", "37.5 in/min", "Edit"]

    wait(2s)
    anns.click("Machines")
    expect anns.texts(css("tbody td")) == ["Knee mill", "60 to 3,000 RPM", "37.5 in/min"]
    expect not anns.is_visible("New machine")
    anns.visit("/new-machine")
    expect anns.is_visible("Only a foreman can add a machine.")
  })
}

test "a foreman changes, retires, puts back and deletes a machine" with scenarios, test_tabs {
  in_shop(shop => {
    tab = shop.dale.open_tab("/machines/{shop.add_machine(knee_mill)}/edit")
    tab.type("Name", "W".repeat(81))
    tab.click("Save machine")
    expect tab.texts(css(".field-error")) == ["Name the machine, in up to 80 characters."]
    tab.type("Name", "Mill 2")
    tab.type("Top feed (in/min)", "29.999")
    tab.click("Save machine")
    expect tab.texts(css("tbody td")) == ["Mill 2", "60 to 3,000 RPM", "29.999 in/min", "Edit"]

    tab.click("Edit Mill 2")
    tab.click("Retire machine")
    expect tab.texts(css("tbody .badge")) == ["Retired"]
    tab.click("Edit Mill 2")
    tab.click("Put back in use")
    expect tab.count(css("tbody .badge")) == 0

    tab.click("Edit Mill 2")
    tab.click("Delete machine")
    tab.click("Delete")
    expect tab.is_visible("No machines yet.")
  })
}

test "a late edit doesn't undo another foreman's lower limit" with scenarios, test_tabs {
  in_shop(shop => {
    id = shop.add_machine(knee_mill)
    tab = signed_in("admin").open_tab("/machines/{id}/edit")
    tab.type("Name", "Mill 2")
    tab.set_network(:late_request(5s), only: "/_calls/machine_setup/update")
    tab.click("Save machine")
    shop.change_machine(id, MachineSetup { ..knee_mill, top_feed: "30" })
    wait(6s)
    expect shop.all_machines()[0].limits.top_feed == 30 and tab.value("Name") == "Mill 2"
  })
}
