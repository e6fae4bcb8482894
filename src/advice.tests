// What the server advises for each machine.
import extra/data_table { Query }
import server/scenarios
import ./board { at }
import ./leads { Lead }
import ./logbook
import ./machine_setup { MachineSetup }
import ./ratings
import ./setup
import ./shop { five_by_five, in_shop_with, in_shop_with_machines, knee_mill, router }

test "each machine is advised within its reach" with scenarios {
  in_shop_with_machines((shop, ids) => {
    for picked in [none, some(copy ids.vmc), some(copy ids.router)] {
      board = shop.board_for(picked)
      expect board.recommended == at(4000, 40) and board.leads.is_empty()
      expect board.is_not_yet_run == (picked == ids.router)
    }

    board = shop.board_for(ids.knee_mill)
    expect board.recommended == at(2000, 20) and board.is_not_yet_run
    expect board.leads == [
      Lead { target: at(3000, 30), to_try: [at(3000, 30)] },
      Lead { target: at(2000, 30), to_try: [at(1000, 30), at(3000, 30), at(2000, 40)] },
    ]
    expect board.rows == shop.board_for(none).rows
  })
}

test "a recommendation's clean neighbor may be out of reach" with scenarios {
  in_shop_with_machines((shop, ids) => {
    run = shop.rate(shop.ann, 3000, 30, :clean, machine_id: ids.knee_mill)
    board = shop.board_for(ids.knee_mill)
    expect board.recommended == at(3000, 30) and not board.is_not_yet_run
    expect board.leads.is_empty() and board.has_more_out_of_reach
    expect shop.board_for(none).recommended == at(4000, 40)
    found = shop.bo.send(Server.logbook.page(Query { search: "knee" }))
    expect found.rows.map(it => it.rating.id) == [run]
  })
}

test "only a standing clean run of that square, grid and machine lifts the mark" with scenarios {
  in_shop_with_machines((shop, ids) => {
    fresh = shop.replace_grid(five_by_five)
    _ = fresh.rate(shop.ann, 2000, 20, :clean, machine_id: ids.knee_mill)
    shop.dale.send(Server.setup.set_retired(fresh.grid_id, true))
    shop.dale.send(Server.setup.set_retired(shop.grid_id, false))
    _ = shop.rate(shop.ann, 2000, 20, :clean)
    _ = shop.rate(shop.ann, 2000, 10, :clean, machine_id: ids.knee_mill)
    expect shop.board_for(ids.knee_mill).is_not_yet_run

    run = shop.rate(shop.ann, 2000, 20, :clean, machine_id: ids.knee_mill)
    expect not shop.board_for(ids.knee_mill).is_not_yet_run
    shop.ann.send(Server.ratings.withdraw(run))
    expect shop.board_for(ids.knee_mill).is_not_yet_run
  })
}

test "a rough run on one machine counts for all, even once it's retired" with scenarios {
  in_shop_with_machines((shop, ids) => {
    _ = shop.rate(shop.ann, 3000, 30, :clean, machine_id: ids.knee_mill)
    _ = shop.rate(shop.ann, 4000, 30, :rough, machine_id: ids.router)
    (mills, shops, routers) =
      (shop.board_for(ids.knee_mill), shop.board_for(none), shop.board_for(ids.router))
    expect mills.rows[2].squares[3].verdict == :rough and mills.recommended == at(2000, 20)
    expect mills.leads == [Lead { target: at(2000, 30), to_try: [at(1000, 30), at(2000, 40)] }]
    expect shops.recommended == at(2000, 20)
    expect shops.leads.map(it => it.target) == [at(3000, 40), at(2000, 30), at(2000, 40)]
    expect routers.recommended is none and routers.leads.is_empty()

    shop.retire_machine(ids.router)
    expect shop.board_for(ids.knee_mill) == mills and shop.board_for(none) == shops

    fresh = shop.replace_grid(five_by_five)
    for picked in [
      none,
      some(copy ids.knee_mill),
      some(copy ids.vmc),
      some(copy ids.router),
      some("deleted"),
    ] {
      expect fresh.board_for(picked).rows[2].squares[3].verdict == :rough
    }

    expect fresh.ratings_at(4000, 30) is [carried] and carried.machine == "Router"
  })
}

test "advice follows a machine's limits, and its ratings stay as they were" with scenarios {
  in_shop_with_machines((shop, ids) => {
    mill = ids.knee_mill
    _ = shop.rate(shop.ann, 3000, 30, :clean, machine_id: mill)
    given = shop.ratings_at(3000, 30)

    shop.change_machine(mill, MachineSetup { ..knee_mill, top_feed: "30" })
    expect shop.board_for(mill).recommended == at(3000, 30)
    shop.change_machine(mill, MachineSetup { ..knee_mill, top_feed: "29.999" })
    expect shop.board_for(mill).recommended == at(2000, 20)
      and shop.board_for(mill).leads.is_empty()
    shop.change_machine(mill, MachineSetup { ..knee_mill, top_speed: "2,999" })
    expect shop.board_for(mill).recommended == at(2000, 20)
    expect shop.board_for(mill).leads
      == [Lead { target: at(2000, 30), to_try: [at(1000, 30), at(2000, 40)] }]
    expect shop.ratings_at(3000, 30) == given and given[0].machine == "Knee mill"

    shop.change_machine(mill, MachineSetup { ..knee_mill, name: "Mill 2" })
    expect shop.ratings_at(3000, 30) is [run] and run.is_standing and run.machine == "Mill 2"
  })
}

test "a machine's tie goes to the lowest speed that it can run, but never to an edge"
    with scenarios {
  in_shop_with(five_by_five, shop => {
    for square in shop.board_for(none).rows.flat_map(row => row.squares) {
      _ = shop.rate(shop.ann, square.setting.speed, square.setting.feed, :clean)
    }

    expect shop.board_for(none).recommended == at(2000, 40)
    expect shop.board_for(shop.add_machine(knee_mill)).recommended == at(2000, 40)
    expect shop.board_for(shop.add_machine(router)).recommended == at(4000, 40)

    lathe = MachineSetup {
      name: "Lathe",
      lowest_speed: "2,500",
      top_speed: "9,000",
      top_feed: "35",
    }

    id = shop.add_machine(lathe)
    expect shop.board_for(id).recommended == at(3000, 30)
    shop.change_machine(id, MachineSetup { ..lathe, lowest_speed: "4,500" })
    expect shop.board_for(id).recommended is none
  })
}
