// A rating that's half filled in when its page is reloaded, or left and come Back to.
import test_tabs { BrowserTab, css, open_tab, wait }
import extra/data_table { Query }
import server/scenarios
import ../share/verdicts { Verdict }
import ./account { sign_in_by_form }
import ./board { at }
import ./logbook
import ./machine_setup { MachineSetup }
import ./setup { Setup }
import ./shop {
  MachineIds, Shop, in_shop_with, in_shop_with_machines, knee_mill, square_at, three_by_three, vmc,
}

const machine_field = "Machine (optional)"
const note_field = "Note (optional)"
const mark = "Not yet run on this machine"
const in_titanium = Setup { ..three_by_three, metal: "Titanium" }

type Trip = reload | logbook_and_back

fn take_trip(tab: BrowserTab, trip: Trip) {
  match trip {
    :reload => tab.reload()
    :logbook_and_back => {
      tab.click("Logbook")
      tab.back()
    }
  }

  wait(2s)
}

// Each has its machine's name, and its note.
fn anns_ratings(shop: Shop) -> List<(Verdict, Text?, Text)> {
  own = shop.ratings_at(2000, 20).filter(it => it.author == "ann")
  own.map(it => (it.verdict, it.machine, it.note))
}

test "a half-filled rating keeps its retired machine, and is refused" with scenarios, test_tabs {
  set_time_limit(120s)
  (trip, note) = (each(Trip.reload, :logbook_and_back), each("", "good chips"))
  in_shop_with_machines((shop, ids) => {
    tab = shop.open_grid(shop.ann, machine_id: ids.knee_mill)
    tab.click(square_at(2000, 20))
    tab.click("Clean")
    tab.type(machine_field, "VMC")
    if note != "" { tab.type(note_field, note) }
    shop.retire_machine(ids.vmc)
    wait(2s)
    take_trip(tab, trip)
    tab.click("Save rating")
    expect anns_ratings(shop).is_empty() and tab.is_visible(mark)
    expect tab.texts(css(".field-error"))
      == ["VMC has been retired, so a new rating can't name it."]

    tab.click("Clean")
    tab.type(machine_field, "None")
    tab.click("Save rating")
    expect anns_ratings(shop) == [(:clean, none, note)] and tab.is_visible(mark)
  })
}

test "a half-filled rating keeps its deleted machine, and is refused" with scenarios, test_tabs {
  set_time_limit(120s)
  in_shop_with_machines((shop, _) => {
    lathe = shop.add_machine(MachineSetup { ..knee_mill, name: "Lathe" })
    tab = shop.open_grid(shop.ann)
    tab.click(square_at(2000, 20))
    tab.click("Rough")
    tab.type(machine_field, "Lathe")
    shop.delete_machine(lathe)
    take_trip(tab, each(Trip.reload, :logbook_and_back))
    tab.click("Save rating")
    expect anns_ratings(shop).is_empty()
    expect tab.texts(css(".field-error")) == ["That machine has been deleted."]
    expect tab.is_visible("20 in/min at 2,000 RPM: clean, with room for error")
  })
}

test "a half-filled rating comes back whole if nothing has changed" with scenarios, test_tabs {
  set_time_limit(120s)
  in_shop_with_machines((shop, ids) => {
    tab = shop.open_grid(shop.ann, machine_id: ids.knee_mill)
    tab.click(square_at(2000, 20))
    tab.click("Clean")
    tab.type(machine_field, "VMC")
    tab.type(note_field, "good chips")
    take_trip(tab, each(Trip.reload, :logbook_and_back))
    expect tab.is_checked("Clean") and tab.value(machine_field) == ids.vmc
    expect tab.value(note_field) == "good chips"
    tab.click("Save rating")
    expect anns_ratings(shop) == [(:clean, "VMC", "good chips")]
  })
}

test "Back doesn't move a half-filled rating to a machine that was picked on another screen"
    with scenarios, test_tabs {
  set_time_limit(120s)
  in_shop_with_machines((shop, ids) => {
    tab = shop.open_grid(shop.ann, machine_id: ids.vmc)
    tab.click(square_at(2000, 20))
    tab.click("Clean")
    tab.click("Grids")
    tab.type("Advice for", "Knee mill")
    tab.back()
    wait(2s)
    tab.click("Save rating")
    expect anns_ratings(shop) == [(:clean, "VMC", "")] and tab.is_visible(mark)
  })
}

test "a half-filled rating isn't saved for another metal until the machinist has been told"
    with scenarios, test_tabs {
  set_time_limit(120s)
  trip: Trip? = each(none, some(Trip.reload), some(Trip.logbook_and_back))
  in_shop_with(three_by_three, shop => {
    tab = shop.open_grid(shop.ann)
    tab.click(square_at(2000, 20))
    tab.click("Clean")
    shop.change_grid(in_titanium)
    wait(2s)
    if trip is some(taken) { take_trip(tab, taken) }
    tab.click("Save rating")
    expect anns_ratings(shop).is_empty()
    expect tab.texts(css(".form-error")) == [
      "That wasn't saved, because this has changed since you opened it. It's now 1/2 end mill in Titanium.",
    ]

    wait(1s)
    tab.click("Save rating")
    expect anns_ratings(shop) == [(:clean, none, "")]
  })
}

test "a machinist is told of a new metal that came before they began, or overtook their rating"
    with scenarios, test_tabs {
  set_time_limit(120s)
  in_shop_with(three_by_three, shop => {
    tab = shop.open_grid(shop.ann)
    tab.click(square_at(2000, 20))
    if each(false, true) {
      tab.click("Clean")
      tab.set_network(:late_request(1s), only: "/_calls/ratings/add")
      tab.click("Save rating")
      shop.change_grid(in_titanium)
      wait(3s)
      expect tab.has_text(css(".form-error"), "this has changed since you saw it")
    } else {
      shop.change_grid(in_titanium)
      wait(2s)
      tab.click("Clean")
    }

    tab.click("Save rating")
    expect anns_ratings(shop).is_empty() and tab.has_text(css(".form-error"), "in Titanium")
    wait(1s)
    tab.click("Save rating")
    expect anns_ratings(shop) == [(:clean, none, "")]
  })
}

test "a rating doesn't come back once it's saved or its square is closed"
    with scenarios, test_tabs {
  set_time_limit(120s)
  in_shop_with_machines((shop, ids) => {
    tab = shop.open_grid(shop.ann, machine_id: ids.knee_mill)
    tab.click(square_at(2000, 20))
    tab.click("Clean")
    tab.type(machine_field, "VMC")
    if each(false, true) { take_trip(tab, :reload) }
    tab.click(each("Save rating", "Close", square_at(1000, 10)))
    wait(1s)
    tab.click(square_at(2000, 20))
    for _ in 0..2 {
      expect not tab.is_checked("Clean") and tab.value(machine_field) == ids.knee_mill
      take_trip(tab, :reload)
    }
  })
}

test "a rating whose reply was lost isn't offered again after a reload" with scenarios, test_tabs {
  set_time_limit(120s)
  in_shop_with(three_by_three, shop => {
    tab = shop.open_grid(shop.ann)
    tab.click(square_at(2000, 20))
    tab.click("Rough")
    tab.set_network(:lost_reply(1), only: "/_calls/ratings/add")
    tab.click("Save rating")
    take_trip(tab, :reload)
    tab.click("Save rating")
    expect anns_ratings(shop) == [(:rough, none, "")]
  })
}

test "a half-filled rating can still be read once its square or its grid has gone"
    with scenarios, test_tabs {
  set_time_limit(120s)
  in_shop_with(three_by_three, shop => {
    tab = shop.open_grid(shop.ann)
    tab.click(square_at(2000, 20))
    tab.click("Rough")
    tab.type(note_field, "squeal")
    if each(false, true) {
      shop.dale.send(Server.setup.set_retired(shop.grid_id, true))
    } else {
      shop.change_grid(Setup { ..shop.setup, feeds: "10, 25, 30" })
    }

    take_trip(tab, :reload)
    expect not tab.is_visible("Save rating") and tab.has_text(css(".details"), "squeal")
  })
}

// ## Where it's kept, and when it goes

const notice = "You typed this earlier"

// Returns whether the form says Rough, its machine's id and its note.
fn entries_on(tab: BrowserTab) -> (Bool, Text, Text) {
  (tab.is_checked("Rough"), tab.value(machine_field), tab.value(note_field))
}

fn half_fill(tab: BrowserTab) {
  tab.click("Rough")
  tab.type(machine_field, "VMC")
  tab.type(note_field, "squeal")
}

fn expect_back(tab: BrowserTab, machine_id: Str) {
  wait(1s)
  expect entries_on(tab) == (true, machine_id, "squeal") and tab.has_text(css(".panel"), notice)
}

fn expect_empty(tab: BrowserTab, ids: MachineIds) {
  wait(1s)
  expect Verdict.all.all(verdict => not tab.is_checked(verdict.label))
  expect entries_on(tab) == (false, ids.knee_mill, "") and not tab.has_text(css("main"), notice)
}

fn select_by_the_list(tab: BrowserTab, grid_title: Str) {
  tab.click("Grids")
  tab.click(grid_title)
  tab.click(square_at(2000, 20))
}

test "a half-filled rating waits on its own grid, until it's discarded" with scenarios, test_tabs {
  set_time_limit(120s)
  in_shop_with_machines((shop, ids) => {
    _ = shop.add_grid(Setup { ..shop.setup, tool: "Drill" })
    tab = shop.open_grid(shop.ann, machine_id: ids.knee_mill, selected: at(2000, 20))
    half_fill(tab)
    select_by_the_list(tab, "Drill in Brass")
    expect_empty(tab, ids)
    select_by_the_list(tab, "End mill in Brass")
    expect_back(tab, ids.vmc)

    tab.click("Discard")
    expect_empty(tab, ids)
    tab.reload()
    expect_empty(tab, ids)
  })
}

test "a half-filled rating outlasts a sign-out, for its author alone" with scenarios, test_tabs {
  set_time_limit(120s)
  in_shop_with_machines((shop, ids) => {
    address = shop.address(machine_id: ids.knee_mill, selected: at(2000, 20))
    tab = open_tab(address)
    sign_in_by_form(tab, "ann", "a-password")
    half_fill(tab)
    for name in ["bo", "ann"] {
      tab.click("Sign out")
      sign_in_by_form(tab, name, "a-password")
      tab.visit(address)
      if name == "bo" { expect_empty(tab, ids) } else { expect_back(tab, ids.vmc) }
    }
  })
}

test "trimming keeps a half-filled rating, unless that closes its square"
    with scenarios, test_tabs {
  set_time_limit(120s)
  in_shop_with_machines((shop, ids) => {
    tab = shop.open_grid(shop.ann, machine_id: ids.knee_mill, selected: at(2000, 20))
    half_fill(tab)
    for (button, squares) in [("Show whole grid", 25), ("Trim to this machine", 12)] {
      tab.click(button)
      expect tab.count(css(".square")) == squares and entries_on(tab) == (true, ids.vmc, "squeal")
    }

    tab.click("Show whole grid")
    tab.click(square_at(4000, 40))
    expect_empty(tab, ids)
    half_fill(tab)
    tab.click("Trim to this machine")
    expect tab.count(css(".square")) == 12 and tab.count(css(".panel, [aria-pressed=true]")) == 0
    for setting in [at(4000, 40), at(2000, 20)] {
      tab.visit(shop.address(machine_id: ids.knee_mill, selected: setting))
      expect_empty(tab, ids)
    }

    expect shop.bo.send(Server.logbook.page(Query {})).total == 10
  })
}

test "a rating that's continued from another tab is saved for the machine that it shows"
    with scenarios, test_tabs {
  set_time_limit(120s)
  in_shop_with_machines((shop, ids) => {
    tab = shop.open_grid(shop.ann, selected: at(2000, 20))
    tab.type(machine_field, "Knee mill")
    half_fill(shop.open_grid(shop.ann, selected: at(2000, 20)))
    wait(2s)
    tab.click("Continue here")
    wait(2s)
    expect entries_on(tab) == (true, ids.vmc, "squeal")
    tab.click("Save rating")
    expect anns_ratings(shop) == [(:rough, "VMC", "squeal")]
  })
}

// What an earlier version of the page stored for a rough rating of 20 in/min at 2,000 RPM.
const stored_earlier: Str = embed "fixtures/half_filled_rating.json"

test "a half-filled rating that an earlier version stored still opens" with scenarios, test_tabs {
  set_time_limit(120s)
  machine: Text? = each(none, some("VMC"))
  in_shop_with_machines((shop, ids) => {
    machine_id: Text = if machine is none { "" } else { ids.vmc }
    stored = stored_earlier.replace("GRID_ID", shop.grid_id).replace("MACHINE_ID", machine_id)
    tab = shop.ann.open_tab("/")
    tab.store(:unsent, "stet-draft/66680324-5c7b-4fcc-ad97-f7dd1ea360d2", stored)
    tab.visit(shop.address(machine_id: ids.knee_mill, selected: at(2000, 20)))
    expect_back(tab, machine_id)
    tab.click("Save rating")
    expect anns_ratings(shop) == [(:rough, machine, "squeal")]
  })
}

// ## Whatever happens before it's saved

table Named  | label: Str {
  no_machine | "None"
  mill       | "Knee mill"
  center     | "VMC"
}

type Step =
  | name(Named)
  | pick(Named)
  | type_note
  | retire(Named)
  | delete(Named)
  | change_metal
  | reload
  | press_save_in_vain
  | leave_and_back(picking: Named?)

// What the machinist means to save, and what has become of the shop.
data Meant {
  machine: Named,
  has_chosen_machine: Bool = false,
  note: Text = "",
  picked: Named,
  gone: List<Named> = [],
  has_metal_changed: Bool = false,
}

// Returns false if that machine is picked already, or isn't on offer.
fn Meant.pick(edit self, tab: BrowserTab, named: Named) -> Bool {
  if named == @picked or @gone.has(named) { return false }
  tab.type("Advice for", if named is :no_machine { "Whole shop" } else { named.label })
  @picked = named
  true
}

// `ids` has each machine's id, in the order of `Named`.
fn Meant.take_step(edit self, shop: Shop, tab: BrowserTab, ids: [Text], step: Step) {
  match step {
    :name(named) if named != @machine and not @gone.has(named) => {
      tab.type(machine_field, named.label)
      (@machine, @has_chosen_machine) = (named, true)
    }
    :pick(named) => if @pick(tab, named) and not @has_chosen_machine { @machine = named }
    :type_note => {
      @note = "good chips"
      tab.type(note_field, @note)
    }
    :retire(named) | :delete(named) if named != :no_machine and not @gone.has(named) => {
      id = ids[Int(named)]
      if step is :retire(_) { shop.retire_machine(id) } else { shop.delete_machine(id) }
      @gone.push(named)
    }
    :change_metal if not @has_metal_changed => {
      shop.change_grid(in_titanium)
      @has_metal_changed = true
    }
    :reload => tab.reload()
    :press_save_in_vain if @gone.has(@machine) and not @has_metal_changed =>
      tab.click("Save rating")
    :leave_and_back(picking) => {
      tab.click("Grids")
      if picking is some(named) { _ = @pick(tab, named) }
      tab.back()
    }
    else => {}
  }

  wait(2s)
}

test "a half-filled rating is saved for what it was meant for, or not at all" (
  picked: Named,
  steps: [Step; 5],
) with scenarios, test_tabs {
  set_time_limit(120s)
  in_shop_with(three_by_three, shop => {
    ids = ["", shop.add_machine(knee_mill), shop.add_machine(vmc)]
    machine_id: Text? = if picked is :no_machine { none } else { ids[Int(picked)] }
    tab = shop.open_grid(shop.ann, machine_id, selected: at(2000, 20))
    tab.click("Clean")
    var meant = Meant { machine: picked, picked }
    for step in steps { meant.take_step(shop, tab, ids, step) }

    tab.click("Save rating")
    if meant.has_metal_changed or meant.gone.has(meant.machine) {
      expect anns_ratings(shop).is_empty() and tab.count(css(".field-error, .form-error")) == 1
    } else {
      machine: Text? = if meant.machine is :no_machine { none } else { meant.machine.label }
      expect anns_ratings(shop) == [(:clean, machine, meant.note)]
    }
  })
}
