// A rating that's half filled in when its page is reloaded, or left and come Back to.
import test_tabs { BrowserTab, css, wait }
import server/scenarios
import ../share/verdicts { Verdict }
import ./machine_setup { MachineSetup }
import ./shop { Shop, in_shop_with_machines, knee_mill }

const machine_field = "Machine (optional)"
const note_field = "Note (optional)"
const mark = "Not yet run on this machine"

type Trip = reload | logbook_and_back

fn take_trip(tab: BrowserTab, trip: Trip) {
  match trip {
    :reload => tab.reload()
    :logbook_and_back => {
      tab.click("Logbook")
      tab.back()
    }
  }

  wait(2s)
}

fn open_square(shop: Shop, query: Str = "") -> BrowserTab {
  tab = shop.ann.open_tab("/grids/{shop.grid_id}{query}")
  tab.click(css("#square-2000-20000"))
  tab
}

// Each has its machine's name, and its note.
fn anns_ratings(shop: Shop) -> List<(Verdict, Text?, Text)> {
  own = shop.ratings_at(2000, 20).filter(it => it.author == "ann")
  own.map(it => (it.verdict, it.machine, it.note))
}

test "a half-filled rating keeps its retired machine, and is refused" with scenarios, test_tabs {
  set_time_limit(120s)
  (trip, note) = (each(Trip.reload, :logbook_and_back), each("", "good chips"))
  in_shop_with_machines((shop, ids) => {
    tab = open_square(shop, "?machine={ids.knee_mill}")
    tab.click("Clean")
    tab.type(machine_field, "VMC")
    if note != "" { tab.type(note_field, note) }
    shop.retire_machine(ids.vmc)
    wait(2s)
    take_trip(tab, trip)
    tab.click("Save rating")
    expect anns_ratings(shop).is_empty() and tab.is_visible(mark)
    expect tab.texts(css(".field-error"))
      == ["VMC has been retired, so a new rating can't name it."]

    tab.click("Clean")
    tab.type(machine_field, "None")
    tab.click("Save rating")
    expect anns_ratings(shop) == [(:clean, none, note)] and tab.is_visible(mark)
  })
}

test "a half-filled rating keeps its deleted machine, and is refused" with scenarios, test_tabs {
  set_time_limit(120s)
  in_shop_with_machines((shop, _) => {
    lathe = shop.add_machine(MachineSetup { ..knee_mill, name: "Lathe" })
    tab = open_square(shop)
    tab.click("Rough")
    tab.type(machine_field, "Lathe")
    shop.delete_machine(lathe)
    take_trip(tab, each(Trip.reload, :logbook_and_back))
    tab.click("Save rating")
    expect anns_ratings(shop).is_empty()
    expect tab.texts(css(".field-error")) == ["That machine has been deleted."]
    expect tab.is_visible("20 in/min at 2,000 RPM: clean, with room for error")
  })
}

test "a half-filled rating comes back whole if nothing has changed" with scenarios, test_tabs {
  set_time_limit(120s)
  in_shop_with_machines((shop, ids) => {
    tab = open_square(shop, "?machine={ids.knee_mill}")
    tab.click("Clean")
    tab.type(machine_field, "VMC")
    tab.type(note_field, "good chips")
    take_trip(tab, each(Trip.reload, :logbook_and_back))
    expect tab.is_checked("Clean") and tab.value(machine_field) == ids.vmc
    expect tab.value(note_field) == "good chips"
    tab.click("Save rating")
    expect anns_ratings(shop) == [(:clean, "VMC", "good chips")]
  })
}
