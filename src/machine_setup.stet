// How a foreman adds, changes and retires machines. Each export takes `Staff`, so a machinist is
// refused. Each mutation claims to leave all but the machines alone, so none can touch a rating.
import calls { Edit, Seen }
import unicode
import server/backend { Staff, Tx }
import ../share/axes { Speed, rate_text }
import ../share/reach { Limits, ShownMachine }
import ../share/typed_steps
import ./access
import ./machines
import ./state { Machine, MachineName, State }

const max_name_length = 80

// A machine as the foreman's form has it, with the limits as they were typed.
pub data MachineSetup { name: MachineName, lowest_speed: Text, top_speed: Text, top_feed: Text }

// Returns the new machine's id.
export mutation add(_: Staff, edit db: State, edit tx: Tx, setup: MachineSetup) -> Text {
  claim identical(db, State { ..old db, machines: db.machines })

  (id, machine) = (tx.new_id(), machine_from(setup))
  check_name_length(machine.name)
  check_no_namesake(db, id, machine)
  db.machines.insert(id, machine)
  id
}

// What the form starts from. Once a rating names a machine, it can't be deleted.
pub data SavedMachine { machine: ShownMachine, setup: MachineSetup, has_ratings: Bool }

export query saved(_: Staff, db: State, id: Text) -> SavedMachine {
  machine = access.machine(db, id)
  SavedMachine {
    machine: machines.shown(id, machine),
    setup: setup_of(machine),
    has_ratings: db.has_rating_naming(id),
  }
}

export mutation update(
  _: Staff,
  edit db: State,
  id: Text,
  change: Edit<MachineSetup>,
) -> MachineSetup {
  claim identical(db, State { ..old db, machines: db.machines })

  previous = access.machine(db, id)
  machine = edited(previous, change.over(setup_of(previous)))
  check_no_namesake(db, id, machine)
  db.machines.put(id, machine)
  setup_of(machine)
}

export mutation set_retired(_: Staff, edit db: State, id: Text, is_retired: Bool) {
  claim identical(db, State { ..old db, machines: db.machines })

  db.machines.put(id, Machine { ..access.machine(db, id), is_retired })
}

// This is for a machine that was added by mistake.
export mutation delete(_: Staff, edit db: State, seen: Seen<ShownMachine>) {
  claim identical(db, State { ..old db, machines: db.machines })

  id = seen.value.id
  machine = db.machines.get(id) else return
  seen.check_unchanged(machines.shown(id, machine))
  if db.has_rating_naming(id) {
    fail calls.invalid("A rating names this machine, so it can't be deleted. Retire it instead.")
  }

  db.machines.remove(id)
}

fn setup_of(machine: Machine) -> MachineSetup {
  MachineSetup {
    name: machine.name,
    lowest_speed: "{machine.limits.lowest_speed}",
    top_speed: "{machine.limits.top_speed}",
    top_feed: rate_text(machine.limits.top_feed),
  }
}

fn machine_from(setup: MachineSetup) -> Machine {
  name = MachineName.of(unicode.trim(setup.name))
    else fail calls.invalid("Name the machine.", field: "name")
  lowest_speed = typed_steps.read_speed(setup.lowest_speed) catch mistake {
    fail calls.invalid(mistake.message, field: "lowest_speed")
  }

  top_speed = typed_steps.read_speed(setup.top_speed) catch mistake {
    fail calls.invalid(mistake.message, field: "top_speed")
  }

  top_feed = typed_steps.read_feed(setup.top_feed) catch mistake {
    fail calls.invalid(mistake.message, field: "top_feed")
  }

  if lowest_speed > top_speed {
    fail calls.invalid("The lowest speed can't be above the top speed.", field: "lowest_speed")
  }

  Machine { name, limits: Limits { lowest_speed, top_speed, top_feed } }
}

fn edited(previous: Machine, setup: MachineSetup) -> Machine {
  typed = machine_from(setup)
  if typed.name != previous.name { check_name_length(typed.name) }
  Machine { ..typed, is_retired: previous.is_retired }
}

// This isn't part of MachineName, since earlier versions saved longer names, which keep working.
fn check_name_length(name: Str) {
  if name.char_count() > max_name_length {
    fail calls.invalid("Name the machine, in up to {max_name_length} characters.", field: "name")
  }
}

// A retired machine keeps its name, since old ratings still show it.
fn check_no_namesake(db: State, id: Str, machine: Machine) {
  (other_id, other) = db.machines.find(it => it.name, machine.plain_name()) else return
  if other_id != id {
    kind = if other.is_retired { "retired machine" } else { "machine" }
    fail calls.invalid("There's already a {kind} called {other.name}.", field: "name")
  }
}
