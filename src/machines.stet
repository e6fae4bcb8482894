// Reading the shop's machines. Everyone who is signed in sees them all.
import text_search
import server/backend { User }
import ../share/reach { Choice, ShownMachine }
import ./promises { is_choice_of }
import ./state { Machine, Rating, State }

// Lists the machines by name, including those that are retired.
export query list(_: User, db: State) -> List<ShownMachine> {
  listed = db.machines.all().to_list().map(((id, machine)) => shown(id, machine))
  listed.sorted_by(it => text_search.fold(it.name))
}

pub fn shown(id: Str, machine: Machine) -> ShownMachine {
  ShownMachine { id, name: machine.name, limits: machine.limits, is_retired: machine.is_retired }
}

pub fn choice_of(db: State, machine_id: Text?) -> Choice {
  claim is_choice_of(result, db, machine_id)

  id = machine_id else return :whole_shop
  machine = db.machines.get(id) else return :deleted
  if machine.is_retired { :retired(machine.name) } else { :machine(shown(id, machine)) }
}

// Returns the current name of the machine that a rating ran on, if it names one.
pub fn named_by(db: State, rating: Rating) -> Text? {
  machine =
    db.machines.get(try rating.machine_id) else panic("a machine that's named isn't deleted")
  machine.name
}
