// Reading the shop's machines. Everyone who is signed in sees them all.
import text_search
import server/backend { User }
import ../share/reach { ShownMachine }
import ./state { Machine, State }

// Lists the machines by name, including those that are retired.
export query list(_: User, db: State) -> List<ShownMachine> {
  listed = db.machines.all().to_list().map(((id, machine)) => shown(id, machine))
  listed.sorted_by(it => text_search.fold(it.name))
}

pub fn shown(id: Str, machine: Machine) -> ShownMachine {
  ShownMachine { id, name: machine.name, limits: machine.limits, is_retired: machine.is_retired }
}
