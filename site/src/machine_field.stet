// The rating form's field for the machine that a run was on.
import ../../share/reach { ShownMachine }

// It follows `picked` until the machinist chooses for themselves. An empty id is for no machine.
pub view MachineField(all_machines: List<ShownMachine>, picked: Text) {
  var chosen = ""

  // A machine that goes while it's in the field stays there, so that the rating is refused, and
  // isn't quietly saved with no machine.
  live in_use = all_machines.filter(it => not it.is_retired).map(it => it.id)
  live held: List<Text> = if @chosen == picked { [picked] } else { [picked, @chosen] }
  live offered = @in_use + @held.filter(id => id != "" and not @in_use.has(id))

  if not @offered.is_empty() {
    <div>
      <label>
        "Machine (optional)"
        <select name="machine_id" value={picked} on.input={@chosen = value}>
          <option value="">"None"</option>
          for id in @offered {
            <option value={id}>{label_for(all_machines, id)}</option>
          }
        </select>
      </label>
    </div>
  }
}

fn label_for(all_machines: [ShownMachine], id: Str) -> Text {
  machine = all_machines.first_where(it => it.id == id) else return "A deleted machine"
  if machine.is_retired { "{machine.name} (retired)" } else { machine.name }
}
