// Whose advice a screen shows.
import ../../share/reach { Choice, ShownMachine }
import ./picking

// `choice` is the one that came with the advice, so this never names a machine beside another's.
pub view MachinePicker(choice: Choice, all_machines: List<ShownMachine>) {
  live in_use = all_machines.filter(it => not it.is_retired)
  live shown: Text? = match choice {
    :whole_shop => none
    :machine(machine) => machine.id
    :retired(_) | :deleted => "gone"
  }

  if not @in_use.is_empty() or choice is not :whole_shop {
    <label class="machine-picker">
      "Advice for"
      <select value={@shown} on.change={picking.pick(value)} data-never-store="">
        if choice.is_gone() { <option value="gone" disabled>"Choose…"</option> }
        <option value="">"Whole shop"</option>
        for machine in @in_use { <option value={machine.id}>{machine.name}</option> }
      </select>
    </label>
  }
  if choice.is_gone() {
    <p class="alert warning gone" role="status">
      if choice is :retired(name) {
        "{name} has been retired."
      } else {
        "The machine that was picked has been deleted."
      }
      " To get advice, pick another machine or the whole shop."
    </p>
  }
}

pub view NotYetRun() {
  <span class="badge not-yet-run">"Not yet run on this machine"</span>
}
