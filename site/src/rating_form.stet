// The form to rate a square. It edits a draft, which a reload or Back brings back whole. Left to
// itself, the page would only refill the fields that it still could.
import calls { Seen }
import drafts
import editing { Draft }
import widgets/toasts
import ../../share/axes { Setting }
import ../../share/reach { ShownMachine }
import ../../share/verdicts { Verdict }
import ../../src/board { GridName }
import ../../src/ratings
import ./half_filled { Entry, Subject }
import ./layout { Field }
import ./picking { picked_id }
import ./squares { square_id }
import ./verdict_views { VerdictIcon, paint }
import ./words { grid_title, setting_text }

pub view RatingForm(grid: GridName, setting: Setting, all_machines: List<ShownMachine>) {
  var draft = Draft<Entry>.blank()

  // A rating that's begun has its subject in the draft. Until then it's for the grid as the
  // machinist first saw it, and the picked machine.
  var subject_if_empty = Subject { grid, machine_id: picked_id() }
  live subject = @draft.subject.value()?.to_subject() else @subject_if_empty
  live offered = machines_to_offer(all_machines, @subject.machine_id)

  // This is what makes a subject outlast a reload or Back. Otherwise the rating would come back for
  // whatever the grid's metal and the picked machine were by then.
  fn keep_in_draft(kept: Subject) { @draft.subject.set(kept.to_stored()) }

  // Until the machinist chooses a machine, it follows each pick that's made in sight of the form.
  // One that was made on another screen, before Back, doesn't count.
  task follow_picker {
    run while @subject_if_empty.machine_id != picked_id()

    @subject_if_empty.machine_id = picked_id()
    if @draft.subject.is_on() and not @subject.is_machine_chosen {
      keep_in_draft(Subject { ..@subject, machine_id: picked_id() })
    }
  }

  fn choose_machine(machine_id: Text?) {
    keep_in_draft(Subject { ..@subject, machine_id, is_machine_chosen: true })
  }

  // A new tool or metal stops one press. `calls.deciding_on` would forget the old at a reload.
  fn stop_if_grid_changed() {
    if @subject.grid == grid { return }
    @subject_if_empty.grid = grid
    keep_in_draft(Subject { ..@subject, grid })
    fail calls.invalid(
      "That wasn't saved, because this has changed since you opened it. It's now {grid_title(grid)}."
    )
  }

  // The machine's field always shows the subject's machine. It's still read here, because the
  // server's refusal of a machine is only shown at a field that was read.
  fn save(entry: Entry, machine_id: Text?) {
    stop_if_grid_changed()

    // allow(unchecked-edit): a change was stopped just above.
    _ = await Server.ratings.add(Seen.of(grid), setting, entry.verdict, entry.note, machine_id)
  }

  <form
    edits={edit @draft}
    key={setting}
    on.input={keep_in_draft(@subject)}
    on.submit={
      await save(form)
      form.reset()
      toasts.show("Rated {setting_text(setting)}.", kind: :success)
    }
  >
    <fieldset name="verdict">
      <legend>"How did it cut?"</legend>
      <div class="choices">
        for verdict in Verdict.all key verdict {
          <label class="choice {paint(verdict)}">
            <input
              type="radio"
              name="verdict"
              value={verdict.name}
              checked={edit @draft.verdict}
              aria-label={verdict.label}
              required
            />
            <VerdictIcon verdict={verdict}/>
            <b>{verdict.label}</b>
            <small>{verdict.meaning}</small>
          </label>
        }
      </div>
    </fieldset>
    if not @offered.is_empty() {
      <div>
        <label>
          "Machine (optional)"
          <select name="machine_id" value={@subject.machine_id} on.input={choose_machine(value)}>
            <option value="">"None"</option>
            for id in @offered {
              <option value={id}>{label_for(all_machines, id)}</option>
            }
          </select>
        </label>
      </div>
    }
    <Field label="Note (optional)" value={edit @draft.note} autocomplete="off"/>
    <drafts.Autosave name={square_id(setting)}/>
    <button class="primary">"Save rating"</button>
  </form>
}

// A machine that goes while it's in the form stays there, so that the rating is refused, and isn't
// quietly saved for another or for none.
fn machines_to_offer(all_machines: [ShownMachine], held_id: Text?) -> List<Text> {
  var ids = all_machines.filter(it => not it.is_retired).map(it => it.id)
  if held_id is some(id) and not ids.has(id) { ids.push(id) }
  ids
}

fn label_for(all_machines: [ShownMachine], id: Str) -> Text {
  machine = all_machines.first_where(it => it.id == id) else return "A deleted machine"
  if machine.is_retired { "{machine.name} (retired)" } else { machine.name }
}
