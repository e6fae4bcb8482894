// A foreman's screens for a machine. The server refuses anyone else.
import calls
import editing { Draft }
import router
import widgets/dialog
import ../../share/reach { ShownMachine }
import ../../src/account
import ../../src/machine_setup { MachineSetup }
import ./layout { Field, Shell }
import ./picking { link }

view NewMachineScreen() at "/new-machine" in Shell {
  live is_foreman = await Server.account.is_foreman()
  var draft = Draft<MachineSetup>.blank()

  <title>"New machine"</title>
  <main class="flow narrow">
    <h1>"New machine"</h1>
    if @is_foreman {
      <form
        class="card"
        edits={edit @draft}
        key={1}
        on.submit={
          _ = await Server.machine_setup.add(form)
          router.push(link("/machines"))
        }
      >
        <MachineFields draft={edit @draft}/>
        <footer>
          <button type="button" on.click={router.push(link("/machines"))}>"Cancel"</button>
          <button class="primary">"Add machine"</button>
        </footer>
      </form>
    } else {
      <p>"Only a foreman can add a machine."</p>
    }
  </main>
}

view EditMachineScreen(id: Text) at "/machines/{id}/edit" in Shell {
  live saved = await Server.machine_setup.saved(id)
  var draft = Draft.of(@saved.setup)

  <title>"Edit machine"</title>
  <main class="flow narrow">
    <h1>"Edit machine"</h1>
    <form
      class="card"
      edits={edit @draft}
      key={id}
      on.submit={
        await Server.machine_setup.update(id, form)
        router.push(link("/machines"))
      }
    >
      <MachineFields draft={edit @draft}/>
      <footer>
        <button type="button" on.click={router.push(link("/machines"))}>"Cancel"</button>
        <button class="primary">"Save machine"</button>
      </footer>
    </form>
    if @saved.machine.is_retired { <PutMachineBack id={id}/> } else { <RetireMachine id={id}/> }
    if not @saved.has_ratings { <DeleteMachine machine={@saved.machine}/> }
  </main>
}

view MachineFields(edit draft: Draft<MachineSetup>) {
  <Field label="Name" value={edit @draft.name} placeholder="Knee mill" required/>
  <div class="columns">
    <Field label="Lowest speed (RPM)" value={edit @draft.lowest_speed} placeholder="60" required/>
    <Field label="Top speed (RPM)" value={edit @draft.top_speed} placeholder="4,200" required/>
  </div>
  <Field label="Top feed (in/min)" value={edit @draft.top_feed} placeholder="40" required/>
}

view RetireMachine(id: Text) {
  <section>
    <h2>"Retire this machine"</h2>
    <p class="muted">
      "Nobody can then pick it, or name it in a new rating. Its ratings still count, and you can bring it back."
    </p>
    <div><button on.click={await set_retired(id, true)}>"Retire machine"</button></div>
  </section>
}

view PutMachineBack(id: Text) {
  <section>
    <h2>"This machine is retired"</h2>
    <p class="muted">"Nobody can pick it, or name it in a new rating."</p>
    <div><button on.click={await set_retired(id, false)}>"Put back in use"</button></div>
  </section>
}

fn set_retired(id: Text, is_retired: Bool) {
  await Server.machine_setup.set_retired(id, is_retired)
  router.push(link("/machines"))
}

view DeleteMachine(machine: ShownMachine) {
  live decision = calls.deciding_on(machine)

  <section>
    <h2>"Delete this machine"</h2>
    <p class="muted">"No rating names it, so it can still be deleted."</p>
    <div>
      <button
        class="danger"
        on.click={
          if await dialog.confirm(
            "Delete {machine.name}?",
            accept: "Delete",
            is_destructive: true,
          ) {
            await Server.machine_setup.delete(@decision.seen)
            router.push(link("/machines"))
          }
        }
      >
        "Delete machine"
      </button>
    </div>
  </section>
}
