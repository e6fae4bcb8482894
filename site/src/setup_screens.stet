// A foreman's screens. For anyone else their queries are refused, and they get the error page.
import calls
import editing { Draft }
import router
import widgets/dialog
import ../../share/refusals
import ../../src/board { GridName }
import ../../src/setup { Setup }
import ./layout { Shell }
import ./picking { link }
import ./setup_fields { SetupFields }
import ./words { grid_title }

view NewGridScreen() at "/new-grid" in Shell {
  live known = await Server.setup.known_names()
  var draft = Draft<Setup>.blank()

  <title>"New grid"</title>
  <main class="flow narrow">
    <h1>"New grid"</h1>
    <form
      class="card"
      edits={edit @draft}
      key={1}
      on.submit={
        id = await Server.setup.add(form)
        router.push(link("/grids/{id}"))
      }
    >
      <SetupFields draft={edit @draft} known={@known}/>
      <footer>
        <button type="button" on.click={router.push(link("/"))}>"Cancel"</button>
        <button class="primary">"Create grid"</button>
      </footer>
    </form>
  </main>
}

view EditGridScreen(id: Text) at "/grids/{id}/edit" in Shell {
  live known = await Server.setup.known_names()
  live saved = await Server.setup.saved(id)
  live name = GridName { id, tool: @saved.setup.tool, metal: @saved.setup.metal }
  var draft = Draft.of(@saved.setup)

  <title>"Edit grid"</title>
  <main class="flow narrow">
    <h1>"Edit grid"</h1>
    <form
      class="card"
      edits={edit @draft}
      key={id}
      on.submit={
        await Server.setup.update(id, false, form) catch refusal {
          if refusal.code != refusals.new_notes_need_consent { fail refusal }
          if not await confirm_new_notes() { return }
          await Server.setup.update(id, true, form)
        }
        router.push(link("/grids/{id}"))
      }
    >
      <SetupFields
        draft={edit @draft}
        known={@known}
        fixed_name={if @saved.has_been_rated { @name } else { none }}
      />
      <footer>
        <button type="button" on.click={router.push(link("/grids/{id}"))}>"Cancel"</button>
        <button class="primary">"Save grid"</button>
      </footer>
    </form>
    if not @saved.has_been_rated {
      <DeleteGrid name={@name}/>
    } else if not @saved.is_retired {
      <RetireGrid id={id}/>
    }
  </main>
}

fn confirm_new_notes() -> Bool {
  await dialog.confirm(
    "Change the setup notes?",
    detail: "This grid's clean ratings were given under the old notes, and will still count. If the setup is different, retire this grid and start a fresh one instead.",
    accept: "Change notes",
    decline: "Keep editing",
  )
}

view RetireGrid(id: Text) {
  <section>
    <h2>"Retire this grid"</h2>
    <p class="muted">
      "If the tool is gone, or the setup has changed too much for the old clean runs to apply, retire the grid and start another. Its rough and damaging ratings will count on that one too. All of its ratings stay on record, and you can bring it back."
    </p>
    <div>
      <button
        on.click={
          await Server.setup.set_retired(id, true)
          router.push(link("/grids/{id}"))
        }
      >
        "Retire grid"
      </button>
    </div>
  </section>
}

view DeleteGrid(name: GridName) {
  live decision = calls.deciding_on(name)

  <section>
    <h2>"Delete this grid"</h2>
    <p class="muted">"Nobody has rated it, so it can still be deleted."</p>
    <div>
      <button
        class="danger"
        on.click={
          if await dialog.confirm(
            "Delete {grid_title(name)}?",
            accept: "Delete",
            is_destructive: true,
          ) {
            await Server.setup.delete(@decision.seen)
            router.push(link("/"))
          }
        }
      >
        "Delete grid"
      </button>
    </div>
  </section>
}
