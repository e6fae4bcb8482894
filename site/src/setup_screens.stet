// A foreman's screens. For anyone else their queries are refused, and they get the error page.
import editing { Draft }
import router
import ../../src/setup { Setup }
import ./layout { Shell }
import ./setup_fields { SetupFields }

view NewGridScreen() at "/new-grid" in Shell {
  live known = await Server.setup.known_names()
  var draft = Draft<Setup>.blank()

  <title>"New grid"</title>
  <main class="flow setup">
    <h1>"New grid"</h1>
    <form
      class="card"
      edits={edit @draft}
      key={1}
      on.submit={
        id = await Server.setup.add(form)
        router.push("/grids/{id}")
      }
    >
      <SetupFields draft={edit @draft} known={@known}/>
      <footer>
        <button type="button" on.click={router.push("/")}>"Cancel"</button>
        <button class="primary">"Create grid"</button>
      </footer>
    </form>
  </main>
}

view EditGridScreen(id: Text) at "/grids/{id}/edit" in Shell {
  live known = await Server.setup.known_names()
  live saved = await Server.setup.saved(id)
  var draft = Draft.of(@saved.setup)

  <title>"Edit grid"</title>
  <main class="flow setup">
    <h1>"Edit grid"</h1>
    <form
      class="card"
      edits={edit @draft}
      key={id}
      on.submit={
        await Server.setup.update(id, form)
        router.push("/grids/{id}")
      }
    >
      <SetupFields draft={edit @draft} known={@known} is_name_fixed={@saved.has_been_rated}/>
      <footer>
        <button type="button" on.click={router.push("/grids/{id}")}>"Cancel"</button>
        <button class="primary">"Save grid"</button>
      </footer>
    </form>
  </main>
}
