// The first screen, which has every grid in the shop.
import icons { Icon }
import text_search
import ../../share/reach { Choice }
import ../../src/account
import ../../src/grids
import ../../src/machines
import ../../src/summary { Summary }
import ./grid_card { GridCard }
import ./layout { Logo, Shell }
import ./machine_picker { MachinePicker }
import ./picking { link }

view HomeScreen(edit search: Text = "", machine: Text? = none) at "/" in Shell {
  live listing = await Server.grids.list(machine)
  live all_grids = @listing.grids
  live all_machines = await Server.machines.list()
  live is_foreman = await Server.account.is_foreman()
  live found = @all_grids.filter(grid => matches(grid, @search))
  live retired = @found.filter(grid => grid.is_retired)

  <title>"Grids"</title>
  <main class="flow">
    <header>
      <hgroup>
        <h1>"Grids"</h1>
        <p>"Pick a tool and a metal to see what works, or to rate a run."</p>
      </hgroup>
      if @is_foreman {
        <a class="button primary" href={link("/new-grid")}><Icon name={icons.plus}/>"New grid"</a>
      }
    </header>
    <MachinePicker choice={@listing.choice} all_machines={@all_machines}/>
    if @all_grids.is_empty() {
      <NoGrids is_foreman={@is_foreman}/>
    } else {
      <input
        type="search"
        aria-label="Find a tool or a metal"
        placeholder="Find a tool or a metal"
        value={edit @search}
      />
      if @found.size == @retired.size { <p class="muted">"No grid in use matches."</p> }
      <Cards listed={@found.filter(grid => not grid.is_retired)} choice={@listing.choice}/>
    }
    if not @retired.is_empty() {
      <details>
        <summary>{@retired.size.with_noun("retired grid", "retired grids")}</summary>
        <Cards listed={@retired} choice={@listing.choice}/>
      </details>
    }
  </main>
}

// Each word may be in the tool or in the metal, so "drill 304" finds a drill in 304 stainless.
fn matches(grid: Summary, search: Str) -> Bool {
  names = "{grid.name.tool} {grid.name.metal}"
  search.words().list().all(word => text_search.contains(names, word))
}

view Cards(listed: List<Summary>, choice: Choice) {
  <ul class="cards">
    for grid in listed key grid.name.id { <GridCard grid={grid} choice={choice}/> }
  </ul>
}

view NoGrids(is_foreman: Bool) {
  <div class="empty">
    <Logo/>
    <h2>"No grids yet"</h2>
    if is_foreman {
      <p>"Set one up for a tool and a metal, and then invite your machinists to rate it."</p>
    } else {
      <p>"Ask your foreman to set one up for the tool and the metal that you're running."</p>
    }
  </div>
}
