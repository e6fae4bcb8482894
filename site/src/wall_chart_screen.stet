// Every recommendation on one sheet, to print and hang by the machines.
import fields
import icons { Icon }
import extra/data_table { Column }
import ../../share/axes { Feed, Speed }
import ../../src/grids
import ../../src/machines
import ../../src/summary { Summary }
import ./wall_chart_time { WallChartTime }
import ./layout { Shell }
import ./machine_picker { MachinePicker, NotYetRun }
import ./picking { link }
import ./words { feed_text, limits_text, speed_text }

data Line {
  id: Text,
  metal: Text,
  tool: Text,
  feed: Feed,
  speed: Speed,
  notes: Text,
  is_not_yet_run: Bool,
}

Line is fields.Fields

fn line_for(grid: Summary) -> Line? {
  best = try grid.recommended
  Line {
    id: grid.name.id,
    metal: grid.name.metal,
    tool: grid.name.tool,
    feed: best.feed,
    speed: best.speed,
    notes: grid.notes,
    is_not_yet_run: grid.is_not_yet_run,
  }
}

fn columns() -> List<Column> {
  [
    data_table.column("metal", "Metal"),
    data_table.column("tool", "Tool", cell_class: "card-top"),
    data_table.column("feed", "Feed rate", width: 150, numeric: true, cell_class: "card-top"),
    data_table.column("speed", "Spindle speed", width: 150, numeric: true, cell_class: "card-top"),
    data_table.column("notes", "Setup", sortable: false),
  ]
}

view WallChartScreen(machine: Text? = none) at "/wall-chart" in Shell {
  live listing = await Server.grids.list(machine)
  live all_grids = @listing.grids
  live all_machines = await Server.machines.list()
  live lines = @all_grids.filter_map(grid => line_for(grid))
  live waiting = @all_grids.count(grid => not grid.is_retired) - @lines.size
  live table = data_table.table(@lines, line => line.id, columns(), is_paged: false)
  live qualifier = if @listing.choice is :whole_shop { "yet" } else { "for this machine" }

  <title>"Wall chart"</title>
  <main class="flow">
    <header>
      <hgroup>
        if @listing.choice is :machine(picked) {
          <h1>"Wall chart for {picked.name}"</h1>
          <p class="limits">{limits_text(picked.limits)}</p>
        } else {
          <h1>"Wall chart"</h1>
        }
        <WallChartTime listing={@listing} machine_id={machine}/>
      </hgroup>
      <button class="primary print" on.click={Window.print()}>
        <Icon name={icons.printer}/>"Print"
      </button>
    </header>
    <MachinePicker choice={@listing.choice} all_machines={@all_machines}/>
    if not @listing.choice.is_gone() {
      <data_table.Table
        table={@table}
        label="Recommended settings"
        empty="No grid has a recommendation {@qualifier}."
      >
        view cell(line, field) {
          match field {
            "metal" => <span class="name">{line.metal}</span>
            "tool" => <a class="name" href={link("/grids/{line.id}")}>{line.tool}</a>
            "feed" => {
              <strong>{feed_text(line.feed)}</strong>
              if line.is_not_yet_run { <div><NotYetRun/></div> }
            }
            "speed" => <strong>{speed_text(line.speed)}</strong>
            else => if not line.notes.is_blank() {
              <span class="setup-notes muted">{line.notes}</span>
            }
          }
        }
      </data_table.Table>
      if @waiting > 0 {
        <p class="muted">
          "Not listed: {@waiting.with_noun("grid", "grids")} with no recommendation {@qualifier}."
        </p>
      }
    }
  </main>
}
